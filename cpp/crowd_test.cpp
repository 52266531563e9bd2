// Stages moments in which many actors are in the way of one line, in the sample theater. Time is
// counted by StepClock.
#include "check.hpp"
#include "talk.hpp"

using namespace std::chrono_literals;

namespace {

Talk on_grid(Talk talk, int columns, int rows) {
  talk.theater.marks.clear();
  talk.scene.marks = talk.theater.tape_grid(columns, rows, 1.2);
  return talk;
}

// The first actor signs in every moment, and cues nobody. The others fill the stage from A1.
Talk behind_a_crowd(int columns, int rows, Mark signer, int others, int length = 1) {
  std::vector<Mark> marks = first_marks(others);
  marks.insert(marks.begin(), signer);
  Talk talk = on_grid(talk_on(marks, length, 2500), columns, rows);
  for (Moment &moment : talk.scene.moments) moment.lines = {{0}};
  return talk;
}

void a_signer_comes_out_of_a_crowd() {
  CHECK(cost_after(behind_a_crowd(5, 4, 17, 13), 200'000ms) <= 6000);
  CHECK(cost_after(behind_a_crowd(5, 3, 12, 11), 200'000ms) <= 4000);
  CHECK(cost_after(behind_a_crowd(7, 5, 31, 27), 200'000ms) <= 8000);
}

// Returns none if the staging breaks a rule.
std::optional<std::int64_t> cost_of(const Talk &talk, const Placements &moments) {
  try {
    return stage_from(talk.scene, talk.theater, 0ms, moments).cost;
  } catch (const std::invalid_argument &) {
    return std::nullopt;
  }
}

// The seed chooses the stage, the crowd, everyone's height, the length and the price.
void a_crowd_costs_no_more_than_trading_places() {
  for (unsigned seed = 0; seed < 12; seed++) {
    Dice dice(seed);
    int columns = 5 + dice.below(3), rows = 3 + dice.below(3), others = columns * (rows - 1) - 2 + dice.below(4);
    Talk talk = behind_a_crowd(columns, rows, columns * rows - 1 - dice.below(4), others, 1 + seed % 3);
    for (auto &body : talk.theater.actors) body.height = 1.7 + dice.below(20) / 100.0;
    if (seed % 2 == 1) talk.scene.cross_cost_ms = 3000;

    std::int64_t least = INT64_MAX;
    for (Actor other = 0; other <= others; other++) {
      std::vector<Placement> placed;
      for (const Role &role : talk.scene.moments[0].cast) placed.push_back(role.sketch);
      std::swap(placed[0].mark, placed[other].mark);
      least = std::min(least, cost_of(talk, Placements(talk.scene.moments.size(), placed)).value_or(least));
    }
    CHECK(least < INT64_MAX && cost_after(talk, 300'000ms) <= least);
  }
}

void cue_everyone(Moment &moment, Actor signer) {
  moment.lines = {{signer}};
  for (const Role &role : moment.cast) {
    if (role.sketch.actor != signer) moment.lines[0].cued.push_back(role.sketch.actor);
  }
}

const std::vector<Mark> company = marks_named("B2 C2 D2 E2 F2 B3 D3 F3 C3 E3");

void a_line_reaches_the_whole_company() {
  for (int count : {9, 10}) {
    for (Actor signer = 0; signer < count; signer++) {
      Talk talk = talk_on({company.begin(), company.begin() + count}, 1);
      cue_everyone(talk.scene.moments[0], signer);
      if (count == 10 && signer == 2) CHECK(cost_after(talk, 2'000'000ms) <= 18'000);
      CHECK(cost_after(talk, 400'000ms) > 0);
    }
  }
}

void a_talk_has_a_line_to_the_whole_company() {
  Talk talk = talk_on(company, 20, 10'000);
  cue_everyone(talk.scene.moments[10], 2);
  CHECK(cost_after(talk, 2'000'000ms) <= 50'000);
  talk.scene.cross_cost_ms = 3000;
  CHECK(cost_after(talk, 1'000'000ms) > 0);
}

// Any ten can stand like this, with the signer first, and fewer can leave places empty.
const std::vector<Mark> formation = marks_named("G4 B2 C2 E1 F1 A3 D2 E5 C3 E4");
constexpr int formation_facings[] = {7, 1, 2, 2, 3, 1, 2, 0, 1, 1};

// Puts a moment's cast in that formation, and trades their places for as long as it gains.
std::int64_t cost_in_formation(const Talk &talk, Placements moments, size_t at, Actor signer) {
  std::vector<int> places(formation.size());
  std::iota(places.begin(), places.end(), 0);
  std::swap(places[0], places[signer]);
  auto cost = [&] {
    for (Placement &placed : moments[at]) {
      int place = places[placed.actor];
      placed = {placed.actor, formation[place], Facing(formation_facings[place])};
    }
    return cost_of(talk, moments).value();
  };

  std::int64_t least = cost(), before;
  do {
    before = least;
    for (int &a : places) {
      for (int &b : places) {
        if (a == 0 || b == 0) continue;
        std::swap(a, b);
        if (auto traded = cost(); traded < least) least = traded; else std::swap(a, b);
      }
    }
  } while (least < before);
  return least;
}

// Nine or ten are sketched anywhere but the back row, and in one moment of their talk, one of them
// cues all the others. The seed also chooses the length and the price.
void a_company_costs_no_more_than_a_known_formation() {
  for (unsigned seed = 0; seed < 8; seed++) {
    Dice dice(seed);
    std::vector<Mark> marks = first_marks(28);
    for (Mark &mark : marks) std::swap(mark, marks[dice.below(marks.size())]);
    marks.resize(9 + seed % 2);
    Talk talk = talk_on(marks, seed < 4 ? 1 : 4, 10'000);
    if (seed >= 6) talk.scene.cross_cost_ms = 3000;

    Placements plain = std::get<Staging>(stage(talk.scene, talk.theater, 100'000ms)).moments;
    size_t at = dice.below(plain.size());
    Actor signer = dice.below(marks.size());
    cue_everyone(talk.scene.moments[at], signer);
    CHECK(cost_after(talk, 1'000'000ms) <= cost_in_formation(talk, plain, at, signer));
  }
}

}  // namespace

int main() {
  a_signer_comes_out_of_a_crowd();
  a_crowd_costs_no_more_than_trading_places();
  a_line_reaches_the_whole_company();
  a_talk_has_a_line_to_the_whole_company();
  a_company_costs_no_more_than_a_known_formation();
  std::puts("The crowds were staged.");
}
