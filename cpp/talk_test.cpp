// Stages talks in which the actors are held or have no time to move, in the sample theater. Time is counted by StepClock.
#include "check.hpp"
#include "talk.hpp"

namespace {

// That's about a second of a real clock for 40 moments.
constexpr int steps_per_moment = 100'000;

// Returns the cost of the closest staging, or nothing if there's none. The time mustn't run out.
std::optional<std::int64_t> least_cost(const Talk &talk) {
  Outcome outcome = outcome_of(talk, std::chrono::milliseconds(steps_per_moment * talk.scene.moments.size()));
  if (std::holds_alternative<Impossible>(outcome)) return std::nullopt;
  CHECK(std::holds_alternative<Staging>(outcome) && std::get<Staging>(outcome).is_closest);
  return std::get<Staging>(outcome).cost;
}

void one_step_mends_a_talk() {
  std::vector marks = {mark("C2"), mark("D2"), mark("E2")};
  CHECK(least_cost(talk_on(marks, 12, 1000)) == 9'000);
  CHECK(least_cost(talk_on(marks, 12, 999)) == 17'000);
  CHECK(least_cost(talk_on(marks, 12)) == 17'000);
}

void a_late_pin_holds_from_the_start() {
  Talk talk = talk_on({mark("B2"), mark("C2"), mark("D2"), mark("E2")}, 40);
  talk.scene.moments.back().cast[3].is_mark_pinned = true;
  CHECK(least_cost(talk) == 71'560);
}

void a_talk_may_have_breaks() {
  Talk talk = talk_on({mark("B2"), mark("C2"), mark("D2"), mark("E2"), mark("F2")}, 40);
  for (int at : {10, 20, 30}) talk.scene.moments[at].walk_ms = 10'000;
  CHECK(least_cost(talk) == 60'000);
}

void a_late_pin_rules_out_a_talk() {
  Talk talk = talk_on({mark("C2"), mark("D2"), mark("E2")}, 39);
  for (Moment &moment : talk.scene.moments) moment.lines[0].cued.push_back((moment.lines[0].signer + 2) % 3);
  talk.scene.moments.back().cast[2] = {{2, mark("A5")}, true};
  CHECK(!least_cost(talk));
}

void a_model_may_let_someone_walk_in_no_time() {
  Talk talk = talk_on({mark("C2"), mark("D2"), mark("E2")}, 12);
  talk.theater.actors[2].speed = 1e9;
  talk.scene.moments.front().cast[2] = {{2, mark("E1")}, true};
  talk.scene.moments.back().cast[2] = {{2, mark("B1")}, true};
  CHECK(least_cost(talk));
  talk.theater.actors[2].speed = 1.2;
  CHECK(!least_cost(talk));
}

// The others' marks have to suit every visit, but one visit has nothing to do with the next.
void visits_add_only_in_proportion() {
  auto cost_of_visits = [](int visits, int visitors) {
    Talk talk = talk_on({mark("B2"), mark("C2"), mark("D2"), mark("E2"), mark("F2")}, 6 * visits);
    for (int at = 0; at < 6 * visits; at++) {
      Moment &moment = talk.scene.moments[at];
      int count = at % 6 < 4 ? 3 + visitors : 3;
      moment.cast.resize(count);
      moment.lines = {{(at % 6 + 1) % count, {(at % 6 + 2) % count}}};
    }
    return least_cost(talk).value();
  };
  for (int visitors : {1, 2}) CHECK(cost_of_visits(30, visitors) == 30 * cost_of_visits(1, visitors));
}

// Six moments, in which anyone signs for anyone. The pins, the sketch and the cast may change, and
// the first and last moment may be a walk away from the rest.
Talk random_talk(unsigned seed) {
  Dice dice(seed);
  auto any_mark = [&] { return dice.below(3) * columns + 1 + dice.below(5); };

  std::vector<Mark> marks(3 + dice.below(3));
  std::ranges::generate(marks, any_mark);
  Talk talk = talk_on(marks, 6, dice.below(2) * 999);
  auto &moments = talk.scene.moments;

  if (dice.below(2)) {
    int actor = dice.below(marks.size()), later = any_mark();
    for (int at = 1 + dice.below(5); at < 6; at++) moments[at].cast[actor].sketch.mark = later;
  }
  if (dice.below(2)) moments[1].walk_ms = moments[5].walk_ms = 3000;

  int entrance = dice.below(2) * dice.below(4), exit = 6 - dice.below(2) * dice.below(4);
  for (int at = 0; at < 6; at++) {
    auto &cast = moments[at].cast;
    if (at < entrance) cast.pop_back();
    if (at >= exit) cast.erase(cast.begin());
    for (Role &role : cast) role.is_mark_pinned = dice.below(30) == 0, role.is_facing_pinned = dice.below(30) == 0;

    Line &line = moments[at].lines[0] = {cast[dice.below(cast.size())].sketch.actor};
    if (Actor cued = cast[dice.below(cast.size())].sketch.actor; cued != line.signer) line.cued = {cued};
  }
  return talk;
}

// Has each moment played several times, with no time to walk between them.
Talk drawn_out(const Talk &talk, int times) {
  Talk longer = talk;
  longer.scene.moments.clear();
  for (Moment moment : talk.scene.moments) {
    for (int played = 0; played < times; played++) {
      longer.scene.moments.push_back(moment);
      moment.walk_ms = 0;
    }
  }
  return longer;
}

void length_adds_only_in_proportion() {
  for (unsigned seed = 0; seed < 60; seed++) {
    Talk talk = random_talk(seed);
    auto cost = least_cost(drawn_out(talk, 5));
    CHECK(least_cost(drawn_out(talk, 50)) == (cost ? std::optional(*cost * 10) : std::nullopt));
  }
}

// Has the director hold whoever had no time to walk, and gives them plenty.
Talk with_holds(Talk talk) {
  auto &moments = talk.scene.moments;
  for (size_t at = 1; at < moments.size(); at++) {
    if (moments[at].walk_ms >= 1000) continue;
    moments[at].walk_ms = 2500;
    for (Role &role : moments[at].cast) {
      role.is_held = std::ranges::any_of(moments[at - 1].cast, [&](const Role &before) {
        return before.sketch.actor == role.sketch.actor;
      });
    }
  }
  return talk;
}

void holds_are_as_easy_as_no_time_to_walk() {
  for (unsigned seed = 0; seed < 60; seed++) {
    Talk talk = drawn_out(random_talk(seed), 10);
    auto start = StepClock::readings;
    auto cost = least_cost(talk);
    auto steps = StepClock::readings - start;
    CHECK(least_cost(with_holds(talk)) == cost);
    CHECK(StepClock::readings - start - steps <= 2 * steps);
  }
}

void some_may_be_held_while_others_walk() {
  Talk talk = trio(12, 0);
  for (int at = 1; at < 12; at++) talk.scene.moments[at].cast[1].is_held = talk.scene.moments[at].cast[2].is_held = true;
  CHECK(least_cost(talk) == 9'000);
  for (int at = 1; at < 12; at++) talk.scene.moments[at].cast[0].is_held = true;
  CHECK(least_cost(talk) == 17'000);
}

}  // namespace

int main() {
  one_step_mends_a_talk();
  a_late_pin_holds_from_the_start();
  a_talk_may_have_breaks();
  a_late_pin_rules_out_a_talk();
  a_model_may_let_someone_walk_in_no_time();
  visits_add_only_in_proportion();
  length_adds_only_in_proportion();
  holds_are_as_easy_as_no_time_to_walk();
  some_may_be_held_while_others_walk();
  std::puts("The talks were staged.");
}
