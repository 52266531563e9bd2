// Stages long random scenes in the sample theater, and checks each answer without the library.
// Time is counted by StepClock, so every run takes the same steps and gets the same answers.
#include <future>
#include <set>

#include "check.hpp"
#include "counting_theater.hpp"

using namespace staging;
using namespace std::chrono_literals;

namespace {

// The largest scene needs under a million steps for a first staging.
constexpr auto time_limit = 5'000'000ms;

struct Size { int actors, columns, rows, seats, moments; Milliseconds walk_ms; };
struct Show { CountingTheater theater; Scene scene; };

// The sketch is careless: actors wander, face anywhere, and pay no heed to sightlines.
Show random_show(Size size, unsigned seed) {
  Dice dice(seed);

  Show show;
  auto &[theater, scene] = show;
  scene.marks = theater.tape_grid(size.columns, size.rows, 1.2);
  for (int seat = 0; seat < size.seats; seat++) {
    theater.seats.push_back({-4 + 8.0 * seat / (size.seats - 1), seat % 2 ? -7.0 : -4.5, seat % 2 ? 1.8 : 1.0});
    scene.seats.push_back("seat " + std::to_string(seat));
  }

  std::vector<int> column, row;
  for (int actor = 0; actor < size.actors; actor++) {
    theater.actors.push_back({1.3 + dice.below(60) / 100.0, 0.9 + dice.below(5) / 10.0});
    scene.actors.push_back("actor " + std::to_string(actor));
    column.push_back(dice.below(size.columns));
    row.push_back(dice.below(size.rows));
  }

  for (int at = 0; at < size.moments; at++) {
    Moment moment = {.cast = {}, .walk_ms = size.walk_ms};
    Actor first = dice.below(size.actors), second = dice.below(4) == 0 ? dice.below(size.actors) : first;
    for (Actor actor = 0; actor < size.actors; actor++) {
      column[actor] = std::clamp(column[actor] + dice.below(3) - 1, 0, size.columns - 1);
      row[actor] = std::clamp(row[actor] + dice.below(3) - 1, 0, size.rows - 1);
      bool is_signing = actor == first || actor == second;
      Placement sketch = {actor, row[actor] * size.columns + column[actor], is_signing ? Facing::downstage : Facing(dice.below(8))};
      moment.cast.push_back({.sketch = sketch,
                             .is_mark_pinned = actor == at % size.actors && at % 3 == 0,
                             .is_facing_pinned = actor == at % size.actors && at % 3 == 1});
      if (!is_signing) continue;

      Line &line = moment.lines.emplace_back(Line{actor});
      for (int cues = 1 + dice.below(3); cues > 0; cues--) {
        if (Actor cued = dice.below(size.actors); cued != actor) line.cued.push_back(cued);
      }
    }
    scene.moments.push_back(moment);
  }
  return show;
}

void check_line(const Show &show, int at, const std::vector<Placement> &placed, const Line &line) {
  auto is_seen = [&](const Viewer &viewer, Actor watcher) {
    std::vector<Bystander> others;
    for (const Placement &other : placed) {
      if (other.actor != line.signer && other.actor != watcher) others.push_back({other.actor, other.mark});
    }
    return show.theater.look(at, viewer, placed[line.signer], others) == Sight::clear;
  };

  for (size_t seat = 0; seat < show.scene.seats.size(); seat++) CHECK(is_seen(Seat{int(seat)}, line.signer));
  for (Actor cued : line.cued) CHECK(is_seen(placed[cued], cued));
}

// In these scenes everyone is always on stage, so an actor is also a position in each cast.
void check_staging(const Show &show, const Staging &staged) {
  CHECK(staged.moments.size() == show.scene.moments.size());
  std::int64_t cost = 0;
  for (size_t at = 0; at < staged.moments.size(); at++) {
    const Moment &moment = show.scene.moments[at];
    const auto &placed = staged.moments[at];
    CHECK(placed.size() == moment.cast.size());

    std::set<Mark> used;
    for (const Role &role : moment.cast) {
      auto [actor, mark, facing] = placed[role.sketch.actor];
      CHECK(actor == role.sketch.actor && used.insert(mark).second);
      CHECK(!role.is_mark_pinned || mark == role.sketch.mark);
      CHECK(!role.is_facing_pinned || facing == role.sketch.facing);

      auto walk_from = [&](Mark from) { return show.theater.walk_time(at, actor, from, mark).value(); };
      CHECK(at == 0 || walk_from(staged.moments[at - 1][actor].mark) <= moment.walk_ms);
      int eighths = std::abs(int(facing) - int(role.sketch.facing));
      cost += walk_from(role.sketch.mark) + std::min(eighths, 8 - eighths) * show.scene.turn_cost_ms;
    }
    for (const Line &line : moment.lines) check_line(show, at, placed, line);
  }
  CHECK(staged.cost == cost);
}

// The time runs out on each of these scenes. `most_cost` is about 3% over what polishing reaches by
// then, and well under the cost of the first staging.
void is_staged(const char *name, Size size, unsigned seed, std::int64_t most_cost) {
  Show show = random_show(size, seed);
  StepClock::readings = 0;
  StepClock::forget_questions();
  Outcome outcome = stage(show.scene, show.theater, time_limit);

  // It stops at the first reading that's too late, and never asks the model much between two
  // readings. After the last one, it only goes over its answer.
  CHECK(StepClock::readings <= time_limit.count() + 1);
  CHECK(StepClock::most_questions <= size.columns * size.rows + 2 * (size.seats + 3) + size.actors + 2);
  CHECK(StepClock::questions <= size.moments * (2 * (size.seats + 3) + 2 * size.actors));

  CHECK(std::holds_alternative<Staging>(outcome));
  check_staging(show, std::get<Staging>(outcome));
  std::printf("%s: staged at a cost of %.1f s\n", name, std::get<Staging>(outcome).cost / 1000.0);
  CHECK(std::get<Staging>(outcome).cost <= most_cost);
}

// Most of this cast can't take a single step between moments.
void a_short_passage_rules_out_a_long_scene() {
  Show show = random_show({8, 7, 5, 5, 40, 1000}, 4);
  Outcome outcome = stage(show.scene, show.theater, time_limit);
  CHECK(std::holds_alternative<Impossible>(outcome));
  const auto &obstacles = std::get<Impossible>(outcome).obstacles;
  for (const Obstacle &obstacle : obstacles) std::puts(obstacle.text.c_str());
  CHECK(obstacles.back().moment - obstacles.front().moment <= 3);
}

}  // namespace

int main() {
  a_short_passage_rules_out_a_long_scene();

  // These are staged side by side, which also shows that calls don't disturb each other.
  std::future<void> calls[] = {
      std::async(std::launch::async, is_staged, "6 actors, short walks", Size{6, 7, 4, 5, 20, 1500}, 1, 157'000),
      std::async(std::launch::async, is_staged, "12 actors on 20 marks", Size{12, 5, 4, 5, 20, 3000}, 3, 190'000),
      std::async(std::launch::async, is_staged, "12 actors, 100 moments", Size{12, 10, 6, 7, 100, 3000}, 7, 540'000),
      std::async(std::launch::async, is_staged, "20 actors, 300 moments", Size{20, 14, 8, 9, 300, 4000}, 2, 2'300'000),
  };
  for (auto &call : calls) call.get();
}
