// Starts searches from stagings that are handed in, in the sample theater. Time is counted by StepClock.
#include <stdexcept>

#include "check.hpp"
#include "talk.hpp"

using namespace std::chrono_literals;

namespace {

// These steps take about a second of a real clock.
constexpr auto time_limit = 3'000'000ms;

Staging from(const Talk &talk, const Placements &start, std::chrono::milliseconds limit = time_limit) {
  return stage_from(talk.scene, talk.theater, limit, start);
}

void a_tie_keeps_the_start() {
  for (const char *name : {"E1", "C1"}) {
    Staging staging = from(pair(), pair_with_ben_on(name));
    CHECK(staging.moments == pair_with_ben_on(name) && staging.cost == 1'000 && staging.is_closest);
  }
}

void a_start_is_only_bettered_if_there_is_time() {
  Staging same = from(pair(), pair_with_ben_on("G1"), 0ms), better = from(pair(), pair_with_ben_on("G1"));
  CHECK(same.moments == pair_with_ben_on("G1") && same.cost == 3'000 && !same.is_closest);
  CHECK(better.cost == 1'000 && better.is_closest);
}

void a_start_is_priced_by_the_scene_as_it_is_now() {
  Staging free = staged(trio(12, 0), time_limit);
  CHECK(free.cost == 9'000 && free.added_crosses.size() == 7);

  Staging same = from(trio(12, 5000), free.moments, 0ms);
  CHECK(same.moments == free.moments && same.cost == 44'000);
  CHECK(std::ranges::equal(same.added_crosses, free.added_crosses, {}, &AddedCross::text, &AddedCross::text));

  Staging calm = from(trio(12, 5000), free.moments);
  CHECK(calm.cost == 17'000 && calm.added_crosses.empty());

  // A real millisecond is some thousand steps.
  for (auto limit : {1ms, 100ms, 1'000ms, 10'000ms, time_limit}) {
    CHECK(from(trio(12, 5000), calm.moments, limit).moments == calm.moments);
  }
}

void searches_carry_on_from_each_other() {
  std::vector<Mark> marks;
  for (const char *name : {"B2", "C2", "D2", "E2", "F2", "B3", "D3", "F3"}) marks.push_back(mark(name));
  Talk talk = talk_on(marks, 64, 2500);
  talk.scene.cross_cost_ms = 3000;

  Staging last = staged(talk, time_limit);
  for (int search = 2; search <= 5; search++) {
    Staging next = from(talk, last.moments);
    CHECK(next.cost < last.cost || (next.cost == last.cost && next.moments == last.moments));
    if (search == 2) CHECK(next.cost < last.cost);
    last = next;
  }

  // One search reaches this cost in five times the steps. The first of these stops at 322,476.
  CHECK(last.cost <= 311'152 * 1.01);
}

// The nearest staging is full of crosses, and the cheapest has everyone stand far from the sketch.
void a_poor_start_does_not_hold_a_search_back() {
  Talk talk = crowded_talk(11), free = talk;
  free.scene.cross_cost_ms = 0;
  CHECK(from(talk, staged(free, time_limit).moments, 5'000'000ms).cost <= 246'354 * 1.02);
}

void a_start_that_does_not_fit_is_refused() {
  auto refusal_of = [good = staged(trio(12, 0), time_limit).moments](auto spoil) -> std::string {
    Placements start = good;
    spoil(start);
    return message_of<std::invalid_argument>([&] { from(trio(12, 0), start); });
  };

  CHECK(refusal_of([](Placements &start) { start.pop_back(); }) == "moments[11]: this moment is missing from the start");
  CHECK(refusal_of([](Placements &start) { start[2].erase(start[2].begin() + ben); }) ==
        "moments[2]: actor 1 is left out of the start");
  CHECK(refusal_of([](Placements &start) { std::swap(start[2][ana], start[2][ben]); }) ==
        "moments[2]: actor 0 is out of the cast's order in the start");
  CHECK(refusal_of([](Placements &start) { start[2][cy].mark = 35; }) ==
        "moments[2]: actor 2 is on a mark in the start that the scene doesn't have");
  CHECK(refusal_of([](Placements &start) { start[2][cy].mark = -1; }) ==
        "moments[2]: actor 2 is on mark -1 in the start, which the scene doesn't have");
  CHECK(refusal_of([](Placements &start) { start[2][cy].facing = Facing(8); }) ==
        "moments[2]: actor 2 has facing 8 in the start, which isn't one of the eight");
}

}  // namespace

int main() {
  a_tie_keeps_the_start();
  a_start_is_only_bettered_if_there_is_time();
  a_start_is_priced_by_the_scene_as_it_is_now();
  searches_carry_on_from_each_other();
  a_poor_start_does_not_hold_a_search_back();
  a_start_that_does_not_fit_is_refused();
  std::puts("The searches carried on from their starts.");
}
