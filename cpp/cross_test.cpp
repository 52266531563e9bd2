// Stages talks that have a price for added crosses, in the sample theater. Time is counted by StepClock.
#include "check.hpp"
#include "talk.hpp"

namespace {

bool costs(const Staging &staging, std::int64_t cost, size_t crosses) {
  return staging.cost == cost && staging.added_crosses.size() == crosses;
}

void a_higher_price_buys_fewer_crosses() {
  Staging free = staged(trio(12, 0));
  CHECK(free.cost == 9'000 && free.added_crosses.size() >= 7);
  CHECK(costs(staged(trio(12, 500)), 12'500, 7));
  CHECK(staged(trio(12, 1000)).cost == 16'000);
  CHECK(costs(staged(trio(12, 5000)), 17'000, 0));
  CHECK(costs(staged(trio(12, UINT32_MAX)), 17'000, 0));
}

void a_short_talk_is_known_to_be_the_closest() {
  Staging cheap = staged(trio(6, 500)), dear = staged(trio(6, 5000));
  CHECK(cheap.cost == 6'000 && cheap.is_closest && dear.cost == 8'500 && dear.is_closest);
}

void a_sketched_cross_is_free_wherever_it_ends() {
  Talk talk = trio(12, 5000);
  sketch_from(talk, 6, ana, mark("B1"));
  CHECK(costs(staged(talk), 10'500, 0));
}

void only_those_who_are_not_held_cross() {
  Talk talk = trio(12, 0);
  for (int at = 1; at < 12; at++) talk.scene.moments[at].cast[ben].is_held = talk.scene.moments[at].cast[cy].is_held = true;
  auto crosses = staged(talk).added_crosses;
  CHECK(!crosses.empty() && std::ranges::count(crosses, ana, &AddedCross::actor) == std::ssize(crosses));
}

void a_price_adds_no_work_where_nobody_can_cross() {
  auto steps_at = [](Milliseconds price) {
    auto start = StepClock::readings;
    CHECK(staged(priced(talk_on({mark("B2"), mark("C2"), mark("D2"), mark("E2")}, 100), price)).is_closest);
    return StepClock::readings - start;
  };
  CHECK(steps_at(3000) == steps_at(0));
}

void five_actors_come_near_the_least_cost() {
  Talk talk = talk_on({mark("B2"), mark("C2"), mark("D2"), mark("E2"), mark("F2")}, 30, 2500);
  sketch_from(talk, 10, ana, mark("A1"));
  sketch_from(talk, 20, dee, mark("E3"));
  CHECK(costs(staged(talk), 76'000 - 18 * 3000, 18));

  Staging staging = staged(priced(talk, 3000));
  CHECK(48'000 <= staging.cost && staging.cost <= 50'000);
}

// The least costs are those that near_test.cpp finds. The last two need everyone to stand still on
// marks that are far from the sketch.
void crowded_talks_come_near_the_least_cost() {
  for (auto [seed, least] : {std::pair{2, 145'372}, {6, 144'044}, {9, 138'866}, {11, 246'354}}) {
    CHECK(staged(crowded_talk(seed)).cost <= least * 1.02);
  }
}

// Ana is alone, and is held though the sketch moves her.
Talk held_solo() {
  Talk talk = priced(talk_on({mark("E2")}, 3, 2500), 5000);
  talk.scene.actors = {"Ana"};
  for (Moment &moment : talk.scene.moments) moment.lines.clear();
  sketch_from(talk, 2, ana, mark("E1"));
  talk.scene.moments[1].cast[ana].is_held = talk.scene.moments[2].cast[ana].is_held = true;
  return talk;
}

void a_hold_outranks_the_sketch() {
  Talk talk = held_solo();
  auto obstacles = explain(talk.scene, talk.theater);
  CHECK(obstacles.size() == 1 && obstacles[0].text == "Moment 3: Ana is held, and can't move from E2 to E1.");

  Staging staging = staged(talk);
  CHECK(costs(staging, 1'000, 0));
  for (const auto &placed : staging.moments) CHECK(placed[ana].mark == mark("E2"));
}

void holds_and_pins_both_count() {
  Talk talk = held_solo();
  talk.scene.moments[0].cast[ana].is_mark_pinned = talk.scene.moments[2].cast[ana].is_mark_pinned = true;
  auto texts = texts_of(std::get<Impossible>(stage(talk.scene, talk.theater, ample_time)).obstacles);
  std::ranges::sort(texts);
  CHECK(texts == std::vector<std::string>{"Moment 1: Ana is pinned to E2.",
                                          "Moment 2: Ana is held, and can't move from E2 to D2.",
                                          "Moment 3: Ana is held, and can't move from E2 to E1.",
                                          "Moment 3: Ana is pinned to E1."});

  talk.scene.moments[1].cast[ana].is_held = false;
  Staging staging = staged(talk);
  CHECK(costs(staging, 6'000, 1) && staging.added_crosses[0].text == "Moment 2: Ana crosses from E2 to E1.");
}

}  // namespace

int main() {
  a_higher_price_buys_fewer_crosses();
  a_short_talk_is_known_to_be_the_closest();
  a_sketched_cross_is_free_wherever_it_ends();
  only_those_who_are_not_held_cross();
  a_price_adds_no_work_where_nobody_can_cross();
  five_actors_come_near_the_least_cost();
  crowded_talks_come_near_the_least_cost();
  a_hold_outranks_the_sketch();
  holds_and_pins_both_count();
  std::puts("The crosses were priced.");
}
