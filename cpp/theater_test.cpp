// Tests the sample stage model, which README.md's example borrows, and stages small scenes in it.
#include "check.hpp"
#include "talk.hpp"

using namespace std::chrono_literals;

namespace {

using Texts = std::vector<std::string>;

void an_actor_who_cannot_move_is_not_sent_across_the_stage() {
  Theater theater;
  theater.actors = {{.height = 1.0, .speed = 0}};
  Scene scene = {.actors = {"Ana"},
                 .marks = theater.tape_grid(5, 1, 1.2),
                 .seats = {},
                 .moments = {{.cast = {{{0, 0}, true}}}, {.cast = {{{0, 4}, true}}, .walk_ms = 2000}}};
  CHECK(std::holds_alternative<Impossible>(stage(scene, theater, std::chrono::milliseconds::max())));
}

// A walk has no time just if the longest that can be stated is too short.
void each_walk_takes_the_time_that_covers_its_distance() {
  Theater theater;
  theater.tape_grid(20, 1, 1.2);
  for (double speed : {-1.0, 0.0, 1e-300, 1e-7, 1e-6, 1e-3, 0.9, 1.2, 8.0}) {
    theater.actors = {{1.7, speed}};
    auto meters_in = [&](double ms) { return speed * ms / 1000; };
    for (Mark to = 1; to < 20; to++) {
      auto ms = theater.walk_time(1, 0, 0, to);
      CHECK(ms ? meters_in(*ms - 1.0) < 1.2 * to && 1.2 * to < meters_in(*ms + 1.0) : meters_in(UINT32_MAX) < 1.2 * to);
    }
  }
}

void each_actor_in_the_way_is_named() {
  Theater theater;
  theater.seats = {{0, -4, 1}};
  theater.actors.assign(4, {1.75, 1.2});
  constexpr Mark a1 = 0, d1 = 3, d2 = 10, d3 = 17;
  Scene scene = {.actors = {"Ana", "Ben", "Cy", "Dee"},
                 .marks = theater.tape_grid(7, 5, 1.2),
                 .seats = {"the seat"},
                 .moments = {{.cast = {{{0, d3}}, {{1, d2}}, {{2, d1}}, {{3, a1}}}, .lines = {{0}}}}};
  auto obstacles = explain(scene, theater);
  CHECK(obstacles.size() == 2);
  CHECK(obstacles[0].text == "Moment 1: the seat can't see the hands of Ana (on D3), because of Ben (on D2).");
  CHECK(obstacles[1].text == "Moment 1: the seat can't see the hands of Ana (on D3), because of Cy (on D1).");

  scene.moments[0].cast[0].sketch.facing = Facing::upstage;
  obstacles = explain(scene, theater);
  CHECK(obstacles.size() == 1 && obstacles[0].text == "Moment 1: Ana (on D3) is turned away from the seat.");
}

// There's no route to any other mark, which costs 2^32 in each moment.
void only_a_pin_keeps_an_actor_who_cannot_move_on_their_mark() {
  auto [theater, scene] = for_one_seat(pair(3));
  theater.actors[ben].speed = 0;
  auto staging = std::get<Staging>(stage(scene, theater, 5s));
  CHECK(staging.cost == 12'884'901'888 && staging.is_closest);
  CHECK(staging.moments == Placements(3, staging.moments[0]) && staging.moments[0][ben].mark != mark("D1"));

  for (Moment &moment : scene.moments) moment.cast[ben].is_mark_pinned = true;
  CHECK(std::holds_alternative<Impossible>(stage(scene, theater, 5s)));
}

void too_few_marks_are_seen_with_no_time_at_all() {
  Theater theater;
  theater.seats = {{0, -4, 1}};
  theater.actors.assign(2, {1.75, 1.2});
  Scene scene = {.actors = {"Ana", "Ben"},
                 .marks = theater.tape_grid(1, 1, 1.2),
                 .seats = {"the seat"},
                 .moments = {{.cast = {{{ana, 0}}, {{ben, 0}}}}}};
  CHECK(texts_of(std::get<Impossible>(stage(scene, theater, 0s)).obstacles) ==
        Texts{"Moment 1: 2 actors are on stage, which has 1 mark."});
}

void a_cross_that_takes_no_time_still_has_its_price() {
  auto [theater, scene] = for_one_seat(priced(pair(), 3000));
  Mark d2 = mark("D2");
  theater.marks.push_back(theater.marks[d2]);
  scene.marks.push_back("the chair");
  scene.moments = {{.cast = {{{ben, d2}, true}}}, {.cast = {{{ana, d2}, true}, {{ben, d2}}}}};
  auto staging = std::get<Staging>(stage(scene, theater, 5s));
  CHECK(staging.cost == 3'000 && staging.is_closest && staging.added_crosses.size() == 1);
  CHECK(staging.added_crosses[0].text == "Moment 2: Ben crosses from D2 to the chair.");
}

// Ana signs alone on D2, with no pin.
Talk solo() {
  Talk talk = pair();
  talk.scene.moments[0].cast = {{{ana, mark("D2")}}};
  return talk;
}

void only_a_tall_pillar_hides_a_signer() {
  auto [theater, scene] = for_one_seat(solo());
  theater.pillars = {{.base = {0, 0.6}, .radius = 0.3, .height = 3}};
  auto obstacles = explain(scene, theater);
  CHECK(texts_of(obstacles) == Texts{"Moment 1: the seat can't see the hands of Ana (on D2)."});
  CHECK(std::get<LostLine>(obstacles[0].cause).blockers.empty());

  theater.pillars[0].height = 1;
  CHECK(explain(scene, theater).empty());
}

void a_signer_comes_forward_for_a_distant_seat() {
  auto [theater, scene] = for_one_seat(solo(), {0, -17, 1});
  CHECK(texts_of(explain(scene, theater)) == Texts{"Moment 1: the seat is too far from Ana (on D2)."});
  auto staging = std::get<Staging>(stage(scene, theater, 5s));
  CHECK(staging.moments == Placements{{{ana, mark("D1")}}} && staging.cost == 1'000 && staging.is_closest);
}

}  // namespace

int main() {
  each_walk_takes_the_time_that_covers_its_distance();
  an_actor_who_cannot_move_is_not_sent_across_the_stage();
  each_actor_in_the_way_is_named();
  only_a_pin_keeps_an_actor_who_cannot_move_on_their_mark();
  too_few_marks_are_seen_with_no_time_at_all();
  a_cross_that_takes_no_time_still_has_its_price();
  only_a_tall_pillar_hides_a_signer();
  a_signer_comes_forward_for_a_distant_seat();
  std::puts("The sample model's tests passed.");
}
