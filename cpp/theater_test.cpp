// Tests the sample stage model, which README.md's example borrows.
#include "check.hpp"
#include "theater.hpp"

using namespace staging;

namespace {

void an_actor_who_cannot_move_is_not_sent_across_the_stage() {
  Theater theater;
  theater.actors = {{.height = 1.0, .speed = 0}};
  Scene scene = {.actors = {"Ana"},
                 .marks = theater.tape_grid(5, 1, 1.2),
                 .seats = {},
                 .moments = {{.cast = {{{0, 0}, true}}}, {.cast = {{{0, 4}, true}}, .walk_ms = 2000}}};
  CHECK(std::holds_alternative<Impossible>(stage(scene, theater, std::chrono::milliseconds::max())));
}

// A walk has no time just if the longest that can be stated is too short.
void each_walk_takes_the_time_that_covers_its_distance() {
  Theater theater;
  theater.tape_grid(20, 1, 1.2);
  for (double speed : {-1.0, 0.0, 1e-300, 1e-7, 1e-6, 1e-3, 0.9, 1.2, 8.0}) {
    theater.actors = {{1.7, speed}};
    auto meters_in = [&](double ms) { return speed * ms / 1000; };
    for (Mark to = 1; to < 20; to++) {
      auto ms = theater.walk_time(1, 0, 0, to);
      CHECK(ms ? meters_in(*ms - 1.0) < 1.2 * to && 1.2 * to < meters_in(*ms + 1.0) : meters_in(UINT32_MAX) < 1.2 * to);
    }
  }
}

void each_actor_in_the_way_is_named() {
  Theater theater;
  theater.seats = {{0, -4, 1}};
  theater.actors.assign(4, {1.75, 1.2});
  constexpr Mark a1 = 0, d1 = 3, d2 = 10, d3 = 17;
  Scene scene = {.actors = {"Ana", "Ben", "Cy", "Dee"},
                 .marks = theater.tape_grid(7, 5, 1.2),
                 .seats = {"the seat"},
                 .moments = {{.cast = {{{0, d3}}, {{1, d2}}, {{2, d1}}, {{3, a1}}}, .lines = {{0}}}}};
  auto obstacles = explain(scene, theater);
  CHECK(obstacles.size() == 2);
  CHECK(obstacles[0].text == "Moment 1: the seat can't see the hands of Ana (on D3), because of Ben (on D2).");
  CHECK(obstacles[1].text == "Moment 1: the seat can't see the hands of Ana (on D3), because of Cy (on D1).");

  scene.moments[0].cast[0].sketch.facing = Facing::upstage;
  obstacles = explain(scene, theater);
  CHECK(obstacles.size() == 1 && obstacles[0].text == "Moment 1: Ana (on D3) is turned away from the seat.");
}

}  // namespace

int main() {
  each_walk_takes_the_time_that_covers_its_distance();
  an_actor_who_cannot_move_is_not_sent_across_the_stage();
  each_actor_in_the_way_is_named();
  std::puts("The sample model's tests passed.");
}
