// Stages talks in which the actors can hardly move, in the sample theater. A little freedom rules
// nothing out, so it should never cost more than none. Time is counted by StepClock.
#include "check.hpp"
#include "talk.hpp"

using namespace std::chrono_literals;

namespace {

Talk with_mark(Talk talk, Theater::Point point) {
  talk.theater.marks.push_back(point);
  talk.scene.marks.push_back("a spare mark");
  return talk;
}

void a_spare_mark_costs_nothing() {
  for (auto [walk_ms, x] : {std::pair{500, 4.1}, {0, 3.6}}) {
    for (Milliseconds price : {0, 3000}) {
      Talk talk = with_mark(talk_on(marks_named("B2 C2 D2 E2"), 40, walk_ms), {x, 5.4});
      talk.scene.cross_cost_ms = price;
      CHECK(cost_after(talk, 2'000'000ms) <= 60'000);
      talk.scene.moments.back().cast[3].is_mark_pinned = true;
      CHECK(cost_after(talk, 2'000'000ms) <= 71'560);
    }
  }
}

}  // namespace

int main() {
  a_spare_mark_costs_nothing();
  std::puts("The cramped talks were staged.");
}
