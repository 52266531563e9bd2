// Tests the sample stage model, which README.md's example borrows.
#include "check.hpp"
#include "theater.hpp"

using namespace staging;

namespace {

void an_actor_who_cannot_move_is_not_sent_across_the_stage() {
  Theater theater;
  theater.actors = {{.height = 1.0, .speed = 0}};
  Scene scene = {.actors = {"Ana"},
                 .marks = theater.tape_grid(5, 1, 1.2),
                 .seats = {},
                 .moments = {{.cast = {{{0, 0}, true}}}, {.cast = {{{0, 4}, true}}, .walk_ms = 2000}}};
  CHECK(std::holds_alternative<Impossible>(stage(scene, theater, std::chrono::milliseconds::max())));
}

}  // namespace

int main() {
  an_actor_who_cannot_move_is_not_sent_across_the_stage();
  std::puts("The sample model's tests passed.");
}
