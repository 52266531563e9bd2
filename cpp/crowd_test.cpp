// Stages moments in which many actors are in the way of one line, in the sample theater. Time is
// counted by StepClock.
#include "check.hpp"
#include "talk.hpp"

using namespace std::chrono_literals;

namespace {

Talk on_grid(Talk talk, int columns, int rows) {
  talk.theater.marks.clear();
  talk.scene.marks = talk.theater.tape_grid(columns, rows, 1.2);
  return talk;
}

// The first actor signs in every moment, and cues nobody. The others fill the stage from A1.
Talk behind_a_crowd(int columns, int rows, Mark signer, int others, int length = 1) {
  std::vector<Mark> marks = first_marks(others);
  marks.insert(marks.begin(), signer);
  Talk talk = on_grid(talk_on(marks, length, 2500), columns, rows);
  for (Moment &moment : talk.scene.moments) moment.lines = {{0}};
  return talk;
}

void a_signer_comes_out_of_a_crowd() {
  CHECK(cost_after(behind_a_crowd(5, 4, 17, 13), 200'000ms) <= 6000);
  CHECK(cost_after(behind_a_crowd(5, 3, 12, 11), 200'000ms) <= 4000);
  CHECK(cost_after(behind_a_crowd(7, 5, 31, 27), 200'000ms) <= 8000);
}

}  // namespace

int main() {
  a_signer_comes_out_of_a_crowd();
  std::puts("The crowds were staged.");
}
