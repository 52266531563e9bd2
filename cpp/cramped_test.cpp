// Stages talks in which the actors can hardly move, in the sample theater. A little freedom rules
// nothing out, so it should never cost more than none. Time is counted by StepClock.
#include <array>

#include "check.hpp"
#include "talk.hpp"

using namespace std::chrono_literals;

namespace {

Talk with_mark(Talk talk, Theater::Point point) {
  talk.theater.marks.push_back(point);
  talk.scene.marks.push_back("a spare mark");
  return talk;
}

void a_spare_mark_costs_nothing() {
  for (auto [walk_ms, x] : {std::pair{500, 4.1}, {0, 3.6}}) {
    for (Milliseconds price : {0, 3000}) {
      Talk talk = with_mark(talk_on(marks_named("B2 C2 D2 E2"), 40, walk_ms), {x, 5.4});
      talk.scene.cross_cost_ms = price;
      CHECK(cost_after(talk, 500'000ms) <= 60'000);
      talk.scene.moments.back().cast[3].is_mark_pinned = true;
      CHECK(cost_after(talk, 500'000ms) <= 71'560);
    }
  }
}

void an_occasional_step_costs_nothing() {
  for (Milliseconds price : {0, 3000}) {
    Talk talk = talk_on(marks_named("B2 C2 D2 E2 F2 D3"), 40);
    for (int at = 5; at < 40; at += 5) talk.scene.moments[at].walk_ms = 1000;
    talk.scene.cross_cost_ms = price;
    CHECK(cost_after(talk, 1'000'000ms) <= 151'810);
  }
}

// `fewest` actors or one more, with no time for a step. The seed also chooses the lines, the price,
// a pin, a cross in the sketch, and breaks in which there's time to go anywhere.
Talk standing_talk(unsigned seed, int fewest) {
  Dice dice(seed);
  std::vector<Mark> marks = marks_named("B1 C1 D1 E1 F1 B2 C2 D2 E2 F2 B3 C3 D3 E3 F3");
  auto take_mark = [&] {
    std::swap(marks[dice.below(marks.size())], marks.back());
    Mark taken = marks.back();
    marks.pop_back();
    return taken;
  };

  std::vector<Mark> sketched(fewest + dice.below(2));
  std::ranges::generate(sketched, take_mark);
  int count = sketched.size(), length = 20 + dice.below(3) * 10;
  Talk talk = talk_on(sketched, length, 500);
  auto &moments = talk.scene.moments;

  for (int at = 0; seed % 2 == 1 && at < length; at++) {
    Actor signer = dice.below(count);
    moments[at].lines = {{signer, {(signer + 1 + dice.below(count - 1)) % count}}};
  }
  if (seed % 3 == 0) talk.scene.cross_cost_ms = 3000;
  if (seed % 4 == 2) sketch_from(talk, 1 + dice.below(length - 1), 0, take_mark());
  if (seed % 4 >= 2) moments[dice.below(length)].cast[1].is_mark_pinned = true;
  if (seed % 5 == 1) moments[length / 2].walk_ms = 10'000;
  return talk;
}

// The freer talk gets a few times the steps that the other takes, unless that one is impossible.
void costs_no_more(const Talk &freer, const Talk &talk) {
  auto start = StepClock::readings;
  Outcome outcome = stage(talk.scene, talk.theater, 3'000'000ms);
  if (std::holds_alternative<Impossible>(outcome)) return;

  auto cost = std::get<Staging>(outcome).cost;
  auto steps = std::chrono::milliseconds(StepClock::readings - start);
  CHECK(cost_after(freer, 2 * steps + 500'000ms) <= cost);
}

// Each is within reach of another mark, which may be one that's sketched.
void spare_marks_never_cost_more() {
  for (unsigned seed = 0; seed < 12; seed++) {
    Talk talk = standing_talk(seed, 4), freer = talk;
    Dice dice(seed);
    for (int spare = 0; spare <= int(seed % 3); spare++) {
      Mark beside = spare == 1 ? talk.scene.moments[0].cast[2].sketch.mark : dice.below(35);
      auto point = talk.theater.marks[beside];
      freer = with_mark(freer, {point.x + dice.below(6) * 0.1, point.y});
    }
    costs_no_more(freer, talk);
  }
}

void a_standing_passage_is_no_different() {
  for (auto [length, first, end] : {std::array{40, 15, 27}, {60, 0, 20}}) {
    Talk talk = talk_on(marks_named("B2 C2 D2 E2 F2 D3"), length, 2500);
    for (int at = first; at < end; at++) talk.scene.moments[at].walk_ms = 500;
    costs_no_more(with_mark(talk, {4.1, 5.4}), talk);
  }
}

// The steps come at even gaps or at random, and are long enough for the next mark or a few beyond.
void occasional_steps_never_cost_more() {
  for (unsigned seed = 0; seed < 12; seed++) {
    Talk talk = standing_talk(seed, 5), freer = talk;
    Dice dice(seed);
    size_t gap = 5 + dice.below(6);
    for (size_t at = 1; at < talk.scene.moments.size(); at++) {
      if ((seed % 2 == 0 ? at % gap : dice.below(gap)) != 0) continue;
      Milliseconds &walk_ms = freer.scene.moments[at].walk_ms;
      walk_ms = std::max<Milliseconds>(walk_ms, seed % 3 == 2 ? 1500 : 1000);
    }
    costs_no_more(freer, talk);
  }
}

}  // namespace

int main() {
  a_spare_mark_costs_nothing();
  spare_marks_never_cost_more();
  a_standing_passage_is_no_different();
  an_occasional_step_costs_nothing();
  occasional_steps_never_cost_more();
  std::puts("The cramped talks were staged.");
}
