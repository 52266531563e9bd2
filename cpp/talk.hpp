// Talks in the sample theater, which several tests share.
#pragma once

#include <numeric>
#include <sstream>

#include "check.hpp"
#include "counting_theater.hpp"

using namespace staging;

enum : Actor { ana, ben, cy, dee };

constexpr int columns = 7;
inline Mark mark(const std::string &name) { return (name[1] - '1') * columns + (name[0] - 'A'); }

inline std::vector<Mark> marks_named(const std::string &names) {
  std::istringstream words(names);
  std::vector<Mark> marks;
  for (std::string name; words >> name;) marks.push_back(mark(name));
  return marks;
}

// These fill the stage from A1, row by row.
inline std::vector<Mark> first_marks(int count) {
  std::vector<Mark> marks(count);
  std::iota(marks.begin(), marks.end(), 0);
  return marks;
}

struct Talk { CountingTheater theater; Scene scene; };

// The actors sign one to a moment, round and round, and each cues the next.
inline Talk talk_on(const std::vector<Mark> &marks, int length, Milliseconds walk_ms = 0) {
  Talk talk;
  auto &[theater, scene] = talk;
  theater.seats = {{-3.5, -4, 1}, {0, -4, 1}, {3.5, -4, 1}, {-2.5, -9, 2}, {2.5, -9, 2}};
  theater.actors.assign(marks.size(), {1.75, 1.2});
  scene.seats.assign(theater.seats.size(), "a seat");
  scene.actors.assign(marks.size(), "an actor");
  scene.marks = theater.tape_grid(columns, 5, 1.2);

  Actor count = std::ssize(marks);
  for (int at = 0; at < length; at++) {
    Moment moment = {.cast = {}, .lines = {{at % count, {(at + 1) % count}}}, .walk_ms = walk_ms};
    for (Actor actor = 0; actor < count; actor++) moment.cast.push_back({{actor, marks[actor]}});
    scene.moments.push_back(moment);
  }
  return talk;
}

inline Talk priced(Talk talk, Milliseconds price) {
  talk.scene.cross_cost_ms = price;
  return talk;
}

// Three actors are sketched side by side, with time for a step or two between moments.
inline Talk trio(int length, Milliseconds price) { return priced(talk_on(marks_named("C2 D2 E2"), length, 2500), price); }

// Ana is pinned and signs for nobody, and Ben is sketched in front of her.
inline Talk pair(int length = 1) {
  Talk talk = talk_on(marks_named("D2 D1"), length, 2500);
  talk.scene.actors = {"Ana", "Ben"};
  for (Moment &moment : talk.scene.moments) {
    moment.cast[ana].is_mark_pinned = true;
    moment.lines = {{ana}};
  }
  return talk;
}

inline Placements pair_with_ben_on(const char *name) { return {{{ana, mark("D2")}, {ben, mark(name)}}}; }

inline Talk for_one_seat(Talk talk, Theater::Point seat = {0, -4, 1}) {
  talk.theater.seats = {seat};
  talk.scene.seats = {"the seat"};
  return talk;
}

inline std::vector<std::string> texts_of(const std::vector<Obstacle> &obstacles) {
  std::vector<std::string> texts;
  for (const Obstacle &obstacle : obstacles) texts.push_back(obstacle.text);
  return texts;
}

// Also checks that the model is never asked much between two readings of the clock, however long the talk is.
inline Outcome outcome_of(const Talk &talk, std::chrono::milliseconds time_limit) {
  const auto &[theater, scene] = talk;
  StepClock::forget_questions();
  Outcome outcome = stage(scene, theater, time_limit);
  CHECK(StepClock::most_questions <= std::ssize(scene.marks) + std::ssize(scene.seats) + 2 * std::ssize(scene.actors));
  return outcome;
}

// These steps take one to three seconds of a real clock.
constexpr std::chrono::milliseconds ample_time(5'000'000);

// Also checks the crosses and the cost without the library. An actor is a position in each cast.
inline Staging staged(const Talk &talk, std::chrono::milliseconds time_limit = ample_time) {
  const auto &[theater, scene] = talk;
  auto staging = std::get<Staging>(outcome_of(talk, time_limit));

  std::int64_t cost = 0;
  auto cross = staging.added_crosses.begin();
  for (int at = 0; at < std::ssize(scene.moments); at++) {
    for (auto [actor, mark, facing] : staging.moments[at]) {
      Mark sketched = scene.moments[at].cast[actor].sketch.mark;
      cost += theater.walk_time(at, actor, sketched, mark).value() + std::min(int(facing), 8 - int(facing)) * 250;
      if (at == 0 || scene.moments[at - 1].cast[actor].sketch.mark != sketched) continue;

      Mark from = staging.moments[at - 1][actor].mark;
      if (from == mark) continue;
      CHECK(cross != staging.added_crosses.end());
      CHECK(cross->moment == at && cross->actor == actor && cross->from == from && cross->to == mark);
      cost += scene.cross_cost_ms;
      cross++;
    }
  }
  CHECK(cross == staging.added_crosses.end() && staging.cost == cost);
  return staging;
}

// Returns the cost of the staging that's found in this time, which has to be enough for one.
inline std::int64_t cost_after(const Talk &talk, std::chrono::milliseconds time_limit) {
  Outcome outcome = stage(talk.scene, talk.theater, time_limit);
  CHECK(std::holds_alternative<Staging>(outcome));
  return std::get<Staging>(outcome).cost;
}

// Sketches an actor on a new mark, from this moment on.
inline void sketch_from(Talk &talk, size_t at, Actor actor, Mark to) {
  for (; at < talk.scene.moments.size(); at++) talk.scene.moments[at].cast[actor].sketch.mark = to;
}

// Five actors are sketched anywhere in the middle of the first three rows, often in each other's
// way, and make a few crosses. The seed also chooses the price, the lines, the time and any holds.
inline Talk crowded_talk(unsigned seed) {
  Dice dice(seed);
  std::vector<Mark> marks;
  auto free_mark = [&] {
    for (;;) {
      int row = dice.below(3), column = 1 + dice.below(5);
      if (std::ranges::count(marks, row * columns + column) == 0) return row * columns + column;
    }
  };

  while (marks.size() < 5) marks.push_back(free_mark());
  int length = 24 + dice.below(3) * 12;
  Talk talk = talk_on(marks, length, seed % 5 == 4 ? 1500 : 2500);
  auto &moments = talk.scene.moments;

  std::vector<int> crossings(2 + dice.below(4));
  for (int &at : crossings) at = 1 + dice.below(length - 1);
  std::ranges::sort(crossings);
  for (int at : crossings) {
    Actor actor = dice.below(5);
    sketch_from(talk, at, actor, marks[actor] = free_mark());
  }

  for (int at = 0; seed % 2 == 1 && at < length; at++) {
    Actor signer = dice.below(5);
    moments[at].lines = {{signer, {(signer + 1 + dice.below(4)) % 5}}};
  }
  for (int run = 0; seed % 7 == 3 && run < 3; run++) {
    int actor = dice.below(5), start = 1 + dice.below(length - 10);
    for (int at = start; at < start + 9; at++) moments[at].cast[actor].is_held = true;
  }

  constexpr Milliseconds prices[] = {500, 1500, 3000, 6000, 20'000, UINT32_MAX};
  talk.scene.cross_cost_ms = prices[seed / 2 % 6];
  return talk;
}
