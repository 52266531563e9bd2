// Talks in the sample theater, for the tests that count time by StepClock.
#pragma once

#include "counting_theater.hpp"

using namespace staging;

constexpr int columns = 7;
inline Mark mark(const std::string &name) { return (name[1] - '1') * columns + (name[0] - 'A'); }

struct Talk { CountingTheater theater; Scene scene; };

// The actors sign one to a moment, round and round, and each cues the next.
inline Talk talk_on(const std::vector<Mark> &marks, int length, Milliseconds walk_ms = 0) {
  Talk talk;
  auto &[theater, scene] = talk;
  theater.seats = {{-3.5, -4, 1}, {0, -4, 1}, {3.5, -4, 1}, {-2.5, -9, 2}, {2.5, -9, 2}};
  theater.actors.assign(marks.size(), {1.75, 1.2});
  scene.seats.assign(theater.seats.size(), "a seat");
  scene.actors.assign(marks.size(), "an actor");
  scene.marks = theater.tape_grid(columns, 5, 1.2);

  Actor count = std::ssize(marks);
  for (int at = 0; at < length; at++) {
    Moment moment = {.cast = {}, .lines = {{at % count, {(at + 1) % count}}}, .walk_ms = walk_ms};
    for (Actor actor = 0; actor < count; actor++) moment.cast.push_back({{actor, marks[actor]}});
    scene.moments.push_back(moment);
  }
  return talk;
}

// Sketches an actor on a new mark, from this moment on.
inline void sketch_from(Talk &talk, size_t at, Actor actor, Mark to) {
  for (; at < talk.scene.moments.size(); at++) talk.scene.moments[at].cast[actor].sketch.mark = to;
}
