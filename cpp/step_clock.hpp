// A clock for tests, on which each step of a search takes a millisecond, however slow the machine.
#pragma once

#include <algorithm>
#include <chrono>
#include <cstdint>

struct StepClock {
  using time_point = std::chrono::time_point<StepClock, std::chrono::milliseconds>;

  // Each thread has its own time. A test's model adds to `questions`, which starts again at each step.
  static inline thread_local std::int64_t readings = 0, questions = 0, most_questions = 0;

  static void forget_questions() { questions = most_questions = 0; }

  static time_point now() {
    most_questions = std::max(most_questions, questions);
    questions = 0;
    return time_point(std::chrono::milliseconds(readings++));
  }
};
