// What the C++ tests share.
#pragma once

#include <cstdio>
#include <cstdlib>
#include <random>
#include <source_location>
#include <string>
#include <vector>

#include "staging.hpp"

#define CHECK(...)                                                       \
  do {                                                                   \
    if (!(__VA_ARGS__)) {                                                \
      std::printf("%s:%d: failed: %s\n", __FILE__, __LINE__, #__VA_ARGS__); \
      std::exit(1);                                                      \
    }                                                                    \
  } while (false)

// A placement for each actor in each moment, as a staging or a start has them.
using Placements = std::vector<std::vector<staging::Placement>>;

// Returns the message of the error that a call throws. The test fails if it throws none.
template <class Error> std::string message_of(auto call, std::source_location caller = std::source_location::current()) {
  try {
    call();
  } catch (const Error &error) {
    return error.what();
  }
  std::printf("%s:%d: failed: nothing was thrown\n", caller.file_name(), int(caller.line()));
  std::exit(1);
}

// A seed gives the same numbers with every compiler, which it wouldn't with the standard distributions.
struct Dice {
  std::mt19937 random;
  explicit Dice(unsigned seed) : random(seed) {}
  int below(int count) { return int(random() % count); }
};
