# Builds the C++ programs. The library has to be in dist/c first, as README.md says.

CFLAGS = -O2 -fexceptions
CXXFLAGS = -O2 -std=c++20 -Wall -Wextra -Werror -iquote dist/c
GENERATED = dist/staging_rt.o dist/staging_try.o dist/c/libstaging.a
LIBRARY = dist/staging.o $(GENERATED)

# These read a real clock, so they run one at a time.
CLOCK_TESTS = dist/interface_test dist/theater_test dist/growth_test

# These count steps and not time, so they can run side by side.
STEP_TESTS = dist/size_test dist/talk_test dist/cross_test dist/start_test dist/sketch_test \
  dist/cramped_test dist/crowd_test

all: dist/rehearse $(CLOCK_TESTS) $(STEP_TESTS)

check: all
	set -e; for test in $(CLOCK_TESTS); do $$test; done
	printf '%s\n' $(STEP_TESTS) | xargs -P 4 -n 1 env

dist/%: cpp/%.cpp $(wildcard cpp/*.hpp) $(LIBRARY)
	$(CXX) $(CXXFLAGS) $< $(LIBRARY) -pthread -o $@

# These tests have their own build of the interface, which reads a clock that counts steps.
$(STEP_TESTS): dist/%: cpp/%.cpp cpp/staging.cpp $(wildcard cpp/*.hpp) $(GENERATED)
	$(CXX) $(CXXFLAGS) -include cpp/step_clock.hpp -DSTAGING_CLOCK=StepClock $< cpp/staging.cpp $(GENERATED) -pthread -o $@

dist/staging.o: cpp/staging.cpp cpp/staging.hpp dist/c/staging.h
	$(CXX) $(CXXFLAGS) -c $< -o $@

dist/%.o: dist/c/%.c dist/c/staging.h
	$(CC) $(CFLAGS) -c $< -o $@

.PHONY: all check
.SECONDARY:
