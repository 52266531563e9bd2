# Builds the C++ programs. The library has to be in dist/c first, as README.md says.

CFLAGS = -O2 -fexceptions
CXXFLAGS = -O2 -std=c++20 -Wall -Wextra -Werror -iquote dist/c
LIBRARY = dist/staging.o dist/staging_rt.o dist/staging_try.o dist/c/libstaging.a

all: dist/rehearse dist/interface_test dist/size_test

dist/%: cpp/%.cpp $(wildcard cpp/*.hpp) $(LIBRARY)
	$(CXX) $(CXXFLAGS) $< $(LIBRARY) -pthread -o $@

dist/staging.o: cpp/staging.cpp cpp/staging.hpp dist/c/staging.h
	$(CXX) $(CXXFLAGS) -c $< -o $@

dist/%.o: dist/c/%.c dist/c/staging.h
	$(CC) $(CFLAGS) -c $< -o $@

.SECONDARY:
