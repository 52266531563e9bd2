#!/bin/sh
# Builds the library for C++, and runs the C++ tests. It runs in the package's folder.
set -e

stet build --lib c staging.stet -o dist/c
make -s -j4 check

dist/rehearse > dist/rehearse.txt
grep -q '^Staged' dist/rehearse.txt
grep -q '^No staging exists' dist/rehearse.txt
grep -q 'Dev crosses from' dist/rehearse.txt
grep -q '^Added crosses: 0' dist/rehearse.txt

# README.md's example is its first block of C++.
awk '/^```$/ { exit } is_inside { print } /^```cpp$/ { is_inside = 1 }' README.md > dist/example.cpp
c++ -std=c++20 -Icpp dist/example.cpp dist/staging*.o dist/c/libstaging.a -pthread -o dist/example
test "$(dist/example)" = "$(printf 'Ana: B2\nBen: A1')"
