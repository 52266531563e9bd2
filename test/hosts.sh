#!/bin/sh
# Builds the library for C++, and runs the C++ tests. It runs in the package's folder.
set -e

stet build --lib c staging.stet -o dist/c
make -s -j4
dist/interface_test
dist/theater_test
dist/growth_test

# These count steps and not time, so they can run side by side.
printf '%s\n' dist/size_test dist/talk_test dist/cross_test dist/start_test dist/sketch_test \
  dist/cramped_test dist/crowd_test | xargs -P 4 -n 1 env

dist/rehearse > dist/rehearse.txt
grep -q '^Staged' dist/rehearse.txt
grep -q '^No staging exists' dist/rehearse.txt
grep -q 'Dev crosses from' dist/rehearse.txt
grep -q '^Added crosses: 0' dist/rehearse.txt
