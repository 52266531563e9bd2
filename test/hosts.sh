#!/bin/sh
# Builds the library for C++, and runs the C++ tests. It runs in the package's folder.
set -e

stet build --lib c staging.stet -o dist/c
make -s -j4
dist/interface_test
dist/theater_test
dist/size_test
dist/talk_test
dist/cross_test
dist/growth_test

dist/rehearse > dist/rehearse.txt
grep -q '^Staged' dist/rehearse.txt
grep -q '^No staging exists' dist/rehearse.txt
