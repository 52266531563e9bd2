#!/bin/sh
# Builds the library for C++, and runs the C++ tests. It runs in the package's folder.
set -e

stet build --lib c staging.stet -o dist/c
make -s -j4 check

dist/rehearse > dist/rehearse.txt
grep -q '^Staged' dist/rehearse.txt
grep -q '^No staging exists' dist/rehearse.txt
grep -q 'Dev crosses from' dist/rehearse.txt
grep -q '^Added crosses: 0' dist/rehearse.txt
