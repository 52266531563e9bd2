#!/bin/sh
# Checks how near the least cost a search comes in 5 s. It takes some 5 minutes, so the gate
# doesn't run it. Run it in the package's folder.
set -e

stet build --lib c staging.stet -o dist/c
make -s dist/near_test
dist/near_test "${1:-1}" "${2:-12}"
