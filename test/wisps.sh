#!/bin/sh
# Checks that a bent wisp is where it should be in the fitted model.
set -eu

fit() {
  echo "$1" > wisp.cloud
  "$PROGRAM" fit wisp.cloud -o wisp.model --samples 1000000 > report
  grep -q 'never trained on' report
}

# Takes a density and a point. Clear air has to be exactly 0, and cloud within 0.02.
expect_density() {
  expected=$1
  shift
  found=$("$PROGRAM" density wisp.model "$@")
  awk "BEGIN { exit !($expected == 0 ? $found == 0 : ($found - $expected) ^ 2 <= 0.02 ^ 2) }" ||
    { echo "$(cat wisp.cloud): expected $expected at $*, but got $found"; exit 1; }
}

fit 'wisp from 0 0 0 to 4 3 0 bend 0 1 0 radius 0.3 rough 0'
expect_density 0.25 2 2.5 0
expect_density 0.25 1 1.5 0
expect_density 0 2 1.5 0
expect_density 0 2 3.2 0

fit 'wisp from 0 0 0 to 4 0 0 bend 0.5 0.5 0 radius 0.3 rough 0'
expect_density 0.25 2.5 0.5 0
expect_density 0 2.5 -0.1 0

# At the limit, the core arrives at right angles to the line between the ends. Its tip still shows.
fit 'wisp from 0 0 0 to 4 0 0 bend 1 3 0 radius 0.3 rough 0'
expect_density 0.25 3 3 0
expect_density 0.25 3.75 2.25 0
expect_density 0.155 3.99 0.57 0

# A floor leaves a flat disc whole. It fills little of its box, so its fit is rougher.
for floor in 0 -0.05; do
  printf 'floor at %s\r\nwisp from 0 0 0 to 0 0.2 0 radius 5 rough 0\r\n' $floor > disc.cloud
  "$PROGRAM" fit disc.cloud -o disc.model > report
  found=$("$PROGRAM" density disc.model 0 0.1 0)
  awk "BEGIN { exit !(0.18 <= $found && $found <= 0.32) }" ||
    { echo "a floor at $floor leaves a density of $found in the disc"; exit 1; }
done
