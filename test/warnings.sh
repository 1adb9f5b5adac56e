#!/bin/sh
# Checks that `fit` warns of a shape that its model has lost, and not of one that it has kept.
set -eu

advice='warning: the model has lost most of this shape; try more --samples, or make it thicker'

# Takes the lines of a.cloud that should be warned of, and a fit's options.
expect_warnings() {
  lines=$1
  shift
  "$PROGRAM" fit a.cloud -o a.model "$@" > report 2> warnings
  grep -q 'never trained on' report
  "$PROGRAM" density a.model 0 0 0 > /dev/null
  for line in $lines; do echo "cloud: a.cloud: line $line: $advice"; done | diff - warnings ||
    { echo "after fitting, with options '$*':"; cat a.cloud; exit 1; }
}

slanting() { echo "wisp from 0 0 0 to 10 10 10 radius $1 rough 0" > a.cloud; }

slanting 0.01
expect_warnings 1
expect_warnings 1 --samples 1
slanting 0.05
expect_warnings 1
expect_warnings '' --samples 40000000
slanting 0.1
expect_warnings ''

cat > a.cloud <<'END'
# A thread beside a puff.
puff at 0 0 0 radius 3

wisp from 4 0 0 to 14 10 10 radius 0.01 rough 0
END
expect_warnings 4

printf 'puff at 0 0 0 radius 10\npuff at 15 0 0 radius 0.02\n' > a.cloud
expect_warnings 2

cp "$(dirname "$0")/../examples/cumulus.cloud" a.cloud
expect_warnings ''

# The part that's inside a puff doesn't stand in for the part that could be seen.
echo 'wisp from 0 1 0 to 4 4 2 radius 0.02 rough 0' >> a.cloud
expect_warnings 28

printf 'puff at 0 0 0 radius 3\nwisp from -1 -1 -1 to 10 10 10 radius 0.03 rough 0\n' > a.cloud
expect_warnings 2
