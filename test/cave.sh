#!/bin/sh
# Fits a puff inside a hollow, and checks that no refused command then changes or adds a file.
set -eu
. "$(dirname "$0")/helpers.sh"

cat > cave.cloud <<'END'
puff at 0 0 0 radius 2 rough 0
hollow at 0 0 0 radius 1 rough 0
puff at 0 0 0 radius 0.4 rough 0
END
printf 'puff at 0 0 0 radius 1\nfloor at 5\n' > sunk.cloud
printf 'floor at 0\npuff at 0 0 0 radius 1\nfloor at -1\n' > floors.cloud
expect_exit 0 fit cave.cloud -o cave.model

files() { ls -A; cksum cave.cloud cave.model; }
before=$(files)

# Takes some text of the message, the exit code and the tool's arguments.
expect_refusal() {
  message=$1
  shift
  expect_exit "$@"
  expect_text err "$message"
  test ! -s out
  test "$(files)" = "$before" || { echo "$*: the files have changed"; exit 1; }
}

expect_refusal 'same file as --out' 2 fit cave.cloud -o cave.model --preview ./cave.model
expect_refusal 'input file' 2 fit cave.cloud -o ./cave.cloud
expect_refusal --fov 2 render cave.model -o cave.png --fov 40
expect_refusal 'below its floor' 1 fit sunk.cloud -o sunk.model
expect_refusal 'line 3' 1 fit floors.cloud -o floors.model

expect_exit 0 density cave.model 0 0 0
test "$(cat out)" = 1
expect_exit 0 density cave.model 0.65 0 0
test "$(cat out)" = 0
