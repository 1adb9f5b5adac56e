#!/bin/sh
# Tests the output and exit codes of the built program, $PROGRAM. It runs in an empty folder.
set -eu
. "$(dirname "$0")/helpers.sh"

printf 'puff at 0 0 0 radius 2\nhollow at 2 0 0 radius 1\n' > cave.cloud
expect_exit 0 fit cave.cloud -o cave.model --samples 1000000
expect_text out 'never trained on'
expect_rms_at_most out 0.05

expect_exit 0 density cave.model 0 0 0
test "$(cat out)" = 1
expect_exit 0 density cave.model 1.8 0 0
test "$(cat out)" = 0

head -c 1000000 cave.model > short.model
expect_exit 1 density short.model 0 0 0
expect_text err damaged

# The input is known by any of its names.
cp cave.cloud kept.cloud
ln -s cave.cloud symbolic
ln cave.cloud hard
for name in symbolic hard "$PWD/cave.cloud"; do
  expect_exit 2 fit cave.cloud -o "$name" --samples 1
  expect_text err 'is the input file'
  expect_exit 2 fit "$name" -o cave.cloud --samples 1
  expect_text err 'is the input file'
done
cmp cave.cloud kept.cloud

expect_exit 0 --help
expect_text out usage
