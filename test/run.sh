#!/bin/sh
# Tests the output and exit codes of the built program, $PROGRAM. It runs in an empty folder.
set -eu

# Runs a command, saves what it prints in the files out and err, and checks its exit code.
expect_exit() {
  expected_code=$1
  shift
  code=0
  "$@" > out 2> err || code=$?
  if [ "$code" != "$expected_code" ]; then
    echo "$*: expected exit code $expected_code, but got $code: $(cat err)"
    exit 1
  fi
}

expect_text() {
  grep -qF -- "$2" "$1" || { echo "expected '$2' in $1, but got: $(cat "$1")"; exit 1; }
}

printf 'puff at 0 0 0 radius 2\nhollow at 2 0 0 radius 1\n' > cave.cloud
expect_exit 0 "$PROGRAM" fit cave.cloud -o cave.model --samples 1000000
expect_text out 'never trained on'
awk '$3 == "rms" { lines++; if ($4 > 0.05) bad = 1 } END { exit bad || lines != 2 }' out ||
  { echo "the fit is poor: $(cat out)"; exit 1; }

expect_exit 0 "$PROGRAM" density cave.model 0 0 0
test "$(cat out)" = 1
expect_exit 0 "$PROGRAM" density cave.model 1.8 0 0
test "$(cat out)" = 0

head -c 1000000 cave.model > short.model
expect_exit 1 "$PROGRAM" density short.model 0 0 0
expect_text err damaged

# The input is known by any of its names.
cp cave.cloud kept.cloud
ln -s cave.cloud symbolic
ln cave.cloud hard
for name in symbolic hard "$PWD/cave.cloud"; do
  expect_exit 2 "$PROGRAM" fit cave.cloud -o "$name" --samples 1
  expect_text err 'is the input file'
  expect_exit 2 "$PROGRAM" fit "$name" -o cave.cloud --samples 1
  expect_text err 'is the input file'
done
cmp cave.cloud kept.cloud

expect_exit 0 "$PROGRAM" --help
expect_text out usage
