#!/bin/sh
# Checks that no model or picture goes where standard error does, where any message could damage it.
set -eu
. "$(dirname "$0")/helpers.sh"

echo 'puff at 0 0 0 radius 1 rough 0' > ball.cloud
"$PROGRAM" fit ball.cloud -o ball.model --samples 20000 > /dev/null

# Takes an option, and a command that should leave just that option's refusal in `err`.
expect_refusal() {
  echo "cloud: $1 is where standard error goes, so a message could damage it" > refusal
  expect_streams "$2" /dev/null refusal 2
  test ! -e unsaved || { echo "a model was saved by $2"; exit 1; }
}

: > err
ln err hard
ln -s err symbolic
ln -s /dev/stderr link
for command in 'fit ball.cloud -o' 'render ball.model -o' 'fit ball.cloud -o unsaved --preview' \
  'fit ball.cloud -o /dev/stdout --preview'; do
  case $command in *-o) option=--out ;; *) option=--preview ;; esac
  for name in /dev/stderr /dev/./stderr /dev/fd/2 /dev/fd/3 link; do
    expect_refusal $option "tool $command $name > out 2> err 3>&2"
    expect_refusal $option "tool $command $name 2>&1 3>&1 > out | cat > err"
  done

  for name in err "$PWD/err" hard symbolic; do
    expect_refusal $option "tool $command '$name' > out 2> err"
  done
done

# Standard output is one more name for it, if the two go to the same place.
for command in 'fit ball.cloud' 'render ball.model'; do
  expect_refusal --out "tool $command -o /dev/stdout > err 2>&1"
  expect_refusal --out "tool $command -o /dev/stdout 2>&1 | cat > err"
done
expect_refusal --preview 'tool fit ball.cloud -o unsaved --preview /dev/stdout > err 2>&1'
expect_refusal --out 'tool fit ball.cloud -o /dev/stderr --preview /dev/stdout > out 2> err'
expect_refusal --out 'tool fit ball.cloud -o /dev/stderr --preview missing/p > out 2> err'

# A terminal is no exception.
python3 - <<'PYTHON'
import os, pty

for name in "/dev/stderr", "/dev/stdout", "/dev/tty":
    child, terminal = pty.fork()
    if child == 0:
        os.execl(os.environ["PROGRAM"], "cloud", "render", "ball.model", "-o", name, "--width=1", "--height=1")
    assert b"standard error" in os.read(terminal, 1000), name
    assert os.waitstatus_to_exitcode(os.waitpid(child, 0)[1]) == 2, name
PYTHON

# What's thrown away can't be damaged.
for name in /dev/null /dev/stdout; do
  "$PROGRAM" render ball.model -o $name > /dev/null 2>&1
  "$PROGRAM" fit ball.cloud -o $name --preview /dev/null --samples 1 > /dev/null 2>&1
done
