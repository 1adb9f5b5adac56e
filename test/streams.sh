#!/bin/sh
# Checks that a model or a preview that's sent to standard output arrives whole and alone.
set -eu
. "$(dirname "$0")/helpers.sh"

# The speck is lost, so there's a warning to keep out of the model too.
printf 'puff at 0 0 0 radius 10\npuff at 15 0 0 radius 0.01\n' > a.cloud

fit() { tool fit a.cloud --samples 20000 -o "$@"; }

fit plain.model > report 2> warnings
"$PROGRAM" density plain.model 0 0 0 > /dev/null
grep -q 'never trained on' report
grep -q 'line 2: warning' warnings
cat report warnings > messages

for name in /dev/stdout /dev/./stdout /dev/fd/1 /dev/fd/3; do
  expect_streams "fit $name > out 3>&1 2> err" plain.model messages
  expect_streams "fit $name 3>&1 2> err | cat > out" plain.model messages
  expect_streams "fit $name > /dev/null 3>&1 2> err" /dev/null messages
done
expect_streams 'fit out > out 2> err' plain.model messages

# A model that goes anywhere else moves no message.
expect_streams 'fit /dev/fd/3 > out 2> err 3> third.model' report warnings
cmp third.model plain.model
expect_streams 'fit /dev/null > /dev/null 2> err' /dev/null warnings
expect_streams 'fit /dev/null > out 2> /dev/null' report /dev/null
expect_streams 'fit /dev/stdout > /dev/null 2>&1' /dev/null /dev/null

# Where the two streams meet, the warnings come last.
expect_streams 'fit other.model > out 2>&1' messages /dev/null
expect_streams 'fit other.model 2>&1 | cat > out' messages /dev/null

# A lost report or warning is a failure on either stream, though the model is whole by then.
for command in 'fit out > /dev/full 2> err' 'fit /dev/stdout > out 2> /dev/full' \
  'fit out > /dev/null 2> /dev/full'; do
  eval "$command"
  test "$(cat code)" = 101
  cmp out plain.model
done

# A preview takes a stream as a model does.
"$PROGRAM" render plain.model -o plain.png --width 480 --height 270
expect_streams 'fit m --preview /dev/stdout > out 2> err' plain.png messages
expect_streams 'fit m --preview /dev/stdout 2> err | cat > out' plain.png messages
expect_streams 'fit m --preview out > out 2> err' plain.png messages
expect_streams 'fit m --preview /dev/null > out 2> /dev/null' report /dev/null
expect_streams 'fit /dev/stdout --preview piped.png 2> err | cat > out' plain.model messages
cmp piped.png plain.png

# The runtime has advice on a link into a missing folder, and that stays out of the model.
ln -s missing/p broken
fit /dev/stdout --preview broken > out 2> err
test "$(cat code)" = 2
cmp out plain.model

# Word of a preview that can't be written comes last, and stays out of the model.
{ cat messages; echo 'cloud: "missing/p": no such file or folder'; } > unwritten
expect_streams 'fit m --preview missing/p 2>&1 | cat > out' unwritten /dev/null 2
expect_streams 'fit /dev/stdout --preview missing/p > out 2> err' plain.model unwritten 2

# The two files can't share a stream.
echo 'cloud: /dev/fd/1: --preview is the same file as --out, so the model would be lost' > refusal
expect_streams 'fit /dev/stdout --preview /dev/fd/1 2> err | cat > out' /dev/null refusal 2

# A report that's lost doesn't leave the last fit's picture.
echo 'the old picture' > last.png
expect_streams 'fit out --preview last.png > /dev/full 2> /dev/full' plain.model /dev/null 101
cmp last.png plain.png
