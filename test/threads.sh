#!/bin/sh
# Checks that the number of threads changes neither a model, nor its report, nor its picture.
set -eu

printf 'puff at 0 0 0 radius 2 1 1\nhollow at 1 0 1 radius 0.7\nwisp from 0 1 0 to 3 1 0 radius 0.4\n' > a.cloud
for threads in 1 2 3 7; do
  export STET_CORES=$threads
  "$PROGRAM" fit a.cloud -o $threads.model --samples 100000 --passes 1 > $threads.txt
  "$PROGRAM" render 1.model -o $threads.png --width 101 --height 57
  cmp 1.model $threads.model
  cmp 1.txt $threads.txt
  cmp 1.png $threads.png
done

# The comparison would notice a change.
"$PROGRAM" render 1.model -o relit.png --width 101 --height 57 --sun -80
if cmp -s 1.png relit.png; then
  echo "moving the sun changed nothing"
  exit 1
fi
