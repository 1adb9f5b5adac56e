#!/bin/sh
# Fits some clouds, and searches each model's whole box for cloud that the renderer would skip.
set -eu

here=$(dirname "$0")

# The search is far too long for the unoptimized code of a test.
checker=$PWD/check_skipping
(cd "$here/.." && stet build tools/check_skipping/main.stet -o "$checker") > build.log 2>&1 ||
  { cat build.log; exit 1; }

# Takes a cloud's name, the least percentage of its box that has to be skipped, and a fit's options.
check() {
  name=$1 least=$2
  shift 2
  "$PROGRAM" fit $name.cloud -o $name.model "$@" > $name.txt
  skipped=$("$checker" < $name.model) || { echo "in $name.model"; exit 1; }
  [ "$skipped" -ge $least ] || { echo "only $skipped% of $name.model is skipped"; exit 1; }
}

python3 "$here/tower.py" > tower.cloud
check tower 50 --samples 700000 --passes 2

cp "$here/../examples/cumulus.cloud" .
check cumulus 50 --samples 500000

# So few samples leave specks all through the box, which is a cube.
echo 'puff at 0 0 0 radius 1' > ball.cloud
check ball 30 --samples 3000

# Here nothing is far from clear air, and many passes let the model's numbers grow.
echo 'wisp from 0 0 0 to 1 3 1 bend 0.5 0 0 radius 0.3 density 0.02 rough 1' > faint.cloud
check faint 50 --samples 20000 --passes 30
