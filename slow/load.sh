#!/bin/sh
# Times $PROGRAM on a towering cloud: two fits, and a dozen relightings at 1920×1080. It checks the
# results against those in load.sha256. Run it in an empty folder.
set -eu

here=$(dirname "$0")
timed() { /usr/bin/time -f "$1: %e s, %M KB" sh -c "$2"; }

python3 "$here/../test/tower.py" > tower.cloud
timed 'fit, 4 million' '"$PROGRAM" fit tower.cloud -o 4.model > 4.txt'
timed 'fit, 20 million' '"$PROGRAM" fit tower.cloud -o 20.model --samples 20000000 > 20.txt'
timed '12 renders' 'for k in 0 1 2 3 4 5 6 7 8 9 10 11; do
  "$PROGRAM" render 20.model -o $k.png --width 1920 --height 1080 \
    --sun $((100 - 37 * k)) --elevation $((2 + k * k / 3)) --view $((29 * k)) || exit
done'

sha256sum --check --quiet "$here/load.sha256"
