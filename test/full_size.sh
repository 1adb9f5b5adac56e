#!/bin/sh
# Fits the example with a million samples, and renders it, as an artist would.
set -eu
. "$(dirname "$0")/helpers.sh"

"$PROGRAM" fit "$(dirname "$0")/../examples/cumulus.cloud" -o cumulus.model --samples 1000000 > report
expect_rms_at_most report 0.055

"$PROGRAM" render cumulus.model -o sunset.png --width 320 --height 180
"$PROGRAM" render cumulus.model -o widest.png --width 16384 --height 1
"$PROGRAM" render cumulus.model -o tallest.png --width 1 --height 16384

# Another implementation has to be able to read the pictures.
PYTHONPATH=$(dirname "$0") python3 - <<'PYTHON'
from helpers import read_png

read_png("widest.png", 16384, 1)
read_png("tallest.png", 1, 16384)
red = {place: pixel[0] for place, pixel in read_png("sunset.png", 320, 180).items()}

# The tower stands out from the sky, and the base is brighter at the end that faces the sun.
assert red[168, 60] > red[40, 60] + 50
assert red[255, 135] > red[70, 135] + 30
PYTHON
