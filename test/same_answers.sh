#!/bin/sh
# Checks that models, reports and pictures are still those of the untuned program, byte for byte.
# After a change that's meant to alter them, list the new ones in same_answers.sha256.
set -eu

here=$(dirname "$0")
fit() { name=$1; shift; "$PROGRAM" fit $name.cloud -o $name.model "$@" > $name.txt; }
render() { name=$1; out=$2; shift 2; "$PROGRAM" render $name.model -o $name-$out.png "$@"; }

python3 "$here/tower.py" > tower.cloud
fit tower --samples 700001 --passes 2
render tower large --width 1280 --height 720 --view 33
render tower thin --width 333 --height 77 --sun 0 --elevation 12 --thickness 2 --exposure 3
render tower noon --width 50 --height 301 --view -90 --elevation 90 --thickness 10000

cp "$here/../examples/cumulus.cloud" .
fit cumulus --samples 100003 --passes 3 --seed 9
render cumulus default

# One sample leaves a model that's nearly untrained.
echo 'puff at 0 0 0 radius 1' > ball.cloud
fit ball --samples 1
render ball dot --width 1 --height 1
render ball small --width 35 --height 18 --elevation 0 --sun 90

# Far from the origin, an F32 can barely tell these shapes' sides apart.
cat > far.cloud <<'END'
puff at 9999.9 9999.9 -9999.9 radius 0.05 0.01 0.03 rough 1
hollow at 9999.92 9999.9 -9999.9 radius 0.02 density 0.7
wisp from 9999.8 9999.9 -9999.9 to 10000 9999.95 -9999.9 bend 0 0.03 0.02 radius 0.01
puff at 9999.93 9999.91 -9999.9 radius 0.02 density 0.4 rough 0
END
fit far --samples 262145 --passes 2
render far side --width 400 --height 300 --view 200

echo 'wisp from -10000 0 0 to 10000 0 0 radius 0.01' > thread.cloud
fit thread --samples 5000
render thread end --width 200 --height 100 --view 90

sha256sum --check --quiet "$here/same_answers.sha256"
