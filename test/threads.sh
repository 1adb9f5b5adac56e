#!/bin/sh
# Checks that the number of threads changes neither a model, nor its messages, nor its pictures.
#
# The sizes are chosen to reach all the threaded code. src/training.tests and src/render.tests check
# that they still do, so change them there too.
set -eu

here=$(dirname "$0")

# The tool never starts more threads than the machine has cores.
cores=$(nproc)
if [ "$cores" = 1 ]; then
  echo "this machine has only one core" > "$SKIP_FILE"
  exit 0
fi

other_counts=$(for threads in 2 3 7 "$cores"; do echo $((threads < cores ? threads : cores)); done | sort -nu)

# Takes the name of a file to make, and the command that makes it. One thread's is kept.
compare_threads() {
  out=$1
  shift
  STET_CORES=1 "$PROGRAM" "$@" -o $out > $out.txt 2> $out.err
  for threads in $other_counts; do
    STET_CORES=$threads "$PROGRAM" "$@" -o $threads-$out > $threads-$out.txt 2> $threads-$out.err
    cmp $out $threads-$out
    cmp $out.txt $threads-$out.txt
    cmp $out.err $threads-$out.err
  done
}

# These samples fill two windows and start a third. The second pass unpacks their kept densities.
# The picture skips clear air. None of the pictures has whole bands or patches.
python3 "$here/tower.py" > tower.cloud
compare_threads tower.model fit tower.cloud --samples 540001 --passes 2
compare_threads tower.png render tower.model --width 411 --height 213 --view 33

# Here the samples fit in one window.
cp "$here/../examples/cumulus.cloud" .
compare_threads cumulus.model fit cumulus.cloud --samples 100000 --passes 1 --seed 1
compare_threads cumulus.png render cumulus.model --width 253 --height 141 --sun -30

# The second window has just one sample, and the box has fewer bands than there are threads. The
# small picture doesn't skip clear air.
echo 'wisp from 0 0 0 to 9 0 0 bend 0 0.2 0 radius 0.2' > wisp.cloud
compare_threads wisp.model fit wisp.cloud --samples 262145 --passes 2
compare_threads wisp.png render wisp.model --width 101 --height 57
compare_threads wisp-small.png render wisp.model --width 7 --height 19

# A placed camera, outside the cloud and inside it, and the cloud alone.
compare_threads above.png render cumulus.model --width 253 --height 141 --eye 1,9,2 --target 0,1,0
compare_threads alone.png render tower.model --width 411 --height 213 --transparent
compare_threads inside.png render cumulus.model --width 253 --height 141 --transparent \
  --eye 0,1,0 --target 1,2,0 --fov 170 --thickness 9

# So few samples leave many shapes near one half, where any difference would change a warning.
compare_threads poor.model fit tower.cloud --samples 3000
grep -q 'other shapes' poor.model.err

# The comparison would notice a change in just the cloud.
"$PROGRAM" render wisp.model -o thinner.png --width 101 --height 57 --thickness 100
if cmp -s wisp.png thinner.png; then
  echo "thinning the cloud changed nothing"
  exit 1
fi
