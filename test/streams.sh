#!/bin/sh
# Checks that a model that's sent to one of the tool's own streams arrives whole, and alone.
set -eu

echo 'puff at 0 0 0 radius 1' > a.cloud
"$PROGRAM" fit a.cloud -o /dev/stdout --samples 1000 > a.model
"$PROGRAM" density a.model 0 0 0 > /dev/null
