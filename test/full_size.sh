#!/bin/sh
# Fits the example with a million samples, and renders it, as an artist would.
set -eu
. "$(dirname "$0")/helpers.sh"

"$PROGRAM" fit "$(dirname "$0")/../examples/cumulus.cloud" -o cumulus.model --samples 1000000 > report
expect_rms_at_most report 0.055

"$PROGRAM" render cumulus.model -o sunset.png --width 320 --height 180
"$PROGRAM" render cumulus.model -o widest.png --width 16384 --height 1
"$PROGRAM" render cumulus.model -o tallest.png --width 1 --height 16384

# Another implementation has to be able to read the pictures.
python3 - <<'PYTHON'
import struct, zlib

def read_png(name):
    file, at, chunks = open(name, "rb").read(), 8, {}
    assert file[:8] == b"\x89PNG\r\n\x1a\n"
    while at < len(file):
        (size,) = struct.unpack_from(">I", file, at)
        chunk = file[at + 4 : at + 8 + size]
        assert struct.unpack_from(">I", file, at + 8 + size) == (zlib.crc32(chunk),)
        chunks[chunk[:4]] = chunk[4:]
        at += 12 + size
    width, height = struct.unpack_from(">II", chunks[b"IHDR"])
    rows = zlib.decompress(chunks[b"IDAT"])
    assert len(rows) == height * (1 + 3 * width)
    return width, height, rows

assert read_png("widest.png")[:2] == (16384, 1)
assert read_png("tallest.png")[:2] == (1, 16384)
width, height, rows = read_png("sunset.png")
assert (width, height) == (320, 180)

def red(x, y):
    return rows[y * (1 + 3 * width) + 1 + 3 * x]

# The tower stands out from the sky, and the base is brighter at the end that faces the sun.
assert red(168, 60) > red(40, 60) + 50
assert red(255, 135) > red(70, 135) + 30
PYTHON
