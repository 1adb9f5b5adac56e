# What the Python scripts share. Each runs in an empty folder, with the built tool as $PROGRAM.
import os
import struct
import subprocess
import zlib

COLOR_TYPES = {3: 2, 4: 6}  # PNG's numbers for RGB and RGBA, by their channels


# Runs the tool, which has to succeed. The result has its `stdout` and `stderr`.
def run(*args, threads=None):
    env = dict(os.environ, STET_CORES=str(threads)) if threads else None
    command = [os.environ["PROGRAM"], *map(str, args)]
    finished = subprocess.run(command, env=env, capture_output=True, text=True)
    assert finished.returncode == 0, finished
    return finished


# Checks that a file is a sound PNG of this size, and returns each pixel's bytes by column and row.
def read_png(name, width, height, channels=3):
    chunks = read_chunks(name)
    assert struct.unpack_from(">IIBB", chunks[b"IHDR"]) == (width, height, 8, COLOR_TYPES[channels])
    rows = zlib.decompress(chunks[b"IDAT"])
    stride = 1 + channels * width
    assert len(rows) == height * stride
    return {
        (x, y): rows[y * stride + 1 + channels * x : y * stride + 1 + channels * (x + 1)]
        for y in range(height)
        for x in range(width)
    }


def read_chunks(name):
    file, at, chunks = open(name, "rb").read(), 8, {}
    assert file[:8] == b"\x89PNG\r\n\x1a\n"
    while at < len(file):
        (size,) = struct.unpack_from(">I", file, at)
        chunk = file[at + 4 : at + 8 + size]
        assert struct.unpack_from(">I", file, at + 8 + size) == (zlib.crc32(chunk),)
        chunks[chunk[:4]] = chunk[4:]
        at += 12 + size

    assert list(chunks) == [b"IHDR", b"sRGB", b"IDAT", b"IEND"]
    return chunks
