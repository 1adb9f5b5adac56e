#!/usr/bin/env python3
# Takes pictures of fitted clouds with placed cameras, and reads back what they show.
import math
import os
import struct
import subprocess
import zlib


def run(command):
    words = [os.environ["PROGRAM"], *command.split()]
    return subprocess.run(words, stdout=subprocess.PIPE, text=True, check=True).stdout


def fit(name, description):
    with open(f"{name}.cloud", "w") as file:
        file.write(description)
    run(f"fit {name}.cloud -o {name}.model")


# Returns each pixel's bytes, by its column and row.
def render(name, width, height, options):
    assert run(f"render {name}.model -o shot.png --width {width} --height {height} {options}") == ""
    file = open("shot.png", "rb").read()
    channels, color_type = (4, 6) if "--transparent" in options else (3, 2)
    assert struct.unpack_from(">IIBB", file, 16) == (width, height, 8, color_type)
    rows = zlib.decompress(file[file.index(b"IDAT") + 4 : -16])
    stride = 1 + channels * width
    assert len(rows) == height * stride
    return {
        (x, y): rows[y * stride + 1 + channels * x : y * stride + 1 + channels * (x + 1)]
        for y in range(height)
        for x in range(width)
    }


def alphas(name, width, height, options):
    pixels = render(name, width, height, f"{options} --transparent")
    return {place: pixel[3] for place, pixel in pixels.items()}


def middle_of(picture):
    total = sum(picture.values())
    return [sum(place[k] * alpha for place, alpha in picture.items()) / total for k in (0, 1)]


fit("round", "puff at -10 20 30 radius 1 rough 0\n")

front = alphas("round", 400, 400, "--eye -10,20,35 --target -10,20,30")
for place, alpha in front.items():
    radius = math.dist(place, (199.5, 199.5))
    assert radius > 100 or alpha == 255, place
    assert radius > 108 or alpha > 127, place
    assert radius < 113 or alpha < 128, place
    assert radius <= 120 or alpha <= 5, place

inside = alphas("round", 64, 48, "--eye -10,20,30 --target 0,25,30 --fov 120 --thickness 1")
assert all(abs(alpha - 96) <= 3 for alpha in inside.values())

above = alphas("round", 400, 400, "--eye -9,25,31 --target -9,0,31")
assert [above[x, y] for y in (90, 310) for x in (90, 310)] == [255, 0, 0, 0]

line = run("camera round.model --view 90").split()
assert line[::2] == ["--eye", "--target", "--fov"]
numbers = [float(number) for number in ",".join(line[1::2]).split(",")]
expected = [-13.9618, 18.8640, 30, -10, 20, 30, 39.5978]
assert len(numbers) == 7 and all(abs(a - b) <= 0.001 for a, b in zip(numbers, expected))

# A second puff, out of the shot, changes the box and leaves the ball where it was.
fit("pair", "puff at -10 20 30 radius 1 rough 0\npuff at -14 19 31 radius 0.5\n")
shot = "--eye -8,22,36 --target -9.5,20.4,30 --fov 30"
alone, paired = (middle_of(alphas(name, 200, 200, shot)) for name in ("round", "pair"))
assert math.dist(alone, paired) < 0.2, (alone, paired)

# The printed camera takes the automatic picture, even of a small cloud that's far out.
fit("far", "puff at 9999.9 -9999.9 9999.9 radius 0.02 0.01 0.013\n")
for name, width, height, view in [("pair", 160, 90, 0), ("far", 200, 150, 250), ("far", 40, 300, -33)]:
    line = run(f"camera {name}.model --width {width} --height {height} --view {view}")
    both = [f"--view {view}", line]
    assert math.dist(*(middle_of(alphas(name, width, height, camera)) for camera in both)) < 0.01
    automatic, placed = (render(name, width, height, camera) for camera in both)
    assert all(abs(a - b) <= 2 for at in placed for a, b in zip(automatic[at], placed[at]))

# From the furthest eye, the smallest cloud still covers the one pixel that's aimed at it.
distant = alphas("far", 5, 5, "--eye -1e10,1e10,-1e10 --target 9999.9,-9999.9,9999.9 --fov 1")
assert {place: alpha for place, alpha in distant.items() if alpha} == {(2, 2): 255}

# The widest and the tallest pictures, at the widest angle.
for width, height in [(16384, 1), (1, 16384)]:
    within = alphas("round", width, height, "--eye -10,20,30 --target 0,0,0 --fov 170")
    assert set(within.values()) == {255}

# A flat cloud has no holes, whichever way it lies.
for radii, eye in [("10 0.02 10", "0,100,0"), ("0.02 10 10", "100,0,0"), ("10 10 0.02", "0,0,100")]:
    fit("sheet", f"puff at 0 0 0 radius {radii} rough 0\n")
    sheet = alphas("sheet", 100, 100, f"--eye {eye} --target 0,0,0 --fov 1").values()
    assert 25 <= min(sheet) and max(sheet) <= 75, (radii, min(sheet), max(sheet))

# Nor has it stripes that turn with the sun. From far below, its middle looks the same in any sun.
fit("sheet", "puff at 0 0 0 radius 10 0.05 10 rough 0\n")
shot = "--eye 0,-1000,0 --target 0,0,0 --fov 1 --transparent"
first, second = (render("sheet", 200, 200, f"{shot} --sun {sun}") for sun in (100, 10))
for left in range(60, 140, 4):
    for top in range(60, 140, 4):
        block = [(left + x, top + y) for x in range(4) for y in range(4)]
        change = sum(first[at][0] - second[at][0] for at in block) / 16
        assert abs(change) <= 4, (left, top, change)
