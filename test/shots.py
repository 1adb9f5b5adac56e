#!/usr/bin/env python3
# Takes pictures of fitted clouds with placed cameras, and reads back what they show.
import math

from helpers import read_png, run

BALL = "puff at -10 20 30 radius 1 rough 0\n"


def fit(name, description):
    with open(f"{name}.cloud", "w") as file:
        file.write(description)
    run("fit", f"{name}.cloud", "-o", f"{name}.model")


def camera(name, options):
    return run("camera", f"{name}.model", *options.split()).stdout


# Returns each pixel's bytes, by its column and row.
def render(name, width, height, options):
    size = ["--width", width, "--height", height]
    assert run("render", f"{name}.model", "-o", "shot.png", *size, *options.split()).stdout == ""
    return read_png("shot.png", width, height, channels=4 if "--transparent" in options else 3)


def alphas(name, width, height, options):
    pixels = render(name, width, height, f"{options} --transparent")
    return {place: pixel[3] for place, pixel in pixels.items()}


def middle_of(picture):
    total = sum(picture.values())
    return [sum(place[k] * alpha for place, alpha in picture.items()) / total for k in (0, 1)]


def check_a_ball_is_a_disc_of_the_right_size():
    front = alphas("round", 400, 400, "--eye -10,20,35 --target -10,20,30")
    for place, alpha in front.items():
        radius = math.dist(place, (199.5, 199.5))
        assert radius > 100 or alpha == 255, place
        assert radius > 108 or alpha > 127, place
        assert radius < 113 or alpha < 128, place
        assert radius <= 120 or alpha <= 5, place


def check_a_ball_is_even_from_its_center():
    inside = alphas("round", 64, 48, "--eye -10,20,30 --target 0,25,30 --fov 120 --thickness 1")
    assert all(abs(alpha - 96) <= 3 for alpha in inside.values())


def check_x_is_to_the_right_when_looking_down():
    above = alphas("round", 400, 400, "--eye -9,25,31 --target -9,0,31")
    assert [above[x, y] for y in (90, 310) for x in (90, 310)] == [255, 0, 0, 0]


def check_a_shape_out_of_the_shot_moves_nothing():
    shot = "--eye -8,22,36 --target -9.5,20.4,30 --fov 30"
    alone, paired = (middle_of(alphas(name, 200, 200, shot)) for name in ("round", "pair"))
    assert math.dist(alone, paired) < 0.2, (alone, paired)


def check_the_furthest_eye_sees_the_smallest_cloud():
    distant = alphas("far", 5, 5, "--eye -1e10,1e10,-1e10 --target 9999.9,-9999.9,9999.9 --fov 1")
    assert {place: alpha for place, alpha in distant.items() if alpha} == {(2, 2): 255}


def check_the_widest_and_tallest_pictures_at_the_widest_angle():
    for width, height in [(16384, 1), (1, 16384)]:
        within = alphas("round", width, height, "--eye -10,20,30 --target 0,0,0 --fov 170")
        assert set(within.values()) == {255}


def check_the_printed_cameras_numbers():
    line = camera("round", "--view 90").split()
    assert line[::2] == ["--eye", "--target", "--fov"]
    numbers = [float(number) for number in ",".join(line[1::2]).split(",")]
    expected = [-13.9618, 18.8640, 30, -10, 20, 30, 39.5978]
    assert len(numbers) == 7 and all(abs(a - b) <= 0.001 for a, b in zip(numbers, expected))


def check_the_printed_camera_takes_the_automatic_picture():
    for name, width, height, view in [("pair", 160, 90, 0), ("far", 200, 150, 250), ("far", 40, 300, -33)]:
        both = [f"--view {view}", camera(name, f"--width {width} --height {height} --view {view}")]
        assert math.dist(*(middle_of(alphas(name, width, height, shot)) for shot in both)) < 0.01
        automatic, placed = (render(name, width, height, shot) for shot in both)
        assert all(abs(a - b) <= 2 for at in placed for a, b in zip(automatic[at], placed[at]))


def check_a_flat_cloud_has_no_holes_whichever_way_it_lies():
    for radii, eye in [("10 0.02 10", "0,100,0"), ("0.02 10 10", "100,0,0"), ("10 10 0.02", "0,0,100")]:
        fit("sheet", f"puff at 0 0 0 radius {radii} rough 0\n")
        sheet = alphas("sheet", 100, 100, f"--eye {eye} --target 0,0,0 --fov 1").values()
        assert 25 <= min(sheet) and max(sheet) <= 75, (radii, min(sheet), max(sheet))


# Stripes would turn with the sun. From far below, a sheet's middle looks the same in any sun.
def check_a_flat_cloud_has_no_stripes():
    fit("sheet", "puff at 0 0 0 radius 10 0.05 10 rough 0\n")
    shot = "--eye 0,-1000,0 --target 0,0,0 --fov 1 --transparent"
    first, second = (render("sheet", 200, 200, f"{shot} --sun {sun}") for sun in (100, 10))
    for left in range(60, 140, 4):
        for top in range(60, 140, 4):
            block = [(left + x, top + y) for x in range(4) for y in range(4)]
            change = sum(first[at][0] - second[at][0] for at in block) / 16
            assert abs(change) <= 4, (left, top, change)


# The checks share these models. The second puff changes the ball's box.
fit("round", BALL)
fit("pair", BALL + "puff at -14 19 31 radius 0.5\n")
fit("far", "puff at 9999.9 -9999.9 9999.9 radius 0.02 0.01 0.013\n")

for check in [function for name, function in globals().items() if name.startswith("check_")]:
    check()
