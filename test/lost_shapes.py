#!/usr/bin/env python3
# Fits random clouds, and checks that `fit` warns of just the shapes that are plainly lost, whether
# they stand alone or are partly hidden in others.
import math
import random

from helpers import run

ADVICE = "warning: the model has lost most of this shape; try more --samples, or make it thicker"


def words(point):
    return " ".join(f"{number:.4f}" for number in point)


def moved(point, direction, distance):
    return [at + step * distance for at, step in zip(point, direction)]


def random_direction(rng):
    steps = [rng.gauss(0, 1) for _ in range(3)]
    return [step / math.hypot(*steps) for step in steps]


# A speck, or a thread of any slope and bend, within `reach` of a point that's on its core.
def tiny_shape(rng, middle, reach):
    rough = rng.choice([0, 0.3, 1])
    if rng.random() < 0.4:
        return f"puff at {words(middle)} radius 0.01 rough {rough}"

    along = random_direction(rng)
    aside = [along[1], -along[0], 0]
    bend = moved([0, 0, 0], aside, rng.choice([0, 0.4]) * reach)
    bend = moved(bend, along, rng.choice([0, 0.3]) * reach)
    center = moved(middle, bend, -1)
    ends = f"from {words(moved(center, along, -0.7 * reach))} to {words(moved(center, along, 0.7 * reach))}"
    return f"wisp {ends} bend {words(bend)} radius 0.01 rough {rough}"


# Returns a description's lines, and the middle of each shape that's too small to keep, by its line.
def random_cloud(rng):
    size = rng.choice([30, 300, 3000])
    lines, lost = [f"puff at 0 0 0 radius {size}", f"floor at {-1.5 * size}"], {}

    # Each shape has a place of its own, in a ring around the large puff.
    for place in rng.sample(range(24), rng.choice([3, 12, 24])):
        angle = place * math.tau / 24
        middle = [2.9 * size * math.cos(angle), 0, 2.9 * size * math.sin(angle)]
        shape = tiny_shape(rng, middle, size / 4)
        lines += rng.choice([[], [], [""], ["# A comment."]])
        lines += rng.choice([
            [],
            [f"puff at {words(moved(middle, [0, 1, 0], size))} radius {size / 3}"],
            [tiny_shape(rng, [0, 0, 0], size / 4)],  # The large puff stands in for this one.
            [tiny_shape(rng, moved(middle, [0, -1, 0], 2 * size), size / 4)],
            [f"{shape} density 0"],
            [shape, f"hollow at {words(middle)} radius {size / 3} rough 0"],
        ])

        # This lies just where the ones with no cloud do, and its loss isn't theirs.
        if rng.random() < 0.6:
            lines.append(f"{shape} density {rng.choice([1, 0.3])}")
            lost[len(lines)] = middle

    return lines, lost


# Returns the same for shapes that stick out of a large puff.
def random_rooted_cloud(rng):
    size = rng.choice([30, 300, 3000])
    lines, lost = [], {}
    host = f"puff at 0 0 0 radius {size} rough 0 density {rng.choice([1, 0.5])}"
    for place in rng.sample(range(8), 6):
        outwards = [math.cos(place * math.tau / 8), 0, math.sin(place * math.tau / 8)]

        def at(radii):
            return moved([0, 0, 0], outwards, radii * size)

        def thread(start, end, radius=0.01):
            ends = rng.sample([words(at(start)), words(at(end))], 2)
            return f"wisp from {ends[0]} to {ends[1]} radius {radius} rough 0"

        # A puff can only be stretched along an axis.
        radii = [0.01 + 0.6 * size * round(abs(step)) for step in outwards]
        needle = f"puff at {words(at(1))} radius {words(radii)}"
        is_lost, shape, *others = rng.choice([
            (True, thread(0.4, rng.uniform(1.6, 2.2))),
            (True, needle if place % 2 == 0 else thread(0, 2)),
            (True, thread(0.4, 1.8), f"puff at {words(at(1.4))} radius {size / 2} density 0"),
            (False, thread(0.1, 1.1)),  # Only its tip is in open air.
            (False, thread(0.4, 1.8, size / 5)),
            (False, thread(0.4, 1.8), f"puff at {words(at(1.4))} radius {size / 2} rough 0"),
            (False, thread(0.2, 1.8), f"hollow at {words(at(1.5))} radius {0.6 * size} rough 0"),
        ])

        # A puff that's been removed hides nothing.
        if is_lost and rng.random() < 0.4:
            ball = f"at {words(at(1.6))} rough 0 radius"
            lines += [f"puff {ball} {size / 2}", f"hollow {ball} {0.6 * size}"]

        lines.append(shape)
        if is_lost:
            lost[len(lines)] = at(1.3)
        lines += others

    return lines + [host], lost


# Returns how many shapes were lost.
def check(draw_cloud, seed):
    lines, lost = draw_cloud(random.Random(seed))
    with open("a.cloud", "w") as file:
        file.write("\n".join(lines))

    fit = ["fit", "a.cloud", "-o", "a.model", "--samples", 1_000_000, "--passes", 2, "--seed", seed]
    warnings = run(*fit).stderr
    for middle in lost.values():
        assert float(run("density", "a.model", *middle).stdout) < 0.01, f"seed {seed} keeps a speck"

    expected = [f"cloud: a.cloud: line {line}: {ADVICE}\n" for line in list(lost)[:10]]
    if len(lost) > 10:
        others = "1 other shape" if len(lost) == 11 else f"{len(lost) - 10} other shapes"
        expected.append(f"cloud: a.cloud: warning: the model has lost most of {others}\n")

    assert warnings == "".join(expected), f"seed {seed} loses lines {list(lost)}, but says:\n{warnings}"
    assert run(*fit, threads=1 + seed % 3).stderr == warnings
    return len(lost)


counts = [check(random_cloud, seed) for seed in range(12)]
assert min(counts) < 10 < max(counts)
assert sum(check(random_rooted_cloud, seed) for seed in range(8)) > 10
