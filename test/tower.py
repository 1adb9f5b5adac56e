# Prints a towering cloud of 450 shapes, for the scripts that time the tool and pin its answers.
import math
import random

rng = random.Random(7)


# A place in the heap, and the heap's radius at that height.
def spot():
    y = 4.6 * rng.random() ** 1.6
    radius = 4.0 * (1 - y / 5.4)
    angle = rng.uniform(0, 2 * math.pi)
    distance = radius * math.sqrt(rng.random())
    return distance * math.cos(angle), y + 0.1, distance * math.sin(angle) * 0.8, radius


def words(*numbers):
    return " ".join(f"{number:.2f}" for number in numbers)


print("floor at 0")
for _ in range(400):
    x, y, z, _ = spot()
    print("puff at", words(x, y, z), "radius", words(rng.uniform(0.25, 0.9)))

for _ in range(20):
    _, y, _, radius = spot()
    angle = rng.uniform(0, 6.28)
    at = words(radius * math.cos(angle), y, radius * 0.8 * math.sin(angle))
    print("hollow at", at, "radius", words(rng.uniform(0.3, 0.7)))

for _ in range(30):
    x, y, z, _ = spot()
    y += 0.5
    angle, length = rng.uniform(0, 6.28), rng.uniform(1.5, 3)
    to = words(x + length * math.cos(angle), y + rng.uniform(-0.4, 0.8), z + length * math.sin(angle))
    bend = words(rng.uniform(-0.15, 0.15), rng.uniform(-0.4, 0.4), rng.uniform(-0.15, 0.15))
    print("wisp from", words(x, y, z), "to", to, "bend", bend, "radius", words(rng.uniform(0.15, 0.35)))
