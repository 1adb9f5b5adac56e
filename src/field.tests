import random
import ./description

fn field_of(source: Str) -> Field { Field.of(description.parse(source)) }

const origin = vec3(0, 0, 0)

test "a puff is full at its center, and a smooth one ends at its radius" {
  field = field_of("puff at 0 0 0 radius 2 1 1 rough 0 density 0.5")
  expect field.density(origin) == 0.5
  expect field.density(vec3(1.95, 0, 0)) > 0 and field.density(vec3(0, 1, 0)) == 0
  expect field.bounds == Bounds { low: vec3(-2, -1, -1), high: vec3(2, 1, 1) }
}

test "a hollow carves only what came before it" {
  (puff, hollow) = ("puff at 0 0 0 radius 2", "hollow at 0 0 0 radius 0.5")
  expect field_of("{puff}\n{hollow}").density(origin) == 0
  expect field_of("{puff}\n{hollow} density 0.75").density(origin) == 0.25
  expect field_of("{puff}\n{hollow}").density(vec3(1, 0, 0)) == 1
  expect field_of("{hollow}\n{puff}").density(origin) == 1
}

test "a wisp follows its bend" {
  field = field_of("wisp from -2 0 0 to 2 0 0 bend 0 1 0 radius 0.3 rough 0")
  expect field.density(origin) == 0
  expect field.density(vec3(0, 1, 0)).is_near(wisp_density, 1e-6)
}

test "a sloping wisp follows its bend" {
  field = field_of("wisp from 0 0 0 to 4 3 0 bend 0 1 0 radius 0.3 rough 0")
  expect field.density(each(vec3(1, 1.5, 0), vec3(2, 2.5, 0), vec3(3, 3, 0))).is_near(0.25, 1e-6)
  expect field.density(each(vec3(2, 1.5, 0), vec3(2, 3.2, 0))) == 0
}

test "nothing is left below the floor" {
  field = field_of("puff at 0 0 0 radius 2\nfloor at -0.5")
  expect field.density(origin) == 1 and field.density(vec3(0, -0.5, 0)) == 0
  expect field.bounds.low.y == -0.5
  expect field_of("puff at 0 0 0 radius 1\nfloor at 2") fails AllBelowFloor {}
}

test "a shape's detail changes with its seed, and not with other lines" {
  puff = "puff at 0 0 0 radius 1"
  skin = List.filled_by(50, i => vec3(F32(i).cos(), F32(i).sin(), 0) * 0.95)
  densities = skin.map(point => field_of(puff).density(point))
  expect skin.map(point => field_of("puff at 9 0 0 radius 1\n{puff}").density(point)) == densities
  expect skin.map(point => field_of("{puff} seed 1").density(point)) != densities
}

// If a box were too small, the shape would be sliced off flat there.
test "no shape reaches outside its box" (seed: u32) {
  field =
    field_of("puff at 0 0 0 radius 1 2 1 rough 1\nwisp from 0 0 0 to 2 1 0 bend 3 1 1 radius 0.5")
  var rng = random.new(seed)
  for part in field.parts {
    for _ in 0..200 {
      point = part.reach.low + part.reach.size() * (origin.map(_ => F32(rng.float())) * 1.4 - 0.2)
      cover = match part.shape.form {
        :puff(ball) | :hollow(ball) => ball_cover(ball, part.shape.rough, part.seed, point)
        :wisp(streak) => streak_cover(streak, part.shape.rough, part.seed, point)
      }

      expect cover == 0 or part.reach.has(point)
    }
  }
}

test "densities are from 0 to 1, even for the most extreme shapes" (seed: u32) {
  field = field_of(
    each(
      "puff at 0 0 0 radius 1\npuff at 0.5 0 0 radius 1\nhollow at 1 1 0 radius 1\nfloor at -0.3",
      "puff at 10000 10000 10000 radius 0.01 rough 1",
      "puff at 0 0 0 radius 10000 0.01 0.01",
      "wisp from -10000 0 0 to 10000 0 0 radius 0.01",
      "wisp from 0 0 0 to 0.01 0 0 bend 10000 0 0 radius 10000",
    )
  )
  var rng = random.new(seed)
  for _ in 0..50 {
    point = field.bounds.low + field.bounds.size() * origin.map(_ => F32(rng.float()))
    expect 0 <= field.density(point) <= 1
  }
}
