import random
import ./fixtures
import ./plain

const ball = Bounds { low: vec3(-11, 19, 29), high: vec3(-9, 21, 31) }

fn looking(along: Vector) -> Placement { Placement { eye: Vector.zero(), target: along, fov: 90 } }

fn direction(placement: Placement, column: F32, row: F32) -> Vector {
  Pinhole.new(placement, ball, 200, 100).ray(column, row).direction.to_f64()
}

fn is_along(found: Vector, wanted: Vector) -> Bool {
  (found - wanted / wanted.length()).length() < 1e-6
}

test "a point is three numbers, with commas between them" {
  expect Point.read("-1e10,.5,+10000000000") == Point { at: vec3(-1e10, 0.5, 1e10) }
  for text in ["", "1,2", "1,2,3,", "1,,3", "1, 2, 3", "1,2,x", "nan,0,0", "0,inf,0", "1e999,0,0"] {
    expect Point.read(text) is none
  }

  expect Point.read("0,0,-10000000000.001") is none
}

test "a point reads back exactly as it was" (seed: u32) {
  var rng = random.new(seed)
  point = Point { at: fixtures.random_vector(edit rng, 10.0.pow(10 - 40 * rng.float())) }
  expect Point.read("{point}") == point
}

test "the angle spans the picture from edge to edge, and pixels are square" {
  placement = looking(vec3(0, 0, -5))
  expect is_along(direction(placement, 99.5, 49.5), vec3(0, 0, -1))
  expect is_along(direction(placement, 99.5, -0.5), vec3(0, 1, -1))
  expect is_along(direction(placement, 199.5, 99.5), vec3(2, -1, -1))
}

test "looking straight up or down, +x is to the right, and the light is that of view 0" {
  (y, nearness) = (each(-1.0, 1.0), each(1.0, 5e-324))
  placement = looking(vec3(0, y * nearness, 0))
  expect is_along(direction(placement, 149.5, 49.5), vec3(1, y, 0))
  expect is_along(direction(placement, 99.5, -0.5), vec3(0, y, y))
  expect placement.azimuth() == 0
}

test "any other direction has its own right and its own view, however steep" {
  (x, z, azimuth) = each((0.0, -1.0, 0), (1.0, 0.0, 90), (0.0, 1.0, 180), (-1.0, 1.0, -135))
  (reach, y) = each((1.0, 0.0), (1e10, 3.0), (1e-300, -1e10), (5e-324, 0.0))
  placement = looking(vec3(x * reach, y, z * reach))
  expect placement.azimuth() == F32(azimuth)
  across = direction(placement, 199.5, 49.5) - direction(placement, -0.5, 49.5)
  expect is_along(across / across.length(), vec3(-z, 0, x))
}

test "a point is on the ray of the pixel that sees it, whatever the box" (seed: u32) {
  var rng = random.new(seed)
  size = F32(10.0.pow(5 * rng.float() - 1.5))
  low = fixtures.random_vector(edit rng, 10_000).to_f32()
  bounds = Bounds { low, high: low + vec3(size, size / 2, 0.75 * size) }
  share = fixtures.random_points(seed, 1)[0].to_f64()
  point = low.to_f64() + share * bounds.size().to_f64()

  // The eye is anywhere from inside the box to the limit, and looks somewhat past the point.
  away = fixtures.random_vector(edit rng, 10.0.pow(11.9 * rng.float() - 2))
  target = point + fixtures.random_vector(edit rng, away.length() / 3)
  placement = Placement { eye: point + away, target, fov: 1 + 169 * rng.float() }
  (column, row) = plain.pixel_of(point, placement, 301, 200)

  // A pixel's number is an F32, so the camera is given the exact one by moving its center.
  camera = Pinhole.new(placement, bounds, 301, 200)
  ray = Pinhole { ..camera, width: 301 - 2 * column, height: 200 - 2 * row }.ray(0, 0)
  local = (share * bounds.local().high.to_f64()).to_f32()
  offset = local - ray.origin
  expect 0 <= offset.dot(ray.direction) < 2
  expect F64(offset.cross(ray.direction).length()) < 1e-5 + 1e-15 * away.length() / F64(size)
}
