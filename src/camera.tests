import random
import ./fixtures
import ./plain

const box = Bounds { low: vec3(0, 0, 0), high: vec3(1, 0.5, 0.25) }

test "the middle pixel looks at the middle of the box" (azimuth: i16) {
  ray = Framing.new(box, F32(azimuth), 5, 3).ray(2, 1)
  expect (box.center() - ray.origin).cross(ray.direction).length() < 1e-5
  expect not box.has(ray.origin)
}

test "the first pixel is at the top left" {
  camera = Framing.new(box, 0, 4, 4)
  (first, last) = (camera.ray(0, 0).direction, camera.ray(3, 3).direction)
  expect first.x < 0 < last.x and first.y > last.y
}

test "a narrow picture is taken from further away" {
  expect Framing.new(box, 0, 100, 400).origin.z > 2 * Framing.new(box, 0, 400, 100).origin.z
}

test "even a tall cloud is wholly above the horizon" {
  tall = Bounds { ..box, high: vec3(0.2, 1, 0.2) }
  expect Framing.new(tall, 0, 400, 100).origin.y < tall.low.y
}

test "a long cloud doesn't run off the sides of a square picture" {
  long = Bounds { ..box, high: vec3(1, 0.1, 0.1) }
  (camera, outside) = (Framing.new(long, 0, 400, 400), each(F32(-1), F32(400)))
  for row in 0..400 { expect camera.ray(outside, F32(row)).span_in(long) is none }
}

test "any box is wholly in any picture of it, from any side" (seed: u32) {
  var rng = random.new(seed)
  sides = Vec3.zero().map(_ => F32(rng.choice([0.001, 0.1, 1, 0.01 + rng.float()]) else 1))
  local = Bounds { low: Vec3.zero(), high: sides }.local()
  (width, height) = each((960, 540), (400, 400), (300, 900), (2000, 100), (16_384, 1), (1, 16_384))
  camera = Framing.new(local, F32(720 * rng.float() - 360), width, height)

  // These go through the picture's corners and the middles of its sides, clockwise.
  edges = [(0, 0), (1, 0), (2, 0), (2, 1), (2, 2), (1, 2), (0, 2), (0, 1)].map(((x, y)) => {
    camera.ray(F32(x * width - 1) / 2, F32(y * height - 1) / 2).direction.to_f64()
  })

  for side in 0..8 by 2 {
    inwards = edges[side].cross(edges[side + 1]).normalize_or_zero()
    for corner in local.corners() {
      // Rounding may take a corner out by this small an angle.
      expect (corner - camera.origin).to_f64().normalize_or_zero().dot(inwards) > -1e-6
    }
  }
}

test "placing the automatic camera keeps its framing and its light, wherever the box is" (
  seed: u32,
) {
  var rng = random.new(seed)
  sides = Vec3.zero().map(_ => F32(rng.choice([0.02, 0.05, 1, 40_000 * rng.float() + 1]) else 1))
  low = fixtures.random_vector(edit rng, 10_000).to_f32()
  (bounds, azimuth) = (Bounds { low, high: low + sides }, F32(720 * rng.float() - 360))
  (width, height) = each((960, 540), (16_384, 16_384), (16_384, 1), (1, 16_384))
  placement = automatic_placement(bounds, azimuth, width, height)
  expect placement.eye.max_abs_component() <= 1e10
  expect (F64(placement.azimuth() - azimuth) + 180).floor_mod(360).is_near(180, 1e-4)

  framing = Framing.new(bounds.local(), azimuth, width, height)
  for corner in bounds.corners() {
    (column, row) = plain.pixel_of(corner.to_f64(), placement, width, height)
    seen = framing.axes.measure(bounds.to_local(corner) - framing.origin).to_f64()
    scale = F64(height) / 0.72 / seen.z
    expect (F64(width - 1) / 2 + seen.x * scale - column).abs() < 0.02
    expect (F64(height - 1) / 2 - seen.y * scale - row).abs() < 0.02
  }
}
