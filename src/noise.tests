import shading { vec3 }

fn plain_cells(point: Vec3, seed: u32) -> F32 {
  var nearest = F32(1)
  for x in i32(point.x.floor()) - 1..=i32(point.x.floor()) + 1 {
    for y in i32(point.y.floor()) - 1..=i32(point.y.floor()) + 1 {
      for z in i32(point.z.floor()) - 1..=i32(point.z.floor()) + 1 {
        bits = hash(i32(x), i32(y), i32(z), seed)
        offset = vec3(fraction(bits), fraction(bits >> 10), fraction(bits >> 20))
        nearest = min(nearest, (vec3(F32(x), F32(y), F32(z)) + offset - point).length_squared())
      }
    }
  }

  nearest
}

test "cells matches a plain search of the neighbors" (x: i8, y: i8, z: i8, seed: u32) {
  point = vec3(F32(x), F32(y), F32(z)) / 13
  expect (cells(point, seed) - plain_cells(point, seed)).abs() < 1e-5
}

test "smooth noise has no seam between cells" (x: i8, y: i8, z: i8, seed: u32) {
  corner = vec3(F32(x), F32(y), F32(z))
  expect 0 <= smooth(corner / 7, seed) <= 1
  for nudge in [vec3(0.001, 0, 0), vec3(0, 0.001, 0), vec3(0, 0, 0.001)] {
    expect (smooth(corner + nudge, seed) - smooth(corner - nudge, seed)).abs() < 0.001
  }
}

test "a bundle's noise is exactly its points'" (x: i16, y: i8, z: i8, seed: u32) {
  points = List.filled_by(16, k => vec3(F32(x) - F32(k), F32(y) * F32(k), F32(z)) / 13)
  expect bundle_cells(Bundle.of(points), seed) == points.map(point => cells(point, seed))
  expect bundle_smooth(Bundle.of(points), seed) == points.map(point => smooth(point, seed))
}
