const box = Bounds { low: vec3(0, 0, 0), high: vec3(1, 0.5, 0.25) }

test "the middle pixel looks at the middle of the box" (azimuth: i16) {
  ray = Camera.framing(box, F32(azimuth), 5, 3).ray(2, 1)
  expect (box.center() - ray.origin).cross(ray.direction).length() < 1e-5
  expect not box.has(ray.origin)
}

test "the first pixel is at the top left" {
  camera = Camera.framing(box, 0, 4, 4)
  (first, last) = (camera.ray(0, 0).direction, camera.ray(3, 3).direction)
  expect first.x < 0 < last.x and first.y > last.y
}

test "a narrow picture is taken from further away" {
  expect Camera.framing(box, 0, 100, 400).origin.z > 2 * Camera.framing(box, 0, 400, 100).origin.z
}

test "even a tall cloud is wholly above the horizon" {
  tall = Bounds { ..box, high: vec3(0.2, 1, 0.2) }
  expect Camera.framing(tall, 0, 400, 100).origin.y < tall.low.y
}

test "a long cloud doesn't run off the sides of a square picture" {
  long = Bounds { ..box, high: vec3(1, 0.1, 0.1) }
  (camera, outside) = (Camera.framing(long, 0, 400, 400), each(F32(-1), F32(400)))
  for row in 0..400 { expect camera.ray(outside, F32(row)).span_in(long) is none }
}
