const box = Bounds { low: vec3(0, 0, 0), high: vec3(1, 2, 3) }

test "a ray's span in a box" {
  along_x = vec3(1, 0, 0)
  expect Ray { origin: vec3(-2, 1, 1), direction: along_x }.span_in(box) == (2, 3)
  expect Ray { origin: vec3(-2, 0, 3), direction: along_x }.span_in(box) == (2, 3)
  expect Ray { origin: vec3(0.5, 1, 1), direction: -along_x }.span_in(box) == (0, 0.5)
  expect Ray { origin: vec3(2, 1, 1), direction: along_x }.span_in(box) is none
  expect Ray { origin: vec3(-2, 5, 1), direction: along_x }.span_in(box) is none
}

test "bearings point where they're documented to" {
  (azimuth, elevation, forward) = each(
    (F32(0), F32(0), vec3(0, 0, -1)),
    (F32(90), F32(0), vec3(1, 0, 0)),
    (F32(0), F32(90), vec3(0, 1, 0)),
  )
  expect (Bearing { azimuth, elevation }.axes().forward - forward).length() < 1e-6
  expect Bearing { azimuth, elevation: 0 }.axes().up.y > 0.999
}

test "with a bearing's axes, combine undoes measure" (azimuth: i16, elevation: i8) {
  axes = Bearing { azimuth: F32(azimuth), elevation: F32(elevation) }.axes()
  expect (axes.combine(axes.measure(vec3(1, 2, 3))) - vec3(1, 2, 3)).length() < 1e-5
}
