test "a lower sun is dimmer and redder" {
  low = Sky.new(Bearing { azimuth: 0, elevation: 2 }).sunlight
  high = Sky.new(Bearing { azimuth: 0, elevation: 40 }).sunlight
  expect low.r < high.r and low.r / low.b > 4 * high.r / high.b
}

test "the sky is brightest at the sun, and warmer on its side" {
  sky = Sky.new(Bearing { azimuth: 90, elevation: 5 })
  expect sky.color(sky.sun).r > 10
  expect sky.color(vec3(1, 0, 0)).r > 2 * sky.color(vec3(-1, 0, 0)).r
}

test "every direction has a color" (azimuth: i16, elevation: i8, sun_elevation: u8) {
  sky = Sky.new(Bearing { azimuth: 0, elevation: F32(sun_elevation % 91) })
  color = sky.color(Bearing { azimuth: F32(azimuth), elevation: F32(elevation) }.axes().forward)
  expect [color.r, color.g, color.b].all(level => 0 < level < 100)
}
