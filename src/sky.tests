import ./untuned

fn color_of(sky: Sky, direction: Vec3) -> Rgb { sky.colors(Bundle.of([direction])).color(0) }

test "a lower sun is dimmer and redder" {
  low = Sky.new(Bearing { azimuth: 0, elevation: 2 }).sunlight
  high = Sky.new(Bearing { azimuth: 0, elevation: 40 }).sunlight
  expect low.r < high.r and low.r / low.b > 4 * high.r / high.b
}

test "the sky is brightest at the sun, and warmer on its side" {
  sky = Sky.new(Bearing { azimuth: 90, elevation: 5 })
  expect color_of(sky, sky.sun).r > 10
  expect color_of(sky, vec3(1, 0, 0)).r > 2 * color_of(sky, vec3(-1, 0, 0)).r
}

test "every direction has a color" (azimuth: i16, elevation: i8, sun_elevation: u8) {
  sky = Sky.new(Bearing { azimuth: 0, elevation: F32(sun_elevation % 91) })
  color = color_of(sky, Bearing { azimuth: F32(azimuth), elevation: F32(elevation) }.axes().forward)
  expect [color.r, color.g, color.b].all(level => 0 < level < 100)
}

test "the colors are exactly the untuned sky's, above, below and across the horizon" (
  azimuth: i16,
  sun_elevation: u8,
) {
  (lowest, gap) = each((F32(-80), F32(5)), (F32(-4), F32(0.5)), (F32(0), F32(6)))
  sky = Sky.new(Bearing { azimuth: 0, elevation: F32(sun_elevation % 91) })
  directions = Bundle.by(k => {
    Bearing { azimuth: F32(azimuth) / 2, elevation: lowest + gap * F32(k) }.axes().forward
  })

  colors = sky.colors(directions)
  for k in 0..16 {
    expect colors.color(k) == untuned.sky_color(sky, directions.point(k))
  }
}
