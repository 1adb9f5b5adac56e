// The sky, the sea below it, and the light that they and the sun cast. Colors are linear, and are
// chosen by eye. The sunset fades into an afternoon as the sun rises.
import shading { Rgb, Vec3, rgb, smoothstep, vec3 }
import ./bundle { Bundle, Colors, at_least }
import ./noise
import ./ray { Bearing }

pub type Sky {
  pub readonly sun: Vec3,  // the direction towards it
  pub readonly sunlight: Rgb,
  pub readonly light_from_above: Rgb,
  pub readonly light_from_below: Rgb,
  pub readonly zenith: Rgb,
  pub readonly middle: Rgb,
  pub readonly horizon_near_sun: Rgb,
  pub readonly horizon_opposite: Rgb,
}

// How much of each color one thickness of the atmosphere takes out of sunlight.
const air_extinction = rgb(0.02, 0.15, 0.33)

pub fn Sky.new(sun: Bearing) -> Sky {
  direction = sun.axes().forward
  air_thicknesses = 1.06 / (direction.y + 0.06)
  day = smoothstep(4, 35, sun.elevation)
  Sky {
    sun: direction,
    sunlight: air_extinction.map(loss => (-loss * air_thicknesses).exp()),
    light_from_above: rgb(0.11, 0.115, 0.23).mix(rgb(0.2, 0.27, 0.42), day),
    light_from_below: rgb(0.13, 0.055, 0.065).mix(rgb(0.09, 0.11, 0.15), day),
    zenith: rgb(0.018, 0.036, 0.12).mix(rgb(0.05, 0.15, 0.5), day),
    middle: rgb(0.15, 0.11, 0.24).mix(rgb(0.17, 0.34, 0.68), day),
    horizon_near_sun: rgb(1.5, 0.48, 0.09).mix(rgb(0.9, 0.85, 0.75), day),
    horizon_opposite: rgb(0.46, 0.19, 0.2).mix(rgb(0.5, 0.63, 0.8), day),
  }
}

pub simd fn Sky.colors(self, directions: Bundle) -> Colors {
  below = bundle.mask(k => directions.y[k] < 0)
  if below == bundle.all_lanes { return @sea(directions) }

  air = @air(directions)
  discs = bundle.row(k => smoothstep(0.018, 0.015, (directions.point(k) - @sun).length()))
  above = Colors.by(k => air.color(k) + @sunlight * (30 * discs[k]))
  if below == 0 { above } else { Colors.choose(below, @sea(directions), above) }
}

simd fn Sky.air(self, directions: Bundle) -> Colors {
  Colors.by(k => {
    (angle, y) = ((directions.point(k) - @sun).length(), directions.y[k])
    horizon = @horizon_opposite.mix(@horizon_near_sun, (-0.7 * angle * angle).exp())
    upper = @zenith.mix(@middle, (-4 * y * y - 2 * y).exp())
    glow = 0.5 * (-7 * angle).exp() + 2 * (-35 * angle).exp()
    upper.mix(horizon, (-9 * y).exp()) + @sunlight * glow
  })
}

// The sea mirrors the air, tilted by its waves, and fades into haze at the horizon. That's also
// what it shows for a lane that looks up.
simd fn Sky.sea(self, directions: Bundle) -> Colors {
  dips = bundle.row(k => at_least(-directions.y[k], 0))
  level = Bundle { ..directions, y: [0; bundle.lanes] }
  surface = Bundle.by(k => level.point(k) / (dips[k] + 0.02))
  swell = noise.bundle_smooth(Bundle.by(k => surface.point(k) * 3), 0)
  ripple = noise.bundle_smooth(Bundle.by(k => surface.point(k) * 8), 1)
  mirrored = @air(Bundle.by(k => {
    wave = 0.6 * swell[k] + 0.4 * ripple[k]
    vec3(level.x[k], dips[k] + 0.05 + 0.2 * wave, level.z[k]).normalize_or_zero()
  }))

  haze = @air(level)
  Colors.by(k => {
    water = mirrored.color(k) * 0.45 + @zenith * 0.15
    water.mix(haze.color(k), 0.7 * (-250 * dips[k]).exp())
  })
}
