// The sky, the sea below it, and the light that they and the sun cast. Colors are linear, and are
// chosen by eye. The sunset fades into an afternoon as the sun rises.
import shading { Rgb, Vec3, rgb, smoothstep, vec3 }
import ./noise
import ./ray { Bearing }

pub type Sky {
  pub readonly sun: Vec3,  // the direction towards it
  pub readonly sunlight: Rgb,
  pub readonly light_from_above: Rgb,
  pub readonly light_from_below: Rgb,
  zenith: Rgb,
  middle: Rgb,
  horizon_near_sun: Rgb,
  horizon_opposite: Rgb,
}

// How much of each color one thickness of the atmosphere takes out of sunlight.
const air_extinction = rgb(0.02, 0.15, 0.33)

pub fn Sky.new(sun: Bearing) -> Sky {
  direction = sun.axes().forward
  air_thicknesses = 1.06 / (direction.y + 0.06)
  day = smoothstep(4, 35, sun.elevation)
  Sky {
    sun: direction,
    sunlight: air_extinction.map(loss => (-loss * air_thicknesses).exp()),
    light_from_above: rgb(0.11, 0.115, 0.23).mix(rgb(0.2, 0.27, 0.42), day),
    light_from_below: rgb(0.13, 0.055, 0.065).mix(rgb(0.09, 0.11, 0.15), day),
    zenith: rgb(0.018, 0.036, 0.12).mix(rgb(0.05, 0.15, 0.5), day),
    middle: rgb(0.15, 0.11, 0.24).mix(rgb(0.17, 0.34, 0.68), day),
    horizon_near_sun: rgb(1.5, 0.48, 0.09).mix(rgb(0.9, 0.85, 0.75), day),
    horizon_opposite: rgb(0.46, 0.19, 0.2).mix(rgb(0.5, 0.63, 0.8), day),
  }
}

pub fn Sky.color(self, direction: Vec3) -> Rgb {
  if direction.y < 0 { return @sea(direction) }
  disc = smoothstep(0.018, 0.015, (direction - @sun).length())
  @air(direction) + @sunlight * (30 * disc)
}

fn Sky.air(self, direction: Vec3) -> Rgb {
  angle = (direction - @sun).length()
  horizon = @horizon_opposite.mix(@horizon_near_sun, (-0.7 * angle * angle).exp())
  upper = @zenith.mix(@middle, (-4 * direction.y * direction.y - 2 * direction.y).exp())
  glow = 0.5 * (-7 * angle).exp() + 2 * (-35 * angle).exp()
  upper.mix(horizon, (-9 * direction.y).exp()) + @sunlight * glow
}

// The sea mirrors the air, tilted by its waves, and fades into haze at the horizon.
fn Sky.sea(self, direction: Vec3) -> Rgb {
  dip = -direction.y
  surface = vec3(direction.x, 0, direction.z) / (dip + 0.02)
  wave = 0.6 * noise.smooth(surface * 3, 0) + 0.4 * noise.smooth(surface * 8, 1)
  mirrored = vec3(direction.x, dip + 0.05 + 0.2 * wave, direction.z).normalize_or_zero()
  water = @air(mirrored) * 0.45 + @zenith * 0.15
  water.mix(@air(vec3(direction.x, 0, direction.z)), 0.7 * (-250 * dip).exp())
}
