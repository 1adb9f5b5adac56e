// Renders a model by ray marching.
//
// Each pixel depends only on the scene and its own position, so threads can't affect the picture.
import shading { Rgb, Vec3, black }
import ./bounds { Bounds }
import ./bundle { Bundle, Colors }
import ./camera { Camera }
import ./film { Patch, patch_side }
import ./model { Model }
import ./occupancy { Occupancy }
import ./ray { Bearing, Ray }
import ./shadow { ShadowMap }
import ./sky { Sky }

// A ray takes its steps in groups, since the model is fastest on many points at once.
const steps_per_group = 16

// A ray stops once this little of what's behind would show.
const opaque_transmittance: F32 = 0.004

pub type Steps = Int where 1 <= it <= 256

pub data Settings {
  width: Size,
  height: Size,
  view: F32,  // the azimuth that the camera faces
  sun: Bearing,
  thickness: F32,  // the optical depth of a full density along the box's longest side
  exposure: F32,
  steps: Steps,  // along the box's longest side
}

type Scene {
  model: read Model,
  box: Bounds,
  settings: Settings,
  sky: Sky,
  towards_sun: ShadowMap,
  upwards: ShadowMap,
  downwards: ShadowMap,
}

// Returns three sRGB bytes for each pixel, row by row from the top.
pub fn picture(model: Model, settings: Settings) -> List<u8> {
  require settings.width > 0, settings.height > 0

  scene = Scene.new(model, settings)
  camera = Camera.framing(scene.box, settings.view, settings.width, settings.height)
  var bytes = List.filled(3 * settings.width * settings.height, u8(0))
  line_size = 3 * settings.width
  bytes.parallel_chunks(patch_side * line_size, (start, edit band) => {
    for column in 0..settings.width by patch_side {
      patch = Patch { column, row: start / line_size }
      (columns, rows, grain) = (patch.columns(), patch.rows(), patch.grain())
      backgrounds = scene.sky.colors(Bundle.by(k => camera.ray(columns[k], rows[k]).direction))
      light =
        Colors.by(k => scene.trace(camera.ray(columns[k], rows[k]), grain[k], backgrounds.color(k)))
      pixels = film.develop(light, settings.exposure, grain)
      size = 3 * min(patch_side, settings.width - column)
      for y in 0..band.size / line_size {
        band[y * line_size + 3 * column..][..size].copy_from(pixels[3 * patch_side * y..][..size])
      }
    }
  })

  bytes
}

fn Scene.new(model: Model, settings: Settings) -> Scene {
  // The sky's light is soft, so its shadows can be coarser.
  (fine, coarse) = ((3 * settings.steps).ceil_div(4), settings.steps.ceil_div(3))

  // For a small picture, finding the clear air takes longer than marching through it.
  is_large = settings.width * settings.height * settings.steps > 3 * occupancy.cost(model)
  clear_air = if is_large { Occupancy.of(model) } else { Occupancy.unknown() }
  Scene {
    model,
    box: model.bounds.local(),
    settings,
    sky: Sky.new(settings.sun),
    towards_sun: ShadowMap.cast(model, clear_air, settings.sun, fine),
    upwards: ShadowMap.cast(
      model,
      clear_air,
      Bearing { azimuth: settings.view + 180, elevation: 60 },
      coarse,
    ),
    downwards: ShadowMap.cast(
      model,
      clear_air,
      Bearing { azimuth: settings.view + 180, elevation: -40 },
      coarse,
    ),
  }
}

// Returns the light that arrives along a ray. Its steps start `offset` of a step into the box.
fn Scene.trace(self, ray: Ray, offset: F32, background: Rgb) -> Rgb {
  (enter, leave) = ray.span_in(@box) else return background
  step = 1 / F32(@settings.steps)
  step_count = Int(((leave - enter) / step - offset).ceil())

  // Starting from the box keeps the steps precise when the camera is far away.
  inside = Ray { ..ray, origin: ray.at(enter) }
  phases = phases_at(ray.direction.dot(@sky.sun))
  var color = black, transmittance = F32(1), points = List<Vec3>()
  for first in 0..step_count by steps_per_group {
    points.clear()
    for k in first..min(first + steps_per_group, step_count) {
      points.push(inside.at((F32(k) + offset) * step).max(@box.low).min(@box.high))
    }

    for k, density in @model.local_densities(points) {
      if density == 0 { continue }
      passed = (-density * @settings.thickness * step).exp()
      color += @light_at(points[k], phases) * (transmittance * (1 - passed))
      transmittance *= passed
      if transmittance < opaque_transmittance { return color / (1 - transmittance) }
    }
  }

  color + background * transmittance
}

// Light that has scattered many times goes deeper, and in all directions. It's imitated by adding
// up three kinds of sunlight, each absorbed less and spread more evenly than the one before.
fn phases_at(cosine: F32) -> [F32; 3] {
  [0.75 + 0.3 * henyey_greenstein(cosine, 0.7), 0.45 * henyey_greenstein(cosine, 0.2), 0.16]
}

// Returns the light that a point of the cloud scatters towards the camera.
fn Scene.light_at(self, point: Vec3, phases: [F32; 3]) -> Rgb {
  depth = @towards_sun.depths_at(Bundle.of([point]))[0] * @settings.thickness
  sun = phases[0] * (-depth).exp()
    + phases[1] * (-depth / 4).exp()
    + phases[2] / (1 + depth * depth / 100)
  above = 1 / (1 + 0.3 * @upwards.depths_at(Bundle.of([point]))[0] * @settings.thickness)
  below = 1 / (1 + 0.3 * @downwards.depths_at(Bundle.of([point]))[0] * @settings.thickness)
  @sky.sunlight * (2 * sun) + @sky.light_from_above * above + @sky.light_from_below * below
}

// How strongly droplets scatter light through an angle, where 1 is the average over all angles.
fn henyey_greenstein(cosine: F32, forwardness: F32) -> F32 {
  spread = 1 + forwardness * forwardness - 2 * forwardness * cosine
  (1 - forwardness * forwardness) / (spread * spread.sqrt())
}
