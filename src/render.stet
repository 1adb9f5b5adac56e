// Renders a model by ray marching.
//
// Each pixel depends only on the scene and its own position, so threads can't affect the picture.
import hint
import shading { Vec3, black }
import cpu/simd512
import ./bundle { Bundle, Colors, Mask, Row, lanes }
import ./camera { Camera }
import ./film { Patch, patch_side }
import ./lighting { Phases, Shadows, Steps }
import ./model { Model, Scratch }
import ./occupancy { Occupancy }
import ./packet { Packet }
import ./queue { Queue }
import ./ray { Bearing }
import ./sky { Sky }

// A ray stops once this little of what's behind would show.
const opaque_transmittance: F32 = 0.004

// A thread renders this many rows of pixels at a time.
const band_height = 2 * patch_side

// This many patches are marched together, so that the model and the shadows get full bundles.
const crowd_size = 32

pub data Settings {
  width: Size,
  height: Size,
  view: F32,  // the azimuth that the camera faces
  sun: Bearing,
  thickness: F32,  // the optical depth of a full density along the box's longest side
  exposure: F32,
  steps: Steps,
}

type Scene {
  model: read Model,
  high: Vec3,  // the box's corner, across from the origin
  settings: Settings,
  camera: Camera,
  sky: Sky,
  occupancy: Occupancy,
  shadows: Shadows,
}

// Returns three sRGB bytes for each pixel, row by row from the top.
pub fn picture(model: Model, settings: Settings) -> List<u8> {
  require settings.width > 0, settings.height > 0

  // For a small picture, finding the clear air takes longer than marching through it.
  is_large = settings.width * settings.height * settings.steps > 3 * occupancy.cost(model)
  Scene.new(model, if is_large { Occupancy.of(model) } else { Occupancy.unknown() }, settings)
    .draw()
}

fn Scene.new(model: Model, take occupancy: Occupancy, settings: Settings) -> Scene {
  box = model.bounds.local()
  shadows =
    Shadows.cast(model, occupancy, settings.sun, settings.view, settings.thickness, settings.steps)
  camera = Camera.framing(box, settings.view, settings.width, settings.height)
  Scene { model, high: box.high, settings, camera, sky: Sky.new(settings.sun), occupancy, shadows }
}

fn Scene.draw(self) -> List<u8> {
  line_size = 3 * @settings.width
  var bytes = List.filled(line_size * @settings.height, u8(0))
  bytes.parallel_chunks(band_height * line_size, (start, edit band) => {
    @draw_band(start / line_size, edit band)
  })

  bytes
}

simd fn Scene.draw_band(self, top: Size, edit band: [u8]) {
  simd512.enable()
  bottom = min(top + band_height, @settings.height)
  var crowd = Crowd.new()
  for column in 0..@settings.width by patch_side {
    for row in top..bottom by patch_side {
      patch = Patch { column, row }
      directions = @directions_of(patch)
      wanted = patch.lanes_within(@settings.width, bottom)
      if @start(patch, @camera.origin, directions, patch.grain(), wanted) is some(trace) {
        crowd.traces.push(trace)
      } else {
        @develop(patch, @sky.colors(directions), top, edit band)
      }

      while crowd.traces.size == crowd_size { @march(edit crowd, top, edit band) }
    }
  }

  while crowd.traces.size > 0 { @march(edit crowd, top, edit band) }
}

inline fn Scene.directions_of(self, patch: Patch) -> Bundle {
  (columns, rows) = (patch.columns(), patch.rows())
  Bundle.by(k => @camera.ray(columns[k], rows[k]).direction)
}

// A patch's rays on their way through the cloud.
type Trace {
  patch: Patch,
  packet: Packet,
  phases: Phases,
  light: Colors = Colors.by(_ => black),
  transmittances: Row = [1; lanes],
}

// Returns none if the rays are sure to meet no cloud.
inline fn Scene.start(
  self,
  patch: Patch,
  origin: Vec3,
  directions: Bundle,
  offsets: Row,
  wanted: Mask,
) -> Trace? {
  var packet = Packet.new(origin, directions, offsets, wanted, @high, 1 / F32(@settings.steps))
    else return none
  if not packet.advance(@occupancy) { return none }
  Trace { patch, packet, phases: lighting.phases_along(directions, @sky) }
}

type Crowd { traces: List<Trace>, densities: Queue<1>, scratch: Scratch }

fn Crowd.new() -> Crowd {
  Crowd { traces: [], densities: Queue.new<1>(crowd_size), scratch: Scratch.new() }
}

// Takes each trace a turn further, and develops those that end.
simd fn Scene.march(self, edit crowd: Crowd, top: Size, edit band: [u8]) {
  hint.no_inline()
  simd512.enable()
  @gather_light(edit crowd)
  for at in reverse 0..crowd.traces.size {
    if crowd.traces[at].packet.advance(@occupancy) { continue }
    trace = crowd.traces.swap_remove(at)
    @develop(trace.patch, @finish(trace, @directions_of(trace.patch)), top, edit band)
  }
}

// Adds the light from each packet's points, and stops the rays that have become opaque.
simd fn Scene.gather_light(self, edit crowd: Crowd) {
  hint.no_inline()
  simd512.enable()
  for trace in crowd.traces {
    crowd.densities.push(trace.packet.points, trace.packet.chosen)
  }

  crowd.densities.work(points => [@model.densities(points, edit crowd.scratch)])

  step = 1 / F32(@settings.steps)
  for edit trace in crowd.traces {
    densities = crowd.densities.pop(trace.packet.chosen)[0]
    if bundle.mask(k => densities[k] > 0) == 0 { continue }

    // A clear lane lets everything pass, and adds nothing.
    light = lighting.scattered(@shadows.shares_at(trace.packet.points), trace.phases, @sky)
    passed = bundle.row(k => (-densities[k] * @settings.thickness * step).exp())
    shown = bundle.row(k => trace.transmittances[k] * (1 - passed[k]))
    trace.light = Colors.by(k => trace.light.color(k) + light.color(k) * shown[k])
    trace.transmittances = bundle.row(k => trace.transmittances[k] * passed[k])
    trace.packet.marching &= ~trace.opaque()
  }
}

inline fn Trace.opaque(self) -> Mask { bundle.mask(k => @transmittances[k] < opaque_transmittance) }

// Returns the light that arrives along each ray.
inline fn Scene.finish(self, trace: Trace, directions: Bundle) -> Colors {
  opaque = trace.opaque()
  solid = Colors.by(k => trace.light.color(k) / (1 - trace.transmittances[k]))
  if opaque == bundle.all_lanes { return solid }

  background = @sky.colors(directions)
  sheer = Colors.by(k => trace.light.color(k) + background.color(k) * trace.transmittances[k])
  Colors.choose(opaque, solid, sheer)
}

// Writes those of a patch's pixels that are in a band, whose first row is `top`.
simd fn Scene.develop(self, patch: Patch, light: Colors, top: Size, edit band: [u8]) {
  hint.no_inline()
  simd512.enable()
  pixels = film.develop(light, @settings.exposure, patch.grain())
  line_size = 3 * @settings.width
  size = 3 * min(patch_side, @settings.width - patch.column)
  for y in 0..patch_side {
    start = (patch.row - top + y) * line_size + 3 * patch.column
    if start >= band.size { break }
    band[start..start + size].copy_from(pixels[3 * patch_side * y..][..size])
  }
}
