// Renders a model by ray marching.
//
// Each pixel depends only on the scene and its own position, so threads can't affect the picture.
import shading { Vec3, black }
import ./bundle { Colors, Mask, Row, lanes }
import ./camera { Camera, Viewpoint }
import ./film { Patch, patch_side }
import ./lighting { Shadows }
import ./model { Model, Scratch }
import ./occupancy { Occupancy }
import ./packet { Packet }
import ./png { Channels }
import ./ray { Bearing, Rays }
import ./sky { Sky }
import ./stretch { Stretch }

// A ray stops once this little of what's behind would show.
const opaque_transmittance: F32 = 0.004

// A thread renders this many rows of pixels at a time.
const band_height = 2 * patch_side

pub data Settings {
  width: Size,
  height: Size,
  view: Viewpoint,
  sun: Bearing,
  thickness: F32,  // the optical depth of a full density along the box's longest side
  exposure: F32,
  steps: Size,                // along the box's longest side
  channels: Channels = :rgb,  // with alpha, the picture has the cloud alone
}

type Scene {
  model: read Model,
  high: Vec3,  // the box's corner, across from the origin
  stretch: Stretch,
  settings: Settings,
  camera: Camera,
  sky: Sky,
  occupancy: Occupancy,
  shadows: Shadows,
}

// Returns the pixels, row by row from the top. Colors are sRGB, and aren't premultiplied by alpha.
pub fn picture(model: Model, settings: Settings) -> List<u8> {
  require settings.width > 0, settings.height > 0, settings.steps > 0

  found = if skips_clear_air(model, settings) { Occupancy.of(model) } else { Occupancy.unknown() }
  Scene.new(model, found, settings).draw()
}

// For a small picture, finding the clear air takes longer than marching through it.
fn skips_clear_air(model: Model, settings: Settings) -> Bool {
  settings.width * settings.height * settings.steps > 3 * occupancy.cost(model)
}

fn Scene.new(model: Model, take occupancy: Occupancy, settings: Settings) -> Scene {
  (box, azimuth) = (model.bounds.local(), settings.view.azimuth())
  shadows =
    Shadows.cast(model, occupancy, settings.sun, azimuth, settings.thickness, settings.steps)
  camera = Camera.new(settings.view, model.bounds, settings.width, settings.height)
  Scene {
    model,
    high: box.high,
    stretch: Stretch.of(model.bounds),
    settings,
    camera,
    sky: Sky.new(settings.sun),
    occupancy,
    shadows,
  }
}

fn Scene.draw(self) -> List<u8> {
  line_size = @settings.channels.count * @settings.width
  var bytes = List.filled(line_size * @settings.height, u8(0))
  bytes.parallel_chunks(band_height * line_size, (start, edit band) => {
    @draw_band(start / line_size, edit band)
  })

  bytes
}

simd fn Scene.draw_band(self, top: Size, edit band: [u8]) {
  (width, bottom) = (@settings.width, min(top + band_height, @settings.height))
  var scratch = Scratch.new()
  for column in 0..width by patch_side {
    for row in top..bottom by patch_side {
      patch = Patch { column, row }
      (rays, grain) = (@camera.rays(patch.columns(), patch.rows()), patch.grain())
      wanted = patch.lanes_within(width, bottom)
      match @settings.channels {
        :rgb => {
          light = @trace(rays, grain, wanted, edit scratch)
          patch.write(film.develop(light, @settings.exposure, grain), width, top, edit band)
        }
        :rgba => patch.write(@cut_out(rays, grain, wanted, edit scratch), width, top, edit band)
      }
    }
  }
}

// Returns the light that arrives along the wanted rays, from the cloud and what's behind it.
simd fn Scene.trace(self, rays: Rays, offsets: Row, wanted: Mask, edit scratch: Scratch) -> Colors {
  cover = @march(rays, offsets, wanted, edit scratch) else return @sky.colors(rays.directions)
  solid = cover.own_colors()
  if cover.opaque == bundle.all_lanes { return solid }

  background = @sky.colors(rays.directions)
  Colors.choose(
    cover.opaque,
    solid,
    Colors.by(k => cover.light.color(k) + background.color(k) * cover.transmittances[k]),
  )
}

// Returns the bytes of the wanted rays' pixels, with nothing behind the cloud.
simd fn Scene.cut_out(
  self,
  rays: Rays,
  grain: Row,
  wanted: Mask,
  edit scratch: Scratch,
) -> [u8; 4 * lanes] {
  cover = @march(rays, grain, wanted, edit scratch) else return [0; 4 * lanes]
  film.with_alpha(film.develop(cover.own_colors(), @settings.exposure, grain), cover.blocked())
}

// What the cloud does to some rays: the light that it adds, and the share that it lets through.
// The opaque ones were stopped early, and count as letting nothing through.
data Cover { light: Colors, transmittances: Row, opaque: Mask }

// The light that the cloud would give if it hid all that's behind it. A clear lane has no color.
inline fn Cover.own_colors(self) -> Colors {
  Colors.by(k => @light.color(k) / (1 - @transmittances[k]))
}

inline fn Cover.blocked(self) -> Row {
  bundle.choose(@opaque, [1; lanes], bundle.row(k => 1 - @transmittances[k]))
}

// Returns none if the wanted rays miss the box. Their steps start `offsets` of a step into it.
inline fn Scene.march(
  self,
  rays: Rays,
  offsets: Row,
  wanted: Mask,
  edit scratch: Scratch,
) -> Cover? {
  step = 1 / F32(@settings.steps)
  (paced, lengths) = @stretch.paced(rays, step)
  var packet = try Packet.new(paced, offsets, wanted, @high, step)
  phases = lighting.phases_along(rays.directions, @sky)
  var color = Colors.by(_ => black), transmittances = [F32(1); lanes], opaque: Mask = 0
  while packet.advance(@occupancy) {
    densities = @model.close_densities(packet.points, packet.chosen, edit scratch)
    if bundle.mask(k => densities[k] > 0) == 0 { continue }

    // A clear lane lets everything pass, and adds nothing.
    light = lighting.scattered(@shadows.shares_at(packet.points), phases, @sky)
    passed = bundle.row(k => (-densities[k] * @settings.thickness * lengths[k]).exp())
    color = Colors.by(k => color.color(k) + light.color(k) * (transmittances[k] * (1 - passed[k])))
    transmittances = bundle.row(k => transmittances[k] * passed[k])
    opaque = bundle.mask(k => transmittances[k] < opaque_transmittance)
    packet.marching &= ~opaque
  }

  Cover { light: color, transmittances, opaque }
}
