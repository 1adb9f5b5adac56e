// What the program does today, with none of its tuning: this goes a point at a time, and skips
// nothing. Unlike plain.tests, it rounds exactly as the real code has to, so tests compare the two
// bit for bit. It keeps its own constants, and has to follow any change to a model or a picture.
import shading { Rgb, Vec3, black, fract, mix, smoothstep, vec3 }
import ./bounds { Bounds }
import ./camera { Framing }
import ./gradient { Sample }
import ./model { Model }
import ./noise
import ./placement { Pinhole }
import ./ray { Axes, Bearing, Ray }
import ./render { Settings }
import ./sky { Sky }

// ---- The model and its gradient

// A cell's corners, as where their features start and their shares of the blend.
pub fn corners(level: Int, point: Vec3) -> List<(Int, F32)> {
  resolutions: [F32; 8] = [11, 17, 27, 41, 64, 97, 149, 229]
  position = point * resolutions[level]
  cell = position.map(F32.floor)
  inside = position - cell
  List.filled_by(8, corner => {
    (i, j, k) = (corner & 1, (corner >> 1) & 1, corner >> 2)
    hash =
      (Int(cell.x) + i) ^ ((Int(cell.y) + j) * 2_654_435_761) ^ ((Int(cell.z) + k) * 805_459_861)
    share = nearness(inside.x, i) * nearness(inside.y, j) * nearness(inside.z, k)
    ((level * 8192 + (hash & 8191)) * 4, share)
  })
}

fn nearness(inside: F32, end: Int) -> F32 {
  if end == 1 { inside } else { 1 - inside }
}

pub fn features(model: Model, point: Vec3) -> [F32; 32] {
  var blended = [F32(0); 32]
  for level in 0..8 {
    for (start, share) in corners(level, point) {
      for k in 0..4 {
        blended[4 * level + k] = model.tables[start + k].mul_add(share, blended[4 * level + k])
      }
    }
  }

  blended
}

pub fn hidden_layer(model: Model, inputs: [F32; 32]) -> [F32; 32] {
  var hidden = [F32(0); 32]
  for unit in 0..32 {
    var sums = [model.weights[1024 + unit], 0]
    for i in 0..32 {
      sums[i % 2] = model.weights[32 * i + unit].mul_add(inputs[i], sums[i % 2])
    }

    hidden[unit] = if sums[0] + sums[1] > 0 { sums[0] + sums[1] } else { 0 }
  }

  hidden
}

pub fn output(model: Model, hidden: [F32; 32]) -> F32 {
  var sums = [F32(0); 8]
  for unit in 0..32 {
    sums[unit % 8] = model.weights[1056 + unit].mul_add(hidden[unit], sums[unit % 8])
  }

  for k in 0..4 { sums[k] += sums[k + 4] }
  (sums[0] + sums[2]) + (sums[1] + sums[3]) + model.weights[1088]
}

pub fn density(model: Model, point: Vec3) -> F32 {
  root = output(model, hidden_layer(model, features(model, point)))
  if root >= 1 { 1 } else if root > 0 { root * root } else { 0 }
}

// Returns the derivatives by the tables and by the weights.
pub fn gradient(model: Model, batch: [Sample]) -> (List<F32>, List<F32>) {
  var d_tables = List.filled(model.tables.size, F32(0)), totals = List.filled(1089, F32(0))
  for group in batch.chunks(256) {
    var d_weights = List.filled(1089, F32(0))
    for sample in group { add_sample(model, sample, edit d_tables, edit d_weights) }
    for at, amount in d_weights { totals[at] += amount }
  }

  (d_tables, totals)
}

fn add_sample(model: Model, sample: Sample, edit d_tables: [F32], edit d_weights: [F32]) {
  inputs = features(model, sample.point)
  hidden = hidden_layer(model, inputs)
  found = output(model, hidden)
  target = if sample.density == 0 { F32(-0.1) } else { sample.density.sqrt() }
  if (target <= 0 and found <= target) or (target >= 1 and found >= target) { return }

  d_output = 2 * (found - target)
  d_weights[1088] += d_output
  var d_inputs = [F32(0); 32]
  for unit in 0..32 {
    d_sum = if hidden[unit] > 0 { d_output * model.weights[1056 + unit] } else { 0 }
    d_weights[1024 + unit] += d_sum
    d_weights[1056 + unit] += d_output * hidden[unit]
    for i in 0..32 {
      d_weights[32 * i + unit] = d_sum.mul_add(inputs[i], d_weights[32 * i + unit])
      d_inputs[i] = model.weights[32 * i + unit].mul_add(d_sum, d_inputs[i])
    }
  }

  for level in 0..8 {
    for (start, share) in corners(level, sample.point) {
      for k in 0..4 {
        d_tables[start + k] = d_inputs[4 * level + k].mul_add(share, d_tables[start + k])
      }
    }
  }
}

// ---- Flat boxes and shadows

// What a flat box's sides are multiplied by, to make each a tenth of its longest, or none if it
// isn't flat. Sides under a thousandth gain no more.
fn stretch_of(box: Bounds) -> Vec3? {
  if [box.high.x, box.high.y, box.high.z].all(side => side >= 0.049) { return none }
  box.high.map(side => if side < 0.1 { 0.1 / max(side, 0.001) } else { 1 })
}

// The share of an ordinary step that's taken in a direction.
fn pace_in(box: Bounds, direction: Vec3) -> F32 {
  stretch_of(box).map(stretch => 1 / (direction * stretch).length()) else 1
}

// A shadow map that keeps every node, by row, then column, then layer.
pub type Shadows {
  axes: Axes,
  low: Vec3,
  spacing: F32,
  columns: Size,
  layers: Size,
  depths: List<F32>,
}

pub fn Shadows.cast(model: Model, light: Bearing, resolution: Size) -> Shadows {
  box = model.bounds.local()
  var axes = light.axes(), strides = light.axes()
  if stretch_of(box) is some(stretch) {
    aim = axes.forward * stretch
    (turn, tilt) = (aim.x.atan2(-aim.z), aim.y.atan2(aim.x.hypot(aim.z)))
    stretched = Bearing { azimuth: turn.to_degrees(), elevation: tilt.to_degrees() }.axes()
    (axes, strides) = (stretched.map(axis => axis * stretch), stretched.map(axis => axis / stretch))
  }

  var extent = Bounds.around(axes.measure(box.center()), Vec3.zero())
  for corner in box.corners() {
    extent = extent.union(Bounds.around(axes.measure(corner), Vec3.zero()))
  }

  spacing = 1 / F32(resolution)
  step = spacing * pace_in(box, light.axes().forward)
  low = extent.low - vec3(spacing, spacing, spacing)
  nodes = extent.size() / spacing + 4
  (columns, rows, layers) = (Size(nodes.x), Size(nodes.y), Size(nodes.z))
  var depths = List.filled(rows * columns * layers, F32(0))
  for line in 0..rows * columns {
    origin = strides.combine(low + vec3(F32(line % columns), F32(line / columns), 0) * spacing)
    ray = Ray { origin, direction: strides.forward }
    (enter, leave) = ray.span_in(box) else continue
    (first, end) = (Int((enter / spacing).round()), Int((leave / spacing).round()))
    var total = F32(0)
    for node in reverse 0..end {
      if node >= first {
        total += density(model, ray.at((F32(node) + 0.5) * spacing)) * step
      }

      depths[line * layers + node] = total
    }
  }

  Shadows { axes, low, spacing, columns, layers, depths }
}

pub fn Shadows.depth(self, point: Vec3) -> F32 {
  position = (@axes.measure(point) - @low) / @spacing
  (column, row, layer) = (Int(position.x), Int(position.y), Int(position.z))
  inside = position - vec3(F32(column), F32(row), F32(layer))
  lines = List.filled_by(4, k => {
    at = ((row + k / 2) * @columns + column + k % 2) * @layers + layer
    mix(@depths[at], @depths[at + 1], inside.z)
  })

  mix(mix(lines[0], lines[1], inside.x), mix(lines[2], lines[3], inside.x), inside.y)
}

// ---- The sky and the film

pub fn sky_color(sky: Sky, direction: Vec3) -> Rgb {
  if direction.y < 0 { return sea(sky, direction) }
  disc = smoothstep(0.018, 0.015, (direction - sky.sun).length())
  air(sky, direction) + sky.sunlight * (30 * disc)
}

fn air(sky: Sky, direction: Vec3) -> Rgb {
  angle = (direction - sky.sun).length()
  horizon = sky.horizon_opposite.mix(sky.horizon_near_sun, (-0.7 * angle * angle).exp())
  upper = sky.zenith.mix(sky.middle, (-4 * direction.y * direction.y - 2 * direction.y).exp())
  glow = 0.5 * (-7 * angle).exp() + 2 * (-35 * angle).exp()
  upper.mix(horizon, (-9 * direction.y).exp()) + sky.sunlight * glow
}

fn sea(sky: Sky, direction: Vec3) -> Rgb {
  dip = -direction.y
  surface = vec3(direction.x, 0, direction.z) / (dip + 0.02)
  wave = 0.6 * noise.smooth(surface * 3, 0) + 0.4 * noise.smooth(surface * 8, 1)
  mirrored = vec3(direction.x, dip + 0.05 + 0.2 * wave, direction.z).normalize_or_zero()
  water = air(sky, mirrored) * 0.45 + sky.zenith * 0.15
  water.mix(air(sky, vec3(direction.x, 0, direction.z)), 0.7 * (-250 * dip).exp())
}

pub fn develop(light: Rgb, grain: F32) -> [u8; 3] {
  levels = light.map(level => 1 - (-1.3 * level).exp()).to_srgb().map(level => level * 255 + grain)
  [to_byte(levels.r), to_byte(levels.g), to_byte(levels.b)]
}

fn to_byte(level: F32) -> u8 { u8(level.to_int_clamped(0, 255)) }

pub fn grain_at(column: Int, row: Int) -> F32 {
  fract(52.982_918 * fract(0.067_110_56 * F32(column) + 0.005_837_15 * F32(row)))
}

// ---- Pictures, with either camera, and with or without alpha

// The points at which a ray takes its steps through a box.
pub fn steps_along(ray: Ray, offset: F32, box: Bounds, step: F32) -> List<Vec3> {
  (enter, leave) = ray.span_in(box) else return []
  inside = Ray { ..ray, origin: ray.at(enter) }
  count = Int(((leave - enter) / step - offset).ceil())
  List.filled_by(count, k => inside.at((F32(k) + offset) * step).max(box.low).min(box.high))
}

pub fn picture(model: Model, settings: Settings) -> List<u8> {
  (fine, coarse) = ((3 * settings.steps).ceil_div(4), settings.steps.ceil_div(3))
  behind = settings.view.azimuth() + 180
  maps = [
    Shadows.cast(model, settings.sun, fine),
    Shadows.cast(model, Bearing { azimuth: behind, elevation: 60 }, coarse),
    Shadows.cast(model, Bearing { azimuth: behind, elevation: -40 }, coarse),
  ]

  var bytes = List<u8>()
  for row in 0..settings.height {
    for column in 0..settings.width {
      grain = grain_at(column, row)
      ray = ray_at(model.bounds, settings, F32(column), F32(row))
      (color, shown) = trace(model, settings, maps, ray, grain)
      alpha = u8((255 * (1 - shown)).round().to_int() else panic("a share is finite"))
      if settings.channels is :rgb {
        light = color + sky_color(Sky.new(settings.sun), ray.direction) * shown
        bytes.extend(develop(light * settings.exposure, grain))
      } else if alpha == 0 {
        bytes.extend([0, 0, 0, 0])
      } else {
        bytes.extend(develop(color / (1 - shown) * settings.exposure, grain))
        bytes.push(alpha)
      }
    }
  }

  bytes
}

fn ray_at(bounds: Bounds, settings: Settings, column: F32, row: F32) -> Ray {
  (width, height) = (settings.width, settings.height)
  match settings.view {
    :automatic(azimuth) => Framing.new(bounds.local(), azimuth, width, height).ray(column, row)
    :placed(placement) => Pinhole.new(placement, bounds, width, height).ray(column, row)
  }
}

// Returns the cloud's light, and the share of what's behind that shows.
fn trace(model: Model, settings: Settings, maps: [Shadows], ray: Ray, offset: F32) -> (Rgb, F32) {
  (sky, step) = (Sky.new(settings.sun), 1 / F32(settings.steps))
  cosine = ray.direction.dot(sky.sun)
  var color = black, transmittance = F32(1)
  pace = pace_in(model.bounds.local(), ray.direction)
  for point in steps_along(
    Ray { ..ray, direction: ray.direction * pace },
    offset,
    model.bounds.local(),
    step,
  ) {
    found = density(model, point)
    if found == 0 { continue }
    depth = maps[0].depth(point) * settings.thickness
    sun = (0.75 + 0.3 * henyey_greenstein(cosine, 0.7)) * (-depth).exp()
      + 0.45 * henyey_greenstein(cosine, 0.2) * (-depth / 4).exp()
      + 0.16 / (1 + depth * depth / 100)
    above = 1 / (1 + 0.3 * maps[1].depth(point) * settings.thickness)
    below = 1 / (1 + 0.3 * maps[2].depth(point) * settings.thickness)
    light = sky.sunlight * (2 * sun) + sky.light_from_above * above + sky.light_from_below * below
    passed = (-found * settings.thickness * (step * pace)).exp()
    color += light * (transmittance * (1 - passed))
    transmittance *= passed
    if transmittance < 0.004 { return (color / (1 - transmittance), 0) }
  }

  (color, transmittance)
}

fn henyey_greenstein(cosine: F32, forwardness: F32) -> F32 {
  spread = 1 + forwardness * forwardness - 2 * forwardness * cosine
  (1 - forwardness * forwardness) / (spread * spread.sqrt())
}
