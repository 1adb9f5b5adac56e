// Where a model may have any cloud. Wherever this says that the air is clear, the model's density
// is exactly 0, so a renderer that skips those points draws the same picture.
import parallel
import shading { Vec3 }
import ./bundle { Bundle, Mask, at_least, at_most, lanes, whole }
import ./envelope { Band, Envelope, block_depth, block_height, resolution }
import ./model { Model }

// The envelope is rounded up to a byte. The highest byte stands for anything that's too large.
const zero_level: F32 = 128
const levels_per_unit: F32 = 64
const top_level = 255

// A flag covers this many cells along each axis.
const flag_cells = 3

// The side of the largest cube that's inside a flag's cells, wherever its lowest corner is.
pub const flag_reach = F32(flag_cells - 1) / F32(resolution)

const words_per_line = 8

pub type Occupancy {
  width: Size = 0,  // in corners, rounded up to whole blocks
  height: Size = 0,
  depth: Size = 0,
  levels: List<u8> = [],  // the envelope at each corner, by layer of blocks and then by z, y and x
  flags: List<u32> = [],  // by z, y and x, a bit for whether the cells from there on may be cloudy
}

// Says that any point may be cloudy.
pub fn Occupancy.unknown() -> Occupancy { Occupancy {} }

// Finding a model's occupancy takes about as long as finding this many of its densities.
pub fn cost(model: Model) -> Int {
  cells = model.bounds.local().high * F32(resolution) + 2
  Int(cells.x * cells.y * cells.z)
}

pub fn Occupancy.of(model: Model) -> Occupancy {
  cells = model.bounds.local().high * F32(resolution)
  width = (Int(cells.x) + 2).round_up(lanes)
  height = (Int(cells.y) + 2).round_up(block_height)
  depth = Int(cells.z) + 2
  shape = Envelope.of(model)

  // Each band is a job. Levels are read four bytes at a time, so there are some to spare.
  bands_deep = depth.ceil_div(block_depth)
  starts = List.filled_by(height / block_height * bands_deep + 1, k => {
    (k / bands_deep * depth + k % bands_deep * block_depth) * block_height * width
  })

  var levels = List.filled(width * height * depth + 4, u8(0))
  parallel.parts(edit levels, starts, (k, edit part) => {
    (y, z) = (k / bands_deep * block_height, k % bands_deep * block_depth)
    var band = Band.new(y, z, min(depth - z, block_depth))
    for x in 0..width by lanes {
      band.measure(shape, x)
      round_up(band.totals, x, width, edit part)
    }
  })

  var occupancy = Occupancy { width, height, depth, levels }
  occupancy.flags = occupancy.find_flags()
  occupancy
}

simd fn round_up(totals: [envelope.Sheet], x: Size, width: Size, edit band: [u8]) {
  for z, sheet in totals {
    for y, row in sheet {
      var bytes = [u8(0); lanes]
      for k in 0..lanes { bytes[k] = level_for(row[k]) }
      bundle.store(edit band, (z * block_height + y) * width + x, bytes)
    }
  }
}

// The extra hundredth allows for rounding, here and where the levels are blended.
inline fn level_for(total: F32) -> u8 {
  claim result == 255 or F64(result) >= 64 * F64(total) + 128.009

  level = (total * levels_per_unit + (zero_level + 0.01)).ceil()
  u8(i32(at_least(at_most(level, F32(top_level)), 0)))
}

// Where a line of corners starts among the levels.
inline fn Occupancy.line_at(self, y: F32, z: F32) -> u32 {
  layer = (y / block_height).floor()
  line = layer.mul_add(F32((@depth - 1) * block_height), z.mul_add(block_height, y))
  whole(line * F32(@width / lanes)) * lanes
}

fn Occupancy.find_flags(self) -> List<u32> {
  plane_size = @height * words_per_line
  var flags = List.filled(plane_size * @depth, u32(0))
  flags.parallel_chunks(plane_size, (start, edit plane) => {
    @flag_plane(start / plane_size, edit plane)
    for step in [1, 2] { spread(edit plane, step * words_per_line) }
  })

  for step in [1, 2] { spread(edit flags, step * plane_size) }
  flags
}

// Flags each corner that's above 0, and the three before it along x.
simd fn Occupancy.flag_plane(self, z: Size, edit plane: [u32]) {
  for y in 0..@height {
    line = Int(@line_at(F32(y), F32(z)))
    var ahead: u64 = 0
    for x in reverse 0..@width / lanes {
      levels = bundle.load(@levels, line + x * lanes)
      ahead = (ahead <<% lanes) | u64(bundle.mask(k => levels[k] > u8(zero_level)))
      near = u16.wrap(ahead | (ahead >> 1) | (ahead >> 2) | (ahead >> 3))
      plane[y * words_per_line + x / 2] |= u32(near) << (x % 2 * lanes)
    }
  }
}

// Gives each word the flags of the one that's `step` further on.
simd fn spread(edit flags: [u32], step: Size) {
  for at in 0..flags.size - step { flags[at] |= flags[at + step] }
}

// Takes points of the box. A lane is left out only if the air is clear throughout the cube that
// has its point as the lowest corner, and sides of `flag_reach`.
pub inline fn Occupancy.flagged(self, points: Bundle) -> Mask {
  if @width == 0 { return bundle.all_lanes }
  cells = cells_of(points)
  var places = [u32(0); lanes], xs = [u32(0); lanes], words = [u32(0); lanes]
  for k in 0..lanes {
    xs[k] = whole(cells.x[k])
    places[k] = whole(cells.z[k].mul_add(F32(@height), cells.y[k])) * words_per_line + xs[k] / 32
  }

  for k in 0..lanes { words[k] = @flags[Int(places[k])] }
  for k in 0..lanes { words[k] = (words[k] >> Int(xs[k] % 32)) & 1 }
  bundle.mask(k => words[k] != 0)
}

// Takes points of the box. A lane is left out only if its density is 0.
pub inline fn Occupancy.maybe_cloudy(self, points: Bundle) -> Mask {
  if @width == 0 { return bundle.all_lanes }
  cells = cells_of(points)
  var lines = [[u32(0); lanes]; 4]
  for up in 0..2 {
    places = @places_of(Bundle { ..cells, y: bundle.row(k => cells.y[k] + F32(up)) })
    for deep in 0..2 {
      lines[2 * deep + up] = fours_at(@levels[deep * block_height * @width..], places)
    }
  }

  above_zero(points, lines)
}

// Gives the same answer for points in the cube of `flag_reach` from `corner`, with fewer loads.
pub inline fn Occupancy.maybe_cloudy_near(self, corner: Vec3, points: Bundle) -> Mask {
  if @width == 0 { return bundle.all_lanes }

  // The cube is among four corners along each axis. A lane loads a line of those, if it's there.
  first = cells_of(Bundle.by(_ => corner))
  cube = fours_at(@levels, @places_of(Bundle {
    x: first.x,
    y: bundle.row(k => at_most(first.y[k] + F32(k % 4), F32(@height - 1))),
    z: bundle.row(k => at_most(first.z[k] + F32(k / 4), F32(@depth - 1))),
  }))

  cells = cells_of(points)
  var lines = [[u32(0); lanes]; 4], nearest = [u32(0); lanes], shifts = [u32(0); lanes]
  for k in 0..lanes {
    offset = cells.point(k) - first.point(k)
    (nearest[k], shifts[k]) = (whole(offset.z.mul_add(4, offset.y)), whole(offset.x) % 4 * 8)
  }

  for line in 0..4 {
    var sources = copy nearest
    for k in 0..lanes { sources[k] += u32(line / 2 * 4 + line % 2) }
    lines[line] = bundle.shuffle(cube, sources)
    for k in 0..lanes { lines[line][k] >>= Int(shifts[k]) }
  }

  above_zero(points, lines)
}

inline fn cells_of(points: Bundle) -> Bundle {
  Bundle.by(k => (points.point(k) * F32(resolution)).map(F32.floor))
}

inline fn Occupancy.places_of(self, corners: Bundle) -> [u32; lanes] {
  var places = [u32(0); lanes]
  for k in 0..lanes {
    places[k] = @line_at(corners.y[k], corners.z[k]) + whole(corners.x[k])
  }

  places
}

// Returns the four levels from each place on.
inline fn fours_at(levels: [u8], places: [u32; lanes]) -> [u32; lanes] {
  var words = [u32(0); lanes]
  for k in 0..lanes { words[k] = levels.load_le32(Int(places[k])) }
  words
}

// Blends the levels around each point. They're the low two bytes of four lines, by z and then y.
inline fn above_zero(points: Bundle, lines: [[u32; lanes]; 4]) -> Mask {
  cells = cells_of(points)
  inside = Bundle.by(k => points.point(k) * F32(resolution) - cells.point(k))
  var blends = [[F32(0); lanes]; 4], highest = [F32(0); lanes]
  for line in 0..4 {
    for k in 0..lanes {
      (left, right) = (F32(i32(lines[line][k] & 255)), F32(i32((lines[line][k] >> 8) & 255)))
      blends[line][k] = blend(left, right, inside.x[k])
      highest[k] = at_least(at_least(left, right), highest[k])
    }
  }

  levels = bundle.row(k => {
    front = blend(blends[0][k], blends[1][k], inside.y[k])
    back = blend(blends[2][k], blends[3][k], inside.y[k])
    blend(front, back, inside.z[k])
  })

  bundle.mask(k => levels[k] > zero_level) | bundle.mask(k => highest[k] == F32(top_level))
}

spec fn exact_blend(from: F64, to: F64, share: F32) -> F64 { from + (to - from) * F64(share) }

// A level that's ahead of its total, in levels, stays ahead when both are blended. Three blends use
// up a third of the lead that `level_for` gives.
pub proof fn blending_keeps_a_lead(levels: (F32, F32), totals: (F64, F64), share: F32, lead: F64) {
  require 0 <= share <= 1, 0 <= lead <= 1
  require -1 <= levels.0 <= 256, -1 <= levels.1 <= 256, -2 <= totals.0, -2 <= totals.1
  require totals.0 + lead <= F64(levels.0), totals.1 + lead <= F64(levels.1)

  claim exact_blend(totals.0, totals.1, share) + lead - 0.001
    <= F64(blend(levels.0, levels.1, share))
}

inline fn blend(from: F32, to: F32, share: F32) -> F32 {
  claim if -1 <= from <= 256 and -1 <= to <= 256 and 0 <= share <= 1 {
    (F64(result) - (F64(from) * (1 - F64(share)) + F64(to) * F64(share))).abs() <= 0.0001
  }

  (to - from).mul_add(share, from)
}
