// Where a model may have any cloud. Wherever this says that the air is clear, the model's density
// is exactly 0, so a renderer that skips those points draws the same picture.
import shading { Vec3 }
import cpu/simd512
import ./bundle { Bundle, Mask, at_least, at_most, lanes }
import ./envelope { Band, Envelope, block_depth, block_height, resolution }
import ./model { Model }

// The envelope is rounded up to a byte. The highest byte stands for anything that's too large.
const zero_level: F32 = 128
const levels_per_unit: F32 = 64
const top_level = 255

// A flag covers this many cells along each axis.
const flag_cells = 3

// The side of the largest cube that's inside a flag's cells, wherever its lowest corner is.
pub const flag_reach = F32(flag_cells - 1) / F32(resolution)

const words_per_line = 8

pub type Occupancy {
  width: Size,  // in corners, rounded up to whole blocks
  height: Size,
  levels: List<u8>,  // the envelope at each corner, by band and then by z, y and x
  // by z, y and x, a bit for whether any of the cells from there on may be cloudy
  flags: List<u32>,
}

// Says that any point may be cloudy.
pub fn Occupancy.unknown() -> Occupancy { Occupancy { width: 0, height: 0, levels: [], flags: [] } }

// Finding a model's occupancy takes about as long as finding this many of its densities.
pub fn cost(model: Model) -> Int {
  cells = model.bounds.local().high * F32(resolution) + 2
  Int(cells.x * cells.y * cells.z)
}

pub fn Occupancy.of(model: Model) -> Occupancy {
  cells = model.bounds.local().high * F32(resolution)
  width = (Int(cells.x) + 2).round_up(lanes)
  height = (Int(cells.y) + 2).round_up(block_height)
  depth = Int(cells.z) + 2
  shape = Envelope.of(model)

  // Levels are read four bytes at a time, so there are some to spare.
  band_size = width * block_height * block_depth
  bands_up = height / block_height
  size = band_size * bands_up * depth.ceil_div(block_depth)
  var levels = List.filled(size + 4, u8(0))
  levels[..size].parallel_chunks(band_size, (start, edit part) => {
    (y, z) =
      (start / band_size % bands_up * block_height, start / band_size / bands_up * block_depth)
    var band = Band.new(y, z, min(depth - z, block_depth))
    for x in 0..width by lanes {
      band.measure(shape, x)
      round_up(band.totals, x, width, edit part)
    }
  })

  var occupancy = Occupancy { width, height, levels, flags: [] }
  occupancy.flags = occupancy.find_flags(depth)
  occupancy
}

simd fn round_up(totals: [envelope.Sheet], x: Size, width: Size, edit band: [u8]) {
  simd512.enable()
  for z, sheet in totals {
    for y, row in sheet {
      var bytes = [u8(0); lanes]
      for k in 0..lanes {
        // The extra hundredth allows for rounding, here and where the levels are blended.
        level = (row[k] * levels_per_unit + (zero_level + 0.01)).ceil()
        bytes[k] = u8(i32(at_least(at_most(level, F32(top_level)), 0)))
      }

      bundle.store(edit band, (z * block_height + y) * width + x, bytes)
    }
  }
}

// A line of levels starts at the sum of these two.
inline fn Occupancy.y_offset(self, y: u32) -> u32 {
  (y / block_height * (block_height * block_depth) + y % block_height) * u32(@width)
}

inline fn Occupancy.z_offset(self, z: u32) -> u32 {
  (z / block_depth * u32(@height * block_depth) + z % block_depth * block_height) * u32(@width)
}

fn Occupancy.find_flags(self, depth: Size) -> List<u32> {
  plane_size = @height * words_per_line
  var flags = List.filled(plane_size * depth, u32(0))
  flags.parallel_chunks(plane_size, (start, edit plane) => {
    @flag_plane(u32(start / plane_size), edit plane)
    for step in [1, 2] { spread(edit plane, step * words_per_line) }
  })

  for step in [1, 2] { spread(edit flags, step * plane_size) }
  flags
}

// Flags each corner that's above 0, and the three before it along x.
simd fn Occupancy.flag_plane(self, z: u32, edit plane: [u32]) {
  simd512.enable()
  for y in 0..@height {
    line = Int(@y_offset(u32(y)) + @z_offset(z))
    var ahead: u64 = 0
    for x in reverse 0..@width / lanes {
      levels = bundle.load(@levels, line + x * lanes)
      ahead = (ahead <<% lanes) | u64(bundle.mask(k => levels[k] > u8(zero_level)))
      near = u16.wrap(ahead | (ahead >> 1) | (ahead >> 2) | (ahead >> 3))
      plane[y * words_per_line + x / 2] |= u32(near) << (x % 2 * lanes)
    }
  }
}

// Gives each word the flags of the one that's `step` further on.
simd fn spread(edit flags: [u32], step: Size) {
  for at in 0..flags.size - step { flags[at] |= flags[at + step] }
}

// Takes points of the box. A lane is left out only if the air is clear throughout the cube that
// has its point as the lowest corner, and sides of `flag_reach`.
pub inline fn Occupancy.flagged(self, points: Bundle) -> Mask {
  if @width == 0 { return bundle.all_lanes }
  var places = [u32(0); lanes], xs = [u32(0); lanes], words = [u32(0); lanes]
  for k in 0..lanes {
    (x, y, z) = cell_of(points.point(k) * F32(resolution))
    places[k] = (z * u32(@height) + y) * words_per_line + x / 32
    xs[k] = x
  }

  for k in 0..lanes { words[k] = @flags[Int(places[k])] }
  bundle.mask(k => (words[k] >> Int(xs[k] % 32)) & 1 != 0)
}

inline fn cell_of(position: Vec3) -> (u32, u32, u32) {
  (u32(i32(position.x)), u32(i32(position.y)), u32(i32(position.z)))
}

// Takes points of the box. A lane is left out only if its density is 0.
pub inline fn Occupancy.maybe_cloudy(self, points: Bundle) -> Mask {
  if @width == 0 { return bundle.all_lanes }
  var places = [[u32(0); lanes]; 4], inside = copy points
  for k in 0..lanes {
    position = points.point(k) * F32(resolution)
    (x, y, z) = cell_of(position)
    inside.set(k, position - position.map(F32.floor))
    for line in 0..4 {
      places[line][k] = x + @y_offset(y + u32(line % 2)) + @z_offset(z + u32(line / 2))
    }
  }

  var blends = [[F32(0); lanes]; 4], highest = [F32(0); lanes]
  for line in 0..4 {
    var words = [u32(0); lanes]
    for k in 0..lanes { words[k] = @levels.load_le32(Int(places[line][k])) }
    for k in 0..lanes {
      (left, right) = (F32(i32(words[k] & 255)), F32(i32((words[k] >> 8) & 255)))
      blends[line][k] = blend(left, right, inside.x[k])
      highest[k] = at_least(at_least(left, right), highest[k])
    }
  }

  bundle.mask(k => {
    front = blend(blends[0][k], blends[1][k], inside.y[k])
    back = blend(blends[2][k], blends[3][k], inside.y[k])
    (blend(front, back, inside.z[k]) > zero_level) | (highest[k] == F32(top_level))
  })
}

inline fn blend(from: F32, to: F32, share: F32) -> F32 { (to - from).mul_add(share, from) }
