// Sixteen points that are worked on side by side, one in each lane of a vector.
import masks
import shading { Rgb, Vec3, rgb, vec3 }

pub const lanes = 16

pub type Lane = Int where 0 <= it < lanes
pub type Row = [F32; lanes]

pub data Bundle { x: Row, y: Row, z: Row }

pub inline fn row(at_lane: fn(Lane) -> F32) -> Row {
  var values = [F32(0); lanes]
  for lane in 0..lanes { values[lane] = at_lane(lane) }
  values
}

// Picking from the result by constant indexes is one instruction.
pub inline fn join(first: Row, second: Row) -> [F32; 2 * lanes] {
  var both = [F32(0); 2 * lanes]
  for k in 0..lanes { both[k] = first[k] }
  for k in 0..lanes { both[lanes + k] = second[k] }
  both
}

pub inline fn counting_from(first: u32) -> [u32; lanes] {
  var numbers = [first; lanes]
  for lane in 0..lanes { numbers[lane] += u32(lane) }
  numbers
}

// Unlike `max` and `min`, these are one instruction. They turn a NaN into the limit.
pub inline fn at_least(value: F32, limit: F32) -> F32 {
  if value > limit { value } else { limit }
}

pub inline fn at_most(value: F32, limit: F32) -> F32 {
  if value < limit { value } else { limit }
}

pub inline fn lowest(values: Row) -> F32 {
  var least = values
  for half in [8, 4, 2, 1] { least = row(k => at_most(least[k], least[k ^ half])) }
  least[0]
}

pub inline fn highest(values: Row) -> F32 {
  var most = values
  for half in [8, 4, 2, 1] { most = row(k => at_least(most[k], most[k ^ half])) }
  most[0]
}

pub inline fn load<T: Plain>(values: [T], at: Size) -> [T; lanes] {
  part = values[at..at + lanes]
  var loaded = [part[0]; lanes]
  for lane in 0..lanes { loaded[lane] = part[lane] }
  loaded
}

// Takes a whole number from 0 up to 2^23. Adding 2^23 leaves it in a float's low bits, from which
// a vector can take it faster than by converting.
pub inline fn whole(number: F32) -> u32 { (number + F32(1 << 23)).bits() % (1 << 23) }

pub inline fn gather(values: [F32], places: [u32; lanes]) -> Row {
  row(lane => values[Int(places[lane])])
}

pub inline fn store<T: Plain>(edit values: [T], at: Size, from: [T; lanes]) {
  edit part = values[at..at + lanes]
  for lane in 0..lanes { part[lane] = from[lane] }
}

// The spare lanes are at the origin.
pub fn Bundle.of(points: [Vec3]) -> Bundle {
  require points.size <= lanes

  var bundle = Bundle { x: [0; lanes], y: [0; lanes], z: [0; lanes] }
  for lane, point in points { bundle.set(lane, point) }
  bundle
}

pub inline fn Bundle.point(self, lane: Int) -> Vec3 { vec3(@x[lane], @y[lane], @z[lane]) }

pub inline fn Bundle.set(edit self, lane: Int, point: Vec3) {
  (@x[lane], @y[lane], @z[lane]) = (point.x, point.y, point.z)
}

// Any number of points, an axis at a time.
pub data Points { x: [F32], y: [F32], z: [F32] } where y.size == x.size and z.size == x.size

pub inline fn Points.size(self) -> Size { @x.size }

pub inline fn Points.point(self, at: Int) -> Vec3 { vec3(@x[at], @y[at], @z[at]) }

pub inline fn Points.bundle(self, at: Size) -> Bundle {
  Bundle { x: load(@x, at), y: load(@y, at), z: load(@z, at) }
}

// A bit for each lane.
pub type Mask = u16

pub const all_lanes: Mask = 0xffff

pub inline fn mask(is_set: fn(Lane) -> Bool) -> Mask { masks.bitmask_x16(lane => is_set(lane)) }

pub inline fn choose(chosen: Mask, if_set: Row, otherwise: Row) -> Row {
  row(lane => if (chosen >> lane) & 1 != 0 { if_set[lane] } else { otherwise[lane] })
}

// The first `count` lanes, or all of them if there are fewer.
pub inline fn first_lanes(count: Size) -> Mask { u16((1 << min(count, lanes)) - 1) }

// Gives each lane the value of the lane that it names.
pub inline fn shuffle<T: Plain>(values: [T; lanes], sources: [u32; lanes]) -> [T; lanes] {
  var shuffled = values
  for lane in 0..lanes { shuffled[lane] = values[Int(sources[lane] % lanes)] }
  shuffled
}

// Moves the chosen lanes to the front, in order.
pub inline fn pack<T: Plain>(values: [T; lanes], chosen: Mask) -> [T; lanes] {
  (low, high) = (chosen % 256, chosen / 256)
  var halves = [u32(0); lanes], sources = counting_from(0)
  for k in 0..8 { halves[k] = set_bits[Int(low)][k] }
  for k in 0..8 { halves[8 + k] = set_bits[Int(high)][k] }
  for k in 0..lanes { halves[k] |= u32(k / 8 * 8) }

  count = u32(low.count_ones())
  for k in 0..lanes {
    sources[k] += if sources[k] < count { 0 } else { 8 - count }
  }

  shuffle(values, shuffle(halves, sources))
}

// For each byte, the places of its set bits, lowest first.
const set_bits: [[u32; 8]; 256] = find_set_bits()

fn find_set_bits() -> [[u32; 8]; 256] {
  var table = [[u32(0); 8]; 256]
  for byte, edit places in table {
    for bit in 0..8 {
      if (byte >> bit) & 1 != 0 { places[(byte % (1 << bit)).count_ones()] = u32(bit) }
    }
  }

  table
}

// The reverse of `pack`. The lanes that weren't chosen are 0.
pub inline fn unpack(values: Row, chosen: Mask) -> Row {
  var sources = [u32(0); lanes]
  for lane in 0..lanes { sources[lane] = u32(chosen) & ((u32(1) << lane) - 1) }
  for lane in 0..lanes { sources[lane] = u32(sources[lane].count_ones()) }
  choose(chosen, shuffle(values, sources), [0; lanes])
}

// Moves the numbers at even places to the first half of the rows, and the rest to the second.
pub inline fn unzip<n>(rows: [Row; n]) -> [Row; n] {
  var parted = rows
  for pair in 0..n / 2 {
    both = join(rows[2 * pair], rows[2 * pair + 1])
    parted[pair] = row(k => both[2 * k])
    parted[n / 2 + pair] = row(k => both[2 * k + 1])
  }

  parted
}

// Reads four numbers for each lane, and returns a row of the first ones, of the second, and so on.
pub inline fn columns_of(numbers_at: fn(Lane) -> [F32]) -> [Row; 4] {
  var quarters = [[F32(0); lanes]; 4]
  for quarter in 0..4 {
    for lane in 0..4 {
      four = numbers_at(4 * quarter + lane)[..4]
      for k in 0..4 { quarters[quarter][4 * lane + k] = four[k] }
    }
  }

  unzip(unzip(quarters))
}

// Moves each point to the nearest one in the box from the origin to `high`.
pub inline fn Bundle.clamp(self, high: Vec3) -> Bundle {
  Bundle {
    x: row(k => at_most(at_least(@x[k], 0), high.x)),
    y: row(k => at_most(at_least(@y[k], 0), high.y)),
    z: row(k => at_most(at_least(@z[k], 0), high.z)),
  }
}

pub inline fn Bundle.by(at_lane: fn(Lane) -> Vec3) -> Bundle {
  var bundle = Bundle { x: [0; lanes], y: [0; lanes], z: [0; lanes] }
  for lane in 0..lanes { bundle.set(lane, at_lane(lane)) }
  bundle
}

// The corners of the points' box.
pub inline fn Bundle.lowest(self) -> Vec3 { vec3(lowest(@x), lowest(@y), lowest(@z)) }

pub inline fn Bundle.highest(self) -> Vec3 { vec3(highest(@x), highest(@y), highest(@z)) }

// Fills the other lanes with one of the chosen ones.
pub inline fn pad(values: Row, chosen: Mask) -> Row {
  choose(chosen, values, shuffle(values, [u32(chosen.trailing_zeros()); lanes]))
}

pub inline fn Bundle.pad(self, chosen: Mask) -> Bundle {
  Bundle { x: pad(@x, chosen), y: pad(@y, chosen), z: pad(@z, chosen) }
}

// A color for each lane.
pub data Colors { r: Row, g: Row, b: Row }

pub inline fn Colors.by(at_lane: fn(Lane) -> Rgb) -> Colors {
  var colors = Colors { r: [0; lanes], g: [0; lanes], b: [0; lanes] }
  for lane in 0..lanes {
    color = at_lane(lane)
    (colors.r[lane], colors.g[lane], colors.b[lane]) = (color.r, color.g, color.b)
  }

  colors
}

pub inline fn Colors.color(self, lane: Int) -> Rgb { rgb(@r[lane], @g[lane], @b[lane]) }

pub inline fn Colors.choose(chosen: Mask, if_set: Colors, otherwise: Colors) -> Colors {
  Colors {
    r: choose(chosen, if_set.r, otherwise.r),
    g: choose(chosen, if_set.g, otherwise.g),
    b: choose(chosen, if_set.b, otherwise.b),
  }
}
