// The two kinds of noise that give a cloud its detail. Each has features about 1 apart, and works
// on all of a point's neighboring cells at once, one in each vector lane.
import shading { Vec3 }
import ./bundle { Bundle, Row, lanes }

// The offsets, along one axis, of a cell and its 26 neighbors. The five spare lanes repeat cells.
fn neighbor_offsets(stride: Int) -> [F32; 32] {
  var offsets = [F32(0); 32]
  for k in 0..32 { offsets[k] = F32(k / stride % 3 - 1) }
  offsets
}

const neighbor_x = neighbor_offsets(1)
const neighbor_y = neighbor_offsets(3)
const neighbor_z = neighbor_offsets(9)

const neighbor_sums: List<u32> =
  List.filled_by(27, k => weighted_sum(i32(neighbor_x[k]), i32(neighbor_y[k]), i32(neighbor_z[k])))

// Scatters one dot in each cell, and returns the squared distance to the nearest, up to 1. Its
// contours are round heads with sharp creases between them, like a cauliflower's.
pub simd fn cells(point: Vec3, seed: u32) -> F32 {
  cell = point.map(F32.floor)
  inside = point - cell
  (x, y, z) = (i32(cell.x), i32(cell.y), i32(cell.z))

  // Floats that aren't negative are ordered as their bits are, and an integer minimum vectorizes.
  var nearest = F32(1).bits()
  for k in 0..32 {
    dot = hash(x +% i32(neighbor_x[k]), y +% i32(neighbor_y[k]), z +% i32(neighbor_z[k]), seed)
    dx = neighbor_x[k] + fraction(dot) - inside.x
    dy = neighbor_y[k] + fraction(dot >> 10) - inside.y
    dz = neighbor_z[k] + fraction(dot >> 20) - inside.z
    nearest = min(nearest, (dx * dx + dy * dy + dz * dz).bits())
  }

  F32.from_bits(nearest)
}

// Gives what `cells` does for each of a bundle's points.
pub simd fn bundle_cells(points: Bundle, seed: u32) -> Row {
  inside_x = bundle.row(lane => points.x[lane] - points.x[lane].floor())
  inside_y = bundle.row(lane => points.y[lane] - points.y[lane].floor())
  inside_z = bundle.row(lane => points.z[lane] - points.z[lane].floor())
  var sums = [u32(0); lanes], nearest = [F32(1); lanes]
  for lane in 0..lanes {
    cell = points.point(lane).map(F32.floor)
    sums[lane] = weighted_sum(i32(cell.x), i32(cell.y), i32(cell.z))
  }

  for k in 0..27 {
    for lane in 0..lanes {
      dot = scramble(sums[lane] +% neighbor_sums[k], seed)
      dx = plus_fraction(neighbor_x[k], dot, 0) - inside_x[lane]
      dy = plus_fraction(neighbor_y[k], dot, 10) - inside_y[lane]
      dz = plus_fraction(neighbor_z[k], dot, 20) - inside_z[lane]
      distance = dx * dx + dy * dy + dz * dz
      nearest[lane] = if distance < nearest[lane] { distance } else { nearest[lane] }
    }
  }

  nearest
}

// This is `whole + fraction(bits >> shift)`, in which nothing is rounded.
inline fn plus_fraction(whole: F32, bits: u32, shift: Int) -> F32 {
  F32(i32(bits & (1023 << shift))).mul_add(1 / F32(1024 << shift), whole)
}

// Blends random values at the corners of a cell. The result is from 0 to 1.
pub simd fn smooth(point: Vec3, seed: u32) -> F32 {
  cell = point.map(F32.floor)
  ease = (point - cell).map(t => t * t * (3 - 2 * t))
  (x, y, z) = (i32(cell.x), i32(cell.y), i32(cell.z))
  var values = [F32(0); 8]
  for k in 0..8 {
    values[k] = fraction(hash(x +% i32(k & 1), y +% i32((k >> 1) & 1), z +% i32(k >> 2), seed))
  }

  for k in 0..4 { values[k] += (values[k + 4] - values[k]) * ease.z }
  for k in 0..2 { values[k] += (values[k + 2] - values[k]) * ease.y }
  values[0] + (values[1] - values[0]) * ease.x
}

// Gives what `smooth` does for each of a bundle's points.
pub inline fn bundle_smooth(points: Bundle, seed: u32) -> Row {
  cell = Bundle.by(lane => points.point(lane).map(F32.floor))
  ease = Bundle.by(lane => (points.point(lane) - cell.point(lane)).map(t => t * t * (3 - 2 * t)))
  var values = [[F32(0); lanes]; 8]
  for k in 0..8 {
    for lane in 0..lanes {
      (x, y, z) = (i32(cell.x[lane]), i32(cell.y[lane]), i32(cell.z[lane]))
      values[k][lane] =
        fraction(hash(x +% i32(k & 1), y +% i32((k >> 1) & 1), z +% i32(k >> 2), seed))
    }
  }

  for k in 0..4 { values[k] = blend(values[k], values[k + 4], ease.z) }
  for k in 0..2 { values[k] = blend(values[k], values[k + 2], ease.y) }
  blend(values[0], values[1], ease.x)
}

inline fn blend(from: Row, to: Row, shares: Row) -> Row {
  bundle.row(lane => from[lane] + (to[lane] - from[lane]) * shares[lane])
}

pub inline fn hash(x: i32, y: i32, z: i32, seed: u32) -> u32 {
  scramble(weighted_sum(x, y, z), seed)
}

inline fn weighted_sum(x: i32, y: i32, z: i32) -> u32 {
  u32.wrap(x) *% 0x8da6_b343 +% u32.wrap(y) *% 0xd816_3841 +% u32.wrap(z) *% 0xcb1a_b31f
}

inline fn scramble(sum: u32, seed: u32) -> u32 {
  first = (sum ^ (sum >> 16) ^ seed) *% 0x7feb_352d
  second = (first ^ (first >> 15)) *% 0x846c_a68b
  second ^ (second >> 16)
}

// Turns the low ten bits into a number from 0 up to 1.
pub inline fn fraction(bits: u32) -> F32 { F32(i32(bits & 1023)) / 1024 }
