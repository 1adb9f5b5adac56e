// The multiresolution hash grids, which turn a point in the unit cube into features.
//
// Each level is a grid whose corners are hashed into that level's table. A point's features at a
// level are those of its cell's eight corners, blended by how near it is to each.
import masks
import shading { Vec3 }
import ./bundle { Bundle, Mask, Row, at_least, lanes }

pub const level_count = 8
pub const slots_per_level = 1 << 13
pub const features_per_slot = 4
pub const feature_count = level_count * features_per_slot

// The tables lie end to end, coarsest first, and total 1 MiB.
pub const table_size = slots_per_level * features_per_slot
pub const tables_size = level_count * table_size

// Cells along a side of the unit cube. No two levels have many cell walls in common.
pub const resolutions: [F32; level_count] = [11, 17, 27, 41, 64, 97, 149, 229]

// These are the factors of Müller and others' "Instant Neural Graphics Primitives". That of x is 1,
// which keeps neighbors along x close together in a table.
const y_factor: u32 = 2_654_435_761
const z_factor: u32 = 805_459_861

pub type Level = Int where 0 <= it < level_count
pub type Features = [F32; feature_count]
pub type Slot = [F32; features_per_slot]

// One level's features for a bundle, point by point.
pub type LevelFeatures = [F32; lanes * features_per_slot]

// All of a bundle's features, with a row for each.
pub type FeatureRows = [Row; feature_count]

// Where in a table a slot's features start. Sixteen of these are half a vector, and Intel's chips
// stall on reading a single number back from the other half.
type Offset = u16 where it <= table_size - features_per_slot

// The corners of a bundle's cells, indexed by corner and then by point.
type Cells { offsets: [[Offset; lanes]; 8], weights: [Row; 8] }

inline fn cells_around(points: Bundle, resolution: F32) -> Cells {
  (x_hashes, x_weights) = walls_around(points.x, resolution, 1)
  (y_hashes, y_weights) = walls_around(points.y, resolution, y_factor)
  (z_hashes, z_weights) = walls_around(points.z, resolution, z_factor)
  var offsets: [[Offset; lanes]; 8] = [[0; lanes]; 8], weights = [[F32(0); lanes]; 8]
  for corner in 0..8 {
    (i, j, k) = (corner & 1, (corner >> 1) & 1, corner >> 2)
    for lane in 0..lanes {
      hash = x_hashes[i][lane] ^ y_hashes[j][lane] ^ z_hashes[k][lane]
      offsets[corner][lane] = hash & (table_size - features_per_slot)
    }

    for lane in 0..lanes {
      weights[corner][lane] = x_weights[i][lane] * y_weights[j][lane] * z_weights[k][lane]
    }
  }

  Cells { offsets, weights }
}

// Along one axis, returns the hashes and the weights of each cell's lower and upper walls. The
// hashes come multiplied by the size of a slot.
inline fn walls_around(
  coordinates: Row,
  resolution: F32,
  factor: u32,
) -> ([[u16; lanes]; 2], [Row; 2]) {
  stride = u16.wrap(factor *% features_per_slot)
  var hashes = [[u16(0); lanes]; 2], weights = [[F32(0); lanes]; 2]
  for lane in 0..lanes {
    position = coordinates[lane] * resolution
    lower = position.floor()
    hashes[0][lane] = u16.wrap(i32(lower)) *% stride
    hashes[1][lane] = hashes[0][lane] +% stride
    weights[1][lane] = position - lower
    weights[0][lane] = 1 - weights[1][lane]
  }

  (hashes, weights)
}

pub inline fn encode(tables: [F32], points: Bundle, edit levels: [LevelFeatures]) {
  require tables.size == tables_size, levels.size == level_count

  // A `for` would be unrolled, into more code than the processor keeps decoded.
  var level = 0
  while level < level_count {
    encode_level(level, tables.chunk(level, table_size), points, edit levels[level])
    level += 1
  }
}

pub inline fn encode_level(level: Level, table: [F32], points: Bundle, edit out: LevelFeatures) {
  require table.size == table_size

  cells = cells_around(points, resolutions[level])

  // A vector holds the features of four points.
  for quarter in 0..4 {
    var blended = [F32(0); 16]
    for corner in 0..8 {
      var slots = [F32(0); 16]
      for point in 0..4 {
        at = Int(cells.offsets[corner][4 * quarter + point])
        for k in 0..4 { slots[4 * point + k] = table[at + k] }
      }

      for k in 0..16 {
        blended[k] = slots[k].mul_add(cells.weights[corner][4 * quarter + k / 4], blended[k])
      }
    }

    for k in 0..16 { out[16 * quarter + k] = blended[k] }
  }
}

// Gives the features that `encode` does, with a row for each. It's faster if the points are close
// together, since at most levels they're then in one cell, or in a block of eight.
pub inline fn encode_rows(tables: [F32], points: Bundle, edit rows: FeatureRows) {
  require tables.size == tables_size

  // These have a lane for each level.
  (low, high) = (points.lowest(), points.highest())
  firsts = Bundle.by(k => (low * resolutions[k % level_count]).map(F32.floor))
  spans = bundle.row(k => {
    span = (high * resolutions[k % level_count]).map(F32.floor) - firsts.point(k)
    at_least(at_least(span.x, span.y), span.z)
  })

  (in_cell, in_block) = (bundle.mask(k => spans[k] == 0), bundle.mask(k => spans[k] <= 1))
  blocks = blocks_from(firsts)
  each_level(in_cell, level => {
    (table, block) = (tables.chunk(level, table_size), blocks[level])
    blend(
      level,
      points,
      edit rows,
      (corner, i) => [table[Int(block[place_in_block(corner)]) + i]; lanes],
    )
  })

  each_level(in_block & ~in_cell, level => {
    table = tables.chunk(level, table_size)
    encode_in_block(level, table, points, firsts.point(level), blocks[level], edit rows)
  })

  each_level(~in_block, level => {
    var features = [F32(0); lanes * features_per_slot], quarters = [[F32(0); lanes]; 4]
    encode_level(level, tables.chunk(level, table_size), points, edit features)
    for quarter in 0..4 { quarters[quarter] = bundle.load(features, quarter * lanes) }
    found = bundle.unzip(bundle.unzip(quarters))
    for i in 0..features_per_slot { rows[features_per_slot * level + i] = found[i] }
  })
}

// Takes a mask with a lane for each level.
inline fn each_level(chosen: Mask, visit: fn(Level)) {
  var left = u64(chosen % (1 << level_count))
  while left != 0 {
    visit(masks.first_set_bit(left))
    left = masks.clear_first_set_bit(left)
  }
}

// The 27 corners of a block of eight cells, by z, y and x. The five spare ones repeat the first.
type Block = [Offset; 2 * lanes]

inline fn place_in_block(corner: Int) -> Int { corner % 2 + corner / 2 % 2 * 3 + corner / 4 * 9 }

// Takes a lane for each level, with its block's lowest corner.
inline fn blocks_from(firsts: Bundle) -> [Block; level_count] {
  (x_hashes, _) = walls_around(firsts.x, 1, 1)
  (y_hashes, _) = walls_around(firsts.y, 1, y_factor)
  (z_hashes, _) = walls_around(firsts.z, 1, z_factor)
  var blocks: [Block; level_count] = [[0; 2 * lanes]; level_count]
  for level in 0..level_count {
    for k in 0..2 * lanes {
      hash = (x_hashes[0][level] +% block_steps[0][k])
        ^ (y_hashes[0][level] +% block_steps[1][k])
        ^ (z_hashes[0][level] +% block_steps[2][k])
      blocks[level][k] = hash & (table_size - features_per_slot)
    }
  }

  blocks
}

// What each of a block's corners adds to the first one's hash, along each axis.
const block_steps = [steps_along(1, 1), steps_along(3, y_factor), steps_along(9, z_factor)]

fn steps_along(stride: Int, factor: u32) -> [u16; 2 * lanes] {
  var steps = [u16(0); 2 * lanes]
  for k in 0..27 {
    steps[k] = u16.wrap(u32(k / stride % 3 * features_per_slot) *% factor)
  }

  steps
}

inline fn encode_in_block(
  level: Level,
  table: [F32],
  points: Bundle,
  first: Vec3,
  block: Block,
  edit rows: FeatureRows,
) {
  require table.size == table_size

  front = bundle.columns_of(k => table[Int(block[k])..])
  back = bundle.columns_of(k => table[Int(block[lanes + k % 12])..])
  var places = [u32(0); lanes]
  for k in 0..lanes {
    cell = (points.point(k) * resolutions[level]).map(F32.floor) - first
    places[k] = bundle.whole(cell.z.mul_add(3, cell.y).mul_add(3, cell.x))
  }

  blend(level, points, edit rows, (corner, i) => {
    both = bundle.join(front[i], back[i])
    bundle.row(k => both[Int((places[k] + u32(place_in_block(corner))) % 32)])
  })
}

// Sets a level's rows. `feature_at` takes one of a cell's corners, and the number of a feature.
inline fn blend(
  level: Level,
  points: Bundle,
  edit rows: FeatureRows,
  feature_at: fn(Int, Int) -> Row,
) {
  positions = Bundle.by(k => points.point(k) * resolutions[level])
  uppers = Bundle.by(k => positions.point(k) - positions.point(k).map(F32.floor))
  walls = [Bundle.by(k => uppers.point(k).map(upper => 1 - upper)), uppers]
  var blended = [[F32(0); lanes]; features_per_slot]
  for corner in 0..8 {
    weights =
      bundle.row(k => walls[corner % 2].x[k] * walls[corner / 2 % 2].y[k] * walls[corner / 4].z[k])
    for i in 0..features_per_slot {
      features = feature_at(corner, i)
      for k in 0..lanes {
        blended[i][k] = features[k].mul_add(weights[k], blended[i][k])
      }
    }
  }

  for i in 0..features_per_slot { rows[features_per_slot * level + i] = blended[i] }
}

// The reverse of `encode_level`. Shares out the derivative by each point's features among its
// cell's corners, and adds it to `d_table`. Corners that collide simply add up.
pub inline fn scatter(level: Level, points: Bundle, d_features: [Slot], edit d_table: [F32]) {
  require d_features.size <= lanes, d_table.size == table_size

  cells = cells_around(points, resolutions[level])
  for lane, d_slot in d_features {
    d_blended = copy d_slot
    for corner in 0..8 {
      at = Int(cells.offsets[corner][lane])
      weight = cells.weights[corner][lane]
      var sums = [F32(0); features_per_slot]
      for k in 0..features_per_slot { sums[k] = d_blended[k].mul_add(weight, d_table[at + k]) }
      for k in 0..features_per_slot { d_table[at + k] = sums[k] }
    }
  }
}

// Returns each feature of sixteen corners in a line along x.
pub inline fn features_along_x(table: [F32], x: Int, y: Int, z: Int) -> [Row; features_per_slot] {
  require table.size == table_size

  line = (u32.wrap(y) *% y_factor) ^ (u32.wrap(z) *% z_factor)
  bundle.columns_of(
    k => table[Int((u32.wrap(x + k) ^ line) % slots_per_level) * features_per_slot..]
  )
}
