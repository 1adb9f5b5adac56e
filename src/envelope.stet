// Works out, at the corners of the finest grid, numbers that a model's output never rises above.
//
// The output is c + Σ v · max(0, h), where each h is linear in the features. Each max(0, h) is also
// h + max(0, -h), which suits a unit that's on in clear air. Leaving out every max whose v is
// negative can only raise the sum. What's left is a linear term and some terms max(0, g), where
// each g is a sum of trilinear blends, one for each level.
//
// Each level's blend is resampled at the finest grid's corners, an axis at a time. Where it peaks
// between two of them, the nearer one is raised until the line between them clears the peak. So
// blending the resampled g never gives less than g. And since max is convex, blending the corners'
// totals never gives less than the output.
import random
import ./bundle { Bundle, Row, at_least, lanes }
import ./grid { Features, Level, feature_count }
import ./model { Model, Scratch }
import ./network { hidden_count }

const finest = grid.level_count - 1
pub const resolution = Int(grid.resolutions[finest])

// A block of corners is a row wide, and this high and deep.
pub const block_height = 16
pub const block_depth = 32

pub type Sheet = [Row; block_height]

// `factors` · features + `bias`, or `least` if that's more.
type Term { factors: Features, bias: F32, least: F32 }

pub type Envelope { tables: [F32], terms: List<Term>, margin: F32 }

pub fn Envelope.of(model: Model) -> Envelope {
  weights = model.weights
  var linear = Term {
    factors: [0; feature_count],
    bias: weights[network.output_bias_at],
    least: -F32.infinity(),
  }

  var terms = List<Term>()
  for unit, is_on in units_on_in_clear_air(model) {
    v = weights[network.output_weights_at + unit]
    sign = if is_on { F32(-1) } else { 1 }
    var term = Term { factors: [0; feature_count], bias: 0, least: 0 }
    term.add_unit(weights, unit, sign * v)
    if v > 0 { terms.push(term) }
    if is_on { linear.add_unit(weights, unit, v) }
  }

  terms.push(linear)
  Envelope { tables: model.tables, terms, margin: rounding_margin(model) }
}

fn Term.add_unit(edit self, weights: [F32], unit: Size, times: F32) {
  for i, edit factor in @factors { factor += times * weights[i * hidden_count + unit] }
  @bias += times * weights[network.hidden_biases_at + unit]
}

// The factors of one level's features.
inline fn Term.factors_at(self, level: Level) -> [F32; 4] {
  own = @factors.chunk(level, 4)
  [own[0], own[1], own[2], own[3]]
}

// Any answer gives a true envelope. A good one makes it low where the air is clear.
fn units_on_in_clear_air(model: Model) -> List<Bool> {
  var rng = random.new(0), scratch = Scratch.new(), votes = List.filled(hidden_count, 0)
  high = model.bounds.local().high
  for _ in 0..32 {
    points = List.filled_by(lanes, _ => high.map(side => side * F32(rng.float())))
    for lane, density in model.densities(Bundle.of(points), edit scratch) {
      if density > 0 { continue }
      for unit, edit vote in votes {
        vote += if scratch.hidden[lane][unit] > 0 { 1 } else { -1 }
      }
    }
  }

  votes.map(vote => vote > 0)
}

const margin_share: F32 = 2.5e-4

// Returns more than rounding can add to an output and take from the envelope, together. As shares
// of the largest sum that the network could make, a point's rounded position accounts for up to
// 1e-4, and the arithmetic for up to 6e-5.
simd fn rounding_margin(model: Model) -> F32 {
  var largest = [F32(0); feature_count]
  for level in 0..grid.level_count {
    table = model.tables.chunk(level, grid.table_size)
    var most = [F32(0); lanes]
    for at in 0..table.size by lanes {
      entries = bundle.load(table, at)
      most = bundle.row(k => at_least(entries[k].abs(), most[k]))
    }

    for k, size in most {
      largest[4 * level + k % 4] = max(largest[4 * level + k % 4], size)
    }
  }

  // No fit has numbers like these, whose products might overflow.
  if largest.any(size => size > 1e6) or model.weights.any(weight => weight.abs() > 1e6) {
    return F32.infinity()
  }

  var total = model.weights[network.output_bias_at].abs()
  for unit in 0..hidden_count {
    var sum = model.weights[network.hidden_biases_at + unit].abs()
    for i, size in largest { sum += size * model.weights[i * hidden_count + unit].abs() }
    total += sum * model.weights[network.output_weights_at + unit].abs()
  }

  margin_share * total
}

// A level and the finest grid each round a point's position. The gap between the two takes under
// half of the margin, even if a feature changes by twice its size in a cell, along all three axes.
pub proof fn rounded_positions_agree(coordinate: F32, level: Level) {
  require 0 <= coordinate <= 1, level < finest

  spec cells = grid.resolutions[level]
  spec gap = F64(coordinate * cells) - F64(coordinate * F32(resolution)) / 229 * F64(cells)
  claim 2 * 3 * gap.abs() < F64(margin_share) / 2
}

// Where one of the finest grid's walls is among a level's.
type Stop {
  near: u32,        // the level's nearest wall
  inner: u32,       // its next one on the stop's side
  outer: u32,       // and on the other side
  distance: F32,    // from the nearest, in the level's cells
  is_raised: Bool,  // whether no other stop is closer to the nearest wall
}

// Some stops in a row. They count the level's walls from `first`, and use `count` of them.
type StopRun { first: Int, count: Size, stops: List<Stop> }

fn StopRun.new(level: Level, start: Size, size: Size) -> StopRun {
  claim result.stops.size == size
  claim every k, stop in result.stops {
    is_placed(stop, result, Int(grid.resolutions[level]), start + k)
  }

  cells = Int(grid.resolutions[level])
  first = nearest_wall(start, cells) - 1
  stops = List.filled_by(size, k => {
    wall = nearest_wall(start + k, cells)
    past = (start + k) * cells - wall * resolution
    (near, side) = (wall - first, if past < 0 { -1 } else { 1 })
    Stop {
      near: u32(near),
      inner: u32(near + side),
      outer: u32(near - side),
      distance: F32(past.abs()) / F32(resolution),
      is_raised: 2 * past.abs() <= cells,
    }
  })

  StopRun { first, count: nearest_wall(start + size - 1, cells) + 2 - first, stops }
}

// Whether a stop is right for the finest grid's wall `number`, in a level of `cells` cells.
spec fn is_placed(stop: Stop, run: StopRun, cells: Int, number: Int) -> Bool {
  // In these units, the level's walls are 229 apart, and the stops are `cells` apart.
  past = number * cells - (run.first + stop.near) * 229
  2 * past.abs() <= 229
    and stop.inner == stop.near + (if past < 0 { -1 } else { 1 })
    and stop.inner + stop.outer == 2 * stop.near
    and stop.inner < run.count
    and stop.outer < run.count
    and identical(stop.distance, F32(past.abs()) / 229)
    and stop.is_raised == (2 * past.abs() <= cells)
}

pub proof fn other_levels_are_coarser(level: Level) {
  claim level == finest or 0 < Int(grid.resolutions[level]) < 229
}

// No peak is missed. If a level's wall is between two stops, one of them is raised to clear it.
pub proof fn every_wall_has_a_raised_stop(
  run: StopRun,
  stops: (Stop, Stop),
  cells: Int,
  number: Int,
  wall: Int,
) {
  require 0 < cells < 229
  require is_placed(stops.0, run, cells, number), is_placed(stops.1, run, cells, number + 1)
  require number * cells <= wall * 229 <= (number + 1) * cells

  claim (stops.0.is_raised and run.first + stops.0.near == wall)
    or (stops.1.is_raised and run.first + stops.1.near == wall)
}

fn nearest_wall(stop: Size, cells: Int) -> Int {
  (2 * stop * cells + resolution) / (2 * resolution)
}

// A raised stop takes the higher of the two lines that meet at its nearest wall.
inline fn raised(near: F32, inner: F32, outer: F32, distance: F32) -> F32 {
  claim if near.abs() <= 1 and inner.abs() <= 1 and outer.abs() <= 1 and 0 <= distance <= 0.5 {
    F64(result) + 1e-6 >= F64(near) + (F64(inner) - F64(near)) * F64(distance)
      and F64(result) + 1e-6 >= F64(near) + (F64(near) - F64(outer)) * F64(distance)
  }

  at_least(inner - near, near - outer).mul_add(distance, near)
}

// A row of blocks along x, and the memory that they reuse.
pub type Band {
  y: Size,
  z: Size,
  ups: List<StopRun>,  // for each level but the finest
  deeps: List<StopRun>,
  features: List<[Row; 4]>,          // by level, z and y: those of 16 corners along x
  sheets: List<Sheet>,               // by level and z: one term, resampled along x and y
  pub readonly totals: List<Sheet>,  // the latest block's envelope, by z
}

pub fn Band.new(y: Size, z: Size, depth: Size) -> Band {
  require depth <= block_depth

  ups = List.filled_by(finest, level => StopRun.new(level, y, block_height))
  deeps = List.filled_by(finest, level => StopRun.new(level, z, depth))
  blank = [[F32(0); lanes]; block_height]
  sheets = List.filled(deeps.sum(deep => deep.count), blank)
  Band { y, z, ups, deeps, features: [], sheets, totals: List.filled(depth, blank) }
}

// Sets the totals to those of the block that starts at `x`.
pub fn Band.measure(edit self, envelope: Envelope, x: Size) {
  acrosses = List.filled_by(finest, level => Across.of(StopRun.new(level, x, lanes)))
  @features.clear()
  for level, across in acrosses {
    (up, deep) = (@ups[level], @deeps[level])
    corner = (across.first, up.first, deep.first)
    fetch(
      envelope.tables.chunk(level, grid.table_size),
      corner,
      up.count,
      deep.count,
      edit @features,
    )
  }

  table = envelope.tables.chunk(finest, grid.table_size)
  fetch(table, (x, @y, @z), block_height, @totals.size, edit @features)

  @totals.fill([[envelope.margin; lanes]; block_height])
  for term in envelope.terms {
    var feature_at = 0, sheet_at = 0
    for level, across in acrosses {
      (up, count) = (@ups[level], @deeps[level].count)
      edit sheets = @sheets[sheet_at..sheet_at + count]
      resample(@features[feature_at..], term.factors_at(level), across, up, edit sheets)
      feature_at += up.count * count
      sheet_at += count
    }

    add_term(term, @features[feature_at..], @sheets, @deeps, edit @totals)
  }
}

// A run along x, with a stop in each lane.
type Across {
  first: Int,
  near: [u32; lanes] = [0; lanes],
  inner: [u32; lanes] = [0; lanes],
  outer: [u32; lanes] = [0; lanes],
  distance: Row = [0; lanes],
  is_raised: bundle.Mask = 0,
}

fn Across.of(run: StopRun) -> Across {
  require run.count <= lanes

  var across = Across { first: run.first }
  for k, stop in run.stops {
    (across.near[k], across.inner[k], across.outer[k]) = (stop.near, stop.inner, stop.outer)
    across.distance[k] = stop.distance
    across.is_raised |= u16(stop.is_raised) << k
  }

  across
}

// Adds the features of a box of a level's corners, which is a row wide.
simd fn fetch(
  table: [F32],
  corner: (Int, Int, Int),
  height: Size,
  depth: Size,
  edit features: List<[Row; 4]>,
) {
  require table.size == grid.table_size

  for z in corner.2..corner.2 + depth {
    for y in corner.1..corner.1 + height {
      features.push(grid.features_along_x(table, corner.0, y, z))
    }
  }
}

inline fn project(features: [Row; 4], factors: [F32; 4], start: Row) -> Row {
  var sums = start
  for i in 0..4 {
    for k in 0..lanes { sums[k] = features[i][k].mul_add(factors[i], sums[k]) }
  }

  sums
}

// Resamples one level's share of a term along x and y.
simd fn resample(
  features: [[Row; 4]],
  factors: [F32; 4],
  across: Across,
  up: StopRun,
  edit sheets: [Sheet],
) {
  var lines = [[F32(0); lanes]; block_height]
  for z, edit sheet in sheets {
    for y, corners in features.chunk(z, up.count) {
      values = project(corners, factors, [0; lanes])
      near = bundle.shuffle(values, across.near)
      inner = bundle.shuffle(values, across.inner)
      outer = bundle.shuffle(values, across.outer)
      rise = bundle.row(k => inner[k] - near[k])
      higher = bundle.row(k => at_least(rise[k], near[k] - outer[k]))
      slope = bundle.choose(across.is_raised, higher, rise)
      lines[y] = bundle.row(k => slope[k].mul_add(across.distance[k], near[k]))
    }

    for y, stop in up.stops {
      (near, inner, outer) = (lines[Int(stop.near)], lines[Int(stop.inner)], lines[Int(stop.outer)])
      sheet[y] = if stop.is_raised {
        bundle.row(k => raised(near[k], inner[k], outer[k], stop.distance))
      } else {
        bundle.row(k => (inner[k] - near[k]).mul_add(stop.distance, near[k]))
      }
    }
  }
}

// Resamples the levels' sheets along z, adds the finest level, and adds the term to the totals.
simd fn add_term(
  term: Term,
  features: [[Row; 4]],
  sheets: [Sheet],
  deeps: [StopRun],
  edit totals: [Sheet],
) {
  factors = term.factors_at(finest)
  for z, edit total in totals {
    corners = features.chunk(z, block_height)
    var sums = [[F32(0); lanes]; block_height], start = 0
    for y in 0..block_height { sums[y] = project(corners[y], factors, [term.bias; lanes]) }
    for deep in deeps {
      stop = deep.stops[z]
      near = sheets[start + Int(stop.near)]
      inner = sheets[start + Int(stop.inner)]
      outer = sheets[start + Int(stop.outer)]
      if stop.is_raised {
        for y in 0..block_height {
          for k in 0..lanes {
            sums[y][k] += raised(near[y][k], inner[y][k], outer[y][k], stop.distance)
          }
        }
      } else {
        for y in 0..block_height {
          for k in 0..lanes {
            sums[y][k] =
              inner[y][k].mul_add(stop.distance, near[y][k].mul_add(1 - stop.distance, sums[y][k]))
          }
        }
      }

      start += deep.count
    }

    for y in 0..block_height {
      for k in 0..lanes { total[y][k] += at_least(sums[y][k], term.least) }
    }
  }
}
