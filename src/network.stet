// The tiny neural network that turns a point's features into a density. It has one hidden layer of
// rectified linear units, and one linear output.
import masks
import ./bundle { Lane, Mask, Row, at_least, lanes }
import ./grid { FeatureRows, Features, LevelFeatures, Slot, feature_count }

pub const hidden_count = 32

// The weights are one flat list. It begins with a row of hidden weights for each feature.
pub const hidden_biases_at = feature_count * hidden_count
pub const output_weights_at = hidden_biases_at + hidden_count
pub const output_bias_at = output_weights_at + hidden_count
pub const weight_count = output_bias_at + 1

pub type Hidden = [F32; hidden_count]

// A bundle's features, level by level.
pub type Inputs = [LevelFeatures; grid.level_count]

// Returns a bundle's outputs, and sets each point's hidden units.
pub simd fn forward(weights: [F32], inputs: Inputs, edit hidden: [Hidden; lanes]) -> Row {
  require weights.size == weight_count

  for first in 0..lanes by 4 {
    four: [Lane; 4] = [first, first + 1, first + 2, first + 3]
    set_hidden(weights, four, (lane, i) => inputs[i / 4][4 * lane + i % 4], edit hidden)
  }

  outputs_of(weights, hidden)
}

// Does the same from a row for each feature, but only for the chosen lanes.
pub inline fn forward_rows(
  weights: [F32],
  rows: FeatureRows,
  chosen: Mask,
  edit hidden: [Hidden; lanes],
) -> Row {
  require weights.size == weight_count

  var left = chosen
  while left != 0 { left = forward_four(weights, rows, left, edit hidden) }
  outputs_of(weights, hidden)
}

// Sets the hidden units of up to four of the chosen lanes, and returns the rest.
simd fn forward_four(
  weights: [F32],
  rows: FeatureRows,
  chosen: Mask,
  edit hidden: [Hidden; lanes],
) -> Mask {
  require weights.size == weight_count

  var four: [Lane; 4] = [0; 4], left = u64(chosen)
  for point in 0..4 {
    four[point] = masks.first_set_bit(left | (1 << (lanes - 1)))
    left = masks.clear_first_set_bit(left)
  }

  set_hidden(weights, four, (lane, i) => rows[i][lane], edit hidden)
  u16(left)
}

// Sets four lanes' hidden units. `feature` takes a lane and the number of a feature.
inline fn set_hidden(
  weights: [F32],
  four: [Lane; 4],
  feature: fn(Lane, Int) -> F32,
  edit hidden: [Hidden; lanes],
) {
  require weights.size == weight_count

  // Each unit sums its even features and its odd ones apart. A point's units are two rows.
  // Taking one kind after the other needs half as many registers.
  var evens = [[F32(0); lanes]; 8], odds = [[F32(0); lanes]; 8]
  for row in 0..8 {
    evens[row] = bundle.load(weights, hidden_biases_at + row % 2 * lanes)
  }

  for i in 0..feature_count by 2 {
    add_feature(weights, i, point => feature(four[point], i), edit evens)
  }

  for i in 1..feature_count by 2 {
    add_feature(weights, i, point => feature(four[point], i), edit odds)
  }

  for row in 0..8 {
    units = bundle.row(k => at_least(evens[row][k] + odds[row][k], 0))
    bundle.store(edit hidden[four[row / 2]], row % 2 * lanes, units)
  }
}

inline fn add_feature(weights: [F32], i: Int, amount_of: fn(Int) -> F32, edit sums: [Row; 8]) {
  for row in 0..8 {
    (factors, amount) =
      (bundle.load(weights, i * hidden_count + row % 2 * lanes), amount_of(row / 2))
    for k in 0..lanes { sums[row][k] = factors[k].mul_add(amount, sums[row][k]) }
  }
}

// Each point has eight partial sums, which are then added in pairs.
inline fn outputs_of(weights: [F32], hidden: [Hidden; lanes]) -> Row {
  require weights.size == weight_count

  var eights = [[F32(0); lanes]; 8]
  for group in 0..hidden_count / 8 {
    factors = bundle.row(k => weights[output_weights_at + 8 * group + k % 8])
    for pair in 0..8 {
      var units = [F32(0); lanes]
      for k in 0..8 { units[k] = hidden[2 * pair][8 * group + k] }
      for k in 0..8 { units[8 + k] = hidden[2 * pair + 1][8 * group + k] }
      for k in 0..lanes {
        eights[pair][k] = factors[k].mul_add(units[k], eights[pair][k])
      }
    }
  }

  var fours = [[F32(0); lanes]; 4]
  for k in 0..4 { fours[k] = fold(eights[2 * k], eights[2 * k + 1], 4) }
  totals = fold(fold(fours[0], fours[1], 2), fold(fours[2], fours[3], 2), 1)
  bundle.row(lane => totals[lane] + weights[output_bias_at])
}

// Halves two rows of runs, by adding the second `half` of each run to its first.
inline fn fold(first: Row, second: Row, half: Int) -> Row {
  both = bundle.join(first, second)
  lower = bundle.row(k => both[k / half * half + k])
  upper = bundle.row(k => both[k / half * half + k + half])
  bundle.row(k => lower[k] + upper[k])
}

// How far an output is from its target. Outputs are cut off at 0 and 1 when they become densities,
// so one that goes past a clear or a full target is exactly right. The loss is the sum of its
// squares.
pub inline fn miss(output: F32, target: F32) -> F32 {
  is_past = ((target <= 0) & (output <= target)) | ((target >= 1) & (output >= target))
  if is_past { 0 } else { output - target }
}

// The hidden weights, with a row for each unit.
pub type Transposed = [Features; hidden_count]

pub fn transpose(weights: [F32], edit rows: Transposed) {
  require weights.size == weight_count

  for unit, edit row in rows {
    for i in 0..feature_count { row[i] = weights[i * hidden_count + unit] }
  }
}

// Backpropagation. With hidden = max(0, features · W + b) and output = hidden · v + c:
//
//   d output   = 2 miss            d c = d output       d v = d output * hidden
//   d sum      = d output * v where hidden > 0, and otherwise 0
//   d b        = d sum             d W = features ⊗ d sum
//   d features = W · d sum
//
// The last two are fastest for many points together, so points wait for them in a Backlog.
pub type Backlog {
  pub readonly size: Size = 0,
  features: [Features; backlog_room] = [[0; feature_count]; backlog_room],
  d_sums: [Hidden; backlog_room] = [[0; hidden_count]; backlog_room],
}

const backlog_room = 3 * lanes

pub inline fn Backlog.new() -> Backlog { Backlog {} }

pub inline fn Backlog.has_room_for_bundle(self) -> Bool { @size <= backlog_room - lanes }

// Takes in the lanes of a bundle that have any loss, and adds their d b, d v and d c.
pub inline fn Backlog.add(
  edit self,
  weights: [F32],
  inputs: Inputs,
  hidden: [Hidden; lanes],
  d_outputs: Row,
  missed: Mask,
  edit d_weights: [F32],
) {
  require weights.size == weight_count, d_weights.size == weight_count

  output_weights = hidden_row(weights, output_weights_at)
  var d_biases = hidden_row(d_weights, hidden_biases_at)
  var d_output_weights = hidden_row(d_weights, output_weights_at)
  var d_output_bias = d_weights[output_bias_at], left = u64(missed), size = @size
  while left != 0 {
    lane = masks.first_set_bit(left)
    left = masks.clear_first_set_bit(left)
    (d_output, units) = (d_outputs[lane], copy hidden[lane])
    var d_sum = [F32(0); hidden_count]
    for unit in 0..hidden_count {
      d_hidden = d_output * output_weights[unit]
      d_sum[unit] = if units[unit] > 0 { d_hidden } else { 0 }
      d_biases[unit] += d_sum[unit]
      d_output_weights[unit] += d_output * units[unit]
    }

    d_output_bias += d_output
    var features = [F32(0); feature_count]
    for level in 0..grid.level_count {
      for k in 0..4 { features[4 * level + k] = inputs[level][4 * lane + k] }
    }

    (@features[size], @d_sums[size]) = (features, d_sum)
    size += 1
  }

  @size = size
  for unit in 0..hidden_count { d_weights[hidden_biases_at + unit] = d_biases[unit] }
  for unit in 0..hidden_count { d_weights[output_weights_at + unit] = d_output_weights[unit] }
  d_weights[output_bias_at] = d_output_bias
}

inline fn hidden_row(weights: [F32], at: Size) -> Hidden {
  part = weights[at..at + hidden_count]
  var row = [F32(0); hidden_count]
  for unit in 0..hidden_count { row[unit] = part[unit] }
  row
}

// Adds the waiting points' d W, and lets them go. Their d features go in each level's list from
// `start` on, and up to three more items there are overwritten.
pub simd fn Backlog.settle<n>(
  edit self,
  transposed: Transposed,
  edit d_weights: [F32],
  edit d_features: [[Slot; n]; grid.level_count],
  start: Size,
) {
  require d_weights.size == weight_count

  // Each of these loops keeps as many sums as there are registers for.
  for first in 0..feature_count by 8 {
    var sums = [[F32(0); hidden_count]; 8]
    for i in 0..8 { sums[i] = hidden_row(d_weights, (first + i) * hidden_count) }
    for point in 0..@size {
      for i in 0..8 {
        feature = @features[point][first + i]
        for unit in 0..hidden_count {
          sums[i][unit] = @d_sums[point][unit].mul_add(feature, sums[i][unit])
        }
      }
    }

    for i in 0..8 {
      for unit in 0..hidden_count { d_weights[(first + i) * hidden_count + unit] = sums[i][unit] }
    }
  }

  for first in 0..@size by 4 {
    d_sums = @d_sums[first..first + 4]
    var sums = [[F32(0); feature_count]; 4]
    for unit in 0..hidden_count {
      for point in 0..4 {
        d_sum = d_sums[point][unit]
        for i in 0..feature_count {
          sums[point][i] = transposed[unit][i].mul_add(d_sum, sums[point][i])
        }
      }
    }

    for level in 0..grid.level_count {
      edit slots = d_features[level][start + first..start + first + 4]
      for point in 0..4 {
        for k in 0..4 { slots[point][k] = sums[point][4 * level + k] }
      }
    }
  }

  @size = 0
}
