// The tiny neural network that turns a point's features into a density. It has one hidden layer of
// rectified linear units, and one linear output.
import cpu/simd512
import ./bundle { Row, lanes }
import ./grid { Features, LevelFeatures, feature_count }

pub const hidden_count = 32

// The weights are one flat list. It begins with a row of hidden weights for each feature.
pub const hidden_biases_at = feature_count * hidden_count
pub const output_weights_at = hidden_biases_at + hidden_count
pub const output_bias_at = output_weights_at + hidden_count
pub const weight_count = output_bias_at + 1

pub type Hidden = [F32; hidden_count]

// A bundle's features, level by level.
pub type Inputs = [LevelFeatures; grid.level_count]

// Returns a bundle's outputs, and sets each point's hidden units.
pub simd fn forward(weights: [F32], inputs: Inputs, edit hidden: [Hidden; lanes]) -> Row {
  require weights.size == weight_count

  simd512.enable()

  // Each unit sums its even features and its odd ones apart.
  var start = [[F32(0); hidden_count]; 2]
  for unit in 0..hidden_count { start[0][unit] = weights[hidden_biases_at + unit] }
  for first in 0..lanes by 4 {
    var sums = [start; 4]
    for level in 0..grid.level_count {
      for k in 0..4 {
        row = (4 * level + k) * hidden_count
        for point in 0..4 {
          feature = inputs[level][4 * (first + point) + k]
          for unit in 0..hidden_count {
            sums[point][k % 2][unit] =
              weights[row + unit].mul_add(feature, sums[point][k % 2][unit])
          }
        }
      }
    }

    for point in 0..4 {
      for unit in 0..hidden_count {
        sum = sums[point][0][unit] + sums[point][1][unit]
        hidden[first + point][unit] = if sum > 0 { sum } else { 0 }
      }
    }
  }

  outputs_of(weights, hidden)
}

// Each point has eight partial sums, which are then added in pairs.
inline fn outputs_of(weights: [F32], hidden: [Hidden; lanes]) -> Row {
  require weights.size == weight_count

  var eights = [[F32(0); lanes]; 8]
  for group in 0..hidden_count / 8 {
    factors = bundle.row(k => weights[output_weights_at + 8 * group + k % 8])
    for pair in 0..8 {
      var units = [F32(0); lanes]
      for k in 0..8 { units[k] = hidden[2 * pair][8 * group + k] }
      for k in 0..8 { units[8 + k] = hidden[2 * pair + 1][8 * group + k] }
      for k in 0..lanes {
        eights[pair][k] = factors[k].mul_add(units[k], eights[pair][k])
      }
    }
  }

  var fours = [[F32(0); lanes]; 4]
  for k in 0..4 { fours[k] = fold(eights[2 * k], eights[2 * k + 1], 4) }
  totals = fold(fold(fours[0], fours[1], 2), fold(fours[2], fours[3], 2), 1)
  bundle.row(lane => totals[lane] + weights[output_bias_at])
}

// Halves two rows of runs, by adding the second `half` of each run to its first.
inline fn fold(first: Row, second: Row, half: Int) -> Row {
  var both = [F32(0); 2 * lanes]
  for k in 0..lanes { both[k] = first[k] }
  for k in 0..lanes { both[lanes + k] = second[k] }
  lower = bundle.row(k => both[k / half * half + k])
  upper = bundle.row(k => both[k / half * half + k + half])
  bundle.row(k => lower[k] + upper[k])
}

inline fn hidden_layer(weights: [F32], features: Features) -> Hidden {
  require weights.size == weight_count

  // With two sums, a multiply-add doesn't have to wait for the one before it.
  var even = [F32(0); hidden_count], odd = [F32(0); hidden_count]
  for unit in 0..hidden_count { even[unit] = weights[hidden_biases_at + unit] }
  for pair in 0..feature_count / 2 {
    (first, second, row) = (features[2 * pair], features[2 * pair + 1], 2 * pair * hidden_count)
    for unit in 0..hidden_count {
      even[unit] = weights[row + unit].mul_add(first, even[unit])
      odd[unit] = weights[row + hidden_count + unit].mul_add(second, odd[unit])
    }
  }

  for unit in 0..hidden_count {
    sum = even[unit] + odd[unit]
    even[unit] = if sum > 0 { sum } else { 0 }
  }

  even
}

inline fn output(weights: [F32], hidden: Hidden) -> F32 {
  require weights.size == weight_count

  var sums = [F32(0); 8]
  for group in 0..hidden_count / 8 {
    for k in 0..8 {
      sums[k] = weights[output_weights_at + group * 8 + k].mul_add(hidden[group * 8 + k], sums[k])
    }
  }

  for k in 0..4 { sums[k] += sums[k + 4] }
  (sums[0] + sums[2]) + (sums[1] + sums[3]) + weights[output_bias_at]
}

// What a group of inputs says about how to lower their loss, which is the sum of `miss` squared.
pub data Backward {
  weights: List<F32>,        // the loss's derivative by each weight
  missed: List<Size>,        // the positions of the inputs that have any loss
  features: List<Features>,  // for each of those, the derivative by each of its features
}

// How far an output is from its target. Outputs are cut off at 0 and 1 when they become densities,
// so one that goes past a clear or a full target is exactly right.
fn miss(output: F32, target: F32) -> F32 {
  is_past = (target <= 0 and output <= target) or (target >= 1 and output >= target)
  if is_past { 0 } else { output - target }
}

// Backpropagation. With hidden = max(0, features · W + b) and output = hidden · v + c:
//
//   d output   = 2 miss            d c = d output       d v = d output * hidden
//   d sum      = d output * v where hidden > 0, and otherwise 0
//   d b        = d sum             d W = features ⊗ d sum
//   d features = W · d sum
pub simd fn backward(weights: [F32], inputs: [Features], targets: [F32]) -> Backward {
  require weights.size == weight_count, targets.size == inputs.size

  var d_weights = List.filled(weight_count, F32(0))
  var missed = List<Size>(), d_sums = List<Hidden>()
  for at, features in inputs {
    hidden = hidden_layer(weights, features)
    d_output = 2 * miss(output(weights, hidden), targets[at])
    if d_output == 0 { continue }

    var d_sum = [F32(0); hidden_count]
    for unit in 0..hidden_count {
      d_hidden = d_output * weights[output_weights_at + unit]
      d_sum[unit] = if hidden[unit] > 0 { d_hidden } else { 0 }
    }

    for unit in 0..hidden_count { d_weights[hidden_biases_at + unit] += d_sum[unit] }
    for unit in 0..hidden_count {
      d_weights[output_weights_at + unit] += d_output * hidden[unit]
    }

    d_weights[output_bias_at] += d_output
    missed.push(at)
    d_sums.push(d_sum)
  }

  set_hidden_weight_derivatives(inputs, missed, d_sums, edit d_weights)
  Backward { weights: d_weights, missed, features: feature_derivatives(weights, d_sums) }
}

// Sums two rows of the matrix at a time, which just fit in registers.
simd fn set_hidden_weight_derivatives(
  inputs: [Features],
  missed: [Size],
  d_sums: [Hidden],
  edit d_weights: [F32],
) {
  require d_weights.size == weight_count, d_sums.size == missed.size

  for pair in 0..feature_count / 2 {
    var even = [F32(0); hidden_count], odd = [F32(0); hidden_count]
    for k, at in missed {
      (first, second) = (inputs[at][2 * pair], inputs[at][2 * pair + 1])
      for unit in 0..hidden_count {
        even[unit] = d_sums[k][unit].mul_add(first, even[unit])
        odd[unit] = d_sums[k][unit].mul_add(second, odd[unit])
      }
    }

    row = 2 * pair * hidden_count
    for unit in 0..hidden_count { d_weights[row + unit] = even[unit] }
    for unit in 0..hidden_count { d_weights[row + hidden_count + unit] = odd[unit] }
  }
}

simd fn feature_derivatives(weights: [F32], d_sums: [Hidden]) -> List<Features> {
  require weights.size == weight_count

  var transposed = [[F32(0); feature_count]; hidden_count]
  for at in 0..hidden_biases_at {
    transposed[at % hidden_count][at / hidden_count] = weights[at]
  }

  var derivatives = List<Features>()
  derivatives.reserve(d_sums.size)
  for d_sum in d_sums {
    var d_features = [F32(0); feature_count]
    for unit in 0..hidden_count {
      for i in 0..feature_count {
        d_features[i] = transposed[unit][i].mul_add(d_sum[unit], d_features[i])
      }
    }

    derivatives.push(d_features)
  }

  derivatives
}
