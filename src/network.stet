// The tiny neural network that turns a point's features into a density. It has one hidden layer of
// rectified linear units, and one linear output.
import ./grid { Features, feature_count }

pub const hidden_count = 32

// The weights are one flat list. It begins with a row of hidden weights for each feature.
pub const hidden_biases_at = feature_count * hidden_count
pub const output_weights_at = hidden_biases_at + hidden_count
pub const output_bias_at = output_weights_at + hidden_count
pub const weight_count = output_bias_at + 1

type Hidden = [F32; hidden_count]

pub simd fn outputs(weights: [F32], inputs: [Features]) -> List<F32> {
  require weights.size == weight_count

  var outputs = List.filled(inputs.size, F32(0))
  for at, features in inputs {
    outputs[at] = output(weights, hidden_layer(weights, features))
  }

  outputs
}

inline fn hidden_layer(weights: [F32], features: Features) -> Hidden {
  require weights.size == weight_count

  // With two sums, a multiply-add doesn't have to wait for the one before it.
  var even = [F32(0); hidden_count], odd = [F32(0); hidden_count]
  for unit in 0..hidden_count { even[unit] = weights[hidden_biases_at + unit] }
  for pair in 0..feature_count / 2 {
    (first, second, row) = (features[2 * pair], features[2 * pair + 1], 2 * pair * hidden_count)
    for unit in 0..hidden_count {
      even[unit] = weights[row + unit].mul_add(first, even[unit])
      odd[unit] = weights[row + hidden_count + unit].mul_add(second, odd[unit])
    }
  }

  for unit in 0..hidden_count {
    sum = even[unit] + odd[unit]
    even[unit] = if sum > 0 { sum } else { 0 }
  }

  even
}

inline fn output(weights: [F32], hidden: Hidden) -> F32 {
  require weights.size == weight_count

  var sums = [F32(0); 8]
  for group in 0..hidden_count / 8 {
    for k in 0..8 {
      sums[k] = weights[output_weights_at + group * 8 + k].mul_add(hidden[group * 8 + k], sums[k])
    }
  }

  for k in 0..4 { sums[k] += sums[k + 4] }
  (sums[0] + sums[2]) + (sums[1] + sums[3]) + weights[output_bias_at]
}
