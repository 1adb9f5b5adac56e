// The model as it was before it was tuned, a point at a time. Unlike plain.tests, this rounds
// exactly as the real one has to, so tests compare the two bit for bit.
import shading { Vec3 }
import ./gradient { Sample }
import ./model { Model }

// A cell's corners, as where their features start and their shares of the blend.
pub fn corners(level: Int, point: Vec3) -> List<(Int, F32)> {
  resolutions: [F32; 8] = [11, 17, 27, 41, 64, 97, 149, 229]
  position = point * resolutions[level]
  cell = position.map(F32.floor)
  inside = position - cell
  List.filled_by(8, corner => {
    (i, j, k) = (corner & 1, (corner >> 1) & 1, corner >> 2)
    hash =
      (Int(cell.x) + i) ^ ((Int(cell.y) + j) * 2_654_435_761) ^ ((Int(cell.z) + k) * 805_459_861)
    share = nearness(inside.x, i) * nearness(inside.y, j) * nearness(inside.z, k)
    ((level * 8192 + (hash & 8191)) * 4, share)
  })
}

fn nearness(inside: F32, end: Int) -> F32 {
  if end == 1 { inside } else { 1 - inside }
}

pub fn features(model: Model, point: Vec3) -> [F32; 32] {
  var blended = [F32(0); 32]
  for level in 0..8 {
    for (start, share) in corners(level, point) {
      for k in 0..4 {
        blended[4 * level + k] = model.tables[start + k].mul_add(share, blended[4 * level + k])
      }
    }
  }

  blended
}

pub fn hidden_layer(model: Model, inputs: [F32; 32]) -> [F32; 32] {
  var hidden = [F32(0); 32]
  for unit in 0..32 {
    var sums = [model.weights[1024 + unit], 0]
    for i in 0..32 {
      sums[i % 2] = model.weights[32 * i + unit].mul_add(inputs[i], sums[i % 2])
    }

    hidden[unit] = if sums[0] + sums[1] > 0 { sums[0] + sums[1] } else { 0 }
  }

  hidden
}

pub fn output(model: Model, hidden: [F32; 32]) -> F32 {
  var sums = [F32(0); 8]
  for unit in 0..32 {
    sums[unit % 8] = model.weights[1056 + unit].mul_add(hidden[unit], sums[unit % 8])
  }

  for k in 0..4 { sums[k] += sums[k + 4] }
  (sums[0] + sums[2]) + (sums[1] + sums[3]) + model.weights[1088]
}

pub fn density(model: Model, point: Vec3) -> F32 {
  root = output(model, hidden_layer(model, features(model, point)))
  if root >= 1 { 1 } else if root > 0 { root * root } else { 0 }
}

// Returns the derivatives by the tables and by the weights.
pub fn gradient(model: Model, batch: [Sample]) -> (List<F32>, List<F32>) {
  var d_tables = List.filled(model.tables.size, F32(0)), totals = List.filled(1089, F32(0))
  for group in batch.chunks(256) {
    var d_weights = List.filled(1089, F32(0))
    for sample in group { add_sample(model, sample, edit d_tables, edit d_weights) }
    for at, amount in d_weights { totals[at] += amount }
  }

  (d_tables, totals)
}

fn add_sample(model: Model, sample: Sample, edit d_tables: [F32], edit d_weights: [F32]) {
  inputs = features(model, sample.point)
  hidden = hidden_layer(model, inputs)
  found = output(model, hidden)
  target = if sample.density == 0 { F32(-0.1) } else { sample.density.sqrt() }
  if (target <= 0 and found <= target) or (target >= 1 and found >= target) { return }

  d_output = 2 * (found - target)
  d_weights[1088] += d_output
  var d_inputs = [F32(0); 32]
  for unit in 0..32 {
    d_sum = if hidden[unit] > 0 { d_output * model.weights[1056 + unit] } else { 0 }
    d_weights[1024 + unit] += d_sum
    d_weights[1056 + unit] += d_output * hidden[unit]
    for i in 0..32 {
      d_weights[32 * i + unit] = d_sum.mul_add(inputs[i], d_weights[32 * i + unit])
      d_inputs[i] = model.weights[32 * i + unit].mul_add(d_sum, d_inputs[i])
    }
  }

  for level in 0..8 {
    for (start, share) in corners(level, sample.point) {
      for k in 0..4 {
        d_tables[start + k] = d_inputs[4 * level + k].mul_add(share, d_tables[start + k])
      }
    }
  }
}
