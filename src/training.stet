// Fits a model to samples by gradient descent, with the Adam optimiser.
import math { pi }
import parallel
import random
import ./bounds { Bounds }
import ./gradient { Gradient, Sample }
import ./grid
import ./model { Model }
import ./network

const max_batch_size = 8192

// A few samples are still split into this many batches, since the number of steps matters most.
const min_batch_count = 32

const table_rate = 0.02
const network_rate = 0.01

// How much of Adam's two running means is kept at each step.
const mean_decay = 0.9
const square_decay = 0.99

// The running means of some numbers' derivatives, and of their squares.
type Moments { means: List<F32>, squares: List<F32> }

fn Moments.zero(size: Size) -> Moments {
  Moments { means: List.filled(size, F32(0)), squares: List.filled(size, F32(0)) }
}

// Goes through the samples `passes` times. They're already in a random order.
pub fn fit(bounds: Bounds, samples: [Sample], passes: Size, seed: u32) -> Model {
  require samples.size > 0

  var rng = random.new(seed)
  var model = Model.untrained(bounds, edit rng)
  var gradient = Gradient.zero()
  var table_moments = List.filled(grid.level_count, Moments.zero(grid.table_size))
  var network_moments = Moments.zero(network.weight_count)

  batches = samples.chunks(min(samples.size.ceil_div(min_batch_count), max_batch_size)).list()
  step_count = passes * batches.size
  for step in 0..step_count {
    gradient.measure(model, batches[step % batches.size])
    pace = pace_at(step, step_count)
    edit tables = model.tables[..]
    parallel.each_index(grid.level_count, level => {
      derivatives = gradient.tables.chunk(level, grid.table_size)
      descend(
        edit tables.chunk(level, grid.table_size),
        derivatives,
        edit table_moments[level],
        F32(table_rate * pace),
      )
    })

    descend(edit model.weights, gradient.weights, edit network_moments, F32(network_rate * pace))
  }

  model
}

// The share of the full learning rate for a step. It eases off towards the end, which lets
// colliding corners settle on a compromise. It also makes up for Adam's means starting at zero.
fn pace_at(step: Int, step_count: Int) -> F64 {
  easing = (1 + (pi * F64(step) / F64(step_count)).cos()) / 2
  easing * (1 - square_decay.powi(step + 1)).sqrt() / (1 - mean_decay.powi(step + 1))
}

// One step of Adam.
simd fn descend(edit values: [F32], derivatives: [F32], edit moments: Moments, rate: F32) {
  require derivatives.size == values.size
  require moments.means.size == values.size, moments.squares.size == values.size

  for at in 0..values.size {
    derivative = derivatives[at]

    // The tiny terms keep the means of an idle slot from becoming subnormal, which is very slow.
    mean = F32(mean_decay) * moments.means[at] + F32(1 - mean_decay) * derivative + 1e-25
    square = F32(square_decay) * moments.squares[at]
      + F32(1 - square_decay) * derivative * derivative
      + 1e-16
    moments.means[at] = mean
    moments.squares[at] = square
    values[at] -= rate * mean / square.sqrt()
  }
}
