// Fits a model to samples by gradient descent, with the Adam optimiser.
import math { pi }
import parallel
import random
import ./bounds { Bounds }
import ./gradient { Batch, Columns, Shares }
import ./grid { Level, LevelFeatures }
import ./model { Model }
import ./network

const max_batch_size = 8192

// A few samples are still split into this many batches, since the number of steps matters most.
const min_batch_count = 32

const table_rate = 0.02
const network_rate = 0.01

// How much of Adam's two running means is kept at each step.
const mean_decay = 0.9
const square_decay = 0.99

// The running means of some numbers' derivatives, and of their squares.
type Moments { means: List<F32>, squares: List<F32> }

fn Moments.zero(size: Size) -> Moments {
  Moments { means: List.filled(size, F32(0)), squares: List.filled(size, F32(0)) }
}

// Some of a model's numbers, and what Adam knows of them.
type Learned { values: List<F32>, derivatives: List<F32>, moments: Moments }
  claim @derivatives.size == @values.size
  claim @moments.means.size == @values.size and @moments.squares.size == @values.size

fn Learned.of(values: [F32]) -> Learned {
  Learned {
    values,
    derivatives: List.filled(values.size, F32(0)),
    moments: Moments.zero(values.size),
  }
}

fn Learned.descend(edit self, rate: F64) {
  descend(edit @values, edit @derivatives, edit @moments, F32(rate))
}

// One core's job: a level's table, its features for the batch, and a run of the network's weights.
type Learner { level: Level, table: Learned, features: List<LevelFeatures>, weights: Learned }
  claim @table.values.size == grid.table_size
  // The levels' runs lie end to end, and the last one ends with the network.
  claim @level * weights_per_level + @weights.values.size
    == if @level == grid.level_count - 1 {
      network.weight_count
    } else {
      (@level + 1) * weights_per_level
    }

const weights_per_level = network.weight_count.ceil_div(grid.level_count)

// A parallel loop only gives each core the same items every time if it has many of them. So the
// learners sit this far apart in a longer list, which keeps each table in one core's cache.
const seats_per_level = 8

// Samples are loaded this many batches at a time.
const batches_per_window = min_batch_count

// Goes through `count` samples `passes` times. They're already in a random order. `load` has to
// replace a window's samples with up to a number of them, from a position on. Tests lower
// `batch_limit`, to get several windows from a few samples.
pub fn fit(
  bounds: Bounds,
  count: Size,
  passes: Size,
  seed: u32,
  batch_limit: Size = max_batch_size,
  load: fn(Size, Size, edit Columns),
) -> Model {
  require count > 0, batch_limit > 0

  claim identical(result.bounds, bounds)

  batch_size = min(count.ceil_div(min_batch_count), batch_limit)
  window_size = batches_per_window * batch_limit
  batch_count = count.ceil_div(batch_size)
  step_count = passes * batch_count
  var window = Columns.of([])
  load(0, window_size, edit window)
  spec var first_loaded = 0
  var seats = seat_learners(bounds, seed, window.batch(0, batch_size))
  var shares = Shares.new(batch_size)
  for step in 0..step_count {
    invariant is_seated(seats)

    // The window always holds the step's own batch, so each pass takes each batch once.
    invariant if step < step_count {
      first_loaded + step % batch_count % batches_per_window == step % batch_count
    }

    features = List.filled_by(grid.level_count, level => learner_at(seats, level).features[..])
    weights = joined(seats, learner => learner.weights.values[..])
    shares.measure(
      weights,
      features,
      window.batch(step % batch_count % batches_per_window, batch_size),
    )

    upcoming = (step + 1) % batch_count
    if upcoming % batches_per_window == 0 and count > window_size and step + 1 < step_count {
      load(upcoming * batch_size, window_size, edit window)
      spec first_loaded = upcoming
    }

    next = window.batch(upcoming % batches_per_window, batch_size)
    pace = pace_at(step, step_count)
    seats.parallel_each((_, edit seat) => {
      if edit seat is some(learner) { learner.learn(shares, pace, next) }
    })
  }

  tables = joined(seats, learner => learner.table.values[..])
  weights = joined(seats, learner => learner.weights.values[..])

  // This holds without the model's own check of its sizes.
  prove tables.size == grid.tables_size and weights.size == network.weight_count
  Model { bounds, tables, weights }
}

// Each level's seat has that level's learner.
spec fn is_seated(seats: [Learner?]) -> Bool {
  seats.size == grid.level_count * seats_per_level and every level in 0..grid.level_count {
    seats[level * seats_per_level] is some(learner) and learner.level == level
  }
}

fn seat_learners(bounds: Bounds, seed: u32, first: Batch) -> List<Learner?> {
  claim is_seated(result)

  var rng = random.new(seed)
  model = Model.untrained(bounds, edit rng)
  parallel.filled_by(grid.level_count * seats_per_level, seat => {
    if seat % seats_per_level != 0 { return none }
    level = seat / seats_per_level
    table = Learned.of(model.tables.chunk(level, grid.table_size))
    var features = gradient.room_for_features(first.size)
    gradient.encode(level, table.values, first, edit features)
    weights = Learned.of(model.weights.chunk_up_to(level, weights_per_level))
    some(Learner { level, table, features, weights })
  })
}

fn learner_at(seats: [Learner?], level: Int) -> read Learner {
  seats[level * seats_per_level] else panic("each level has a learner")
}

fn joined(seats: [Learner?], part: fn(Learner) -> [F32]) -> List<F32> {
  var whole = List<F32>()
  for level in 0..grid.level_count { whole.extend(part(learner_at(seats, level))) }
  whole
}

// Takes a step down a batch's gradient, and then encodes the next batch.
fn Learner.learn(edit self, shares: Shares, pace: F64, next: Batch) {
  claim @level == old @level

  shares.add_to_weights(@level * weights_per_level, edit @weights.derivatives)
  @weights.descend(network_rate * pace)
  shares.add_to_table(@level, edit @table.derivatives)
  @table.descend(table_rate * pace)
  gradient.encode(@level, @table.values, next, edit @features)
}

// The share of the full learning rate for a step. It eases off towards the end, which lets
// colliding corners settle on a compromise. It also makes up for Adam's means starting at zero.
fn pace_at(step: Int, step_count: Int) -> F64 {
  easing = (1 + (pi * F64(step) / F64(step_count)).cos()) / 2
  easing * (1 - square_decay.powi(step + 1)).sqrt() / (1 - mean_decay.powi(step + 1))
}

// One step of Adam. It leaves the derivatives at 0, ready for the next batch.
simd fn descend(edit values: [F32], edit derivatives: [F32], edit moments: Moments, rate: F32) {
  // `require` takes the guards out of the loop, and `proved require` has every caller prove it.
  require derivatives.size == values.size
  require moments.means.size == values.size, moments.squares.size == values.size
  proved require derivatives.size == values.size
  proved require moments.means.size == values.size, moments.squares.size == values.size

  for at in 0..values.size {
    derivative = replace(edit derivatives[at], 0)

    // The tiny terms keep the means of an idle slot from becoming subnormal, which is very slow.
    mean = F32(mean_decay) * moments.means[at] + F32(1 - mean_decay) * derivative + 1e-25
    square = F32(square_decay) * moments.squares[at]
      + F32(1 - square_decay) * derivative * derivative
      + 1e-16
    moments.means[at] = mean
    moments.squares[at] = square
    values[at] -= rate * mean / square.sqrt()
  }
}
