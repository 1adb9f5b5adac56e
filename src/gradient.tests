import shading { vec3 }
import ./fixtures
import ./model { Model }
import ./plain { Plain }
import ./untuned

fn plain_loss(model: Plain, batch: [Sample]) -> F64 {
  var loss = 0.0
  for sample in batch {
    var output = model.output(sample.point)
    if sample.density == 0 { output = max(output + 0.1, 0) }
    if sample.density == 1 { output = min(output, 1) }
    loss += (output - F64(sample.density).sqrt()).powi(2)
  }

  loss
}

// A central difference. `nudge` adds an amount to one of the model's numbers.
fn slope(edit model: Plain, batch: [Sample], nudge: fn(edit Plain, F64)) -> F64 {
  step = 1e-6
  nudge(edit model, step)
  above = plain_loss(model, batch)
  nudge(edit model, -2 * step)
  below = plain_loss(model, batch)
  nudge(edit model, step)
  (above - below) / (2 * step)
}

fn agrees(derived: F32, measured: F64) -> Bool {
  (F64(derived) - measured).abs() <= 2e-5 + 1e-4 * measured.abs()
}

// The targets are clear, full and in between.
fn batch_at(points: [Vec3]) -> List<Sample> {
  targets: [F32; 4] = [0, 1, 0.3, 0.8]
  List.filled_by(points.size, at => Sample { point: points[at], density: targets[at % 4] })
}

data Gradient { tables: List<F32>, weights: List<F32> }

// Goes through the stages as training does.
fn gradient_by(edit shares: Shares, model: Model, samples: [Sample]) -> Gradient {
  columns = Columns.of(samples)
  batch = columns.batch(0, samples.size)
  var features = List.filled(grid.level_count, room_for_features(batch.size))
  for level, edit found in features {
    encode(level, model.tables.chunk(level, grid.table_size), batch, edit found)
  }

  shares.measure(model.weights, List.filled_by(features.size, level => features[level][..]), batch)
  var tables = List.filled(grid.tables_size, F32(0))
  for level in 0..grid.level_count {
    shares.add_to_table(level, edit tables.chunk(level, grid.table_size))
  }

  var weights = List.filled(network.weight_count, F32(0))
  shares.add_to_weights(0, edit weights)
  Gradient { tables, weights }
}

fn gradient_of(model: Model, batch: [Sample]) -> Gradient {
  var shares = Shares.new(batch.size)
  gradient_by(edit shares, model, batch)
}

test "the derivative by every network weight agrees with finite differences" {
  seed = each(1, 2)
  model = fixtures.random_model(seed)
  batch = batch_at(fixtures.random_points(seed, 11))
  gradient = gradient_of(model, batch)
  var slow = plain.of(model)
  for at, derived in gradient.weights {
    expect agrees(derived, slope(edit slow, batch, (edit it, by) => { it.weights[at] += by }))
  }

  expect gradient.weights.count(derived => derived.abs() > 0.01) > 900
}

test "the derivative by every table entry agrees with finite differences" {
  seed = each(1, 2)
  model = fixtures.random_model(seed)
  batch = batch_at([vec3(0, 0, 0), vec3(1, 1, 1)] + fixtures.random_points(seed, 9))
  gradient = gradient_of(model, batch)
  var slow = plain.of(model)
  reached = Set.of(batch.flat_map(sample => plain.corners(sample.point).map(corner => corner.1)))
  for at, derived in gradient.tables {
    if reached.has(at - at % 4) {
      expect agrees(derived, slope(edit slow, batch, (edit it, by) => { it.tables[at] += by }))
    } else {
      expect derived == 0
    }
  }

  expect gradient.tables.count(derived => derived.abs() > 0.01) > 500
}

test "where distant corners collide, the derivative has both of their shares" {
  model = fixtures.random_model(3)
  batch = fixtures.random_points(3, 40).map(point => Sample { point, density: 0.5 })
  gradient = gradient_of(model, batch)
  var slow = plain.of(model), visits = Map<Int, Int>()
  for sample in batch {
    for (level, start, _) in plain.corners(sample.point) {
      if level >= 5 { visits.increment(start) }
    }
  }

  collisions = visits.keys().filter(start => (visits.get(start) else 0) > 1)
  expect collisions.size >= 5
  for at in collisions {
    measured = slope(edit slow, batch, (edit it, by) => { it.tables[at] += by })
    expect agrees(gradient.tables[at], measured)
  }
}

test "a batch of several groups agrees too, and nothing is left from the batch before" {
  model = fixtures.random_model(4)
  batch = batch_at(fixtures.random_points(4, 2 * group_size + 13))
  var shares = Shares.new(4 * group_size)
  _ = gradient_by(edit shares, model, batch_at(fixtures.random_points(5, 4 * group_size)))
  gradient = gradient_by(edit shares, model, batch)
  expect gradient == gradient_of(model, batch)

  var slow = plain.of(model)
  for at in [0, 517, 1023, 1024, 1060, 1088] {
    measured = slope(edit slow, batch, (edit it, by) => { it.weights[at] += by })
    expect agrees(gradient.weights[at], measured)
  }

  for sample in [batch[2], batch[group_size + 2], batch[batch.size - 2]] {
    for (_, at, _) in plain.corners(sample.point).chunks(8).map(level => level[0]) {
      measured = slope(edit slow, batch, (edit it, by) => { it.tables[at] += by })
      expect agrees(gradient.tables[at], measured)
    }
  }
}

test "the gradient is exactly the untuned version's" (seed: u8, count: u16) {
  model = fixtures.random_model(seed)
  batch = batch_at(fixtures.random_points(seed, 1 + count % 700))
  (tables, weights) = untuned.gradient(model, batch)
  expect gradient_of(model, batch) == Gradient { tables, weights }
}
