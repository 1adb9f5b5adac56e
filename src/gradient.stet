// The gradient of a batch's loss, by every number in a model.
//
// It takes three stages: `encode` for each level, `Shares.measure` for each group of samples, and
// `Shares.add_to_table` for each level again. So only one core needs a level's table at a time.
//
// The work is divided in the same way on any number of threads, and sums are taken in a fixed
// order, so the result doesn't depend on the threads.
import shading { Vec3, vec3 }
import ./bundle { Points, lanes }
import ./grid { Level, LevelFeatures, Slot }
import ./model { target_for }
import ./network { Backlog }

const group_size = 256
const group_room = group_size + lanes

// A point in local coordinates, and the true density there.
pub data Sample { point: Vec3, density: F32 }

// `size` samples. The lists go on to the end of their last bundle, or further.
pub data Batch { size: Size, points: Points, densities: [F32] }

// Samples, an axis at a time, with a bundle to spare at the end.
pub data Columns { size: Size, x: List<F32>, y: List<F32>, z: List<F32>, densities: List<F32> }

pub fn Columns.of(samples: [Sample]) -> Columns {
  Columns {
    size: samples.size,
    x: column(samples, sample => sample.point.x),
    y: column(samples, sample => sample.point.y),
    z: column(samples, sample => sample.point.z),
    densities: column(samples, sample => sample.density),
  }
}

fn column(samples: [Sample], number: fn(Sample) -> F32) -> List<F32> {
  List.filled_by(samples.size + lanes, at => if at < samples.size {
    number(samples[at])
  } else {
    0
  })
}

// Makes room for some samples to be written.
pub fn Columns.resize(edit self, size: Size, room: Size) {
  @size = size
  @x.grow_to(room + lanes, 0)
  @y.grow_to(room + lanes, 0)
  @z.grow_to(room + lanes, 0)
  @densities.grow_to(room + lanes, 0)
}

pub fn Columns.samples(self) -> List<Sample> {
  List.filled_by(@size, at => Sample {
    point: vec3(@x[at], @y[at], @z[at]),
    density: @densities[at],
  })
}

// The last batch may be short.
pub fn Columns.batch(self, index: Size, batch_size: Size) -> Batch {
  start = index * batch_size
  Batch {
    size: min(@size - start, batch_size),
    points: Points { x: @x[start..], y: @y[start..], z: @z[start..] },
    densities: @densities[start..],
  }
}

pub fn room_for_features(batch_size: Size) -> List<LevelFeatures> {
  List.filled(batch_size.ceil_div(lanes), [F32(0); 4 * lanes])
}

// Finds a batch's features at one level.
pub simd fn encode(level: Level, table: [F32], batch: Batch, edit features: [LevelFeatures]) {
  require table.size == grid.table_size

  for at in 0..batch.size by lanes {
    grid.encode_level(level, table, batch.points.bundle(at), edit features[at / lanes])
  }
}

// What one group of samples adds. Only the points that the model missed are kept.
type Share {
  missed: Size = 0,
  x: [F32; group_room] = [0; group_room],
  y: [F32; group_room] = [0; group_room],
  z: [F32; group_room] = [0; group_room],
  d_features: [[Slot; group_room]; grid.level_count] = [[[0; 4]; group_room]; grid.level_count],
  d_weights: [F32; network.weight_count] = [0; network.weight_count],
}

pub type Shares { groups: List<Share>, used: Size, transposed: Box<network.Transposed> }

pub fn Shares.new(batch_size: Size) -> Shares {
  Shares {
    groups: List.filled(batch_size.ceil_div(group_size), Share {}),
    used: 0,
    transposed: Box.of([[0; grid.feature_count]; network.hidden_count]),
  }
}

// Replaces the shares with a batch's. `features` has what `encode` found at each level.
pub fn Shares.measure(edit self, weights: [F32], features: [[LevelFeatures]], batch: Batch) {
  proved require weights.size == network.weight_count, features.size == grid.level_count

  @used = batch.size.ceil_div(group_size)
  network.transpose(weights, edit @transposed.value)
  transposed = @transposed.value
  @groups[..@used].parallel_each((group, edit share) => {
    share.measure(weights, transposed, features, batch, group * group_size)
  })
}

simd fn Share.measure(
  edit self,
  weights: [F32],
  transposed: network.Transposed,
  features: [[LevelFeatures]],
  batch: Batch,
  start: Size,
) {
  require weights.size == network.weight_count, features.size == grid.level_count

  @missed = 0
  @d_weights.fill(0)
  var inputs = [[F32(0); 4 * lanes]; grid.level_count]
  var hidden = [[F32(0); network.hidden_count]; lanes], backlog = Backlog.new()
  end = min(start + group_size, batch.size)
  for at in start..end by lanes {
    // Other cores wrote these, so they take a while to arrive.
    for level in 0..grid.level_count {
      inputs[level] = features[level][at / lanes]
      features[level].prefetch(at / lanes + 1)
    }

    batch.densities.prefetch(at + 2 * lanes)
    outputs = network.forward(weights, inputs, edit hidden)
    densities = bundle.load(batch.densities, at)
    d_outputs = bundle.row(k => 2 * network.miss(outputs[k], target_for(densities[k])))
    missed = bundle.mask(k => d_outputs[k] != 0) & bundle.first_lanes(end - at)
    backlog.add(weights, inputs, hidden, d_outputs, missed, edit @d_weights)

    points = batch.points.bundle(at)
    bundle.store(edit @x, @missed, bundle.pack(points.x, missed))
    bundle.store(edit @y, @missed, bundle.pack(points.y, missed))
    bundle.store(edit @z, @missed, bundle.pack(points.z, missed))
    @missed += missed.count_ones()
    if at + lanes >= end or not backlog.has_room_for_bundle() {
      backlog.settle(transposed, edit @d_weights, edit @d_features, @missed - backlog.size)
    }
  }
}

// Adds the derivative by each entry of a level's table.
pub simd fn Shares.add_to_table(self, level: Level, edit d_table: [F32]) {
  // `require` takes the guards out of the loop, and `proved require` has every caller prove it.
  require d_table.size == grid.table_size
  proved require d_table.size == grid.table_size

  groups = @groups[..@used]
  for group, share in groups {
    points = Points { x: share.x, y: share.y, z: share.z }
    next = groups[min(group + 1, groups.size - 1)]
    for at in 0..share.missed by lanes {
      next.prefetch(level, at)
      d_features = share.d_features[level][at..min(at + lanes, share.missed)]
      grid.scatter(level, points.bundle(at), d_features, edit d_table)
    }
  }
}

inline fn Share.prefetch(self, level: Level, at: Size) {
  @x.prefetch(at)
  @y.prefetch(at)
  @z.prefetch(at)
  for quarter in 0..4 { @d_features[level].prefetch(at + 4 * quarter) }
}

// Adds the derivatives by a run of the network's weights, which starts at `start`.
pub simd fn Shares.add_to_weights(self, start: Size, edit totals: [F32]) {
  proved require start + totals.size <= network.weight_count

  for share in @groups[..@used] {
    amounts = share.d_weights[start..start + totals.size]
    for at in 0..totals.size { totals[at] += amounts[at] }
  }
}
