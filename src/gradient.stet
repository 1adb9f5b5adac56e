// The gradient of a batch's loss, by every number in a model.
//
// The work is divided in the same way on any number of threads, and sums are taken in a fixed
// order, so the result doesn't depend on the threads.
import parallel
import shading { Vec3 }
import ./grid { Features }
import ./model { Model, target_for }
import ./network

const group_size = 256

// A point in local coordinates, and the true density there.
pub data Sample { point: Vec3, density: F32 }

pub data Gradient { tables: List<F32>, weights: List<F32> }
  where tables.size == grid.tables_size and weights.size == network.weight_count

// What one group of samples adds. `points` has only those that the model missed.
type Share { weights: List<F32>, points: List<Vec3>, features: List<Features> }

pub fn Gradient.zero() -> Gradient {
  Gradient {
    tables: List.filled(grid.tables_size, F32(0)),
    weights: List.filled(network.weight_count, F32(0)),
  }
}

// Replaces the gradient with this batch's, reusing its memory.
pub fn Gradient.measure(edit self, model: Model, batch: [Sample]) {
  shares = parallel.map(batch.chunks(group_size).list(), group => share_of(model, group))

  // Each table is written by one thread, which needs no atomics and keeps it in that core's cache.
  @tables.parallel_chunks(grid.table_size, (start, edit table) => {
    table.fill(0)
    for share in shares {
      grid.scatter(start / grid.table_size, share.points, share.features, edit table)
    }
  })

  @weights.fill(0)
  for share in shares { add_to(edit @weights, share.weights) }
}

fn share_of(model: Model, group: [Sample]) -> Share {
  inputs = grid.encode(model.tables, group.map(sample => sample.point))
  network.Backward { weights, missed, features } =
    network.backward(model.weights, inputs, group.map(sample => target_for(sample.density)))
  Share { weights, points: missed.map(at => group[at].point), features }
}

fn add_to(edit totals: [F32], amounts: [F32]) {
  require amounts.size == totals.size

  for at in 0..totals.size { totals[at] += amounts[at] }
}
