// Measures how far a model's densities are from the true ones.
import parallel
import shading { Vec3 }
import ./field { Field }
import ./gradient { Sample }
import ./model { Model }
import ./sampling { Probe }

// Shapes are judged in groups. Each group sweeps the whole field, so there are just enough to keep
// the threads busy, until their samples would take much memory.
const group_count = 32
const max_group_size = 256

pub data Accuracy {
  rms: F64,           // the root of the mean squared error
  worst: F64,         // the largest error
  baseline_rms: F64,  // that of the best constant guess, for comparison
}

pub fn measure(model: Model, samples: [Sample]) -> Accuracy {
  require samples.size > 0

  guesses = parallel
    .map(samples.chunks(256).list(), group => {
      model.local_densities(group.map(sample => sample.point))
    })
    .flatten()

  count = F64(samples.size)
  mean = samples.sum(sample => F64(sample.density)) / count
  var squares = 0.0, worst = 0.0, baseline_squares = 0.0
  for at, sample in samples {
    error = (F64(guesses[at]) - sample.density).abs()
    squares += error * error
    worst = max(worst, error)
    baseline_squares += (mean - sample.density).powi(2)
  }

  Accuracy { rms: (squares / count).sqrt(), worst, baseline_rms: (baseline_squares / count).sqrt() }
}

// Returns the lines of the puffs and wisps that a model has lost most of, in order.
pub fn lost_lines(model: Model, field: Field) -> List<Int> {
  shapes: List<Size> = List.filled_by(field.shape_count(), shape => shape)
  groups = shapes.chunks(min(shapes.size.ceil_div(group_count), max_group_size)).list()
  parallel.map(groups, group => lost_lines_among(model, field, group)).flatten()
}

fn lost_lines_among(model: Model, field: Field, shapes: [Size]) -> List<Int> {
  var lines = List<Int>()
  for at, probes in sampling.draw_inside(field, shapes) {
    shape = shapes[at]
    is_lost = has_lost(model, probes, places => field.in_open_air(shape, places))
    if is_lost { lines.push(field.line_of(shape)) }
  }

  lines
}

// Whether a model has under half of the probes' cloud, or of the cloud at those in open air, if
// they're at least a quarter of them. Too much at one probe can't make up for another.
fn has_lost(model: Model, probes: [Probe], in_open_air: fn([Vec3]) -> List<Bool>) -> Bool {
  proved require every probe in probes {
    sampling.is_kept_for(:judging_shapes, probe.sample.point.x)
  }

  guesses = model.local_densities(probes.map(probe => probe.sample.point))
  beyond_half = List.filled_by(probes.size, at => {
    density = probes[at].sample.density
    F64(min(guesses[at], density)) - F64(density) / 2
  })

  if beyond_half.sum() < 0 { return true }

  // Finding the open air is slow, and there's no need to if even the worst quarter is kept.
  quarter = probes.size.ceil_div(4)
  if beyond_half.sorted_by(amount => amount)[..quarter].sum() >= 0 { return false }

  var open = List<F64>()
  for at, is_open in in_open_air(probes.map(probe => probe.place)) {
    if is_open { open.push(beyond_half[at]) }
  }

  open.size >= quarter and open.sum() < 0
}
