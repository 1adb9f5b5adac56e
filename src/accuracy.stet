// Measures how far a model's densities are from the true ones.
import parallel
import ./gradient { Sample }
import ./model { Model }

pub data Accuracy {
  rms: F64,           // the root of the mean squared error
  worst: F64,         // the largest error
  baseline_rms: F64,  // that of the best constant guess, for comparison
}

pub fn measure(model: Model, samples: [Sample]) -> Accuracy {
  require samples.size > 0

  guesses = parallel
    .map(samples.chunks(256).list(), group => {
      model.local_densities(group.map(sample => sample.point))
    })
    .flatten()

  count = F64(samples.size)
  mean = samples.sum(sample => F64(sample.density)) / count
  var squares = 0.0, worst = 0.0, baseline_squares = 0.0
  for at, sample in samples {
    error = (F64(guesses[at]) - sample.density).abs()
    squares += error * error
    worst = max(worst, error)
    baseline_squares += (mean - sample.density).powi(2)
  }

  Accuracy { rms: (squares / count).sqrt(), worst, baseline_rms: (baseline_squares / count).sqrt() }
}
