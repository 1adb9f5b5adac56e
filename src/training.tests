import shading { vec3 }
import ./accuracy
import ./description
import ./field { Field }
import ./gradient { Sample }
import ./sampling
import ./untuned

fn carved_puff() -> Field {
  Field.of(description.parse("puff at 0 0 0 radius 1\nhollow at 0.7 0 0 radius 0.6"))
}

fn fit_list(
  bounds: Bounds,
  samples: [Sample],
  passes: Size,
  seed: u32,
  batch_limit: Size = max_batch_size,
) -> Model {
  fit(bounds, samples.size, passes, seed, batch_limit, (start, size, edit window) => {
    window = Columns.of(samples[start..].first_items(size))
  })
}

test "a fit predicts points that it never saw far better than a constant does" {
  set_time_limit(120s)
  field = carved_puff()
  model = fit_list(field.bounds, sampling.draw(field, :training, 30_000, 0), 2, 0)
  judged = accuracy.measure(model, sampling.draw(field, :judging_box, 3000, 0))
  expect judged.rms < judged.baseline_rms / 3
  expect model.density(vec3(-0.4, 0, 0)) > 0.9
  expect model.density(vec3(0.7, 0, 0)) < 0.1
  expect model.density(vec3(-1.1, 1.1, 1.1)) == 0
}

test "the seed decides the model, even from a single sample" {
  field = carved_puff()
  samples = [Sample { point: vec3(0.5, 0.5, 0.5), density: 0.5 }]
  expect fit_list(field.bounds, samples, 2, 7) == fit_list(field.bounds, samples, 2, 7)
  expect fit_list(field.bounds, samples, 2, 7) != fit_list(field.bounds, samples, 2, 8)
}

test "Adam's first step is the learning rate, downhill, and an idle value stays put" {
  var values: List<F32> = [1, 1, 1], moments = Moments.zero(3)
  var derivatives: List<F32> = [50, -0.01, 0]
  descend(edit values, edit derivatives, edit moments, F32(0.125 * pace_at(0, 100)))
  expect values[0].is_near(0.875, 1e-5) and values[1].is_near(1.125, 1e-5) and values[2] == 1
}

fn untuned_fit(
  bounds: Bounds,
  samples: [Sample],
  passes: Size,
  seed: u32,
  batch_limit: Size = 8192,
) -> Model {
  var rng = random.new(seed)
  var model = Model.untrained(bounds, edit rng)
  var table_moments = Moments.zero(model.tables.size), weight_moments = Moments.zero(1089)
  batches = samples.chunks(min(samples.size.ceil_div(32), batch_limit)).list()
  for step in 0..passes * batches.size {
    var derivatives = untuned.gradient(model, batches[step % batches.size])
    pace = pace_at(step, passes * batches.size)
    descend(edit model.tables, edit derivatives.0, edit table_moments, F32(0.02 * pace))
    descend(edit model.weights, edit derivatives.1, edit weight_moments, F32(0.01 * pace))
  }

  model
}

test "the model is exactly the untuned version's" {
  set_time_limit(120s)
  (count, passes) = each((3, 2), (611, 2))
  field = carved_puff()
  samples = sampling.draw(field, :training, count, 4)
  expect fit_list(field.bounds, samples, passes, 4) == untuned_fit(field.bounds, samples, passes, 4)
}

test "a fit of several windows is exactly the untuned one, which has all its samples at once" {
  set_time_limit(120s)

  // A window has 96 samples. The last one is full, or has one sample, or ends in a short batch.
  (count, passes) = each((96, 2), (97, 3), (192, 2), (209, 2))
  field = carved_puff()
  samples = sampling.draw(field, :training, count, 4)
  expect fit_list(field.bounds, samples, passes, 4, batch_limit: 3)
    == untuned_fit(field.bounds, samples, passes, 4, batch_limit: 3)
}

test "test/threads.sh has a fit that starts a third window, and one that just starts a second" {
  window_size = batches_per_window * max_batch_size
  expect 540_001 > 2 * window_size
  expect 262_145 == window_size + 1
}
