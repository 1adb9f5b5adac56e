import ./plain

test "the errors of a model that always says 0.25, worked by hand" {
  // One sample in four has 0.75, and the rest are clear. They fill more than one group.
  points = plain.random_points(0, 400)
  samples = List.filled_by(400, at => Sample {
    point: points[at],
    density: if at % 4 == 0 { 0.75 } else { 0 },
  })

  accuracy = measure(plain.fog(0.25), samples)
  expect accuracy.worst == 0.5
  expect accuracy.rms.is_near(((0.25 + 3 * 0.0625) / 4).sqrt(), 1e-12)
  expect accuracy.baseline_rms.is_near(0.75 * (3.0 / 16).sqrt(), 1e-12)
}

test "a model has no error against its own densities" {
  model = plain.random_model(0)
  samples = plain.random_points(0, 600)
    .map(point => Sample { point, density: model.local_densities([point])[0] })
  expect measure(model, samples).worst == 0
}
