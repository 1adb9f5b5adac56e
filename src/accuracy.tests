import shading { vec3 }
import ./description
import ./fixtures

test "the errors of a model that always says 0.25, worked by hand" {
  // One sample in four has 0.75, and the rest are clear. They fill more than one group.
  points = fixtures.random_points(0, 400)
  samples = List.filled_by(400, at => Sample {
    point: points[at],
    density: if at % 4 == 0 { 0.75 } else { 0 },
  })

  accuracy = measure(fixtures.fog(0.25), samples)
  expect accuracy.worst == 0.5
  expect accuracy.rms.is_near(((0.25 + 3 * 0.0625) / 4).sqrt(), 1e-12)
  expect accuracy.baseline_rms.is_near(0.75 * (3.0 / 16).sqrt(), 1e-12)
}

test "a model has no error against its own densities" {
  model = fixtures.random_model(0)
  samples = fixtures.random_points(0, 600)
    .map(point => Sample { point, density: model.local_densities([point])[0] })
  expect measure(model, samples).worst == 0
}

// Each probe's place has the probe's number as its x.
fn probes_of(densities: [F32]) -> List<Probe> {
  points = fixtures.random_points(0, densities.size)
  List.filled_by(densities.size, at => Probe {
    place: vec3(F32(at), 0, 0),
    sample: Sample { point: points[at], density: densities[at] },
  })
}

// `is_open` says by its number whether a probe is in open air.
fn has_lost_with(model: Model, probes: [Probe], is_open: fn(Int) -> Bool) -> Bool {
  has_lost(model, probes, places => places.map(place => is_open(Int(place.x))))
}

fn has_lost_hidden(model: Model, probes: [Probe]) -> Bool {
  has_lost_with(model, probes, _ => false)
}

test "cloud is lost if the model has under half of it" {
  expect not has_lost_hidden(fixtures.fog(0.25), probes_of([0.5, 0.5]))
  expect has_lost_hidden(fixtures.fog(0.25), probes_of([0.5, 0.501]))
  expect has_lost_hidden(fixtures.fog(0), probes_of([1e-7]))
  expect not has_lost_hidden(fixtures.fog(0), probes_of(each([], [0, 0])))
}

test "too much density at one point doesn't make up for too little at another" {
  expect has_lost_hidden(fixtures.fog(0.25), probes_of([1, 0.01, 0.01, 0.01]))
}

test "the open part counts alone if it's a quarter of a shape, and under half is kept" {
  (open, density, is_lost) =
    each((25, F32(0.501), true), (24, F32(1), false), (25, F32(0.5), false), (0, F32(1), false))
  probes = probes_of(List.filled_by(100, at => if at < open { density } else { 0.25 }))
  expect has_lost_with(fixtures.fog(0.25), probes, at => at < open) == is_lost
}

// Takes densities in 256ths, of which the model has 64 everywhere.
fn lacks_half(points: [(u8, Bool)]) -> Bool {
  2 * points.sum(it => min(Int(it.0), 64)) < points.sum(it => Int(it.0))
}

test "a shape is lost if the whole of it is, or a large enough open part" (points: [(u8, Bool)]) {
  probes = probes_of(points.map(it => F32(it.0) / 256))
  open = points.filter(it => it.1)
  expect has_lost_with(fixtures.fog(0.25), probes, at => points[at].1)
    == (lacks_half(points) or (4 * open.size >= points.size and lacks_half(open)))
}

fn lines_lost_by(model: Model, source: Str) -> List<Int> {
  lost_lines(model, Field.of(description.parse(source)))
}

test "a shape is judged by the whole description's cloud" {
  (faint, model) = ("puff at 0 0 0 radius 1 density 0.3\n", fixtures.fog(0.25))
  expect lines_lost_by(model, faint) == []
  expect lines_lost_by(model, "{faint}puff at 0 0 0 radius 5") == [1, 2]
  expect lines_lost_by(model, "puff at 0 0 0 radius 1\nhollow at 0 0 0 radius 5 density 0.7") == []
}

test "an empty model loses each shape that has cloud left, and no other" {
  set_time_limit(120s)
  source = """
    floor at -2
    puff at 0 -9 0 radius 1
    puff at 0 0 0 radius 1
    hollow at 0 0 0 radius 3
    wisp from 0 0 0 to 1 1 1 radius 0.1 density 0

    """
  wisps = "wisp from 0 0 0 to 1 1 1 radius 0.01\n".repeat(group_count)
  expect lines_lost_by(fixtures.fog(0), source + wisps) == List.filled_by(group_count, at => 6 + at)
}
