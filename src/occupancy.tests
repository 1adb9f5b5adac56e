import shading { Vec3, vec3 }
import ./bounds { Bounds }
import ./fixtures
import ./model { Scratch }

// These are thin, which makes them quick. Each crosses the walls of some blocks.
const boxes = [vec3(1, 0.1, 0.02), vec3(0.08, 1, 0.03), vec3(0.02, 0.08, 1)]

fn in_box(model: Model, high: Vec3) -> Model {
  Model { ..model, bounds: Bounds { low: Vec3.zero(), high } }
}

// Checks both kinds of answer, and returns the shares of the points that are cloudy, and that may
// be.
fn survey(model: Model, seed: Int) -> (F32, F32) {
  occupancy = Occupancy.of(model)
  high = model.bounds.local().high
  points =
    model.bounds.local().corners() + fixtures.random_points(seed, 20_000 - 8).map(p => p * high)
  shifts = fixtures.random_points(seed + 1, points.size)
  var cloudy = 0, kept = 0, scratch = Scratch.new()
  for start in 0..points.size by lanes {
    group = Bundle.of(points[start..start + lanes])
    densities = model.densities(group, edit scratch)
    found = bundle.mask(k => densities[k] > 0)
    expect found & ~occupancy.maybe_cloudy(group) == 0

    below = Bundle.by(k => group.point(k) - shifts[start + k] * flag_reach).clamp(high)
    expect found & ~occupancy.flagged(below) == 0

    corner = group.point(0)
    close = Bundle.by(k => corner + shifts[start + k] * (0.99 * flag_reach)).clamp(high)
    expect occupancy.maybe_cloudy_near(corner, close) == occupancy.maybe_cloudy(close)
    cloudy += found.count_ones()
    kept += occupancy.maybe_cloudy(group).count_ones()
  }

  (F32(cloudy) / 20_000, F32(kept) / 20_000)
}

test "no cloudy point is skipped, and a good part of the clear air is" {
  (seed, high) = (each(1, 2, 3), each(boxes[0], boxes[1], boxes[2]))
  (cloudy, kept) = survey(in_box(fixtures.patchy_model(seed), high), seed)
  expect cloudy > 0
  expect 1 - kept > (1 - cloudy) / 4
}

// With one unit at work the envelope has no slack, so only the raised stops cover a level's peaks.
test "the narrowest peaks of every level are kept" {
  level = each(0, 1, 2, 3, 4, 5, 6, 7)
  var weights = List.filled(1089, F32(0))
  (weights[32 * 4 * level], weights[1056], weights[1088]) = (1, 1, -0.4)
  for high in boxes {
    (cloudy, kept) = survey(in_box(Model { ..fixtures.random_model(level), weights }, high), level)
    expect cloudy > 0
    expect 1 - kept > (1 - cloudy) / 2
  }
}

test "no cloudy point is skipped, however large or small the model's numbers" {
  (table_scale, weight_scale) = each(
    (F32(1), F32(1)),
    (F32(1e5), F32(1e5)),
    (F32(1e30), F32(1e-30)),
    (F32(3e38), F32(3e38)),
    (F32(1e-20), F32(1e-5)),
  )
  random = in_box(fixtures.random_model(4), boxes[0])
  var weights = random.weights
  for edit weight in weights[..1024] { weight *= weight_scale }
  (cloudy, _) =
    survey(Model { ..random, tables: random.tables.map(x => x * table_scale), weights }, 4)

  // Where the sums overflow, the density is 0.
  expect cloudy > 0 or table_scale == 3e38
}

test "specks that are nothing but rounding are kept too" {
  // With a large feature a and a small one b, the output is 50 (a + b) - 50 (2a + b) + 50 a - 0.03.
  // That all cancels in the envelope, so only its margin keeps the specks.
  var model = in_box(fixtures.random_model(5), boxes[0])
  model.tables[..32_768].fill(10_000)
  model.weights[..].fill(0)
  for unit, (a, b, v) in [(1, 1, 50), (2, 1, -50), (1, 0, 50)] {
    model.weights[unit] = F32(a)
    model.weights[32 * 28 + unit] = F32(b)
    model.weights[1056 + unit] = F32(v)
  }

  model.weights[1088] = -0.03
  (cloudy, _) = survey(model, 5)
  expect 0 < cloudy < 0.5
}

test "an unknown occupancy skips nothing" {
  points = Bundle.of(fixtures.random_points(0, lanes))
  expect Occupancy.unknown().flagged(points) == 0xffff
  expect Occupancy.unknown().maybe_cloudy(points) == 0xffff
}
