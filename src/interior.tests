import ./clouds {
  Lump, Wisp, field_of, origin, random_description, random_direction, random_lump, random_wisp,
  words_of,
}

// ---- The points inside a shape

test "a shape of any proportions gets all of its points, and they're in its cloud" {
  set_time_limit(120s)
  shape = each(
    "puff at 9999 9999 9999 radius 0.01 rough 1",
    "puff at 0 0 0 radius 0.01 10000 10000",
    "puff at 0 0 0 radius 1 rough 0\nfloor at 0.9",
    "wisp from -10000 -10000 -10000 to 10000 10000 10000 radius 0.01",
    "wisp from 0 0 0 to 0.01 0.01 0.01 radius 10000 rough 0",
    "wisp from 0 0 0 to 0.01 0 0 bend 0 10000 0 radius 0.01",
    "wisp from 0 0 0 to 4 0 0 bend -1 30 0 radius 0.01",
  )
  field = field_of(shape)
  points = field.points_inside(0)
  expect points.size == 256 and points.all(point => field.density(point) > 0)
}

test "even a puff's top thousandth gets some points" {
  expect field_of("puff at 0 0 0 radius 1 rough 0\nfloor at 0.998").points_inside(0) != []
}

fn mean_of(points: [Vec3], measure: fn(Vec3) -> F32) -> F32 {
  points.sum(measure) / F32(points.size)
}

test "a shape's points are spread as those are that hit it from all over its box" (seed: u32) {
  set_time_limit(120s)
  var rng = random.new(seed)
  wisp = Wisp { ..random_wisp(edit rng), radius: 1, rough: 0 }
  field = if rng.chance(0.3) { field_of(random_lump(edit rng).line("puff")) } else { wisp.field() }
  box = field.bounds
  var hits = List<Vec3>()
  while hits.size < 1024 {
    point = box.low + box.size() * origin.map(_ => F32(rng.float()))
    if field.density(point) > 0 { hits.push(point) }
  }

  // Each limit is over five standard deviations.
  points = field.points_inside(0)
  for axis in 0..3 {
    gap = mean_of(points, it => it.component(axis)) - mean_of(hits, it => it.component(axis))
    expect gap.abs() < 0.12 * box.size().component(axis)
  }

  peak = hits.map(point => field.density(point)).max() else panic("there are hits")
  gap = mean_of(points, it => field.density(it)) - mean_of(hits, it => field.density(it))
  expect gap.abs() < 0.17 * peak
}

test "a shape only has points where it has cloud left" {
  set_time_limit(120s)
  puff = "puff at 0 0 0 radius 1 rough 0"
  gone = each(
    "{puff} density 0",
    "{puff} density 1e-10",
    "{puff}\nhollow at 0 0 0 radius 3",
    "hollow at 0 0 0 radius 1",
    "puff at 0 0 0 radius 1 rough 1\nfloor at 1.299",
  )
  expect field_of("{gone}\npuff at 0 0 0 radius 2").points_inside(0) == []
}

test "a hollow takes a shape's points just where it removes all of the shape" {
  (puff, hollow) = ("puff at 0 0 0 radius 1 rough 0", "hollow at 0 0 0 radius 1 rough 0")
  whole = field_of(puff).points_inside(0)
  expect field_of("{hollow}\n{puff}").points_inside(1) == whole
  expect field_of("{puff}\n{hollow} density 0.99").points_inside(0) == whole

  shell = field_of("{puff}\n{hollow}").points_inside(0)
  expect shell.size == 256 and shell.all(point => point.length() > 0.899)
}

// ---- Whether there's any cloud

test "a sky that's been cleared has no cloud, until the least shape is added" (seed: u32) {
  set_time_limit(120s)
  var rng = random.new(seed)
  lump = random_lump(edit rng)
  cleared = match rng.below(3) {
    0 => Lump { ..lump, density: 0 }.line("puff")
    1 => lump.line("puff")
      + Lump { ..lump, radii: lump.radii * 1.5, density: 1, rough: 0 }.line("hollow")
    else => "wisp from 0 0 0 to 0 -4 0 radius 1\nfloor at 0\n"
  }

  expect not field_of(cleared).has_cloud()

  (start, axis) = (vec3(0, 2000, 0), random_direction(edit rng) * F32(0.1 + 1000 * rng.float()))
  least = if rng.chance(0.5) {
    "puff at {words_of(start)}"
  } else {
    "wisp from {words_of(start)} to {words_of(start + axis)}"
  }

  expect field_of("{cleared}{least} radius 0.01 rough 0.3 density 0.001").has_cloud()
}

// ---- Open air

test "a shape is in open air just where there'd be no cloud without its line" (seed: u32) {
  check_open_air(seed)
}

test "that's so where a hollow leaves so little cloud that it's rounded away" {
  check_open_air(3_061_815_640)
}

fn check_open_air(seed: u32) {
  var rng = random.new(seed)
  source = random_description(edit rng)
  field = field_of(source)
  shape = rng.below(field.shape_count())

  // The speck is far above the rest, and keeps the description from being empty.
  var lines = source.lines()
  lines[field.line_of(shape) - 1] = "puff at 0 10000 0 radius 0.01"
  others = field_of(lines.join("\n"))
  points = field.points_inside(shape)
  expect field.in_open_air(shape, points) == points.map(point => others.density(point) == 0)
}
