import ./clouds {
  Lump, Wisp, field_of, origin, random_description, random_direction, random_lump, random_wisp,
  without_floor, words_of,
}

test "nothing is left below the floor" {
  field = field_of("puff at 0 0 0 radius 2\nfloor at -0.5")
  expect field.density(origin) == 1 and field.density(vec3(0, -0.5, 0)) == 0
  expect field.bounds.low.y == -0.5
  expect field_of("puff at 0 0 0 radius 1\nfloor at 2") fails AllBelowFloor {}
}

test "a wide, flat cloud is still there above its floor" {
  field = field_of("floor at {each(0, -2)}\npuff at 0 0 0 radius 100 1 100")
  expect field.density(vec3(0, 0.25, 0)) == 1
}

test "a short, wide wisp is whole above its lowest tenth" {
  disc = "wisp from 0 0 0 to 0 0.2 0 radius 5 rough 0"
  point = vec3(each(F32(0), F32(2)), each(F32(0.02), F32(0.1)), 0)
  density = field_of("floor at {each(0, -0.05)}\n{disc}").density(point)
  expect density > 0 and density == field_of(disc).density(point)
}

test "a long wisp doesn't let the floor eat a puff" {
  field = field_of("floor at 0\npuff at 0 0 0 radius 1\nwisp from 0 3 0 to 60 3 0 radius 1")
  expect field.density(vec3(0, 0.25, 0)) == 1
}

test "a floor removes what's below it and little else, wherever it's written" (seed: u32) {
  var rng = random.new(seed)
  shapes = without_floor(random_description(edit rng)).join("\n")
  whole = field_of(shapes)
  floor = whole.bounds.low.y + whole.bounds.size().y * F32(1.2 * rng.float() - 0.3)
  (first, last) = (field_of("floor at {floor}\n{shapes}"), field_of("{shapes}\nfloor at {floor}"))
  top_of_base = floor + 0.041 * first.bounds.size().max_abs_component()
  for point in points_near(whole, edit rng) {
    density = first.density(point)
    expect last.density(point) == density and 0 <= density <= whole.density(point)
    expect density == 0 or first.bounds.has(point)
    if point.y <= floor { expect density == 0 }
    if point.y > top_of_base { expect density == whole.density(point) }
  }
}

test "a floor spares all but the lowest tenth of a shape of any proportions" (seed: u32) {
  var rng = random.new(seed)
  for _ in 0..10 {
    size = origin.map(_ => F32(rng.choice([0.1, 1, 10, 1000]) else 1))
    shape = if rng.chance(0.5) {
      Lump { ..random_lump(edit rng), center: origin, radii: size }.line("puff")
    } else {
      "wisp from 0 0 0 to {words_of(size)} radius {0.2 * size.y} rough 0\n"
    }

    whole = field_of(shape)
    (bottom, top) = (whole.bounds.low.y, whole.bounds.high.y)
    floor = bottom + (top - bottom) * F32(1.5 * rng.float() - 0.7)
    field = field_of("{shape}floor at {floor}")
    lowest_tenth = mix(max(floor, bottom), top, 0.101)
    for point in points_near(whole, edit rng) + List.filled_by(10, k => size * F32(k) / 10) {
      if point.y <= floor { expect field.density(point) == 0 }
      if point.y > lowest_tenth { expect field.density(point) == whole.density(point) }
    }
  }
}

// Heights are taken from points that have cloud, so this relies on no box.
test "whatever a floor thins is in the lowest tenth of the cloud that it leaves" (seed: u32) {
  var rng = random.new(seed)
  drawn = random_wisp(edit rng)
  (length, width) = (F32(rng.choice([0.02, 1]) else 1), F32(rng.choice([0.1, 1, 30]) else 1))

  // It may be level, upright or at any slope.
  tilt = rng.choice([vec3(1, 1, 1), vec3(1, 0, 1), vec3(0.01, 1, 0.01)]) else origin
  axis = (drawn.axis * tilt).normalize_or_zero() * length
  aside = axis.cross(random_direction(edit rng)) * F32(rng.choice([0, 0.3, 3]) else 0)
  wisp = Wisp { ..drawn, axis, aside, radius: drawn.radius * width }
  shape = if rng.chance(0.8) {
    wisp.line()
  } else {
    Lump { ..random_lump(edit rng), rough: 0 }.line("puff")
  }

  whole = field_of(shape)
  cloud = whole.points_inside(0)
  bottom = cloud.map(point => point.y).min() else return
  floor = mix(bottom, highest_of(cloud), F32(1.3 * rng.float() - 0.35))
  field = field_of("{shape}floor at {floor}")
  left = cloud + field.points_inside(0)

  // A smooth puff's top is known, and a wisp's is at least this high.
  top = if shape.starts_with("puff") { whole.bounds.high.y } else { highest_of(left) }
  for point in left {
    expect whole.density(point) > 0
    if point.y <= floor { expect field.density(point) == 0 }
    if point.y > mix(floor, top, 0.1001) { expect field.density(point) == whole.density(point) }
  }
}

fn highest_of(points: [Vec3]) -> F32 {
  points.map(point => point.y).max() else panic("there are points")
}

test "what a floor leaves of a cloud doesn't depend on a shape that's elsewhere" (seed: u32) {
  var rng = random.new(seed)
  shapes = without_floor(random_description(edit rng)).join("\n")
  box = field_of(shapes).bounds
  source = "floor at {box.center().y}\n{shapes}\n"
  elsewhere = Lump {
    ..random_lump(edit rng),
    center: vec3(if box.center().x < 0 { 10_000 } else { -10_000 }, box.center().y, 0),
  }

  (field, wider) = (field_of(source), field_of(source + elsewhere.line("puff")))
  for point in points_near(field, edit rng) { expect wider.density(point) == field.density(point) }
}
