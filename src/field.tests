import ./clouds {
  Lump, Wisp, field_of, origin, random_description, random_direction, random_lump, random_wisp,
  without_floor,
}
import ./description

// ---- Puffs

test "a puff is full at its center, and a smooth one ends at its radius" {
  field = field_of("puff at 0 0 0 radius 2 1 1 rough 0 density 0.5")
  expect field.density(origin) == 0.5
  expect field.density(vec3(1.95, 0, 0)) > 0 and field.density(vec3(0, 1, 0)) == 0
  expect field.bounds == Bounds { low: vec3(-2, -1, -1), high: vec3(2, 1, 1) }
}

test "a smooth puff is the ball that its three radii give, at its own density" (seed: u32) {
  var rng = random.new(seed)
  lump = Lump { ..random_lump(edit rng), rough: 0 }
  field = field_of(lump.line("puff"))
  for _ in 0..100 {
    direction = random_direction(edit rng)
    inside = lump.point(direction, F32(0.89 * rng.float()))
    expect field.density(inside).is_near(lump.density, 1e-6)
    expect 0 < field.density(lump.point(direction, 0.99)) < lump.density / 2
    expect field.density(lump.point(direction, F32(1.001 + rng.float()))) == 0
  }
}

test "a rough puff has a solid core, and the box cuts none of its billows off" (seed: u32) {
  var rng = random.new(seed)
  lump = random_lump(edit rng)
  field = field_of(lump.line("puff"))
  :puff(ball) = field.parts[0].shape.form else panic("it's a puff")
  for _ in 0..100 {
    direction = random_direction(edit rng)
    core = lump.point(direction, F32(0.29 * rng.float()))
    expect field.density(core).is_near(lump.density, 1e-6)
    expect field.density(lump.point(direction, 1.001 + 0.3 * lump.rough)) == 0

    // The box is tightest along the axes.
    axis = direction.map(part => part.powi(9)).normalize_or_zero()
    point = lump.point(axis, F32(1.5 * rng.float()))
    cover = ball_cover(ball, lump.rough, field.parts[0].seed, point)
    expect field.density(point).is_near(lump.density * cover, 1e-6)
    expect cover == 0 or field.bounds.has(point)
  }
}

test "a rough puff billows in and out, and another seed gives it other billows" (seed: u32) {
  var rng = random.new(seed)
  lump = Lump { ..random_lump(edit rng), density: 1, rough: F32(0.6 + 0.4 * rng.float()) }
  directions = List.filled_by(300, _ => random_direction(edit rng))
  field = field_of(lump.line("puff"))
  expect directions.any(direction => field.density(lump.point(direction, 1.01)) > 0)
  expect directions.any(direction => field.density(lump.point(direction, 0.89)) < 1)

  other = field_of(Lump { ..lump, seed: (lump.seed + 1) % 1_000_001 }.line("puff"))
  skin = directions.map(direction => lump.point(direction, 1))
  expect skin.count(point => field.density(point) != other.density(point)) > 30
}

// ---- Hollows

test "a hollow carves only what came before it" {
  (puff, hollow) = ("puff at 0 0 0 radius 2", "hollow at 0 0 0 radius 0.5")
  expect field_of("{puff}\n{hollow}").density(origin) == 0
  expect field_of("{puff}\n{hollow} density 0.75").density(origin) == 0.25
  expect field_of("{puff}\n{hollow}").density(vec3(1, 0, 0)) == 1
  expect field_of("{hollow}\n{puff}").density(origin) == 1
}

test "a hollow removes its density's share of the lines above it, and no more" (seed: u32) {
  var rng = random.new(seed)
  lump = random_lump(edit rng)
  around = Lump { ..lump, radii: lump.radii * 2, density: F32(rng.float()), rough: 0 }
  (puff, hollow) = (around.line("puff"), lump.line("hollow"))
  (whole, carved, refilled) = (field_of(puff), field_of(puff + hollow), field_of(hollow + puff))
  expect carved.bounds == whole.bounds
  expect carved.density(lump.center).is_near(around.density * (1 - lump.density), 1e-6)
  for _ in 0..100 {
    distance = F32(2.2 * rng.float())
    point = lump.point(random_direction(edit rng), distance)
    expect 0 <= carved.density(point) <= whole.density(point)
    expect refilled.density(point) == whole.density(point)
    if distance > 1.301 { expect carved.density(point) == whole.density(point) }
  }
}

// ---- Wisps

test "a wisp follows its bend" {
  field = field_of("wisp from -2 0 0 to 2 0 0 bend 0 1 0 radius 0.3 rough 0")
  expect field.density(origin) == 0
  expect field.density(vec3(0, 1, 0)).is_near(wisp_density, 1e-6)
}

test "a sloping wisp follows its bend" {
  field = field_of("wisp from 0 0 0 to 4 3 0 bend 0 1 0 radius 0.3 rough 0")
  expect field.density(each(vec3(1, 1.5, 0), vec3(2, 2.5, 0), vec3(3, 3, 0))).is_near(0.25, 1e-6)
  expect field.density(each(vec3(2, 1.5, 0), vec3(2, 3.2, 0))) == 0
}

test "all along its core, a wisp is as dense and as frayed as an unbent one" (seed: u32) {
  var rng = random.new(seed)
  for _ in 0..20 {
    wisp = random_wisp(edit rng)
    (bent, unbent) = (wisp.field(), wisp.unbent().field())
    for step in 1..40 {
      t = F32(step) / 40
      expect bent.density(wisp.core(t)).is_near(unbent.density(wisp.unbent().core(t)), 0.001)
    }

    if wisp.rough == 0 { expect bent.density(wisp.core(0.5)).is_near(0.25, 1e-6) }
  }
}

test "a bend at right angles slides each slice of a wisp aside, unchanged" (seed: u32) {
  var rng = random.new(seed)
  for _ in 0..20 {
    wisp = Wisp { ..random_wisp(edit rng), push: 0 }
    (bent, unbent) = (wisp.field(), wisp.unbent().field())
    for step in 1..20 {
      t = F32(step) / 20
      offset = wisp.axis.normalize_or_zero().cross(random_direction(edit rng)) * wisp.radius
      expected = unbent.density(wisp.unbent().core(t) + offset)
      expect bent.density(wisp.core(t) + offset).is_near(expected, 0.001)
    }
  }
}

// A core with nothing around it would be lost in the fit.
test "a wisp is at least half as thick as one that's bent as far at right angles" (seed: u32) {
  var rng = random.new(seed)
  for _ in 0..20 {
    wisp = Wisp { ..random_wisp(edit rng), radius: 0.01, rough: 0 }
    field = wisp.field()

    // A bend at right angles shears a wisp, which thins its steepest parts by this much.
    thinning = wisp.axis.length() / wisp.axis.length().hypot(4 * wisp.bend().length())
    for step in 1..20 {
      t = F32(step) / 20
      heading = wisp.core(t + 0.01) - wisp.core(t - 0.01)
      sideways = heading.cross(random_direction(edit rng)).normalize_or_zero()
      thickness = wisp.radius * (4 * t * (1 - t)).sqrt() * thinning
      expect field.density(wisp.core(t) + sideways * thickness / 2) > 0
    }
  }
}

test "a wisp stays within its radius of its core, and the box cuts none of it off" (seed: u32) {
  var rng = random.new(seed)
  for _ in 0..10 {
    wisp = Wisp { ..random_wisp(edit rng), rough: 0 }
    field = wisp.field()
    :wisp(streak) = field.parts[0].shape.form else panic("it's a wisp")
    core = List.filled_by(201, step => wisp.core(F32(step) / 200))
    for center in core {
      point = center + random_direction(edit rng) * wisp.radius * F32(2 * rng.float())
      if streak_cover(streak, 0, 0, point) == 0 { continue }
      expect field.bounds.has(point) and field.parts[0].reach.has(point)
      expect core.any(near => (point - near).length() <= 1.05 * wisp.radius)
    }
  }
}

test "a smooth wisp is unbroken and in its box, however large, small or far away" (seed: u32) {
  var rng = random.new(seed)
  (size, distance) = each((F32(0.1), F32(0)), (F32(0.1), F32(9990)), (F32(900), F32(5000)))
  drawn = random_wisp(edit rng)
  wisp = Wisp {
    from: random_direction(edit rng) * distance,
    axis: drawn.axis * size,
    push: drawn.push,
    aside: drawn.aside * size,
    radius: drawn.radius * size,
    rough: 0,
  }

  field = wisp.field()
  expect field.density(wisp.core(0.5)) > 0.2

  // Far away, rounding moves a point by this much. That can take it past an end that's nearer, or
  // out of a tip that's thinner. A bent wisp meets its ends at a slant, which brings them nearer
  // too.
  rounding = 2e-7 * distance
  thinning = wisp.axis.length() / wisp.axis.length().hypot(4 * wisp.bend().length())
  for step in 1..40 {
    t = F32(step) / 40
    point = wisp.core(t)
    to_end = min((point - wisp.core(0)).length(), (point - wisp.core(1)).length()) * thinning
    thickness = wisp.radius * (4 * t * (1 - t)).sqrt() * thinning
    expect field.bounds.has(point)
    if min(to_end, thickness) > rounding { expect field.density(point) > 0 }
  }
}

test "rounding spoils no density at the tips of a wisp that's bent to the limit" {
  field = field_of("wisp from 0 0 0 to 4 0 0 bend {each(-1.0009, -1, 1, 1.0009)} 0 0 radius 1")
  for power in 10..80 {
    gap = F32(0.5).powi(power)
    expect 0 <= field.density(vec3(gap, 0, 0)) < 0.1
    expect 0 <= field.density(vec3(4 - gap, 0, 0)) < 0.1
  }
}

test "a wisp is refused just when its core would pass one of its ends" (seed: u32) {
  var rng = random.new(seed)
  for _ in 0..20 {
    wisp = Wisp { ..random_wisp(edit rng), push: F32(rng.between(-60, 60)) / 100 }
    progress = List.filled_by(99, step => {
      (wisp.core(F32(step + 1) / 100) - wisp.from).dot(wisp.axis) / wisp.axis.length_squared()
    })

    if progress.all(share => 0 <= share <= 1) {
      expect wisp.field() succeeds
    } else {
      expect wisp.field() fails description.Mistake.on_line(1, _)
    }
  }
}

// ---- Whole clouds

// Points in and around each shape's box. This needs the field's parts, so it isn't in clouds.tests.
pub fn points_near(field: Field, edit rng: random.Rng) -> List<Vec3> {
  field.parts.flat_map(part => List.filled_by(8, _ => {
    part.reach.low + part.reach.size() * (origin.map(_ => F32(rng.float())) * 1.1 - 0.05)
  }))
}

test "a cloud is its lines, each drawn alone, with hollows shaped as puffs are" (seed: u32) {
  var rng = random.new(seed)
  lines = without_floor(random_description(edit rng))
  field = field_of(lines.join("\n"))
  alone = lines.map(line => field_of(line.replace("hollow", "puff")))
  for point in points_near(field, edit rng) {
    var expected = 0.0
    for at, line in lines {
      own = F64(alone[at].density(point))
      expected += if line.starts_with("hollow") { -own * expected } else { own * (1 - expected) }
    }

    expect F64(field.density(point)).is_near(expected, 1e-5)
    expect 0 <= field.density(point) <= 1
    expect field.density(point) == 0 or field.bounds.has(point)
  }
}

test "a shape's detail changes with its seed, and not with other lines" {
  puff = "puff at 0 0 0 radius 1"
  skin = List.filled_by(50, i => vec3(F32(i).cos(), F32(i).sin(), 0) * 0.95)
  densities = skin.map(point => field_of(puff).density(point))
  expect skin.map(point => field_of("puff at 9 0 0 radius 1\n{puff}").density(point)) == densities
  expect skin.map(point => field_of("{puff} seed 1").density(point)) != densities
}

// If a box were too small, the shape would be sliced off flat there.
test "no shape reaches outside its box" (seed: u32) {
  field =
    field_of("puff at 0 0 0 radius 1 2 1 rough 1\nwisp from 0 0 0 to 2 1 0 bend -1 3 1 radius 0.5")
  var rng = random.new(seed)
  for part in field.parts {
    for _ in 0..200 {
      point = part.reach.low + part.reach.size() * (origin.map(_ => F32(rng.float())) * 1.4 - 0.2)
      cover = match part.shape.form {
        :puff(ball) | :hollow(ball) => ball_cover(ball, part.shape.rough, part.seed, point)
        :wisp(streak) => streak_cover(streak, part.shape.rough, part.seed, point)
      }

      expect cover == 0 or part.reach.has(point)
    }
  }
}

test "densities are from 0 to 1, even for the most extreme shapes" (seed: u32) {
  field = field_of(
    each(
      "puff at 0 0 0 radius 1\npuff at 0.5 0 0 radius 1\nhollow at 1 1 0 radius 1\nfloor at -0.3",
      "puff at 10000 10000 10000 radius 0.01 rough 1",
      "puff at 0 0 0 radius 10000 0.01 0.01",
      "wisp from -10000 0 0 to 10000 0 0 radius 0.01",
      "wisp from 0 0 0 to 0.01 0 0 bend 0.0025 10000 0 radius 10000",
      "wisp from 0 0 0 to 0.01 0.01 0 bend -10000 10000 10000 radius 10000",
    )
  )
  var rng = random.new(seed)
  for _ in 0..50 {
    point = field.bounds.low + field.bounds.size() * origin.map(_ => F32(rng.float()))
    expect 0 <= field.density(point) <= 1
  }
}
