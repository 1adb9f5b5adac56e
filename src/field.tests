import random
import ./description

fn field_of(source: Str) -> Field { Field.of(description.parse(source)) }

const origin = vec3(0, 0, 0)

test "a puff is full at its center, and a smooth one ends at its radius" {
  field = field_of("puff at 0 0 0 radius 2 1 1 rough 0 density 0.5")
  expect field.density(origin) == 0.5
  expect field.density(vec3(1.95, 0, 0)) > 0 and field.density(vec3(0, 1, 0)) == 0
  expect field.bounds == Bounds { low: vec3(-2, -1, -1), high: vec3(2, 1, 1) }
}

test "a hollow carves only what came before it" {
  (puff, hollow) = ("puff at 0 0 0 radius 2", "hollow at 0 0 0 radius 0.5")
  expect field_of("{puff}\n{hollow}").density(origin) == 0
  expect field_of("{puff}\n{hollow} density 0.75").density(origin) == 0.25
  expect field_of("{puff}\n{hollow}").density(vec3(1, 0, 0)) == 1
  expect field_of("{hollow}\n{puff}").density(origin) == 1
}

test "a wisp follows its bend" {
  field = field_of("wisp from -2 0 0 to 2 0 0 bend 0 1 0 radius 0.3 rough 0")
  expect field.density(origin) == 0
  expect field.density(vec3(0, 1, 0)).is_near(wisp_density, 1e-6)
}

test "a sloping wisp follows its bend" {
  field = field_of("wisp from 0 0 0 to 4 3 0 bend 0 1 0 radius 0.3 rough 0")
  expect field.density(each(vec3(1, 1.5, 0), vec3(2, 2.5, 0), vec3(3, 3, 0))).is_near(0.25, 1e-6)
  expect field.density(each(vec3(2, 1.5, 0), vec3(2, 3.2, 0))) == 0
}

// A wisp as the artist means it. Its bend is `push` times its length, plus `aside` at right angles.
type Wisp { from: Vec3, axis: Vec3, push: F32, aside: Vec3, radius: F32, rough: F32 }

// Any slope, and any direction of bend, often purely along the wisp or exactly at the limit.
fn random_wisp(edit rng: random.Rng) -> Wisp {
  axis = random_direction(edit rng) * F32(1 + 4 * rng.float())
  Wisp {
    from: random_direction(edit rng) * 3,
    axis,
    push: F32(rng.between(-5, 5)) / 20,
    aside: axis.cross(random_direction(edit rng)) * F32(rng.below(5)).powi(2) / 10,
    radius: F32(0.1 + 0.4 * rng.float()),
    rough: F32(rng.below(3)) / 2,
  }
}

fn random_direction(edit rng: random.Rng) -> Vec3 {
  origin.map(_ => F32(rng.normal())).normalize_or_zero()
}

fn Wisp.bend(self) -> Vec3 { @axis * @push + @aside }

fn Wisp.unbent(self) -> Wisp { Wisp { ..self, push: 0, aside: origin } }

// The parabola through both ends and the bent middle, as `t` goes from 0 to 1.
fn Wisp.core(self, t: F32) -> Vec3 { @from + (@axis * t + @bend() * (1 - (2 * t - 1).powi(2))) }

fn Wisp.field(self) -> Field { field_of(@line()) }

fn Wisp.line(self) -> Text {
  // Far away, writing the ends as F32s would change the axis.
  (from, to) = (@from.to_f64(), @from.to_f64() + @axis.to_f64())
  ends = "from {from.x} {from.y} {from.z} to {to.x} {to.y} {to.z}"
  "wisp {ends} bend {words_of(@bend())} radius {@radius} rough {@rough}\n"
}

fn words_of(v: Vec3) -> Text { "{v.x} {v.y} {v.z}" }

test "all along its core, a wisp is as dense and as frayed as an unbent one" (seed: u32) {
  var rng = random.new(seed)
  for _ in 0..20 {
    wisp = random_wisp(edit rng)
    (bent, unbent) = (wisp.field(), wisp.unbent().field())
    for step in 1..40 {
      t = F32(step) / 40
      expect bent.density(wisp.core(t)).is_near(unbent.density(wisp.unbent().core(t)), 0.001)
    }

    if wisp.rough == 0 { expect bent.density(wisp.core(0.5)).is_near(0.25, 1e-6) }
  }
}

test "a smooth wisp is unbroken and in its box, however large, small or far away" (seed: u32) {
  var rng = random.new(seed)
  (size, distance) = each((F32(0.1), F32(0)), (F32(0.1), F32(9990)), (F32(900), F32(5000)))
  drawn = random_wisp(edit rng)
  wisp = Wisp {
    from: random_direction(edit rng) * distance,
    axis: drawn.axis * size,
    push: drawn.push,
    aside: drawn.aside * size,
    radius: drawn.radius * size,
    rough: 0,
  }

  field = wisp.field()
  expect field.density(wisp.core(0.5)) > 0.2

  // Far away, rounding moves a point by this much. That can take it past an end that's nearer, or
  // out of a tip that's thinner. A bent wisp meets its ends at a slant, which brings them nearer
  // too.
  rounding = 2e-7 * distance
  thinning = wisp.axis.length() / wisp.axis.length().hypot(4 * wisp.bend().length())
  for step in 1..40 {
    t = F32(step) / 40
    point = wisp.core(t)
    to_end = min((point - wisp.core(0)).length(), (point - wisp.core(1)).length()) * thinning
    thickness = wisp.radius * (4 * t * (1 - t)).sqrt() * thinning
    expect field.bounds.has(point)
    if min(to_end, thickness) > rounding { expect field.density(point) > 0 }
  }
}

test "a wisp is refused just when its core would pass one of its ends" (seed: u32) {
  var rng = random.new(seed)
  for _ in 0..20 {
    wisp = Wisp { ..random_wisp(edit rng), push: F32(rng.between(-60, 60)) / 100 }
    progress = List.filled_by(99, step => {
      (wisp.core(F32(step + 1) / 100) - wisp.from).dot(wisp.axis) / wisp.axis.length_squared()
    })

    if progress.all(share => 0 <= share <= 1) {
      expect wisp.field() succeeds
    } else {
      expect wisp.field() fails description.Mistake.on_line(1, _)
    }
  }
}

test "rounding spoils no density at the tips of a wisp that's bent to the limit" {
  field = field_of("wisp from 0 0 0 to 4 0 0 bend {each(-1.0009, -1, 1, 1.0009)} 0 0 radius 1")
  for power in 10..80 {
    gap = F32(0.5).powi(power)
    expect 0 <= field.density(vec3(gap, 0, 0)) < 0.1
    expect 0 <= field.density(vec3(4 - gap, 0, 0)) < 0.1
  }
}

// A core with nothing around it would be lost in the fit.
test "a wisp is at least half as thick as one that's bent as far at right angles" (seed: u32) {
  var rng = random.new(seed)
  for _ in 0..20 {
    wisp = Wisp { ..random_wisp(edit rng), radius: 0.01, rough: 0 }
    field = wisp.field()

    // A bend at right angles shears a wisp, which thins its steepest parts by this much.
    thinning = wisp.axis.length() / wisp.axis.length().hypot(4 * wisp.bend().length())
    for step in 1..20 {
      t = F32(step) / 20
      heading = wisp.core(t + 0.01) - wisp.core(t - 0.01)
      sideways = heading.cross(random_direction(edit rng)).normalize_or_zero()
      thickness = wisp.radius * (4 * t * (1 - t)).sqrt() * thinning
      expect field.density(wisp.core(t) + sideways * thickness / 2) > 0
    }
  }
}

test "a wisp stays within its radius of its core, and the box cuts none of it off" (seed: u32) {
  var rng = random.new(seed)
  for _ in 0..10 {
    wisp = Wisp { ..random_wisp(edit rng), rough: 0 }
    field = wisp.field()
    :wisp(streak) = field.parts[0].shape.form else panic("it's a wisp")
    core = List.filled_by(201, step => wisp.core(F32(step) / 200))
    for center in core {
      point = center + random_direction(edit rng) * wisp.radius * F32(2 * rng.float())
      if streak_cover(streak, 0, 0, point) == 0 { continue }
      expect field.bounds.has(point) and field.parts[0].reach.has(point)
      expect core.any(near => (point - near).length() <= 1.05 * wisp.radius)
    }
  }
}

test "a bend at right angles slides each slice of a wisp aside, unchanged" (seed: u32) {
  var rng = random.new(seed)
  for _ in 0..20 {
    wisp = Wisp { ..random_wisp(edit rng), push: 0 }
    (bent, unbent) = (wisp.field(), wisp.unbent().field())
    for step in 1..20 {
      t = F32(step) / 20
      offset = wisp.axis.normalize_or_zero().cross(random_direction(edit rng)) * wisp.radius
      expected = unbent.density(wisp.unbent().core(t) + offset)
      expect bent.density(wisp.core(t) + offset).is_near(expected, 0.001)
    }
  }
}

test "nothing is left below the floor" {
  field = field_of("puff at 0 0 0 radius 2\nfloor at -0.5")
  expect field.density(origin) == 1 and field.density(vec3(0, -0.5, 0)) == 0
  expect field.bounds.low.y == -0.5
  expect field_of("puff at 0 0 0 radius 1\nfloor at 2") fails AllBelowFloor {}
}

test "a wide, flat cloud is still there above its floor" {
  field = field_of("floor at {each(0, -2)}\npuff at 0 0 0 radius 100 1 100")
  expect field.density(vec3(0, 0.25, 0)) == 1
}

test "a short, wide wisp is whole above its lowest tenth" {
  disc = "wisp from 0 0 0 to 0 0.2 0 radius 5 rough 0"
  point = vec3(each(F32(0), F32(2)), each(F32(0.02), F32(0.1)), 0)
  density = field_of("floor at {each(0, -0.05)}\n{disc}").density(point)
  expect density > 0 and density == field_of(disc).density(point)
}

test "a long wisp doesn't let the floor eat a puff" {
  field = field_of("floor at 0\npuff at 0 0 0 radius 1\nwisp from 0 3 0 to 60 3 0 radius 1")
  expect field.density(vec3(0, 0.25, 0)) == 1
}

test "a shape's detail changes with its seed, and not with other lines" {
  puff = "puff at 0 0 0 radius 1"
  skin = List.filled_by(50, i => vec3(F32(i).cos(), F32(i).sin(), 0) * 0.95)
  densities = skin.map(point => field_of(puff).density(point))
  expect skin.map(point => field_of("puff at 9 0 0 radius 1\n{puff}").density(point)) == densities
  expect skin.map(point => field_of("{puff} seed 1").density(point)) != densities
}

// If a box were too small, the shape would be sliced off flat there.
test "no shape reaches outside its box" (seed: u32) {
  field =
    field_of("puff at 0 0 0 radius 1 2 1 rough 1\nwisp from 0 0 0 to 2 1 0 bend -1 3 1 radius 0.5")
  var rng = random.new(seed)
  for part in field.parts {
    for _ in 0..200 {
      point = part.reach.low + part.reach.size() * (origin.map(_ => F32(rng.float())) * 1.4 - 0.2)
      cover = match part.shape.form {
        :puff(ball) | :hollow(ball) => ball_cover(ball, part.shape.rough, part.seed, point)
        :wisp(streak) => streak_cover(streak, part.shape.rough, part.seed, point)
      }

      expect cover == 0 or part.reach.has(point)
    }
  }
}

test "densities are from 0 to 1, even for the most extreme shapes" (seed: u32) {
  field = field_of(
    each(
      "puff at 0 0 0 radius 1\npuff at 0.5 0 0 radius 1\nhollow at 1 1 0 radius 1\nfloor at -0.3",
      "puff at 10000 10000 10000 radius 0.01 rough 1",
      "puff at 0 0 0 radius 10000 0.01 0.01",
      "wisp from -10000 0 0 to 10000 0 0 radius 0.01",
      "wisp from 0 0 0 to 0.01 0 0 bend 0.0025 10000 0 radius 10000",
      "wisp from 0 0 0 to 0.01 0.01 0 bend -10000 10000 10000 radius 10000",
    )
  )
  var rng = random.new(seed)
  for _ in 0..50 {
    point = field.bounds.low + field.bounds.size() * origin.map(_ => F32(rng.float()))
    expect 0 <= field.density(point) <= 1
  }
}

// Overlapping shapes of every kind, at any scale and distance, with hollows anywhere among them.
fn random_description(edit rng: random.Rng) -> Text {
  size = F32(rng.choice([0.04, 1, 1, 500]) else 1)
  center = random_direction(edit rng) * F32(rng.choice([0, 7000]) else 0)
  var text = "puff at {words_of(center)} radius {size}\n"
  if rng.chance(0.5) { text.add("floor at {center.y - size * F32(rng.float())}\n") }
  for _ in 0..rng.below(25) {
    at = center + random_direction(edit rng) * size * F32(1.5 * rng.float())
    radii = origin.map(_ => size * F32(0.25 + rng.float()))
    text.add(match rng.below(5) {
      0 => "hollow at {words_of(at)} radius {words_of(radii)}"
      1 => "wisp from {words_of(at)} to {words_of(at + radii * 2)} radius {radii.x}"
      else => "puff at {words_of(at)} radius {words_of(radii)}"
    })

    density = rng.choice([1, 1, 1, 0, 0.01, 0.7]) else 1
    text.add(" density {density} rough {rng.choice([0, 0.05, 0.6, 1]) else 0}\n")
  }

  text
}

// A ball as the artist means it, at any scale. Its words suit a puff or a hollow.
type Lump { center: Vec3, radii: Vec3, density: F32, rough: F32, seed: Int }

fn random_lump(edit rng: random.Rng) -> Lump {
  size = F32(rng.choice([0.05, 1, 1, 500]) else 1)
  Lump {
    center: random_direction(edit rng) * size * F32(10 * rng.float()),
    radii: origin.map(_ => size * F32(0.2 + 2 * rng.float())),
    density: F32(rng.choice([1, 0.01 + 0.99 * rng.float()]) else 1),
    rough: F32(rng.choice([0, 1, rng.float()]) else 0),
    seed: rng.below(1_000_001),
  }
}

fn Lump.line(self, kind: Str) -> Text {
  place = "at {words_of(@center)} radius {words_of(@radii)}"
  "{kind} {place} density {@density} rough {@rough} seed {@seed}\n"
}

// The point that's some number of radii from the center.
fn Lump.point(self, direction: Vec3, distance: F32) -> Vec3 {
  @center + direction * @radii * distance
}

test "a smooth puff is the ball that its three radii give, at its own density" (seed: u32) {
  var rng = random.new(seed)
  lump = Lump { ..random_lump(edit rng), rough: 0 }
  field = field_of(lump.line("puff"))
  for _ in 0..100 {
    direction = random_direction(edit rng)
    inside = lump.point(direction, F32(0.89 * rng.float()))
    expect field.density(inside).is_near(lump.density, 1e-6)
    expect 0 < field.density(lump.point(direction, 0.99)) < lump.density / 2
    expect field.density(lump.point(direction, F32(1.001 + rng.float()))) == 0
  }
}

test "a rough puff has a solid core, and the box cuts none of its billows off" (seed: u32) {
  var rng = random.new(seed)
  lump = random_lump(edit rng)
  field = field_of(lump.line("puff"))
  :puff(ball) = field.parts[0].shape.form else panic("it's a puff")
  for _ in 0..100 {
    direction = random_direction(edit rng)
    core = lump.point(direction, F32(0.29 * rng.float()))
    expect field.density(core).is_near(lump.density, 1e-6)
    expect field.density(lump.point(direction, 1.001 + 0.3 * lump.rough)) == 0

    // The box is tightest along the axes.
    axis = direction.map(part => part.powi(9)).normalize_or_zero()
    point = lump.point(axis, F32(1.5 * rng.float()))
    cover = ball_cover(ball, lump.rough, field.parts[0].seed, point)
    expect field.density(point).is_near(lump.density * cover, 1e-6)
    expect cover == 0 or field.bounds.has(point)
  }
}

test "a rough puff billows in and out, and another seed gives it other billows" (seed: u32) {
  var rng = random.new(seed)
  lump = Lump { ..random_lump(edit rng), density: 1, rough: F32(0.6 + 0.4 * rng.float()) }
  directions = List.filled_by(300, _ => random_direction(edit rng))
  field = field_of(lump.line("puff"))
  expect directions.any(direction => field.density(lump.point(direction, 1.01)) > 0)
  expect directions.any(direction => field.density(lump.point(direction, 0.89)) < 1)

  other = field_of(Lump { ..lump, seed: (lump.seed + 1) % 1_000_001 }.line("puff"))
  skin = directions.map(direction => lump.point(direction, 1))
  expect skin.count(point => field.density(point) != other.density(point)) > 30
}

test "a hollow removes its density's share of the lines above it, and no more" (seed: u32) {
  var rng = random.new(seed)
  lump = random_lump(edit rng)
  around = Lump { ..lump, radii: lump.radii * 2, density: F32(rng.float()), rough: 0 }
  (puff, hollow) = (around.line("puff"), lump.line("hollow"))
  (whole, carved, refilled) = (field_of(puff), field_of(puff + hollow), field_of(hollow + puff))
  expect carved.bounds == whole.bounds
  expect carved.density(lump.center).is_near(around.density * (1 - lump.density), 1e-6)
  for _ in 0..100 {
    distance = F32(2.2 * rng.float())
    point = lump.point(random_direction(edit rng), distance)
    expect 0 <= carved.density(point) <= whole.density(point)
    expect refilled.density(point) == whole.density(point)
    if distance > 1.301 { expect carved.density(point) == whole.density(point) }
  }
}

// Points in and around each shape's box.
fn points_near(field: Field, edit rng: random.Rng) -> List<Vec3> {
  field.parts.flat_map(part => List.filled_by(8, _ => {
    part.reach.low + part.reach.size() * (origin.map(_ => F32(rng.float())) * 1.1 - 0.05)
  }))
}

fn without_floor(source: Str) -> List<Str> {
  source.lines().filter(line => not line.starts_with("floor"))
}

test "a cloud is its lines, each drawn alone, with hollows shaped as puffs are" (seed: u32) {
  var rng = random.new(seed)
  lines = without_floor(random_description(edit rng))
  field = field_of(lines.join("\n"))
  alone = lines.map(line => field_of(line.replace("hollow", "puff")))
  for point in points_near(field, edit rng) {
    var expected = 0.0
    for at, line in lines {
      own = F64(alone[at].density(point))
      expected += if line.starts_with("hollow") { -own * expected } else { own * (1 - expected) }
    }

    expect F64(field.density(point)).is_near(expected, 1e-5)
    expect 0 <= field.density(point) <= 1
    expect field.density(point) == 0 or field.bounds.has(point)
  }
}

test "a floor removes what's below it and little else, wherever it's written" (seed: u32) {
  var rng = random.new(seed)
  shapes = without_floor(random_description(edit rng)).join("\n")
  whole = field_of(shapes)
  floor = whole.bounds.low.y + whole.bounds.size().y * F32(1.2 * rng.float() - 0.3)
  (first, last) = (field_of("floor at {floor}\n{shapes}"), field_of("{shapes}\nfloor at {floor}"))
  top_of_base = floor + 0.041 * first.bounds.size().max_abs_component()
  for point in points_near(whole, edit rng) {
    density = first.density(point)
    expect last.density(point) == density and 0 <= density <= whole.density(point)
    expect density == 0 or first.bounds.has(point)
    if point.y <= floor { expect density == 0 }
    if point.y > top_of_base { expect density == whole.density(point) }
  }
}

test "a floor spares all but the lowest tenth of a shape of any proportions" (seed: u32) {
  var rng = random.new(seed)
  for _ in 0..10 {
    size = origin.map(_ => F32(rng.choice([0.1, 1, 10, 1000]) else 1))
    shape = if rng.chance(0.5) {
      Lump { ..random_lump(edit rng), center: origin, radii: size }.line("puff")
    } else {
      "wisp from 0 0 0 to {words_of(size)} radius {0.2 * size.y} rough 0\n"
    }

    whole = field_of(shape)
    (bottom, top) = (whole.bounds.low.y, whole.bounds.high.y)
    floor = bottom + (top - bottom) * F32(1.5 * rng.float() - 0.7)
    field = field_of("{shape}floor at {floor}")
    lowest_tenth = mix(max(floor, bottom), top, 0.101)
    for point in points_near(whole, edit rng) + List.filled_by(10, k => size * F32(k) / 10) {
      if point.y <= floor { expect field.density(point) == 0 }
      if point.y > lowest_tenth { expect field.density(point) == whole.density(point) }
    }
  }
}

// Heights are taken from points that have cloud, so this relies on no box.
test "whatever a floor thins is in the lowest tenth of the cloud that it leaves" (seed: u32) {
  var rng = random.new(seed)
  drawn = random_wisp(edit rng)
  (length, width) = (F32(rng.choice([0.02, 1]) else 1), F32(rng.choice([0.1, 1, 30]) else 1))

  // It may be level, upright or at any slope.
  tilt = rng.choice([vec3(1, 1, 1), vec3(1, 0, 1), vec3(0.01, 1, 0.01)]) else origin
  axis = (drawn.axis * tilt).normalize_or_zero() * length
  aside = axis.cross(random_direction(edit rng)) * F32(rng.choice([0, 0.3, 3]) else 0)
  wisp = Wisp { ..drawn, axis, aside, radius: drawn.radius * width }
  shape = if rng.chance(0.8) {
    wisp.line()
  } else {
    Lump { ..random_lump(edit rng), rough: 0 }.line("puff")
  }

  whole = field_of(shape)
  cloud = whole.points_inside(0)
  bottom = cloud.map(point => point.y).min() else return
  floor = mix(bottom, highest_of(cloud), F32(1.3 * rng.float() - 0.35))
  field = field_of("{shape}floor at {floor}")
  left = cloud + field.points_inside(0)

  // A smooth puff's top is known, and a wisp's is at least this high.
  top = if shape.starts_with("puff") { whole.bounds.high.y } else { highest_of(left) }
  for point in left {
    expect whole.density(point) > 0
    if point.y <= floor { expect field.density(point) == 0 }
    if point.y > mix(floor, top, 0.1001) { expect field.density(point) == whole.density(point) }
  }
}

fn highest_of(points: [Vec3]) -> F32 {
  points.map(point => point.y).max() else panic("there are points")
}

test "what a floor leaves of a cloud doesn't depend on a shape that's elsewhere" (seed: u32) {
  var rng = random.new(seed)
  shapes = without_floor(random_description(edit rng)).join("\n")
  box = field_of(shapes).bounds
  source = "floor at {box.center().y}\n{shapes}\n"
  elsewhere = Lump {
    ..random_lump(edit rng),
    center: vec3(if box.center().x < 0 { 10_000 } else { -10_000 }, box.center().y, 0),
  }

  (field, wider) = (field_of(source), field_of(source + elsewhere.line("puff")))
  for point in points_near(field, edit rng) { expect wider.density(point) == field.density(point) }
}

test "a sweep gives exactly the density of each point alone" (seed: u32, count: u8) {
  var rng = random.new(seed)
  source = random_description(edit rng)
  field = field_of(source)
  box = field.bounds.local()
  points = box.corners()
    + List.filled_by(4 * Int(count), _ => box.high.map(side => side * F32(rng.float())))
  (x, y, z) = (points.map(it => it.x), points.map(it => it.y), points.map(it => it.z))
  expect field.local_densities(Points { x, y, z })
    == points.map(point => field.density(field.bounds.to_world(point)))
}

test "a shape of any proportions gets all of its points, and they're in its cloud" {
  set_time_limit(120s)
  shape = each(
    "puff at 9999 9999 9999 radius 0.01 rough 1",
    "puff at 0 0 0 radius 0.01 10000 10000",
    "puff at 0 0 0 radius 1 rough 0\nfloor at 0.9",
    "wisp from -10000 -10000 -10000 to 10000 10000 10000 radius 0.01",
    "wisp from 0 0 0 to 0.01 0.01 0.01 radius 10000 rough 0",
    "wisp from 0 0 0 to 0.01 0 0 bend 0 10000 0 radius 0.01",
    "wisp from 0 0 0 to 4 0 0 bend -1 30 0 radius 0.01",
  )
  field = field_of(shape)
  points = field.points_inside(0)
  expect points.size == 256 and points.all(point => field.density(point) > 0)
}

test "even a puff's top thousandth gets some points" {
  expect field_of("puff at 0 0 0 radius 1 rough 0\nfloor at 0.998").points_inside(0) != []
}

fn mean_of(points: [Vec3], measure: fn(Vec3) -> F32) -> F32 {
  points.sum(measure) / F32(points.size)
}

test "a shape's points are spread as those are that hit it from all over its box" (seed: u32) {
  set_time_limit(120s)
  var rng = random.new(seed)
  wisp = Wisp { ..random_wisp(edit rng), radius: 1, rough: 0 }
  field = if rng.chance(0.3) { field_of(random_lump(edit rng).line("puff")) } else { wisp.field() }
  box = field.bounds
  var hits = List<Vec3>()
  while hits.size < 1024 {
    point = box.low + box.size() * origin.map(_ => F32(rng.float()))
    if field.density(point) > 0 { hits.push(point) }
  }

  // Each limit is over five standard deviations.
  points = field.points_inside(0)
  for axis in 0..3 {
    gap = mean_of(points, it => it.component(axis)) - mean_of(hits, it => it.component(axis))
    expect gap.abs() < 0.12 * box.size().component(axis)
  }

  peak = hits.map(point => field.density(point)).max() else panic("there are hits")
  gap = mean_of(points, it => field.density(it)) - mean_of(hits, it => field.density(it))
  expect gap.abs() < 0.17 * peak
}

test "a shape only has points where it has cloud left" {
  set_time_limit(120s)
  puff = "puff at 0 0 0 radius 1 rough 0"
  gone = each(
    "{puff} density 0",
    "{puff} density 1e-10",
    "{puff}\nhollow at 0 0 0 radius 3",
    "hollow at 0 0 0 radius 1",
    "puff at 0 0 0 radius 1 rough 1\nfloor at 1.299",
  )
  expect field_of("{gone}\npuff at 0 0 0 radius 2").points_inside(0) == []
}

test "a hollow takes a shape's points just where it removes all of the shape" {
  (puff, hollow) = ("puff at 0 0 0 radius 1 rough 0", "hollow at 0 0 0 radius 1 rough 0")
  whole = field_of(puff).points_inside(0)
  expect field_of("{hollow}\n{puff}").points_inside(1) == whole
  expect field_of("{puff}\n{hollow} density 0.99").points_inside(0) == whole

  shell = field_of("{puff}\n{hollow}").points_inside(0)
  expect shell.size == 256 and shell.all(point => point.length() > 0.899)
}

test "a sweep in world coordinates gives exactly the density of each point alone" (seed: u32) {
  var rng = random.new(seed)
  field = field_of(random_description(edit rng))
  points = points_near(field, edit rng)
  expect field.densities(points) == points.map(point => field.density(point))
}

test "a sky that's been cleared has no cloud, until the least shape is added" (seed: u32) {
  set_time_limit(120s)
  var rng = random.new(seed)
  lump = random_lump(edit rng)
  cleared = match rng.below(3) {
    0 => Lump { ..lump, density: 0 }.line("puff")
    1 => lump.line("puff")
      + Lump { ..lump, radii: lump.radii * 1.5, density: 1, rough: 0 }.line("hollow")
    else => "wisp from 0 0 0 to 0 -4 0 radius 1\nfloor at 0\n"
  }

  expect not field_of(cleared).has_cloud()

  (start, axis) = (vec3(0, 2000, 0), random_direction(edit rng) * F32(0.1 + 1000 * rng.float()))
  least = if rng.chance(0.5) {
    "puff at {words_of(start)}"
  } else {
    "wisp from {words_of(start)} to {words_of(start + axis)}"
  }

  expect field_of("{cleared}{least} radius 0.01 rough 0.3 density 0.001").has_cloud()
}

test "a shape is in open air just where there'd be no cloud without its line" (seed: u32) {
  check_open_air(seed)
}

test "that's so where a hollow leaves so little cloud that it's rounded away" {
  check_open_air(3_061_815_640)
}

fn check_open_air(seed: u32) {
  var rng = random.new(seed)
  source = random_description(edit rng)
  field = field_of(source)
  shape = rng.below(field.shape_count())

  // The speck is far above the rest, and keeps the description from being empty.
  var lines = source.lines()
  lines[field.line_of(shape) - 1] = "puff at 0 10000 0 radius 0.01"
  others = field_of(lines.join("\n"))
  points = field.points_inside(shape)
  expect field.in_open_air(shape, points) == points.map(point => others.density(point) == 0)
}
