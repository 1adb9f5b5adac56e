import random
import shading { vec3 }
import sim
import tasks

fn mistake_in(source: [u8]) -> Text {
  _ = parse(source) catch e { return "{e}" }
  "none"
}

test "every kind of line is read, with its words in any order" {
  source = """
    # A comment, and then a blank line.

    puff at 1 2 3 radius 0.5  # another comment
    hollow radius 1 2 3 rough 0 at -1 0 0 density 0.25 seed 7
    wisp from 0 0 0 to 4 0 0 bend 0 1 0 radius 0.25
    floor at -0.5
    """
  puff = Ball { center: vec3(1, 2, 3), radii: vec3(0.5, 0.5, 0.5) }
  hollow = Ball { center: vec3(-1, 0, 0), radii: vec3(1, 2, 3) }
  wisp = Streak { from: vec3(0, 0, 0), to: vec3(4, 0, 0), bend: vec3(0, 1, 0), radius: 0.25 }
  expect parse(source).floor == -0.5
  expect parse(source).shapes == [
    Shape { line: 3, form: :puff(puff), density: 1, rough: 0.6, seed: 0 },
    Shape { line: 4, form: :hollow(hollow), density: 0.25, rough: 0, seed: 7 },
    Shape { line: 5, form: :wisp(wisp), density: 1, rough: 0.6, seed: 0 },
  ]
}

test "a file from a Windows editor is read" {
  expect mistake_in("\u{feff}puff at 0 0 0\tradius 1\r\nfloor at 0\r\n") == "none"
}

table Writing   | text: Str                               | shapes: Int {
  nothing       | ""                                      | 0
  comment       | "# puff"                                | 0
  puff          | "puff at 0 0 0 radius 1"                | 1
  remarked_wisp | "wisp from 0 0 0 to 1 0 0 radius 1 # é" | 1
}

table Ending | text: Str | is_usual: Bool {
  lf         | "\n"      | true
  cr_lf      | "\r\n"    | true
  cr         | "\r"      | false
  two_crs_lf | "\r\r\n"  | false
}

test "every shape is read, however the lines end, or the description is refused" (
  lines: [(Writing, Ending)],
) {
  source = "puff at 0 0 0 radius 1\n" + lines.map(line => "{line.0.text}{line.1.text}").join("")
  read = parse(source) catch _ {
    expect not lines.all(line => line.1.is_usual)
    return
  }

  expect read.shapes.size == 1 + lines.sum(line => line.0.shapes)
}

test "a lone carriage return is refused anywhere, by its line as LFs count it" {
  (source, line) = each(
    ("\r", 1),
    ("puff at 0 0 0\rradius 1\n", 1),
    ("puff at 0 0 0 radius 1\r\r\n", 1),
    ("puff at 0 0 0 radius 1\r\n\n# a\rb\rc\n\r", 3),
    ("\u{feff}blob\npuff at 0 0 0 radius 1\r", 2),
  )
  expect mistake_in(source) == "line {line}: a carriage return has to be followed by a line feed"
}

test "a mistake is reported with its line" {
  (line, problem) = each(
    ("blob at 0 0 0", "expected puff, hollow, wisp or floor, but found `blob`"),
    ("puff 0 0 0", "expected a word such as `at` before 0"),
    ("puff radius 1", "`at` is missing"),
    ("puff at 0 0 radius 1", "`at` takes three numbers"),
    ("puff at 0 0 nan radius 1", "`at` takes three numbers"),
    ("puff at 0 0 1e99 radius 1", "`at` has to be from -10000 to 10000"),
    ("puff at 0 0 0 radius 1 2", "`radius` takes one number or three"),
    ("puff at 0 0 0 radius 0", "`radius` has to be from 0.01 to 10000"),
    ("puff at 0 0 0 radius 1 at 1 1 1", "`at` is given twice"),
    ("puff at 0 0 0 radius 1 bend 0 1 0", "a puff has no `bend`"),
    ("puff at 0 0 0 radius 1 density 1.5", "`density` has to be from 0 to 1"),
    ("puff at 0 0 0 radius 1 rough", "`rough` takes one number"),
    ("puff at 0 0 0 radius 1 seed 0.5", "`seed` takes a whole number"),
    ("puff at 0 0 0 radius 1 seed 999999.99", "`seed` takes a whole number"),
    ("wisp from 1 1 1 to 1 1 1 radius 1", "a wisp's ends have to be apart"),
    ("floor at 1", "there's already a floor"),
  )
  expect mistake_in("floor at 0\n{line}") == "line 2: {problem}"
}

test "a bend may push a wisp along by a quarter of its length, and no further" {
  at_limit = each(
    "from 0 0 0 to 4 0 0 bend 1 9 0",
    "from 0 0 0 to 4 3 0 bend -1 -0.75 0",
    "from 100.3 0 0 to 100.7 0 0 bend 0.1 0 0",
    "from 0.3 0 0 to 0.7 0 0 bend 0.1 0 0",
  )
  expect mistake_in("wisp {at_limit} radius 1") == "none"

  too_far = each(
    "from 0 0 0 to 4 0 0 bend 1.01 0 0",
    "from 0 0 0 to 4 3 0 bend 0 -2.1 0",
    "from 0 0 0 to 2 1 0 bend 3 1 1",
    "from 0 0 0 to 0.01 0 0 bend 10000 0 0",
  )
  expect mistake_in("# A comment.\nwisp {too_far} radius 1")
    == "line 2: `bend` can push a wisp along its length by at most a quarter of it"
}

test "rounding doesn't refuse a wisp that's exactly at a limit" {
  at_limit = each("from 1 0 0 to 1.01 0 0", "from 9000.2 0 0 to 9000.6 0 0 bend 0.1 0 0")
  expect mistake_in("wisp {at_limit} radius 0.01") == "none"
}

// Takes ten-thousandths, in which the limits can be worked out exactly.
fn words_of(numbers: [Int]) -> Text { numbers.map(number => "{number}e-4").join(" ") }

test "the limits on a wisp go by its numbers as they're written, wherever it is" (seed: u32) {
  var rng = random.new(seed)
  for _ in 0..20 {
    reach = rng.choice([0, 10_000, 1_000_000, 99_000_000]) else 0
    from = List.filled_by(3, _ => rng.between(-reach, reach))

    // The wisp is 20 times `size` long, and its bend pushes it 5 times `push` along that.
    size = rng.choice([4, 5, 6, 50, 200]) else 5
    push = (size + rng.between(-1, 1)) * (rng.choice([-1, 0, 1]) else 0)
    aside = rng.choice([0, 10, 100_000]) else 0
    to = [from[0] + 12 * size, from[1] + 16 * size, from[2]]
    bend = [3 * push - 4 * aside, 4 * push + 3 * aside, aside]
    line = "wisp from {words_of(from)} to {words_of(to)} bend {words_of(bend)} radius 1"
    expect (mistake_in(line) == "none") == (20 * size >= 100 and push.abs() <= size)
  }
}

fn can_build_streak(from: Vec3, to: Vec3, bend: Vec3) -> Bool {
  sim.allow_panics(1)
  _ = tasks.isolated(() => Streak { from, to, bend, radius: 1 }) catch _ { return false }
  true
}

test "no code can build a streak that doubles back" {
  expect can_build_streak(vec3(0, 0, 0), vec3(4, 0, 0), vec3(1, 0, 0))
  expect not can_build_streak(vec3(0, 0, 0), vec3(4, 0, 0), vec3(1.1, 0, 0))
}

fn random_vector(edit rng: random.Rng, lengths: [F64]) -> Written {
  Written.zero().map(_ => rng.normal()).normalize_or_zero() * lengths[rng.below(lengths.size)]
}

test "no streak of any size or slope can be built well past the limit" (seed: u32) {
  var rng = random.new(seed)
  axis = random_vector(edit rng, [0.01, 4, 400])
  from = random_vector(edit rng, [0, 1, min(2000 * axis.length(), 9000)])
  aside = axis.cross(random_vector(edit rng, [0, 1]))
  bend = axis * each(-0.26, 0.26, 3.0) + aside
  expect not can_build_streak(from.to_f32(), (from + axis).to_f32(), bend.to_f32())
}

test "a wisp that uses all of the parser's slack is still a streak once it's rounded" (seed: u32) {
  var rng = random.new(seed)
  for _ in 0..50 {
    from = random_vector(edit rng, [0, 1e-40, 1, 100, 9500])
    axis = random_vector(edit rng, [0.009991, 0.1, 4, 400])
    aside = axis.normalize_or_zero().cross(random_vector(edit rng, [0, 0.01, 1, 9800]))
    bend = axis * (if rng.chance(0.5) { 0.2502499 } else { -0.2502499 }) + aside
    to = from + axis
    line = "wisp from {from.x} {from.y} {from.z} to {to.x} {to.y} {to.z} radius 1"
      + " bend {bend.x} {bend.y} {bend.z}"
    is_allowed = 4 * bend.dot(to - from).abs() <= 1.001 * (to - from).length_squared()
    expect (mistake_in(line) == "none") == is_allowed
  }
}

test "a description needs text, and something to see" {
  expect parse([0xff]) fails :not_text
  expect parse(each("", "# nothing", "hollow at 0 0 0 radius 1")) fails :no_cloud
}

test "a changed or cut description never causes a panic" (position: u16, new_byte: u8?) {
  var source = copy "puff at 0 0 0 radius 1 seed 3\nwisp from 0 0 0 to 1e1 0 0 radius 1".bytes
  at = Int(position) % source.size
  if new_byte is some(byte) { source[at] = byte } else { source.truncate(at) }
  _ = mistake_in(source)
}
