// Reads an artist's description of a cloud. README.md describes the language.
import shading { Vec3 }
import vectors

// Within these limits, an F32 can still tell the sides of the smallest shape apart at the greatest
// distance from the origin.
const max_coordinate: F32 = 10_000
const min_radius: F32 = 0.01

// A wisp's limits apply to its numbers as they're written, since rounding its ends to F32 can
// change a short one's length by a tenth. The slack allows for the rounding that's left.
type Written = vectors.Vec3<F64>
const slack = 1.001

pub data Ball { center: Vec3, radii: Vec3 }

// A streak whose middle is pushed aside by `bend`, but not back past either of its ends.
pub data Streak { from: Vec3, to: Vec3, bend: Vec3, radius: F32 }
  where not surely_passes_an_end(from, to, bend)

pub type Form = puff(Ball) | hollow(Ball) | wisp(Streak)

pub data Shape { line: Int, form: Form, density: F32, rough: F32, seed: u32 }

// There's at least one puff or wisp among the shapes.
pub data Description { shapes: List<Shape>, floor: F32? }

pub type Mistake = on_line(Int, Text) | not_text | no_cloud

Mistake is Shown {
  fn text(self) -> Text {
    match self {
      :on_line(number, problem) => "line {number}: {problem}"
      :not_text => "a description has to be UTF-8 text"
      :no_cloud => "a cloud needs at least one puff or wisp"
    }
  }
}

type BadLine { problem: Text }

pub fn parse(source: [u8]) -> Description fails Mistake {
  text = source.utf8() else fail Mistake.not_text
  refuse_lone_returns(source)
  var description = Description { shapes: [], floor: none }
  for index, line in text.trim_prefix("\u{feff}").lines() {
    number = index + 1
    description.add_line(number, line.cut('#').0) catch e {
      fail Mistake.on_line(number, e.problem)
    }
  }

  if description.shapes.all(shape => shape.form is :hollow(_)) { fail Mistake.no_cloud }
  description
}

// An editor may show one as the end of a line, while a comment would run on past it.
fn refuse_lone_returns(source: [u8]) {
  var number = 1
  for at, byte in source {
    if byte == '\n' { number += 1 }
    if byte == '\r' and source.get(at + 1) != '\n' {
      fail Mistake.on_line(number, "a carriage return has to be followed by a line feed")
    }
  }
}

fn Description.add_line(edit self, number: Int, line: Str) {
  var clauses = Clauses.of(line)
  kind = clauses.kind else return
  if kind == "floor" {
    if @floor is not none { fail BadLine { problem: "there's already a floor" } }
    @floor = F32(clauses.number("at", -max_coordinate, max_coordinate) else fail missing("at"))
  } else {
    @shapes.push(clauses.shape(number, kind))
  }

  if clauses.unread.keys().first() is some(word) {
    fail BadLine { problem: "a {kind} has no `{word}`" }
  }
}

// A line's first word, and the numbers after each of its other words.
type Clauses { kind: Text?, unread: Map<Text, List<F64>> }

fn Clauses.of(line: Str) -> Clauses {
  words = line.words().list()
  var unread = Map<Text, List<F64>>(), name: Str? = none
  for word in words.last_items(max(words.size - 1, 0)) {
    if word.to_float() is some(number) {
      owner = name else fail BadLine { problem: "expected a word such as `at` before {word}" }
      unread.get_or_insert(owner, []).push(number)
    } else {
      if unread.has(word) { fail BadLine { problem: "`{word}` is given twice" } }
      unread[word] = []
      name = word
    }
  }

  Clauses { kind: words.first(), unread }
}

fn Clauses.shape(edit self, line: Int, kind: Str) -> Shape {
  form: Form = match kind {
    "puff" => :puff(@ball())
    "hollow" => :hollow(@ball())
    "wisp" => :wisp(@streak())
    else => fail BadLine { problem: "expected puff, hollow, wisp or floor, but found `{kind}`" }
  }

  Shape {
    line,
    form,
    density: F32(@number("density", 0, 1) else 1),
    rough: F32(@number("rough", 0, 1) else 0.6),
    seed: @seed(),
  }
}

fn Clauses.ball(edit self) -> Ball {
  center = @point("at") else fail missing("at")
  radii = match @numbers("radius", min_radius, max_coordinate) else fail missing("radius") {
    [r] => Written { x: r, y: r, z: r }
    [x, y, z] => Written { x, y, z }
    else => fail BadLine { problem: "`radius` takes one number or three" }
  }

  Ball { center: center.to_f32(), radii: radii.to_f32() }
}

fn Clauses.streak(edit self) -> Streak {
  from = @point("from") else fail missing("from")
  to = @point("to") else fail missing("to")
  if slack * (to - from).length() < min_radius {
    fail BadLine { problem: "a wisp's ends have to be apart" }
  }

  radius = @number("radius", min_radius, max_coordinate) else fail missing("radius")
  bend = @point("bend") else Written.zero()
  if passes_an_end(to - from, bend) {
    fail BadLine { problem: "`bend` can push a wisp along its length by at most a quarter of it" }
  }

  Streak { from: from.to_f32(), to: to.to_f32(), bend: bend.to_f32(), radius: F32(radius) }
}

// Whether a bend would carry a streak's core back past one of its ends, which it does if it pushes
// the middle along the axis by over a quarter of the length.
fn passes_an_end(axis: Written, bend: Written) -> Bool {
  4 * bend.dot(axis).abs() > slack * axis.length_squared()
}

// Whether `passes_an_end` holds of all the written numbers that round to these.
fn surely_passes_an_end(from: Vec3, to: Vec3, bend: Vec3) -> Bool {
  axis = to.to_f64() - from.to_f64()

  // Rounding the ends moves the axis by up to a quarter of this. Rounding the bend changes the push
  // by no more than that can, and the other half is to spare.
  error = (from.to_f64().abs() + to.to_f64().abs()) * F64(2 * F32.epsilon())
  least_push = bend.to_f64().dot(axis).abs() - bend.to_f64().abs().dot(error)
  4 * least_push > slack * (axis.abs() + error).length_squared()
}

fn Clauses.seed(edit self) -> u32 {
  seed = @number("seed", 0, 1_000_000) else return 0
  if seed != seed.floor() { fail BadLine { problem: "`seed` takes a whole number" } }
  u32(seed)
}

fn Clauses.point(edit self, name: Str) -> Written? {
  numbers = try @numbers(name, -max_coordinate, max_coordinate)
  [x, y, z] = numbers else fail BadLine { problem: "`{name}` takes three numbers" }
  Written { x, y, z }
}

fn Clauses.number(edit self, name: Str, low: F32, high: F32) -> F64? {
  numbers = try @numbers(name, low, high)
  [number] = numbers else fail BadLine { problem: "`{name}` takes one number" }
  number
}

// Removes a clause and returns its numbers, or none if the line doesn't have it.
fn Clauses.numbers(edit self, name: Str, low: F32, high: F32) -> List<F64>? {
  numbers = try @unread.swap_remove(name)
  if not numbers.all(number => low <= F32(number) <= high) {
    fail BadLine { problem: "`{name}` has to be from {low} to {high}" }
  }

  numbers
}

fn missing(name: Str) -> BadLine { BadLine { problem: "`{name}` is missing" } }
