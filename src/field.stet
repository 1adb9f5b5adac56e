// The detailed density field that a description stands for, in world coordinates.
part floor, interior, sweep

import math { tau }
import parallel
import random
import shading { Vec3, mix, smoothstep, vec3 }
import ./bounds { Bounds }
import ./bundle { Bundle, Points, lanes }
import ./description { Ball, Description, Shape, Streak }
import ./noise

// These are in radii. At full roughness, billows raise a ball's surface by up to `billow_rise`,
// and the creases between them sink it by up to `crease_depth`.
const billow_rise: F32 = 0.3
const crease_depth: F32 = 0.6
const edge_width: F32 = 0.1

// A wisp is much thinner than a puff of the same `density`.
const wisp_density: F32 = 0.25

// A shape, with a box outside which it has no effect. It fades in from the floor to `base_top`.
type Part {
  shape: Shape,
  reach: Bounds,
  seed: u32,
  floor: F32 = -F32.infinity(),
  base_top: F32 = -F32.infinity(),
}

pub type Field {
  parts: List<Part>,
  clearings: List<Part>,  // the hollows among those that can remove everything
  pub readonly bounds: Bounds,
}

pub type AllBelowFloor {}

AllBelowFloor is Shown {
  fn text(self) -> LogLine { "the whole cloud is below its floor" }
}

pub fn Field.of(description: Description) -> Field fails AllBelowFloor {
  parts = parallel
    .map(description.shapes, shape => Part.of(shape, description.floor))
    .filter_map(part => part)
  boxes = parts.filter(part => not part.is_hollow()).map(part => part.reach)
  var bounds = boxes.first() else fail AllBelowFloor {}
  for box in boxes { bounds = bounds.union(box) }
  clearings = parts.filter(part => part.is_hollow() and part.shape.density == 1)
  Field { parts, clearings, bounds }
}

// Returns none if the floor removes the whole shape. A hollow has no cloud for it to remove.
fn Part.of(shape: Shape, floor: F32?) -> Part? {
  whole = Part { shape, reach: reach_of(shape), seed: seed_of(shape) }
  level = floor else return whole
  if whole.is_hollow() { return whole }

  above = Bounds { ..whole.reach, low: Vec3 { ..whole.reach.low, y: level } }
  reach = try whole.reach.intersection(above)
  Part { ..whole, reach, floor: level, base_top: base_top_of(shape, reach, level) }
}

// Returns a box around each shape, which is where the detail is. There's at least one.
pub fn Field.shape_boxes(self) -> List<Bounds> {
  @parts.filter_map(part => part.reach.intersection(@bounds))
}

// Shapes are applied in order, so a hollow only carves what came before it. This is the field's
// definition, and `local_densities` is the fast way to get the same numbers.
pub fn Field.density(self, point: Vec3) -> F32 {
  var density = F32(0)
  for part in @parts {
    if not part.reach.has(point) { continue }
    amount = part.amount(point)
    density = if part.is_hollow() { density * (1 - amount) } else { blend(density, amount) }
  }

  density
}

inline fn Part.is_hollow(self) -> Bool { @shape.form is :hollow(_) }

// Returns the density that a shape has by itself, or the share that a hollow removes.
fn Part.amount(self, point: Vec3) -> F32 {
  if not @reach.has(point) { return 0 }
  amount_without_floor(@shape, @seed, point) * @above_floor(point)
}

inline fn amount_without_floor(shape: Shape, seed: u32, point: Vec3) -> F32 {
  match shape.form {
    :puff(ball) | :hollow(ball) => shape.density * ball_cover(ball, shape.rough, seed, point)
    :wisp(streak) => wisp_density * shape.density * streak_cover(streak, shape.rough, seed, point)
  }
}

// Overlapping shapes thicken each other, but never past 1.
inline fn blend(a: F32, b: F32) -> F32 { 1 - (1 - a) * (1 - b) }

// Returns how far inside a billowing ball the point is, from 0 outside to 1 under its skin.
fn ball_cover(ball: Ball, rough: F32, seed: u32, point: Vec3) -> F32 {
  offset = point - ball.center
  depth = 1 + rough * billow_rise - (offset / ball.radii).length()
  deepest_crease = rough * (billow_rise + crease_depth)
  if depth <= 0 { return 0 }
  if depth >= deepest_crease + edge_width { return 1 }

  // Billows stay round on a stretched ball.
  at = offset / ((ball.radii.x + ball.radii.y + ball.radii.z) / 3)
  crease = 0.6 * noise.cells(at * 1.9, seed)
    + 0.28 * noise.cells(at * 4.3, seed +% 1)
    + 0.12 * noise.cells(at * 9.7, seed +% 2)
  smoothstep(0, edge_width, depth - deepest_crease * crease)
}

// A wisp tapers to both ends, and is frayed into strands that run along it.
fn streak_cover(streak: Streak, rough: F32, seed: u32, point: Vec3) -> F32 {
  axis = streak.to - streak.from
  along = slice_through(axis, streak.bend, point - streak.from) else return 0
  arch = 4 * along * (1 - along)
  across = (point - streak.from - axis * along - streak.bend * arch) / streak.radius
  depth = arch.sqrt() - across.length()
  if depth <= 0 { return 0 }

  at = across * 3.2 + axis * (along * 0.3 / streak.radius)
  strands = 0.75 * noise.smooth(at, seed) + 0.25 * noise.smooth(at * 2.3, seed +% 1)
  smoothstep(0, 0.7, depth) * mix(1, smoothstep(0.5, 0.8, strands), min(2 * rough, 1))
}

// A wisp is a stack of parallel slices, each centered on its core, which is at
// `axis * t + bend * 4 * t * (1 - t)` as t goes from 0 to 1. Returns the t of the slice that holds
// the point at `offset` from the wisp's start, or none if that's beyond an end.
fn slice_through(axis: Vec3, bend: Vec3, offset: Vec3) -> F32? {
  // With no bend, or one at right angles, the slices face along the axis and are evenly spaced.
  if axis.dot(bend) == 0 {
    return between_ends(offset.dot(axis) / axis.length_squared())
  }

  // In the direction that the slices face, the core has covered t + lead * t * (1 - t) of the span
  // between its ends. The limit on a bend keeps that rising, apart from rounding at a tip, so only
  // one slice holds the point.
  facing = slice_facing(axis, bend)
  span = axis.dot(facing)
  lead = (bend * 4).dot(facing) / span
  covered = try between_ends(offset.dot(facing) / span)

  // This form of the quadratic's root stays accurate as lead nears 0.
  between_ends(2 * covered / (1 + lead + ((1 + lead) * (1 + lead) - 4 * lead * covered).sqrt()))
}

// The core sets out along axis + turn, and arrives along axis - turn. The slices face between the
// two, since the wisp would be paper thin wherever its core met them edge on.
inline fn slice_facing(axis: Vec3, bend: Vec3) -> Vec3 {
  turn = bend * 4
  axis - turn * (axis.dot(turn) / (axis.length_squared() + turn.length_squared()))
}

// This also rules out the NaN or infinity that rounding can give at a wisp's very tip.
fn between_ends(share: F32) -> F32? {
  if 0 < share < 1 { share } else { none }
}

fn reach_of(shape: Shape) -> Bounds {
  match shape.form {
    :puff(ball) | :hollow(ball) =>
      Bounds.around(ball.center, ball.radii * (1 + shape.rough * billow_rise))
    :wisp(streak) => {
      // A parabola stays inside the trapezoid that its tangents make at its ends and its middle.
      quarter = (streak.to - streak.from) / 4
      radii = vec3(streak.radius, streak.radius, streak.radius)
      Bounds.around(streak.from, radii)
        .union(Bounds.around(streak.from + quarter + streak.bend, radii))
        .union(Bounds.around(streak.to - quarter + streak.bend, radii))
        .union(Bounds.around(streak.to, radii))
    }
  }
}

// A shape's detail depends only on its own line, so editing one leaves the others as they were.
fn seed_of(shape: Shape) -> u32 {
  anchor = match shape.form {
    :puff(ball) | :hollow(ball) => ball.center
    :wisp(streak) => streak.from
  }

  noise.hash(i32(anchor.x * 100), i32(anchor.y * 100), i32(anchor.z * 100), shape.seed)
}
