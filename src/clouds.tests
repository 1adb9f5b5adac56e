// Random shapes and descriptions, for the tests of the field and its parts.
import random
import shading { Vec3, vec3 }
import ./description
import ./field { Field }

pub const origin = vec3(0, 0, 0)

pub fn field_of(source: Str) -> Field { Field.of(description.parse(source)) }

pub fn words_of(v: Vec3) -> Text { "{v.x} {v.y} {v.z}" }

pub fn random_direction(edit rng: random.Rng) -> Vec3 {
  origin.map(_ => F32(rng.normal())).normalize_or_zero()
}

// A ball as the artist means it, at any scale. Its words suit a puff or a hollow.
pub data Lump { center: Vec3, radii: Vec3, density: F32, rough: F32, seed: Int }

pub fn random_lump(edit rng: random.Rng) -> Lump {
  size = F32(rng.choice([0.05, 1, 1, 500]) else 1)
  Lump {
    center: random_direction(edit rng) * size * F32(10 * rng.float()),
    radii: origin.map(_ => size * F32(0.2 + 2 * rng.float())),
    density: F32(rng.choice([1, 0.01 + 0.99 * rng.float()]) else 1),
    rough: F32(rng.choice([0, 1, rng.float()]) else 0),
    seed: rng.below(1_000_001),
  }
}

pub fn Lump.line(self, kind: Str) -> Text {
  place = "at {words_of(@center)} radius {words_of(@radii)}"
  "{kind} {place} density {@density} rough {@rough} seed {@seed}\n"
}

// The point that's some number of radii from the center.
pub fn Lump.point(self, direction: Vec3, distance: F32) -> Vec3 {
  @center + direction * @radii * distance
}

// A wisp as the artist means it. Its bend is `push` times its length, plus `aside` at right angles.
pub data Wisp { from: Vec3, axis: Vec3, push: F32, aside: Vec3, radius: F32, rough: F32 }

// Any slope, and any direction of bend, often purely along the wisp or exactly at the limit.
pub fn random_wisp(edit rng: random.Rng) -> Wisp {
  axis = random_direction(edit rng) * F32(1 + 4 * rng.float())
  Wisp {
    from: random_direction(edit rng) * 3,
    axis,
    push: F32(rng.between(-5, 5)) / 20,
    aside: axis.cross(random_direction(edit rng)) * F32(rng.below(5)).powi(2) / 10,
    radius: F32(0.1 + 0.4 * rng.float()),
    rough: F32(rng.below(3)) / 2,
  }
}

pub fn Wisp.bend(self) -> Vec3 { @axis * @push + @aside }

pub fn Wisp.unbent(self) -> Wisp { Wisp { ..self, push: 0, aside: origin } }

// The parabola through both ends and the bent middle, as `t` goes from 0 to 1.
pub fn Wisp.core(self, t: F32) -> Vec3 { @from + (@axis * t + @bend() * (1 - (2 * t - 1).powi(2))) }

pub fn Wisp.line(self) -> Text {
  // Far away, writing the ends as F32s would change the axis.
  (from, to) = (@from.to_f64(), @from.to_f64() + @axis.to_f64())
  ends = "from {from.x} {from.y} {from.z} to {to.x} {to.y} {to.z}"
  "wisp {ends} bend {words_of(@bend())} radius {@radius} rough {@rough}\n"
}

pub fn Wisp.field(self) -> Field { field_of(@line()) }

// Overlapping shapes of every kind, at any scale and distance, with hollows anywhere among them.
pub fn random_description(edit rng: random.Rng) -> Text {
  size = F32(rng.choice([0.04, 1, 1, 500]) else 1)
  center = random_direction(edit rng) * F32(rng.choice([0, 7000]) else 0)
  var text = "puff at {words_of(center)} radius {size}\n"
  if rng.chance(0.5) { text.add("floor at {center.y - size * F32(rng.float())}\n") }
  for _ in 0..rng.below(25) {
    at = center + random_direction(edit rng) * size * F32(1.5 * rng.float())
    radii = origin.map(_ => size * F32(0.25 + rng.float()))
    text.add(match rng.below(5) {
      0 => "hollow at {words_of(at)} radius {words_of(radii)}"
      1 => "wisp from {words_of(at)} to {words_of(at + radii * 2)} radius {radii.x}"
      else => "puff at {words_of(at)} radius {words_of(radii)}"
    })

    density = rng.choice([1, 1, 1, 0, 0.01, 0.7]) else 1
    text.add(" density {density} rough {rng.choice([0, 0.05, 0.6, 1]) else 0}\n")
  }

  text
}

pub fn without_floor(source: Str) -> List<Str> {
  source.lines().filter(line => not line.starts_with("floor"))
}
