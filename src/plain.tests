// A slow and obvious version of the model, in F64, for tests to compare with. It shares no code or
// constants with the real one, so it also pins down what a saved model's numbers mean.
import random
import shading { Vec3, vec3 }
import ./bounds { Bounds }
import ./model { Model }
import ./placement { Placement, Vector }

pub data Plain { tables: List<F64>, weights: List<F64> }

pub fn of(model: Model) -> Plain {
  Plain { tables: model.tables.map(x => F64(x)), weights: model.weights.map(x => F64(x)) }
}

// Each of a point's 64 corners, as its level, where its features start, and its share of the blend.
pub fn corners(point: Vec3) -> List<(Int, Int, F64)> {
  var found = List<(Int, Int, F64)>()
  for level, resolution in [11, 17, 27, 41, 64, 97, 149, 229] {
    at = (point * F32(resolution)).to_f64()
    for x in Int(at.x)..=Int(at.x) + 1 {
      for y in Int(at.y)..=Int(at.y) + 1 {
        for z in Int(at.z)..=Int(at.z) + 1 {
          slot = (x ^ (y * 2_654_435_761) ^ (z * 805_459_861)) % 8192
          share = nearness(at.x, x) * nearness(at.y, y) * nearness(at.z, z)
          found.push((level, (level * 8192 + slot) * 4, share))
        }
      }
    }
  }

  found
}

fn nearness(position: F64, corner: Int) -> F64 { 1 - (position - F64(corner)).abs() }

pub fn Plain.output(self, point: Vec3) -> F64 {
  var features = [0.0; 32]
  for (level, start, share) in corners(point) {
    for k in 0..4 { features[level * 4 + k] += share * @tables[start + k] }
  }

  var output = @weights[1088]
  for unit in 0..32 {
    var sum = @weights[1024 + unit]
    for i, feature in features { sum += feature * @weights[i * 32 + unit] }
    output += max(sum, 0) * @weights[1056 + unit]
  }

  output
}

// A model whose outputs are spread below 0, from 0 to 1, and above 1.
pub fn random_model(seed: Int) -> Model {
  var rng = random.new(seed)
  tables = List.filled_by(8 * 8192 * 4, _ => F32(2 * rng.float() - 1))
  var weights = List.filled_by(1089, _ => F32(rng.float() - 0.5))
  for unit in 0..32 { weights[1024 + unit] *= 0.1 }
  weights[1088] = 0.5
  Model { bounds: Bounds { low: vec3(-2, 1, 0), high: vec3(2, 3, 1) }, tables, weights }
}

// A model with stretches of clear air between its clouds, as a fitted one has.
pub fn patchy_model(seed: Int) -> Model {
  model = random_model(seed)
  tables =
    List.filled_by(model.tables.size, at => model.tables[at] / F32(1 + at / (8192 * 4)).powi(2))
  var weights = model.weights
  weights[1088] = 0
  Model { ..model, tables, weights }
}

pub fn random_points(seed: Int, count: Size) -> List<Vec3> {
  var rng = random.new(seed)
  List.filled_by(count, _ => vec3(F32(rng.float()), F32(rng.float()), F32(rng.float())))
}

pub fn random_vector(edit rng: random.Rng, reach: F64) -> Vector {
  Vector.zero().map(_ => reach * (2 * rng.float() - 1))
}

// A model that fills its box with one density.
pub fn fog(density: F32) -> Model {
  var weights = List.filled(1089, F32(0))
  weights[1088] = density.sqrt()
  Model { ..random_model(0), weights }
}

// The column and row at which a level pinhole camera sees a point. It goes by the camera's angles.
pub fn pixel_of(point: Vector, camera: Placement, width: Int, height: Int) -> (F64, F64) {
  (aim, offset) = (camera.target - camera.eye, point - camera.eye)
  turn = if aim.x == 0 and aim.z == 0 { 0.0 } else { aim.x.atan2(-aim.z) }
  tilt = aim.y.atan2(aim.x.hypot(aim.z))
  right = offset.x * turn.cos() + offset.z * turn.sin()
  ahead = offset.x * turn.sin() - offset.z * turn.cos()
  up = offset.y * tilt.cos() - ahead * tilt.sin()
  depth = offset.y * tilt.sin() + ahead * tilt.cos()
  scale = F64(height) / 2 / (camera.fov / 2).to_radians().tan() / depth
  (F64(width - 1) / 2 + right * scale, F64(height - 1) / 2 - up * scale)
}

// A box whose longest side is 1, and that's from 1/1000 to 1/25 thick along one axis or two.
pub fn flat_box(edit rng: random.Rng) -> Bounds {
  var sides = [F32(1), F32(0.001 * 40.0.pow(rng.float())), F32(0.001 * 1000.0.pow(rng.float()))]
  rng.shuffle(edit sides)
  Bounds { low: Vec3.zero(), high: vec3(sides[0], sides[1], sides[2]) }
}
