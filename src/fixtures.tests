// Models, points and boxes for any module's tests to use.
import random
import shading { Vec3, vec3 }
import ./bounds { Bounds }
import ./model { Model }
import ./placement { Vector }

// A model whose outputs are spread below 0, from 0 to 1, and above 1.
pub fn random_model(seed: Int) -> Model {
  var rng = random.new(seed)
  tables = List.filled_by(8 * 8192 * 4, _ => F32(2 * rng.float() - 1))
  var weights = List.filled_by(1089, _ => F32(rng.float() - 0.5))
  for unit in 0..32 { weights[1024 + unit] *= 0.1 }
  weights[1088] = 0.5
  Model { bounds: Bounds { low: vec3(-2, 1, 0), high: vec3(2, 3, 1) }, tables, weights }
}

// A model with stretches of clear air between its clouds, as a fitted one has.
pub fn patchy_model(seed: Int) -> Model {
  model = random_model(seed)
  tables =
    List.filled_by(model.tables.size, at => model.tables[at] / F32(1 + at / (8192 * 4)).powi(2))
  var weights = model.weights
  weights[1088] = 0
  Model { ..model, tables, weights }
}

// A model that fills its box with one density.
pub fn fog(density: F32) -> Model {
  var weights = List.filled(1089, F32(0))
  weights[1088] = density.sqrt()
  Model { ..random_model(0), weights }
}

pub fn random_points(seed: Int, count: Size) -> List<Vec3> {
  var rng = random.new(seed)
  List.filled_by(count, _ => vec3(F32(rng.float()), F32(rng.float()), F32(rng.float())))
}

pub fn random_vector(edit rng: random.Rng, reach: F64) -> Vector {
  Vector.zero().map(_ => reach * (2 * rng.float() - 1))
}

// A box whose longest side is 1, and that's from 1/1000 to 1/25 thick along one axis or two.
pub fn flat_box(edit rng: random.Rng) -> Bounds {
  var sides = [F32(1), F32(0.001 * 40.0.pow(rng.float())), F32(0.001 * 1000.0.pow(rng.float()))]
  rng.shuffle(edit sides)
  Bounds { low: Vec3.zero(), high: vec3(sides[0], sides[1], sides[2]) }
}
