// Slow and obvious versions of the model and the placed camera, in F64, for tests to compare with.
// They share no code or constants with the real ones, so they also pin down what a saved model's
// numbers mean.
import shading { Vec3 }
import ./model { Model }
import ./placement { Placement, Vector }

pub data Plain { tables: List<F64>, weights: List<F64> }

pub fn of(model: Model) -> Plain {
  Plain { tables: model.tables.map(x => F64(x)), weights: model.weights.map(x => F64(x)) }
}

// Each of a point's 64 corners, as its level, where its features start, and its share of the blend.
pub fn corners(point: Vec3) -> List<(Int, Int, F64)> {
  var found = List<(Int, Int, F64)>()
  for level, resolution in [11, 17, 27, 41, 64, 97, 149, 229] {
    at = (point * F32(resolution)).to_f64()
    for x in Int(at.x)..=Int(at.x) + 1 {
      for y in Int(at.y)..=Int(at.y) + 1 {
        for z in Int(at.z)..=Int(at.z) + 1 {
          slot = (x ^ (y * 2_654_435_761) ^ (z * 805_459_861)) % 8192
          share = nearness(at.x, x) * nearness(at.y, y) * nearness(at.z, z)
          found.push((level, (level * 8192 + slot) * 4, share))
        }
      }
    }
  }

  found
}

fn nearness(position: F64, corner: Int) -> F64 { 1 - (position - F64(corner)).abs() }

pub fn Plain.output(self, point: Vec3) -> F64 {
  var features = [0.0; 32]
  for (level, start, share) in corners(point) {
    for k in 0..4 { features[level * 4 + k] += share * @tables[start + k] }
  }

  var output = @weights[1088]
  for unit in 0..32 {
    var sum = @weights[1024 + unit]
    for i, feature in features { sum += feature * @weights[i * 32 + unit] }
    output += max(sum, 0) * @weights[1056 + unit]
  }

  output
}

// The column and row at which a level pinhole camera sees a point. It goes by the camera's angles.
pub fn pixel_of(point: Vector, camera: Placement, width: Int, height: Int) -> (F64, F64) {
  (aim, offset) = (camera.target - camera.eye, point - camera.eye)
  turn = if aim.x == 0 and aim.z == 0 { 0.0 } else { aim.x.atan2(-aim.z) }
  tilt = aim.y.atan2(aim.x.hypot(aim.z))
  right = offset.x * turn.cos() + offset.z * turn.sin()
  ahead = offset.x * turn.sin() - offset.z * turn.cos()
  up = offset.y * tilt.cos() - ahead * tilt.sin()
  depth = offset.y * tilt.sin() + ahead * tilt.cos()
  scale = F64(height) / 2 / (camera.fov / 2).to_radians().tan() / depth
  (F64(width - 1) / 2 + right * scale, F64(height - 1) / 2 - up * scale)
}
