// Sixteen points that are worked on side by side, one in each lane of a vector.
import shading { Vec3, vec3 }

pub const lanes = 16

pub type Lane = Int where 0 <= it < lanes
pub type Row = [F32; lanes]

pub data Bundle { x: Row, y: Row, z: Row }

pub inline fn row(at_lane: fn(Lane) -> F32) -> Row {
  var values = [F32(0); lanes]
  for lane in 0..lanes { values[lane] = at_lane(lane) }
  values
}

pub inline fn load(values: [F32], at: Size) -> Row {
  part = values[at..at + lanes]
  row(lane => part[lane])
}

pub inline fn store(edit values: [F32], at: Size, from: Row) {
  edit part = values[at..at + lanes]
  for lane in 0..lanes { part[lane] = from[lane] }
}

// The spare lanes are at the origin.
pub fn Bundle.of(points: [Vec3]) -> Bundle {
  require points.size <= lanes

  var bundle = Bundle { x: [0; lanes], y: [0; lanes], z: [0; lanes] }
  for lane, point in points { bundle.set(lane, point) }
  bundle
}

pub inline fn Bundle.point(self, lane: Int) -> Vec3 { vec3(@x[lane], @y[lane], @z[lane]) }

pub inline fn Bundle.set(edit self, lane: Int, point: Vec3) {
  (@x[lane], @y[lane], @z[lane]) = (point.x, point.y, point.z)
}
