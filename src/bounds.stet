// The box that a cloud fills.
//
// The artist describes a cloud in world coordinates, at any scale. A model is fitted and rendered
// in local coordinates, where the box starts at the origin and its longest side is 1.
import shading { Vec3 }

pub data Bounds { low: Vec3, high: Vec3 }

pub fn Bounds.around(center: Vec3, reach: Vec3) -> Bounds {
  Bounds { low: center - reach, high: center + reach }
}

pub fn Bounds.union(self, other: Bounds) -> Bounds {
  Bounds { low: @low.min(other.low), high: @high.max(other.high) }
}

// Returns none if the two share no volume.
pub fn Bounds.intersection(self, other: Bounds) -> Bounds? {
  both = Bounds { low: @low.max(other.low), high: @high.min(other.high) }
  if both.has_volume() { both } else { none }
}

pub fn Bounds.size(self) -> Vec3 { @high - @low }

pub fn Bounds.center(self) -> Vec3 { @low + @size() / 2 }

pub fn Bounds.has_volume(self) -> Bool {
  size = @size()
  size.is_finite() and size.x > 0 and size.y > 0 and size.z > 0
}

pub fn Bounds.has(self, point: Vec3) -> Bool {
  @low.x <= point.x <= @high.x and @low.y <= point.y <= @high.y and @low.z <= point.z <= @high.z
}

pub fn Bounds.to_local(self, point: Vec3) -> Vec3 { (point - @low) / @size().max_abs_component() }

pub fn Bounds.to_world(self, point: Vec3) -> Vec3 { @low + point * @size().max_abs_component() }

// The same box, in its own local coordinates.
pub fn Bounds.local(self) -> Bounds { Bounds { low: Vec3.zero(), high: @to_local(@high) } }

pub fn Bounds.corners(self) -> List<Vec3> {
  List.filled_by(8, k => Vec3 {
    x: if k & 1 == 0 { @low.x } else { @high.x },
    y: if k & 2 == 0 { @low.y } else { @high.y },
    z: if k & 4 == 0 { @low.z } else { @high.z },
  })
}
