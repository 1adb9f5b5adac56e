// A flat cloud would fall between the steps of a ray, and between the nodes of a shadow map. So
// those are spaced evenly in a stretched space, in which no side of its box is short. Straight
// lines are still straight there, and only their lengths change.
import shading { Vec3, vec3 }
import ./bounds { Bounds }
import ./ray { Bearing }

// These are shares of a box's longest side. The first is a little under a twentieth, so that
// rounding can't make a box of just those proportions flat.
const flat_side: F32 = 0.049
const stretched_side: F32 = 0.1

// A side that's shorter still is only stretched as much as this one. It may be as short as 0.
const thinnest_side: F32 = 0.001

// How many times longer each axis is made. A box that isn't flat has none, so that not even
// rounding changes its pictures.
pub type Stretch { flat: Vec3? }

pub fn Stretch.of(bounds: Bounds) -> Stretch {
  sides = bounds.local().high
  if min(sides.x, min(sides.y, sides.z)) >= flat_side { return Stretch { flat: none } }
  Stretch { flat: sides.map(side => max(stretched_side / max(side, thinnest_side), 1)) }
}

pub inline fn Stretch.is_flat(self) -> Bool { @flat is not none }

pub inline fn Stretch.factors(self) -> Vec3 { @flat else vec3(1, 1, 1) }

// How far a ray goes along a direction of length 1, while it goes 1 in the stretched space.
pub inline fn Stretch.pace(self, direction: Vec3) -> F32 {
  factors = @flat else return 1
  1 / (direction * factors).length()
}

// Where a bearing points in the stretched space.
pub fn Stretch.bearing(self, original: Bearing) -> Bearing {
  factors = @flat else return original
  forward = original.axes().forward * factors
  Bearing {
    azimuth: forward.x.atan2(-forward.z).to_degrees(),
    elevation: forward.y.atan2(forward.x.hypot(forward.z)).to_degrees(),
  }
}
