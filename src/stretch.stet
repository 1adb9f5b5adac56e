// A flat cloud would fall between the steps of a ray, and between the nodes of a shadow map. So
// those are spaced evenly in a stretched space, in which no side of its box is short. Straight
// lines are still straight there, and only their lengths change.
import shading { Vec3 }
import ./bounds { Bounds }
import ./bundle { Bundle, Row, lanes }
import ./ray { Axes, Bearing, Ray, Rays }

// These are shares of a box's longest side. The first is a little under a twentieth, so that
// rounding can't make a box of just those proportions flat.
const flat_side: F32 = 0.049
const stretched_side: F32 = 0.1

// A side that's shorter still is only stretched as much as this one. It may be as short as 0.
const thinnest_side: F32 = 0.001

// How many times longer each axis is made. A box that isn't flat has none, so that not even
// rounding changes its pictures.
pub type Stretch { flat: Vec3? }

pub fn Stretch.of(bounds: Bounds) -> Stretch {
  sides = bounds.local().high
  if min(sides.x, min(sides.y, sides.z)) >= flat_side { return Stretch { flat: none } }
  Stretch { flat: sides.map(side => max(stretched_side / max(side, thinnest_side), 1)) }
}

// How far a ray goes along a direction of length 1, while it goes 1 in the stretched space.
inline fn pace(direction: Vec3, factors: Vec3) -> F32 { 1 / (direction * factors).length() }

// Returns the same rays with their distances counted in the stretched space, and how long such a
// `step` really is for each. It's shorter the more a ray crosses a flat box's short side.
pub inline fn Stretch.paced(self, rays: Rays, step: F32) -> (Rays, Row) {
  factors = @flat else return (rays, [step; lanes])
  paces = bundle.row(k => pace(rays.directions.point(k), factors))
  directions = Bundle.by(k => rays.directions.point(k) * paces[k])
  (Rays { ..rays, directions }, bundle.row(k => step * paces[k]))
}

// A bearing's axes in the stretched space. They're at right angles there but not in the box, so
// going from the box and back to it each need their own vectors.
pub type StretchedAxes { from_box: Axes, to_box: Axes, forward_pace: F32 }

pub fn Stretch.axes_along(self, bearing: Bearing) -> StretchedAxes {
  own = bearing.axes()
  factors = @flat else return StretchedAxes { from_box: own, to_box: own, forward_pace: 1 }
  aim = own.forward * factors
  stretched = Bearing {
    azimuth: aim.x.atan2(-aim.z).to_degrees(),
    elevation: aim.y.atan2(aim.x.hypot(aim.z)).to_degrees(),
  }.axes()

  StretchedAxes {
    from_box: stretched.map(axis => axis * factors),
    to_box: stretched.map(axis => axis / factors),
    forward_pace: pace(own.forward, factors),
  }
}

// Returns how far a point of the box is to the right, up and forward in the stretched space.
pub inline fn StretchedAxes.measure(self, point: Vec3) -> Vec3 { @from_box.measure(point) }

// Returns the ray that goes forward through the box, from the point that has these measures. Its
// distances are counted in the stretched space.
pub inline fn StretchedAxes.ray_from(self, measures: Vec3) -> Ray {
  Ray { origin: @to_box.combine(measures), direction: @to_box.forward }
}

// How long a distance along such a ray really is.
pub inline fn StretchedAxes.length_in_box(self, distance: F32) -> F32 { distance * @forward_pace }
