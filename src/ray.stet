// Rays, and the axes of someone who looks along one. Y is up.
import shading { Vec3, vec3 }
import ./bounds { Bounds }
import ./bundle { Bundle, Lane, lanes }

// Distances along it are in lengths of `direction`. For a camera's ray, that's 1.
pub data Ray { origin: Vec3, direction: Vec3 }

pub inline fn Ray.at(self, distance: F32) -> Vec3 { @origin + @direction * distance }

// Returns the distances at which the ray enters and leaves a box, or none if it misses.
pub fn Ray.span_in(self, box: Bounds) -> (F32, F32)? {
  var enter = F32(0), leave = F32.infinity()
  for axis in 0..3 {
    (start, speed) = (@origin.component(axis), @direction.component(axis))
    (low, high) = (box.low.component(axis), box.high.component(axis))
    if speed == 0 {
      if start < low or start > high { return none }
    } else {
      (first, second) = ((low - start) / speed, (high - start) / speed)
      enter = max(enter, min(first, second))
      leave = min(leave, max(first, second))
    }
  }

  if enter < leave { (enter, leave) } else { none }
}

// A ray for each lane.
pub data Rays { origins: Bundle, directions: Bundle }

pub inline fn Rays.by(at_lane: fn(Lane) -> Ray) -> Rays {
  var origins = Bundle.by(_ => Vec3.zero()), directions = Bundle.by(_ => Vec3.zero())
  for lane in 0..lanes {
    ray = at_lane(lane)
    origins.set(lane, ray.origin)
    directions.set(lane, ray.direction)
  }

  Rays { origins, directions }
}

// A direction, in degrees. An azimuth of 0 is along -z and one of 90 is along +x.
pub data Bearing { azimuth: F32, elevation: F32 }

pub data Axes { right: Vec3, up: Vec3, forward: Vec3 }

pub fn Bearing.axes(self) -> Axes {
  (turn, tilt) = (@azimuth.to_radians(), @elevation.to_radians())
  right = vec3(turn.cos(), 0, turn.sin())
  forward = vec3(turn.sin() * tilt.cos(), tilt.sin(), -turn.cos() * tilt.cos())
  Axes { right, up: right.cross(forward), forward }
}

pub fn Axes.map(self, change: fn(Vec3) -> Vec3) -> Axes {
  Axes { right: change(@right), up: change(@up), forward: change(@forward) }
}

// Returns how far a vector goes to the right, up and forward.
pub inline fn Axes.measure(self, vector: Vec3) -> Vec3 {
  vec3(vector.dot(@right), vector.dot(@up), vector.dot(@forward))
}

// Adds up an amount of each axis. That only undoes `measure` if the axes have length 1 and are at
// right angles, as a bearing's are.
pub inline fn Axes.combine(self, amounts: Vec3) -> Vec3 {
  @right * amounts.x + @up * amounts.y + @forward * amounts.z
}
