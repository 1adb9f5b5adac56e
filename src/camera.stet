// The camera that takes a picture, which is automatic unless the artist has placed it.
import shading { Vec3, vec3 }
import vectors
import ./bounds { Bounds }
import ./bundle { Row }
import ./placement { Pinhole, Placement }
import ./ray { Axes, Bearing, Ray, Rays }

// The picture's top is this far above its center, on a screen at a distance of 1.
const half_height: F32 = 0.36

// This leaves a strip of sea at the bottom of the picture.
const tilt_degrees: F32 = 16

pub type Viewpoint = automatic(azimuth: F32) | placed(Placement)

// The way that the camera faces, which the lighting goes by.
pub fn Viewpoint.azimuth(self) -> F32 {
  match self {
    :automatic(azimuth) => azimuth
    :placed(placement) => placement.azimuth()
  }
}

pub type Camera = automatic(Framing) | placed(Pinhole)

pub fn Camera.new(view: Viewpoint, bounds: Bounds, width: Size, height: Size) -> Camera {
  match view {
    :automatic(azimuth) => :automatic(Framing.new(bounds.local(), azimuth, width, height))
    :placed(placement) => :placed(Pinhole.new(placement, bounds, width, height))
  }
}

// Returns the rays through some pixels' centers, in the box's local coordinates.
pub inline fn Camera.rays(self, columns: Row, rows: Row) -> Rays {
  match self {
    :automatic(framing) => Rays.by(k => framing.ray(columns[k], rows[k]))
    :placed(pinhole) => Rays.by(k => pinhole.ray(columns[k], rows[k]))
  }
}

// A camera that looks up at a cloud from just far enough away to see all of it.
pub type Framing { origin: Vec3, distance: F32, axes: Axes, width: F32, height: F32 }

pub fn Framing.new(box: Bounds, azimuth: F32, width: Size, height: Size) -> Framing {
  axes = Bearing { azimuth, elevation: tilt_degrees }.axes()
  half_width = half_height * F32(width) / F32(height)

  // The camera stays outside the box, and below it so that the cloud is clear of the horizon.
  var distance = max(1, 0.55 * box.size().y / axes.forward.y)
  for corner in box.corners() {
    offset = axes.measure(corner - box.center())
    needed = max(offset.x.abs() / half_width, offset.y.abs() / half_height)
    distance = max(distance, needed - offset.z)
  }

  Framing {
    origin: box.center() - axes.forward * distance,
    distance,
    axes,
    width: F32(width),
    height: F32(height),
  }
}

// The automatic camera, as the artist would place it. That's worked out in F64, since far from the
// origin an F32 can't say where a small cloud's center is.
pub fn automatic_placement(bounds: Bounds, azimuth: F32, width: Size, height: Size) -> Placement {
  framing = Framing.new(bounds.local(), azimuth, width, height)
  distance = F64(framing.distance) * F64(bounds.size().max_abs_component())
  (turn, tilt) = (F64(azimuth).to_radians(), F64(tilt_degrees).to_radians())
  forward = vectors.vec3(turn.sin() * tilt.cos(), tilt.sin(), -turn.cos() * tilt.cos())
  target = (bounds.low.to_f64() + bounds.high.to_f64()) / 2
  Placement {
    eye: target - forward * distance,
    target,
    fov: 2 * F64(half_height).atan().to_degrees(),
  }
}

// Returns the ray through a pixel's center. Rows are counted from the top.
pub inline fn Framing.ray(self, column: F32, row: F32) -> Ray {
  pixel_size = 2 * half_height / @height
  right = (column + 0.5 - @width / 2) * pixel_size
  up = (@height / 2 - row - 0.5) * pixel_size
  through = @axes.combine(vec3(right, up, 1))
  Ray { origin: @origin, direction: through / through.length() }
}
