// A camera that looks up at a cloud from just far enough away to see all of it.
import shading { Vec3, vec3 }
import ./bounds { Bounds }
import ./ray { Axes, Bearing, Ray }

// The picture's top is this far above its center, on a screen at a distance of 1.
const half_height: F32 = 0.36

// This leaves a strip of sea at the bottom of the picture.
const tilt_degrees: F32 = 16

pub type Camera { pub readonly origin: Vec3, axes: Axes, width: F32, height: F32 }

pub fn Camera.framing(box: Bounds, azimuth: F32, width: Size, height: Size) -> Camera {
  axes = Bearing { azimuth, elevation: tilt_degrees }.axes()
  half_width = half_height * F32(width) / F32(height)

  // The camera stays outside the box, and below it so that the cloud is clear of the horizon.
  var distance = max(1, 0.55 * box.size().y / axes.forward.y)
  for corner in box.corners() {
    offset = axes.measure(corner - box.center())
    needed = max(offset.x.abs() / half_width, offset.y.abs() / half_height)
    distance = max(distance, needed - offset.z)
  }

  Camera {
    origin: box.center() - axes.forward * distance,
    axes,
    width: F32(width),
    height: F32(height),
  }
}

// Returns the ray through a pixel's center. Rows are counted from the top.
pub inline fn Camera.ray(self, column: F32, row: F32) -> Ray {
  pixel_size = 2 * half_height / @height
  right = (column + 0.5 - @width / 2) * pixel_size
  up = (@height / 2 - row - 0.5) * pixel_size
  through = @axes.combine(vec3(right, up, 1))
  Ray { origin: @origin, direction: through / through.length() }
}
