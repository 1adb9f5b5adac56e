// A camera that the artist places, in world coordinates.
//
// It may be 1e12 times as far from a cloud as that is long, so it works in F64 until its rays are
// near the box.
import vectors { vec3 }
import ./bounds { Bounds }
import ./ray { Ray }

pub type Vector = vectors.Vec3<F64>

// A point as it's written on the command line.
pub data Point { at: Vector }

pub Point is Shown {
  fn text(self) -> Text {
    "{@at.x.without_exponent()},{@at.y.without_exponent()},{@at.z.without_exponent()}"
  }
}

pub Point is FromText {
  misfit = "has to be X,Y,Z, with each from -1e10 to 1e10"

  fn read(text: Str) -> Point? {
    [x, y, z] = text.split(',').list() else return none
    Point { at: vec3(try read_coordinate(x), try read_coordinate(y), try read_coordinate(z)) }
  }
}

fn read_coordinate(text: Str) -> F64? {
  number = try text.to_float()
  if number.abs() <= 1e10 { number } else { none }
}

// The angle from a picture's top edge to its bottom edge, in degrees.
pub type Fov = F64 where 1 <= it <= 170, "has to be from 1 to 170"

pub data Placement { eye: Vector, target: Vector, fov: Fov } where eye != target

// The way that the camera faces, as a Bearing has it.
pub fn Placement.azimuth(self) -> F32 {
  heading = @heading()
  F32(heading.x.atan2(-heading.z).to_degrees())
}

// The level direction that the camera faces. Looking straight up or down, that's along -z.
fn Placement.heading(self) -> Vector {
  level = Vector { ..(@target - @eye), y: 0 }
  if level == Vector.zero() { vec3(0, 0, -1) } else { unit(level) }
}

// Scaling first keeps the squares of a tiny vector from rounding to 0.
fn unit(vector: Vector) -> Vector {
  scaled = vector / vector.max_abs_component()
  scaled / scaled.length()
}

// A placed camera, in a box's local coordinates.
pub type Pinhole {
  eye: Vector,
  forward: Vector,
  right: Vector,  // this and `up` are a pixel long, on a screen at a distance of 1
  up: Vector,
  width: F64,
  height: F64,
  lead: F64,  // no ray reaches the box within this distance
}

pub fn Pinhole.new(placement: Placement, bounds: Bounds, width: Size, height: Size) -> Pinhole {
  eye = (placement.eye - bounds.low.to_f64()) / F64(bounds.size().max_abs_component())
  forward = unit(placement.target - placement.eye)
  right = placement.heading().cross(vec3(0, 1, 0))
  pixel_size = 2 * (placement.fov / 2).to_radians().tan() / F64(height)
  Pinhole {
    eye,
    forward,
    right: right * pixel_size,
    up: right.cross(forward) * pixel_size,
    width: F64(width),
    height: F64(height),
    // All of the box is within 1 of its center.
    lead: max((bounds.local().center().to_f64() - eye).length() - 1, 0),
  }
}

// Returns the ray through a pixel's center. Rows are counted from the top.
pub inline fn Pinhole.ray(self, column: F32, row: F32) -> Ray {
  through =
    @forward + @right * (F64(column) + 0.5 - @width / 2) + @up * (@height / 2 - F64(row) - 0.5)
  direction = through / through.length()
  Ray { origin: (@eye + direction * @lead).to_f32(), direction: direction.to_f32() }
}
