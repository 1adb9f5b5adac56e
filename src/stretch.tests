import random
import shading { vec3 }
import ./fixtures

test "a box that's a twentieth as thick as it's long isn't stretched, however that's rounded" {
  for hundredths in 1..1000 {
    (short, long) = (F32(F64(hundredths) / 100), F32(F64(hundredths) / 5))
    expect Stretch.of(Bounds.around(vec3(7, -3, 0), vec3(long, short, short))).flat is none
  }
}

test "a ray from a point's measures leaves that point along the bearing" (seed: u32) {
  var rng = random.new(seed)
  box = each(fixtures.flat_box(edit rng), Bounds { low: Vec3.zero(), high: vec3(1, 1, 1) })
  bearing = Bearing { azimuth: F32(360 * rng.float()), elevation: F32(180 * rng.float() - 90) }
  axes = Stretch.of(box).axes_along(bearing)
  ray = axes.ray_from(axes.measure(box.center()))
  expect (ray.origin - box.center()).length() < 1e-5
  expect (ray.direction / axes.length_in_box(1) - bearing.axes().forward).length() < 1e-3
}
