// How a shape fades in above a floor. The layer in which it does so is its base.
part of field

// A floor thins at most these shares of a shape's height above it, and of its longest side.
const base_share_of_height: F32 = 0.1
const base_share_of_side: F32 = 0.04

// The points that a wisp's height is taken from. Changing these numbers changes models.
const height_quota = Quota { points: 256, tries: 16_384 }

// `reach` is what the floor leaves of the shape's box.
fn base_top_of(shape: Shape, reach: Bounds, floor: F32) -> F32 {
  size = reach.size()
  by_box = floor + min(base_share_of_height * size.y, base_share_of_side * size.max_abs_component())
  if shape.form is not :wisp(_) or reach.low.y > by_box { return by_box }

  // A wisp's box can be far taller than the wisp, so its height is taken from its own cloud.
  top = top_of_cloud(shape, reach) else floor
  min(by_box, floor + base_share_of_height * (top - floor))
}

// Returns none if no cloud of the shape is found in the box.
fn top_of_cloud(shape: Shape, box: Bounds) -> F32? {
  seed = seed_of(shape)
  cloud = scatter(shape, box, height_quota, point => {
    box.has(point) and leaves_cloud(amount_without_floor(shape, seed, point))
  })

  cloud.map(point => point.y).max()
}

// Returns how much of a shape the floor leaves. Its base is nearly flat, with a slight ripple.
inline fn Part.above_floor(self, point: Vec3) -> F32 {
  if point.y > @base_top { return 1 }
  if point.y <= @floor { return 0 }
  height = (point.y - @floor) / (@base_top - @floor)
  smoothstep(0, 0.5, height - 0.5 * noise.smooth(@reach.to_local(point) * 14, 0))
}
