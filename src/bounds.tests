import shading { vec3 }

const box = Bounds { low: vec3(-2, 1, 0), high: vec3(2, 3, 1) }

test "local coordinates keep the box's proportions" {
  expect box.local() == Bounds { low: vec3(0, 0, 0), high: vec3(1, 0.5, 0.25) }
  expect box.to_local(vec3(0, 2, 1)) == vec3(0.5, 0.25, 0.25)
  expect box.to_world(vec3(0.5, 0.25, 0.25)) == vec3(0, 2, 1)
}

test "a box has its corners, and nothing beyond them" {
  expect box.has(box.low) and box.has(box.high)
  expect not box.has(each(vec3(2.1, 2, 0), vec3(0, 0.9, 0), vec3(0, 2, F32.nan())))
}

test "a flat, inverted or endless box has no volume" {
  expect box.has_volume()
  high = each(vec3(2, 1, 1), vec3(-3, 3, 1), vec3(2, 3, F32.infinity()), vec3(F32.nan(), 3, 1))
  expect not Bounds { ..box, high }.has_volume()
}
