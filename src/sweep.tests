import ./clouds { field_of, random_description }

test "a sweep gives exactly the density of each point alone" (seed: u32, count: u8) {
  var rng = random.new(seed)
  source = random_description(edit rng)
  field = field_of(source)
  box = field.bounds.local()
  points = box.corners()
    + List.filled_by(4 * Int(count), _ => box.high.map(side => side * F32(rng.float())))
  (x, y, z) = (points.map(it => it.x), points.map(it => it.y), points.map(it => it.z))
  expect field.local_densities(Points { x, y, z })
    == points.map(point => field.density(field.bounds.to_world(point)))
}

test "a sweep in world coordinates gives exactly the density of each point alone" (seed: u32) {
  var rng = random.new(seed)
  field = field_of(random_description(edit rng))
  points = points_near(field, edit rng)
  expect field.densities(points) == points.map(point => field.density(point))
}
