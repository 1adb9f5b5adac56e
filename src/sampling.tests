import ./description

fn two_puffs() -> Field {
  Field.of(description.parse("puff at 0 0 0 radius 1\npuff at 20 0 0 radius 1"))
}

test "judging never uses a plane that training does" (seed: u32) {
  trained = Set.of(draw(two_puffs(), :training, 500, seed).map(sample => sample.point.x.bits()))
  for purpose in [Purpose.judging_box, Purpose.judging_shapes] {
    for sample in draw(two_puffs(), purpose, 500, seed) {
      expect not trained.has(sample.point.x.bits())
      expect (sample.point.x * F32(lattice_steps)) % 2 == 1
    }
  }
}

test "samples have the field's density, and no block repeats another" {
  field = two_puffs()
  samples = draw(field, :training, 2 * block_size + 1, 0)
  expect Set.of(samples.map(sample => "{sample.point}")).size == 2 * block_size + 1
  for sample in samples {
    expect field.bounds.local().has(sample.point)
    expect sample.density == field.density(field.bounds.to_world(sample.point))
  }
}

test "each purpose has its share of the open air" {
  (purpose, least, most) = each(
    (Purpose.training, 120, 200),
    (Purpose.judging_box, 740, 840),
    (Purpose.judging_shapes, 0, 0),
  )
  samples = draw(two_puffs(), purpose, 1000, 0)
  expect least <= samples.count(sample => 0.106 < sample.point.x < 0.894) <= most
}
