import random
import ./description

fn two_puffs() -> Field {
  Field.of(description.parse("puff at 0 0 0 radius 1\npuff at 20 0 0 radius 1"))
}

test "judging never uses a plane that training does" (seed: u32) {
  trained = Set.of(draw(two_puffs(), :training, 500, seed).map(sample => sample.point.x.bits()))
  for purpose in [Purpose.judging_box, Purpose.judging_shapes] {
    for sample in draw(two_puffs(), purpose, 500, seed) {
      expect not trained.has(sample.point.x.bits())
      expect (sample.point.x * F32(lattice_steps)) % 2 == 1
    }
  }
}

test "samples have the field's density, and no block repeats another" {
  field = two_puffs()
  samples = draw(field, :training, 2 * block_size + 1, 0)
  expect Set.of(samples.map(sample => "{sample.point}")).size == 2 * block_size + 1
  for sample in samples {
    expect field.bounds.local().has(sample.point)
    expect sample.density == field.density(field.bounds.to_world(sample.point))
  }
}

test "each purpose has its share of the open air" {
  (purpose, least, most) = each(
    (Purpose.training, 120, 200),
    (Purpose.judging_box, 740, 840),
    (Purpose.judging_shapes, 0, 0),
  )
  samples = draw(two_puffs(), purpose, 1000, 0)
  expect least <= samples.count(sample => 0.106 < sample.point.x < 0.894) <= most
}

fn untuned_draw(field: Field, purpose: Purpose, count: Size, seed: u32) -> List<Sample> {
  areas = field.shape_boxes().map(half_area)
  shares = [0.8, 0.0, 1.0]
  var rng = random.new(seed), samples = List<Sample>()
  for at in 0..count {
    if at % 4096 == 0 { rng = random.stream(seed, at + Int(purpose)) }
    var box = field.bounds.local()
    if rng.chance(shares[Int(purpose)]) {
      world = field.shape_boxes()[rng.weighted(areas) else panic("a shape has some area")]
      box = Bounds {
        low: field.bounds.to_local(world.low),
        high: field.bounds.to_local(world.high),
      }
    }

    inside = box.low + box.size() * vec3(F32(rng.float()), F32(rng.float()), F32(rng.float()))
    point = snap(inside, purpose).position()
    samples.push(Sample { point, density: field.density(field.bounds.to_world(point)) })
  }

  samples
}

fn mixed_shapes() -> Field {
  Field.of(description.parse("""
    floor at -0.4
    puff at 0 0 0 radius 1
    hollow at 1 0 0 radius 0.3
    wisp from 0 1 0 to 3 1.5 0 radius 0.3
    puff at -1 0 1 radius 0.02
    """))
}

test "samples are exactly the untuned version's" {
  (field, purpose, count) = (mixed_shapes(), each(Purpose.all), each(1, 17, run_size + 4100))
  expect draw(field, purpose, count, 3) == untuned_draw(field, purpose, count, 3)
}

test "a window has the same samples whenever it's loaded" {
  field = mixed_shapes()
  all = draw(field, :training, 2 * run_size + 21, 0)
  var source = Source.new(field, :training, all.size, 0), window = Columns.of([])
  for start in [0, 2 * run_size, 0, 2 * run_size] {
    source.load(start, 2 * run_size, edit window)
    expect window.samples() == all[start..].first_items(2 * run_size)
  }
}

test "samples inside a shape have the whole cloud's density, on planes that training never uses" {
  field = mixed_shapes()
  shapes: List<Size> = [2, 1, 0, 3]
  drawn = draw_inside(field, shapes)
  expect drawn.map(probes => probes.size) == [256, 0, 256, 256]
  for k, shape in shapes {
    for at, point in field.points_inside(shape) {
      sample = drawn[k][at].sample
      expect drawn[k][at].place == point
      expect sample.density == field.density(point)
      expect (sample.point - field.bounds.to_local(point)).length() < 1e-6
      expect (sample.point.x * F32(lattice_steps)) % 2 == 1
    }
  }
}

test "a shape that's thinner than the lattice's steps still has cloud in all of its samples" {
  field = Field.of(description.parse("""
    wisp from 0 0 0 to 0.01 0 0 bend 0 10000 0 radius 0.01
    puff at -10000 0 0 radius 10000
    """))
  samples = draw_inside(field, [0])[0].map(probe => probe.sample)
  expect samples.size == 256 and samples.all(sample => sample.density > 0)
}
