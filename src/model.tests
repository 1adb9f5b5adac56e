import shading { vec3 }
import ./fixtures
import ./plain
import ./untuned

test "the tables total a megabyte" { expect grid.tables_size * 4 == 1 << 20 }

test "densities match the plain version's" {
  seed = each(1, 2, 3)
  model = fixtures.random_model(seed)
  slow = plain.of(model)
  points = fixtures.random_points(seed, 300) + [vec3(0, 0, 0), vec3(1, 1, 1), vec3(0.5, 0.25, 1)]
  densities = model.local_densities(points)
  for at, point in points {
    expect (densities[at] - slow.output(point).clamp(0, 1).powi(2)).abs() < 1e-5
  }

  expect densities.has(0) and densities.has(1) and densities.count(d => 0 < d < 1) > 50
}

test "a point's density doesn't depend on the points that it's computed with" {
  model = fixtures.random_model(1)
  points = fixtures.random_points(1, 37)
  expect model.local_densities(points) == points.map(point => model.local_densities([point])[0])
}

test "world coordinates are mapped into the box, and the air outside it is clear" {
  model = fixtures.random_model(1)
  expect model.density(vec3(0, 2, 0.5)) == model.local_densities([vec3(0.5, 0.25, 0.125)])[0]
  for point in [vec3(2.1, 2, 0.5), vec3(0, 1e30, 0), vec3(F32.nan(), 2, 0.5)] {
    expect model.density(point) == 0
  }
}

test "hitting the target gives the density" (level: u8) {
  density = F32(level) / 255
  expect to_density(target_for(density)).is_near(density, 1e-6)
}

test "densities are exactly the untuned version's" (seed: u8, count: u8) {
  model = fixtures.random_model(seed)

  // Rounding can leave a shadow's point just outside the box.
  points =
    fixtures.random_points(seed, count) + [vec3(0, 0, 0), vec3(1, 1, 1), vec3(-1e-7, 0.5, 1.001)]
  expect model.local_densities(points) == points.map(point => untuned.density(model, point))
}

test "the chosen points have exactly the untuned densities, however close they are" (
  chosen: u16,
  seed: u8,
) {
  size = each(F32(0), F32(0.002), F32(0.005), F32(0.03), F32(0.5))
  model = fixtures.random_model(1)
  corner = fixtures.random_points(seed + 1, 1)[0] / 2
  points = fixtures.random_points(seed, lanes).map(point => corner + point * size)
  var scratch = Scratch.new()
  for k, density in model.close_densities(Bundle.of(points), chosen, edit scratch) {
    expect density == if (chosen >> k) & 1 != 0 { untuned.density(model, points[k]) } else { 0 }
  }
}
