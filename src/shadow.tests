import random
import ./fixtures
import ./ray { Ray }
import ./untuned

fn depth(map: ShadowMap, point: Vec3) -> F32 { map.depths_at(Bundle.of([point]))[0] }

test "in even fog, the depth is the density times the distance to the edge" {
  light = each(
    Bearing { azimuth: 90, elevation: 0 },
    Bearing { azimuth: -70, elevation: 5 },
    Bearing { azimuth: 0, elevation: 90 },
  )
  model = fixtures.fog(0.5)
  map = ShadowMap.cast(model, Occupancy.unknown(), light, 40)
  for random in fixtures.random_points(0, 50) {
    point = vec3(0.1, 0.1, 0.1) + random * vec3(0.8, 0.3, 0.05)
    ray = Ray { origin: point, direction: light.axes().forward }
    (_, distance) = ray.span_in(model.bounds.local()) else panic("the point is in the box")
    expect (depth(map, point) - 0.5 * distance).abs() < 0.5 / 40
  }
}

// A depth that strays with the place shows as stripes.
test "in flat fog the depth follows the distance too, whichever way it lies and is lit" (
  seed: u32,
) {
  set_time_limit(120s)
  var rng = random.new(seed)
  box = fixtures.flat_box(edit rng)
  light = Bearing { azimuth: F32(360 * rng.float()), elevation: F32(180 * rng.float() - 90) }
  map = ShadowMap.cast(Model { ..fixtures.fog(1), bounds: box }, Occupancy.unknown(), light, 100)
  for shares in fixtures.random_points(seed, 20) {
    point = box.center() + box.high * (shares - 0.5) / 2
    ray = Ray { origin: point, direction: light.axes().forward }
    (_, distance) = ray.span_in(box) else panic("the point is in the box")
    expect 0.6 * distance < depth(map, point) < 1.4 * distance
  }
}

test "every corner of the box can be looked up, whatever its shape and the light" (
  azimuth: i16,
  elevation: i8,
) {
  high = each(vec3(1, 1, 1), vec3(20_000, 0.02, 0.02), vec3(1e-30, 1e30, 1))
  model = Model { ..fixtures.fog(1), bounds: Bounds { low: Vec3.zero(), high } }
  map = ShadowMap.cast(
    model,
    Occupancy.unknown(),
    Bearing { azimuth: F32(azimuth), elevation: F32(elevation) },
    4,
  )
  for corner in model.bounds.local().corners() {
    expect 0 <= depth(map, corner) < 2
    expect map.depths_at(Bundle.by(_ => corner))[0] == depth(map, corner)
  }
}

test "the depths are exactly the untuned map's, with or without skipping clear air" (
  azimuth: i16,
  elevation: i8,
) {
  model = Model {
    ..fixtures.patchy_model(1),
    bounds: Bounds { low: Vec3.zero(), high: vec3(1, 0.1, 0.05) },
  }

  light = Bearing { azimuth: F32(azimuth), elevation: F32(elevation) }
  slow = untuned.Shadows.cast(model, light, 37)
  points = fixtures.random_points(azimuth, 100).map(point => point * model.bounds.high)
  expected = points.map(point => slow.depth(point))
  close = Bundle.by(k => points[0] + points[k] / 40).clamp(model.bounds.high)
  for occupancy in [Occupancy.unknown(), Occupancy.of(model)] {
    map = ShadowMap.cast(model, occupancy, light, 37)
    expect points.map(point => depth(map, point)) == expected
    expect map.depths_at(close) == bundle.row(k => slow.depth(close.point(k)))
  }
}
