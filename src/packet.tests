import ./bounds { Bounds }
import ./fixtures
import ./model { Model }
import ./ray { Bearing, Ray }
import ./untuned

const box = Bounds { low: Vec3.zero(), high: vec3(1, 0.1, 0.05) }

// Marches some rays to the end, and checks that each is given all its cloudy steps, in order.
// Returns whether they went as one.
fn check(model: Model, occupancy: Occupancy, rays: Rays) -> Bool {
  offsets = bundle.row(k => F32(7 * k % 16) / 16)
  var visited = List.filled(lanes, List<Vec3>()), has_trail = false
  var started = Packet.new(rays, offsets, 0xffff, box.high, 1.0 / 256)
  if edit started is some(packet) {
    has_trail = packet.trail is not none
    while packet.advance(occupancy) {
      for k in 0..lanes {
        if (packet.chosen >> k) & 1 != 0 { visited[k].push(packet.points.point(k)) }
      }
    }
  }

  for k in 0..lanes {
    ray = Ray { origin: rays.origins.point(k), direction: rays.directions.point(k) }
    steps = untuned.steps_along(ray, offsets[k], box, 1.0 / 256)
    expect visited[k] == steps.filter(point => visited[k].has(point))
    expect model.local_densities(steps.filter(point => not visited[k].has(point))).all(d => d == 0)
  }

  has_trail
}

test "each ray visits all its cloudy steps, whether the rays are close or not" {
  gap = each(F32(0.02), F32(1))
  model = Model { ..fixtures.patchy_model(1), bounds: box }
  occupancy = Occupancy.of(model)
  var trails = 0
  for random in fixtures.random_points(0, 60) {
    aim = Bearing { azimuth: 360 * random.x, elevation: 40 * random.y - 20 }
    directions = Bundle.by(k => {
      (right, up) = (gap * F32(k % 4), gap * F32(k / 4))
      Bearing { azimuth: aim.azimuth + right, elevation: aim.elevation + up }.axes().forward
    })

    origins = Bundle.by(_ => box.high * random.z - aim.axes().forward * 1.5)
    trails += Int(check(model, occupancy, Rays { origins, directions }))
  }

  expect if gap < 1 { trails > 50 } else { trails < 10 }
}

test "rays along an axis pass through the box, graze it or miss it" {
  y = each(F32(-0.01), F32(0), F32(0.05), F32(0.1), F32(0.11))
  model = Model { ..fixtures.fog(0.5), bounds: box }
  rays = Rays.by(_ => Ray { origin: vec3(-1, y, 0.02), direction: vec3(1, 0, 0) })
  expect check(model, Occupancy.unknown(), rays) == (0 <= y <= 0.1)
}

test "rays may start apart, and inside the box, on its faces or outside it" {
  (gap, spread) =
    each((F32(0), F32(0.1)), (F32(0), F32(40)), (F32(0.002), F32(0)), (F32(0.05), F32(0)))
  model = Model { ..fixtures.patchy_model(1), bounds: box }
  occupancy = Occupancy.of(model)
  starts = box.corners() + fixtures.random_points(1, 32).map(point => point * box.high)
  for at, start in starts {
    _ = check(model, occupancy, Rays.by(k => {
      (right, up) = (F32(k % 4), F32(k / 4))
      aim = Bearing { azimuth: 45 * F32(at) + spread * right, elevation: spread * up }
      Ray { origin: start + vec3(right, up, 0) * gap, direction: aim.axes().forward }
    }))
  }
}
