import random
import shading { Rgb, vec3 }
import vectors
import ./bounds { Bounds }
import ./fixtures
import ./placement { Placement }
import ./ray { Ray }
import ./untuned

const small = Settings {
  width: 9,
  height: 7,
  view: :automatic(0),
  sun: Bearing { azimuth: 90, elevation: 5 },
  thickness: 40,
  exposure: 1,
  steps: 32,
}

// A ray from the front, through the 0.25 of the test models' depth.
fn ray_at(x: F32) -> Ray { Ray { origin: vec3(x, 0.25, 2), direction: vec3(0, 0, -1) } }

type Triple = (F64, F64, F64)

fn placed(eye: Triple, target: Triple, fov: F64) -> Viewpoint {
  :placed(Placement {
    eye: vectors.vec3(eye.0, eye.1, eye.2),
    target: vectors.vec3(target.0, target.1, target.2),
    fov,
  })
}

fn trace(scene: Scene, ray: Ray, offset: F32) -> Rgb {
  var scratch = Scratch.new()
  scene.trace(Rays.by(_ => ray), [offset; lanes], 1, edit scratch).color(0)
}

test "an empty model shows just the sky" {
  model = fixtures.fog(0)
  scene = Scene.new(model, Occupancy.unknown(), small)
  expect trace(scene, ray_at(0.5), 0.5) == untuned.sky_color(scene.sky, vec3(0, 0, -1))
}

test "fog dims the sun behind it by Beer's law" {
  model = fixtures.fog(0.25)
  scene = Scene.new(model, Occupancy.unknown(), Settings {
    ..small,
    sun: Bearing { azimuth: 0, elevation: 0 },
  })

  open_sun = untuned.sky_color(scene.sky, scene.sky.sun).r

  // The disc is small, so a ray just beside it has nearly the same light from the fog.
  beside = Ray { ..ray_at(0.5), direction: Bearing { azimuth: 0, elevation: 1.1 }.axes().forward }
  open_beside = untuned.sky_color(scene.sky, beside.direction).r
  contrast = trace(scene, ray_at(0.5), 0.5).r - trace(scene, beside, 0.5).r
  expect (contrast / (open_sun - open_beside)).is_near(F32(-0.25 * 40 * 0.25).exp(), 0.005)
}

test "a cloud shadows its own far side, whichever side the sun is on" {
  (azimuth, near, far) = each((F32(90), F32(0.97), F32(0.03)), (F32(-90), F32(0.03), F32(0.97)))
  model = fixtures.fog(1)
  scene = Scene.new(model, Occupancy.unknown(), Settings {
    ..small,
    sun: Bearing { azimuth, elevation: 5 },
  })

  expect trace(scene, ray_at(near), 0.5).r > 3 * trace(scene, ray_at(far), 0.5).r
}

test "the picture is its pixels, each traced alone" {
  model = fixtures.random_model(1)
  settings = each(small, Settings { ..small, width: 100, height: 60, steps: 8 })
  expect picture(model, settings) == untuned.picture(model, settings)
}

test "the picture is exactly the untuned one when clear air is skipped" {
  (width, height, view, thickness) =
    each((150, 10, F32(0), F32(120)), (37, 21, F32(80), F32(3)), (3, 90, F32(-135), F32(10_000)))
  bounds = Bounds { low: Vec3.zero(), high: vec3(1, 0.1, 0.1) }
  model = Model { ..fixtures.patchy_model(2), bounds }
  channels = each(Channels.all)
  settings = Settings {
    ..small,
    width,
    height,
    view: :automatic(view),
    thickness,
    steps: 64,
    channels,
  }

  expect Scene.new(model, Occupancy.of(model), settings).draw() == untuned.picture(model, settings)
}

test "a flat cloud's picture is exactly the untuned one too" {
  high = each(vec3(1, 0.002, 0.3), vec3(0.04, 1, 0.07), vec3(0.2, 1, 0.0001))
  model = Model { ..fixtures.random_model(2), bounds: Bounds { low: Vec3.zero(), high } }
  view = each(Viewpoint.automatic(30), placed((0.0, 0.001, 0.0), (1.0, 0.1, 0.1), 90))
  settings = Settings { ..small, width: 31, height: 17, view, steps: 32 }
  drawn = Scene.new(model, Occupancy.of(model), settings).draw()
  expect drawn == untuned.picture(model, settings)
  expect drawn != picture(Model { ..fixtures.fog(0), bounds: model.bounds }, settings)
}

test "a placed camera's picture is exactly the untuned one too, from inside the box or far away" {
  (eye, target, fov) = each(
    ((0.5, 0.05, 0.05), (1.0, 0.05, 0.05), 170.0),
    ((0.1, 0.08, 0.02), (0.6, 0.05, 0.05), 1.0),
    ((0.0, 0.1, 0.1), (1.0, 0.1, 0.1), 40.0),
    ((0.5, 0.3, 0.05), (0.5, 0.0, 0.05), 60.0),
    ((0.5, -0.3, 0.05), (0.5, 0.0, 0.05), 60.0),
    ((20.0, 1.0, -3.0), (0.5, 0.05, 0.05), 1.0),
    ((-1e10, 2e8, 0.0), (0.5, 0.05, 0.05), 40.0),
  )
  bounds = Bounds { low: Vec3.zero(), high: vec3(1, 0.1, 0.1) }
  model = Model { ..fixtures.patchy_model(2), bounds }
  (view, channels) = (placed(eye, target, fov), each(Channels.all))
  settings = Settings { ..small, width: 31, height: 17, view, steps: 64, channels }
  drawn = Scene.new(model, Occupancy.of(model), settings).draw()
  expect drawn == untuned.picture(model, settings)
  expect drawn != picture(Model { ..fixtures.fog(0), bounds }, settings)
}

test "nothing behind the eye is drawn, but it casts shadows" {
  // The fog ends at z = 1, and these look along +z with the sun behind them.
  settings = Settings { ..small, sun: Bearing { azimuth: 0, elevation: 5 }, thickness: 400 }
  outside = Settings { ..settings, view: placed((0.0, 2.0, 1.01), (0.0, 2.0, 9.0), 170) }
  expect picture(fixtures.fog(1), outside) == picture(fixtures.fog(0), outside)

  inside = Settings { ..settings, view: placed((0.0, 2.0, 0.5), (0.0, 2.0, 9.0), 10) }
  var front = fixtures.fog(1)
  front.bounds.low.z = 0.5
  expect picture(front, inside)[0] > picture(fixtures.fog(1), inside)[0] + 50
}

// Looks at the middle of the test models' box, from inside it or outside.
fn any_view(edit rng: random.Rng) -> Viewpoint {
  if rng.below(4) == 0 { return :automatic(F32(360 * rng.float())) }
  target = vectors.vec3(0.0, 2.0, 0.5)
  eye = target + fixtures.random_vector(edit rng, 4 * rng.float() + 0.1)
  :placed(Placement { eye, target, fov: 1 + 169 * rng.float() })
}

test "the sun and the exposure never change a pixel's alpha" (seed: u32) {
  var rng = random.new(seed)
  model = fixtures.patchy_model(2)
  settings = Settings { ..small, view: any_view(edit rng), steps: 8, channels: :rgba }
  sun = Bearing { azimuth: F32(720 * rng.float() - 360), elevation: F32(90 * rng.float()) }
  relit = Settings { ..settings, sun, exposure: F32(10.0.pow(4 - 10 * rng.float())) }
  expect picture(model, settings).chunks(4).map(pixel => pixel[3])
    == picture(model, relit).chunks(4).map(pixel => pixel[3])
}

test "a solid pixel is the ordinary picture's, and a clear one is all zeros" (seed: u32) {
  var rng = random.new(seed)
  model = fixtures.random_model(2)
  settings = Settings { ..small, view: any_view(edit rng), thickness: 100, steps: 8 }
  (ordinary, alone) =
    (picture(model, settings), picture(model, Settings { ..settings, channels: :rgba }))
  for at in 0..9 * 7 {
    pixel = alone.chunk(at, 4)
    if pixel[3] == 255 { expect pixel[..3] == ordinary.chunk(at, 3) }
    if pixel[3] == 0 { expect pixel == [0, 0, 0, 0] }
  }
}

test "alpha follows Beer's law from any distance, and is 255 once no sky shows" {
  // The ray goes through 0.25 of the box's longest side. At the last thickness, 0.0039 is left.
  (thickness, alpha) = each((F32(0.007), 0), (F32(2), 100), (F32(21.6), 254), (F32(22.2), 255))
  view = placed((0.0, 2.0, each(1.0, 50.0, 1e6, 1e10)), (0.0, 2.0, 0.5), 40)
  settings = Settings { ..small, view, thickness, channels: :rgba }
  expect Int(picture(fixtures.fog(1), settings).chunk(9 * 3 + 4, 4)[3]) == alpha
}

test "a flat cloud's alpha follows Beer's law, whichever way it lies and is seen" (seed: u32) {
  set_time_limit(120s)
  var rng = random.new(seed)
  bounds = fixtures.flat_box(edit rng)
  target = bounds.center().to_f64()
  placement = Placement { eye: target + fixtures.random_vector(edit rng, 2), target, fov: 1 }

  // The middle pixel's ray goes through the box's center, and the fog blocks 63% of it.
  aim = (target - placement.eye).normalize_or_zero().to_f32()
  (_, half) =
    Ray { origin: bounds.center(), direction: aim }.span_in(bounds) else panic("it's inside")
  if (target - placement.eye).length() < F64(half) { return }
  view: Viewpoint = :placed(placement)
  settings = Settings { ..small, view, thickness: 0.5 / half, steps: 64, channels: :rgba }
  expect 145 <= picture(Model { ..fixtures.fog(1), bounds }, settings).chunk(9 * 3 + 4, 4)[3] <= 177
}

test "thin cloud has its own full color, with no darkness or sky in it" {
  view = placed((0.0, 2.0, 9.0), (0.0, 2.0, 0.5), 1)
  [faint, fainter] = [F32(0.04), F32(0.02)].map(thickness => {
    picture(fixtures.fog(1), Settings { ..small, view, thickness, exposure: 0.2, channels: :rgba })
  }) else panic("there are two")

  expect faint[3] == 3 and fainter[3] == 1
  for k in 0..3 {
    expect faint[k] > 80 and (Int(faint[k]) - Int(fainter[k])).abs() <= 1
  }
}

test "any view of any box can be rendered" (view: i16, azimuth: i16, elevation: u8) {
  high = each(vec3(1, 1, 1), vec3(20_000, 0.02, 0.02), vec3(0.02, 20_000, 0.02))
  model = Model { ..fixtures.fog(0.1), bounds: Bounds { low: vec3(0, 0, 0), high } }
  sun = Bearing { azimuth: F32(azimuth), elevation: F32(elevation % 91) }
  expect picture(model, Settings { ..small, view: :automatic(F32(view)), sun, steps: 6 }).size
    == 3 * 9 * 7
}

test "a camera may be placed anywhere, and face any way, beside any box" (seed: u32) {
  var rng = random.new(seed)
  high =
    each(vec3(1, 1, 1), vec3(20_000, 0.02, 0.02), vec3(1e-30, 1e-30, 1e-30), vec3(1e-30, 1e30, 1))
  model = Model { ..fixtures.fog(0.1), bounds: Bounds { low: vec3(0, 0, 0), high } }
  places = [0.0, 0.0, 5e-324, 1e-30, -1e-15, 0.01, 0.5, 1.0, -3.0, 1e5, 1e10, -1e10]
  eye = vectors.Vec3<F64>.zero().map(_ => rng.choice(places) else 0)
  target = eye.map(same => rng.choice([same, 0.0, 0.5, -1e10]) else 0)
  if eye == target { return }
  view: Viewpoint = :placed(Placement { eye, target, fov: rng.choice([1.0, 40.0, 170.0]) else 1 })
  for channels in Channels.all {
    expect picture(model, Settings { ..small, view, steps: 6, channels }).size
      == channels.count * 9 * 7
  }
}

test "all but the smallest of test/threads.sh's pictures skip clear air" {
  // These are the boxes of its tower, its cumulus and its wisp.
  (high, width, height, skips) = each(
    (vec3(1, 0.61, 0.91), 411, 213, true),
    (vec3(1, 0.46, 0.44), 253, 141, true),
    (vec3(1, 0.07, 0.05), 101, 57, true),
    (vec3(1, 0.06, 0.04), 7, 19, false),
  )
  model = Model { ..fixtures.fog(1), bounds: Bounds { low: Vec3.zero(), high } }
  expect skips_clear_air(model, Settings { ..small, width, height, steps: 256 }) == skips
}
