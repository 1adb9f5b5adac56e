import shading { black, gray, rgb }
import ./untuned

test "no light is black, and too much is white" {
  expect develop(Colors.by(_ => black), 1, [0.99; lanes]) == [0; 3 * lanes]
  expect develop(Colors.by(_ => gray(1000)), 1, [0.5; lanes]) == [255; 3 * lanes]
}

test "the bytes are exactly the untuned film's" (brightness: u16, column: u8, row: u8) {
  exposure = each(F32(1e-30), F32(0.01), F32(1), F32(10_000))
  light = Colors.by(k => rgb(1e-6, 1e-5, 1e-4) * F32(brightness * k))
  grain = Patch { column, row }.grain()
  bytes = develop(light, exposure, grain)
  for k in 0..lanes {
    expect grain[k] == untuned.grain_at(column + k % 4, row + k / 4)
    expect bytes.chunk(k, 3) == untuned.develop(light.color(k) * exposure, grain[k])
  }
}

test "alpha is rounded, and only a pixel whose alpha is 0 loses its color" {
  (blocked, pixel) = each(
    (F32(0), [0, 0, 0, 0]),
    (F32(0.0019), [0, 0, 0, 0]),
    (F32(0.002), [9, 9, 9, 1]),
    (F32(0.378), [9, 9, 9, 96]),
    (F32(0.996), [9, 9, 9, 254]),
    (F32(1), [9, 9, 9, 255]),
  )
  bytes = with_alpha([9; 3 * lanes], [blocked; lanes])
  for k in 0..lanes { expect bytes.chunk(k, 4).map(byte => Int(byte)) == pixel }
}
