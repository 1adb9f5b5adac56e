// Turns light into a picture's bytes, a patch of four pixels by four at a time.
import shading { fract }
import ./bundle { Colors, Mask, Row, at_least, at_most, lanes }

pub const patch_side = 4

// The top left pixel of a patch. Its lanes are in reading order.
pub data Patch { column: Size, row: Size }

pub inline fn Patch.columns(self) -> Row { bundle.row(k => F32(@column) + F32(k % patch_side)) }

pub inline fn Patch.rows(self) -> Row { bundle.row(k => F32(@row) + F32(k / patch_side)) }

// The lanes that are left of a column and above a row.
pub inline fn Patch.lanes_within(self, right: Size, bottom: Size) -> Mask {
  (columns, rows) = (@columns(), @rows())
  bundle.mask(k => (columns[k] < F32(right)) & (rows[k] < F32(bottom)))
}

// An even, fine pattern from 0 to 1 (interleaved gradient noise), which hides bands.
pub inline fn Patch.grain(self) -> Row {
  (columns, rows) = (@columns(), @rows())
  bundle.row(k => fract(52.982_918 * fract(0.067_110_56 * columns[k] + 0.005_837_15 * rows[k])))
}

// Returns three sRGB bytes for each lane.
pub simd fn develop(light: Colors, exposure: F32, grain: Row) -> [u8; 3 * lanes] {
  red = develop_channel(light.r, exposure, grain)
  green = develop_channel(light.g, exposure, grain)
  blue = develop_channel(light.b, exposure, grain)
  var bytes = [u8(0); 3 * lanes]
  for k in 0..lanes {
    (bytes[3 * k], bytes[3 * k + 1], bytes[3 * k + 2]) = (red[k], green[k], blue[k])
  }

  bytes
}

// Rolls the highlights off as film does, and dithers the result to bytes.
inline fn develop_channel(light: Row, exposure: F32, grain: Row) -> [u8; lanes] {
  linear = bundle.row(k => 1 - (-1.3 * (light[k] * exposure)).exp())
  curved = bundle.row(k => 1.055 * linear[k].pow(1 / 2.4) - 0.055)
  var bytes = [u8(0); lanes]
  for k in 0..lanes {
    level = if linear[k] <= 0.003_130_8 { 12.92 * linear[k] } else { curved[k] }
    bytes[k] = u8(i32(at_most(at_least(level * 255 + grain[k], 0), 255)))
  }

  bytes
}

// Gives each lane's three bytes a fourth, for the share of the light from behind that's blocked.
pub inline fn with_alpha(colors: [u8; 3 * lanes], blocked: Row) -> [u8; 4 * lanes] {
  claim every k in 0..lanes {
    (F64(result[4 * k + 3]) - 255 * F64(blocked[k])).abs() <= 0.5001
  }

  claim every k in 0..lanes, channel in 0..3 {
    result[4 * k + channel] == if result[4 * k + 3] == 0 { 0 } else { colors[3 * k + channel] }
  }

  var bytes = [u8(0); 4 * lanes]
  for k in 0..lanes {
    alpha = alpha_of(blocked[k])
    if alpha == 0 { continue }
    for channel in 0..3 { bytes[4 * k + channel] = colors[3 * k + channel] }
    bytes[4 * k + 3] = alpha
  }

  bytes
}

inline fn alpha_of(blocked: F32) -> u8 {
  require 0 <= blocked <= 1

  claim (F64(result) - 255 * F64(blocked)).abs() <= 0.5001

  u8(i32((255 * blocked).round()))
}

// Writes those of a patch's pixels that are in a band of the picture, whose first row is `top`.
pub inline fn Patch.write<n>(self, pixels: [u8; n], width: Size, top: Size, edit band: [u8]) {
  channels = n / lanes
  size = channels * min(patch_side, width - @column)
  for y in 0..patch_side {
    start = channels * ((@row - top + y) * width + @column)
    if start >= band.size { break }
    band[start..start + size].copy_from(pixels[channels * patch_side * y..][..size])
  }
}
