// The model's file format. Every number is little-endian, and a float is an IEEE 754 single.
//
//   8 bytes          "HGCLOUD", and then the version, which is "1"
//   6 floats         the box's lowest corner and its highest, each as x, y and z
//   262,144 floats   the tables, by level, then slot, then feature
//   1,089 floats     the network, laid out as in network.stet
//   4 bytes          the CRC-32 of everything before it
//
// A change to the grids, the hash or the network changes what the numbers mean, and needs a new
// version.
import crc
import shading { vec3 }
import ./bounds { Bounds }
import ./grid
import ./model { Model }
import ./network

const signature = "HGCLOUD1"

// Positions among the floats.
const tables_at = 6
const weights_at = tables_at + grid.tables_size
const float_count = weights_at + network.weight_count

const checksum_at = signature.size + 4 * float_count
pub const file_size = checksum_at + 4

pub table Refusal | reason: LogLine {
  not_a_model     | "it isn't a cloud model, or it's from another version"
  wrong_size      | "the model is damaged: it has been cut short or added to"
  wrong_checksum  | "the model is damaged: its checksum doesn't match"
  impossible      | "the model is damaged: it has an impossible number"
}

pub fn encode(model: Model) -> List<u8> {
  claim is_intact(result) and holds(result, model)

  (low, high) = (model.bounds.low, model.bounds.high)
  var floats: List<F32> = [low.x, low.y, low.z, high.x, high.y, high.z]
  floats.extend(model.tables)
  floats.extend(model.weights)
  pack(floats)
}

pub fn decode(file: [u8]) -> Model fails Refusal {
  claim never panics
  claim if succeeds { is_intact(file) and holds(file, result) and is_sound(result) }

  floats = unpack(file)
  bounds = Bounds {
    low: vec3(floats[0], floats[1], floats[2]),
    high: vec3(floats[3], floats[4], floats[5]),
  }

  model = Model {
    bounds,
    tables: copy floats[tables_at..weights_at],
    weights: copy floats[weights_at..],
  }

  if not is_possible(model) { fail Refusal.impossible }
  model
}

fn is_possible(model: Model) -> Bool {
  model.bounds.has_volume() and model.tables.all(F32.is_finite) and model.weights.all(F32.is_finite)
}

fn pack(floats: [F32]) -> List<u8> {
  require floats.size == float_count

  claim is_intact(result)
  claim every at in 0..float_count { identical(float_in(result, at), floats[at]) }

  var file = copy signature.bytes
  for done, float in floats {
    invariant file.size == 8 + 4 * done and file.starts_with(signature)

    // Appending a float leaves the earlier ones readable.
    invariant every at in 0..done { identical(float_in(file, at), floats[at]) }

    file.put_le32(float.bits())
  }

  file.put_le32(crc.crc32(0, file))
  file
}

fn unpack(file: [u8]) -> List<F32> fails Refusal {
  claim never panics
  claim succeeds == is_intact(file)
  claim if succeeds {
    result.size == float_count
      and every at in 0..float_count { identical(result[at], float_in(file, at)) }
  }

  if not file.starts_with(signature) { fail Refusal.not_a_model }
  if file.size != file_size { fail Refusal.wrong_size }
  if file.load_le32(checksum_at) != crc.crc32(0, file[..checksum_at]) {
    fail Refusal.wrong_checksum
  }

  List.filled_by(float_count, at => F32.from_bits(file.load_le32(signature.size + 4 * at)))
}

spec fn is_intact(file: [u8]) -> Bool {
  file.size == 1_052_968
    and file.starts_with("HGCLOUD1")
    and file.load_le32(file.size - 4) == crc.crc32_of(0, file[..file.size - 4])
}

spec fn is_sound(model: Model) -> Bool {
  model.bounds.has_volume()
    and every entry in model.tables { entry.is_finite() }
    and every weight in model.weights { weight.is_finite() }
}

spec fn float_in(file: [u8], at: Int) -> F32 { F32.from_bits(file.le32(8 + 4 * at) else 0) }

spec fn holds(file: [u8], model: Model) -> Bool {
  identical(model.bounds.low, vec3(float_in(file, 0), float_in(file, 1), float_in(file, 2)))
    and identical(model.bounds.high, vec3(float_in(file, 3), float_in(file, 4), float_in(file, 5)))
    and every at, entry in model.tables { identical(entry, float_in(file, 6 + at)) }
    and every at, weight in model.weights { identical(weight, float_in(file, 262_150 + at)) }
}

fn reloaded(file: [u8]) -> Model? {
  decode(file) catch _ { return none }
}

// A model comes back bit for bit, if its numbers are finite and its box has some volume.
pub proof fn a_saved_model_reloads(model: Model) {
  require is_sound(model)

  claim reloaded(encode(model)) is some(back) and identical(back, model)
}

// If a file loads, then no file that differs from it in one byte does.
pub proof fn a_changed_byte_is_refused(file: [u8], at: Int, byte: u8) {
  require 0 <= at < file.size, byte != file[at]

  claim reloaded(file) is none or reloaded(file.with_item_at(at, byte)) is none

  if at < checksum_at and file.size == file_size {
    crc.crc32_shows_change(0, file[..checksum_at], at, byte)
  }
}
