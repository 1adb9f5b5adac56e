import ./fixtures

test "a saved model reloads to give exactly the same densities" {
  var model = fixtures.random_model(each(1, 2))
  model.tables[0] = -0.0
  model.tables[1] = F32.from_bits(1)
  reloaded = decode(encode(model))
  expect reloaded.bounds == model.bounds
  expect reloaded.tables.map(F32.bits) == model.tables.map(F32.bits)
  expect reloaded.weights.map(F32.bits) == model.weights.map(F32.bits)
  for point in fixtures.random_points(3, 500).map(point => model.bounds.to_world(point)) {
    expect reloaded.density(point).bits() == model.density(point).bits()
  }
}

test "the layout is the documented one" {
  model = fixtures.random_model(1)
  file = encode(model)
  expect file.size == 1_052_968 and file.starts_with("HGCLOUD1")
  expect file[8..32].load_le32s(F32.from_bits) == [-2, 1, 0, 2, 3, 1]
  expect file.load_le32(32) == model.tables[0].bits()
  expect file.load_le32(32 + (1 << 20)) == model.weights[0].bits()
  expect file.load_le32(1_052_964) == crc.crc32(0, file[..1_052_964])
}

test "a flipped bit is refused, in each part of the file" {
  var file = encode(fixtures.random_model(1))
  for at in [0, 7, 8, 31, 32, 500_000, checksum_at - 1, checksum_at, file_size - 1] {
    for bit in [u8(1), 128] {
      file[at] ^= bit
      if at < 8 {
        expect decode(file) fails :not_a_model
      } else {
        expect decode(file) fails :wrong_checksum
      }

      file[at] ^= bit
    }
  }
}

test "a zeroed block or two swapped ones are refused" {
  file = encode(fixtures.random_model(1))
  var zeroed = copy file
  zeroed[4096..8192].fill(0)
  expect decode(zeroed) fails :wrong_checksum
  swapped = concat([file[..4096], file[8192..12_288], file[4096..8192], file[12_288..]])
  expect decode(swapped) fails :wrong_checksum
}

test "a file that's cut short or added to is refused" {
  file = encode(fixtures.random_model(1))
  expect decode([]) fails :not_a_model
  for size in [8, 32, checksum_at, file_size - 1] { expect decode(file[..size]) fails :wrong_size }
  expect decode(file + [0]) fails :wrong_size
}

test "impossible numbers are refused, even with the right checksum" {
  var model = fixtures.random_model(1)
  match each(0..3) {
    0 => model.tables[9] = F32.nan()
    1 => model.weights[1088] = F32.infinity()
    else => model.bounds.high.y = model.bounds.low.y
  }

  expect decode(encode(model)) fails :impossible
}
