import codec

fn zlib_stored(bytes: [u8]) -> List<u8> {
  var file = List<u8>()
  var stream = Stream.begin(bytes.size, edit file)
  for part in bytes.chunks(10_007) { stream.add(part, edit file) }
  stream.end(edit file)
  file
}

test "a small picture has the bytes that zlib would give it" {
  expected = "89504e470d0a1a0a0000000d494844520000000100000002080200000016e3217000000001735247"
    + "4200aece1ce900000013494441547801010800f7ff00ff000000010203070b010606ce2e32000000"
    + "0049454e44ae426082"
  expect codec.hex(encode(1, 2, [255, 0, 0, 1, 2, 3])) == expected
}

test "so has one with alpha" {
  expected = "89504e470d0a1a0a0000000d49484452000000010000000208060000009981b62700000001735247"
    + "4200aece1ce900000015494441547801010a00f5ff00ff00008000010203040c15018aca30593600"
    + "00000049454e44ae426082"
  expect codec.hex(encode(1, 2, [255, 0, 0, 128, 1, 2, 3, 4], :rgba)) == expected
}

test "only the last block is marked as the last" {
  expect zlib_stored(List.filled(65_535, u8(255)))[2..7] == [1, 255, 255, 0, 0]
  stream = zlib_stored(List.filled(65_536, u8(255)))
  expect stream[2..7] == [0, 255, 255, 0, 0]
  expect stream[65_542..65_548] == [1, 1, 0, 254, 255, 255]
  expect stream[65_548..] == u32(0x77970ef2).be_bytes()
}

test "the checksum is a plain Adler-32" (size: u16, stride: u8) {
  bytes = List.filled_by(size + 1, at => u8(255 - at * stride % 251))
  var low = 1, high = 0
  for byte in bytes {
    low = (low + byte) % 65_521
    high = (high + low) % 65_521
  }

  expect zlib_stored(bytes).ends_with(u32(high * 65_536 + low).be_bytes())
}
