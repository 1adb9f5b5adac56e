// Writes PNG files. The pixels go in deflate's stored blocks, so they aren't compressed.
import crc

const max_block_size = 65_535

// `rgb` has three bytes for each pixel, row by row from the top.
pub fn encode(width: Size, height: Size, rgb: [u8]) -> List<u8> {
  require width > 0, height > 0, rgb.size == 3 * width * height

  var file: List<u8> = [0x89, 'P', 'N', 'G', '\r', '\n', 0x1a, '\n']

  // 8 bits for each of red, green and blue, with the usual methods and no interlacing.
  layout: [u8; 5] = [8, 2, 0, 0, 0]
  add_chunk(edit file, "IHDR", concat([u32(width).be_bytes(), u32(height).be_bytes(), layout]))
  add_chunk(edit file, "sRGB", [0])

  var rows = List<u8>()
  for row in rgb.chunks(3 * width) {
    rows.push(0)  // The row isn't filtered.
    rows.extend(row)
  }

  add_chunk(edit file, "IDAT", zlib_stored(rows))
  add_chunk(edit file, "IEND", [])
  file
}

fn add_chunk(edit file: List<u8>, kind: [u8], contents: [u8]) {
  file.put_be32(u32(contents.size))
  file.extend(kind)
  file.extend(contents)
  file.put_be32(crc.crc32(crc.crc32(0, kind), contents))
}

fn zlib_stored(bytes: [u8]) -> List<u8> {
  var stream: List<u8> = [0x78, 0x01]
  for start in 0..bytes.size by max_block_size {
    end = min(start + max_block_size, bytes.size)
    stream.push(if end == bytes.size { 1 } else { 0 })
    stream.put_le16(u16(end - start))
    stream.put_le16(~u16(end - start))
    stream.extend(bytes[start..end])
  }

  stream.put_be32(adler32(bytes))
  stream
}

fn adler32(bytes: [u8]) -> u32 {
  var low = 1, high = 0
  for block in bytes.chunks(max_block_size) {
    for byte in block {
      low += byte
      high += low
    }

    (low, high) = (low % 65_521, high % 65_521)
  }

  u32(high * 65_536 + low)
}
