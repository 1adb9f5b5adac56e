// Writes PNG files. The pixels go in deflate's stored blocks, so they aren't compressed.
import crc

const max_block_size = 65_535

// A pixel has a byte for each channel.
pub table Channels | count: Size | color_type: u8 {
  rgb              | 3           | 2
  rgba             | 4           | 6
}

// The pixels are row by row from the top.
pub fn encode(width: Size, height: Size, pixels: [u8], channels: Channels = :rgb) -> List<u8> {
  require width > 0, height > 0, pixels.size == channels.count * width * height

  var file: List<u8> = [0x89, 'P', 'N', 'G', '\r', '\n', 0x1a, '\n']

  // 8 bits for each channel, with the usual methods and no interlacing.
  layout: [u8; 5] = [8, channels.color_type, 0, 0, 0]
  add_chunk(edit file, "IHDR", concat([u32(width).be_bytes(), u32(height).be_bytes(), layout]))
  add_chunk(edit file, "sRGB", [0])

  // The pixels are copied just once, straight to their places in the file.
  rows_size = pixels.size + height
  stream_size = 2 + 5 * rows_size.ceil_div(max_block_size) + rows_size + 4
  file.reserve(stream_size + 24)
  file.put_be32(u32(stream_size))
  start = file.size
  file.extend("IDAT")
  var stream = Stream.begin(rows_size, edit file)
  for row in pixels.chunks(channels.count * width) {
    stream.add([0], edit file)  // The row isn't filtered.
    stream.add(row, edit file)
  }

  stream.end(edit file)
  file.put_be32(crc.crc32(0, file[start..]))
  add_chunk(edit file, "IEND", [])
  file
}

fn add_chunk(edit file: List<u8>, kind: [u8], contents: [u8]) {
  file.put_be32(u32(contents.size))
  file.extend(kind)
  file.extend(contents)
  file.put_be32(crc.crc32(crc.crc32(0, kind), contents))
}

// A zlib stream of `size` bytes, part way through being written. `low` and `high` are its Adler-32.
type Stream { size: Size, written: Size = 0, low: Int = 1, high: Int = 0 }

fn Stream.begin(size: Size, edit file: List<u8>) -> Stream {
  file.extend([0x78, 0x01])
  Stream { size }
}

fn Stream.add(edit self, bytes: [u8], edit file: List<u8>) {
  var rest = bytes
  while rest.size > 0 {
    if @written % max_block_size == 0 {
      block_size = min(@size - @written, max_block_size)
      file.push(if @written + block_size == @size { 1 } else { 0 })
      file.put_le16(u16(block_size))
      file.put_le16(~u16(block_size))
    }

    part = rest[..min(rest.size, max_block_size - @written % max_block_size)]
    file.extend(part)
    for run in part.chunks(run_size) {
      (sum, weighted) = sums_of(run)
      @high = (@high + @low * run.size + weighted) % 65_521
      @low = (@low + sum) % 65_521
    }

    @written += part.size
    rest = rest[part.size..]
  }
}

fn Stream.end(self, edit file: List<u8>) { file.put_be32(u32(@high * 65_536 + @low)) }

// The sums of this many bytes fit in 32 bits.
const run_size = 4096

// Returns the bytes' sum, and their sum with each one counted once for every byte from it on.
simd fn sums_of(bytes: [u8]) -> (Int, Int) {
  require bytes.size <= run_size

  var sum: u32 = 0, weighted: u32 = 0
  for at, byte in bytes {
    sum += u32(byte)
    weighted += u32(bytes.size - at) * u32(byte)
  }

  (Int(sum), Int(weighted))
}
