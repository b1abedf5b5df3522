// Writes 8-bit greyscale PNG, which any viewer opens. A preview is fine-grained and would hardly
// compress, so its pixels are stored as they are.
import crc
import ./picture { Picture }

const signature: [u8; 8] = [0x89, 'P', 'N', 'G', '\r', '\n', 0x1a, '\n']
const max_block_size = 65_535

pub fn encode(image: Picture) -> List<u8> {
  var header = List<u8>()
  header.put_be32(u32(image.side))
  header.put_be32(u32(image.side))
  header.extend([8, 0, 0, 0, 0])  // 8 bits of grey, by the standard methods, and not interlaced.

  var rows = List<u8>()
  for row in image.greys().chunks(image.side) {
    rows.push(0)  // The row isn't filtered.
    rows.extend(row)
  }

  var file = concat([signature])
  add_chunk(edit file, "IHDR", header)
  add_chunk(edit file, "IDAT", zlib_stored(rows))
  add_chunk(edit file, "IEND", [])
  file
}

fn add_chunk(edit file: List<u8>, kind: [u8], contents: [u8]) {
  file.put_be32(u32.of(contents.size) else panic("the largest picture is well under 4 GB"))
  file.extend(kind)
  file.extend(contents)
  file.put_be32(crc.crc32(crc.crc32(0, kind), contents))
}

// Wraps bytes in a zlib stream of uncompressed blocks.
fn zlib_stored(bytes: [u8]) -> List<u8> {
  require not bytes.is_empty()

  var stream: List<u8> = [0x78, 0x01]
  for start in 0..bytes.size by max_block_size {
    end = min(start + max_block_size, bytes.size)
    stream.push(if end == bytes.size { 1 } else { 0 })  // Whether it's the last block.
    stream.put_le16(u16(end - start))
    stream.put_le16(~u16(end - start))
    stream.extend(bytes[start..end])
  }

  stream.put_be32(adler32(bytes))
  stream
}

fn adler32(bytes: [u8]) -> u32 {
  var low = 1, high = 0
  for byte in bytes {
    low = (low + byte) % 65_521
    high = (high + low) % 65_521
  }

  u32(high * 65_536 + low)
}
