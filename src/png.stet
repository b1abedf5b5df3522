// Writes 8-bit greyscale PNG, which any viewer opens. A preview is fine-grained and would hardly
// compress, so its pixels are stored as they are.
must only panic explicitly

import crc
import ./picture { Picture, Side }

const signature: [u8; 8] = [0x89, 'P', 'N', 'G', '\r', '\n', 0x1a, '\n']
const max_block_size = 65_535

// A file begins with the signature and the image header, which is always a chunk of 13 bytes.
const opening = concat([signature, u32(13).be_bytes(), "IHDR"])
const header_end = 33

// This chunk comes straight after the header, and tells a preview from anyone else's PNG.
const mark = text_chunk("Software", "string-art")

pub const mark_end = header_end + mark.size

// Whether a file begins as those that `encode` writes do. That takes its first `mark_end` bytes.
pub fn has_mark(file: [u8]) -> Bool {
  file.starts_with(opening) and file.slice(header_end, mark_end) == mark
}

pub fn encode(image: Picture) -> List<u8> {
  claim has_mark(result)

  match image.pixels {
    :greys(levels) => encode_greys(image.side, levels)
    :darknesses(_) => encode_greys(image.side, image.greys())
  }
}

fn encode_greys(side: Side, greys: [u8]) -> List<u8> {
  require greys.size == side * side
  claim has_mark(result)

  var header = List<u8>()
  header.put_be32(u32(side))
  header.put_be32(u32(side))
  header.extend([8, 0, 0, 0, 0])  // 8 bits of grey, by the standard methods, and not interlaced.

  var file = concat([signature])
  add_chunk(edit file, "IHDR", (edit out) => out.extend(header))
  prove file.size == header_end and file.starts_with(opening)
  file.extend(mark)
  prove has_mark(file)

  // The later chunks leave the mark alone.
  spec start = file
  add_chunk(edit file, "IDAT", (edit out) => {
    var stream = StoredStream.start(edit out, side * (side + 1))
    for y in 0..side {
      invariant stream.left == (side - y) * (side + 1)
      invariant out.starts_with(start)

      stream.add(edit out, [0])  // The row isn't filtered.
      stream.add(edit out, greys.chunk(y, side))
    }

    out.put_be32(stream.checksum.value())
  })

  prove file.starts_with(start)
  add_chunk(edit file, "IEND", (edit _) => {})
  prove file.starts_with(start)
  file
}

fn text_chunk(keyword: Str, text: Str) -> List<u8> {
  var chunk = List<u8>()
  add_chunk(edit chunk, "tEXt", (edit out) => out.extend("{keyword}\0{text}"))
  chunk
}

// The contents are written straight into the file, and their size is filled in afterward.
inline fn add_chunk(edit file: List<u8>, kind: [u8], add_contents: fn(edit List<u8>)) {
  start = file.size
  file.put_be32(0)
  file.extend(kind)
  add_contents(edit file)
  size = u32.of(file.size - start - 8) else panic("the largest picture is well under 4 GB")
  file.store_be32(start, size)
  file.put_be32(crc.crc32(0, file[start + 4..]))
}

// A zlib stream of uncompressed blocks, as it's being written.
type StoredStream { left: Size, left_in_block: Size = 0, checksum: Adler32 = Adler32 {} }

fn StoredStream.start(edit out: List<u8>, size: Size) -> StoredStream {
  out.reserve(size + size / 1000 + 64)
  out.extend([0x78, 0x01])
  StoredStream { left: size }
}

fn StoredStream.add(edit self, edit out: List<u8>, bytes: [u8]) {
  require bytes.size <= @left
  claim @left == old @left - bytes.size
  claim out.starts_with(old out)

  @checksum.add(bytes)
  var rest = bytes
  while not rest.is_empty() {
    decreases rest.size

    if @left_in_block == 0 {
      @left_in_block = min(@left, max_block_size)
      out.push(if @left_in_block == @left { 1 } else { 0 })  // Whether it's the last block.
      out.put_le16(u16(@left_in_block))
      out.put_le16(~u16(@left_in_block))
    }

    size = min(rest.size, @left_in_block)
    out.extend(rest[..size])
    rest = rest[size..]
    @left -= size
    @left_in_block -= size
  }
}

const adler_modulus = 65_521
type Remainder = Int where 0 <= it < adler_modulus

type Adler32 { low: Remainder = 1, high: Remainder = 0 }

// A byte is added to `high` once for itself and once for each byte after it, so a block's bytes
// can be weighted by their places and added up in any order.
simd fn Adler32.add(edit self, bytes: [u8]) {
  for start in 0..bytes.size by 4096 {
    block = bytes[start..min(start + 4096, bytes.size)]
    var total = u32(0), weighted = u32(0)
    for at, byte in block {
      invariant total <= 255 * at, weighted <= 255 * 4096 * at

      total += byte
      weighted += u32(block.size - at) * byte
    }

    @high = (@high + block.size * @low + weighted) % adler_modulus
    @low = (@low + total) % adler_modulus
  }
}

fn Adler32.value(self) -> u32 { u32(@high * 65_536 + @low) }
