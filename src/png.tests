import codec
import ./pictures

// The expected bytes were made with Python's zlib.
test "a small picture, byte for byte" {
  expected = [
    "89504e470d0a1a0a0000000d494844520000000200000002080000000057dd52f8",
    "0000001374455874536f66747761726500737472696e672d61727433ece160",
    "00000011494441547801010600f9ff00ff00007fff06fe027eb9bb52b2",
    "0000000049454e44ae426082",
  ]

  expect codec.hex(encode(pictures.of(2, [0, 10_000, 5000, 0]))) == expected.join("")
}

test "a file has the mark only if all of it is there, and the PNG's opening too" {
  file = encode(pictures.flat(each(1, 300), 0))
  for size in 0..70 { expect has_mark(file[..size]) == (size >= 64) }

  // The header's fields and checksum vary with the picture.
  for at in 0..70 {
    var changed = copy file[..70]
    changed[at] ^= 1
    expect has_mark(changed) == (16 <= at < 33 or at >= 64)
  }
}

fn zlib_stored(bytes: [u8]) -> List<u8> {
  var out = List<u8>()
  var stream = StoredStream.start(edit out, bytes.size)
  for piece in bytes.chunks(1000) { stream.add(edit out, piece) }
  out.put_be32(stream.checksum.value())
  out
}

test "only the last block is marked as the last" {
  expect zlib_stored(List.filled(max_block_size, u8(7)))[2..7] == [1, 255, 255, 0, 0]

  stream = zlib_stored(List.filled(max_block_size + 1, u8(7)))
  expect stream[2..7] == [0, 255, 255, 0, 0]
  expect stream[7 + max_block_size..stream.size - 4] == [1, 1, 0, 254, 255, 7]
}

fn adler32(bytes: [u8]) -> u32 {
  var checksum = Adler32 {}
  checksum.add(bytes)
  checksum.value()
}

fn plain_adler32(bytes: [u8]) -> u32 {
  var low = 1, high = 0
  for byte in bytes {
    low = (low + byte) % 65_521
    high = (high + low) % 65_521
  }

  u32(high * 65_536 + low)
}

expect adler32("Wikipedia") == 0x11e6_0398

test "the checksum matches the plain one" (start: List<u8>, whites: u16) {
  bytes = start + List.filled(whites % 10_000, 255)
  expect adler32(bytes) == plain_adler32(bytes)
}
