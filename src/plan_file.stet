// The saved plan: a header that has all that a replay needs, and then one nail on each line.
import codec
import sha256
import ./board { Board }
import ./picture { Picture }

const first_line = "string-art plan 1"

pub fn encode(wound: Board) -> Text {
  var text = """
    {first_line}
    picture {picture_digest(wound.image)}
    residual {residual_digest(wound)}
    nails {wound.nail_count}
    darkness {wound.thread}
    hops {wound.hops()}

    """
  for nail in wound.path { text.add("{nail}\n") }
  text
}

fn picture_digest(image: Picture) -> Text { digest(image.pixels.size, at => image.pixels[at]) }

fn residual_digest(wound: Board) -> Text { digest(wound.residual.size, at => wound.residual[at]) }

// Returns the SHA-256 of some numbers, each as four bytes of two's complement, low byte first.
inline fn digest(count: Size, number_at: fn(Int) -> i32) -> Text {
  var hash = sha256.Sha256.new()
  for at in 0..count { hash.add(u32.wrap(number_at(at)).le_bytes()) }
  codec.hex(hash.digest())
}
