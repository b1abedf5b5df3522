// Netpbm's greyscale format, PGM.
import ./picture { Picture }

pub fn encode(image: Picture) -> List<u8> {
  concat(["P5\n{image.side} {image.side}\n255\n", image.greys()])
}
