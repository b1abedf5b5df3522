// The sample picture: a beagle's face, painted as soft ellipses. It uses only integers, so it's the
// same on every computer.
must only panic explicitly

import ./picture { Picture, Side }

// Shapes are placed on a canvas of this width, with x measured from its middle and y from its top.
const canvas = 1000

type Place = Int where -2 * canvas <= it <= 2 * canvas
type Length = Int where 1 <= it <= canvas
type Grey = Int where 0 <= it <= 255
type Percent = Int where 0 <= it <= 100

data Ellipse {
  x: Place,
  y: Place,
  x_radius: Length,
  y_radius: Length,
  grey: Grey,
  lean: Percent = 0,         // How far it shifts to the right for each 100 units down.
  blur: Length = 8,          // Roughly how wide its soft edge is.
  is_mirrored: Bool = true,  // Whether it has a twin on the other side of the face.
}

const backdrop = 185

// Later shapes are painted over earlier ones. A thread darkens all that it crosses, so the light
// parts are kept grey enough for threads to pass through on their way to the dark ones.
const shapes: List<Ellipse> = [
  // The shoulders, chest and collar.
  Ellipse { x: 0, y: 1030, x_radius: 310, y_radius: 330, grey: 105 },
  Ellipse { x: 0, y: 1010, x_radius: 140, y_radius: 260, grey: 205, blur: 50 },
  Ellipse { x: 0, y: 700, x_radius: 205, y_radius: 150, grey: 40 },
  Ellipse { x: 0, y: 870, x_radius: 36, y_radius: 36, grey: 60 },
  // The head, with a blaze down its forehead.
  Ellipse { x: 0, y: 560, x_radius: 205, y_radius: 240, grey: 125 },
  Ellipse { x: 0, y: 390, x_radius: 240, y_radius: 235, grey: 125 },
  Ellipse { x: 0, y: 380, x_radius: 42, y_radius: 225, grey: 215, blur: 24 },
  // The ears.
  Ellipse { x: 200, y: 245, x_radius: 80, y_radius: 62, grey: 55, lean: 60, blur: 16 },
  Ellipse { x: 295, y: 455, x_radius: 88, y_radius: 235, grey: 45, lean: 17 },
  // The eyebrows and eyes, and the light in them.
  Ellipse { x: 100, y: 305, x_radius: 44, y_radius: 22, grey: 185, lean: 70, blur: 20 },
  Ellipse { x: 110, y: 395, x_radius: 68, y_radius: 60, grey: 85, lean: 20, blur: 30 },
  Ellipse { x: 110, y: 398, x_radius: 52, y_radius: 46, grey: 200 },
  Ellipse { x: 104, y: 395, x_radius: 43, y_radius: 44, grey: 5 },
  Ellipse { x: 92, y: 380, x_radius: 14, y_radius: 14, grey: 255, is_mirrored: false },
  Ellipse { x: -116, y: 380, x_radius: 14, y_radius: 14, grey: 255, is_mirrored: false },
  // The chin, the open mouth and the tongue.
  Ellipse { x: 0, y: 690, x_radius: 128, y_radius: 112, grey: 205, blur: 14 },
  Ellipse { x: 0, y: 645, x_radius: 140, y_radius: 88, grey: 20 },
  Ellipse { x: 0, y: 725, x_radius: 64, y_radius: 78, grey: 45 },
  Ellipse { x: 0, y: 720, x_radius: 53, y_radius: 70, grey: 150 },
  Ellipse { x: 0, y: 715, x_radius: 7, y_radius: 48, grey: 70 },
  // The muzzle and nose.
  Ellipse { x: 0, y: 535, x_radius: 98, y_radius: 92, grey: 215, blur: 24 },
  Ellipse { x: 66, y: 600, x_radius: 88, y_radius: 76, grey: 215, blur: 12 },
  Ellipse { x: 0, y: 625, x_radius: 9, y_radius: 52, grey: 20 },
  Ellipse { x: 0, y: 560, x_radius: 46, y_radius: 46, grey: 10 },
  Ellipse { x: 0, y: 540, x_radius: 72, y_radius: 44, grey: 10 },
  Ellipse { x: -14, y: 520, x_radius: 30, y_radius: 11, grey: 150, blur: 10, is_mirrored: false },
]

pub fn draw(side: Side) -> Picture {
  greys = List.filled_by(side * side, at => {
    u8(grey_at(to_canvas(at % side, side) - canvas / 2, to_canvas(at / side, side)))
  })

  Picture { side, pixels: :greys(greys) }
}

// Returns where the middle of a row or column of pixels is on the canvas.
fn to_canvas(position: Size, side: Side) -> Place {
  require position < side

  (2 * position + 1) * canvas / (2 * side)
}

fn grey_at(x: Place, y: Place) -> Grey {
  var grey: Grey = backdrop
  for shape in shapes {
    grey += (shape.grey - grey) * shape.cover(if shape.is_mirrored { x.abs() } else { x }, y) / 100
  }

  grey
}

// Returns how much of a point the ellipse hides, in percent.
fn Ellipse.cover(self, x: Place, y: Place) -> Percent {
  down = y - @y
  across = x - @x - down * @lean / 100
  if across.abs() >= @x_radius or down.abs() >= @y_radius { return 0 }

  // The distance is 0 at the center and 1000 on the outline.
  (u, v) = (1000 * across / @x_radius, 1000 * down / @y_radius)
  distance = (u * u + v * v).isqrt()
  ((1000 - distance) * min(@x_radius, @y_radius) / (10 * @blur)).clamp(0, 100)
}

test "the dog has a dark nose, eyes and ears, and a light muzzle" {
  greys = draw(100).greys()
  for (x, y) in [(50, 55), (39, 41), (60, 41), (20, 45), (79, 45)] {
    expect greys[100 * y + x] < 50
  }

  for (x, y) in [(41, 61), (58, 61)] { expect greys[100 * y + x] > 200 }
}
