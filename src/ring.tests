import math { tau }

test "four nails go clockwise from the top" {
  expect nail_points(5, 4).map(point => (point.x, point.y)) == [(2, 0), (4, 2), (2, 4), (0, 2)]
}

fn expect_nearest_pixels(side: Side, count: NailCount) {
  radius = F64(side - 1) / 2.0
  for nail, point in nail_points(side, count) {
    angle = tau * F64(nail) / F64(count)
    expect (F64(point.x) - radius * (1.0 + angle.sin())).abs() < 0.5001
    expect (F64(point.y) - radius * (1.0 - angle.cos())).abs() < 0.5001
  }
}

test "each nail is on the pixel nearest to its true place" (side: Side, count: NailCount) {
  expect_nearest_pixels(side, count)
}

test "the smallest and the largest rings" {
  expect_nearest_pixels(each(1, 2, max_side), each(2, 3, max_nails))
}

test "a nail between two pixels takes the inner one, or else the right or the lower one" {
  expect nail_points(3, 12).map(point => point.x) == [1, 1, 2, 2, 2, 1, 1, 1, 0, 0, 0, 1]
  expect nail_points(2, 4).map(point => (point.x, point.y)) == [(1, 0), (1, 1), (1, 1), (0, 1)]
}

// The other quarters mirror this one. An error of this much moves no nail by a ten-thousandth of a
// pixel, even in the largest picture.
test "every sine that any ring uses is right to a hundred-millionth" {
  set_time_limit(120s)
  for count in 2..=max_nails {
    for steps in 0..=count {
      exact = (tau / 4.0 * F64(steps) / F64(count)).sin()
      expect (F64(sine(steps, count)) / F64(one) - exact).abs() < 1e-8
    }
  }
}

fn expect_nearest_distances(diameter: Diameter, count: NailCount, from: Nail) {
  radius = F64(diameter) / 2.0
  for to in 0..count {
    (a, b) = (tau * F64(from) / F64(count), tau * F64(to) / F64(count))
    exact = radius * ((a.sin() - b.sin()).powi(2) + (a.cos() - b.cos()).powi(2)).sqrt()
    expect (F64(distance(diameter, count, from, to)) - exact).abs() < 0.501
    expect distance(diameter, count, from, to) == distance(diameter, count, to, from)
  }
}

test "a distance is the true one, to the nearest millimetre" (
  diameter: Diameter,
  count: NailCount,
  from: Nail,
) {
  expect_nearest_distances(diameter, count, from % count)
}

test "distances on the smallest and the largest rings" {
  expect_nearest_distances(each(min_diameter, max_diameter), each(2, 3, max_nails), 1)
}

test "the ring encloses all but the corners" {
  expect encloses(1, 0, 0) and encloses(4, 1, 0) and encloses(4, 3, 2)
  expect not encloses(4, 0, 0) and not encloses(4, 3, 3)
}

test "a row's margins are the pixels that the ring doesn't enclose" {
  side = each(1..30)
  for y in 0..side {
    outside = margin(side, y)
    for x in 0..side {
      expect encloses(side, x, y) == (outside <= x < side - outside)
    }
  }
}
