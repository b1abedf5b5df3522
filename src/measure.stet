// The real ring and thread, and how much thread a plan takes. Lengths are in millimetres.
must only panic explicitly

import ./board { max_hops }
import ./chord { ThreadDarkness }
import ./picture { Side, black }
import ./ring { Diameter, Nail, NailCount }
import ./rules

// A number with up to three decimals, as it's typed.
pub data Thousandths { count: Size }

pub Thousandths is Shown {
  fn text(self) -> Text { "{@count / 1000}.{(@count % 1000).zero_pad(3)}" }
}

pub Thousandths is FromText {
  misfit = "has to be digits, with up to three more after a point"

  fn read(text: Str) -> Thousandths? {
    (whole, after_point) = text.cut('.')
    decimals = after_point else "0"
    if whole.is_empty() or not (1 <= decimals.size <= 3) { return none }
    count = try "{whole}{decimals.pad_end(3, '0')}".parse_digits(10)
    Thousandths { count: try Size.of(count) }
  }
}

// This is typed in millimetres, so it counts micrometres.
pub type Thickness = Thousandths where 1 <= it.count <= 5000, "has to be from 0.001 to 5"

// Returns the share of a pixel that a thread hides, or none if that's no darkness or over black.
pub fn darkness(thickness: Thickness, side: Side, diameter: Diameter) -> ThreadDarkness? {
  // It's the nearest whole number to this over the diameter, and halves go up.
  spec exact = 10 * thickness.count * side
  claim every whole: ThreadDarkness {
    (result == whole) == ((2 * whole - 1) * diameter <= 2 * exact < (2 * whole + 1) * diameter)
  }

  width = 1000 * diameter
  ThreadDarkness.of((black * thickness.count * side + width / 2) / width)
}

// A thread that's darker than this is too coarse for its picture's pixels.
pub const coarse_darkness = 2500

// Returns the side of a picture on which a thread hides about a tenth of a pixel.
pub fn suitable_side(thickness: Thickness, diameter: Diameter) -> Int {
  (1000 * diameter).ceil_div(10 * thickness.count)
}

// Going round a nail takes this much thread.
const turn = 5

fn hop_length(diameter: Diameter, nail_count: NailCount, from: Nail, to: Nail) -> Size {
  ring.distance(diameter, nail_count, from, to) + turn
}

// What's left over for the knot.
pub const max_spare = 10_000
pub type Spare = Int where 0 <= it <= max_spare, "has to be from 0 to 10000"

// The real ring, and the spare if the thread is to be knotted at nail 0.
pub data Rig { diameter: Diameter, knot: Spare? = none }

pub type Direction = clockwise | anticlockwise

// The thread that follows the last hop: round the outside of the nails to nail 0, and the spare.
pub data Tail {
  length: Size,
  direction: Direction?,  // This is none if the thread is already at nail 0.
}

// Returns none if there's no knot.
pub fn Rig.tail(self, nail_count: NailCount, from: Nail) -> Tail? {
  require from < nail_count

  // Going the way that it says leaves all of the spare, and less than a millimetre more.
  claim if result is some(tail) and @knot is some(wanted) {
    passed = if tail.direction == :clockwise { nail_count - from } else { from }
    over = (tail.length - wanted) * 10_000 * nail_count - 31_416 * @diameter * passed
    0 <= over < 10_000 * nail_count
  }

  spare = try @knot
  if from == 0 { return Tail { length: spare, direction: none } }

  // The nails are numbered clockwise.
  is_clockwise = nail_count - from <= from
  gaps = if is_clockwise { nail_count - from } else { from }
  Tail {
    length: (31_416 * @diameter * gaps).ceil_div(10_000 * nail_count) + spare,
    direction: if is_clockwise { :clockwise } else { :anticlockwise },
  }
}

fn Rig.tail_length(self, nail_count: NailCount, from: Nail) -> Size {
  require from < nail_count
  claim result
    == if @knot is some(spare) { rules.way_home(@diameter, nail_count, from) + spare } else { 0 }

  @tail(nail_count, from)?.length else 0
}

// Returns how much thread a path takes, with any tail.
pub fn length(rig: Rig, nail_count: NailCount, path: [Nail]) -> Size {
  require 1 <= path.size <= max_hops + 1, path[path.size - 1] < nail_count
  claim never panics
  claim result == rules.thread_used(rig, nail_count, path)

  var total = 0
  for hop in 1..path.size {
    total += hop_length(rig.diameter, nail_count, path[hop - 1], path[hop])
  }

  total + rig.tail_length(nail_count, path[path.size - 1])
}

// This is typed in metres, so it counts millimetres.
pub type SpoolLength = Thousandths
  where 1 <= it.count <= 1_000_000_000, "has to be from 0.001 to 1000000"

// How much thread there is, and the rig that it's for.
pub data Spool { length: Size, rig: Rig }

// Returns whether there's enough thread for each count of a path's hops. A count may fit though a
// lower one doesn't, since a hop can take less than it saves of the way home.
pub fn Spool.counts_that_fit(self, nail_count: NailCount, path: [Nail]) -> List<Bool> {
  require path.size <= max_hops + 1
  proved require every nail in path { nail < nail_count }
  claim never panics
  claim result.size == path.size
  claim every hops, fits in result { fits == rules.fits(self, nail_count, path[..hops + 1]) }

  var fitting = List.filled(path.size, false), left: Int = @length
  for hops, nail in path {
    invariant left == @length - rules.thread_in_hops(@rig.diameter, nail_count, path[..hops])
    invariant every count, fits in fitting {
      fits == (count < hops and rules.fits(self, nail_count, path[..count + 1]))
    }

    if hops > 0 {
      left -= hop_length(@rig.diameter, nail_count, path[hops - 1], nail)
    }

    if left < 0 {
      prove every more in hops..path.size {
        not rules.fits(self, nail_count, path[..more + 1])
      } by {
        rules.more_hops_take_more(@rig.diameter, nail_count, path[..more + 1], hops + 1)
      }

      break
    }

    fitting[hops] = @rig.tail_length(nail_count, nail) <= left
  }

  fitting
}

pub fn in_metres(length: Size) -> Text {
  "{(length / 1000).with_commas()}.{(length % 1000).zero_pad(3)} m"
}
