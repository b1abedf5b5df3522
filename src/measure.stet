// The real ring and thread, and how much thread a plan takes. Lengths are in millimetres.
must only panic explicitly

import ./board { max_hops }
import ./ring { Diameter, Nail, NailCount }
import ./rules

// Going round a nail takes this much thread.
const turn = 5

fn hop_length(diameter: Diameter, nail_count: NailCount, from: Nail, to: Nail) -> Size {
  ring.distance(diameter, nail_count, from, to) + turn
}

// Returns how much thread a path takes.
pub fn length(diameter: Diameter, nail_count: NailCount, path: [Nail]) -> Size {
  require 1 <= path.size <= max_hops + 1
  claim never panics
  claim result == rules.thread_used(diameter, nail_count, path)

  var total = 0
  for hop in 1..path.size {
    invariant total == rules.thread_used(diameter, nail_count, path[..hop])
    invariant 0 <= total <= (hop - 1) * (ring.max_diameter + turn)

    total += hop_length(diameter, nail_count, path[hop - 1], path[hop])
  }

  total
}

pub fn in_metres(length: Size) -> Text {
  "{(length / 1000).with_commas()}.{(length % 1000).zero_pad(3)} m"
}
