// The greedy search. At each hop, workers score every chord from the current nail, and the best is
// wound.
import parallel
import ./board { Board, HopCount }
import ./chord { Thread }
import ./picture { Picture }
import ./ring { Nail, NailCount }

pub type Workers = Int where it >= 1, "has to be at least 1"

data Candidate { nail: Nail, score: Int }

// No two nails tie in this order, so the winner doesn't depend on how the nails are shared out.
fn Candidate.beats(self, other: Candidate) -> Bool {
  @score > other.score or (@score == other.score and @nail < other.nail)
}

fn better(leader: Candidate?, challenger: Candidate) -> Candidate {
  if leader is some(held) and not challenger.beats(held) { held } else { challenger }
}

type Planner {
  board: Board,

  // How often each chord has been wound, in either direction, with a row for each nail.
  uses: List<u32>,
}

// Returns a thread that, over this many hops, lays about as much darkness as the ring is owed. A
// darker one would finish the picture early, and a lighter one would leave it pale.
pub fn thread_for(image: Picture, hops: HopCount) -> Thread {
  var owed = 0
  for y in 0..image.side {
    for x in 0..image.side {
      if ring.encloses(image.side, x, y) { owed += image.pixels[y * image.side + x] }
    }
  }

  // The search favors long chords, which average about nine tenths of the ring's width.
  (10 * owed / (9 * image.side * max(hops, 1))).clamp(1, picture.black)
}

pub data Outcome {
  board: Board,
  idle_hops: Size,  // The hops at which no chord scored above zero.
}

pub fn plan(
  take image: Picture,
  nail_count: NailCount,
  thread: Thread,
  hops: HopCount,
  workers: Workers,
) -> Outcome {
  var planner = Planner {
    board: Board(image, nail_count, thread),
    uses: List.filled(nail_count * nail_count, 0),
  }

  var idle_hops: Size = 0
  for _ in 0..hops {
    winner = planner.elect(workers)
    if winner.score <= 0 { idle_hops += 1 }
    planner.wind(winner.nail)
  }

  Outcome { board: planner.board, idle_hops }
}

fn Planner.wind(edit self, to: Nail) {
  from = @board.current_nail()
  @uses[from * @board.nail_count + to] += 1
  @uses[to * @board.nail_count + from] += 1
  @board.wind(to)
}

// Has each worker nominate the best of its share, and reduces the nominees in the workers' order.
fn Planner.elect(self, workers: Workers) -> Candidate {
  shares = min(workers, @board.nail_count)
  nominees = parallel.filled_by(shares, share => @nominate(share, shares))

  var winner: Candidate? = none
  for nominee in nominees {
    if nominee is some(challenger) { winner = better(winner, challenger) }
  }

  winner else panic("a ring has at least two nails")
}

// The nails are dealt out like cards, so that every share has both long and short chords. Returns
// none if the share has only the current nail.
fn Planner.nominate(self, share: Nail, shares: Int) -> Candidate? {
  require share < shares <= @board.nail_count

  var best: Candidate? = none
  for nail in share..@board.nail_count by shares {
    if nail != @board.current_nail() {
      best = better(best, Candidate { nail, score: @score(nail) })
    }
  }

  best
}

// Returns how much the chord to a nail would reduce the sum of the squared residuals. To discourage
// repeats, its pixels count as one thread darker for each time that it's already been wound.
fn Planner.score(self, to: Nail) -> Int {
  require to < @board.nail_count

  from = @board.current_nail()
  line = @board.chord(from, to)
  total_ink = line.ink * (line.steps + 1)
  owed = line.sum(@board.residual) - total_ink * @uses[from * @board.nail_count + to]

  // At a pixel that's owed r, the square falls by r * r - (r - ink) * (r - ink).
  line.ink * (2 * owed - total_ink)
}
