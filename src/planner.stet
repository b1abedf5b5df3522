// The greedy search. At each hop, workers score every chord from the current nail, and the best is
// wound.
import parallel
import ./board { Board, HopCount }
import ./chord { Thread }
import ./picture { Picture }
import ./ring { Nail, NailCount }

pub type Workers = Int where it >= 1, "has to be at least 1"

data Candidate { nail: Nail, score: Int }

// No two nails tie in this order, so the winner doesn't depend on how the nails are shared out.
fn Candidate.beats(self, other: Candidate) -> Bool {
  @score > other.score or (@score == other.score and @nail < other.nail)
}

fn better(leader: Candidate?, challenger: Candidate) -> Candidate {
  if leader is some(held) and not challenger.beats(held) { held } else { challenger }
}

type Planner {
  board: Board,

  // How often each chord has been wound, in either direction, with a row for each nail.
  uses: List<u32>,
}
  claim @uses.size == @board.nail_count * @board.nail_count
  claim every count in @uses { count <= 2 * @board.hops() }

// Returns a thread that, over this many hops, lays about as much darkness as the ring is owed. A
// darker one would finish the picture early, and a lighter one would leave it pale.
pub fn thread_for(image: Picture, hops: HopCount) -> Thread {
  var owed = 0
  for y in 0..image.side {
    for x in 0..image.side {
      if ring.encloses(image.side, x, y) { owed += image.pixels[y * image.side + x] }
    }
  }

  // The search favors long chords, which average about nine tenths of the ring's width.
  (10 * owed / (9 * image.side * max(hops, 1))).clamp(1, picture.black)
}

pub data Outcome {
  board: Board,
  idle_hops: Size,  // The hops at which no chord scored above zero.
}

pub fn plan(
  take image: Picture,
  nail_count: NailCount,
  thread: Thread,
  hops: HopCount,
  workers: Workers,
) -> Outcome {
  claim same as plain_plan
  claim never panics
  claim result.board.hops() == hops
  claim result.board.image == old image
  claim result.board.nail_count == nail_count, result.board.thread == thread

  var planner = Planner(Board(image, nail_count, thread)), idle_hops: Size = 0
  for _ in 0..hops {
    winner = planner.elect(workers)
    if winner.score <= 0 { idle_hops += 1 }
    planner.wind(winner.nail)
  }

  Outcome { board: planner.board, idle_hops }
}

// The search on one thread, with no shares and no election. It's here for `plan`'s claim.
fn plain_plan(
  take image: Picture,
  nail_count: NailCount,
  thread: Thread,
  hops: HopCount,
) -> Outcome {
  var planner = Planner(Board(image, nail_count, thread)), idle_hops: Size = 0
  for _ in 0..hops {
    winner = planner.plain_search()
    if winner.score <= 0 { idle_hops += 1 }
    planner.wind(winner.nail)
  }

  Outcome { board: planner.board, idle_hops }
}

fn Planner.plain_search(self) -> Candidate {
  claim @is_winner(result)

  first = if @board.current_nail() == 0 { 1 } else { 0 }
  var best = Candidate { nail: first, score: @score(first) }
  for nail in first + 1..@board.nail_count {
    invariant @is_candidate(best), best.nail < nail

    if nail != @board.current_nail() and @score(nail) > best.score {
      best = Candidate { nail, score: @score(nail) }
    }
  }

  best
}

fn Planner.new(take unwound: Board) -> Planner {
  uses = List.filled(unwound.nail_count * unwound.nail_count, u32(0))
  Planner { board: unwound, uses }
}

fn Planner.wind(edit self, to: Nail) {
  require to < @board.nail_count, to != @board.current_nail(), @board.hops() < board.max_hops

  from = @board.current_nail()
  @uses[from * @board.nail_count + to] += 1
  @uses[to * @board.nail_count + from] += 1
  @board.wind(to)
}

// Has each worker nominate the best of its share, and reduces the nominees in the workers' order.
fn Planner.elect(self, workers: Workers) -> Candidate {
  claim @is_winner(result)

  shares = min(workers, @board.nail_count)
  nominees = parallel.filled_by(shares, share => @nominate(share, shares))

  var winner: Candidate? = none
  for share, nominee in nominees {
    invariant if winner is some(held) { @is_candidate(held) }
    invariant every nail in 0..@board.nail_count {
      if nail % shares < share { @stands_up_to(winner, nail) }
    }

    if nominee is some(challenger) { winner = better(winner, challenger) }
  }

  winner else panic("a ring has at least two nails")
}

// The nails are dealt out like cards, so that every share has both long and short chords. Returns
// none if the share has only the current nail.
fn Planner.nominate(self, share: Nail, shares: Int) -> Candidate? {
  require share < shares <= @board.nail_count
  claim if result is some(best) { @is_candidate(best) }
  claim every nail in 0..@board.nail_count {
    if nail % shares == share { @stands_up_to(result, nail) }
  }

  var best: Candidate? = none
  for nail in share..@board.nail_count by shares {
    invariant nail % shares == share

    if nail != @board.current_nail() {
      best = better(best, Candidate { nail, score: @score(nail) })
    }
  }

  best
}

// The winner is the lowest nail that has the best score.
spec fn Planner.is_winner(self, winner: Candidate) -> Bool {
  @is_candidate(winner) and every nail in 0..@board.nail_count {
    if nail != @board.current_nail() {
      if nail < winner.nail { @score(nail) < winner.score } else { @score(nail) <= winner.score }
    }
  }
}

spec fn Planner.is_candidate(self, candidate: Candidate) -> Bool {
  candidate.nail < @board.nail_count
    and candidate.nail != @board.current_nail()
    and candidate.score == @score(candidate.nail)
}

// Whether there's a leader that a nail doesn't beat, or else that nail isn't in the running.
spec fn Planner.stands_up_to(self, leader: Candidate?, nail: Int) -> Bool {
  if not (0 <= nail < @board.nail_count) or nail == @board.current_nail() { return true }
  leader is some(held) and not Candidate { nail, score: @score(nail) }.beats(held)
}

// Returns how much the chord to a nail would reduce the sum of the squared residuals. To discourage
// repeats, its pixels count as one thread darker for each time that it's already been wound.
fn Planner.score(self, to: Nail) -> Int {
  require to < @board.nail_count
  claim never panics

  from = @board.current_nail()
  line = @board.chord(from, to)
  total_ink = line.ink * (line.steps + 1)
  owed = line.sum(@board.residual) - total_ink * @uses[from * @board.nail_count + to]

  // At a pixel that's owed r, the square falls by r * r - (r - ink) * (r - ink).
  line.ink * (2 * owed - total_ink)
}
