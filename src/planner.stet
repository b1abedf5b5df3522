// The greedy search. At each hop, workers score every chord from the current nail, and the best is
// wound.
import parallel
import ./board { Board, HopCount }
import ./chord { Thread }
import ./picture { Darkness, Picture, Side }
import ./ring { Nail, NailCount }
import ./share { Candidate, Scale, Share }

pub type Workers = Int where it >= 1, "has to be at least 1"

fn better(leader: Candidate?, challenger: Candidate) -> Candidate {
  if leader is some(held) and not challenger.beats(held) { held } else { challenger }
}

type Planner {
  board: Board,

  // How often each chord has been wound, in either direction, with a row for each nail.
  uses: List<u32>,
}
  claim @uses.size == @board.nail_count * @board.nail_count
  claim every count in @uses { count <= 2 * @board.hops() }

// Returns a thread that, over this many hops, lays about as much darkness as the ring is owed. A
// darker one would finish the picture early, and a lighter one would leave it pale.
pub fn thread_for(image: Picture, hops: HopCount) -> Thread {
  var owed = 0, row = List.filled(image.side, Darkness(0))
  for y in 0..image.side {
    image.read_row(y, edit row)
    margin = ring.margin(image.side, y)
    for darkness in row[margin..image.side - margin] { owed += darkness }
  }

  // The search favors long chords, which average about nine tenths of the ring's width.
  (10 * owed / (9 * image.side * max(hops, 1))).clamp(1, picture.black)
}

pub data Outcome {
  board: Board,
  idle_hops: Size,  // The hops at which no chord scored above zero.
}

pub fn plan(
  take image: Picture,
  nail_count: NailCount,
  thread: Thread,
  hops: HopCount,
  workers: Workers,
) -> Outcome {
  tested claim same as plain_plan
  tested claim never panics
  claim result.board.hops() == hops
  claim result.board.image == old image
  claim result.board.nail_count == nail_count, result.board.thread == thread

  scale = likely_scores(image.side, thread, hops)
  count = min(workers, nail_count)
  var shares = List.filled_by(count, number => Share(nail_count, number, count, scale))
  var planner = Planner(Board(image, nail_count, thread)), idle_hops: Size = 0
  for _ in 0..hops {
    winner = planner.elect(edit shares)
    if winner.score <= 0 { idle_hops += 1 }
    planner.wind(winner.nail)
  }

  Outcome { board: planner.board, idle_hops }
}

// The search on one thread, with no shares and no election. It's here for `plan`'s claim.
fn plain_plan(
  take image: Picture,
  nail_count: NailCount,
  thread: Thread,
  hops: HopCount,
) -> Outcome {
  var planner = Planner(Board(image, nail_count, thread)), idle_hops: Size = 0
  for _ in 0..hops {
    winner = planner.plain_search()
    if winner.score <= 0 { idle_hops += 1 }
    planner.wind(winner.nail)
  }

  Outcome { board: planner.board, idle_hops }
}

fn Planner.plain_search(self) -> Candidate {
  claim @is_winner(result)

  first = if @board.current_nail() == 0 { 1 } else { 0 }
  var best = Candidate { nail: first, score: @score(first) }
  for nail in first + 1..@board.nail_count {
    invariant @is_candidate(best), best.nail < nail

    if nail != @board.current_nail() and @score(nail) > best.score {
      best = Candidate { nail, score: @score(nail) }
    }
  }

  best
}

fn Planner.new(take unwound: Board) -> Planner {
  uses = List.filled(unwound.nail_count * unwound.nail_count, u32(0))
  Planner { board: unwound, uses }
}

fn Planner.wind(edit self, to: Nail) {
  require to < @board.nail_count, to != @board.current_nail(), @board.hops() < board.max_hops

  from = @board.current_nail()
  @uses[from * @board.nail_count + to] += 1
  @uses[to * @board.nail_count + from] += 1
  @board.wind(to)
}

// Has each worker nominate the best of its share, and reduces the nominees in the workers' order.
fn Planner.elect(self, edit shares: [Share]) -> Candidate {
  tested claim @is_winner(result)

  var nominees = List<Candidate?>.filled(shares.size, none)
  parallel.each_index(shares.size, k => {
    nominees[k] = shares[k].nominate(@board.current_nail(), nail => @score(nail))
  })

  var winner: Candidate? = none
  for nominee in nominees {
    if nominee is some(challenger) { winner = better(winner, challenger) }
  }

  winner else panic("a ring has at least two nails")
}

// The best chord would be a diameter over black. The worst that's likely is over white, and has a
// few times its share of the thread.
fn likely_scores(side: Side, thread: Thread, hops: HopCount) -> Scale {
  Scale(-8 * thread * thread * (hops + side), 2 * thread * picture.black * side)
}

// The winner is the lowest nail that has the best score.
spec fn Planner.is_winner(self, winner: Candidate) -> Bool {
  @is_candidate(winner) and every nail in 0..@board.nail_count {
    if nail != @board.current_nail() {
      if nail < winner.nail { @score(nail) < winner.score } else { @score(nail) <= winner.score }
    }
  }
}

spec fn Planner.is_candidate(self, candidate: Candidate) -> Bool {
  candidate.nail < @board.nail_count
    and candidate.nail != @board.current_nail()
    and candidate.score == @score(candidate.nail)
}

// Returns how much the chord to a nail would reduce the sum of the squared residuals. To discourage
// repeats, its pixels count as one thread darker for each time that it's already been wound.
fn Planner.score(self, to: Nail) -> Int {
  require to < @board.nail_count
  tested claim never panics

  from = @board.current_nail()
  line = @board.chord(from, to)
  total_ink = line.ink * (line.steps + 1)
  owed = @board.residual.sum(line) - total_ink * @uses[from * @board.nail_count + to]

  // At a pixel that's owed r, the square falls by r * r - (r - ink) * (r - ink).
  line.ink * (2 * owed - total_ink)
}
