// The greedy search. At each hop, workers share out the chords from the current nail and score
// those that could win, and the best is wound.
must only panic explicitly

part proofs/planner

import parallel
import cpu/simd
import cpu/simd512
import ./board { Board, HopCount }
import ./chord { ThreadDarkness }
import ./picture { Darkness, Picture, Side }
import ./ring { Nail, NailCount }
import ./rules { Job }
import ./share { Candidate, Scale, Share, ShareCount, holds_off }

pub type Workers = Int where it >= 1, "has to be at least 1"

fn better(leader: Candidate?, challenger: Candidate) -> Candidate {
  if leader is some(held) and not challenger.beats(held) { held } else { challenger }
}

// How often each chord has been wound, in either direction. A nail's row has the nails below it.
type Uses {
  nail_count: NailCount,
  counts: List<u32>,
  path: ProofOnly<List<Nail>> = proof_only([0]),
}
  claim @counts.size == row_start(@nail_count), 1 <= @path.size <= board.max_hops + 1
  claim every high in 0..@nail_count {
    every low in 0..high {
      @counts.get(row_start(high) + low) is some(count) and count == rules.repeats(@path, high, low)
    }
  }

spec fn Uses.is_for(self, wound: Board) -> Bool {
  @nail_count == wound.nail_count and @path == wound.path
}

fn row_start(nail: Int) -> Size {
  require 0 <= nail <= ring.max_nails

  nail * (nail - 1) / 2
}

fn Uses.new(nail_count: NailCount) -> Uses {
  claim result.nail_count == nail_count, result.path == [0]

  Uses { nail_count, counts: List.filled(row_start(nail_count), 0) }
}

fn Uses.count(self, a: Nail, b: Nail) -> u32 {
  require a < @nail_count, b < @nail_count, a != b
  claim never panics
  claim result == rules.repeats(@path, a, b)

  proof rules.repeats_from_either_end(@path, a, b)
  @counts[row_start(max(a, b)) + min(a, b)]
}

fn Uses.add(edit self, from: Nail, to: Nail) {
  require from < @nail_count, to < @nail_count, from != to
  proved require @path.size <= board.max_hops, from == @path[@path.size - 1]
  claim never panics
  claim @path == old @path + [to]

  (high, low) = (max(from, to), min(from, to))
  prove every nail in high + 1..=@nail_count { row_start(high) + high <= row_start(nail) }
  @counts[row_start(high) + low] += 1
  @path = proof_only(@path + [to])
}

// Returns the darkness of a thread that, over this many hops, lays about what the ring is owed. A
// darker one would finish the picture early, and a lighter one would leave it pale.
pub fn suitable_darkness(image: Picture, hops: HopCount) -> ThreadDarkness {
  var owed = 0, row = List.filled(image.side, Darkness(0))
  for y in 0..image.side {
    image.read_row(y, edit row)
    margin = ring.margin(image.side, y)
    for pixel in row[margin..image.side - margin] { owed += pixel }
  }

  // The search favors long chords, which average about nine tenths of the ring's width.
  (10 * owed / (9 * image.side * max(hops, 1))).clamp(1, picture.black)
}

// Returns how many workers are worth having. Handing a hop to another core takes about as long as
// adding up several thousand pixels, and most of a hop's chords are skipped. Setting a chord up
// costs about as much as a hundred of its pixels.
pub fn most_useful_workers(side: Side, nail_count: NailCount) -> Workers {
  max((side + 100) * nail_count / 25_000, 1)
}

pub data Outcome {
  board: Board,
  idle_hops: Size,  // The hops at which no chord scored above zero.
}

pub fn plan(
  take image: Picture,
  nail_count: NailCount,
  darkness: ThreadDarkness,
  hops: HopCount,
  workers: Workers,
  max_copied_side: Int = default_max_copied_side,
) -> Outcome {
  claim same as plain_plan
  claim never panics
  claim terminates
  claim result.board.hops() == hops
  claim result.board.image == old image
  claim result.board.nail_count == nail_count, result.board.darkness == darkness
  claim result.board.job().is_plan(result.board.path)
  claim result.idle_hops == result.board.job().idle_hops(result.board.path)

  has_copies = image.side <= max_copied_side
  var crew = Crew(Board(image, nail_count, darkness), hops, min(workers, nail_count), has_copies)
  var idle_hops: Size = 0
  spec job = crew.boards[0].job()
  for hop in 0..hops {
    invariant crew.board().hops() == hop, is_progress(job, crew.board(), idle_hops)

    if crew.elect().score <= 0 { idle_hops += 1 }
  }

  proof job.has_one_plan(
    crew.board().path,
    plain_plan(job.image, nail_count, darkness, hops).board.path,
  )
  Outcome { board: crew.into_board(), idle_hops }
}

// Cores that share a residual spend much of their time passing its latest changes to each other. So
// up to this size, where a core's cache holds much of it, each worker winds a copy of its own.
const default_max_copied_side = 1500

type Crew {
  shares: List<Share>,
  nominees: List<Candidate?>,

  // There's one for each share, or one for them all. The last winner isn't on them or in `uses`
  // yet, so that the workers can wind it as they start on the next hop.
  boards: List<Board>,
  last_winner: Candidate? = none,
  uses: Uses,
}
  claim @nominees.size == @shares.size, @shares.size >= 1
  claim @boards.size == 1 or @boards.size == @shares.size
  claim every wound in @boards { identical(wound, @boards[0]) }
  claim @uses.is_for(@boards[0])
  claim if @last_winner is some(hop) {
    is_candidate(@boards[0], hop) and @boards[0].hops() < board.max_hops
  }

  // Every chord is in one of the shares, and no chord scores above its ceiling there.
  claim are_dealt(@shares)
  claim every chords in @shares { has_true_ceilings(chords, @boards[0].job(), @boards[0].path) }

fn Crew.new(take unwound: Board, hops: HopCount, count: ShareCount, has_copies: Bool) -> Crew {
  proved require unwound.path == [0]
  claim result.boards[0] == old unwound, result.last_winner is none

  nail_count = unwound.nail_count
  scale = likely_scores(unwound.image.side, unwound.darkness, hops)
  var boards: List<Board> = [unwound]
  while has_copies and boards.size < count { boards.push(copy boards[0]) }

  // A path that grew on a worker's thread would start a heap there.
  for edit wound in boards { wound.make_room(hops) }

  Crew {
    shares: List.filled_by(count, number => Share(nail_count, number, count, scale)),
    nominees: List.filled(count, none),
    boards,
    uses: Uses(nail_count),
  }
}

// The board once the last winner is on it.
spec fn Crew.board(self) -> Board { with_hop(@boards[0], @last_winner) }

// The best chord would be a diameter over black. The worst that's likely is over white, and has a
// few times its share of the thread.
fn likely_scores(side: Side, darkness: ThreadDarkness, hops: HopCount) -> Scale {
  Scale(-8 * darkness * darkness * (hops + side), 2 * darkness * picture.black * side)
}

// Has each worker nominate the best of its share, and reduces the nominees in the workers' order.
fn Crew.elect(edit self) -> Candidate {
  proved require @board().hops() < board.max_hops
  claim never panics
  claim is_winner(old @board(), result)
  claim @board() == after_winding(old @board(), result.nail)

  @poll()

  // Each chord is held off by its own share's nominee, and there's at least one chord.
  spec wound = @boards[0]
  spec from = wound.current_nail()
  prove every nail in 0..wound.nail_count {
    nominee = @nominees[(from + nail) % @shares.size]
    nail == from or holds_off(nominee, nail, wound.job().score(wound.path, from, nail))
  }

  prove @nominees[(from + Int(from == 0)) % @shares.size] is not none
  winner = best_of(@nominees) else panic("a ring has at least two nails")
  @last_winner = winner
  winner
}

// Has the workers wind the last winner, and fill in their nominees for the next hop.
fn Crew.poll(edit self) {
  claim never panics
  claim @boards[0] == old @board(), @last_winner is none
  claim every k, chords in @shares { has_nominated(chords, @boards[0], @nominees[k]) }

  spec wound = @board()
  spec before = @boards[0]
  last = @last_winner
  if last is some(hop) { @uses.add(@boards[0].current_nail(), hop.nail) }
  prove every chords in @shares { is_ready(chords, wound, @uses, last) } by {
    if last is some(hop) {
      ceilings_stay_true(chords, before.job(), before.path, hop.nail)
    }
  }

  if @boards.size == @shares.size {
    poll_on_copies(edit @shares, edit @nominees, edit @boards, @uses, last)
  } else {
    wind_last(edit @boards[0], last)
    poll_on_one_board(edit @shares, edit @nominees, @boards[0], @uses, last)
  }

  @last_winner = none
}

fn poll_on_copies(
  edit shares: [Share],
  edit nominees: [Candidate?],
  edit boards: [Board],
  uses: Uses,
  last: Candidate?,
) {
  require nominees.size == shares.size, boards.size == shares.size
  proved require every k, chords in shares {
    can_wind(boards[k], last) and is_ready(chords, with_hop(boards[k], last), uses, last)
  }

  claim never panics
  claim every k, wound in boards { identical(wound, with_hop(old boards[k], last)) }
  claim every k, chords in shares { has_nominated(chords, boards[k], nominees[k]) }
  claim if are_dealt(old shares) { are_dealt(shares) }

  parallel.each_index(shares.size, k => {
    invariant every j in 0..k {
      identical(boards[j], with_hop(old boards[j], last))
        and has_nominated(shares[j], boards[j], nominees[j])
    }

    nominees[k] = wind_and_nominate(edit shares[k], edit boards[k], uses, last)
  })
}

fn wind_and_nominate(
  edit chords: Share,
  edit wound: Board,
  uses: Uses,
  last: Candidate?,
) -> Candidate? {
  proved require can_wind(wound, last), is_ready(chords, with_hop(wound, last), uses, last)
  claim never panics
  claim identical(wound, with_hop(old wound, last)), has_nominated(chords, wound, result)
  claim chords.number == old chords.number, chords.count == old chords.count

  wind_last(edit wound, last)
  nominate(edit chords, wound, uses, last)
}

fn poll_on_one_board(
  edit shares: [Share],
  edit nominees: [Candidate?],
  wound: Board,
  uses: Uses,
  last: Candidate?,
) {
  require nominees.size == shares.size
  proved require every chords in shares { is_ready(chords, wound, uses, last) }
  claim never panics
  claim every k, chords in shares { has_nominated(chords, wound, nominees[k]) }
  claim if are_dealt(old shares) { are_dealt(shares) }

  parallel.each_index(shares.size, k => {
    nominees[k] = nominate(edit shares[k], wound, uses, last)
  })
}

fn wind_last(edit wound: Board, last: Candidate?) {
  proved require can_wind(wound, last)
  claim never panics
  claim identical(wound, with_hop(old wound, last))

  if last is some(hop) { wound.wind(hop.nail) }
}

fn best_of(nominees: [Candidate?]) -> Candidate? {
  claim result is none or nominees.has(result)
  claim every nominee in nominees {
    if nominee is some(rival) { holds_off(result, rival.nail, rival.score) }
  }

  var leader: Candidate? = none
  for nominee in nominees {
    if nominee is some(challenger) { leader = better(leader, challenger) }
  }

  leader
}

simd fn nominate(edit chords: Share, wound: Board, uses: Uses, last: Candidate?) -> Candidate? {
  spec job = wound.job()
  spec earlier = wound.path[..wound.hops()]
  proved require is_ready(chords, wound, uses, last)
  claim never panics
  claim has_nominated(chords, wound, result)
  claim chords.number == old chords.number, chords.count == old chords.count

  proof unfold is_ready(chords, wound, uses, last)
  simd512.enable()
  simd.enable_gathers()
  from = wound.current_nail()
  if last is some(hop) {
    // The chord that was just wound is a thread darker, and counts as one more for being a repeat.
    back = wound.path[wound.path.size - 2]
    line = wound.chord(from, back)
    fall = 4 * line.ink * line.ink * (line.steps + 1)
    prove hop.score - fall == job.score(wound.path, from, back) by {
      job.score_after_winding(earlier, from)
    }

    prove hop.score - fall == score(wound, uses, back)
    proof job.score_is_same_from_either_end(wound.path, from, back)
    chords.note(from, Candidate { nail: back, score: hop.score - fall })
  }

  // A fresh score becomes the chord's ceiling from its other end too.
  prove every nail in 0..job.nail_count {
    job.score(wound.path, nail, from) == job.score(wound.path, from, nail)
  } by {
    job.score_is_same_from_either_end(wound.path, from, nail)
  }

  chords.nominate(from, nail => score(wound, uses, nail))
}

fn Crew.into_board(take self) -> Board {
  claim result == old @board()

  var wound = @boards.swap_remove(0)
  wind_last(edit wound, @last_winner)
  wound
}

// The search on one thread, which scores every chord at every hop. It's here for `plan`'s claim.
fn plain_plan(
  take image: Picture,
  nail_count: NailCount,
  darkness: ThreadDarkness,
  hops: HopCount,
) -> Outcome {
  spec job = Job { image: old image, nail_count, darkness }
  claim never panics
  claim result.board.hops() == hops, is_progress(job, result.board, result.idle_hops)

  var wound = Board(image, nail_count, darkness), uses = Uses(nail_count), idle_hops: Size = 0
  for hop in 0..hops {
    invariant uses.is_for(wound), wound.hops() == hop, is_progress(job, wound, idle_hops)

    winner = plain_search(wound, uses)
    if winner.score <= 0 { idle_hops += 1 }
    uses.add(wound.current_nail(), winner.nail)
    wound.wind(winner.nail)
  }

  Outcome { board: wound, idle_hops }
}

fn plain_search(wound: Board, uses: Uses) -> Candidate {
  require uses.nail_count == wound.nail_count
  proved require uses.is_for(wound)
  claim is_winner(wound, result)

  first = if wound.current_nail() == 0 { 1 } else { 0 }
  var best = Candidate { nail: first, score: score(wound, uses, first) }
  for nail in first + 1..wound.nail_count {
    invariant is_candidate(wound, best), best.nail < nail
    invariant every other in 0..nail {
      from = wound.current_nail()
      other == from or holds_off(best, other, wound.job().score(wound.path, from, other))
    }

    if nail != wound.current_nail() and score(wound, uses, nail) > best.score {
      best = Candidate { nail, score: score(wound, uses, nail) }
    }
  }

  best
}

// Returns how much the chord to a nail would reduce the sum of the squared residuals. To discourage
// repeats, its pixels count as one thread darker for each time that it's already been wound.
inline fn score(wound: Board, uses: Uses, to: Nail) -> Int {
  require uses.nail_count == wound.nail_count, to < wound.nail_count, to != wound.current_nail()
  claim never panics
  claim terminates
  claim if uses.path == wound.path {
    result == wound.job().score(wound.path, wound.current_nail(), to)
  }

  from = wound.current_nail()
  line = wound.chord(from, to)
  proof wound.sum_is_owed(line, line.steps + 1)
  proof wound.job().score_from_sum(wound.path, from, to)
  total_ink = line.ink * (line.steps + 1)
  owed = wound.residual.sum(line) - total_ink * uses.count(from, to)

  // At a pixel that's owed r, the square falls by r * r - (r - ink) * (r - ink).
  line.ink * (2 * owed - total_ink)
}
