// The terms and lemmas that tie the search to the rules.
part of planner

spec fn is_candidate(wound: Board, candidate: Candidate) -> Bool {
  candidate.nail < wound.nail_count
    and candidate.nail != wound.current_nail()
    and candidate.score == wound.job().score(wound.path, wound.current_nail(), candidate.nail)
}

spec fn is_winner(wound: Board, winner: Candidate) -> Bool {
  is_candidate(wound, winner) and wound.job().is_best_hop(wound.path, winner.nail)
}

// Whether a search has kept to the rules so far.
spec fn is_progress(job: Job, wound: Board, idle_hops: Int) -> Bool {
  wound.job() == job
    and job.is_plan(wound.path)
    and idle_hops == job.idle_hops(wound.path)
    and wound_along(job, wound.path) == wound
}

// The board that winding a path gives, down to where its pixels have spilled.
spec fn wound_along(job: Job, path: [Nail]) -> Board? {
  if path.size < 2 { return Board(job.image, job.nail_count, job.darkness) }
  before = try wound_along(job, path[..path.size - 1])
  to = path[path.size - 1]
  if to >= before.nail_count or to == before.current_nail() or before.hops() == board.max_hops {
    return none
  }

  after_winding(before, to)
}

spec fn can_wind(wound: Board, last: Candidate?) -> Bool {
  hop = last else return true
  hop.nail < wound.nail_count and hop.nail != wound.current_nail() and wound.hops() < board.max_hops
}

spec fn with_hop(wound: Board, last: Candidate?) -> Board {
  opaque

  if last is some(hop) and can_wind(wound, last) { after_winding(wound, hop.nail) } else { wound }
}

// A claim can't call `wind` itself, since that edits the board.
fn after_winding(before: Board, to: Nail) -> Board {
  require to < before.nail_count, to != before.current_nail(), before.hops() < board.max_hops
  claim never panics
  claim terminates
  claim result.path == before.path + [to], result.job() == before.job()

  var wound = copy before
  wound.wind(to)
  wound
}

spec fn are_dealt(shares: [Share]) -> Bool {
  every k, chords in shares { chords.number == k and chords.count == shares.size }
}

spec fn has_true_ceilings(chords: Share, job: Job, path: [Nail]) -> Bool {
  chords.nail_count == job.nail_count and every a in 0..job.nail_count {
    every b in 0..job.nail_count {
      if chords.has(a, b) { chords.allows(a, b, job.score(path, a, b)) }
    }
  }
}

proof fn ceilings_stay_true(chords: Share, job: Job, path: [Nail], next: Nail) {
  require path.size >= 1, has_true_ceilings(chords, job, path)
  claim has_true_ceilings(chords, job, path + [next])

  prove every a in 0..job.nail_count {
    every b in 0..job.nail_count { job.score(path + [next], a, b) <= job.score(path, a, b) }
  } by {
    job.score_never_rises(path, next, a, b)
  }
}

// Whether a worker's ceilings and counts are up to date, and `last` is the hop that was just wound.
spec fn is_ready(chords: Share, wound: Board, uses: Uses, last: Candidate?) -> Bool {
  opaque

  if not uses.is_for(wound) or not has_true_ceilings(chords, wound.job(), wound.path) {
    return false
  }

  hop = last else return true
  earlier = wound.path[..wound.hops()]
  earlier.last() is some(back)
    and hop.score == wound.job().score(earlier, back, wound.current_nail())
}

// Whether a worker has found the best of the chords that it was dealt, and left their ceilings
// true.
spec fn has_nominated(chords: Share, wound: Board, nominee: Candidate?) -> Bool {
  opaque

  from = wound.current_nail()
  has_true_ceilings(chords, wound.job(), wound.path)
    and (if nominee is some(best) { is_candidate(wound, best) } else { true })
    and every nail in 0..wound.nail_count {
      if chords.has(from, nail) {
        holds_off(nominee, nail, wound.job().score(wound.path, from, nail))
      }
    }
}
