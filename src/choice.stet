// Choosing how many of a plan's hops to keep.
//
// The search's scores won't do for this, since they count repeats as darker, and include pixels
// outside the ring. So the plan is wound again, and the search itself does no extra work.
must only panic explicitly

import ./board { Board }
import ./measure { Spool }
import ./ring { Nail, NailCount }
import ./rules { Job }

pub data Choice {
  board: Board,
  without_spool: Forgone? = none,  // This is none unless the spool changed the count.
}

// The plan that more thread would have allowed.
pub data Forgone { length: Size, error: Int }

// Of the counts of a board's hops that fit the spool, keeps the one that leaves the least error.
pub fn choose(take searched: Board, maybe_spool: Spool?) -> Choice {
  spec job = old searched.job()
  spec max_hops = old searched.hops()
  proved require searched.job().is_plan(searched.path),
    rules.fits(maybe_spool, searched.nail_count, [0])
  claim never panics
  claim terminates
  claim result.board.job() == job, job.is_best_plan(result.board.path, max_hops, maybe_spool)

  (path, nail_count) = (copy searched.path, searched.nail_count)
  (at_end, improvements) = wind_and_measure(searched.unwound(), path)
  best = best_count(improvements, List.filled(path.size, true))
  proof job.best_count_is_best_plan(path, none, best)
  at_best = at_count(at_end, path, best)

  spool = maybe_spool else return Choice { board: at_best }
  kept = best_count(improvements, spool.counts_that_fit(nail_count, path))
  proof job.best_count_is_best_plan(path, maybe_spool, kept)
  if kept == best { return Choice { board: at_best } }

  // The plan that fits may be the longer one, if it ends nearer to nail 0.
  length = measure.length(spool.rig, nail_count, at_best.path)
  without_spool = Forgone { length, error: at_best.error() }
  Choice { board: at_count(at_best, path, kept), without_spool }
}

spec fn can_be_wound(path: [Nail], nail_count: NailCount) -> Bool {
  1 <= path.size <= board.max_hops + 1
    and path[0] == 0
    and (every nail in path { nail < nail_count })
    and every hop in 1..path.size { path[hop] != path[hop - 1] }
}

// Takes a board that has some count of a path's hops on it to another count. A single hop can't be
// taken off, so a lower count means starting again.
fn at_count(take start: Board, path: [Nail], count: Size) -> Board {
  spec job = old start.job()
  proved require can_be_wound(path, start.nail_count), count < path.size
  proved require start.path.size <= path.size, start.path == path[..start.path.size]
  claim never panics
  claim result.path == path[..count + 1], result.job() == job

  var wound = if count < start.hops() { start.unwound() } else { start }
  for hop in wound.hops() + 1..count + 1 {
    invariant wound.path == path[..hop], wound.job() == job

    wound.wind(path[hop])
  }

  wound
}

// Winds all of a path on a bare board. Returns that board, and how much each count of the hops
// reduces the sum of the squared residuals in the ring. Harm can take more than 64 bits.
fn wind_and_measure(take bare: Board, path: [Nail]) -> (Board, List<i128>) {
  spec job = old bare.job()
  proved require bare.path == [0], can_be_wound(path, bare.nail_count)
  claim never panics
  claim result.0.path == path, result.0.job() == job
  claim result.1.size == path.size, are_improvements(job, path, result.1)

  var wound = bare, improvements: List<i128> = [0]
  for hop in 1..path.size {
    invariant wound.path == path[..hop], wound.job() == job
    invariant improvements.size == hop, are_improvements(job, path, improvements)
    invariant improvements[hop - 1].abs() <= hop * (1 << 63)

    improvements.push(improvements[hop - 1] + wound.improvement(path[hop]))
    wound.wind(path[hop])
  }

  (wound, improvements)
}

spec fn are_improvements(job: Job, path: [Nail], improvements: [i128]) -> Bool {
  improvements.size <= path.size and every hops, improvement in improvements {
    improvement == job.squared_error([0]) - job.squared_error(path[..hops + 1])
  }
}

// Of the counts that fit, returns the first with the greatest improvement.
fn best_count(improvements: [i128], fitting: [Bool]) -> Size {
  require fitting.size == improvements.size, fitting.first() == true
  claim result < improvements.size, fitting[result]
  claim every hops, rival in improvements {
    not fitting[hops]
      or if hops < result { rival < improvements[result] } else { rival <= improvements[result] }
  }

  var best = 0
  for hops in 1..improvements.size {
    if fitting[hops] and improvements[hops] > improvements[best] { best = hops }
  }

  best
}
