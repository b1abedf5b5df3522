// Choosing how many of a plan's hops to keep.
//
// The search's scores won't do for this, since they count repeats as darker, and include pixels
// outside the ring. So the plan is wound again, and the search itself does no extra work.
must only panic explicitly

import ./board { Board }
import ./measure { Spool }
import ./ring { Nail }

pub data Choice {
  board: Board,
  without_spool: Forgone? = none,  // This is none unless the spool changed the count.
}

// The plan that more thread would have allowed.
pub data Forgone { length: Size, error: Int }

// Of the counts of a board's hops that fit the spool, keeps the one that leaves the least error.
pub fn choose(take searched: Board, spool: Spool?) -> Choice {
  spec job = old searched.job()
  spec max_hops = old searched.hops()
  proved require searched.job().is_plan(searched.path)
  claim never panics
  claim result.board.job() == job, job.is_best_plan(result.board.path, max_hops, spool)

  path = copy searched.path
  var wound = searched.first_hops(0)
  improvements = wind_and_measure(edit wound, path)
  best = best_count(improvements)
  wound = wound.first_hops(best)

  limit = spool else return Choice { board: wound }
  kept = best_count(improvements[..limit.hops_that_fit(wound.nail_count, path) + 1])
  if kept == best { return Choice { board: wound } }

  length = measure.length(limit.diameter, wound.nail_count, wound.path)
  without_spool = Forgone { length, error: wound.error() }
  Choice { board: wound.first_hops(kept), without_spool }
}

// Winds a path on a bare board. Returns how much each count of its hops reduces the sum of the
// squared residuals in the ring. Harm can take more than 64 bits.
fn wind_and_measure(edit wound: Board, path: [Nail]) -> List<i128> {
  var improvements: List<i128> = [0]
  for hop in 1..path.size {
    improvements.push(improvements[hop - 1] + wound.improvement(path[hop]))
    wound.wind(path[hop])
  }

  improvements
}

// Returns where the first of the greatest improvements is.
fn best_count(improvements: [i128]) -> Size {
  var best = 0
  for hops in 1..improvements.size {
    if improvements[hops] > improvements[best] { best = hops }
  }

  best
}
