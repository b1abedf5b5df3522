// Choosing how many of a plan's hops to keep.
//
// The search's scores won't do for this, since they count repeats as darker, and include pixels
// outside the ring. So the plan is wound again, and the search itself does no extra work.
must only panic explicitly

import ./board { Board, HopCount }

// Returns the board after the count of its hops that leaves the least error.
pub fn choose(take searched: Board) -> Board {
  spec job = old searched.job()
  proved require searched.job().is_plan(searched.path)
  claim never panics
  claim result.job() == job, job.is_best_plan(result.path, old searched.hops())

  path = copy searched.path
  var wound = searched.first_hops(0), best = Best {}, improvement = i128(0)
  for hop in 1..path.size {
    improvement += wound.improvement(path[hop])
    wound.wind(path[hop])
    if improvement > best.improvement { best = Best { hops: hop, improvement } }
  }

  wound.first_hops(best.hops)
}

// A count, and how much its hops reduce the sum of the squared residuals in the ring. Harm can take
// more than 64 bits.
type Best { hops: HopCount = 0, improvement: i128 = 0 }
