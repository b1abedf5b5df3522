// Choosing how many of a plan's hops to keep.
//
// The search's scores won't do for this, since they count repeats as darker, and include pixels
// outside the ring. So the plan is wound again, and the search itself does no extra work.
must only panic explicitly

import ./board { Board }
import ./measure { Spool }
import ./ring { Nail }
import ./rules { Job }

pub data Choice {
  board: Board,
  without_spool: Forgone? = none,  // This is none unless the spool changed the count.
}

// The plan that more thread would have allowed.
pub data Forgone { length: Size, error: Int }

// Of the counts of a board's hops that fit the spool, keeps the one that leaves the least error.
pub fn choose(take searched: Board, maybe_spool: Spool?) -> Choice {
  spec job = old searched.job()
  spec max_hops = old searched.hops()
  proved require searched.job().is_plan(searched.path),
    rules.fits(maybe_spool, searched.nail_count, [0])
  claim never panics
  claim terminates
  claim result.board.job() == job, job.is_best_plan(result.board.path, max_hops, maybe_spool)

  path = copy searched.path
  var wound = searched.first_hops(0)
  improvements = wind_and_measure(edit wound, path)
  best = best_count(improvements, List.filled(path.size, true))
  proof job.best_count_is_best_plan(path, none, best)
  wound = wound.first_hops(best)

  spool = maybe_spool else return Choice { board: wound }
  kept = best_count(improvements, spool.counts_that_fit(wound.nail_count, path))
  proof job.best_count_is_best_plan(path, maybe_spool, kept)
  if kept == best { return Choice { board: wound } }

  length = measure.length(spool.rig, wound.nail_count, wound.path)
  without_spool = Forgone { length, error: wound.error() }

  // The plan that fits may be the longer one, if it ends nearer to nail 0.
  while wound.hops() < kept {
    invariant wound.path.size <= path.size,
      wound.path == path[..wound.path.size],
      wound.job() == job

    wound.wind(path[wound.hops() + 1])
  }

  prove wound.path[..kept + 1] == path[..kept + 1]
  Choice { board: wound.first_hops(kept), without_spool }
}

// Winds a path on a bare board. Returns how much each count of its hops reduces the sum of the
// squared residuals in the ring. Harm can take more than 64 bits.
fn wind_and_measure(edit wound: Board, path: [Nail]) -> List<i128> {
  spec job = old wound.job()
  proved require wound.path == [0], 1 <= path.size <= board.max_hops + 1, path[0] == 0
  proved require every nail in path { nail < wound.nail_count }
  proved require every hop in 1..path.size { path[hop] != path[hop - 1] }
  claim never panics
  claim wound.path == path, wound.job() == job
  claim result.size == path.size, are_improvements(job, path, result)

  var improvements: List<i128> = [0]
  for hop in 1..path.size {
    invariant wound.path == path[..hop], wound.job() == job
    invariant improvements.size == hop, are_improvements(job, path, improvements)
    invariant improvements[hop - 1].abs() <= hop * (1 << 63)

    improvements.push(improvements[hop - 1] + wound.improvement(path[hop]))
    wound.wind(path[hop])
  }

  improvements
}

spec fn are_improvements(job: Job, path: [Nail], improvements: [i128]) -> Bool {
  improvements.size <= path.size and every hops, improvement in improvements {
    improvement == job.squared_error([0]) - job.squared_error(path[..hops + 1])
  }
}

// Of the counts that fit, returns the first with the greatest improvement.
fn best_count(improvements: [i128], fitting: [Bool]) -> Size {
  require fitting.size == improvements.size, fitting.first() == true
  claim result < improvements.size, fitting[result]
  claim every hops, rival in improvements {
    not fitting[hops]
      or if hops < result { rival < improvements[result] } else { rival <= improvements[result] }
  }

  var best = 0
  for hops in 1..improvements.size {
    if fitting[hops] and improvements[hops] > improvements[best] { best = hops }
  }

  best
}
