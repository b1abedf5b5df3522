// Finding the plan that the options ask for, which takes the workers, the planner, the spool and
// the choice of a count.
must only panic explicitly

import cores
import error
import system
import ./board { Board }
import ./choice { Choice, Forgone }
import ./measure { Spool }
import ./picture { Picture, Side }
import ./plan_file { Plan }
import ./plan_options { PlanOptions }
import ./planner { Outcome, Workers }
import ./rules

pub data Found {
  plan: Plan,
  idle_hops: Size,  // Of all the hops that were searched, those at which no chord helped.
  without_spool: Forgone? = none,
}

// Whether a plan is the one that the rules give for this picture and these options.
pub spec fn is_as_asked(plan: Plan, image: Picture, options: PlanOptions) -> Bool {
  wound = plan.board
  wound.image == image
    and plan.rig?.diameter == options.diameter
    and plan.rig?.knot == options.knot
    and wound.nail_count == options.nails
    and has_asked_darkness(wound, options)
    and wound.job().is_plan(wound.path)
    and if options.chooses_count() {
      wound.job().is_best_plan(wound.path, options.hops_to_search(), options.spool())
    } else {
      wound.hops() == options.hops_to_search()
    }
}

spec fn has_asked_darkness(wound: Board, options: PlanOptions) -> Bool {
  if options.darkness is some(given) { return wound.darkness == given }
  (some(thickness), some(diameter)) = (options.thickness, options.diameter) else return true
  measure.darkness(thickness, wound.image.side, diameter) == wound.darkness
}

pub fn run(take image: Picture, options: PlanOptions) -> Found {
  claim if succeeds { is_as_asked(result.plan, old image, options) }

  // It takes no more thread than the spool has.
  claim if succeeds and options.spool_length is some(length) {
    Plan { board: wound, rig: maybe_rig } = result.plan
    maybe_rig is some(rig) and rules.thread_used(rig, wound.nail_count, wound.path) <= length.count
  }

  // A darkness that suits some count of hops is never for a plan that a spool cuts short.
  claim before planner.suitable_darkness(_, hops) {
    options.spool_length is none or options.hops == hops
  }

  workers = set_up_workers(image.side, options)
  darkness = options.darkness_for(image)
  check_knot_fits_spool(options.spool())
  outcome = planner.plan(image, options.nails, darkness, options.hops_to_search(), workers)
  Outcome { board: searched, idle_hops } = take outcome

  if not options.chooses_count() {
    check_plan_fits_spool(searched, options.spool())
    return Found { plan: Plan { board: searched, rig: options.rig() }, idle_hops }
  }

  Choice { board: chosen, without_spool } = choice.choose(searched, options.spool())
  Found { plan: Plan { board: chosen, rig: options.rig() }, idle_hops, without_spool }
}

// Returns how many workers to share the chords among.
fn set_up_workers(side: Side, options: PlanOptions) -> Workers {
  useful = min(cores.count(), planner.most_useful_workers(side, options.nails))
  workers = min(useful, options.workers else useful)

  // A parallel loop would otherwise start a thread for every core, even those with no share.
  cores.at_most(workers)
  workers
}

// Even a plan of no hops takes the knot's spare, so this needn't wait for the search.
fn check_knot_fits_spool(maybe_spool: Spool?) {
  if maybe_spool is some(spool) and spool.rig.knot is some(spare) and spare > spool.length {
    fail more_than_spool("knot", spare)
  }
}

// An exact count can't be shortened to fit, so it's refused.
fn check_plan_fits_spool(wound: Board, maybe_spool: Spool?) {
  claim succeeds == rules.fits(maybe_spool, wound.nail_count, wound.path)

  spool = maybe_spool else return
  length = measure.length(spool.rig, wound.nail_count, wound.path)
  if length > spool.length { fail more_than_spool("plan", length) }
}

fn more_than_spool(noun: LogLine, length: Size) -> error.Error {
  needed = system.unquoted_line(measure.in_metres(length))
  error.other("the {noun} takes {needed} of thread, which is more than the spool has")
}
