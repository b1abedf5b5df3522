// The wording of what `plan` and `replay` print.
must only panic explicitly

import ./board { Board }
import ./choice { Forgone }
import ./measure { Rig, Tail }
import ./plan_file { Plan }
import ./plan_options { PlanOptions, default_hops }
import ./rules
import ./search { Found }

pub fn of_search(found: Found, options: PlanOptions) -> Text {
  wound = found.plan.board
  parts: List<Text?> = [
    summary(found.plan),
    found.without_spool.map(better => with_more_thread(better)),
    idle_hops_advice(found, options),
    picture_size_advice(wound, options),
    max_hops_advice(wound, options),
  ]

  parts.filter_map(part => part).join("\n")
}

pub fn of_replay(saved: Plan) -> Text {
  "{summary(saved)}\nThe residual matches the plan's exactly."
}

fn summary(plan: Plan) -> Text {
  wound = plan.board
  hops = wound.hops().with_noun("hop", "hops")
  miss = percent(wound.error())
  line =
    "{hops} among {wound.nail_count} nails at darkness {wound.darkness}, with an error of {miss}"
  rig = plan.rig else return line
  "{line}\n{thread_report(wound, rig)}"
}

fn thread_report(wound: Board, rig: Rig) -> Text {
  claim every used: Size {
    if used == rules.thread_used(rig, wound.nail_count, wound.path) {
      result.starts_with("It takes " + measure.in_metres(used))
    }
  }

  length = measure.in_metres(measure.length(rig, wound.nail_count, wound.path))
  line = "It takes {length} of thread on a {rig.diameter} mm ring."
  tail = rig.tail(wound.nail_count, wound.current_nail()) else return line
  "{line}\nThat includes {measure.in_metres(tail.length)} to {purpose(tail)}."
}

fn purpose(tail: Tail) -> Text {
  direction = tail.direction else return "tie off at nail 0"
  "go {direction.name} to nail 0 and tie off"
}

fn with_more_thread(better: Forgone) -> Text {
  "With {measure.in_metres(better.length)}, the error would be {percent(better.error)}."
}

fn idle_hops_advice(found: Found, options: PlanOptions) -> Text? {
  // A few idle hops are normal, as the thread moves to where it's needed.
  if options.chooses_count() or found.idle_hops <= options.hops_to_search() / 10 { return none }

  idle = found.idle_hops.with_commas()
  "No chord helped at {idle} of the hops. Try {remedy(found.plan.board, options)}."
}

fn remedy(wound: Board, options: PlanOptions) -> Text {
  if options.thickness is not none { return "--max-hops in place of --hops" }

  // Without --darkness, fewer hops would get a darker thread, and might waste more.
  fewer = "fewer hops with --darkness {wound.darkness}"
  if wound.darkness > 1 { "a lower darkness, or {fewer}" } else { fewer }
}

fn picture_size_advice(wound: Board, options: PlanOptions) -> Text? {
  if wound.darkness <= measure.coarse_darkness { return none }

  side = measure.suitable_side(try options.thickness, try options.diameter)
  unit = if side == 1 { "pixel" } else { "pixels" }
  "Shrink the picture to about {side} {unit} for this thread."
}

fn max_hops_advice(wound: Board, options: PlanOptions) -> Text? {
  has_default_limit = options.chooses_count() and options.max_hops is none
  if not has_default_limit or wound.hops() != default_hops { return none }

  "The search stopped at {default_hops.with_commas()} hops. Try a higher --max-hops."
}

fn percent(darkness: Int) -> Text { "{darkness / 100}.{(darkness % 100).zero_pad(2)}%" }
