// The three commands. Only this module and outputs.stet read or write files.
must only panic explicitly

import cli
import cores
import error
import io
import ./choice
import ./dog
import ./outputs { AfterSaving, Outputs }
import ./pgm
import ./picture { Picture }
import ./plan_file { Plan }
import ./plan_options { PlanOptions }
import ./planner
import ./report
import ./search

const sample_side = 500

// Only `plan` can replace a file.
claim never uses files except [files.read, io.save_new, plan]

// All the planning is in `search.run`, so its claims cover it.
claim never uses planner.plan except [search.run]
claim never uses planner.suitable_darkness except [search.run]
claim never uses choice.choose except [search.run]

// Plans a portrait that's wound from one thread around a ring of nails.
type Command =
  | plan(picture: cli.File?, PlanOptions)       // plan a PGM picture, or else the sample dog
  | replay(plan: cli.File, picture: cli.File?)  // check a plan against its picture, or else the dog
  | sample(file: cli.File)                      // save the sample dog as a new PGM file

Command is cli.Cli

fn read_picture(file: cli.File?) -> Picture {
  claim if succeeds {
    if file is some(named) {
      last io.read(named.path(), _) returned bytes and pgm.decode(bytes) returned result
    } else {
      dog.draw(sample_side) returned result
    }
  }

  named = file else return dog.draw(sample_side)
  pgm.decode(io.read(named.path())) catch pgm.Problem(problem) {
    fail error.other("{named}: {problem.message}")
  }
}

fn plan(source: cli.File?, options: PlanOptions) {
  // It saves just once, and to the files that the options name.
  claim never uses files except [files.read, Outputs.save]
  claim Outputs.save.calls.size <= 1
  claim if succeeds { Outputs.save returned _ }
  claim before Outputs.save(saved_to, _) { saved_to == options.outputs() }

  // What's saved and reported is the plan that was found for that picture and these options.
  claim before Outputs.save(_, planned) { was_found(planned, source, options) }
  claim before report.summary(planned) { was_found(planned, source, options) }

  // Once the plan has been saved, any failure says so.
  claim if fails and io.save returned _ { fails AfterSaving }

  // The search may take minutes, so the outputs are checked before it as well as after.
  destination = options.outputs()
  destination.check_folders()
  destination.check_differ()

  // A chord crosses a small page every few pixels. This costs a large picture a megabyte or two.
  cores.use_huge_pages()

  image = read_picture(source)
  destination.check_may_save()
  found = search.run(image, options)

  // Saving uses up the board, so the report is worded first.
  wording = report.of_search(found, options)
  destination.save(take found.plan)
  Console.print(wording)
}

spec fn was_found(planned: Plan, source: cli.File?, options: PlanOptions) -> Bool {
  last read_picture(source) returned image
    and last search.run(image, options) returned found
    and planned == found.plan
}

fn replay(file: cli.File, source: cli.File?) {
  // It neither succeeds nor prints anything unless that file has replayed on that picture.
  claim if succeeds { has_replayed(file, source) }
  claim before Console.print(_) { has_replayed(file, source) }

  // The report is of the plan that replayed.
  claim before report.summary(plan) { last plan_file.replay returned plan }

  text = io.read_text(file.path())
  saved = plan_file.replay(text, read_picture(source)) catch plan_file.Problem(problem) {
    fail error.other("{file}: {problem.message()}")
  }

  Console.print(report.of_replay(saved))
}

spec fn has_replayed(file: cli.File, source: cli.File?) -> Bool {
  last io.read_text(file.path(), _) returned text
    and last read_picture(source) returned image
    and plan_file.replay(text, image) returned _
}

fn run(command: Command) {
  match command {
    :plan(source, options) => plan(source, options)
    :replay(file, source) => replay(file, source)
    // The name may well be that of a real dog's picture, so it has to be free.
    :sample(file) => io.save_new(file.path(), pgm.encode(dog.draw(sample_side)))
  }
}

fn main() -> u8 {
  command = cli.read<Command>("string-art") catch e { return cli.report(e) }
  run(command) catch e { return io.report(1, "string-art: {e}") }

  0
}
