// The command line. This is the only module that reads or writes files.
must only panic explicitly

import cli
import cores
import error
import file_details
import io
import unix { FileInfo }
import ./board { Board }
import ./choice
import ./dog
import ./pgm
import ./picture { Picture }
import ./plan_file
import ./plan_options { PlanOptions }
import ./planner
import ./png
import ./report
import ./search

const sample_side = 500

// Only `plan` can replace a file.
claim never uses files except [files.read, io.save_new, plan]

// All the planning is in `search.run`, so its claims cover it.
claim never uses planner.plan except [search.run]
claim never uses planner.suitable_darkness except [search.run]
claim never uses choice.choose except [search.run]

// Plans a portrait that's wound from one thread around a ring of nails.
type Command =
  | plan(picture: cli.File?, PlanOptions)       // plan a PGM picture, or else the sample dog
  | replay(plan: cli.File, picture: cli.File?)  // check a plan against its picture, or else the dog
  | sample(file: cli.File)                      // save the sample dog as a new PGM file

Command is cli.Cli

fn read_picture(file: cli.File?) -> Picture {
  claim if succeeds {
    if file is some(named) {
      last io.read(named.path(), _) returned bytes and pgm.decode(bytes) returned result
    } else {
      dog.draw(sample_side) returned result
    }
  }

  named = file else return dog.draw(sample_side)
  pgm.decode(io.read(named.path())) catch pgm.Problem(problem) {
    fail error.other("{named}: {problem.message}")
  }
}

table Output | noun: LogLine {
  plan       | "plan"
  preview    | "preview"
}

// This much of a file is enough to tell whose it is.
const start_size = max(plan_file.max_first_line_size, png.mark_end)

// A save to one of these names is printed. If that's redirected to a file, it doesn't replace it.
const printed_to: List<Text> = ["/dev/stdout", "/dev/fd/1", "/dev/stderr", "/dev/fd/2"]

fn may_save(output: Output, path: Path) -> Bool {
  // A regular file that would be replaced passes just when it's empty or of the output's own kind.
  claim never uses files except [files.read]
  claim if succeeds { io.stat(path) returned _ }
  claim every contents: List<u8> {
    if succeeds and is_replaced(path) and io.holds(path.display(), contents) {
      result
        == (contents.is_empty() or match output {
          :plan => is_headed_as_plan(contents)
          :preview => png.has_mark(contents)
        })
    }
  }

  // A pipe or a terminal isn't read, since that could wait for ever.
  if io.stat(path)?.kind != :file { return true }

  var buffer = List.filled(start_size, u8(0))
  size = io.open(path).read_at(0, edit buffer)
  start = buffer[..size]

  // Even adding to a picture would damage it.
  if printed_to.has(path.display()) { return not pgm.has_signature(start) }

  start.is_empty() or match output {
    :plan => plan_file.has_first_line(start)
    :preview => png.has_mark(start)
  }
}

spec fn is_headed_as_plan(contents: [u8]) -> Bool {
  is_first_line("string-art plan 1", contents)
    or is_first_line("string-art plan 2", contents)
    or is_first_line("string-art plan 3", contents)
}

spec fn is_first_line(line: [u8], contents: [u8]) -> Bool {
  contents == line or contents.starts_with(line + "\n") or contents.starts_with(line + "\r\n")
}

spec fn is_replaced(path: Path) -> Bool {
  last io.stat(path) returned found and found?.kind == :file and not printed_to.has(path.display())
}

fn check_may_save(output: Output, path: Path) {
  if not may_save(output, path) {
    fail error.other("{path}: it isn't an earlier {output.noun}, so it isn't replaced")
  }
}

fn check_may_save_both(plan_path: Path, preview_path: Path) {
  check_may_save(:plan, plan_path)
  check_may_save(:preview, preview_path)
}

// Refuses an output that's a folder, or is in a folder that doesn't exist.
fn check_folder(path: Path) {
  if io.stat(path) is some(found) {
    if found.kind == :folder { fail io.error(path, :is_folder) }
    return
  }

  if path.display().ends_with("/") { fail io.error(path, :missing) }

  // If anything has the name, it's a link to a file that doesn't exist yet.
  file = if io.exists(path) { file_details.resolve_link(path) } else { path }

  // The limits in package.stet allow this, but not a `stat` of the folder.
  if FileInfo.open_parent(file, :read) is :failed(reason) and reason is :missing | :not_folder {
    fail io.error(path, reason)
  }
}

fn check_folders(plan_path: Path, preview_path: Path) {
  check_folder(plan_path)
  check_folder(preview_path)
}

// `is_same_file` sees hard links, and `is_within` sees two names for a file that doesn't exist yet.
fn clash(a: Path, b: Path) -> Bool {
  io.is_same_file(a, b) or (io.is_within(a, b) and io.is_within(b, a))
}

fn check_outputs_differ(plan_path: Path, preview_path: Path) {
  if clash(plan_path, preview_path) {
    fail error.other("the plan and the preview need different files")
  }
}

// A failure that came once the new plan had taken any earlier one's place.
type AfterSaving { reason: LogLine }

AfterSaving is Shown {
  fn text(self) -> LogLine { "{@reason}, but the plan was saved" }
}

// A save can fail after it has replaced the file, if the disk can't sync the folder.
fn save_plan(path: Path, text: Str) {
  earlier = io.stat(path)
  io.save(path, text) catch e {
    now = io.stat(path) catch _ { fail error.other("{e}, and perhaps the plan was saved") }
    if now?.inode != earlier?.inode { fail AfterSaving { reason: "{e}" } }
    fail e
  }
}

fn save_preview(plan_path: Path, preview_path: Path, preview: Picture) {
  // A link that led nowhere before may lead to the plan now.
  check_outputs_differ(plan_path, preview_path)
  io.save(preview_path, png.encode(preview))
}

fn plan(source: cli.File?, options: PlanOptions) {
  // Nothing is saved until the picture has been read, and both outputs' files have passed.
  claim never uses files except [files.read, io.save]
  claim before io.save(path, _, _) {
    read_picture(source) returned _
      and may_save(:plan, options.plan_path()) returned true
      and may_save(:preview, options.preview_path()) returned true
      and (path == options.plan_path() or path == options.preview_path())
  }

  // They've passed since the planning, which may have taken minutes.
  claim before io.save(_, _, _) {
    after search.run returned _ {
      may_save(:plan, options.plan_path()) returned true
        and may_save(:preview, options.preview_path()) returned true
    }
  }

  // The plan that's saved is the one that was found for that picture and these options.
  claim before plan_file.encode(wound, rig) {
    last read_picture(source) returned image
      and last search.run(image, options) returned found
      and wound == found.plan.board
      and rig == found.plan.rig
  }

  // The report and the preview are of that plan.
  claim before report.summary(plan) { last search.run returned found and plan == found.plan }
  claim before png.encode(shown) {
    last plan_file.encode(wound, _) returned _ and Board.preview(wound) returned shown
  }

  // Each goes to its own file, and nothing else is saved.
  claim io.save.calls.size <= 2
  claim if succeeds {
    any plan_file.encode(_, _) returned text {
      any io.save(path, saved, _) returned _ { path == options.plan_path() and saved == text }
    }
  }

  claim if succeeds {
    any png.encode(_) returned bytes {
      any io.save(path, saved, _) returned _ { path == options.preview_path() and saved == bytes }
    }
  }

  // Once the plan has been saved, any failure says so.
  claim if fails and io.save returned _ { fails AfterSaving }

  (plan_path, preview_path) = (options.plan_path(), options.preview_path())
  check_folders(plan_path, preview_path)
  check_outputs_differ(plan_path, preview_path)

  // A chord crosses a small page every few pixels. This costs a large picture a megabyte or two.
  cores.use_huge_pages()

  image = read_picture(source)
  check_may_save_both(plan_path, preview_path)

  found = search.run(image, options)
  wording = report.of_search(found, options)
  plan_file.Plan { board: wound, rig } = take found.plan

  // A folder may have gone meanwhile, or another file may have taken either name.
  check_folders(plan_path, preview_path)
  check_may_save_both(plan_path, preview_path)
  save_plan(plan_path, plan_file.encode(wound, rig))
  preview = wound.preview()
  save_preview(plan_path, preview_path, preview) catch e { fail AfterSaving { reason: "{e}" } }
  Console.print(wording)
}

fn replay(file: cli.File, source: cli.File?) {
  // It neither succeeds nor prints anything unless that file has replayed on that picture.
  claim if succeeds { has_replayed(file, source) }
  claim before Console.print(_) { has_replayed(file, source) }

  // The report is of the plan that replayed.
  claim before report.summary(plan) { last plan_file.replay returned plan }

  text = io.read_text(file.path())
  saved = plan_file.replay(text, read_picture(source)) catch plan_file.Problem(problem) {
    fail error.other("{file}: {problem.message()}")
  }

  Console.print(report.of_replay(saved))
}

spec fn has_replayed(file: cli.File, source: cli.File?) -> Bool {
  last io.read_text(file.path(), _) returned text
    and last read_picture(source) returned image
    and plan_file.replay(text, image) returned _
}

fn run(command: Command) {
  match command {
    :plan(source, options) => plan(source, options)
    :replay(file, source) => replay(file, source)
    // The name may well be that of a real dog's picture, so it has to be free.
    :sample(file) => io.save_new(file.path(), pgm.encode(dog.draw(sample_side)))
  }
}

fn main() -> u8 {
  command = cli.read<Command>("string-art") catch e { return cli.report(e) }
  run(command) catch e { return io.report(1, "string-art: {e}") }

  0
}
