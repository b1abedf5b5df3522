// The two files that `plan` saves, and the checks that keep it from replacing anything else.
must only panic explicitly

import error
import file_details
import io
import unix { FileInfo }
import ./board { Board }
import ./pgm
import ./picture { Picture }
import ./plan_file { Plan }
import ./png

pub data Outputs { plan: Path, preview: Path }

// Saves a plan, and then its preview.
pub fn Outputs.save(self, take planned: Plan) {
  spec wound = old planned.board
  spec rig = old planned.rig

  // Nothing is saved until both files have passed, however long ago they were last checked.
  claim never uses files except [files.read, io.save]
  claim before io.save(path, _, _) {
    may_save(:plan, @plan) returned true
      and may_save(:preview, @preview) returned true
      and (path == @plan or path == @preview)
  }

  // The text and the preview are of that plan.
  claim before plan_file.encode(board, its_rig) { board == wound and its_rig == rig }
  claim before png.encode(shown) { Board.preview(wound) returned shown }

  // Each goes to its own file, and nothing else is saved.
  claim io.save.calls.size <= 2
  claim if succeeds {
    any plan_file.encode(_, _) returned text { was_saved(@plan, text) }
  }

  claim if succeeds {
    any png.encode(_) returned bytes { was_saved(@preview, bytes) }
  }

  // Once the plan has been saved, any failure says so.
  claim if fails and io.save returned _ { fails AfterSaving }

  // A folder may have gone during the search, or another file may have taken either name.
  @check_folders()
  @check_may_save()
  @save_plan(plan_file.encode(planned.board, planned.rig))
  preview = (take planned.board).preview()
  @save_preview(preview) catch e { fail AfterSaving { reason: "{e}" } }
}

spec fn was_saved(path: Path, contents: [u8]) -> Bool {
  any io.save(to, saved, _) returned _ { to == path and saved == contents }
}

// A failure that came once the new plan had taken any earlier one's place.
pub type AfterSaving { reason: LogLine }

pub AfterSaving is Shown {
  fn text(self) -> LogLine { "{@reason}, but the plan was saved" }
}

// A save can fail after it has replaced the file, if the disk can't sync the folder.
fn Outputs.save_plan(self, text: Str) {
  earlier = io.stat(@plan)
  io.save(@plan, text) catch e {
    now = io.stat(@plan) catch _ { fail error.other("{e}, and perhaps the plan was saved") }
    if now?.inode != earlier?.inode { fail AfterSaving { reason: "{e}" } }
    fail e
  }
}

fn Outputs.save_preview(self, preview: Picture) {
  // A link that led nowhere before may lead to the plan now.
  @check_differ()
  io.save(@preview, png.encode(preview))
}

// Refuses an output that's a folder, or is in a folder that doesn't exist.
pub fn Outputs.check_folders(self) {
  check_folder(@plan)
  check_folder(@preview)
}

fn check_folder(path: Path) {
  if io.stat(path) is some(found) {
    if found.kind == :folder { fail io.error(path, :is_folder) }
    return
  }

  if path.display().ends_with("/") { fail io.error(path, :missing) }

  // If anything has the name, it's a link to a file that doesn't exist yet.
  file = if io.exists(path) { file_details.resolve_link(path) } else { path }

  // The limits in package.stet allow this, but not a `stat` of the folder.
  if FileInfo.open_parent(file, :read) is :failed(reason) and reason is :missing | :not_folder {
    fail io.error(path, reason)
  }
}

// `is_same_file` sees hard links, and `is_within` sees two names for a file that doesn't exist yet.
pub fn Outputs.check_differ(self) {
  if io.is_same_file(@plan, @preview)
      or (io.is_within(@plan, @preview) and io.is_within(@preview, @plan)) {
    fail error.other("the plan and the preview need different files")
  }
}

// Refuses to replace a file that's neither empty nor an earlier output of the same kind.
pub fn Outputs.check_may_save(self) {
  if not may_save(:plan, @plan) { fail not_replaced(:plan, @plan) }
  if not may_save(:preview, @preview) { fail not_replaced(:preview, @preview) }
}

fn not_replaced(output: Output, path: Path) -> error.Error {
  error.other("{path}: it isn't an earlier {output.noun}, so it isn't replaced")
}

table Output | noun: LogLine {
  plan       | "plan"
  preview    | "preview"
}

// This much of a file is enough to tell whose it is.
const start_size = max(plan_file.max_first_line_size, png.mark_end)

// A save to one of these names is printed. If that's redirected to a file, it doesn't replace it.
const printed_to: List<Text> = ["/dev/stdout", "/dev/fd/1", "/dev/stderr", "/dev/fd/2"]

fn may_save(output: Output, path: Path) -> Bool {
  // A regular file that would be replaced passes just when it's empty or of the output's own kind.
  claim never uses files except [files.read]
  claim if succeeds { io.stat(path) returned _ }
  claim every contents: List<u8> {
    if succeeds and is_replaced(path) and io.holds(path.display(), contents) {
      result
        == (contents.is_empty() or match output {
          :plan => is_headed_as_plan(contents)
          :preview => png.has_mark(contents)
        })
    }
  }

  // A pipe or a terminal isn't read, since that could wait for ever.
  if io.stat(path)?.kind != :file { return true }

  var buffer = List.filled(start_size, u8(0))
  size = io.open(path).read_at(0, edit buffer)
  start = buffer[..size]

  // Even adding to a picture would damage it.
  if printed_to.has(path.display()) { return not pgm.has_signature(start) }

  start.is_empty() or match output {
    :plan => plan_file.has_first_line(start)
    :preview => png.has_mark(start)
  }
}

spec fn is_headed_as_plan(contents: [u8]) -> Bool {
  is_first_line("string-art plan 1", contents)
    or is_first_line("string-art plan 2", contents)
    or is_first_line("string-art plan 3", contents)
}

spec fn is_first_line(line: [u8], contents: [u8]) -> Bool {
  contents == line or contents.starts_with(line + "\n") or contents.starts_with(line + "\r\n")
}

spec fn is_replaced(path: Path) -> Bool {
  last io.stat(path) returned found and found?.kind == :file and not printed_to.has(path.display())
}
