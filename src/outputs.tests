// What `plan` may replace, and what it says when it can't save. These tests run the real main.
import codec
import server/scenarios {
  CommandResult, read_file, read_file_bytes, run_command, set_disk_fault, write_file,
}
import ./dog
import ./main { cross, plan_cross, refusal, saved_outputs, stroke, tied_plan, with_tool }

// What may be replaced.

fn refused_to_replace(name: Str, noun: Str) -> CommandResult {
  refusal("\"{name}\": it isn't an earlier {noun}, so it isn't replaced")
}

test "no output overwrites the picture or the other output" with scenarios {
  with_tool(() => {
    (option, noun) = each(("--out", "plan"), ("--preview", "preview"))
    expect run_command("plan in.pgm {option} ./in.pgm") == refused_to_replace("./in.pgm", noun)
    expect run_command("plan in.pgm --out new --preview ./new")
      == refusal("the plan and the preview need different files")
    expect read_file("in.pgm") == stroke and read_file("new") is none
  })
}

test "a photo that's named as an output is kept, and nothing is saved" with scenarios {
  with_tool(() => {
    write_file("dog.png", "my only photo\n")
    (option, noun) = each(("--preview", "preview"), ("-o", "plan"))
    expect run_command("plan in.pgm --hops 1 {option} dog.png")
      == refused_to_replace("dog.png", noun)
    expect read_file("dog.png") == "my only photo\n"
    expect saved_outputs() == (none, none)
  })
}

test "plan replaces its own work, but only with the same kind" with scenarios {
  with_tool(() => {
    write_file("cross.pgm", "{cross}\n# the end\n")
    for name in ["nails.txt", "preview.png"] { write_file(name, "") }
    expect run_command(plan_cross).stdout
      == "3 hops among 8 nails at darkness 2000, with an error of 43.94%\n"
    expect run_command("plan cross.pgm --nails 8 --hops 2 --darkness 3000").stdout
      == "2 hops among 8 nails at darkness 3000, with an error of 45.37%\n"

    expect run_command("{plan_cross} -o other.txt --preview nails.txt")
      == refused_to_replace("nails.txt", "preview")
    expect run_command("{plan_cross} -o preview.png --preview other.png")
      == refused_to_replace("preview.png", "plan")
    expect read_file("other.txt") is none and read_file_bytes("other.png") is none
  })
}

test "an output that can't be read is refused, even if it's empty" with scenarios {
  with_tool(() => {
    write_file("preview.png", "")
    scenarios.main_host().edit_disk(disk => disk.denied.push("preview.png"))
    expect run_command("plan in.pgm --hops 1") == refusal("\"preview.png\": access is denied")
    expect read_file("nails.txt") is none
  })
}

test "a plan replaces a file just when its whole first line is a plan's" with scenarios {
  set_time_limit(120s)
  with_tool(() => {
    rest = each(" 1", " 2", " 3", "", " 0", " 4", " 12", " 1 ", "  1", " dog.pgm", "ning notes")
    line = "string-art plan{rest}"
    ending = each("", "\n", "\r\n", "\nbuy nails", "\r\nbuy nails", "\r", "\rbuy nails\n", "\r\r\n")
    write_file("nails.txt", line + ending)
    ended = run_command("plan in.pgm --nails 4 --hops 1")

    if [1, 2, 3].any(version => (line + ending).lines()[0] == "string-art plan {version}") {
      expect ended.exit_code == 0 and run_command("replay nails.txt in.pgm").exit_code == 0
    } else {
      expect ended == refused_to_replace("nails.txt", "plan")
      expect saved_outputs() == (concat([line, ending]), none)
    }
  })
}

// What may be at a name. The PNG files were made with Python's zlib.
type Contents =
  | empty
  | plan
  | crlf_plan
  | plan_words  // just the words that a plan begins with, and no version
  | preview
  | text_pgm
  | one_byte_pgm
  | two_byte_pgm
  | jpeg
  | blank
  | short_of_plan  // those words, less a letter
  | quotes_plan
  | unmarked_png    // a photo, or a preview from before there was a mark
  | other_software  // a PNG from "string-artist"
  | late_mark       // a PNG that has the mark after its pixels
  | cut_mark
  | mark_in_no_png

const png_header = "89504e470d0a1a0a0000000d49484452000000010000000108000000003a7e9b55"
const png_mark = "0000001374455874536f66747761726500737472696e672d61727433ece160"
const png_other_mark = "0000001674455874536f66747761726500737472696e672d6172746973744d331140"
const png_pixels = "0000000a49444154789c636000000002000148afa471"
const png_end = "0000000049454e44ae426082"

fn from_hex(parts: [Str]) -> List<u8> { codec.from_hex(parts.join("")) else panic("it's hex") }

fn Contents.bytes(self) -> List<u8> {
  match self {
    :empty => []
    :plan => concat([plan_file.encode(Board(dog.draw(3), 4, 600), none)])
    :crlf_plan => concat([tied_plan.replace("\n", "\r\n")])
    :plan_words => concat(["string-art plan"])
    :preview => from_hex([png_header, png_mark, png_pixels, png_end])
    :text_pgm => concat(["P2 1 1 9 0"])
    :one_byte_pgm => concat(["P5\n1 1\n255\na"])
    :two_byte_pgm => concat(["P5# a dog\n1 1 65535 ab"])
    :jpeg => from_hex(["ffd8ffe000104a46494600"])
    :blank => concat(["\n"])
    :short_of_plan => concat(["string-art pla"])
    :quotes_plan => concat(["# string-art plan 1\n"])
    :unmarked_png => from_hex([png_header, png_pixels, png_end])
    :other_software => from_hex([png_header, png_other_mark, png_pixels, png_end])
    :late_mark => from_hex([png_header, png_pixels, png_mark, png_end])
    :cut_mark => from_hex([png_header, png_mark[..png_mark.size - 2]])
    :mark_in_no_png => from_hex(["00", png_header[2..], png_mark, png_pixels, png_end])
  }
}

fn Contents.gives_way_to_plan(self) -> Bool { self is :empty | :plan | :crlf_plan }

fn Contents.gives_way_to_preview(self) -> Bool { self is :empty | :preview }

test "plan saves both outputs if it may replace both files, and otherwise neither" with scenarios {
  set_time_limit(120s)
  with_tool(() => {
    command = "plan in.pgm --nails 4 --hops 1"
    planned = run_command("{command} -o new.txt --preview new.png")
    expect planned.exit_code == 0

    (at_plan, at_preview) = (each(Contents.all), each(Contents.all))
    write_file("nails.txt", at_plan.bytes())
    write_file("preview.png", at_preview.bytes())
    ended = run_command(command)
    left = saved_outputs()

    if at_plan.gives_way_to_plan() and at_preview.gives_way_to_preview() {
      expect ended == planned and left == (read_file_bytes("new.txt"), read_file_bytes("new.png"))
    } else {
      (name, noun) = if at_plan.gives_way_to_plan() {
        ("preview.png", "preview")
      } else {
        ("nails.txt", "plan")
      }

      expect ended == refused_to_replace(name, noun)
      expect left == (at_plan.bytes(), at_preview.bytes())
    }
  })
}

// With so few names, an output often has another file's. The last two are the default outputs'.
table Name | file: Str {
  dog      | "dog.pgm"
  cat      | "cat"
  nails    | "nails.txt"
  png      | "preview.png"
}

type Typed =
  | plan(picture: Name?, out: Name?, preview: Name?)
  | replay(plan: Name, picture: Name?)
  | sample(Name)

fn argument(label: Str, name: Name?) -> Text {
  if name is some(given) { " {label}{given.file}" } else { "" }
}

fn Typed.line(self) -> Text {
  match self {
    :plan(source, out, preview) => {
      named = argument("--out ", out) + argument("--preview ", preview)
      "plan --hops 1{argument("", source)}{named}"
    }
    :replay(file, source) => "replay {file.file}{argument("", source)}"
    :sample(file) => "sample {file.file}"
  }
}

fn Typed.may_replace(self, name: Name, contents: Contents) -> Bool {
  :plan(_, out, preview) = self else return false
  (name == (out else :nails) and contents.gives_way_to_plan())
    or (name == (preview else :png) and contents.gives_way_to_preview())
}

test "no command changes a file, unless it's empty or an earlier output of the same kind" (
  disk: [Contents?; 4],
  typed: Typed,
) with scenarios {
  set_time_limit(120s)
  with_tool(() => {
    for name in Name.all {
      if disk[Int(name)] is some(contents) { write_file(name.file, contents.bytes()) }
    }

    expect run_command(typed.line()).exit_code is 0 | 1
    for name in Name.all {
      if disk[Int(name)] is some(contents) and not typed.may_replace(name, contents) {
        expect read_file_bytes(name.file) == contents.bytes()
      }
    }
  })
}

// Outputs that have nowhere to go, and disks that fail.

test "an output that's a folder, or in none, is refused before the search" with scenarios {
  set_time_limit(120s)
  with_tool(() => {
    write_file("art/notes.txt", "buy nails\n")
    expect run_command("plan in.pgm --nails 4 --hops 1").exit_code == 0
    earlier = saved_outputs()

    (name, reason) = each(
      ("nowhere/new", "no such file or folder"),
      ("art/nowhere/new", "no such file or folder"),
      ("nowhere/../new", "no such file or folder"),
      ("nowhere/", "no such file or folder"),
      ("in.pgm/new", "it isn't a folder"),
      ("art", "it's a folder"),
      ("art/", "it's a folder"),
      (".", "it's a folder"),
    )

    named = each("--out {name}", "--preview {name}", "--out {name} --preview {name}")

    // After a search, this spool would be refused.
    spool = each("", " --ring 600 --spool 0.001")
    expect run_command("plan in.pgm --nails 4 --hops 2 {named}{spool}")
      == refusal("\"{name}\": {reason}")
    expect saved_outputs() == earlier
  })
}

test "a full disk leaves the earlier plan and preview as they were" with scenarios {
  with_tool(() => {
    expect run_command("plan in.pgm --hops 1").exit_code == 0
    earlier = saved_outputs()

    set_disk_fault(:full)
    expect run_command("plan in.pgm --hops 2") == refusal("\"nails.txt\": the disk is full")
    expect saved_outputs() == earlier
  })
}

test "the plan is kept if there's no room for its preview, and the message says so" with scenarios {
  with_tool(() => {
    write_file("dog.pgm", pgm.encode(dog.draw(200)))
    scenarios.main_host().edit_disk(disk => { disk.free_bytes = 20_000 })
    expect run_command("plan dog.pgm --hops 2")
      == refusal("\"preview.png\": the disk is full, but the plan was saved")
    expect run_command("replay nails.txt dog.pgm").exit_code == 0
  })
}

test "whichever call to the disk fails, the message says if the plan was saved" with scenarios {
  set_time_limit(120s)
  with_tool(() => {
    command = "plan in.pgm --nails 4 --hops"
    if each(true, false) { expect run_command("{command} 1").exit_code == 0 }
    earlier = read_file("nails.txt")

    last_call = 99
    call = each(0..=last_call)
    scenarios.main_host().edit_disk(disk => { disk.failing_calls = [call] })
    ended = run_command("{command} 2")
    scenarios.main_host().edit_disk(disk => {
      expect call < last_call or not disk.failing_calls.is_empty()  // Every call has had its turn.
      disk.failing_calls = []
    })

    if ended.exit_code != 0 {
      expect ended.exit_code == 1 and ended.stdout == ""
      expect ended.stderr.contains("the plan was saved") == (read_file("nails.txt") != earlier)
    }
  })
}

test "if a failing disk hides whether the plan was saved, the message says that" with scenarios {
  with_tool(() => {
    expect run_command("plan in.pgm --nails 4 --hops 1").exit_code == 0
    earlier = read_file("nails.txt")

    // The disk fails for good at some call.
    failing_calls = [each(0..=99)] + List.filled(99, 0)
    scenarios.main_host().edit_disk(disk => { disk.failing_calls = failing_calls })
    ended = run_command("plan in.pgm --nails 4 --hops 2")
    scenarios.main_host().edit_disk(disk => { disk.failing_calls = [] })

    if read_file("nails.txt") == earlier {
      expect ended.exit_code == 1 and not ended.stderr.contains("but the plan was saved")
    } else {
      expect ended.exit_code == 0 or ended.stderr.contains("the plan was saved")
    }
  })
}
