// The options of the `plan` command, and what they ask for. The fields' comments are its `--help`.
must only panic explicitly

import cli
import error
import ./board { HopCount }
import ./chord { ThreadDarkness }
import ./measure { Rig, Spare, Spool, SpoolLength, Thickness }
import ./outputs { Outputs }
import ./picture { Picture }
import ./planner { Workers }
import ./ring { Diameter, NailCount }

pub const default_hops = 10_000

pub data PlanOptions {
  out: cli.File?,          // where to save the plan (default nails.txt)
  preview: cli.File?,      // where to save the preview, as a PNG (default preview.png)
  nails: NailCount = 240,  // how many nails the ring has
  hops: HopCount?,         // how many chords to wind (default 10000)
  max_hops: HopCount?,     // wind the count of chords, up to this, that has the least error
  // how much a thread darkens a pixel, of 10000 (default to suit the picture)
  darkness: ThreadDarkness?,
  diameter: Diameter?,    // the ring's diameter, to learn how much thread the plan takes
  thickness: Thickness?,  // the thread's thickness, which sets the darkness (needs --ring)
  // how much thread there is (needs --ring, and --thread, --darkness or --hops)
  spool_length: SpoolLength?,
  knot: Spare?,       // bring the thread home to nail 0, with this much to spare (needs --ring)
  workers: Workers?,  // the most workers to score the chords with (default one for each core)
}
  where hops is none or max_hops is none, "--max-hops can't go with --hops",
    thickness is none or diameter is not none, "--thread needs --ring",
    thickness is none or darkness is none, "--thread can't go with --darkness",
    spool_length is none or diameter is not none, "--spool needs --ring",
    spool_length is none or thickness is not none or darkness is not none or hops is not none,
    "--spool needs --thread, --darkness or --hops",
    knot is none or diameter is not none, "--knot needs --ring"

pub PlanOptions is cli.Cli {
  out as "-o --out",
  diameter as "--ring MM",
  thickness as "--thread MM",
  spool_length as "--spool M",
  knot as "--knot MM"
}

pub fn PlanOptions.outputs(self) -> Outputs {
  Outputs { plan: @out?.path() else "nails.txt", preview: @preview?.path() else "preview.png" }
}

pub fn PlanOptions.chooses_count(self) -> Bool {
  @hops is none and (@max_hops is not none or @thickness is not none or @spool_length is not none)
}

pub fn PlanOptions.hops_to_search(self) -> HopCount { @hops else @max_hops else default_hops }

pub fn PlanOptions.rig(self) -> Rig? { Rig { diameter: try @diameter, knot: @knot } }

pub fn PlanOptions.spool(self) -> Spool? {
  Spool { length: (try @spool_length).count, rig: try @rig() }
}

pub fn PlanOptions.darkness_for(self, image: Picture) -> ThreadDarkness {
  (some(thickness), some(diameter)) = (@thickness, @diameter) else {
    return @darkness else planner.suitable_darkness(image, @hops_to_search())
  }

  measure.darkness(thickness, image.side, diameter)
    else fail error.other("on this ring and picture, that thread's darkness isn't from 1 to 10000")
}
