# string-art

Plans a portrait that's wound from one black thread around a ring of nails. At each hop, workers
share out the chords from the current nail, and the one that most reduces the error is wound. It all
uses integers, so any computer plans the same nails.

    stet build -o string-art

    ./string-art plan                       # plans the sample dog: nails.txt and preview.png
    ./string-art sample dog.pgm             # saves the sample, to try as a picture of your own
    ./string-art plan dog.pgm --nails 200 --hops 4000 -o dog.txt --preview wound.png
    ./string-art replay dog.txt dog.pgm     # checks the plan against the picture
    ./string-art plan dog.pgm --ring 600 --thread 0.15 --spool 500  # plans for what you have

The picture is a greyscale PGM (P5 or P2), which most image editors export. The ring fills the
largest square in its middle. It isn't scaled, so shrink a photo to about 500 pixels first.

After its last pixel, a picture may have blanks, and comments too if it's P2. Then the file must
end, or go on with `P2` or `P5`, as a second picture would, which isn't read. `plan` and `replay`
refuse anything else, even padding, since that's how a wrong size in the header shows, or LFs that
were turned into CR LFs. Leftover pixels that happen to look like blanks, or like the start of a
picture, aren't noticed.

| Option | Range | Default |
|-|-|-|
| `--nails` | 2 to 4,096 | 240 |
| `--hops` | 0 to 100,000 | 10,000 |
| `--max-hops`, in place of `--hops`, to have the count chosen | 0 to 100,000 | 10,000 with `--thread` or `--spool` |
| `--darkness`, how much one thread darkens a pixel | 1 to 10,000, which is black | what suits the picture and the hops |
| `--ring`, its diameter in millimetres | 10 to 10,000, in whole numbers | |
| `--thread`, its thickness in millimetres, in place of `--darkness` | 0.001 to 5 | |
| `--spool`, how many metres of thread you have | 0.001 to 1,000,000 | |
| `--knot`, the spare millimetres for a knot at nail 0 | 0 to 10,000, in whole numbers | |
| `--workers`, the most to use | 1 or more | one for each core |

An option that's given twice takes its last value. Far more nails than the picture's rim has pixels
can give a poor plan. The rim has about three times as many as the side.

Darkness is the share of a pixel that the thread hides. If a 500-pixel picture is wound a meter
wide, a pixel is 2 mm, so a 0.1 mm thread has a darkness of 500.

The sample takes about 0.1 s, and a 2,000-pixel picture 0.5 s. A hop is so short that four cores
save a quarter of the time at best, and on a busy machine `--workers 1` is quicker. A 1,000-pixel
picture needs 7 MB, and 2 MB more for each further worker. slow/load.py times twelve typical plans.

## Your ring, thread and spool
With `--ring`, the report says how much thread the plan takes. A hop takes the straight distance
between its nails, to the nearest millimetre, and 5 mm to go round the nail. A distance within
0.001 mm of a half may round either way.

`--thread` and `--spool` need `--ring`, and take digits, with up to three more after a point.
`--spool` also needs one of `--thread`, `--darkness` and `--hops`, since the default darkness suits
a count that may not fit.

    906 hops among 240 nails at darkness 1250, with an error of 30.34%
    It takes 499.814 m of thread on a 600 mm ring.
    With 812.359 m, the error would be 24.79%.

- `--thread` sets the darkness to 10,000 × the thickness × the picture's side ÷ the diameter, to the
  nearest whole number, with halves up. It's refused outside 1 to 10,000, and above 2,500 the report
  suggests a smaller picture.
- `--max-hops N` keeps the plan of 0 to N hops that has the least error, and of equal ones the
  shortest. Its default darkness is that of `--hops N`, and it takes a little longer.
- With `--spool`, only the plans that fit are compared. If that changes the count, the report says
  what the best plan would take, as above. `--hops` stays exact, and is refused if it doesn't fit.
- If the count is chosen with no `--max-hops`, and all 10,000 hops are kept, the report of `plan`
  ends `The search stopped at 10,000 hops. Try a higher --max-hops.`

## Tying off
With `--knot`, which needs `--ring`, the thread ends in a tail. That goes from the last nail round
the outside of the ring to nail 0, by the shorter way, or clockwise if both are equal. It takes
3.1416 × the diameter × the gaps that it passes ÷ the nails, rounded up to a millimetre, and then
the spare. It adds no nail to the plan, and no darkness to the preview.

    It takes 813.013 m of thread on a 600 mm ring.
    That includes 0.654 m to go clockwise to nail 0 and tie off.

The tail comes off the spool too, so each count has to fit with its own tail, and `With … m`
includes one. A short spool may even get more hops than a long one, if they end nearer to nail 0. A
spool that's shorter than the spare is refused.

## What it replaces
`plan` only replaces its own work, under any name or link. If either output would replace anything
else, it says so and saves neither.
- The plan may replace an empty file, or one whose whole first line is `string-art plan 1`,
  `string-art plan 2` or `string-art plan 3`. That line may end with LF, CR LF or the file's end.
- The preview may replace an empty file, or a PNG that has this program's mark. That's a text entry
  with the keyword `Software` and the text `string-art`, straight after the image header.

A preview from an earlier version has no mark, so it's refused like any other PNG. Remove it, and
run `plan` again. A plan or a preview that you've edited still counts as one if it begins the same.
So a plan that you've added notes to, below its first line, is still replaced, notes and all.

If either output is a folder, or is in a folder that doesn't exist, `plan` says so before it
searches, and saves neither. If the preview can't be saved for another reason, such as a full disk,
the plan has already been replaced, and the message ends `but the plan was saved`.

## Winding a plan
Number the nails clockwise, from 0 at the top. The plan has six lines of header, and then one nail
on each line. Tie on at the first, and take the thread around each of the rest in turn. After the
last nail, `replay` ignores any lines that are empty or have only spaces and tabs.

With `--ring`, the plan begins `string-art plan 2`, and its header has two more lines: `ring` and
`length`, both in millimetres. The length leaves nothing for tying on and off. With `--knot`, the
plan begins `string-art plan 3`, its `length` includes the tail, and a `knot` line gives the spare.

## How it works
- Each pixel is owed a darkness from 0 to 10,000. What's still owed is the residual, which goes
  negative where there's too much thread. The reported error is its root mean square in the ring.
- Nails are on the pixels nearest to the circle through the middles of the outermost pixels, to
  within a ten-thousandth of a pixel. A nail that's exactly between two takes the one nearer to the
  picture's middle, or if they're equally near, the right or the lower one.
- A chord has one pixel in each column, or each row if it's steep. Its slope is cut to 16 bits of
  fraction, and it's drawn from its left or top end, rounding to the nearest pixel. Each pixel loses
  the thread's darkness times the length of one step, so slanted threads aren't paler.
- A chord's score is how much it would reduce the sum of the squared residuals. To discourage
  repeats, its pixels count as one thread darker for each time that it's already been wound.
- A score never rises, so each worker remembers its chords' last scores. It only adds a chord up
  again if that score could still beat its best so far, which spares about five chords in six.
- The residual is kept in tiles of 16-bit cells, so that it fits in a core's cache, with a side
  table for the few pixels that need more. Up to 1,500 pixels, each worker has a copy of its own.
- To choose a count, all of `--max-hops` is planned, and then wound again to follow the sum of the
  squared residuals in the ring. So a hop that does harm is kept if later ones repay it.
- The header has SHA-256 digests of the picture's darkness and of the final residual, taken row by
  row over 32-bit little-endian numbers.

## What's proved
src/rules.stet defines the residual, a score, the best hop, a length and the best count, from just
the picture, the options and the path. The tuned code is proved against it, for every input, unless
memory runs out.

The rules below rest on four things that are only tested: where the nails are, how far apart they
really are, which pixels are in the ring, and a chord's exact rounding and darkness. They also take
the options and the picture's pixels as they were read. Reading those, printing the report, and that
a sound command isn't refused are only tested.
- The thread starts at nail 0, each hop goes on to another nail of the ring, and a finished plan has
  exactly as many hops as were asked for, unless its count is chosen.
- Every hop has the best score, and of equal ones the lowest nail. Only one plan does that, so it's
  the same with any number of workers, and the same as a plain search that skips no chord.
- A chosen count has the least sum of squared residuals in the ring, of all the plans of 0 to N hops
  that fit the spool, and is the shortest that does. It has the nails that `--hops` gives for that
  count and darkness. The `With … m` line and every reported error are only tested.
- The length in a saved plan, and in the `It takes` line, is exactly each hop's distance and 5 mm,
  and with `--knot` the way home and the spare. Writing it in metres is only tested.
- No saved plan takes more thread than the spool has, counting any tail.
- The tail is long enough to reach nail 0 and leave all of the spare, with less than a millimetre
  over, taking pi as 3.1416. That it goes clockwise when both ways are equal, and the
  `That includes` line, are only tested.
- With `--thread`, a saved plan's darkness is the one given by the formula above.
- With `--spool`, the default darkness is only used for the count that `--hops` asks for.
- A score is the fall in the sum of the squared residuals, with repeats counted as above. It's the
  same from either end and never rises.
- After every hop of a plan or a replay, each pixel's residual is exactly the picture's darkness
  less that of the chords along the path.
- `plan` saves its plan to `--out`, with the digests described above, and its preview to
  `--preview`. They're for the picture that was decoded from the named file, or else for the dog.
- A saved plan's text replays on its picture, to the same ring, knot and nails and exactly the same
  residual. A replay only accepts a file whose digests are those of the picture and of what its
  nails leave. Any ring or knot has to be in range, and the length what the nails and any tail take.
  `replay` only reports a match for the two files that it was given.
- A plan still replays with any number of lines after its last nail that have only spaces and tabs,
  or nothing, and is refused with any other line there. So a plan that's sent to /dev/stdout, which
  has the report after it, doesn't replay until that's removed.
- Each of the preview's grey levels is that of the thread on its pixel. Writing them into the PNG
  is only tested.
- A chord runs from one nail's pixel to the other's with no gap, within three quarters of a pixel of
  the true line, and is never paler than its thread.
- A grey level converts to the nearest darkness, and a darkness to the nearest grey level.
- No number overflows and no index is out of range in the program's own code. Decoding a picture,
  planning and replaying never panic, whatever the files, and decoding and planning always end.
- Only `plan` can replace a file, and it saves nothing until it has planned and then checked both
  outputs' names. A regular file there passes just when it's empty, or has a plan's whole first line
  or a preview's mark, as the case may be, unless the name is that of standard output or error.
- Every plan and preview that's saved begins that way, so it passes the check of a later run. That
  the mark's bytes are the text entry described above is only tested.
- Once the plan's save has succeeded, `plan` can only fail with the error that's kept for that case.
  That it's worded `the plan was saved` is only tested. So are the early refusal of a folder or a
  missing one, and what's said if the plan's own save fails after replacing the file.

The proofs trust Stet's compiler and library, including that a parallel loop has a plain loop's
result. `stet prove` also assumes that the scoring function which a share is given returns. The one
that the planner gives it is proved to.

## What's only tested
- Each of the four things that the proved rules rest on has tests of its own, and a second version
  in test/.
- test/search.py compares real threads with a Python search that squares every residual, on pictures
  of 611 and 1,603 pixels. It also checks the reported error. A slow model in Stet checks generated
  plans of small pictures.
- test/choice.py winds a long plan in Python, and checks the count, the length and the report for
  several spools, with and without a knot. A slow model in Stet checks generated choices, and what
  more thread would do.
- test/replay.py replays the full-size plan from the saved file, and checks the residual and every
  pixel of the PNG.
- That every computer plans the same nails rests on the compiler. The full-size plan has a recorded
  digest, which is checked with 1, 2, 3 and 5 workers. It has been run on x86-64, with and without
  AVX-512, and the planner gives the same digest as Wasm and as JavaScript. It hasn't run on ARM.
- Reading a PGM's pixels, refusing a damaged one, reading the options, which of them have the count
  chosen, the default darkness, the number of workers, that the two outputs are different files,
  outputs that are links or devices, the report and its advice, the messages and the exit codes are
  tested.
