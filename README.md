# string-art

This command plans a portrait that's wound from one black thread around a ring of nails. You give it
a picture, and it tells you which nail to go to next, how much thread you need and how the result
will look. Each hop from nail to nail is the one that brings the thread closest to the picture, and
any computer plans the same nails.

## From a picture to a wound portrait
**1. Get a picture.** It has to be a greyscale PGM, which most image editors export. The ring fills
the largest square in its middle. It isn't scaled, so shrink a photo to about 500 pixels first.
These commands build the program, and save a sample dog to try.

    stet build -o string-art
    ./string-art sample dog.pgm

**2. Plan it.** Say that you have 240 nails on a ring that's 600 mm across, and 500 metres of thread
that's 0.15 mm thick, and that you want 300 mm left for a knot.

    ./string-art plan dog.pgm --nails 240 --ring 600 --thread 0.15 --spool 500 --knot 300

That saves the plan as nails.txt and a picture of the result as preview.png, and prints a report.

    904 hops among 240 nails at darkness 1250, with an error of 30.37%
    It takes 499.396 m of thread on a 600 mm ring.
    That includes 0.787 m to go anticlockwise to nail 0 and tie off.
    With 813.013 m, the error would be 24.79%.

The error is how far the thread is from the picture, so lower is better. The program chose the count
of hops that has the least error and fits your spool. The last line says what more thread would do.

**3. Wind it.** Number the nails clockwise, from 0 at the top. After its header, nails.txt has one
nail on each line, and this plan's begin 0, 139, 24, 136. Tie on at the first, and take the thread
around each of the rest in turn. From the last, go round the outside of the ring to nail 0, the way
that the report says, and tie off.

You can check at any time that a plan is undamaged and belongs to a picture.

    ./string-art replay nails.txt dog.pgm

That repeats the report's first three lines, and adds `The residual matches the plan's exactly.`
The residual is the darkness that each pixel is still owed once the thread is on.

## What's proved
Stet proves these rules for every input, unless memory runs out. src/rules.stet defines their terms.
They take the options and the picture's pixels as they were read, and rest on the geometry that the
next section lists as only tested.

**The nails**
- The thread starts at nail 0, and each hop goes on to another nail of the ring. A plan has exactly
  as many hops as were asked for, unless its count is chosen.
- Every hop has the best score, and of equal ones the lowest nail. So the plan is the same with any
  number of workers, and the same as that of a plain search that skips no chord.
- A score is the fall in the sum of the squared residuals, with repeats counted as darker. It's the
  same from either end, and never rises.
- A chosen count has the least sum of squared residuals in the ring, of all the plans within the
  limit on hops that fit the spool, and is the shortest that does. It has the nails that `--hops`
  gives for that count and darkness.

**The thread**
- The length in a saved plan, and in the `It takes` line, is exactly each hop's distance and 5 mm,
  and with `--knot` the way home and the spare. No saved plan takes more than the spool has.
- The tail is long enough to reach nail 0 and leave all of the spare, with less than a millimetre
  over, taking pi as 3.1416.
- With `--thread`, a saved plan's darkness is the one that the formula below gives. With `--spool`,
  the default darkness is only used for the count that `--hops` asks for.

**The picture**
- After every hop of a plan or a replay, each pixel's residual is exactly the picture's darkness
  less that of the chords so far. Each of the preview's grey levels is that of the thread on its
  pixel.
- A chord runs from one nail's pixel to the other's with no gap, within three quarters of a pixel of
  the true line, and is never paler than its thread.
- A grey level converts to the nearest darkness, and a darkness to the nearest grey level.

**The files**
- `plan` saves its plan to `--out` and its preview to `--preview`. They're for the picture that was
  decoded from the named file, or else for the dog.
- Only `plan` can replace a file, and it saves nothing until it has planned and then checked both
  outputs. A regular file there passes just when it's empty, or has a plan's whole first line or a
  preview's mark, as the case may be, unless the name is that of standard output or error. Every
  plan and preview that's saved passes the check of a later run.
- Once the plan's save has succeeded, `plan` can only fail with the error that's kept for that case.
- A saved plan replays on its picture to the same ring, knot and nails, and exactly the same
  residual. It still does with blank lines after its last nail, and is refused with any other there.
- `replay` only reports a match for the two files that it was given. The plan's digests have to be
  those of the picture and of what its nails leave, any ring or knot has to be in range, and any
  length has to be what the nails and the tail take.

No number overflows and no index is out of range in the program's own code. Decoding a picture,
planning and replaying never panic, whatever the files, and decoding and planning always end.

The proofs trust Stet's compiler and library, including that a parallel loop has a plain loop's
result. `stet prove` also assumes that the scoring function which a worker is given returns. The one
that the planner gives it is proved to.

## What's only tested
- **The geometry** is only tested: where the nails are, how far apart they really are, which pixels
  are in the ring, and a chord's exact rounding and darkness. Each has a second version in test/.
  That the tail goes clockwise when both ways are equal is only tested too.
- **The input** is only tested: reading a PGM's pixels and refusing a damaged one, reading the
  options, which of them have the count chosen, the default darkness, the number of workers, and
  that a sound command isn't refused.
- **What's printed** is only tested, apart from the length in the `It takes` line. That covers every
  reported error, the `That includes` and `With … m` lines, writing lengths in metres, the advice,
  the exit codes and the messages, including the words `the plan was saved`.
- **Some of the saving** is only tested: writing the preview's pixels and its mark into a PNG, that
  the two outputs are different files, outputs that are links or devices, the early refusal of a
  folder or a missing one, and what's said if the plan's own save fails after replacing the file.
- **That every computer plans the same nails** rests on the compiler. The full-size plan has a
  recorded digest, which is checked with 1, 2, 3 and 5 workers. It has been run on x86-64, with and
  without AVX-512, and the planner gives the same digest as Wasm and as JavaScript. It hasn't run on
  ARM.

`stet prove --thorough` runs the proofs. `stet test --thorough --scripts` runs the tests, which also
compare the program with slow models in Stet and in Python.

## The fine print
NOTES.md has the rules that aren't here, such as the exit codes and the largest picture.

### Options
With no picture, `plan` and `replay` use the sample dog. A repeated option takes its last value.

| Option | Range | Default |
|-|-|-|
| `-o` or `--out`, where to save the plan | | nails.txt |
| `--preview`, where to save the preview | | preview.png |
| `--nails` | 2 to 4,096 | 240 |
| `--hops`, for an exact count | 0 to 100,000 | 10,000 |
| `--max-hops`, in place of `--hops`, to have the count chosen | 0 to 100,000 | 10,000 with `--thread` or `--spool` |
| `--darkness`, how much one thread darkens a pixel | 1 to 10,000, which is black | what suits the picture and the hops |
| `--ring`, its diameter in millimetres | 10 to 10,000, in whole numbers | |
| `--thread`, its thickness in millimetres, in place of `--darkness` | 0.001 to 5 | |
| `--spool`, how many metres of thread you have | 0.001 to 1,000,000 | |
| `--knot`, the spare millimetres for a knot at nail 0 | 0 to 10,000, in whole numbers | |
| `--workers`, the most to use | 1 or more | one for each core |

`--thread`, `--spool` and `--knot` need `--ring`. The first two take digits, with up to three more
after a point. `--spool` also needs one of `--thread`, `--darkness` and `--hops`, since the default
darkness suits a count that may not fit.

### Pictures and darkness
- A picture may be P5 or P2. After its last pixel it may have blanks, and comments too if it's P2.
  Then the file must end, or go on with `P2` or `P5`, as a second picture would, which isn't read.
  Anything else is refused, even padding, since that's how a wrong size in the header shows, or LFs
  that were turned into CR LFs. Leftover pixels that happen to look like blanks, or like the start
  of a picture, aren't noticed.
- Far more nails than the picture's rim has pixels can give a poor plan. The rim has about three
  times as many pixels as the side.
- Darkness is the share of a pixel that the thread hides. `--thread` sets it to 10,000 × the
  thickness × the picture's side ÷ the diameter, to the nearest whole number, with halves up. It's
  refused outside 1 to 10,000, and above 2,500 the report suggests a smaller picture.

### Counts, lengths and knots
- `--max-hops N` chooses among the plans of 0 to N hops, so a hop that does harm is kept if later
  ones repay it. Its default darkness is that of `--hops N`. It takes a little longer, and searches
  all N hops however short the spool is.
- If a chosen count keeps all of the default 10,000 hops, the report suggests a higher `--max-hops`.
- The `With … m` line appears if the spool changed the count. `--hops` stays exact, and is refused
  if it doesn't fit the spool.
- A hop takes the straight distance between its nails, to the nearest millimetre, and 5 mm to go
  round the nail. A distance within 0.001 mm of a half may round either way. Without `--knot`, the
  length leaves nothing for tying on and off.
- With `--knot`, the thread ends in a tail, which goes round to nail 0 by the shorter way, or
  clockwise if both are equal. It takes 3.1416 × the diameter × the gaps that it passes ÷ the nails,
  rounded up to a millimetre, and then the spare. It adds no nail to the plan, and no darkness to
  the preview.
- Each count has to fit the spool with its own tail, and `With … m` includes one. A short spool may
  even get more hops than a long one, if they end nearer to nail 0. A spool that's shorter than the
  spare is refused.

### The plan's file
A plan begins `string-art plan 1`, and has six lines of header. With `--ring` it begins
`string-art plan 2`, and has two more: `ring` and `length`, both in millimetres. With `--knot` it
begins `string-art plan 3`, its `length` includes the tail, and a `knot` line gives the spare. The
header has SHA-256 digests of the picture's darkness and of the final residual, taken row by row
over 32-bit little-endian numbers.

After the last nail, `replay` only allows lines that are empty or have just spaces and tabs. So a
plan that's sent to /dev/stdout, which has the report after it, doesn't replay until that's removed.

### What it replaces
`plan` only replaces its own work, under any name or link. If either output would replace anything
else, it says so and saves neither.
- The plan may replace an empty file, or one whose whole first line is one of the three above. That
  line may end with LF, CR LF or the file's end.
- The preview may replace an empty file, or a PNG that has this program's mark. That's a text entry
  with the keyword `Software` and the text `string-art`, straight after the image header. A preview
  from an earlier version has no mark, so remove it, and run `plan` again.
- An edited output still counts if it begins the same, so a plan is replaced with any notes that
  you've added below its first line.
- If either output is a folder, or is in a folder that doesn't exist, `plan` says so before it
  searches, and saves neither. If the preview can't be saved for another reason, such as a full
  disk, the plan has already been replaced, and the message ends `but the plan was saved`.

### Time and memory
The sample takes about 0.1 s, and a 2,000-pixel picture 0.5 s. Four cores save a quarter of the time
at best, and on a busy machine `--workers 1` is quicker. A 1,000-pixel picture needs 7 MB, and 2 MB
more for each further worker, since up to 1,500 pixels each has its own copy of the residual.
slow/load.py times twelve typical plans.

### How the thread is drawn
- Each pixel is owed a darkness from 0 to 10,000. Its residual goes negative where there's too much
  thread. The reported error is the residual's root mean square in the ring.
- Nails are on the pixels nearest to the circle through the middles of the outermost pixels, to
  within a ten-thousandth of a pixel. A nail that's exactly between two takes the one nearer to the
  picture's middle, or if they're equally near, the right or the lower one.
- A chord is the line of pixels under one hop. It has one in each column, or each row if it's steep.
  Its slope is cut to 16 bits of fraction, and it's drawn from its left or top end, rounding to the
  nearest pixel. Each pixel loses the thread's darkness times the length of one step, so slanted
  threads aren't paler.
- A chord is scored in integers. To discourage repeats, its pixels count as one thread darker for
  each time that it's been wound.
