# Notes

## Rules that must always hold
1. Each hop is the one that a plain search on one thread would pick: the chord with the best score,
   and of equal ones the lowest nail. So I get the same nails on any computer, with any number of
   workers.
2. I can wind the plan with one unbroken thread: each hop starts where the last one ended, and goes
   to another nail that is on my ring.
3. A sound picture gets the same nails from every version, and every saved plan of it, old or new,
   replays to exactly the residual that planning ended with.
4. No number overflows, however dark the thread or long the plan.
5. A damaged picture or plan is refused with a reason.
6. No command replaces a file of mine, unless it's empty or is an earlier output of the same kind.
   Those `plan` does replace, so I can run the same command again.
7. When `plan` exits with 1, my earlier plan is untouched, or the message says that the plan was
   saved.
8. A plan never takes more thread than my spool has. With `--knot`, that length, which is the one
   that I'm told, is exactly the hops, the way home and the spare.
9. A chosen count has the least error of all that fit, and is the shortest that does. It has the
   nails and the preview that `--hops` gives for that count and darkness.

## Other rules that a user would notice
### Planning
- A picture's shorter side may have at most 16,384 pixels. That and the limit on hops keep the
  arithmetic within 32 bits. The limit on nails bounds the table of used chords.
- There are never more workers than cores, and a small picture with few nails gets fewer, or just
  one.
- Any chord may be chosen, even one to the next nail or straight back to the last. When every chord
  would do harm, the one that does least is taken.
- Overlapping threads add their darkness, in the search and in the preview. Real ones partly hide
  each other, so the darkest parts will come out somewhat lighter than the preview shows.
- A plan may take the spool's last millimetre.
- A knot's spare that's more than the spool has is refused before the search. Otherwise `--hops` is
  only refused for its spool after the search, since the length depends on the nails.

### Advice and exit codes
- If no chord scores above zero at more than a tenth of the hops, `plan` says so, unless it chose
  the count. With `--thread` it suggests `--max-hops`. Otherwise it suggests a lower darkness if
  there is one, or fewer hops of the same thread.
- The side that `plan` suggests for a smaller picture is the diameter ÷ the thickness ÷ 10, rounded
  up.
- The exit code is 1 if a file, a thread's darkness or a spool is refused, or a file can't be read
  or saved. It's 2 for a wrong command line. If only the report can't be printed, it's 101, or 141
  for a closed pipe, and the files are saved.

### Saving
- `plan` refuses an output's file if it can't read it. `sample` only saves to a name that's free.
- `plan` looks at its outputs' files and folders before it plans, and again before it saves. It
  takes no lock, so a file that another program puts there just as they're being saved can still be
  replaced.
- An output that's a link into a folder that doesn't exist is refused before the search, though the
  reason given is `access is denied`.
- An output may be a device. One named /dev/stdout, /dev/stderr, /dev/fd/1 or /dev/fd/2 is printed,
  so it goes wherever the shell has redirected that stream, unless that's a PGM picture.
  So `-o /dev/stdout >> log` adds the plan to the log, and `1<> file` writes over the file.
- `plan` refuses to save its outputs over each other. If one is a link to the other, which doesn't
  exist yet, the plan is saved and then the preview is refused.
- Each output is saved whole or not at all, and the plan comes first. So if the preview can't be
  saved, or `plan` is killed between the two, the new plan may be beside an earlier preview.
- A failing disk can report an error for a plan that's already in place. The message then ends
  `but the plan was saved`, though a power cut might undo that, and no preview is saved. If the disk
  won't say what's there either, it ends `and perhaps the plan was saved`.
