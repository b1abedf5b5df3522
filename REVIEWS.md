# Reviews

## 2027-01-06, at d2e6919
No bug was found.

### What was tried, on the built program
- About 3,900 random plans of small pictures, against a fresh Python model of the search, the chosen
  count, the spool and the knot. They had P2 and P5, 1 to 16 bits, oblong and flat pictures, many
  ties, and spools within 1 mm of a plan's length. Every report, plan, preview, replay and refusal
  matched. So did a case by hand in which a shorter spool gets more hops.
- The edges of `--knot` and `--spool`, and odd numbers for them. Version 3 plans that were edited,
  cut short, doubled or given CR LFs. Pictures that were cut short, doubled or piped in.
- Outputs that are links, folders, devices or each other. A file put at an output's name during a
  run, a picture replaced during one, and eight runs at once in one folder.
- `--workers` of 1, 3 and 1,000 on white, black, 1-pixel, 1,500-pixel and 1,501-pixel pictures, with
  the same files each time. 100,000 hops among 2 and 4,096 nails, in 8 s at most. slow/largest.sh.

### For the owner to decide
Each of these was seen, and follows from README.md or NOTES.md, but could hurt. The worst is first.
1. **Should anything that begins `string-art plan` be replaced?** `-o notes.txt` destroyed a file
   that read `string-art planning notes: buy nails`, and another that held the command
   `string-art plan dog.pgm --ring 600`. Planning a second picture also replaced the first one's
   nails.txt, with a note that had been added to it. There was no warning.
2. **Should a run that fails replace the earlier plan?** `plan --hops 5 --preview no/p.png`, where
   there's no such folder, exits with 1 and only mentions the preview. But nails.txt is the new
   plan.
3. **Should leftover pixels that look like blanks pass?** Dark greys 9 to 13 and 32 do. With the
   sample's last ten rows set to 32, and its header changed to `499 500`, the sheared dog is planned
   with an error of 16.75% and exit code 0. Likewise, a P2 file whose last `255` is cut to `2`
   passes, though that only changes one pixel.
4. **Should the report say when a chosen count stopped at the default limit?**
   `plan --ring 1500 --thread 0.03 --spool 100000` gives 10,000 hops and 28.90%, with no hint.
   `--max-hops 100000` gives 20,688 hops and 15.92%, which that spool has ample thread for.
5. **Should the report share standard output with a plan?** After
   `plan --hops 10 -o /dev/stdout > p.txt`, the report follows the last nail, so `replay p.txt`
   refuses it with `it should list one more nail than it has hops`. Piping into `replay /dev/stdin`
   does the same. And `-o /dev/stdout >> photo.jpg` adds to the photo, since only a PGM is spared.
6. **Should `--hops` always give the length needed when it doesn't fit?**
   `plan --hops 100 --ring 600 --knot 300 --spool 0.299` only says that the knot takes 0.300 m. The
   plan takes 20.766 m.

## 2027-01-06, at 59cc62f
No bug was found. This is the same code again, so the review looked where the one above didn't.

### What was tried
- 260 random plans of up to 2,093 pixels, 4,096 nails and 100,000 hops, against a fresh plain search
  in C. They had checks, stripes, ramps, noise and nails that share a pixel. Each ran with and
  without AVX-512, with STET_CORES from 1 to 16. The nails, the residual, the error, the count of
  idle hops and the PNG's pixels and checksums all matched, and every plan replayed.
- The planner built as JavaScript and as Wasm. Both give the sample's recorded digest. ARM is still
  untried, since this machine can't build for it.
- 3,000 odd PGMs against a fresh reader, with comments between the numbers, bare CRs, leading zeros,
  whites of 254 to 256, and numbers around 2^32 and 2^64. Each was read or refused alike.
- File names with line breaks, Latin-1, a leading dash or 255 bytes. A picture named as an output by
  way of `dog.pgm/.`, `nope/../dog.pgm` or /dev/shm. A named pipe, closed standard streams, a limit
  on file size, and a plan with a byte-order mark.
- 200 runs that were sent a signal at about the time that they saved. Each output was whole, old or
  new, and the next run removed the hidden file that was left.
- Speed. Beside eight busy loops on four cores, the sample takes 0.5 s, or 3.5 s under `nice`. A
  picture of 4,032 by 3,024 pixels takes under 1 s, or 15 s with 4,096 nails.
- Every distance on every ring, by a copy of the program's arithmetic in C, against the true sine.
  None is further off than 0.50002 mm. See the last question below.

### For the owner to decide
Each of these was seen on the built program. The worst is first.
1. **Should `--spool` need `--thread` or `--darkness`, or else pick a darkness to suit the spool?**
   `plan --ring 600 --spool 500` uses the darkness for 10,000 hops, though only 851 fit. It reports
   47.43%, and `With 5,309.668 m, the error would be 16.21%`. That reads as advice to buy 5 km, but
   only holds for a thread of 0.024 mm, and a 0.15 mm one is best at 812 m. With `--darkness 2000`
   the same spool gives 29.97%, and with `--max-hops 100000` it gets worse, at 51.41%.
2. **Should an option that's given twice be refused?** The last one wins without a word.
   `plan --hops 9 --ring 600 --spool 1 --spool 500` saves a plan of 4.756 m.
3. **Should `plan` warn of far more nails than the rim has pixels?** The thread then wanders among
   the nails beside nail 0, since those hops do least harm. Take a white 100-pixel picture whose
   rows 48 to 51 are black, with `--darkness 1250 --max-hops 10000`. 1,000 nails give 4.06%, 2,000
   give 14.65%, and 3,000 give an empty plan with 22.55%. There's no hint of why.
4. **Should `replay` allow a blank line after the last nail?** After `echo >> nails.txt`, it says
   `it should list one more nail than it has hops`, though the plan does.
5. **Should README.md say that a distance near a half may round either way?** The ticket in 66b4b04
   allows that within 0.001 mm, so it isn't a bug. But README.md and NOTES.md leave it out, and it
   shows if you check a length yourself. `plan --nails 200 --ring 1416` takes 12,355.797 m, where
   the nearest millimetres make 12,355.541 m, since 256 hops of 1,158.4999999 mm are rounded up.
