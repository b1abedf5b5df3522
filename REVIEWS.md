# Reviews

## 2027-01-06, at d2e6919
No bug was found.

### What was tried, on the built program
- About 3,900 random plans of small pictures, against a fresh Python model of the search, the chosen
  count, the spool and the knot. They had P2 and P5, 1 to 16 bits, oblong and flat pictures, many
  ties, and spools within 1 mm of a plan's length. Every report, plan, preview, replay and refusal
  matched. So did a case by hand in which a shorter spool gets more hops.
- The edges of `--knot` and `--spool`, and odd numbers for them. Version 3 plans that were edited,
  cut short, doubled or given CR LFs. Pictures that were cut short, doubled or piped in.
- Outputs that are links, folders, devices or each other. A file put at an output's name during a
  run, a picture replaced during one, and eight runs at once in one folder.
- `--workers` of 1, 3 and 1,000 on white, black, 1-pixel, 1,500-pixel and 1,501-pixel pictures, with
  the same files each time. 100,000 hops among 2 and 4,096 nails, in 8 s at most. slow/largest.sh.

### For the owner to decide
Each of these was seen, and follows from README.md or NOTES.md, but could hurt. The worst is first.
1. **Should anything that begins `string-art plan` be replaced?** `-o notes.txt` destroyed a file
   that read `string-art planning notes: buy nails`, and another that held the command
   `string-art plan dog.pgm --ring 600`. Planning a second picture also replaced the first one's
   nails.txt, with a note that had been added to it. There was no warning.
2. **Should a run that fails replace the earlier plan?** `plan --hops 5 --preview no/p.png`, where
   there's no such folder, exits with 1 and only mentions the preview. But nails.txt is the new
   plan.
3. **Should leftover pixels that look like blanks pass?** Dark greys 9 to 13 and 32 do. With the
   sample's last ten rows set to 32, and its header changed to `499 500`, the sheared dog is planned
   with an error of 16.75% and exit code 0. Likewise, a P2 file whose last `255` is cut to `2`
   passes, though that only changes one pixel.
4. **Should the report say when a chosen count stopped at the default limit?**
   `plan --ring 1500 --thread 0.03 --spool 100000` gives 10,000 hops and 28.90%, with no hint.
   `--max-hops 100000` gives 20,688 hops and 15.92%, which that spool has ample thread for.
5. **Should the report share standard output with a plan?** After
   `plan --hops 10 -o /dev/stdout > p.txt`, the report follows the last nail, so `replay p.txt`
   refuses it with `it should list one more nail than it has hops`. Piping into `replay /dev/stdin`
   does the same. And `-o /dev/stdout >> photo.jpg` adds to the photo, since only a PGM is spared.
6. **Should `--hops` always give the length needed when it doesn't fit?**
   `plan --hops 100 --ring 600 --knot 300 --spool 0.299` only says that the knot takes 0.300 m. The
   plan takes 20.766 m.
