#!/bin/sh
# Plans and replays the largest picture, and then the longest plan on the most nails. Set PROGRAM to
# the built program's full path. It takes about a minute, and 0.9 GB of memory.
set -eu

folder=$(mktemp -d)
trap 'rm -r "$folder"' EXIT
cd "$folder"

{ printf 'P5 16384 16384 255\n'; head -c $((16384 * 16384)) /dev/urandom; } > large.pgm
"$PROGRAM" plan large.pgm --nails 4096 --hops 100
"$PROGRAM" replay nails.txt large.pgm
"$PROGRAM" plan large.pgm --nails 4096 --max-hops 100 --ring 10000 --thread 0.1 --spool 500 --knot 10000
"$PROGRAM" replay nails.txt large.pgm

"$PROGRAM" plan --nails 4096 --hops 100000
"$PROGRAM" replay nails.txt
"$PROGRAM" plan --nails 4096 --max-hops 100000 --darkness 50 --ring 10000 --spool 500000 --knot 10000
"$PROGRAM" replay nails.txt

# Only a large picture takes 10,000 hops of a coarse thread, and so gets both pieces of advice.
{ printf 'P5 5000 5000 255\n'; head -c $((5000 * 5000)) /dev/zero; } > black.pgm
"$PROGRAM" plan black.pgm --ring 1000 --thread 0.051 | tail -n 2 > advice
cmp advice - << END
Shrink the picture to about 1961 pixels for this thread.
The search stopped at 10,000 hops. Try a higher --max-hops.
END
