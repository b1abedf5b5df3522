#!/bin/sh
# Plans and replays the largest picture, and then the longest plan on the most nails. Set PROGRAM to
# the built program's full path. It takes about a minute, and 0.9 GB of memory.
set -eu

folder=$(mktemp -d)
trap 'rm -r "$folder"' EXIT
cd "$folder"

{ printf 'P5 16384 16384 255\n'; head -c $((16384 * 16384)) /dev/urandom; } > large.pgm
"$PROGRAM" plan large.pgm --nails 4096 --hops 100
"$PROGRAM" replay nails.txt large.pgm
"$PROGRAM" plan large.pgm --nails 4096 --max-hops 100 --ring 10000 --thread 0.1 --spool 500 --knot 10000
"$PROGRAM" replay nails.txt large.pgm

"$PROGRAM" plan --nails 4096 --hops 100000
"$PROGRAM" replay nails.txt
"$PROGRAM" plan --nails 4096 --max-hops 100000 --darkness 50 --ring 10000 --spool 500000 --knot 10000
"$PROGRAM" replay nails.txt
