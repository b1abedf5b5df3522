#!/bin/sh
# Tests the output and exit codes of the built program, $PROGRAM. It runs in an empty folder.
set -eu

# Runs a command, saves what it prints in the files out and err, and checks its exit code.
expect_exit() {
  expected_code=$1
  shift
  code=0
  "$@" > out 2> err || code=$?
  if [ "$code" != "$expected_code" ]; then
    echo "$*: expected exit code $expected_code, but got $code: $(cat err)"
    exit 1
  fi
}

expect_text() {
  grep -qF -- "$2" "$1" || { echo "expected '$2' in $1, but got: $(cat "$1")"; exit 1; }
}

expect_digest() {
  python3 -c 'import hashlib; print(hashlib.sha256(open("nails.txt", "rb").read()).hexdigest())' > digest
  expect_text digest "$1"
}

save_sample() {
  expect_exit 0 "$PROGRAM" sample dog.pgm
}

save_earlier_outputs() {
  expect_exit 0 "$PROGRAM" plan --hops 9
}

# Runs a check in an empty folder of its own, so that it can't lean on another's files.
check() {
  echo "$1"
  mkdir "$1"
  (cd "$1"; "$1")
}

# The full-size plan, on real threads. Its digest is recorded here, so a computer that plans other
# nails fails this test.
full_size_plan() {
  expect_exit 0 "$PROGRAM" plan
  expect_text out '10,000 hops among 240 nails'
  expect_digest c78d79a5de8c5bb124e6cf08f7ca8de49a293cf8c9970f67dc1d683361dc3ab8

  save_sample
  expect_text dog.pgm '500 500'

  # There are never more workers than cores, so this asks for seven of those.
  for workers in 1 2 3 7 1000; do
    expect_exit 0 env STET_CORES=7 \
      "$PROGRAM" plan dog.pgm --workers $workers -o again.txt --preview again.png
    cmp nails.txt again.txt
    cmp preview.png again.png
  done

  expect_exit 0 "$PROGRAM" replay nails.txt
  expect_text out 'matches'
}
check full_size_plan

# Workers share one residual for a picture this large.
large_picture() {
  python3 -c 'import random, sys
sys.stdout.buffer.write(b"P5 1601 1601 255 " + random.Random(1).randbytes(1601 * 1601))' > large.pgm
  expect_exit 0 "$PROGRAM" plan large.pgm --hops 1000 --workers 1
  expect_exit 0 env STET_CORES=3 "$PROGRAM" plan large.pgm --hops 1000 -o again.txt
  cmp nails.txt again.txt
}
check large_picture

# The most nails, the most hops of the darkest thread, and the extremes of darkness. The digests are
# those of a search that scored every chord at every hop.
extreme_options() {
  while read -r expected options; do
    expect_exit 0 "$PROGRAM" plan $options
    expect_digest "$expected"
    expect_exit 0 "$PROGRAM" replay nails.txt
  done << END
41fcf43cc262a0c9 --nails 4096 --hops 500
d6ea593d6ddb798b --nails 4 --hops 100000 --darkness 10000
c18434ed5d23910b --nails 97 --darkness 10000
f43364989862ba1e --darkness 1
END
}
check extreme_options

# The longest plan on the largest ring takes more than the largest spool.
longest_plan() {
  longest='--nails 2 --darkness 10000 --ring 10000'
  expect_exit 1 "$PROGRAM" plan $longest --hops 100000 --spool 1000000
  expect_text err '1,000,500.000 m'
  expect_exit 0 "$PROGRAM" plan $longest --hops 100000
  expect_exit 0 "$PROGRAM" replay nails.txt
  expect_text out 'It takes 1,000,500.000 m of thread on a 10000 mm ring.'

  # Even its first hop does harm, and the whole plan's takes more than 64 bits.
  expect_exit 0 "$PROGRAM" plan $longest --max-hops 100000 --spool 1000000
  expect_text out '0 hops among 2 nails at darkness 10000, with an error of 51.88%'
}
check longest_plan

# The sample with too small a size in its header, and with its LFs turned into CR LFs.
damaged_picture() {
  save_sample
  save_earlier_outputs
  for damage in 'b"500 500", b"499 500", 1' 'b"\n", b"\r\n"'; do
    python3 -c "open('damaged.pgm', 'wb').write(open('dog.pgm', 'rb').read().replace($damage))"
    for command in plan 'replay nails.txt'; do
      expect_exit 1 "$PROGRAM" $command damaged.pgm
      expect_text err 'damaged.pgm: it has more after its last pixel'
    done
  done
}
check damaged_picture

link_to_picture() {
  save_sample
  ln dog.pgm hard.pgm
  ln -s dog.pgm soft.pgm
  for link in hard.pgm soft.pgm; do
    expect_exit 1 "$PROGRAM" plan dog.pgm -o $link
    expect_text err "\"$link\": it isn't an earlier plan"
    expect_exit 1 "$PROGRAM" plan dog.pgm --preview $link
    expect_text err "\"$link\": it isn't an earlier preview"
  done
}
check link_to_picture

# A link to an earlier output leads the new one there, and stays a link.
link_to_earlier_output() {
  save_earlier_outputs
  cp preview.png earlier.png
  ln -s nails.txt to-plan
  ln -s preview.png to-preview
  expect_exit 0 "$PROGRAM" plan --hops 5 -o to-plan --preview to-preview
  expect_text nails.txt 'hops 5'
  if cmp -s preview.png earlier.png; then echo "preview.png wasn't replaced"; exit 1; fi
  test -L to-plan
  test -L to-preview
}
check link_to_earlier_output

# A link to a file that doesn't exist yet is still a name for it, whichever output has the link.
link_to_other_output() {
  ln -s both.txt to-both
  for outputs in '-o to-both --preview both.txt' '-o both.txt --preview to-both'; do
    rm -f both.txt
    expect_exit 1 "$PROGRAM" plan --hops 5 $outputs
    expect_text err 'need different files, but the plan was saved'
    expect_exit 0 "$PROGRAM" replay both.txt
  done
}
check link_to_other_output

# Looking at what's there doesn't get in the way of an output that's a device, a pipe or redirected.
output_to_stream() {
  "$PROGRAM" plan --hops 5 -o /dev/stdout --preview /dev/null | cat > piped
  expect_text piped 'hops 5'
  for stream in /dev/stdout /dev/fd/1 /dev/stderr /dev/fd/2; do
    echo earlier > appended
    "$PROGRAM" plan --hops 5 -o $stream --preview /dev/null >> appended 2>&1
    expect_text appended earlier
    expect_text appended 'hops 5'
  done
}
check output_to_stream

# These would replace the file that's redirected, or add to a picture.
harmful_redirection() {
  save_sample
  cp dog.pgm copy.pgm
  echo mine > mine
  for redirected in '/dev/fd/3 3>> mine' '/dev/stdin < mine' 'mine >> mine' '/dev/stdout >> dog.pgm'; do
    expect_exit 1 sh -c "\"\$PROGRAM\" plan --hops 5 -o $redirected"
    expect_text err "it isn't an earlier plan"
  done
  echo mine | cmp - mine
  cmp dog.pgm copy.pgm
}
check harmful_redirection

full_disk() {
  save_earlier_outputs
  expect_exit 1 "$PROGRAM" plan --hops 5 --preview /dev/full
  expect_text err '"/dev/full": the disk is full, but the plan was saved'
  expect_exit 1 "$PROGRAM" plan --hops 5 -o /dev/full
  echo 'string-art: "/dev/full": the disk is full' | cmp - err
}
check full_disk

# An output that's a folder, or in none, costs neither earlier output.
misplaced_output() {
  save_sample
  save_earlier_outputs
  mkdir art
  ln -s art to-art
  ln -s nowhere/new to-nowhere
  cat nails.txt preview.png > earlier
  for name in nowhere/new nowhere/ dog.pgm/new art art/ to-art to-nowhere /dev/nowhere/new; do
    for option in -o --preview; do
      expect_exit 1 "$PROGRAM" plan --hops 5 $option $name
      expect_text err "\"$name\": "
      test ! -s out
      cat nails.txt preview.png | cmp - earlier
    done
  done
}
check misplaced_output

output_in_another_folder() {
  mkdir art
  ln -s art/new.png to-new
  expect_exit 0 "$PROGRAM" plan --hops 5 -o art/./new.txt --preview to-new
  expect_exit 0 "$PROGRAM" replay art/new.txt
  test -s art/new.png
}
check output_in_another_folder

usage() {
  expect_exit 0 "$PROGRAM" --help
  expect_text out usage
}
check usage
