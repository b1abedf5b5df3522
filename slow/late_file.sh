#!/bin/sh
# Checks that a file is kept if it takes an output's name while a plan is being worked out. Set
# PROGRAM to the built program's full path. Each plan takes seconds, or a minute in a test's build.
set -eu

folder=$(mktemp -d)
trap 'rm -r "$folder"' EXIT
cd "$folder"

for late in nails.txt preview.png; do
  (sleep 0.3; echo mine > $late) &
  code=0
  "$PROGRAM" plan --nails 4096 --workers 1 || code=$?
  wait
  echo mine | cmp - $late
  test $code = 1
  test "$(ls)" = $late
  rm $late
done
