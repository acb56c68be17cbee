#!/bin/sh
# Tries `record` on real redirections, links and pipes.
set -eu

cp "$(dirname "$0")"/../examples/* .

# A trace never replaces a file that `record` reads, however either of them is reached. The file
# `precious` is both a program and an input.
cp scores.asm precious
ln precious hard_link
ln -s precious soft_link

by_name() { "$PROGRAM" record scores.asm -i precious -o "$1"; }
by_link() { "$PROGRAM" record scores.asm -i soft_link -o "$1"; }
by_device() { "$PROGRAM" record scores.asm -i /dev/stdin -o "$1" < precious; }
by_dash() { "$PROGRAM" record scores.asm -i - -o "$1" < precious; }
by_dash_read_write() { "$PROGRAM" record scores.asm -i - -o "$1" <> precious; }
by_dash_after_a_line() { { read -r _; "$PROGRAM" record scores.asm -i - -o "$1"; } < precious; }
as_program() { "$PROGRAM" record precious -o "$1"; }
as_program_by_device() { "$PROGRAM" record /dev/stdin -o "$1" < precious; }

for reads in by_name by_link by_device by_dash by_dash_read_write by_dash_after_a_line \
  as_program as_program_by_device; do
  for out in precious ./precious "$PWD/precious" hard_link soft_link; do
    code=0
    $reads "$out" > out 2> errors || code=$?
    [ "$code" = 2 ] && grep -q 'would overwrite' errors && cmp scores.asm "$out" ||
      { echo "$reads, with -o $out, exited with $code"; exit 1; }
  done

  # Any other file may be replaced.
  echo old > other
  $reads other > out 2> errors
  "$PROGRAM" show other > out 2> errors
done

"$PROGRAM" record scores.asm -i - -o /dev/null < /dev/null > out 2> errors

# --max-steps stops a run whose input never ends.
yes 12 | timeout 20 "$PROGRAM" record scores.asm -i - -o endless --max-steps 1000
