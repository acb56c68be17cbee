#!/bin/sh
# Tries `record` on real redirections, links and pipes.
set -eu
. "$(dirname "$0")/helpers.sh"

cp "$examples"/* .

# A trace never replaces a file that `record` reads, however either of them is reached. The file
# `precious` is both a program and an input.
cp scores.asm precious
ln precious hard_link
ln -s precious soft_link

by_name() { "$PROGRAM" record scores.asm -i precious -o "$1"; }
by_link() { "$PROGRAM" record scores.asm -i soft_link -o "$1"; }
by_device() { "$PROGRAM" record scores.asm -i /dev/stdin -o "$1" < precious; }
by_dash() { "$PROGRAM" record scores.asm -i - -o "$1" < precious; }
by_dash_read_write() { "$PROGRAM" record scores.asm -i - -o "$1" <> precious; }
by_dash_after_a_line() { { read -r _; "$PROGRAM" record scores.asm -i - -o "$1"; } < precious; }
as_program() { "$PROGRAM" record precious -o "$1"; }
as_program_by_device() { "$PROGRAM" record /dev/stdin -o "$1" < precious; }

for reads in by_name by_link by_device by_dash by_dash_read_write by_dash_after_a_line \
  as_program as_program_by_device; do
  for out in precious ./precious "$PWD/precious" hard_link soft_link; do
    code=0
    $reads "$out" > out 2> errors || code=$?
    [ "$code" = 2 ] && grep -q 'would overwrite' errors && cmp scores.asm "$out" ||
      { echo "$reads, with -o $out, exited with $code"; exit 1; }
  done

  # Any other file may be replaced.
  echo old > other
  $reads other > out 2> errors
  "$PROGRAM" show other > out 2> errors
done

"$PROGRAM" record scores.asm -i - -o /dev/null < /dev/null > out 2> errors

# However a run ends, its trace is saved then, though the input goes on. It's the trace that an
# input with an end would give. Each of these programs reads 100,000 bytes first.
from_pipe() { cat /dev/zero | timeout 20 "$PROGRAM" record "$@" -i -; }
from_named_pipe() { cat /dev/zero | timeout 20 "$PROGRAM" record "$@" -i /dev/stdin; }
from_device() { timeout 20 "$PROGRAM" record "$@" -i /dev/zero; }

head -c 3000000 /dev/zero > zeros
for last in 'ret' 'halt 1' 'div r1, 1, 0' 'load r1, -1' 'call main' 'jmp again'; do
  printf 'fn main\nagain:\nin r1\nadd r2, r2, 1\nblt r2, 100000, again\n%s\nret\n' "$last" > p.asm
  case $last in jmp*) limit='--max-steps 500000' ;; *) limit= ;; esac
  "$PROGRAM" record p.asm -i zeros -o expected $limit 2> errors
  for endless in from_pipe from_named_pipe from_device; do
    rm -f found
    $endless p.asm -o found $limit 2> errors && cmp expected found ||
      { echo "$endless, a run that ends with '$last' exited with $?"; exit 1; }
  done
done

# Once a run has begun, the earlier trace is gone from its name, however `record` is stopped. A link
# stays a link, the file keeps its permissions, and a second name for the earlier trace keeps that.
printf 'fn main\nagain:\nout 1\njmp again\n' > endless.asm
record_endless() { exec env --default-signal "$PROGRAM" record endless.asm -o "$1"; }

by_closed_pipe() { record_endless "$1" | head -1 > out; }
by_size_limit() { (ulimit -f 8; record_endless "$1") > /dev/null || true; }
by_signal() {
  record_endless "$2" > printed &
  { read -r _; kill -s "$1" $!; wait $! || true; } < printed
}

mkfifo printed
ln -s trace link
"$PROGRAM" record scores.asm -i bad.txt -o expected 2> errors
for stop in by_closed_pipe by_size_limit 'by_signal INT' 'by_signal TERM' 'by_signal KILL'; do
  for name in trace link; do
    echo "stopping a record to $name $stop"
    rm -f trace kept
    $stop $name 2> errors
    [ ! -e trace ] || { echo "stopped $stop, record made $name"; exit 1; }

    "$PROGRAM" record scores.asm -i good.txt -o $name > out 2> errors
    chmod 640 trace
    ln trace kept
    $stop $name 2> errors
    for same in trace link; do
      expect_exit 2 "$PROGRAM" diff kept $same > out 2> errors
    done

    "$PROGRAM" record scores.asm -i bad.txt -o $name 2> errors
    cmp expected trace
    [ -L link ]
    [ "$(stat -c %a trace)" = 640 ]
    "$PROGRAM" show kept > out 2> errors
  done
done
