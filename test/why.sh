#!/bin/sh
# Runs long chains, large programs and deep recursion through `why`, and tries it on real files.
set -eu
. "$(dirname "$0")/helpers.sh"

# Records the program $1 on the inputs $2 and $3, and leaves the report in the file out. None of
# these should take more than a few seconds.
explain() {
  record_both "$@"
  timeout 60 "$PROGRAM" why good.trace bad.trace > out
}

expect_chain() {
  expect_line "The chain has $1, and starts at byte 1 of the good input and byte 1 of the bad."
}

expect_refusal() {
  expect_exit 2 timeout 60 "$PROGRAM" why "$@" > out 2> errors
  [ ! -s out ] || { echo "why $* printed a report"; exit 1; }
}

# Half of 100 million pairs differ, and they're all in the chain.
cat > long.asm <<'END'
fn main
  in r1
again:
  add r1, r1, 3
  bxor r1, r1, 5
  add r2, r2, 1
  blt r2, 25000000, again
  out r1
  ret
END
explain long.asm a b
expect_line 'Link 50000002 at good step 100000002, bad step 100000002'
expect_chain '50,000,002 links (4 shown)'

# Each of 200 passes has two chains through 25,000 instructions. One of them starts afresh.
awk 'BEGIN {
  print "fn main\nin r1\nset r3, r1\nagain:\nset r4, r3"
  for (i = 0; i < 25000; i++) print "add r1, r1, 1\nadd r4, r4, 1"
  print "add r2, r2, 1\nblt r2, 200, again\nhalt r1"
}' > wide.asm
explain wide.asm a b
expect_chain '5,000,002 links (25,002 shown)'

# The chain goes a million calls deep, and back.
cat > down_and_back.asm <<'END'
fn main
  in r1
  call down
  halt r1
fn down
  add r2, r2, 1
  beq r2, 1000000, bottom
  call down
bottom:
  add r1, r1, 1
  ret
END
explain down_and_back.asm a b
expect_line 'Link 2 at good step 3000002, bad step 3000002'
expect_chain '1,000,002 links (3 shown)'

# The chain goes through every word of memory.
cat > words.asm <<'END'
fn main
  in r1
again:
  store r2, r1
  load r1, r2
  add r2, r2, 1
  blt r2, 1048576, again
  halt r1
END
explain words.asm a b
expect_chain '2,097,154 links (4 shown)'

# A file may be reached through a descriptor, but a pipe can't be read twice.
"$PROGRAM" why /dev/stdin /dev/fd/3 < good.trace 3< bad.trace | cmp out -
cat bad.trace | expect_refusal good.trace /dev/stdin
mkfifo no_writer
expect_refusal no_writer bad.trace

# Damage counts, however long after the step it comes.
"$PROGRAM" why good.trace bad.trace --step 1 > out
expect_chain '1 link'
head -c -1 bad.trace > cut.trace
expect_refusal good.trace cut.trace --step 1
expect_refusal cut.trace bad.trace --step 1
