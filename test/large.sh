#!/bin/sh
# Runs long traces, deep recursion and large programs through each command.
set -eu
. "$(dirname "$0")/helpers.sh"

# Records the program $1 on the inputs $2 and $3, and leaves the report in the file out. None of
# these comparisons should take more than a few seconds.
compare() {
  record_both "$@"
  expect_exit 1 timeout 30 "$PROGRAM" diff good.trace bad.trace > out
}

# A million rows of 5 steps and 10 passes of 5. In the bad run, row 500,000 has 11 passes.
cat > long.asm <<'END'
fn main
  in r9
rows:
  add r1, r1, 1
  set r2, 10
  bne r1, 500000, columns
  add r2, r2, r9
columns:
  call mix
  sub r2, r2, 1
  bgt r2, 0, columns
  out r0
  blt r1, 1000000, rows
  ret
fn mix
  mul r3, r1, 2654435761
  ret
END
compare long.asm '\000' '\001'
expect_line 'Only in the bad run: steps 27500001 to 27500005 (5 steps)'
expect_line 'They rejoin at good step 27500001, bad step 27500006'
expect_line 'The good run exited with 0 after 55,000,003 steps: 55,000,003 paired, 0 unique.'
expect_line 'The bad run exited with 0 after 55,000,008 steps: 55,000,003 paired, 5 unique.'
"$PROGRAM" show bad.trace --from 27500002 --to 27500002 | cut -f 2 > out
expect_line 'main > rows pass 500000 > columns pass 11 > mix from line 9'

# The runs part 100,000 times, a million calls deep.
compare "$here/data/deep.asm" '\000' '\001'
expect_line 'The bad run exited with 0 after 4,400,002 steps: 4,300,002 paired, 100,000 unique.'
[ "$(grep -c '^Only in the bad run' out)" = 100000 ]

# 2,000 nested loops around 50,000 branches. The bad run goes round the innermost loop twice.
awk 'BEGIN {
  print "fn main"
  for (i = 0; i < 2000; i++) print "loop" i ":\nnop"
  for (i = 0; i < 50000; i++) print "beq r0, 1, end" i "\nnop\nend" i ":"
  for (i = 1999; i >= 0; i--) print "in r1\nbgt r1, 0, loop" i
  print "ret"
}' > wide.asm
compare wide.asm '' '\001'
expect_line 'The bad run exited with 0 after 206,004 steps: 106,001 paired, 100,003 unique.'

# An extra line of input parts the runs some 90,000 times. The report is the same on any number of
# cores, and through a pipe.
lines_of_numbers 100000 > good.txt
sed 10p good.txt > bad.txt
for run in good bad; do
  "$PROGRAM" record "$examples/lines.asm" -i $run.txt -o $run.trace > /dev/null
done
STET_CORES=1 "$PROGRAM" diff good.trace bad.trace | cksum > out
cat bad.trace | "$PROGRAM" diff good.trace /dev/stdin | cksum | diff - out
expect_line '798943263 56637939'  # This is what the first version of the tool printed.

# The bad run overflows the stack just after a checkpoint, and the good one goes on for a long time.
cat > overflow.asm <<'END'
fn main
  in r9
  beq r9, 0, work
  call down
work:
  add r1, r1, 1
  blt r1, 300000000, work
  ret
fn down
  nop
  nop
  nop
  call down
  ret
END
compare overflow.asm '\000' '\001'
expect_line 'The good run exited with 0 after 600,000,003 steps: 2 paired, 600,000,001 unique.'

# No shape makes a program slow to open. This one has 100,000 copies of the code $1 before a loop,
# of $2 inside it and of $3 after it, with the copy's number for each #, and a new line for each |.
copies() { seq 100000 | sed "s/.*/$(printf %s "$1" | tr '#' '&')/"; }
try_shape() {
  printf 'trying %s\n' "$*"
  {
    echo 'fn main'
    copies "$1"
    echo 'again:'
    copies "$2"
    printf 'in r1\nbgt r1, 0, again\ndone:\nret\n'
    copies "$3"
  } | tr '|' '\n' > shape.asm
  compare shape.asm '' '\001'
  grep -q '^They part 1 time,' out
}

try_shape '' 'beq r0, 1, out#' 'out#:|halt 1'                       # Many ways out.
try_shape '' 'beq r0, 1, done' ''                                   # They lead to one place.
try_shape '' 'beq r0, 1, aside#' 'aside#:|jmp again'                # Many ways back.
try_shape 'beq r0, 1, in#' 'in#:|beq r0, 1, done' ''                # Many ways in.
try_shape '' 'in#:|beq r0, 1, out#' 'out#:|beq r0, 1, in#|halt 1'   # Many inner loops, and exits.
try_shape '' 'call f#' 'fn f#|f:|beq r0, 1, f|ret'                  # Many functions.
