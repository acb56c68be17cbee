#!/bin/sh
# Tries `diff --expand` on long stretches, deep recursion and real files.
set -eu
. "$(dirname "$0")/helpers.sh"

# Leaves the report in the file out. None of these should take more than a few seconds.
expand() { expect_exit 1 timeout 60 "$PROGRAM" diff "$@" --expand > out; }

# The report's steps have to be just those that `show` gives with these arguments.
expect_steps() {
  "$PROGRAM" show "$@" > shown
  sed -n 's/^  \([0-9]\)/\1/p' out | cmp shown -
}

# After 100 million paired steps, the bad run has a million of its own, in many chunks and jobs.
cat > long.asm <<'END'
fn main
  in r9
together:
  add r1, r1, 1
  blt r1, 50000000, together
  beq r9, 0, done
alone:
  add r2, r2, 1
  blt r2, 500000, alone
done:
  ret
END
record_both long.asm '\000' '\001'
expand good.trace bad.trace
grep -qxF 'Only in the bad run: steps 100000003 to 101000002 (1,000,000 steps)' out
expect_steps bad.trace --from 100000003 --to 101000002

# A file may be reached through a descriptor, but a pipe can't be read twice.
mv out expected
expand /dev/stdin /dev/fd/3 < good.trace 3< bad.trace
cmp expected out
cat bad.trace | expect_exit 2 "$PROGRAM" diff good.trace /dev/stdin --expand > out 2> errors
[ ! -s out ]
grep -qF 'has to be a regular file, since `diff --expand` reads it twice' errors

# A trace is written to while the report waits for its reader. There's then no summary.
for run in good bad; do
  touch -t 200001010000 $run.trace
  {
    code=0
    "$PROGRAM" diff good.trace bad.trace --expand 2> errors || code=$?
    echo $code > code
  } | {
    read -r _
    printf T | dd of=$run.trace conv=notrunc 2> /dev/null
    tail -n 3 > out
  }
  [ "$(cat code)" = 2 ]
  grep -q "$run.trace.*changed" errors
  if grep ' paired, ' out; then exit 1; fi
done

# The runs part 100,000 times, a million calls deep. No stretch may cost as much as a checkpoint.
record_both "$here/data/deep.asm" '\000' '\001'
expand good.trace bad.trace --depth 3
"$PROGRAM" show bad.trace --from 3000000 --to 3400001 --depth 3 | grep 'line 12: nop' > shown
[ "$(wc -l < shown)" = 100000 ]
sed -n 's/^  \([0-9]\)/\1/p' out | cmp shown -
