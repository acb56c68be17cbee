#!/bin/sh
# A longer run needs no more memory. Each command is run at two sizes, and the peak of its resident
# memory may not grow by more than a small part of what it reads or prints at the larger one.
set -eu
. "$(dirname "$0")/helpers.sh"

if ! /usr/bin/time -f %M -o peak true 2> /dev/null; then
  echo "it needs GNU time" > "$SKIP_FILE"
  exit 0
fi

# Each pass takes a byte of input and a word of memory, and prints a line. If the first byte is 1,
# each pass has an extra step.
cat > passes.asm <<'END'
fn main
  in r9
again:
  add r2, r2, 1
  band r3, r2, 1023
  load r4, r3
  store r3, r2
  out r2
  beq r9, 0, skip
  nop
skip:
  in r1
  bge r1, 0, again
  ret
END

# Prints the first byte $1, and then $2 times the byte $3.
input() {
  printf "\\00$1"
  head -c "$2" /dev/zero | tr '\0' "$3"
}

# Runs the tool, which has to exit with $1, and leaves its peak memory in the file peak, in KB.
measure() {
  expected=$1
  shift
  code=0
  /usr/bin/time -q -f %M -o peak "$PROGRAM" "$@" 2> errors || code=$?
  [ "$code" = "$expected" ] || { rm peak; echo "$* exited with $code" >&2; cat errors >&2; }
}

# Calls the function $3 with the size $4 and then with $5, on $1 cores. The peak may grow by $2 KB.
expect_steady() {
  export STET_CORES=$1
  $3 "$4" > /dev/null
  before=$(cat peak)
  $3 "$5" > /dev/null
  after=$(cat peak)
  echo "$3 on $1 cores: $before KB, and then $after KB"
  [ "$after" -le $((before + $2)) ] || { echo "that's more than $2 KB more"; exit 1; }
}

# These count passes. The long runs have 64 million steps, 8 MB of input, 60 MB of output and
# traces of 40 MB.
tiny=30000
short=250000
medium=1000000
long=8000000

record_from_pipe() { input 0 "$1" a | measure 0 record passes.asm -i - -o piped; }
record_from_file() {
  input 0 "$1" b > input
  measure 0 record passes.asm -i input -o "changed$1"
}
record_unread_input() { input 0 "$1" a | measure 0 record passes.asm -i - -o brief --max-steps 99; }

for command in record_from_pipe record_from_file record_unread_input; do
  expect_steady 1 2048 $command $short $long
done

for size in $tiny $short $medium $long; do
  input 0 $size a | "$PROGRAM" record passes.asm -i - -o good$size > /dev/null 2>&1
  input 1 $size a | "$PROGRAM" record passes.asm -i - -o parted$size > /dev/null 2>&1
done

diff_same() { measure 0 diff "good$1" "good$1"; }
diff_values() { cat "changed$1" | measure 1 diff "good$1" /dev/stdin; }
diff_partings() { measure 1 diff "good$1" "parted$1" --partings 5; }
diff_long_good() { measure 1 diff "good$1" brief; }
diff_long_bad() { measure 1 diff brief "good$1"; }
show_end() { measure 0 show "good$1" --from $((8 * $1)); }

for command in diff_same diff_values diff_partings diff_long_good diff_long_bad show_end; do
  expect_steady 1 2048 $command $short $long
  expect_steady 4 8192 $command $short $long
done

# These print over 100 MB at the larger size, to a reader that's slow to start.
read_late() { sleep 0.3; cat; }
report_partings() { measure 1 diff good$long parted$long --partings "$1" | read_late; }
report_values() { measure 1 diff good$long changed$long --values "$1" | read_late; }
report_all() { measure 1 diff "good$1" "parted$1" | read_late; }
show_rows() { measure 0 show good$long --to $((2 * $1)) | read_late; }

# Each of four cores may be four jobs ahead, and hold a megabyte of the report for each, with up to
# 320 KB that says where its stretches are.
for command in report_partings report_values report_all show_rows; do
  expect_steady 1 4096 $command $tiny $medium
  expect_steady 4 24576 $command $tiny $medium
done

# With --expand, the peak on four cores is a little higher, and varies more.
expand_all() { measure 1 diff "good$1" "parted$1" --expand | read_late; }
expect_steady 1 4096 expand_all $tiny $medium
expect_steady 4 $((24576 + 16 * 320)) expand_all $tiny $medium

# One stretch has nearly all of a run's steps, which take over 100 MB to list at the larger size.
expand_long() { measure 1 diff "good$1" brief --expand | read_late; }
expect_steady 1 2048 expand_long $tiny $short
expect_steady 4 8192 expand_long $tiny $short

# An old trace holds every value, so a run of two million steps is enough.
for size in $tiny $short; do
  "$PROGRAM" show good$size 2> /dev/null | python3 "$here/old_format.py" passes.asm > old$size
done

diff_old() { measure 1 diff "old$1" "parted$1"; }
show_old() { measure 0 show "old$1"; }
expand_old() { measure 1 diff brief "old$1" --expand; }

for command in diff_old show_old expand_old; do expect_steady 1 2048 $command $tiny $short; done

# In each pass, one chain grows, and another starts afresh and is left in one of 1,024 words. The
# last word of memory is used too, and the runs fork.
cat > chains.asm <<'END'
fn main
  in r9
  set r8, r9
again:
  band r3, r2, 1023
  store r3, r1
  store 1048575, r8
  load r8, 1048575
  beq r9, 0, skip
  add r4, r4, 1
skip:
  add r2, r2, 1
  in r1
  bge r1, 0, again
  out r8
  ret
END

for size in $tiny $long; do
  input 0 $size a | "$PROGRAM" record chains.asm -i - -o one$size > /dev/null 2>&1
  input 1 $size b | "$PROGRAM" record chains.asm -i - -o other$size > /dev/null 2>&1
done

why_chains() { measure 0 why "one$1" "other$1"; }
why_old() { measure 0 why "old$1" "parted$1" --step 8; }

expect_steady 1 2048 why_chains $tiny $long
expect_steady 1 2048 why_old $tiny $short
