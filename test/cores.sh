#!/bin/sh
# The report is the same on any number of real cores, and for a trace in either format. Each
# comparison takes many jobs, and the limits run out at its start, in its middle and at its end.
set -eu
. "$(dirname "$0")/helpers.sh"

source=$examples/lines.asm

# 400 lines of 20 numbers, which take about 800,000 steps.
lines_of_numbers 8000 > good.txt
sed 10p good.txt > extra.txt  # From there on, the runs part in every line.
# Many jobs have no difference.
awk 'NR % 130 < 3 && NR > 3 { $2 = 99999; $7 = 123; $15 = 12345 } 1' good.txt > sparse.txt
sed '150,$d' extra.txt > short.txt  # The good run goes on alone for several jobs.

for run in good extra sparse short; do
  "$PROGRAM" record "$source" -i $run.txt -o $run.trace > /dev/null 2>&1
  "$PROGRAM" show $run.trace 2> /dev/null | python3 "$here/old_format.py" "$source" > $run.old
done

# Leaves the report on $2 cores in the file $1. The other arguments are diff's.
report() {
  file=$1
  cores=$2
  shift 2
  expect_exit 1 env STET_CORES=$cores "$PROGRAM" diff "$@" > "$file"
}

# Compares the runs $1 and $2, with the options that follow. Old traces say what's right.
expect_one_report() {
  good=$1
  bad=$2
  shift 2
  report expected 1 "$good.old" "$bad.old" "$@"
  for count in 1 2 3 8; do
    report found $count "$good.trace" "$bad.trace" "$@"
    cmp expected found || { echo "in diff $good $bad $*, on $count cores"; exit 1; }
  done
}

for runs in "good extra" "good sparse" "good short" "short good"; do
  expect_one_report $runs
  report found 1 "${runs% *}.old" "${runs#* }.trace"
  cmp expected found

  # The last line is "They part P times, and values differ in V pairs (3 shown)."
  set -- $(tail -n 1 expected | tr -d ,)
  partings=$3
  values=$9
  [ "$partings" -gt 100 ]
  [ "$values" -gt 100 ]

  expect_one_report $runs --values 0 --partings 0
  expect_one_report $runs --values 1 --partings $((partings / 2)) --depth 2
  expect_one_report $runs --values $((values / 2)) --partings 1
  expect_one_report $runs --values $((values / 3)) --partings $((partings * 2 / 3))
  expect_one_report $runs --values $((values * 2 / 3))
  expect_one_report $runs --values $((values - 1)) --partings $((partings - 1))
  expect_one_report $runs --values $((values + 1)) --partings $partings
  expect_one_report $runs --expand
  expect_one_report $runs --expand --values $((values / 2)) --partings $((partings / 2)) --depth 2
done

"$PROGRAM" show extra.old --from 300000 --to 600000 > expected
for count in 1 2 3 8; do
  STET_CORES=$count "$PROGRAM" show extra.trace --from 300000 --to 600000 | cmp expected -
done
