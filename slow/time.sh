#!/bin/sh
# Times a build, $1, on runs of examples/lines.asm that take about 100 million steps. It prints the
# best of five tries, and the peak memory. It needs GNU time, and 1.3 GB in the temporary folder.
set -eu

program=$(realpath "${1:-$PROGRAM}")
source=$(realpath "$(dirname "$0")/../examples/lines.asm")
folder=$(mktemp -d)
trap 'rm -r "$folder"' EXIT
cd "$folder"

# 50,000 lines of 20 numbers. One input has a number changed halfway, and one has an extra line.
awk 'BEGIN {
  seed = 1
  for (i = 1; i <= 1000000; i++) {
    seed = seed * 48271 % 2147483647
    printf "%d%s", 10000 + seed % 90000, i % 20 ? " " : "\n"
  }
}' > good.txt
sed '25000s/^[0-9]*/12345/' good.txt > changed.txt
sed 10p good.txt > extra.txt

measure() {
  name=$1
  shift
  for _ in 1 2 3 4 5; do
    rm -f out
    start=$(date +%s%N)
    code=0
    /usr/bin/time -q -f %M -o memory "$program" "$@" > out 2> errors || code=$?
    [ "$code" -le 1 ] || { cat errors >&2; exit 1; }
    echo "$((($(date +%s%N) - start) / 1000000)) $(cat memory)"
  done > tries
  sort -n tries | awk -v name="$name" 'NR == 1 { printf "%-14s %5d ms %6d KB\n", name, $1, $2 }'
}

measure record record "$source" -i good.txt -o good.trace
for input in changed extra; do
  "$program" record "$source" -i $input.txt -o $input.trace > out 2>&1
  measure "diff $input" diff good.trace $input.trace
done

measure "diff --expand" diff good.trace extra.trace --expand
measure show show good.trace --from 104000001 --to 104000050
measure why why good.trace extra.trace
