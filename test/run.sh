#!/bin/sh
# Tests the built program, $PROGRAM, on real files and pipes. It runs in an empty folder.
set -eu
. "$(dirname "$0")/helpers.sh"

cp "$examples"/* .

"$PROGRAM" record scores.asm -i good.txt -o good.trace > out
echo 3 | diff - out

# The same input makes the same trace, wherever it comes from.
cat good.txt | "$PROGRAM" record scores.asm -i - -o again.trace > out
cmp good.trace again.trace
"$PROGRAM" diff good.trace again.trace > out

# A trace is read in one pass, so it can come through a pipe.
"$PROGRAM" record scores.asm -i bad.txt -o bad.trace
cat bad.trace | expect_exit 1 "$PROGRAM" diff good.trace /dev/stdin > out
diff report.txt out

# Whatever a command found, it exits with 101 if its output is lost. That goes for a little output
# or a lot, and a reader that's only slow loses nothing.
seq 3000 > long.txt
sed 1d long.txt > later.txt
"$PROGRAM" record lines.asm -i long.txt -o long.trace > out
"$PROGRAM" record lines.asm -i later.txt -o later.trace > out
for command in "record scores.asm -i good.txt -o again.trace" "show good.trace" "show long.trace" \
  "diff good.trace good.trace" "diff good.trace bad.trace" "diff long.trace later.trace" \
  "diff good.trace bad.trace --expand" "diff long.trace later.trace --expand" \
  "why good.trace good.trace" "why good.trace bad.trace"; do
  expect_exit 101 "$PROGRAM" $command > /dev/full 2> errors

  code=0
  "$PROGRAM" $command > out 2> errors || code=$?
  echo "$code" >> out
  { code=0; "$PROGRAM" $command 2> errors || code=$?; echo "$code"; } | { sleep 0.3; cmp out -; }
done
