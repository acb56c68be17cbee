#!/bin/sh
# Tests the built program, $PROGRAM, on real files and pipes. It runs in an empty folder.
set -eu

cp "$(dirname "$0")"/../examples/* .

"$PROGRAM" record scores.asm -i good.txt -o good.trace > out
echo 3 | diff - out

# The same input makes the same trace, wherever it comes from.
cat good.txt | "$PROGRAM" record scores.asm -i - -o again.trace > out
cmp good.trace again.trace
"$PROGRAM" diff good.trace again.trace > out

# A trace is read in one pass, so it can come through a pipe.
"$PROGRAM" record scores.asm -i bad.txt -o bad.trace
code=0
cat bad.trace | "$PROGRAM" diff good.trace /dev/stdin > out || code=$?
[ "$code" = 1 ]
diff report.txt out

# A report that couldn't be written doesn't pass for one that says that the runs differ.
code=0
"$PROGRAM" diff good.trace bad.trace > /dev/full || code=$?
[ "$code" = 101 ]
