#!/bin/sh
# Tries `record` on real redirections, links and pipes.
set -eu

cp "$(dirname "$0")"/../examples/* .

# A trace never replaces the file that standard input comes from.
cp good.txt input
code=0
"$PROGRAM" record scores.asm -i - -o input < input || code=$?
cmp good.txt input
[ "$code" = 2 ]
