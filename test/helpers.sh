# What the scripts share. Each sources this file, and runs in an empty folder with the built tool's
# path in $PROGRAM.
here=$(dirname "$0")
examples=$here/../examples

# Records the program $1 as good.trace and bad.trace. $2 and $3 are the inputs, as printf formats.
record_both() {
  printf "$2" | "$PROGRAM" record "$1" -i - -o good.trace > /dev/null
  printf "$3" | "$PROGRAM" record "$1" -i - -o bad.trace > /dev/null
}

# Runs the command that follows $1, which has to exit with $1. A complaint goes to the script's own
# standard error, wherever the command's is sent.
exec 9>&2
expect_exit() {
  wanted_code=$1
  shift
  code=0
  "$@" || code=$?
  [ "$code" = "$wanted_code" ] || { echo "$* exited with $code, not $wanted_code" >&9; exit 1; }
}

# The file out has to have the line $1.
expect_line() {
  grep -qxF -- "$1" out || { echo "expected '$1', but the output ends:"; tail out; exit 1; }
}

# Prints $1 numbers, 20 to a line, as input for examples/lines.asm.
lines_of_numbers() {
  awk -v count="$1" 'BEGIN {
    for (i = 1; i <= count; i++) {
      printf "%d%s", 10000 + i * i % 89989 * i % 89989, i % 20 ? " " : "\n"
    }
  }'
}
