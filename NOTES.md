# Notes
The words here are README.md's. A *label* is a step's, and a *target* is a `NAME:` in a program.

## Rules that must always hold
1. Two steps are paired if and only if they are the same instruction, in the same calls and loop
   passes.
2. Every step of each run is paired once or listed as unique, and never both.
3. An extra loop pass never misaligns what follows the loop. Loops that are entered at one
   instruction count as one loop, but nested loops that are written as README.md advises never do.
4. The values that are reported as the first to differ are the first, and are those that the runs
   really had.
5. A trace that is damaged, cut short or from another program is refused. It never passes for a run
   that differs or one that matches.
6. A longer run needs no more memory, unless its calls go deeper. Nor does a longer stretch, with
   `--expand`. `why` may also need more as its chains reach more words and instructions, but only up
   to the words that are used times the program's size, however long the run or the chain.
7. The output is the same on any number of cores, and for a trace in either format.
8. Every link that `why` gives is a true pair, with the values that the runs really had, and each
   link after the first is caused by the one numbered before it.
9. With `--expand`, the steps under a heading are just the ones that it names, in order, each as
   `show` gives it. The rest of the report, and the exit code, are the same as without it.
10. Once a run has begun recording, its name gives that run's whole trace or is refused. It never
    gives an earlier run's, however `record` is stopped. This is about `record`s that don't overlap.
    Two that overlap on one name each save a whole trace as they finish, and the last to finish
    stays.

## Other rules that a user would notice
### Steps and labels
- Steps count from 1. An instruction that faults isn't a step. A target that's followed by another
  target runs as a `nop`, which is a step.
- A loop's pass starts at its head, which is where it's entered, and the loop is named by the target
  there. So a `while` loop's last, failing test is a pass of its own. If a loop can be entered in
  several places, its head is the one that's found first by following each branch's fall-through
  before its jump, and entering anywhere starts pass 1.
- A label names a branch only if every path to the step takes that arm of it, and the step is still
  in the branch's loop. Branches don't affect pairing, so the body of `if a or b` is paired even if
  one run got there by `a` and the other by `b`, and runs can rejoin inside a branch that they
  parted at.

### Traces
- The tool reads only the traces that it records. It writes only the new format, which the first
  version of the tool says isn't a trace.
- A trace holds its program's text. Two traces are of the same program only if that's identical,
  comments included.
- No checkpoint is trusted on its checksum alone, so `show` replays every step before the ones that
  it lists. It doesn't look past the chunk that has the step of `--to`.

### `record`
- It exits with 0 however the run ended. With no `-i`, the input is empty. With no `--max-steps`, an
  endless run goes on until it's interrupted or the disk is full.
- A run begins once its program has been assembled, and its input has given a byte or ended. A
  `record` that's stopped before then leaves the earlier trace. Another hard link to that keeps it
  in any case.
- It reads at least 16 KB ahead of the run, or up to the step limit, so input that's typed or slow
  holds the run up until it ends. Once the run is over it reads no more, so a command that's still
  piping input in is cut off, as it is by `head`.

### `diff`
- The values that are compared are a step's result, the address and word of a load or a store, the
  two sides of a branch, and the operand of `out` or `halt`.
- Runs with the same steps and values still differ if they ended in different ways. Two that
  `--max-steps` stopped at the same step are the same, if they were until then.
- It prints as it reads, and prints no summary if it then refuses a trace. The report leaves out a
  damaged chunk, or up to some 100,000 steps if the checksums were right. `--expand` may only notice
  at the end that a trace has changed.

### `why`
- It reads both traces to their ends before it prints anything, even with `--step`.
- Two runs that exit with one status end the same way, even at different lines. So `why` then takes
  its last link from an `out`, if there is one.
- A branch that jumps to the next instruction is never a fork. A branch that sends the runs
  different ways is one even if a run ends before its next step.
- Reaching the step limit isn't a fault, and a run that reaches it at an instruction hasn't carried
  that out.
- It refuses a forged trace whose chain leads back to no `in`, with 2, though `diff` accepts it.

### Output
- A command whose output can't be written stops early once 64 MB is lost.
