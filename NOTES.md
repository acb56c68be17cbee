# Notes

## Open questions
- **Are two loops that are entered at one instruction one loop, or two?** For now they're one, which
  can break rule 3. Take `jmp letters / words: / out 0 / letters: / in r1 / bgt r1, 32, letters /
  bge r1, 0, words / ret`. An extra letter in the first word misaligns every later word. But the
  same control flow is also one loop with a `continue`, and counting that as two would misalign it
  instead. README.md says how a second label settles it. The tool could guess from the order of the
  lines, but saved traces hold labels, so those of such programs would then be refused.
- **Are the lines just before a `break` in their loop?** For now they aren't, since control flow
  can't tell them from the lines after it. So they're paired even if the two runs broke out in
  different passes, and their label doesn't say which pass that was.
- **Should Ctrl-C save the trace so far?** For now it saves nothing, and nor does a closed output
  pipe. Either leaves a hidden `.NAME.*.saving~` file, until the next `record` to that name.
- **Should two runs be paired inside a branch that they parted at?** The classic method waits for
  the branch's post-dominator. If a loop has an early return, that is the end of the function, so
  one extra pass would misalign all that follows the loop, which the spec forbids. So here the runs
  rejoin at the first instruction that both reach in the same calls and loop passes. The body of
  `if a or b` is paired even if one run got there by `a` and the other by `b`.
- **Where do traces come from?** The spec gives no machine and no format, so this program defines
  both, and records its own traces. It reads no other tool's.
- **May a checkpoint be trusted on its checksum alone?** For now it isn't. `show` replays every step
  before the ones that it lists, and `diff` replays even the chunks that both traces share. That's
  nearly all of their time on similar runs. Without it, a trace with right checksums and impossible
  steps could pass.
- **Does a forged trace have to be refused?** For now, one with right checksums can load a word that
  was never stored, or say that it divided by zero at a `nop`. Checking loads would take a replay of
  the whole memory, on one core.

## Rules that must always hold
1. Two steps are paired only if they are the same instruction, in the same calls and loop passes.
2. Every step of each run is paired once or listed as unique, and never both.
3. An extra loop pass never misaligns what follows the loop. More generally, two steps that rule 1
   allows to be paired are paired.
4. The values that are reported as the first to differ are the first, and are those that the runs
   really had.
5. A trace that is damaged, cut short or from another program is refused. It never passes for a run
   that differs or one that matches.
6. A longer run needs no more memory, unless its calls go deeper.
7. The output is the same on any number of cores, and for a trace in either format.

## Other rules that a user would notice
- A loop's pass starts at its head, which is where it's entered, and the loop is named by the label
  there. So a `while` loop's last, failing test is a pass of its own.
- Jumps back to one label are one loop, as with `continue`. A label that's followed by a label runs
  as a `nop`, which is a step.
- Code that can't get back to a loop's head is outside the loop.
- If a loop can be entered in several places, its head is the one that's found first by following
  each branch's fall-through before its target. Entering anywhere starts pass 1.
- A label names a branch only if every path to the step takes that arm of it, and the step is still
  in the branch's loop.
- The values that are compared are a step's result, the address and word of a load or a store, the
  two sides of a branch, and the operand of `out` or `halt`.
- Steps count from 1. An instruction that faults isn't a step.
- Runs with the same steps and values still differ if they ended in different ways. Two that
  `--max-steps` stopped at the same step are the same, if they were until then.
- A trace holds its program's text. Two traces are of the same program only if that's identical,
  comments included.
- `record` exits with 0 however the run ended. With no `-i`, the input is empty. With no
  `--max-steps`, an endless run goes on until it's interrupted or the disk is full.
- `record` refuses to save the trace over the program or the input.
- `record` reads at least 16 KB ahead of the run, or up to the step limit, so input that's typed or
  slow holds the run up until it ends. Once the run is over it reads no more, so a command that's
  still piping input in is cut off, as it is by `head`.
- `record` writes only the new format, which the first version of the tool says isn't a trace.
- `diff` prints as it reads. If it meets damage, it stops with 2 and prints no summary. The report
  then leaves out the damaged chunk, or up to some 100,000 steps if the checksums were right.
- `show --to` doesn't look past the chunk that has that step.
- If the output can't be written, as on a full disk, the tool exits with 101. It stops early once
  64 MB is lost.
