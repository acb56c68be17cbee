# Notes

## Open questions
- **Should two runs be paired inside a branch that they parted at?** The classic method waits for
  the branch's post-dominator. If a loop has an early return, that is the end of the function, so
  one extra pass would misalign all that follows the loop, which the spec forbids. So here the runs
  rejoin at the first instruction that both reach in the same calls and loop passes. The body of
  `if a or b` is paired even if one run got there by `a` and the other by `b`.
- **Where do traces come from?** The spec gives no machine and no format, so this program defines
  both, and records its own traces. It reads no other tool's.

## Rules that must always hold
1. Two steps are paired only if they are the same instruction, in the same calls and loop passes.
2. Every step of each run is paired once or listed as unique, and never both.
3. An extra loop pass never misaligns what follows the loop. More generally, two steps that rule 1
   allows to be paired are paired.
4. The values that are reported as the first to differ are the first, and are those that the runs
   really had.
5. A trace that is damaged, cut short or from another program is refused. It never passes for a run
   that differs or one that matches.
6. A longer run needs no more memory, unless its calls go deeper.
