# tracealign

One input works and a nearly identical one fails, but their runs take millions of instructions.
`tracealign` lines up the good run with the bad one, and shows where they part, where they rejoin,
and the first values that differ. It can also lead from the input to what went wrong. It works on
programs for [a small invented machine](#the-machine).

## A first comparison
[examples/scores.asm](examples/scores.asm) counts exam scores, and has a bug. It works on
`72 10 95`, and fails on `72 100 95`. These commands build the tool, save a *trace* of each run, and
compare the two:

    stet build -o tracealign
    ./tracealign record examples/scores.asm -i examples/good.txt -o good.trace
    ./tracealign record examples/scores.asm -i examples/bad.txt -o bad.trace
    ./tracealign diff good.trace bad.trace

Here is part of [the report](examples/report.txt):

    Values differ at good step 38, bad step 38
      in    main > scores pass 2 > read_number from line 6 > line 26 not taken > digits pass 2
      at    line 33: bge r2, 48, digits
      good  32 >= 48: not taken
      bad   48 >= 48: taken

    The runs part after that step.

    Only in the bad run: steps 39 to 43 (5 steps)
      from  line 29: mul r1, r1, 10
      to    line 33: bge r2, 48, digits

    They rejoin at good step 39, bad step 44
      in    main > scores pass 2 > read_number from line 6
      at    line 35: ret

A *step* is one instruction that a run carried out. Its *label*, which is the line that starts
`in main`, names the calls, branches and loop passes that enclose it. Two steps, one from each run,
make a *pair* if they're the same instruction in the same calls and loop passes. Any other step is
*unique*, and unique steps in a row make a *stretch*. Here the bad run went round `digits` once
more, for the third digit of 100, and then the runs rejoined.

The first of these commands explains the failure, and the second lists the steps around the parting:

    ./tracealign why good.trace bad.trace
    ./tracealign show bad.trace --from 36 --to 45

## The machine
The machine has 16 registers, `r0` to `r15`, and 2^20 words of memory. They hold signed 64-bit
numbers, start at 0, and are shared by all functions. Calls may go 2^20 deep. A run starts at
`fn main`. Dividing by zero, an address outside memory or a call that's too deep stops the run, and
its trace is still saved.

A line has `fn NAME`, `TARGET:` or one instruction, and `;` starts a comment. A *target* names a
place to jump to, and belongs to its function. (A message about a mistake in a program calls it a
label.) A function has to end with `ret`, `halt` or `jmp`. Below, `a` and `b` are registers or
numbers.

| Instruction | Meaning |
|-|-|
| `set r, a` | r = a |
| `add r, a, b`, and `sub mul div rem band bor bxor shl shr` | Arithmetic wraps, `div` rounds toward 0, and `shr` keeps the sign. A shift uses the low six bits of b |
| `load r, a` and `store a, b` | Read and write the word at address a |
| `in r` and `out a` | Read a byte, or -1 at the end of the input. Print a number on a line |
| `jmp TARGET`, `beq a, b, TARGET`, and `bne blt ble bgt bge` | Jump, or jump if the comparison holds |
| `call NAME`, `ret`, `halt a`, `nop` | `halt` exits with a, and main's `ret` with 0 |

### Loops
The tool finds a program's loops from its jumps, and jumps back to one target are one loop, as with
`continue`. Code that can't get back to a loop's start is outside the loop, and that includes the
lines just before a `break`. So they're paired even if the two runs broke out in different passes,
and their label doesn't say which pass that was.

### Nested loops that start together
Loops that are entered at one instruction are one loop, so an extra pass of the inner one misaligns
the rest of the outer one. This program goes round `letters` inside `words`, and enters both at
`test`:

    fn main  ; The loops start together.
      jmp test
    words:
      out r2
      jmp test
    letters:
      add r2, r2, 1
    test:
      in r1
      bgt r1, 32, letters
      bge r1, 0, words
      ret

There's no warning. In a report, the labels name one loop where you wrote two, as in
`main > test pass 3`, and its count goes up with the passes of both. The runs part again and again
after one extra pass, and the outer loop's own steps are listed as unique. On `a b c d` and
`aa b c d`, these part 7 times, and no `out` is paired.

To keep two loops apart, start the outer one with a jump of its own. That works wherever either loop
has its test:
1. Just above the inner loop's topmost line, put a new target, and then a `jmp` to the target where
   the inner loop is entered.
2. Send every jump that enters the outer loop, or starts another pass of it, to the new target.
   Leave the jumps that repeat the inner loop as they are.

Here the new target is `outer`, and the runs part once, for the extra letter:

    fn main  ; The loops are kept apart.
      jmp outer
    words:
      out r2
    outer:
      jmp test
    letters:
      add r2, r2, 1
    test:
      in r1
      bgt r1, 32, letters
      bge r1, 0, words
      ret

If more loops start together, do that for each but the innermost, from the inside out. A second
target just above `test` wouldn't do, since `letters` falls into it.

## The commands
| Command | What it does | Options |
|-|-|-|
| `record PROGRAM -o TRACE` | Runs a program, and saves its trace | `-i FILE` is its input, or `-` for standard input. `--max-steps N` stops a run that may never end |
| `diff GOOD BAD` | Reports on two traces of one program | `--values N` shows the first N differing values (3). `--partings N` shows only the first N partings. `--expand` lists the steps of each stretch |
| `why GOOD BAD` | Prints a chain of causes, from the input to what went wrong | `--step N` explains step N of the bad run |
| `show TRACE` | Lists each step's number, label, instruction and values, between tabs | `--from N`, `--to N` |

`diff`, `why` and `show` print the innermost 16 parts of a label, or `--depth N`. `diff` exits with
0 if the runs are the same and 1 if they differ. `why` exits with 0, or with 1 if there's nothing to
explain. Each command exits with 2 for a bad file or option, and with 101 if its output couldn't be
written.

### Recording a run
If `record` is cut off, as by Ctrl-C or a closed output pipe, it saves no trace. It empties any
earlier file of that name as its run begins, so the other commands then refuse the name with 2. A
`record` that's refused before its run leaves the file alone. One that's cut off may leave a hidden
`.NAME.*.saving~` file, until the next `record` to that name. To keep the start of a run, use
`--max-steps`. `record` refuses to save the trace over the program or the input.

### Listing a stretch's steps
With `diff --expand`, each stretch that the report shows has all of its steps under its heading, in
place of its `from` and `to` lines, or its `at` line. A step's line is two spaces, and then what
`show` prints for it with the same `--depth`, tabs included. With `--depth 1`, the first example's
stretch is:

    Only in the bad run: steps 39 to 43 (5 steps)
      39	... > digits pass 3	line 29: mul r1, r1, 10	r1 = 100
      40	... > digits pass 3	line 30: sub r2, r2, 48	r2 = 0
      41	... > digits pass 3	line 31: add r1, r1, r2	r1 = 100
      42	... > digits pass 3	line 32: in r2	r2 = 32
      43	... > digits pass 3	line 33: bge r2, 48, digits	32 >= 48: not taken

The rest of the report is the same, and `--partings` still picks the stretches. A stretch is listed
however long it is, even if it goes on to the end of its run. Each trace is read twice, so
`--expand` refuses a file that changes meanwhile, or a pipe, even if it has no stretch to show.

### Explaining a failure
`why` prints one chain of causes. Each link is a pair of steps whose values differ. In
[the example's chain](examples/why.txt), the fourth link is the bug:

    Link 4 at good step 44, bad step 49
      in    main > scores pass 2 > line 7 not taken
      at    line 11: store r1, r2
      good  1 to address 1
      bad   1 to address 10

A *fork* is a paired branch that sends the runs to different instructions. A unique step *stands
for* the last pair before it, if that's a fork. A paired step stands for its pair, if their values
differ. Other steps stand for nothing.

To find a link's cause, take the first thing that it read whose value differs between the runs:
operands from left to right, then a load's word. Find each run's last earlier write, if any, to that
register or word. The cause is the later of the pairs that those writes stand for. An `in` has no
cause, and is link 1.

The last link is given by the first of these that applies. If there's none, `why` prints
`Nothing to explain.`
1. With `--step N`, only what step N of the bad run stands for. A step that it doesn't have,
   such as 0, is refused.
2. If the runs end differently, and their last pair is a fork or a `halt`: that pair.
3. If both runs go from their last pair to the same instruction, and one faults while the other
   carries it out: the cause of that divisor or address.
4. The earliest pair that an `out` of either run stands for.

Loops make long chains, so a link is left out if an earlier one has its instruction, unless it's the
last. It keeps its number. The report ends with how each run ended, the chain's length, and the byte
of each input that link 1 read, counting from 1.

`why` reads each trace twice, so it refuses a pipe, or a file that changes meanwhile.

## Speed and memory
`diff` and `show` use all the cores, unless `STET_CORES=1` keeps the tool to one. Without `--expand`
they read each trace once, so it may be a pipe.

`slow/time.sh ./tracealign` times runs of examples/lines.asm, which take 104 million steps and make
traces of 7 MB. On a machine with four cores:

| | Time | On one core | Memory |
|-|-|-|-|
| `record` | 0.19 s | 0.20 s | 3 MB |
| `diff`, with one number changed | 0.05 s | 0.18 s | 4 MB |
| `diff`, with an extra line, and a report of over 500 MB | 0.18 s | 0.63 s | 9 MB |
| `diff --expand`, with an extra line, and a report of 5 GB | 7 s | 9 s | 16 MB |
| `why`, with an extra line | 6 s | 6 s | 4 MB |
| `show`, 50 steps near the end | 0.05 s | 0.17 s | 4 MB |

Runs of a billion steps took about the same memory. Comparing calls a million deep took 52 MB.

Opening a program takes time about in proportion to its length, wherever its jumps go. These state
machines have a target for each state:

| | `record` | `diff` | `why` |
|-|-|-|-|
| 22 million steps through 7 states | 0.1 s | 0.02 s | 0.9 s |
| The same through 5,003 | 0.15 s | 0.07 s | 1.6 s |
| The same through 50,021, with random jumps | 0.8 s | 1.2 s | 5 s |
| 85 steps of a matcher for 50,000 keywords, in 1.3 million lines | 0.8 s | 2.4 s | 2.4 s |

Traces from the first version of the tool, which stored every value, still open. If either trace is
such an *old* one, `diff` needs 2 to 4 s for the runs of examples/lines.asm.

However long the runs are, `why` keeps just one chain for each register and word. A chain has at
most one link for each instruction, and its last link. But that can be a lot: a link takes about 60
bytes, and separate chains through six instructions in all 2^20 words took 480 MB, and 14 s for 100
million steps. Chains through 51 instructions in each word took 2.4 GB.

## What's proved, in short
For a comparison that isn't refused and doesn't crash, the compiler has proved that:
- Every step of each run is in just one pair or one stretch, and the summary counts just those.
  Where the work is shared among cores, that its parts fit together is checked on every run.
- The two steps of a pair are the same instruction.
- Within each part of a `diff` of two new traces, the two steps of a pair have the same label, as
  the tool works labels out. The values that are shown are those of a simple model of the machine,
  and the count of pairs whose values differ is exact.

That the labels themselves are right is only tested, and so is the rule that an extra loop pass
never misaligns what follows the loop. Reading and writing traces, the causes that `why` finds, the
wording of reports, speed and memory are only tested too. Most of those tests compare the tool with
a slow, plain version on generated programs. [The last section](#the-proofs-and-tests-in-full) has
the details.

`stet prove --thorough` checks the proofs, and `stet test --thorough --scripts` runs the tests. The
scripts need Python 3, and test/memory.sh is skipped without GNU time.

## How it works
Labeling each step with what encloses it is called execution indexing. The loops and branches are
found from the control-flow graph, which also gives an order on labels that every run follows. So
aligning two runs is merging two sorted lists: equal labels are paired, and the rest are unique. A
loop's pass count leaves the label when the loop ends.

A state machine's loops nest thousands deep, and one jump can enter most of them. So a run only
keeps track of the loops that are past their first pass. The others follow from its instruction, and
are put back when a label is printed or saved.

A trace doesn't store each step's values. It's cut into *chunks* of about 10,000 steps, and each has
the input bytes and memory words that it took, and a *checkpoint* of the registers and the label at
its end. Replaying a chunk gives all the rest. src/frames.stet, src/new_trace.stet, src/chunk.stet
and src/checkpoint.stet describe the file, and src/old_trace.stet the old format.

There are two aligners. `diff` compares two new traces with the *fast aligner*, in src/merge.stet,
whose work is cut into *jobs* for the cores to share. The *stepwise aligner*, in src/align.stet,
takes one step at a time. `why` always uses that, and so does `diff` if either trace is an old one.

For `--expand`, a second reader follows the aligner through each trace. It replays only the chunks
that have a stretch to show, and prints each step as it comes to it, on one core.

As `why` goes, it keeps a chain for each register and word whose last write stands for a pair, with
just the links that could be shown. Then it reads the traces again for the values and labels of one
chain.

A module's tests are beside it, and src/commands/ tests the whole commands. The src/plain*.tests
files are the slow, *plain* versions that the tests compare with, and the scripts in test/ try the
built tool. [NOTES.md](NOTES.md) has the rules that a change has to keep.

## The proofs and tests in full
The proofs are about a comparison that isn't refused and doesn't crash. They begin once the traces
have been decoded, and stop at the pairs, stretches and counts that the report is given. That a
sound trace is accepted and read rightly, and putting the results into words, are only tested.

### Proved
Of both aligners:
- Every step of each run is in just one pair or unique stretch, in order, and the summary counts
  just those. A stretch is never empty or cut in two, and a rejoining names the pair that follows
  it. Where one job meets the next, this is checked on every run.
- The two steps of a pair are the same instruction.
- When two labels are compared, they're found equal exactly when they are.
- There's no summary until both runs have been read to their ends.

Of the fast aligner alone, within each job. For `why` and for old traces, these are only tested:
- The two steps of a pair have equal labels, so they're in the same calls and loop passes.
- A step is only unique if the other run has ended, or is already past its label. So no two steps
  with equal labels are left unpaired, if every run goes through its labels in order. That it does
  is only tested.
- A pair that's shown has the values that the model, below, gives those steps. The count of pairs
  whose values differ is exact.
- A pair whose values differ is never passed over while `--values` has room for it. Joined together,
  the jobs have as much room for values and partings as one report would.

Of running a program, in `record` and the fast aligner. For `show`, `why`, the steps that `--expand`
lists and a new trace that's compared with an old one, these are only tested:
- Through each chunk, a run has the same registers, memory, unread input and next instruction as a
  simple *model* of the machine, in src/model.stet. That `record` begins each chunk where the last
  one ended is only tested, as is a replay's having the memory that the recorded run had.
- A run exits only where the model does. It faults only where the model does, or when the tool's
  count of open calls is at the limit.
- The model goes to the instruction that the program names. But it shares its arithmetic, its
  comparisons and its labels with the tool, and returns to the call that's in its label. So those
  are only tested.

The arithmetic never crashes the tool, and fails only for a division by zero.

Of `--expand`:
- Each stretch that's shown is noted for listing once, and no other is.
- Listing a range of steps makes as many lines as the range has steps, each with a number inside it.
  That all of a noted stretch is listed, from the right run and under its heading, is only tested,
  as is what the lines say.

Of `why`, where finding the causes is only tested:
- Just the pairs whose values differ are made links, and an `in` has no cause.
- A link has its pair's step numbers, and is numbered one higher than the cause that it was given.
- Dropping links to save memory never changes the last link of a register's or a word's chain. The
  chain that's reported has the link that was chosen to end it, and no link that wasn't made. That a
  chain keeps its earlier links, back to the input, is only tested.

### Checked on every run
The proofs rest on these. If one failed, the tool would stop with 101 and print no summary.
- A program is translated to run faster. The translation has the same operations, operands and jumps
  as the assembled program.
- Each part of the alignment starts at the steps where the last one ended, and the last reaches the
  ends of both runs. The prover can't follow jobs from one core to another.
- A run that's behind the other takes at least one step.
- The report on an old trace counts as many paired and unique steps as the stepwise aligner found.

A trace is refused unless each frame matches its checksum before its steps are used, and each chunk
that's read replays to its checkpoint. In an old trace, each frame has to follow its program's
control flow. The words that a chunk loads, the values in an old trace and the reason that a run
stopped are taken on their checksums, which catch damage but not forgery. So a forged trace can load
a word that was never stored, or say that it divided by zero at a `nop`.

### Only tested
- That the labels are right, and rise, and that their first passes are put back rightly. What both
  aligners pair is compared with a plain version, on generated programs whose jumps go anywhere.
- That an extra loop pass never misaligns what follows. Both aligners are compared with an
  interpreter of generated structured programs, with nested loops, breaks, early returns and
  recursion. Loops that start together are kept apart there as advised above, with each one's test
  at the top or the bottom.
- That a run starts from the right state and gets all of its input, that its trace holds what it
  read and loaded, and that a job resumes rightly from a checkpoint. Replays are compared with a
  plain machine.
- What a program prints, its exit status, the reason that's given for a fault, and the count of open
  calls.
- Where and how often either aligner says that the runs part, and which partings `--partings` shows.
- The instructions at the ends of a stretch that crosses jobs, and that the fast aligner pairs and
  lists the same steps as the stepwise one. Its whole report is compared with the stepwise aligner's
  on generated programs, with chunks and jobs that are small enough to end anywhere, and on traces
  with forged chunks.
- Which link `why` takes as a cause or as the last, which links it shows and in what order, and
  their values, labels and bytes. Its whole report is compared with a plain version that searches
  backward through both runs, on generated programs in both formats. It's also tested to refuse the
  forged traces that `diff` does.
- That `--expand` puts just a stretch's steps under its heading, as `show` gives them, and changes
  nothing else. Its whole report is compared with a plain version's, on generated programs in both
  formats. On damaged and forged traces, it's tested to get as far as `diff` does, and end the same
  way. test/expand.sh tries a long stretch, deep calls, a pipe and a file that changes.
- That the output is the same on 1, 2, 3 and 8 real cores and in both formats, with limits that run
  out in the middle of a long comparison (test/cores.sh).
- That memory doesn't grow with a run, its input or its report, or when one run is far longer than
  the other (test/memory.sh). It compares the peak at two sizes, so it would miss a leak of less
  than 2 MB in 64 million steps. It also tries `why`, on one long chain and many short ones, and
  `--expand`, on one long stretch and many short ones.
- That `why` is quick on a chain of 50 million links, a large program and deep calls (test/why.sh).
- That neither a deep run beside a long one nor a large program makes `diff` slow (test/large.sh).
- That large state machines are quick to open and to run (test/machines.py). Each command may take a
  second more than eight times its time on a copy whose jumps all go to one state.
- That `record` never replaces a file that it reads, and ends though its input doesn't
  (test/record.sh).
- That a `record` whose run has begun leaves no earlier trace under its name. It's simulated with a
  kill, a power cut and a failing disk at each file operation, and test/record.sh tries real
  signals, pipes, links and permissions.
- The exit codes, the assembler, both trace formats, `show`, and the wording of the report.
