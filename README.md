# tracealign

Lines up a good run of a program with a bad one, and shows where they part, where they rejoin, and
the first values that differ. The programs are for a small invented machine, described below.

    stet build -o tracealign
    ./tracealign record examples/scores.asm -i examples/good.txt -o good.trace
    ./tracealign record examples/scores.asm -i examples/bad.txt -o bad.trace
    ./tracealign diff good.trace bad.trace
    ./tracealign show bad.trace --from 36 --to 45

The inputs are `72 10 95` and `72 100 95`. Here is part of [the report](examples/report.txt):

    Values differ at good step 38, bad step 38
      in    main > scores pass 2 > read_number from line 6 > line 26 not taken > digits pass 2
      at    line 33: bge r2, 48, digits
      good  32 >= 48: not taken
      bad   48 >= 48: taken

    The runs part after that step.

    Only in the bad run: steps 39 to 43 (5 steps)
      from  line 29: mul r1, r1, 10
      to    line 33: bge r2, 48, digits

    They rejoin at good step 39, bad step 44
      in    main > scores pass 2 > read_number from line 6
      at    line 35: ret

| Command | What it does | Options |
|-|-|-|
| `record PROGRAM -o TRACE` | Runs a program, and saves its trace | `-i FILE` is its input, or `-` for standard input. `--max-steps N` stops a run that may never end |
| `diff GOOD BAD` | Reports on two traces of one program | `--values N` shows the first N differing values (3). `--partings N` shows only the first N partings |
| `show TRACE` | Lists each step's number, label, instruction and values, between tabs | `--from N`, `--to N` |

`diff` and `show` print the innermost 16 parts of a label, or `--depth N`. `diff` exits with 0 if
the runs are the same and 1 if they differ. Each command exits with 2 for a bad file or option.

## How it works
Each step is labeled with the calls, branches and loop passes that enclose it, which is called
execution indexing. The loops and branches are found from the control-flow graph, which also gives
an order on labels that every run follows. So aligning two runs is merging two sorted lists: equal
labels are paired, and the rest are unique. A loop's pass count leaves the label when the loop ends.

A trace doesn't store each step's values. It's cut into chunks of about 10,000 steps, and each has
the input bytes and memory words that it took, and a checkpoint of the registers and the label at
its end. Replaying a chunk gives all the rest, so `diff` and `show` share the chunks among the
cores. Each trace is read once, and may be a pipe. `STET_CORES=1` keeps the tool to one core.

`slow/time.sh ./tracealign` times runs of examples/lines.asm, which take 104 million steps and make
traces of 7 MB. On a machine with four cores:

| | Time | On one core | Memory |
|-|-|-|-|
| `record` | 0.19 s | 0.20 s | 3 MB |
| `diff`, with one number changed | 0.05 s | 0.18 s | 4 MB |
| `diff`, with an extra line, and a report of over 500 MB | 0.18 s | 0.63 s | 8 MB |
| `show`, 50 steps near the end | 0.05 s | 0.17 s | 4 MB |

Runs of a billion steps took about the same memory. Comparing calls a million deep took 52 MB.

Traces from the first version of the tool, which stored every value, still open. If either trace is
one, `diff` uses the *plain aligner*, which takes one step at a time and needs 2 to 4 s for those
runs.

## The machine
It has 16 registers, `r0` to `r15`, and 2^20 words of memory. They hold signed 64-bit numbers, start
at 0, and are shared by all functions. Calls may go 2^20 deep. A run starts at `fn main`.

A line has `fn NAME`, `LABEL:` or one instruction, and `;` starts a comment. A label belongs to its
function, which has to end with `ret`, `halt` or `jmp`. Below, `a` and `b` are registers or numbers.

| Instruction | Meaning |
|-|-|
| `set r, a` | r = a |
| `add r, a, b`, and `sub mul div rem band bor bxor shl shr` | Arithmetic wraps, `div` rounds toward 0, and `shr` keeps the sign. A shift uses the low six bits of b |
| `load r, a` and `store a, b` | Read and write the word at address a |
| `in r` and `out a` | Read a byte, or -1 at the end of the input. Print a number on a line |
| `jmp LABEL`, `beq a, b, LABEL`, and `bne blt ble bgt bge` | Jump, or jump if the comparison holds |
| `call NAME`, `ret`, `halt a`, `nop` | `halt` exits with a, and main's `ret` with 0 |

Dividing by zero, an address outside memory or a call that's too deep stops the run. Its trace is
still saved. src/frames.stet, src/trace.stet, src/chunk.stet and src/checkpoint.stet describe the
file.

## What's proved, and what's tested
Proved:
- The plain aligner reads both runs to their ends, and counts every step. In each run, the paired
  steps and the lengths of the unique stretches add up to that count, and both have as many paired
  steps.
- When the plain aligner compares two labels, it finds them equal exactly when they are, although it
  skips the parts that it has compared before.
- The machine's arithmetic never crashes the tool, and has no answer only for a division by zero.

Only tested:
- The fast aligner, which compares any two new traces. Its whole report is compared with the plain
  aligner's on generated programs, with chunks and jobs that are small enough to end anywhere.
- That the labels are right, that just the steps with equal labels are paired, and which steps each
  stretch names. The plain aligner is compared with a slow, obvious version on generated programs
  whose jumps go anywhere.
- That an extra loop pass never misaligns what follows. The plain aligner is compared with an
  interpreter of generated structured programs, with nested loops, breaks, early returns and
  recursion.
- That a replay has the steps and values that the run had. It's compared with a plain machine.
- The assembler, both trace formats and the report, including its differing values.

Checked on every run: each frame of a trace has to match its checksum before its steps are used.
Each chunk that's read is replayed, and has to end at its checkpoint, or the trace is refused. In an
old trace, each frame has to follow its program's control flow. Memory use was only measured by
hand.
