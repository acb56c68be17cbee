# Reviews

## 2027-01-07, of d97c431

### What was tried
- I wrote a separate version of all four commands from README.md and NOTES.md, and compared whole
  outputs and exit codes: in both formats, on 1 to 8 cores, and with many values of each option. It
  took about 5,300 small programs whose jumps go anywhere, 700 pairs of runs of up to 300,000 steps,
  and 400 of a parser that recurses thousands deep. Nothing differed.
- 370 traces that were cut short, had a bit flipped, or had a frame lost or repeated were all
  refused. 400 with a changed byte and right checksums caused no panic.
- Traces that were replaced, overwritten, moved or removed during `why` and `--expand` gave the
  right report, or were refused. I also tried links, pipes, closed and full outputs, two `record`s
  to one name, CRLF, a byte order mark, odd numbers and an overflowed stack, and found nothing.

### Bugs
**1. README.md's way to keep two nested loops apart fails if the inner loop has its test at the
bottom, so an extra pass still misaligns the rest.** It says that if a jump from outside enters both
loops at the inner one's label, you should "put a second label above that one, and use it for every
jump but the inner loop's own". This program does just that, with `outer` above `test`:

    fn main
      jmp outer
    words:
      out r2
      jmp outer
    letters:
      add r2, r2, 1
    outer:
    test:
      in r1
      bgt r1, 32, letters
      bge r1, 0, words
      ret

Record it on `a b c d` and on `aa b c d`, with no newline, and `diff` the traces.
- Right: one parting, for the extra letter. All 40 steps of the good run are paired, including each
  word's `out`. README.md promises that, and SPEC.md says that an extra pass never misaligns what
  follows the loop.
- Seen: `They part 7 times`, and the good run has `27 paired, 13 unique`. No `out` is paired, and
  there's no warning. `show` has one loop, with the good run's `out`s in `outer pass 2`, `4` and
  `6`, and the bad run's in 3, 5 and 7.

**2. On a large state machine, `why` takes minutes where seconds would do.** This script writes a
program with a label for each state, as a generated lexer has. It reads a binary number, and prints
its remainder:

    import random, sys
    n, r = int(sys.argv[1]), random.Random(1)
    with open("states.asm", "w") as f:
        f.write("fn main\n")
        for s in range(n):
            f.write(f"s{s}:\nset r2, {s}\nin r1\nblt r1, 0, done\n")
            f.write(f"beq r1, 49, s{(2 * s + 1) % n}\njmp s{2 * s % n}\n")
        f.write("done:\nout r2\nret\n")
    bits = "".join(r.choices("01", k=5_000_000))
    open("good.txt", "w").write(bits + "0")
    open("bad.txt", "w").write(bits + "1")

For each number of states below, a run has 22.5 million steps and no calls. The two inputs differ
only in their last byte, and the chain has three links.
- Right: a few seconds for each. The ticket for `why` says that "runs of 100 million steps should
  take seconds", and README.md gives 6 s for that many, and 0.19 s to record them.
- Seen, on four cores: the times below, with no warning of them in README.md or NOTES.md. A machine
  whose jumps go to random states is slow in the same way.

| States | `record`, each | `diff` | `why` |
|-|-|-|-|
| 7 | 0.1 s | 0.04 s | 1.5 s |
| 1,001 | 2.6 s | 0.8 s | 15 s |
| 5,003 | 19 s | 6 s | 106 s |

### Known gaps, for the owner to decide
README.md or NOTES.md names each of these, and earlier tickets kept them. I tried them, and they
could hurt a user.
- **Nested loops that start at one instruction** break SPEC.md's rule on extra passes, with no
  warning. It's a natural way to read words: `words: / in r1 / bgt r1, 32, words / out 0 /
  bge r1, 0, words / ret` parts 7 times on the inputs of bug 1. When this was put to the owner,
  NOTES.md said that a second label settles it. Bug 1 shows that it doesn't always.
- **`why` can need gigabytes.** A loop that fills all 2^20 words, each from the input byte by a
  chain of 51 `add`s, took 2.4 GB. With 11 `add`s it took 550 MB. So a loop of a few hundred
  instructions could use up a laptop's memory.
- **The lines before a `break` are paired across passes.** A scan that prints where it found `x`,
  run on `ax` and `aax`, pairs the `out` of pass 2 with that of pass 3, and labels both just `main`.
- **Two different failures with one status** aren't explained. If the input sends the runs to two
  different `halt 1` lines, and neither prints, `why` says `Nothing to explain.`
- **A forged trace can pass.** With one loaded word changed and the checksums redone, `diff` says
  that the run printed 7 from a word that was never stored. Accidental damage was always caught.

## 2027-01-07, of bed803c
The code is the same as in the review above, whose two bugs are still open. This one looked
elsewhere, and didn't check what README.md calls proved.

### What was tried
- Real old traces. I built the tool as it was at 08dc013 (the first format) and at b62cda6, and ran
  all three on about 2,100 generated pairs of runs. They had loops with the test at the top or the
  bottom, hundreds of different constants, extreme numbers, colliding addresses, and step limits at
  a chunk's edge. `show` matched a separate interpreter, `diff` matched the first version in each
  mix of formats, and `--expand` and `why`'s links matched `show`. Nothing differed.
- Time and memory with a reader that stalls, with 16 and 64 cores asked for, with a recursion a
  million deep that parts 500,000 times, and with an interpreter of 256 opcodes. All were in
  proportion.
- Short runs of large generated programs, which found the bug below.
- `record` at a terminal, on non-blocking pipes, at a file size limit, and with its folder moved or
  its hidden file removed. Also long and non-UTF-8 names, two saves to names that begin alike, each
  option's extremes, and names that look like registers or instructions. I found nothing.

### Bugs
**1. Every command takes minutes just to open a large state machine, however short the run.** Bug 2
above is time that's spent on each step. This comes before the first step, so a short input or
`show --to 1` doesn't avoid it. This script writes the usual matcher for a list of keywords
(Aho-Corasick):

    import random, sys
    r = random.Random(1)
    words = {"".join(r.choices("etaoinshrdlu", k=8)) for _ in range(int(sys.argv[1]))}
    states = {w[:i] for w in words for i in range(9)}
    print("fn main")
    for s in sorted(states):
        print(f"at_{s}:\n" + "out 1\n" * (s in words) + f"in r1\nblt r1, 0, done\ntry_{s}:")
        for c in "etaoinshrdlu":
            if s + c in states: print(f"beq r1, {ord(c)}, at_{s}{c}")
        back = next(s[i:] for i in range(1, 10) if s[i:] in states)
        print(f"jmp try_{back}" if s else "jmp at_")
    print("done:\nret")

Give it 50000, record its program on `the toe` and on `the tie`, with no newline, and compare the
traces. The runs have 85 and 86 steps.
- Right: about a second for each command. README.md lists as tested that a large program doesn't
  make `diff` or `why` slow, and test/large.sh says "No shape makes a program slow to open". With
  each `jmp try_…` changed to `jmp at_`, a program of the same length is recorded in 0.7 s.
- Seen, on four cores: 54 s for each `record`, 63 s for `diff`, 56 s for `why` and 61 s for
  `show --to 1`, with no warning in README.md or NOTES.md. The time grows about as the square of the
  program's size. The script of bug 2 above shows it too, on the input `1010`, which takes 23 steps.

| Program | Lines | `record` |
|-|-|-|
| 10,000 keywords | 308,000 | 2 s |
| 20,000 keywords | 583,000 | 12 s |
| 50,000 keywords | 1,344,000 | 54 s |
| Remainders, 20,011 states | 120,000 | 3 s |
| Remainders, 50,021 states | 300,000 | 18 s |
| Remainders, 100,003 states | 600,000 | 216 s |

### Known gaps, for the owner to decide
This is in addition to the five above.
- **A `record` that's cut off leaves the earlier trace under its name.** README.md says that a
  closed output pipe saves no trace, but not that an old one then stands in for it. I recorded
  examples/lines.asm to `bad.trace` on the good input of slow/time.sh, and then again on the one
  with an extra line, with `| head -1` to see the start of its output. That printed no error, and
  the pipeline exited with 0. `diff` then said `The runs are the same.` The only sign was that
  `record` hadn't printed its `The run exited` line.
