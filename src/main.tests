// These tests run the real main on a simulated machine.
import server/scenarios {
  CommandResult, becomes_true, check_all_or_nothing, power_loss, read_file, read_file_bytes,
  run_command, start_command, write_file,
}
import ./plain_report
import ./sketches { main_text }
import ./tangles { Tangle, input_for, run_with }

const scores: Str = embed "../examples/scores.asm"
const scores_report: Str = embed "../examples/report.txt"

fn with_tool(scene: fn()) {
  files = [("scores.asm", scores), ("good.txt", "72 10 95\n"), ("bad.txt", "72 100 95\n")]
  scenarios.run(main, autostart: false, files: files.map(x => (x.0, x.1.bytes)), scene)
}

fn refused(message: Str) -> CommandResult {
  CommandResult { exit_code: 2, stderr: "tracealign: {message}\n" }
}

test "record prints the program's output, and says how the run ended" with scenarios {
  with_tool(() => {
    expect run_command("record scores.asm -i good.txt -o t")
      == CommandResult { stdout: "3\n", stderr: "The run exited with 0 after 122 steps.\n" }
    expect run_command("record scores.asm -i - -o t", input: "72 100 95\n")
      == CommandResult { stderr: "The run exited with 1 after 126 steps.\n" }
    expect run_command("record scores.asm -o t --max-steps 1")
      == CommandResult { stderr: "The run reached the step limit at line 24 after 1 step.\n" }
  })
}

test "record refuses what it can't use" with scenarios {
  with_tool(() => {
    write_file("typo.asm", "fn main\nreturn")
    expect run_command("record typo.asm -o t")
      == refused("typo.asm: line 2: return isn't an instruction")
    expect run_command("record x -o t") == refused("x: no such file or folder")
    expect run_command("record scores.asm -i x -o t") == refused("x: no such file or folder")
    expect run_command("record scores.asm -o t --max-steps -1").exit_code == 2
    expect read_file("t") is none
  })
}

test "a trace never replaces the program or its input" with scenarios {
  with_tool(() => {
    victim = each("scores.asm", "good.txt")
    before = read_file(victim)
    expect run_command("record scores.asm -i good.txt -o ./{victim}")
      == refused("the trace would overwrite {victim}")
    expect read_file(victim) == before
  })
}

test "whatever fails, a trace is saved whole or not at all" with scenarios {
  with_tool(() => {
    write_file("t", "")  // This is also what a record that's cut off leaves of an earlier trace.
    check_all_or_nothing("record scores.asm -i good.txt -o t")
  })
}

test "whatever fails, a new name gets the whole trace or no file" with scenarios {
  with_tool(() => {
    record_both()
    recorded = simulate(() => run_command("record scores.asm -i good.txt -o t"))
    if each(false, true) { power_loss() }
    if recorded.exit_code == 0 or read_file_bytes("t") is not none {
      expect read_file_bytes("t") == read_file_bytes("good")
    }

    expect run_command("record scores.asm -i good.txt -o t").exit_code == 0
    expect read_file_bytes("t") == read_file_bytes("good")
  })
}

fn record_both() {
  expect run_command("record scores.asm -i good.txt -o good").exit_code == 0
  expect run_command("record scores.asm -i bad.txt -o bad").exit_code == 0
}

// It prints, and then reads all of its input.
const reader = "fn main\nout 7\nagain:\nin r1\nbge r1, 0, again\nret"

// Returns once the run has printed, and is waiting for more input.
fn start_recording(out: Str) -> scenarios.HostProcess {
  write_file("reader.asm", reader)
  running = start_command("record reader.asm -i - -o {out}")
  running.type_text("a".repeat(20_000))
  expect becomes_true(1s, () => running.stdout() == "7\n")
  running
}

test "an interrupted record doesn't leave the earlier trace in its place" with scenarios {
  with_tool(() => {
    record_both()
    running = start_recording("bad")
    running.signal(:int)
    expect running.wait_for_exit(1s) is not none
    command = each("show bad", "diff good bad", "diff bad good --expand", "why good bad")
    expect run_command(command) == refused("bad isn't a trace")
  })
}

test "whatever fails once a run has begun, its name gives its whole trace or is refused"
    with scenarios {
  with_tool(() => {
    record_both()
    (earlier, whole) = (run_command("show bad"), run_command("show good"))
    recorded = simulate(() => run_command("record scores.asm -i good.txt -o bad"))
    if each(false, true) { power_loss() }

    found = run_command("show bad")
    has_begun = not recorded.stdout.is_empty()
    if recorded.exit_code == 0 {
      expect found == whole
    } else {
      expect found == whole or found.exit_code == 2 or (found == earlier and not has_begun)
    }
  })
}

test "of two records to one name at once, each saves its whole trace as it finishes"
    with scenarios {
  with_tool(() => {
    record_both()
    running = start_recording("bad")
    expect run_command("record scores.asm -i good.txt -o bad").exit_code == 0
    expect read_file_bytes("bad") == read_file_bytes("good")

    running.close_input()
    expect running.wait_for_exit(1s) == 0
    expect run_command("show bad --from 50000").stderr
      == "The run exited with 0 after 40,004 steps.\n"
  })
}

test "a record that's refused leaves the earlier trace alone" with scenarios {
  with_tool(() => {
    record_both()
    before = read_file_bytes("bad")
    write_file("typo.asm", "fn main\nreturn")
    arguments =
      each("typo.asm", "x", "scores.asm -i x", "scores.asm -i .", "scores.asm --max-steps -1")
    expect run_command("record {arguments} -o bad").exit_code == 2
    expect read_file_bytes("bad") == before
  })
}

test "show labels each step with its calls, branches and loop passes" with scenarios {
  with_tool(() => {
    record_both()
    digits = "main > scores pass 2 > read_number from line 6 > line 26 not taken > digits pass 2"
    expect run_command("show good --from 38 --to 43") == CommandResult {
      stdout: """
        38\t{digits}\tline 33: bge r2, 48, digits\t32 >= 48: not taken
        39\tmain > scores pass 2 > read_number from line 6\tline 35: ret\t
        40\tmain > scores pass 2\tline 7: blt r1, 0, check\t10 < 0: not taken
        41\tmain > scores pass 2 > line 7 not taken\tline 8: div r1, r1, 10\tr1 = 1
        42\tmain > scores pass 2 > line 7 not taken\tline 9: load r2, r1\tr2 = 0 from address 1
        43\tmain > scores pass 2 > line 7 not taken\tline 10: add r2, r2, 1\tr2 = 1

        """,
    }

    expect run_command("show good --from 121") == CommandResult {
      stdout: """
        121\tmain > line 16 not taken\tline 17: out r3\tprints 3
        122\tmain > line 16 not taken\tline 18: halt 0\texits with 0

        """,
      stderr: "The run exited with 0 after 122 steps.\n",
    }
  })
}

test "--depth keeps the innermost parts of a label" with scenarios {
  with_tool(() => {
    record_both()
    (depth, context) = each(
      (0, "..."),
      (2, "... > scores pass 2 > line 7 not taken"),
      (3, "main > scores pass 2 > line 7 not taken"),
    )
    expect run_command("show good --from 44 --to 44 --depth {depth}").stdout
      == "44\t{context}\tline 11: store r1, r2\t1 to address 1\n"
  })
}

test "show refuses a file that isn't a trace" with scenarios {
  with_tool(() => {
    expect run_command("show scores.asm") == refused("scores.asm isn't a trace")
  })
}

test "diff shows where the example's runs part and rejoin" with scenarios {
  with_tool(() => {
    record_both()
    expect run_command("diff good bad") == CommandResult { exit_code: 1, stdout: scores_report }
  })
}

test "a run is the same as itself" with scenarios {
  with_tool(() => {
    record_both()
    expect run_command("diff bad bad") == CommandResult {
      stdout: """
        The good run exited with 1 after 126 steps: 126 paired, 0 unique.
        The bad run exited with 1 after 126 steps: 126 paired, 0 unique.
        The runs are the same.

        """,
    }
  })
}

test "the summary counts what the options hide" with scenarios {
  with_tool(() => {
    record_both()
    expect run_command("diff good bad --values 0 --partings 1 --depth 1").stdout == """
      The runs part after good step 38, bad step 38
        in    ... > digits pass 2
        at    line 33: bge r2, 48, digits
        good  32 >= 48: not taken
        bad   48 >= 48: taken

      Only in the bad run: steps 39 to 43 (5 steps)
        from  line 29: mul r1, r1, 10
        to    line 33: bge r2, 48, digits

      They rejoin at good step 39, bad step 44
        in    ... > read_number from line 6
        at    line 35: ret

      The good run exited with 0 after 122 steps: 120 paired, 2 unique.
      The bad run exited with 1 after 126 steps: 120 paired, 6 unique.
      They part 2 times (1 shown), and values differ in 17 pairs (0 shown).

      """
  })
}

// Records a main function on two inputs, and compares them.
fn diff_of(body: Str, good: Str, bad: Str, bad_options: Str = "") -> CommandResult {
  write_file("p.asm", main_text(body))
  expect run_command("record p.asm -i - -o good", input: good).exit_code == 0
  expect run_command("record p.asm -i - -o bad {bad_options}", input: bad).exit_code == 0
  run_command("diff good bad")
}

test "runs that differ only in a value aren't the same" with scenarios {
  with_tool(() => {
    expect diff_of("in r1 / ret", "a", "b") == CommandResult {
      exit_code: 1,
      stdout: """
        Values differ at good step 1, bad step 1
          in    main
          at    line 2: in r1
          good  r1 = 97
          bad   r1 = 98

        The good run exited with 0 after 2 steps: 2 paired, 0 unique.
        The bad run exited with 0 after 2 steps: 2 paired, 0 unique.
        They part 0 times, and values differ in 1 pair.

        """,
    }
  })
}

const readme: Str = embed "../README.md"

// The bodies of README.md's programs: loops that start together, and the same kept apart.
fn advised_bodies() -> List<Text> {
  readme.split_text("\n\n")
    .filter_map(block => block.strip_prefix("    fn main\n").map(x => copy x))
}

test "nested loops that are written as README.md advises part once for an extra pass"
    with scenarios {
  with_tool(() => {
    expect diff_of(advised_bodies()[1], "a b c d", "aa b c d").exit_code == 1
    expect run_command("diff good bad --values 0").stdout == """
      The runs part after good step 7, bad step 7
        in    main > outer pass 1 > test pass 2
        at    line 11: bgt r1, 32, letters
        good  32 > 32: not taken
        bad   97 > 32: taken

      Only in the bad run: steps 8 to 10 (3 steps)
        from  line 8: add r2, r2, 1
        to    line 11: bgt r1, 32, letters

      They rejoin at good step 8, bad step 11
        in    main > outer pass 1
        at    line 12: bge r1, 0, words

      The good run exited with 0 after 33 steps: 33 paired, 0 unique.
      The bad run exited with 0 after 36 steps: 33 paired, 3 unique.
      They part 1 time, and values differ in 8 pairs (0 shown).

      """
    expect run_command("show bad --from 11 --to 14").stdout == """
      11\tmain > outer pass 1\tline 12: bge r1, 0, words\t32 >= 0: taken
      12\tmain > outer pass 1 > line 12 taken\tline 4: out r2\tprints 2
      13\tmain > outer pass 2\tline 6: jmp test\t
      14\tmain > outer pass 2 > test pass 1\tline 10: in r1\tr1 = 98

      """
  })
}

test "loops that are entered at one instruction are one loop, even under two labels"
    with scenarios {
  with_tool(() => {
    two_labels = "jmp outer / words: / out r2 / jmp outer / letters: / add r2, r2, 1 / outer:"
      + " / test: / in r1 / bgt r1, 32, letters / bge r1, 0, words / ret"
    (body, label) = each((advised_bodies()[0], "test"), (two_labels, "outer"))
    report = diff_of(body, "a b c d", "aa b c d").stdout
    expect report.contains("They part 7 times,") and report.contains("main > {label} pass 3\n")
  })
}

test "a state machine's labels name each loop that its jumps have entered" with scenarios {
  with_tool(() => {
    states = List.filled_by(5, state => {
      "s{state}: / set r2, {state} / in r1 / blt r1, 0, done / "
        + "beq r1, 49, s{(2 * state + 1) % 5} / jmp s{2 * state % 5} / "
    })

    expect diff_of(states.join("") + "done: / out r2 / ret", "11010010", "11011010").exit_code == 1
    loops = "main > s0 pass 1 > line 5 not taken > line 6 taken > s1 pass 2 > line 11 not taken > s2 pass 1"
    expect run_command("diff good bad --values 1").stdout == """
      Values differ at good step 19, bad step 19
        in    {loops}
        at    line 22: in r1
        good  r1 = 48
        bad   r1 = 49

      The runs part after good step 21, bad step 21
        in    {loops} > line 23 not taken
        at    line 24: beq r1, 49, s2
        good  48 == 49: not taken
        bad   49 == 49: taken

      Only in the good run: steps 22 to 39 (18 steps)
        from  line 25: jmp s1
        to    line 5: blt r1, 0, done

      Only in the bad run: steps 22 to 38 (17 steps)
        from  line 15: set r2, 2
        to    line 23: blt r1, 0, done

      They rejoin at good step 40, bad step 39
        in    main
        at    line 33: out r2

      The good run exited with 0 after 41 steps: 23 paired, 18 unique.
      The bad run exited with 0 after 40 steps: 23 paired, 17 unique.
      They part 1 time, and values differ in 4 pairs (1 shown).

      """
  })
}

test "a fault parts the runs for good" with scenarios {
  with_tool(() => {
    expect diff_of("in r1 / nop / load r2, r1 / ret", "a", "").stdout.ends_with("""
      The runs part after good step 2, bad step 2
        in    main
        at    line 3: nop

      Only in the good run: steps 3 to 4 (2 steps)
        from  line 4: load r2, r1
        to    line 5: ret

      The good run exited with 0 after 4 steps: 2 paired, 2 unique.
      The bad run used an address outside memory at line 4 after 2 steps: 2 paired, 0 unique.
      They part 1 time, and values differ in 1 pair.

      """)
  })
}

test "a run with no steps parts at the start" with scenarios {
  with_tool(() => {
    expect diff_of("ret", "", "", "--max-steps 0").stdout == """
      Only in the good run: step 1
        at    line 2: ret

      The good run exited with 0 after 1 step: 0 paired, 1 unique.
      The bad run reached the step limit at line 2 after 0 steps: 0 paired, 0 unique.
      They part 1 time, and values differ in 0 pairs.

      """
  })
}

test "runs with the same steps and different endings aren't the same" with scenarios {
  with_tool(() => {
    expect diff_of("nop / div r1, 1, 0 / ret", "", "", "--max-steps 1").exit_code == 1
  })
}

test "traces of different programs are refused" with scenarios {
  with_tool(() => {
    record_both()
    write_file("other.asm", scores.replace("48", "47"))
    expect run_command("record other.asm -i bad.txt -o other").exit_code == 0
    expect run_command("diff good other")
      == refused("good and other are traces of different programs")
  })
}

test "a trace that's damaged near its end gets no summary" with scenarios {
  with_tool(() => {
    record_both()
    var bytes = read_file_bytes("bad") else panic("it was just recorded")
    is_cut = each(false, true)
    if is_cut { bytes.truncate(bytes.size - 1) } else { bytes[bytes.size - 1] ^= 1 }
    write_file("broken", bytes)

    result = run_command(each("diff good broken", "diff broken good", "diff bad broken"))
    expect CommandResult { ..result, stdout: "" }
      == refused(if is_cut { "broken is cut short" } else { "broken is damaged" })
    expect not result.stdout.contains(" paired, ")
  })
}

test "diff prints what the plain version does" (
  tangle: Tangle,
  good: List<Bool>,
  bad: List<Bool>,
  values: u8,
  partings: u8?,
) with scenarios {
  loaded = tangle.assembled()
  options = plain_report.Options { values: values % 5, partings: partings.map(n => Size(n % 5)) }
  expected = plain_report.diff_text(loaded, run_with(loaded, good), run_with(loaded, bad), options)
  with_tool(() => {
    write_file("p.asm", loaded.source)
    for (run_name, choices) in [("good", good), ("bad", bad)] {
      write_file("input", input_for(choices))
      expect run_command("record p.asm -i input -o {run_name} --max-steps 150").exit_code == 0
    }

    limit = if options.partings is some(count) { " --partings {count}" } else { "" }
    expect run_command("diff good bad --values {options.values}{limit}").stdout == expected
  })
}

const old_good: [u8] = embed "../test/data/good.v1"
const old_bad: [u8] = embed "../test/data/bad.v1"

test "traces that the first version wrote still open, and can be compared with new ones"
    with scenarios {
  with_tool(() => {
    record_both()
    write_file("old_good", old_good)
    write_file("old_bad", old_bad)
    expect run_command(each("diff old_good old_bad", "diff old_good bad", "diff good old_bad"))
      == CommandResult { exit_code: 1, stdout: scores_report }
    expect run_command("diff good old_good").exit_code == 0
  })
}

test "show lists a new trace as it does an old one" with scenarios {
  with_tool(() => {
    record_both()
    write_file("old_good", old_good)
    range = each("", "--from 0 --to 0", "--to 122", "--to 123", "--from 123", "--from 9 --to 5")
    expect run_command("show good {range}") == run_command("show old_good {range}")
  })
}

const scores_chain: Str = embed "../examples/why.txt"

test "why leads from the example's input to its failure, in either format" with scenarios {
  with_tool(() => {
    record_both()
    write_file("old_good", old_good)
    write_file("old_bad", old_bad)
    expect run_command("why {each("good", "old_good")} {each("bad", "old_bad")}")
      == CommandResult { stdout: scores_chain }
  })
}

// Compares the example's good run with its run on this input.
fn why_of(input: Str, options: Str = "") -> CommandResult {
  expect run_command("record scores.asm -i good.txt -o good").exit_code == 0
  expect run_command("record scores.asm -i - -o bad", input: input).exit_code == 0
  run_command("why good bad {options}")
}

test "why --step leads to the fork before a unique step" with scenarios {
  with_tool(() => {
    expected = """
      Link 1 at good step 37, bad step 37
        in    ... > digits pass 2
        at    line 32: in r2
        good  r2 = 32
        bad   r2 = 48

      Link 2 at good step 38, bad step 38
        in    ... > digits pass 2
        at    line 33: bge r2, 48, digits
        good  32 >= 48: not taken
        bad   48 >= 48: taken

      The good run exited with 0 after 122 steps.
      The bad run exited with 1 after 126 steps.
      The chain has 2 links, and starts at byte 6 of the good input and byte 6 of the bad.

      """
    expect why_of("72 100 95\n", "--step 41 --depth 1") == CommandResult { stdout: expected }
  })
}

test "why leads to the address that a run faulted at" with scenarios {
  with_tool(() => {
    expected = """
      Link 1 at good step 37, bad step 37
        in    ... > line 26 not taken > digits pass 2
        at    line 32: in r2
        good  r2 = 32
        bad   r2 = 48

      Link 2 at good step 38, bad step 38
        in    ... > line 26 not taken > digits pass 2
        at    line 33: bge r2, 48, digits
        good  32 >= 48: not taken
        bad   48 >= 48: taken

      Link 3 at good step 41, bad step 86
        in    ... > scores pass 2 > line 7 not taken
        at    line 8: div r1, r1, 10
        good  r1 = 1
        bad   r1 = 1000000000

      The good run exited with 0 after 122 steps.
      The bad run used an address outside memory at line 9 after 86 steps.
      The chain has 3 links, and starts at byte 6 of the good input and byte 6 of the bad.

      """
    expect why_of("72 10000000000 95\n", "--depth 2") == CommandResult { stdout: expected }
  })
}

test "why leads to the first output that differs, from the end of an input" with scenarios {
  with_tool(() => {
    expected = """
      Link 1 at good step 72, bad step 72
        in    main > scores pass 4 > read_number from line 6
        at    line 25: in r2
        good  r2 = -1
        bad   r2 = 53

      Link 2 at good step 73, bad step 73
        in    main > scores pass 4 > read_number from line 6
        at    line 26: blt r2, 48, done
        good  -1 < 48: taken
        bad   53 < 48: not taken

      Link 3 at good step 75, bad step 81
        in    main > scores pass 4
        at    line 7: blt r1, 0, check
        good  -1 < 0: taken
        bad   5 < 0: not taken

      Link 4 at good step 121, bad step 139
        in    main > line 16 not taken
        at    line 17: out r3
        good  prints 3
        bad   prints 4

      The good run exited with 0 after 122 steps.
      The bad run exited with 0 after 140 steps.
      The chain has 4 links, and starts at the end of the good input and byte 10 of the bad.

      """
    expect why_of("72 10 95 5\n") == CommandResult { stdout: expected }
  })
}

test "why may have nothing to explain" with scenarios {
  with_tool(() => {
    (input, options) = each(
      ("72 10 95\n", ""),
      ("72 11 95\n", ""),  // Values differ, but nothing comes of it.
      ("72 100 95\n", "--step 1"),
      ("72 100 95\n", "--step 44"),
    )
    expect why_of(input, options) == CommandResult { exit_code: 1, stdout: "Nothing to explain.\n" }
  })
}

test "why refuses a step that the bad run doesn't have" with scenarios {
  with_tool(() => {
    expect why_of("72 100 95\n", "--step {each(0, 127)}")
      == refused("--step isn't in the bad run, which has 126 steps")
    expect run_command("why good bad --step 126").exit_code == 0
  })
}

fn write_unusable_traces() {
  var bytes = read_file_bytes("bad") else panic("it was just recorded")
  write_file("cut", bytes[..bytes.size - 1])
  write_file("long", concat([bytes, "x"]))
  bytes[bytes.size - 1] ^= 1
  write_file("damaged", bytes)
  write_file("other.asm", scores.replace("48", "47"))
  expect run_command("record other.asm -i bad.txt -o other").exit_code == 0
}

test "why refuses the files that diff does, and prints no report" with scenarios {
  with_tool(() => {
    record_both()
    write_unusable_traces()
    file = each("cut", "long", "damaged", "other", "missing", "scores.asm")
    files = each("good {file}", "{file} bad")
    expect run_command("why {files} {each("", "--step 41")}")
      == CommandResult { exit_code: 2, stderr: run_command("diff {files}").stderr }
  })
}

const tally = """
  fn main
  items:
    in r1
    blt r1, 0, done
    beq r1, 45, minus
    call twice
    jmp items
  minus:
    sub r2, r2, 1
    jmp items
  done:
    bgt r2, 0, print
    set r2, 0
  print:
    out r2
    ret

  fn twice
    add r2, r2, 2
    ret

  """

fn with_tallies(scene: fn()) {
  with_tool(() => {
    write_file("tally.asm", tally)
    expect run_command("record tally.asm -i - -o good", input: "a-").stdout == "1\n"
    expect run_command("record tally.asm -i - -o bad", input: "--a").stdout == "0\n"
    scene()
  })
}

test "--expand lists each stretch's steps under its heading" with scenarios {
  with_tallies(() => {
    expected = """
      Values differ at good step 1, bad step 1
        in    main > items pass 1
        at    line 3: in r1
        good  r1 = 97
        bad   r1 = 45

      Values differ at good step 2, bad step 2
        in    main > items pass 1
        at    line 4: blt r1, 0, done
        good  97 < 0: not taken
        bad   45 < 0: not taken

      Values differ at good step 3, bad step 3
        in    main > items pass 1 > line 4 not taken
        at    line 5: beq r1, 45, minus
        good  97 == 45: not taken
        bad   45 == 45: taken

      The runs part after that step.

      Only in the good run: steps 4 to 7 (4 steps)
        4\tmain > items pass 1 > line 4 not taken > line 5 not taken\tline 6: call twice\t
        5\tmain > items pass 1 > line 4 not taken > line 5 not taken > twice from line 6\tline 19: add r2, r2, 2\tr2 = 2
        6\tmain > items pass 1 > line 4 not taken > line 5 not taken > twice from line 6\tline 20: ret\t
        7\tmain > items pass 1 > line 4 not taken > line 5 not taken\tline 7: jmp items\t

      Only in the bad run: steps 4 to 5 (2 steps)
        4\tmain > items pass 1 > line 4 not taken > line 5 taken\tline 9: sub r2, r2, 1\tr2 = -1
        5\tmain > items pass 1 > line 4 not taken > line 5 taken\tline 10: jmp items\t

      They rejoin at good step 8, bad step 6
        in    main > items pass 2
        at    line 3: in r1

      The runs part after good step 14, bad step 12
        in    main > items pass 3
        at    line 4: blt r1, 0, done
        good  -1 < 0: taken
        bad   97 < 0: not taken

      Only in the bad run: steps 13 to 19 (7 steps)
        13\tmain > items pass 3 > line 4 not taken\tline 5: beq r1, 45, minus\t97 == 45: not taken
        14\tmain > items pass 3 > line 4 not taken > line 5 not taken\tline 6: call twice\t
        15\tmain > items pass 3 > line 4 not taken > line 5 not taken > twice from line 6\tline 19: add r2, r2, 2\tr2 = 0
        16\tmain > items pass 3 > line 4 not taken > line 5 not taken > twice from line 6\tline 20: ret\t
        17\tmain > items pass 3 > line 4 not taken > line 5 not taken\tline 7: jmp items\t
        18\tmain > items pass 4\tline 3: in r1\tr1 = -1
        19\tmain > items pass 4\tline 4: blt r1, 0, done\t-1 < 0: taken

      They rejoin at good step 15, bad step 20
        in    main
        at    line 12: bgt r2, 0, print

      The runs part after good step 15, bad step 20
        in    main
        at    line 12: bgt r2, 0, print
        good  1 > 0: taken
        bad   0 > 0: not taken

      Only in the bad run: step 21
        21\tmain > line 12 not taken\tline 13: set r2, 0\tr2 = 0

      They rejoin at good step 16, bad step 22
        in    main
        at    line 15: out r2

      The good run exited with 0 after 17 steps: 13 paired, 4 unique.
      The bad run exited with 0 after 23 steps: 13 paired, 10 unique.
      They part 3 times, and values differ in 8 pairs (3 shown).

      """
    expect run_command("diff good bad --expand") == CommandResult { exit_code: 1, stdout: expected }
  })
}

test "without --expand, those stretches have only their ends" with scenarios {
  with_tallies(() => {
    expected = """
      Values differ at good step 1, bad step 1
        in    main > items pass 1
        at    line 3: in r1
        good  r1 = 97
        bad   r1 = 45

      Values differ at good step 2, bad step 2
        in    main > items pass 1
        at    line 4: blt r1, 0, done
        good  97 < 0: not taken
        bad   45 < 0: not taken

      Values differ at good step 3, bad step 3
        in    main > items pass 1 > line 4 not taken
        at    line 5: beq r1, 45, minus
        good  97 == 45: not taken
        bad   45 == 45: taken

      The runs part after that step.

      Only in the good run: steps 4 to 7 (4 steps)
        from  line 6: call twice
        to    line 7: jmp items

      Only in the bad run: steps 4 to 5 (2 steps)
        from  line 9: sub r2, r2, 1
        to    line 10: jmp items

      They rejoin at good step 8, bad step 6
        in    main > items pass 2
        at    line 3: in r1

      The runs part after good step 14, bad step 12
        in    main > items pass 3
        at    line 4: blt r1, 0, done
        good  -1 < 0: taken
        bad   97 < 0: not taken

      Only in the bad run: steps 13 to 19 (7 steps)
        from  line 5: beq r1, 45, minus
        to    line 4: blt r1, 0, done

      They rejoin at good step 15, bad step 20
        in    main
        at    line 12: bgt r2, 0, print

      The runs part after good step 15, bad step 20
        in    main
        at    line 12: bgt r2, 0, print
        good  1 > 0: taken
        bad   0 > 0: not taken

      Only in the bad run: step 21
        at    line 13: set r2, 0

      They rejoin at good step 16, bad step 22
        in    main
        at    line 15: out r2

      The good run exited with 0 after 17 steps: 13 paired, 4 unique.
      The bad run exited with 0 after 23 steps: 13 paired, 10 unique.
      They part 3 times, and values differ in 8 pairs (3 shown).

      """
    expect run_command("diff good bad") == CommandResult { exit_code: 1, stdout: expected }
  })
}

test "--expand keeps to --partings and --depth" with scenarios {
  with_tallies(() => {
    expected = """
      The runs part after good step 3, bad step 3
        in    ... > items pass 1 > line 4 not taken
        at    line 5: beq r1, 45, minus
        good  45 == 45: taken
        bad   97 == 45: not taken

      Only in the good run: steps 4 to 5 (2 steps)
        4\t... > line 4 not taken > line 5 taken\tline 9: sub r2, r2, 1\tr2 = -1
        5\t... > line 4 not taken > line 5 taken\tline 10: jmp items\t

      Only in the bad run: steps 4 to 7 (4 steps)
        4\t... > line 4 not taken > line 5 not taken\tline 6: call twice\t
        5\t... > line 5 not taken > twice from line 6\tline 19: add r2, r2, 2\tr2 = 2
        6\t... > line 5 not taken > twice from line 6\tline 20: ret\t
        7\t... > line 4 not taken > line 5 not taken\tline 7: jmp items\t

      They rejoin at good step 6, bad step 8
        in    main > items pass 2
        at    line 3: in r1

      The good run exited with 0 after 23 steps: 13 paired, 10 unique.
      The bad run exited with 0 after 17 steps: 13 paired, 4 unique.
      They part 3 times (1 shown), and values differ in 8 pairs (0 shown).

      """
    expect run_command("diff bad good --expand --partings 1 --values 0 --depth 2")
      == CommandResult { exit_code: 1, stdout: expected }
  })
}

test "--expand adds nothing if the runs are the same" with scenarios {
  with_tallies(() => {
    expected = """
      The good run exited with 0 after 17 steps: 17 paired, 0 unique.
      The bad run exited with 0 after 17 steps: 17 paired, 0 unique.
      The runs are the same.

      """
    expect run_command("diff good good --expand") == CommandResult { stdout: expected }
  })
}

test "--expand lists a stretch that goes on to the end of its run" with scenarios {
  with_tallies(() => {
    expect run_command("record tally.asm -i - -o short --max-steps 4", input: "--a")
      == CommandResult { stderr: "The run reached the step limit at line 10 after 4 steps.\n" }
    expected = """
      Values differ at good step 1, bad step 1
        in    ... > items pass 1
        at    line 3: in r1
        good  r1 = 97
        bad   r1 = 45

      The runs part after good step 3, bad step 3
        in    ... > line 4 not taken
        at    line 5: beq r1, 45, minus
        good  97 == 45: not taken
        bad   45 == 45: taken

      Only in the good run: steps 4 to 17 (14 steps)
        4\t... > line 5 not taken\tline 6: call twice\t
        5\t... > twice from line 6\tline 19: add r2, r2, 2\tr2 = 2
        6\t... > twice from line 6\tline 20: ret\t
        7\t... > line 5 not taken\tline 7: jmp items\t
        8\t... > items pass 2\tline 3: in r1\tr1 = 45
        9\t... > items pass 2\tline 4: blt r1, 0, done\t45 < 0: not taken
        10\t... > line 4 not taken\tline 5: beq r1, 45, minus\t45 == 45: taken
        11\t... > line 5 taken\tline 9: sub r2, r2, 1\tr2 = 1
        12\t... > line 5 taken\tline 10: jmp items\t
        13\t... > items pass 3\tline 3: in r1\tr1 = -1
        14\t... > items pass 3\tline 4: blt r1, 0, done\t-1 < 0: taken
        15\tmain\tline 12: bgt r2, 0, print\t1 > 0: taken
        16\tmain\tline 15: out r2\tprints 1
        17\tmain\tline 16: ret\t

      Only in the bad run: step 4
        4\t... > line 5 taken\tline 9: sub r2, r2, 1\tr2 = -1

      The good run exited with 0 after 17 steps: 3 paired, 14 unique.
      The bad run reached the step limit at line 10 after 4 steps: 3 paired, 1 unique.
      They part 1 time, and values differ in 3 pairs (1 shown).

      """
    expect run_command("diff good short --expand --depth 1 --values 1")
      == CommandResult { exit_code: 1, stdout: expected }
  })
}

test "only diff takes --expand" with scenarios {
  with_tallies(() => {
    result = run_command("{each("show good", "why good bad", "record tally.asm -o t")} --expand")
    expect result.exit_code == 2 and result.stdout == "" and result.stderr.contains("--expand")
  })
}

test "--expand refuses the files that diff does, in the same words" with scenarios {
  with_tool(() => {
    record_both()
    write_unusable_traces()
    file = each("cut", "long", "damaged", "other", "missing", "scores.asm")
    files = each("good {file}", "{file} bad")
    plain = run_command("diff {files}")
    expect plain.exit_code == 2 and run_command("diff {files} --expand") == plain
  })
}
