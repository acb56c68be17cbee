// `why`, on the example.
import server/scenarios { CommandResult, run_command }
import ../main { record_both, refused, with_tool, write_old_traces, write_unusable_traces }

const scores_chain: Str = embed "../../examples/why.txt"

// Compares the example's good run with its run on this input.
fn why_of(input: Str, options: Str = "") -> CommandResult {
  expect run_command("record scores.asm -i good.txt -o good").exit_code == 0
  expect run_command("record scores.asm -i - -o bad", input: input).exit_code == 0
  run_command("why good bad {options}")
}

test "why leads from the example's input to its failure, in either format" with scenarios {
  with_tool(() => {
    record_both()
    write_old_traces()
    expect run_command("why {each("good", "old_good")} {each("bad", "old_bad")}")
      == CommandResult { stdout: scores_chain }
  })
}

test "why --step leads to the fork before a unique step" with scenarios {
  with_tool(() => {
    expected = """
      Link 1 at good step 37, bad step 37
        in    ... > digits pass 2
        at    line 32: in r2
        good  r2 = 32
        bad   r2 = 48

      Link 2 at good step 38, bad step 38
        in    ... > digits pass 2
        at    line 33: bge r2, 48, digits
        good  32 >= 48: not taken
        bad   48 >= 48: taken

      The good run exited with 0 after 122 steps.
      The bad run exited with 1 after 126 steps.
      The chain has 2 links, and starts at byte 6 of the good input and byte 6 of the bad.

      """
    expect why_of("72 100 95\n", "--step 41 --depth 1") == CommandResult { stdout: expected }
  })
}

test "why leads to the address that a run faulted at" with scenarios {
  with_tool(() => {
    expected = """
      Link 1 at good step 37, bad step 37
        in    ... > line 26 not taken > digits pass 2
        at    line 32: in r2
        good  r2 = 32
        bad   r2 = 48

      Link 2 at good step 38, bad step 38
        in    ... > line 26 not taken > digits pass 2
        at    line 33: bge r2, 48, digits
        good  32 >= 48: not taken
        bad   48 >= 48: taken

      Link 3 at good step 41, bad step 86
        in    ... > scores pass 2 > line 7 not taken
        at    line 8: div r1, r1, 10
        good  r1 = 1
        bad   r1 = 1000000000

      The good run exited with 0 after 122 steps.
      The bad run used an address outside memory at line 9 after 86 steps.
      The chain has 3 links, and starts at byte 6 of the good input and byte 6 of the bad.

      """
    expect why_of("72 10000000000 95\n", "--depth 2") == CommandResult { stdout: expected }
  })
}

test "why leads to the first output that differs, from the end of an input" with scenarios {
  with_tool(() => {
    expected = """
      Link 1 at good step 72, bad step 72
        in    main > scores pass 4 > read_number from line 6
        at    line 25: in r2
        good  r2 = -1
        bad   r2 = 53

      Link 2 at good step 73, bad step 73
        in    main > scores pass 4 > read_number from line 6
        at    line 26: blt r2, 48, done
        good  -1 < 48: taken
        bad   53 < 48: not taken

      Link 3 at good step 75, bad step 81
        in    main > scores pass 4
        at    line 7: blt r1, 0, check
        good  -1 < 0: taken
        bad   5 < 0: not taken

      Link 4 at good step 121, bad step 139
        in    main > line 16 not taken
        at    line 17: out r3
        good  prints 3
        bad   prints 4

      The good run exited with 0 after 122 steps.
      The bad run exited with 0 after 140 steps.
      The chain has 4 links, and starts at the end of the good input and byte 10 of the bad.

      """
    expect why_of("72 10 95 5\n") == CommandResult { stdout: expected }
  })
}

test "why may have nothing to explain" with scenarios {
  with_tool(() => {
    (input, options) = each(
      ("72 10 95\n", ""),
      ("72 11 95\n", ""),  // Values differ, but nothing comes of it.
      ("72 100 95\n", "--step 1"),
      ("72 100 95\n", "--step 44"),
    )
    expect why_of(input, options) == CommandResult { exit_code: 1, stdout: "Nothing to explain.\n" }
  })
}

test "why refuses a step that the bad run doesn't have" with scenarios {
  with_tool(() => {
    expect why_of("72 100 95\n", "--step {each(0, 127)}")
      == refused("--step isn't in the bad run, which has 126 steps")
    expect run_command("why good bad --step 126").exit_code == 0
  })
}

test "why refuses the files that diff does, and prints no report" with scenarios {
  with_tool(() => {
    record_both()
    write_unusable_traces()
    file = each("cut", "long", "damaged", "other", "missing", "scores.asm")
    files = each("good {file}", "{file} bad")
    expect run_command("why {files} {each("", "--step 41")}")
      == CommandResult { exit_code: 2, stderr: run_command("diff {files}").stderr }
  })
}
