// `diff`, without `--expand`.
import server/scenarios { CommandResult, read_file_bytes, run_command, write_file }
import ../main {
  diff_of, record_both, refused, scores_report, with_tool, write_old_traces, write_unusable_traces,
}
import ../plain_report
import ../tangles { Tangle, input_for, run_with }

test "diff shows where the example's runs part and rejoin" with scenarios {
  with_tool(() => {
    record_both()
    expect run_command("diff good bad") == CommandResult { exit_code: 1, stdout: scores_report }
  })
}

test "a run is the same as itself" with scenarios {
  with_tool(() => {
    record_both()
    expect run_command("diff bad bad") == CommandResult {
      stdout: """
        The good run exited with 1 after 126 steps: 126 paired, 0 unique.
        The bad run exited with 1 after 126 steps: 126 paired, 0 unique.
        The runs are the same.

        """,
    }
  })
}

test "the summary counts what the options hide" with scenarios {
  with_tool(() => {
    record_both()
    expect run_command("diff good bad --values 0 --partings 1 --depth 1").stdout == """
      The runs part after good step 38, bad step 38
        in    ... > digits pass 2
        at    line 33: bge r2, 48, digits
        good  32 >= 48: not taken
        bad   48 >= 48: taken

      Only in the bad run: steps 39 to 43 (5 steps)
        from  line 29: mul r1, r1, 10
        to    line 33: bge r2, 48, digits

      They rejoin at good step 39, bad step 44
        in    ... > read_number from line 6
        at    line 35: ret

      The good run exited with 0 after 122 steps: 120 paired, 2 unique.
      The bad run exited with 1 after 126 steps: 120 paired, 6 unique.
      They part 2 times (1 shown), and values differ in 17 pairs (0 shown).

      """
  })
}

test "runs that differ only in a value aren't the same" with scenarios {
  with_tool(() => {
    expect diff_of("in r1 / ret", "a", "b") == CommandResult {
      exit_code: 1,
      stdout: """
        Values differ at good step 1, bad step 1
          in    main
          at    line 2: in r1
          good  r1 = 97
          bad   r1 = 98

        The good run exited with 0 after 2 steps: 2 paired, 0 unique.
        The bad run exited with 0 after 2 steps: 2 paired, 0 unique.
        They part 0 times, and values differ in 1 pair.

        """,
    }
  })
}

test "a state machine's labels name each loop that its jumps have entered" with scenarios {
  with_tool(() => {
    states = List.filled_by(5, state => {
      "s{state}: / set r2, {state} / in r1 / blt r1, 0, done / "
        + "beq r1, 49, s{(2 * state + 1) % 5} / jmp s{2 * state % 5} / "
    })

    expect diff_of(states.join("") + "done: / out r2 / ret", "11010010", "11011010").exit_code == 1
    loops = "main > s0 pass 1 > line 5 not taken > line 6 taken > s1 pass 2 > line 11 not taken > s2 pass 1"
    expect run_command("diff good bad --values 1").stdout == """
      Values differ at good step 19, bad step 19
        in    {loops}
        at    line 22: in r1
        good  r1 = 48
        bad   r1 = 49

      The runs part after good step 21, bad step 21
        in    {loops} > line 23 not taken
        at    line 24: beq r1, 49, s2
        good  48 == 49: not taken
        bad   49 == 49: taken

      Only in the good run: steps 22 to 39 (18 steps)
        from  line 25: jmp s1
        to    line 5: blt r1, 0, done

      Only in the bad run: steps 22 to 38 (17 steps)
        from  line 15: set r2, 2
        to    line 23: blt r1, 0, done

      They rejoin at good step 40, bad step 39
        in    main
        at    line 33: out r2

      The good run exited with 0 after 41 steps: 23 paired, 18 unique.
      The bad run exited with 0 after 40 steps: 23 paired, 17 unique.
      They part 1 time, and values differ in 4 pairs (1 shown).

      """
  })
}

test "a fault parts the runs for good" with scenarios {
  with_tool(() => {
    expect diff_of("in r1 / nop / load r2, r1 / ret", "a", "").stdout.ends_with("""
      The runs part after good step 2, bad step 2
        in    main
        at    line 3: nop

      Only in the good run: steps 3 to 4 (2 steps)
        from  line 4: load r2, r1
        to    line 5: ret

      The good run exited with 0 after 4 steps: 2 paired, 2 unique.
      The bad run used an address outside memory at line 4 after 2 steps: 2 paired, 0 unique.
      They part 1 time, and values differ in 1 pair.

      """)
  })
}

test "a run with no steps parts at the start" with scenarios {
  with_tool(() => {
    expect diff_of("ret", "", "", "--max-steps 0").stdout == """
      Only in the good run: step 1
        at    line 2: ret

      The good run exited with 0 after 1 step: 0 paired, 1 unique.
      The bad run reached the step limit at line 2 after 0 steps: 0 paired, 0 unique.
      They part 1 time, and values differ in 0 pairs.

      """
  })
}

test "runs with the same steps and different endings aren't the same" with scenarios {
  with_tool(() => {
    expect diff_of("nop / div r1, 1, 0 / ret", "", "", "--max-steps 1").exit_code == 1
  })
}

test "diff prints what the plain version does" (
  tangle: Tangle,
  good: List<Bool>,
  bad: List<Bool>,
  values: u8,
  partings: u8?,
) with scenarios {
  loaded = tangle.assembled()
  options = plain_report.Options { values: values % 5, partings: partings.map(n => Size(n % 5)) }
  expected = plain_report.diff_text(loaded, run_with(loaded, good), run_with(loaded, bad), options)
  with_tool(() => {
    write_file("p.asm", loaded.source)
    for (run_name, choices) in [("good", good), ("bad", bad)] {
      write_file("input", input_for(choices))
      expect run_command("record p.asm -i input -o {run_name} --max-steps 150").exit_code == 0
    }

    limit = if options.partings is some(count) { " --partings {count}" } else { "" }
    expect run_command("diff good bad --values {options.values}{limit}").stdout == expected
  })
}

test "traces that the first version wrote still open, and can be compared with new ones"
    with scenarios {
  with_tool(() => {
    record_both()
    write_old_traces()
    expect run_command(each("diff old_good old_bad", "diff old_good bad", "diff good old_bad"))
      == CommandResult { exit_code: 1, stdout: scores_report }
    expect run_command("diff good old_good").exit_code == 0
  })
}

test "traces of different programs are refused" with scenarios {
  with_tool(() => {
    record_both()
    write_unusable_traces()
    expect run_command("diff good other")
      == refused("good and other are traces of different programs")
  })
}

test "a trace that's damaged near its end gets no summary" with scenarios {
  with_tool(() => {
    record_both()
    var bytes = read_file_bytes("bad") else panic("it was just recorded")
    is_cut = each(false, true)
    if is_cut { bytes.truncate(bytes.size - 1) } else { bytes[bytes.size - 1] ^= 1 }
    write_file("broken", bytes)

    result = run_command(each("diff good broken", "diff broken good", "diff bad broken"))
    expect CommandResult { ..result, stdout: "" }
      == refused(if is_cut { "broken is cut short" } else { "broken is damaged" })
    expect not result.stdout.contains(" paired, ")
  })
}
