// `diff --expand`.
import server/scenarios { CommandResult, run_command, write_file }
import ../main { record_both, with_tool, write_unusable_traces }

const tally = """
  fn main
  items:
    in r1
    blt r1, 0, done
    beq r1, 45, minus
    call twice
    jmp items
  minus:
    sub r2, r2, 1
    jmp items
  done:
    bgt r2, 0, print
    set r2, 0
  print:
    out r2
    ret

  fn twice
    add r2, r2, 2
    ret

  """

fn with_tallies(scene: fn()) {
  with_tool(() => {
    write_file("tally.asm", tally)
    expect run_command("record tally.asm -i - -o good", input: "a-").stdout == "1\n"
    expect run_command("record tally.asm -i - -o bad", input: "--a").stdout == "0\n"
    scene()
  })
}

test "--expand lists each stretch's steps under its heading" with scenarios {
  with_tallies(() => {
    expected = """
      Values differ at good step 1, bad step 1
        in    main > items pass 1
        at    line 3: in r1
        good  r1 = 97
        bad   r1 = 45

      Values differ at good step 2, bad step 2
        in    main > items pass 1
        at    line 4: blt r1, 0, done
        good  97 < 0: not taken
        bad   45 < 0: not taken

      Values differ at good step 3, bad step 3
        in    main > items pass 1 > line 4 not taken
        at    line 5: beq r1, 45, minus
        good  97 == 45: not taken
        bad   45 == 45: taken

      The runs part after that step.

      Only in the good run: steps 4 to 7 (4 steps)
        4\tmain > items pass 1 > line 4 not taken > line 5 not taken\tline 6: call twice\t
        5\tmain > items pass 1 > line 4 not taken > line 5 not taken > twice from line 6\tline 19: add r2, r2, 2\tr2 = 2
        6\tmain > items pass 1 > line 4 not taken > line 5 not taken > twice from line 6\tline 20: ret\t
        7\tmain > items pass 1 > line 4 not taken > line 5 not taken\tline 7: jmp items\t

      Only in the bad run: steps 4 to 5 (2 steps)
        4\tmain > items pass 1 > line 4 not taken > line 5 taken\tline 9: sub r2, r2, 1\tr2 = -1
        5\tmain > items pass 1 > line 4 not taken > line 5 taken\tline 10: jmp items\t

      They rejoin at good step 8, bad step 6
        in    main > items pass 2
        at    line 3: in r1

      The runs part after good step 14, bad step 12
        in    main > items pass 3
        at    line 4: blt r1, 0, done
        good  -1 < 0: taken
        bad   97 < 0: not taken

      Only in the bad run: steps 13 to 19 (7 steps)
        13\tmain > items pass 3 > line 4 not taken\tline 5: beq r1, 45, minus\t97 == 45: not taken
        14\tmain > items pass 3 > line 4 not taken > line 5 not taken\tline 6: call twice\t
        15\tmain > items pass 3 > line 4 not taken > line 5 not taken > twice from line 6\tline 19: add r2, r2, 2\tr2 = 0
        16\tmain > items pass 3 > line 4 not taken > line 5 not taken > twice from line 6\tline 20: ret\t
        17\tmain > items pass 3 > line 4 not taken > line 5 not taken\tline 7: jmp items\t
        18\tmain > items pass 4\tline 3: in r1\tr1 = -1
        19\tmain > items pass 4\tline 4: blt r1, 0, done\t-1 < 0: taken

      They rejoin at good step 15, bad step 20
        in    main
        at    line 12: bgt r2, 0, print

      The runs part after good step 15, bad step 20
        in    main
        at    line 12: bgt r2, 0, print
        good  1 > 0: taken
        bad   0 > 0: not taken

      Only in the bad run: step 21
        21\tmain > line 12 not taken\tline 13: set r2, 0\tr2 = 0

      They rejoin at good step 16, bad step 22
        in    main
        at    line 15: out r2

      The good run exited with 0 after 17 steps: 13 paired, 4 unique.
      The bad run exited with 0 after 23 steps: 13 paired, 10 unique.
      They part 3 times, and values differ in 8 pairs (3 shown).

      """
    expect run_command("diff good bad --expand") == CommandResult { exit_code: 1, stdout: expected }
  })
}

test "without --expand, those stretches have only their ends" with scenarios {
  with_tallies(() => {
    expected = """
      Values differ at good step 1, bad step 1
        in    main > items pass 1
        at    line 3: in r1
        good  r1 = 97
        bad   r1 = 45

      Values differ at good step 2, bad step 2
        in    main > items pass 1
        at    line 4: blt r1, 0, done
        good  97 < 0: not taken
        bad   45 < 0: not taken

      Values differ at good step 3, bad step 3
        in    main > items pass 1 > line 4 not taken
        at    line 5: beq r1, 45, minus
        good  97 == 45: not taken
        bad   45 == 45: taken

      The runs part after that step.

      Only in the good run: steps 4 to 7 (4 steps)
        from  line 6: call twice
        to    line 7: jmp items

      Only in the bad run: steps 4 to 5 (2 steps)
        from  line 9: sub r2, r2, 1
        to    line 10: jmp items

      They rejoin at good step 8, bad step 6
        in    main > items pass 2
        at    line 3: in r1

      The runs part after good step 14, bad step 12
        in    main > items pass 3
        at    line 4: blt r1, 0, done
        good  -1 < 0: taken
        bad   97 < 0: not taken

      Only in the bad run: steps 13 to 19 (7 steps)
        from  line 5: beq r1, 45, minus
        to    line 4: blt r1, 0, done

      They rejoin at good step 15, bad step 20
        in    main
        at    line 12: bgt r2, 0, print

      The runs part after good step 15, bad step 20
        in    main
        at    line 12: bgt r2, 0, print
        good  1 > 0: taken
        bad   0 > 0: not taken

      Only in the bad run: step 21
        at    line 13: set r2, 0

      They rejoin at good step 16, bad step 22
        in    main
        at    line 15: out r2

      The good run exited with 0 after 17 steps: 13 paired, 4 unique.
      The bad run exited with 0 after 23 steps: 13 paired, 10 unique.
      They part 3 times, and values differ in 8 pairs (3 shown).

      """
    expect run_command("diff good bad") == CommandResult { exit_code: 1, stdout: expected }
  })
}

test "--expand keeps to --partings and --depth" with scenarios {
  with_tallies(() => {
    expected = """
      The runs part after good step 3, bad step 3
        in    ... > items pass 1 > line 4 not taken
        at    line 5: beq r1, 45, minus
        good  45 == 45: taken
        bad   97 == 45: not taken

      Only in the good run: steps 4 to 5 (2 steps)
        4\t... > line 4 not taken > line 5 taken\tline 9: sub r2, r2, 1\tr2 = -1
        5\t... > line 4 not taken > line 5 taken\tline 10: jmp items\t

      Only in the bad run: steps 4 to 7 (4 steps)
        4\t... > line 4 not taken > line 5 not taken\tline 6: call twice\t
        5\t... > line 5 not taken > twice from line 6\tline 19: add r2, r2, 2\tr2 = 2
        6\t... > line 5 not taken > twice from line 6\tline 20: ret\t
        7\t... > line 4 not taken > line 5 not taken\tline 7: jmp items\t

      They rejoin at good step 6, bad step 8
        in    main > items pass 2
        at    line 3: in r1

      The good run exited with 0 after 23 steps: 13 paired, 10 unique.
      The bad run exited with 0 after 17 steps: 13 paired, 4 unique.
      They part 3 times (1 shown), and values differ in 8 pairs (0 shown).

      """
    expect run_command("diff bad good --expand --partings 1 --values 0 --depth 2")
      == CommandResult { exit_code: 1, stdout: expected }
  })
}

test "--expand adds nothing if the runs are the same" with scenarios {
  with_tallies(() => {
    expected = """
      The good run exited with 0 after 17 steps: 17 paired, 0 unique.
      The bad run exited with 0 after 17 steps: 17 paired, 0 unique.
      The runs are the same.

      """
    expect run_command("diff good good --expand") == CommandResult { stdout: expected }
  })
}

test "--expand lists a stretch that goes on to the end of its run" with scenarios {
  with_tallies(() => {
    expect run_command("record tally.asm -i - -o short --max-steps 4", input: "--a")
      == CommandResult { stderr: "The run reached the step limit at line 10 after 4 steps.\n" }
    expected = """
      Values differ at good step 1, bad step 1
        in    ... > items pass 1
        at    line 3: in r1
        good  r1 = 97
        bad   r1 = 45

      The runs part after good step 3, bad step 3
        in    ... > line 4 not taken
        at    line 5: beq r1, 45, minus
        good  97 == 45: not taken
        bad   45 == 45: taken

      Only in the good run: steps 4 to 17 (14 steps)
        4\t... > line 5 not taken\tline 6: call twice\t
        5\t... > twice from line 6\tline 19: add r2, r2, 2\tr2 = 2
        6\t... > twice from line 6\tline 20: ret\t
        7\t... > line 5 not taken\tline 7: jmp items\t
        8\t... > items pass 2\tline 3: in r1\tr1 = 45
        9\t... > items pass 2\tline 4: blt r1, 0, done\t45 < 0: not taken
        10\t... > line 4 not taken\tline 5: beq r1, 45, minus\t45 == 45: taken
        11\t... > line 5 taken\tline 9: sub r2, r2, 1\tr2 = 1
        12\t... > line 5 taken\tline 10: jmp items\t
        13\t... > items pass 3\tline 3: in r1\tr1 = -1
        14\t... > items pass 3\tline 4: blt r1, 0, done\t-1 < 0: taken
        15\tmain\tline 12: bgt r2, 0, print\t1 > 0: taken
        16\tmain\tline 15: out r2\tprints 1
        17\tmain\tline 16: ret\t

      Only in the bad run: step 4
        4\t... > line 5 taken\tline 9: sub r2, r2, 1\tr2 = -1

      The good run exited with 0 after 17 steps: 3 paired, 14 unique.
      The bad run reached the step limit at line 10 after 4 steps: 3 paired, 1 unique.
      They part 1 time, and values differ in 3 pairs (1 shown).

      """
    expect run_command("diff good short --expand --depth 1 --values 1")
      == CommandResult { exit_code: 1, stdout: expected }
  })
}

test "only diff takes --expand" with scenarios {
  with_tallies(() => {
    result = run_command("{each("show good", "why good bad", "record tally.asm -o t")} --expand")
    expect result.exit_code == 2 and result.stdout == "" and result.stderr.contains("--expand")
  })
}

test "--expand refuses the files that diff does, in the same words" with scenarios {
  with_tool(() => {
    record_both()
    write_unusable_traces()
    file = each("cut", "long", "damaged", "other", "missing", "scores.asm")
    files = each("good {file}", "{file} bad")
    unexpanded = run_command("diff {files}")
    expect unexpanded.exit_code == 2 and run_command("diff {files} --expand") == unexpanded
  })
}
