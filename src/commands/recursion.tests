// The commands together, on a recursive program whose bad run divides by zero.
import server/scenarios { CommandResult, run_command, write_file }
import ../main { refused, with_tool }

// It divides by 10 less the sum of its input's digits.
const sum = """
  fn main
    call sum
    sub r3, 10, r2
    div r4, -100, r3
    out r4
    ret

  fn sum
    in r1
    blt r1, 0, done
    sub r1, r1, 48
    add r2, r2, r1
    call sum
  done:
    ret

  """

fn with_sums(scene: fn()) {
  with_tool(() => {
    write_file("sum.asm", sum)
    expect run_command("record sum.asm -i - -o good", input: "111")
      == CommandResult { stdout: "-14\n", stderr: "The run exited with 0 after 26 steps.\n" }
    expect run_command("record sum.asm -i - -o bad", input: "3331")
      == CommandResult { stderr: "The run divided by zero at line 4 after 29 steps.\n" }
    scene()
  })
}

test "diff rejoins after a deeper recursion, and parts again at the fault" with scenarios {
  with_sums(() => {
    expected = """
      The runs part after good step 18, bad step 18
        in    main > sum from line 2 > line 10 not taken > sum from line 13 > line 10 not taken > sum from line 13 > line 10 not taken > sum from line 13
        at    line 10: blt r1, 0, done
        good  -1 < 0: taken
        bad   49 < 0: not taken

      Only in the bad run: steps 19 to 24 (6 steps)
        from  line 11: sub r1, r1, 48
        to    line 15: ret

      They rejoin at good step 19, bad step 25
        in    main > sum from line 2 > line 10 not taken > sum from line 13 > line 10 not taken > sum from line 13 > line 10 not taken > sum from line 13
        at    line 15: ret

      The runs part after good step 23, bad step 29
        in    main
        at    line 3: sub r3, 10, r2
        good  r3 = 7
        bad   r3 = 0

      Only in the good run: steps 24 to 26 (3 steps)
        from  line 4: div r4, -100, r3
        to    line 6: ret

      The good run exited with 0 after 26 steps: 23 paired, 3 unique.
      The bad run divided by zero at line 4 after 29 steps: 23 paired, 6 unique.
      They part 2 times, and values differ in 15 pairs (0 shown).

      """
    expect run_command("diff good bad --values 0")
      == CommandResult { exit_code: 1, stdout: expected }
  })
}

test "why leaves out a link whose instruction it has shown, unless it's the last" with scenarios {
  with_sums(() => {
    expected = """
      Link 1 at good step 2, bad step 2
        in    ... > sum from line 2
        at    line 9: in r1
        good  r1 = 49
        bad   r1 = 51

      Link 2 at good step 4, bad step 4
        in    ... > line 10 not taken
        at    line 11: sub r1, r1, 48
        good  r1 = 1
        bad   r1 = 3

      Link 3 at good step 5, bad step 5
        in    ... > line 10 not taken
        at    line 12: add r2, r2, r1
        good  r2 = 1
        bad   r2 = 3

      Link 5 at good step 15, bad step 15
        in    ... > line 10 not taken
        at    line 12: add r2, r2, r1
        good  r2 = 3
        bad   r2 = 9

      The good run exited with 0 after 26 steps.
      The bad run divided by zero at line 4 after 29 steps.
      The chain has 5 links (4 shown), and starts at byte 1 of the good input and byte 1 of the bad.

      """
    expect run_command("why good bad --step 15 --depth 1") == CommandResult { stdout: expected }
  })
}

test "a fault that both runs have leaves nothing to explain" with scenarios {
  with_sums(() => {
    expect run_command("why bad bad")
      == CommandResult { exit_code: 1, stdout: "Nothing to explain.\n" }
  })
}

test "a record with no input doesn't replace its program either" with scenarios {
  with_sums(() => {
    expect run_command("record sum.asm -o sum.asm") == refused("the trace would overwrite sum.asm")
  })
}

test "a new comment makes it another program" with scenarios {
  with_sums(() => {
    write_file("noted.asm", sum + "; Only this comment is new.\n")
    expect run_command("record noted.asm -i - -o noted", input: "111").stdout == "-14\n"
    expect run_command("diff good noted")
      == refused("good and noted are traces of different programs")
  })
}
