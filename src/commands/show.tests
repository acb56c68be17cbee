// `show`, on the example.
import server/scenarios { CommandResult, run_command }
import ../main { record_both, refused, with_tool, write_old_traces }

test "show labels each step with its calls, branches and loop passes" with scenarios {
  with_tool(() => {
    record_both()
    digits = "main > scores pass 2 > read_number from line 6 > line 26 not taken > digits pass 2"
    expect run_command("show good --from 38 --to 43") == CommandResult {
      stdout: """
        38\t{digits}\tline 33: bge r2, 48, digits\t32 >= 48: not taken
        39\tmain > scores pass 2 > read_number from line 6\tline 35: ret\t
        40\tmain > scores pass 2\tline 7: blt r1, 0, check\t10 < 0: not taken
        41\tmain > scores pass 2 > line 7 not taken\tline 8: div r1, r1, 10\tr1 = 1
        42\tmain > scores pass 2 > line 7 not taken\tline 9: load r2, r1\tr2 = 0 from address 1
        43\tmain > scores pass 2 > line 7 not taken\tline 10: add r2, r2, 1\tr2 = 1

        """,
    }

    expect run_command("show good --from 121") == CommandResult {
      stdout: """
        121\tmain > line 16 not taken\tline 17: out r3\tprints 3
        122\tmain > line 16 not taken\tline 18: halt 0\texits with 0

        """,
      stderr: "The run exited with 0 after 122 steps.\n",
    }
  })
}

test "--depth keeps the innermost parts of a label" with scenarios {
  with_tool(() => {
    record_both()
    (depth, context) = each(
      (0, "..."),
      (2, "... > scores pass 2 > line 7 not taken"),
      (3, "main > scores pass 2 > line 7 not taken"),
    )
    expect run_command("show good --from 44 --to 44 --depth {depth}").stdout
      == "44\t{context}\tline 11: store r1, r2\t1 to address 1\n"
  })
}

test "show lists a new trace as it does an old one" with scenarios {
  with_tool(() => {
    record_both()
    write_old_traces()
    range = each("", "--from 0 --to 0", "--to 122", "--to 123", "--from 123", "--from 9 --to 5")
    expect run_command("show good {range}") == run_command("show old_good {range}")
  })
}

test "show refuses a file that isn't a trace" with scenarios {
  with_tool(() => {
    expect run_command("show scores.asm") == refused("scores.asm isn't a trace")
  })
}
