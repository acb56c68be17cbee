// These tests run the real main on a simulated machine.
import server/scenarios { CommandResult, check_all_or_nothing, read_file, run_command, write_file }

const scores: Str = embed "../examples/scores.asm"

fn with_tool(scene: fn()) {
  files = [("scores.asm", scores), ("good.txt", "72 10 95\n"), ("bad.txt", "72 100 95\n")]
  scenarios.run(main, autostart: false, files: files.map(x => (x.0, x.1.bytes)), scene)
}

fn refused(message: Str) -> CommandResult {
  CommandResult { exit_code: 2, stderr: "tracealign: {message}\n" }
}

test "record prints the program's output, and says how the run ended" with scenarios {
  with_tool(() => {
    expect run_command("record scores.asm -i good.txt -o t")
      == CommandResult { stdout: "3\n", stderr: "The run exited with 0 after 122 steps.\n" }
    expect run_command("record scores.asm -i - -o t", input: "72 100 95\n")
      == CommandResult { stderr: "The run exited with 1 after 126 steps.\n" }
    expect run_command("record scores.asm -o t --max-steps 1")
      == CommandResult { stderr: "The run reached the step limit at line 24 after 1 step.\n" }
  })
}

test "record refuses what it can't use" with scenarios {
  with_tool(() => {
    write_file("typo.asm", "fn main\nreturn")
    expect run_command("record typo.asm -o t")
      == refused("typo.asm: line 2: return isn't an instruction")
    expect run_command("record x -o t") == refused("x: no such file or folder")
    expect run_command("record scores.asm -i x -o t") == refused("x: no such file or folder")
    expect run_command("record scores.asm -o t --max-steps -1").exit_code == 2
    expect read_file("t") is none
  })
}

test "a trace never replaces the program or its input" with scenarios {
  with_tool(() => {
    victim = each("scores.asm", "good.txt")
    before = read_file(victim)
    expect run_command("record scores.asm -i good.txt -o ./{victim}")
      == refused("the trace would overwrite {victim}")
    expect read_file(victim) == before
  })
}

test "whatever fails, a trace is saved whole or not at all" with scenarios {
  with_tool(() => check_all_or_nothing("record scores.asm -i good.txt -o t"))
}

fn record_both() {
  expect run_command("record scores.asm -i good.txt -o good").exit_code == 0
  expect run_command("record scores.asm -i bad.txt -o bad").exit_code == 0
}

test "show labels each step with its calls, branches and loop passes" with scenarios {
  with_tool(() => {
    record_both()
    digits = "main > scores pass 2 > read_number from line 6 > line 26 not taken > digits pass 2"
    expect run_command("show good --from 38 --to 43") == CommandResult {
      stdout: """
        38\t{digits}\tline 33: bge r2, 48, digits\t32 >= 48: not taken
        39\tmain > scores pass 2 > read_number from line 6\tline 35: ret\t
        40\tmain > scores pass 2\tline 7: blt r1, 0, check\t10 < 0: not taken
        41\tmain > scores pass 2 > line 7 not taken\tline 8: div r1, r1, 10\tr1 = 1
        42\tmain > scores pass 2 > line 7 not taken\tline 9: load r2, r1\tr2 = 0 from address 1
        43\tmain > scores pass 2 > line 7 not taken\tline 10: add r2, r2, 1\tr2 = 1

        """,
    }

    expect run_command("show good --from 121") == CommandResult {
      stdout: """
        121\tmain > line 16 not taken\tline 17: out r3\tprints 3
        122\tmain > line 16 not taken\tline 18: halt 0\texits with 0

        """,
      stderr: "The run exited with 0 after 122 steps.\n",
    }
  })
}

test "--depth keeps the innermost parts of a label" with scenarios {
  with_tool(() => {
    record_both()
    (depth, context) = each(
      (0, "..."),
      (2, "... > scores pass 2 > line 7 not taken"),
      (3, "main > scores pass 2 > line 7 not taken"),
    )
    expect run_command("show good --from 44 --to 44 --depth {depth}").stdout
      == "44\t{context}\tline 11: store r1, r2\t1 to address 1\n"
  })
}

test "show refuses a file that isn't a trace" with scenarios {
  with_tool(() => {
    expect run_command("show scores.asm") == refused("scores.asm isn't a trace")
  })
}
