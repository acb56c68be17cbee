// These tests run the real main on a simulated machine.
import server/scenarios { CommandResult, check_all_or_nothing, read_file, run_command, write_file }

const scores: Str = embed "../examples/scores.asm"

fn with_tool(scene: fn()) {
  files = [("scores.asm", scores), ("good.txt", "72 10 95\n"), ("bad.txt", "72 100 95\n")]
  scenarios.run(main, autostart: false, files: files.map(x => (x.0, x.1.bytes)), scene)
}

fn refused(message: Str) -> CommandResult {
  CommandResult { exit_code: 2, stderr: "tracealign: {message}\n" }
}

test "record prints the program's output, and says how the run ended" with scenarios {
  with_tool(() => {
    expect run_command("record scores.asm -i good.txt -o t")
      == CommandResult { stdout: "3\n", stderr: "The run exited with 0 after 122 steps.\n" }
    expect run_command("record scores.asm -i - -o t", input: "72 100 95\n")
      == CommandResult { stderr: "The run exited with 1 after 126 steps.\n" }
    expect run_command("record scores.asm -o t --max-steps 1")
      == CommandResult { stderr: "The run reached the step limit at line 24 after 1 step.\n" }
  })
}

test "record refuses what it can't use" with scenarios {
  with_tool(() => {
    write_file("typo.asm", "fn main\nreturn")
    expect run_command("record typo.asm -o t")
      == refused("typo.asm: line 2: return isn't an instruction")
    expect run_command("record x -o t") == refused("x: no such file or folder")
    expect run_command("record scores.asm -i x -o t") == refused("x: no such file or folder")
    expect run_command("record scores.asm -o t --max-steps -1").exit_code == 2
    expect read_file("t") is none
  })
}

test "a trace never replaces the program or its input" with scenarios {
  with_tool(() => {
    victim = each("scores.asm", "good.txt")
    before = read_file(victim)
    expect run_command("record scores.asm -i good.txt -o ./{victim}")
      == refused("the trace would overwrite {victim}")
    expect read_file(victim) == before
  })
}

test "whatever fails, a trace is saved whole or not at all" with scenarios {
  with_tool(() => check_all_or_nothing("record scores.asm -i good.txt -o t"))
}
