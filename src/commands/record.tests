// `record`, and what it leaves under a trace's name.
import server/scenarios {
  CommandResult, becomes_true, check_all_or_nothing, power_loss, read_file, read_file_bytes,
  run_command, start_command, write_file,
}
import ../main { record_both, refused, with_tool }

// It prints, and then reads all of its input.
const reader = "fn main\nout 7\nagain:\nin r1\nbge r1, 0, again\nret"

// Returns once the run has printed, and is waiting for more input.
fn start_recording(out: Str) -> scenarios.HostProcess {
  write_file("reader.asm", reader)
  running = start_command("record reader.asm -i - -o {out}")
  running.type_text("a".repeat(20_000))
  expect becomes_true(1s, () => running.stdout() == "7\n")
  running
}

test "record prints the program's output, and says how the run ended" with scenarios {
  with_tool(() => {
    expect run_command("record scores.asm -i good.txt -o t")
      == CommandResult { stdout: "3\n", stderr: "The run exited with 0 after 122 steps.\n" }
    expect run_command("record scores.asm -i - -o t", input: "72 100 95\n")
      == CommandResult { stderr: "The run exited with 1 after 126 steps.\n" }
    expect run_command("record scores.asm -o t --max-steps 1")
      == CommandResult { stderr: "The run reached the step limit at line 24 after 1 step.\n" }
  })
}

test "record refuses what it can't use" with scenarios {
  with_tool(() => {
    write_file("typo.asm", "fn main\nreturn")
    expect run_command("record typo.asm -o t")
      == refused("typo.asm: line 2: return isn't an instruction")
    expect run_command("record x -o t") == refused("x: no such file or folder")
    expect run_command("record scores.asm -i x -o t") == refused("x: no such file or folder")
    expect run_command("record scores.asm -o t --max-steps -1").exit_code == 2
    expect read_file("t") is none
  })
}

test "a trace never replaces the program or its input" with scenarios {
  with_tool(() => {
    victim = each("scores.asm", "good.txt")
    before = read_file(victim)
    expect run_command("record scores.asm -i good.txt -o ./{victim}")
      == refused("the trace would overwrite {victim}")
    expect read_file(victim) == before
  })
}

test "whatever fails, a trace is saved whole or not at all" with scenarios {
  with_tool(() => {
    write_file("t", "")  // This is also what a record that's cut off leaves of an earlier trace.
    check_all_or_nothing("record scores.asm -i good.txt -o t")
  })
}

test "whatever fails, a new name gets the whole trace or no file" with scenarios {
  with_tool(() => {
    record_both()
    recorded = simulate(() => run_command("record scores.asm -i good.txt -o t"))
    if each(false, true) { power_loss() }
    if recorded.exit_code == 0 or read_file_bytes("t") is not none {
      expect read_file_bytes("t") == read_file_bytes("good")
    }

    expect run_command("record scores.asm -i good.txt -o t").exit_code == 0
    expect read_file_bytes("t") == read_file_bytes("good")
  })
}

test "an interrupted record doesn't leave the earlier trace in its place" with scenarios {
  with_tool(() => {
    record_both()
    running = start_recording("bad")
    running.signal(:int)
    expect running.wait_for_exit(1s) is not none
    command = each("show bad", "diff good bad", "diff bad good --expand", "why good bad")
    expect run_command(command) == refused("bad isn't a trace")
  })
}

test "whatever fails once a run has begun, its name gives its whole trace or is refused"
    with scenarios {
  with_tool(() => {
    record_both()
    (earlier, whole) = (run_command("show bad"), run_command("show good"))
    recorded = simulate(() => run_command("record scores.asm -i good.txt -o bad"))
    if each(false, true) { power_loss() }

    found = run_command("show bad")
    has_begun = not recorded.stdout.is_empty()
    if recorded.exit_code == 0 {
      expect found == whole
    } else {
      expect found == whole or found.exit_code == 2 or (found == earlier and not has_begun)
    }
  })
}

test "of two records to one name at once, each saves its whole trace as it finishes"
    with scenarios {
  with_tool(() => {
    record_both()
    running = start_recording("bad")
    expect run_command("record scores.asm -i good.txt -o bad").exit_code == 0
    expect read_file_bytes("bad") == read_file_bytes("good")

    running.close_input()
    expect running.wait_for_exit(1s) == 0
    expect run_command("show bad --from 50000").stderr
      == "The run exited with 0 after 40,004 steps.\n"
  })
}

test "a record that's refused leaves the earlier trace alone" with scenarios {
  with_tool(() => {
    record_both()
    before = read_file_bytes("bad")
    write_file("typo.asm", "fn main\nreturn")
    arguments =
      each("typo.asm", "x", "scores.asm -i x", "scores.asm -i .", "scores.asm --max-steps -1")
    expect run_command("record {arguments} -o bad").exit_code == 2
    expect read_file_bytes("bad") == before
  })
}
