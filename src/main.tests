// Runs the real main on a simulated machine, for the tests in commands/.
import server/scenarios { CommandResult, read_file_bytes, run_command, write_file }
import ./sketches { main_text }

const scores: Str = embed "../examples/scores.asm"
pub const scores_report: Str = embed "../examples/report.txt"
const old_good: [u8] = embed "../test/data/good.v1"
const old_bad: [u8] = embed "../test/data/bad.v1"

// Runs `scene` in a folder that has the example's program and its two inputs.
pub fn with_tool(scene: fn()) {
  files = [("scores.asm", scores), ("good.txt", "72 10 95\n"), ("bad.txt", "72 100 95\n")]
  scenarios.run(main, autostart: false, files: files.map(x => (x.0, x.1.bytes)), scene)
}

pub fn refused(message: Str) -> CommandResult {
  CommandResult { exit_code: 2, stderr: "tracealign: {message}\n" }
}

// Records the example's runs as `good` and `bad`.
pub fn record_both() {
  expect run_command("record scores.asm -i good.txt -o good").exit_code == 0
  expect run_command("record scores.asm -i bad.txt -o bad").exit_code == 0
}

// The same runs, as the first version of the tool recorded them.
pub fn write_old_traces() {
  write_file("old_good", old_good)
  write_file("old_bad", old_bad)
}

// Makes `cut`, `long` and `damaged` out of `bad`, and records another program as `other`.
pub fn write_unusable_traces() {
  var bytes = read_file_bytes("bad") else panic("it was just recorded")
  write_file("cut", bytes[..bytes.size - 1])
  write_file("long", concat([bytes, "x"]))
  bytes[bytes.size - 1] ^= 1
  write_file("damaged", bytes)
  write_file("other.asm", scores.replace("48", "47"))
  expect run_command("record other.asm -i bad.txt -o other").exit_code == 0
}

// Records a main function on two inputs, and compares them.
pub fn diff_of(body: Str, good: Str, bad: Str, bad_options: Str = "") -> CommandResult {
  write_file("p.asm", main_text(body))
  expect run_command("record p.asm -i - -o good", input: good).exit_code == 0
  expect run_command("record p.asm -i - -o bad {bad_options}", input: bad).exit_code == 0
  run_command("diff good bad")
}
