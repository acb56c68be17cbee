import ./assembler { assemble }
import ./plain_report
import ./tangles { Tangle, run_with }

fn expect_plain_rows(loaded: Program, steps: [Step], depth: Size) {
  paths = Flow.of(loaded)
  words = Phrases(loaded, paths, depth)
  var position = Label {}
  for index, expected in plain_report.rows(loaded, steps, depth) {
    _ = position.move_to(paths, steps[index].address)
    var row = List<u8>()
    words.put_row(edit row, index + 1, position.around(), steps[index])
    expect row.utf8() == expected
  }
}

test "each row is the plain version's" (tangle: Tangle, choices: List<Bool>, depth: u8) {
  loaded = tangle.assembled()
  expect_plain_rows(loaded, run_with(loaded, choices).steps, depth % 20)
}

test "a step, a call and a loop that are inside more arms than are prepared" {
  arms = "beq r0, 1, end\n".repeat(max_arms + each(-1..=1))
  body = "again:\nin r1\nbgt r1, 0, again\nin r1\nble r1, 0, end\ncall main\n"
  loaded = assemble("fn main\n{arms}{body}end:\nret")
  steps = run_with(loaded, [true, false, true, false, true]).steps
  expect_plain_rows(loaded, steps, each(0, 1, 2, 8, 9, 10, 11, 12, 20, 100))
}

test "a label that has more parts than are kept near, with some loops in their first pass" {
  heads = List.filled_by(2 * near_parts, i => "loop{i}:\nnop\n")
  tests = List.filled_by(2 * near_parts, i => "in r1\nbgt r1, 0, loop{i}\n")
  loaded = assemble("fn main\n{heads.join("")}{tests.reversed().join("")}ret")
  steps = run_with(loaded, List.filled_by(200, i => i % 7 == 6), 400).steps
  expect_plain_rows(loaded, steps, each(near_parts, near_parts + 1, 2 * near_parts, 100))
}
