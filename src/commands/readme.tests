// Runs README.md's examples.
import server/scenarios { run_command }
import ../main { diff_of, with_tool }

const readme: Str = embed "../../README.md"

// What follows `./tracealign` in each command that README.md shows.
fn readme_commands() -> List<Text> {
  readme.lines()
    .filter_map(line => (try line.strip_prefix("    ./tracealign ")).replace("examples/", ""))
}

// The blocks that quote a report, without their indent.
fn readme_quotations() -> List<Text> {
  readme.split_text("\n\n")
    .filter(block => block.starts_with("    ") and block.contains(" step"))
    .map(block => block.lines().map(line => line.trim_prefix("    ")).join("\n"))
}

// The body of the program whose `fn main` has this comment.
fn readme_body(comment: Str) -> Text {
  rest = readme.cut_text("    fn main  ; {comment}\n").1 else panic("README.md has no such program")
  rest.cut_text("\n\n").0
}

test "the first example runs as shown, and prints what README.md quotes" with scenarios {
  with_tool(() => {
    commands = readme_commands() + ["diff good.trace bad.trace --expand --depth 1"]
    results = commands.map(command => run_command(command))
    expect results.map(result => Int(result.exit_code)) == [0, 0, 1, 0, 0, 1]

    quotations = readme_quotations()
    expect quotations.size == 6
    for quotation in quotations {
      expect results.any(result => result.stdout.contains(quotation + "\n"))
    }
  })
}

test "nested loops that are written as README.md advises part once for an extra pass"
    with scenarios {
  with_tool(() => {
    expect diff_of(readme_body("The loops are kept apart."), "a b c d", "aa b c d").exit_code == 1
    expect run_command("diff good bad --values 0").stdout == """
      The runs part after good step 7, bad step 7
        in    main > outer pass 1 > test pass 2
        at    line 11: bgt r1, 32, letters
        good  32 > 32: not taken
        bad   97 > 32: taken

      Only in the bad run: steps 8 to 10 (3 steps)
        from  line 8: add r2, r2, 1
        to    line 11: bgt r1, 32, letters

      They rejoin at good step 8, bad step 11
        in    main > outer pass 1
        at    line 12: bge r1, 0, words

      The good run exited with 0 after 33 steps: 33 paired, 0 unique.
      The bad run exited with 0 after 36 steps: 33 paired, 3 unique.
      They part 1 time, and values differ in 8 pairs (0 shown).

      """
    expect run_command("show bad --from 11 --to 14").stdout == """
      11\tmain > outer pass 1\tline 12: bge r1, 0, words\t32 >= 0: taken
      12\tmain > outer pass 1 > line 12 taken\tline 4: out r2\tprints 2
      13\tmain > outer pass 2\tline 6: jmp test\t
      14\tmain > outer pass 2 > test pass 1\tline 10: in r1\tr1 = 98

      """
  })
}

test "loops that are entered at one instruction are one loop, even under two targets"
    with scenarios {
  with_tool(() => {
    two_targets = "jmp outer / words: / out r2 / jmp outer / letters: / add r2, r2, 1 / outer:"
      + " / test: / in r1 / bgt r1, 32, letters / bge r1, 0, words / ret"
    together = readme_body("The loops start together.")
    (body, target) = each((together, "test"), (two_targets, "outer"))
    report = diff_of(body, "a b c d", "aa b c d").stdout
    expect report.contains("They part 7 times,") and report.contains("main > {target} pass 3\n")
  })
}
