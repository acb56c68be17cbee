// Checks both aligners against what a programmer means by a loop. Programs are generated in a small
// structured language, which has both a compiler and an interpreter here. The interpreter knows
// each statement's calls and passes from the syntax, with no control-flow graph.
import ./aligning { aligned }
import ./assembler { assemble }
import ./diffing
import ./run { Step }
import ./tangles { run_with }

type Form = test_at_top | jump_to_test | test_at_bottom
type Leap = breaks | continues | returns

data Loop { form: Form, body: List<Statement> }

// Every condition reads one choice. When they run out they're all false, so each run ends.
type Statement =
  | mark
  | choose(List<Statement>, List<Statement>)
  | repeat(Form, List<Statement>)
  | nest(List<Loop>)  // Each pass of a loop starts with the next loop, so all start together.
  | maybe(Leap)
  | maybe_call

// Prints 0 after each statement, so that there's something to pair everywhere.
fn compiled(block: [Statement], path: Str, loop_name: Str?) -> Text {
  var text = ""
  for index, statement in block {
    id = "{path}_{index}"
    text += match statement {
      :mark => ""
      :choose(yes, no) => {
        "{go_if("{id}yes")}{compiled(no, "{id}n", loop_name)}jmp {id}end\n"
          + "{id}yes:\n{compiled(yes, "{id}y", loop_name)}{id}end:\n"
      }
      :repeat(form, body) => compiled_loop(Loop { form, body }, [], id)
      :nest(loops) => if loops.is_empty() { "" } else { compiled_loop(loops[0], loops[1..], id) }
      :maybe(leap) => go_if(match (leap, loop_name) {
        (:breaks, some(name)) => "{name}end"
        (:continues, some(name)) => "{name}test"
        else => "return"
      })
      :maybe_call => "{go_unless("{id}end")}call helper\n{id}end:\n"
    }

    text += "out 0\n"
  }

  text
}

fn compiled_loop(outer: Loop, inner: [Loop], id: Str) -> Text {
  jump = if outer.form is :jump_to_test { "jmp {outer.entry(id)}\n" } else { "" }
  jump + loop_lines(outer, inner, id)
}

fn Loop.entry(self, id: Str) -> Text {
  if @form is :test_at_bottom { "{id}body" } else { "{id}test" }
}

fn loop_lines(outer: Loop, inner: [Loop], id: Str) -> Text {
  var start = "{outer.entry(id)}:\n"
  if inner.first() is some(next) {
    start = as_advised(outer.entry(id), next.entry("{id}i"), loop_lines(next, inner[1..], "{id}i"))
  }

  body = compiled(outer.body, id, id)
  match outer.form {
    :test_at_top => "{start}{go_unless("{id}end")}{body}jmp {id}test\n{id}end:\n"
    :jump_to_test => "{id}body:\n{body}{start}{go_if("{id}body")}{id}end:\n"
    :test_at_bottom => "{start}{body}{id}test:\n{go_if("{id}body")}{id}end:\n"
  }
}

// README.md's way to start an outer loop's pass with an inner loop, given the label of each.
fn as_advised(outer: Str, inner: Str, inner_lines: Str) -> Text {
  "{outer}:\njmp {inner}\n{inner_lines}"
}

fn go_if(target: Str) -> Text { "in r1\nbgt r1, 0, {target}\n" }
fn go_unless(target: Str) -> Text { "in r1\nble r1, 0, {target}\n" }

// `marks` has a name for each `out`, which spells out its calls, its passes and its statement.
type Interpreter { helper: [Statement], choices: [Bool], used: Size = 0, marks: List<Text> = [] }

fn Interpreter.choose(edit self) -> Bool {
  @used += 1
  @choices.get(@used - 1) else false
}

fn Interpreter.run(edit self, block: [Statement], context: Str, is_in_loop: Bool) -> Leap? {
  for index, statement in block {
    here = "{context}/{index}"
    leap: Leap? = match statement {
      :mark => none
      :choose(yes, no) => {
        if @choose() { @run(yes, "{here} yes", is_in_loop) } else { @run(no, here, is_in_loop) }
      }
      :repeat(form, body) => @run_loops([Loop { form, body }], here)
      :nest(loops) => @run_loops(loops, here)
      :maybe(wanted) => if not @choose() { none } else if is_in_loop { wanted } else { :returns }
      :maybe_call => {
        if @choose() { _ = @run(@helper, "{here} call", false) }
        none
      }
    }

    if leap is not none { return leap }
    @marks.push(here)
  }

  none
}

fn Interpreter.run_loops(edit self, loops: [Loop], context: Str) -> Leap? {
  outer = try loops.first()
  var pass = 1
  loop {
    here = "{context} pass {pass}"
    if @run_loops(loops[1..], here) == :returns { return :returns }
    if outer.form is not :test_at_bottom and not @choose() { return none }
    leap = @run(outer.body, here, true)
    if leap == :returns { return leap }
    if leap == :breaks or (outer.form is :test_at_bottom and not @choose()) { return none }
    pass += 1
  }
}

fn marks_of(main: [Statement], helper: [Statement], choices: [Bool]) -> List<Text> {
  var interpreter = Interpreter { helper, choices }
  _ = interpreter.run(main, "", false)
  interpreter.marks
}

// Returns the names of the marks that `diff` paired. The stepwise aligner has to pair the same
// steps.
fn paired_marks(
  main: [Statement],
  helper: [Statement],
  good: [Bool],
  bad: [Bool],
) -> List<(Text, Text)> {
  loaded = assemble(
    "fn main\n{compiled(main, "s", none)}return:\nret\n"
      + "fn helper\n{compiled(helper, "s", none)}return:\nret\n"
  )
  good_steps = run_with(loaded, good, 1 << 30).steps
  bad_steps = run_with(loaded, bad, 1 << 30).steps
  is_mark = loaded.code.map(instruction => instruction is :output(_))
  good_names = names_by_step(good_steps, is_mark, marks_of(main, helper, good))
  bad_names = names_by_step(bad_steps, is_mark, marks_of(main, helper, bad))

  pairs = diffing.pairs(loaded, good, bad)
  expect pairs == aligned(loaded, good_steps, bad_steps).pairs()
  pairs.filter_map(((g, b)) => {
    if good_names.has(g) { (good_names[g], bad_names[b]) } else { none }
  })
}

fn names_by_step(steps: [Step], is_mark: [Bool], names: [Text]) -> Map<Int, Text> {
  var found = Map<Int, Text>()
  for index, step in steps {
    if is_mark[step.address] { found[index + 1] = names[found.size] }
  }

  expect found.size == names.size
  found
}

fn expect_paired_by_name(main: [Statement], helper: [Statement], good: [Bool], bad: [Bool]) {
  in_bad = Set.of(marks_of(main, helper, bad))
  in_both = marks_of(main, helper, good).filter(name => in_bad.has(name))
  expect paired_marks(main, helper, good, bad) == in_both.map(name => (name, name))
}

test "statements are paired just when they're in the same calls and passes" (
  main: List<Statement>,
  helper: List<Statement>,
  good: List<Bool>,
  bad: List<Bool>,
) {
  expect_paired_by_name(main, helper, good, bad)
}

test "loops that are nested as README.md advises keep their passes, wherever their tests are" (
  good: List<Bool>,
  bad: List<Bool>,
) {
  for outer in Form.all {
    for inner in Form.all {
      loops = [outer, inner].map(form => Loop { form, body: [:mark] })
      expect_paired_by_name([:nest(loops)], [], good, bad)
    }
  }
}

// Returns just the choices that one pass of the block uses, or none if it leaves the loop.
fn choices_for(block: [Statement], helper: [Statement], choices: [Bool]) -> List<Bool>? {
  var interpreter = Interpreter { helper, choices }
  if interpreter.run(block, "", true) is :breaks | :returns { return none }
  List.filled_by(interpreter.used, i => choices.get(i) else false)
}

test "an extra pass never misaligns what follows the loop" (
  body: List<Statement>,
  rest: List<Statement>,
  helper: List<Statement>,
  in_pass: List<Bool>,
  in_rest: List<Bool>,
  jumps_to_test: Bool,
) {
  // An extra pass that leaves the loop early is covered by the test above.
  pass = [true] + (choices_for(body, helper, in_pass) else return)
  ending = [false] + in_rest
  form: Form = if jumps_to_test { :jump_to_test } else { :test_at_top }
  main = [Statement.repeat(form, body)] + rest

  // All of the shorter run is paired, and each mark with its own counterpart.
  good = pass + ending
  expect paired_marks(main, helper, good, pass + good)
    == marks_of(main, helper, good).map(name => (name, name))
}
