// The command line, and all the files that it names.
import cli
import io
import system
import ./assembler
import ./comparison { Summary }
import ./expansion { Expander }
import ./explanation { Question, Unexplained }
import ./flow { Flow }
import ./listing
import ./lookup { Files }
import ./new_trace
import ./ops { Code }
import ./printer { Printer }
import ./recorder
import ./report { Limits }
import ./trace { Traces }
import ./wording

const name = "tracealign"
const runs_differ: u8 = 1
const nothing_to_explain: u8 = 1
const trouble: u8 = 2
const lost_output: u8 = 101  // The runtime gives this in place of 0, but not in place of 1.
const default_depth = 16

// Lines up a good run with a bad one, and shows where they part and rejoin.
data Options { command: Command }

type Command =
  | record(program: cli.File, Record)          // run a program, and save its trace
  | show(trace: cli.File, Show)                // list a run's steps with their labels
  | diff(good: cli.File, bad: cli.File, Diff)  // line up two traces of one program
  | why(good: cli.File, bad: cli.File, Why)    // lead from the input to what went wrong

type Count = Int where 0 <= it <= 1 << 56, "has to be from 0 to 2^56"

data Record {
  input: cli.FileOrDash?,  // what the program reads
  out: cli.File,           // where to save the trace
  max_steps: Count?,       // stop a run that's still going after N steps
}

data Show {
  first: Count = 1,              // start at step N
  last: Count?,                  // stop after step N
  depth: Count = default_depth,  // show only the innermost N parts of a label
}

data Diff {
  values: Count = 3,             // show the first N pairs whose values differ
  partings: Count?,              // show only the first N times that the runs part
  expand: Bool,                  // list every step of each stretch that's shown
  depth: Count = default_depth,  // show only the innermost N parts of a label
}

data Why {
  step: Count?,                  // explain step N of the bad run
  depth: Count = default_depth,  // show only the innermost N parts of a label
}

Options is cli.Cli { command as "COMMAND" }
Record is cli.Cli { input as "-i --input", out as "-o --out" }
Show is cli.Cli { first as "--from", last as "--to" }
Diff is cli.Cli
Why is cli.Cli

// A failure whose message is ready to print.
data Refusal { message: Text }

Refusal is Shown {
  fn text(self) -> Text { @message }
}

fn record(source: Path, options: Record) -> u8 {
  out = options.out.path()
  refuse_to_overwrite(source, out)
  loaded = assembler.assemble(io.read_text(source)) catch assembler.Mistake(mistake) {
    fail Refusal { message: "{source}: {mistake}" }
  }

  var input: io.Reader? = none
  if options.input is some(named) {
    refuse_to_overwrite(named.path() else "/dev/stdin", out)
    var reader = io.reader_or_stdin(named.path())
    _ = reader.fill(1)  // Nothing is started if it can't be read.
    input = reader
  }

  paths = Flow.of(loaded)
  code = Code.of(loaded, paths)
  var outcome = ""
  io.save_with(out, add => {
    var writer = new_trace.Writer.start(loaded, add)
    discard_earlier_trace(out)  // Up to here, a refusal leaves it alone.
    ran = recorder.record(
      code,
      recorder.Settings { max_steps: options.max_steps },
      () => next_piece(edit input),
      printed => Stdout.write(printed),
      chunk => writer.write(chunk, add),
    )

    outcome = wording.ending_text(loaded, ran.steps, ran.ending)
  })

  io.print_error("The run {outcome}.")
  0
}

// A run can be cut off at any time, and an earlier one mustn't then pass for it. Replacing the file
// with an empty one keeps its permissions and any link to it, which removing it wouldn't.
fn discard_earlier_trace(out: Path) {
  if io.stat(out)?.kind == :file { io.save(out, "") }
}

fn next_piece(edit input: io.Reader?) -> List<u8>? {
  edit reader = try input
  reader.next()
}

// A device such as /dev/null has nothing to lose.
fn refuse_to_overwrite(input: Path, out: Path) {
  if io.is_same_file(input, out) and io.stat(out)?.kind == :file {
    fail Refusal { message: "the trace would overwrite {input}" }
  }
}

fn show(path: Path, options: Show) -> u8 {
  (loaded, source) = trace.open(path)
  wanted = listing.Range { first: options.first, last: options.last }
  if listing.print(loaded, source, wanted, options.depth) is some(outcome) {
    io.print_error("The run {wording.ending_text(loaded, outcome.steps, outcome.ending)}.")
  }

  0
}

fn diff(good_path: Path, bad_path: Path, options: Diff) -> u8 {
  summary = if options.expand {
    read_twice("diff --expand", good_path, bad_path, files => {
      compare(good_path, bad_path, files, options)
    })
  } else {
    compare(good_path, bad_path, none, options)
  }

  Stdout.write(summary.text)
  if summary.are_same { 0 } else { runs_differ }
}

// The stretches are expanded if there are files to read their steps from.
fn compare(good_path: Path, bad_path: Path, files: Files?, options: Diff) -> Summary {
  traces = open_both(good_path, bad_path, files)
  limits = Limits { values: options.values, partings: options.partings }
  output: Printer = if files is some(again) {
    :expanding(Expander(traces.loaded, again))
  } else {
    :brief
  }

  comparison.print(traces, limits, options.depth, output)
}

fn why(good_path: Path, bad_path: Path, options: Why) -> u8 {
  question = Question { step: options.step, depth: options.depth }
  found = read_twice("why", good_path, bad_path, files => {
    explanation.report(open_both(good_path, bad_path, files), files, question)
  }) catch Unexplained(reason) {
    fail Refusal {
      message: match reason {
        :no_such_step(steps) => "--step isn't in the bad run, which has {steps.with_noun("step")}"
        :forged =>
          "{good_path} or {bad_path} is damaged: they differ in a way that no input explains"
      },
    }
  }

  text = found else {
    Stdout.write("Nothing to explain.\n")
    return nothing_to_explain
  }

  Stdout.write(text)
  0
}

// Opens two traces of one program. Without `files`, either may be a pipe.
fn open_both(good_path: Path, bad_path: Path, files: Files?) -> Traces {
  claim if succeeds { result.are_unread() }

  (loaded, good) = trace.read(files?.good.reader() else io.reader(good_path))
  (other, bad) = trace.read(files?.bad.reader() else io.reader(bad_path))
  if loaded.source != other.source {
    fail Refusal { message: "{good_path} and {bad_path} are traces of different programs" }
  }

  Traces { loaded, good, bad }
}

// Gives `use_files` two regular files, and fails if either has changed by its end.
fn read_twice<T: Owned, E>(
  command: Str,
  good_path: Path,
  bad_path: Path,
  use_files: fn(Files) -> T fails E,
) -> T {
  good = open_to_read_twice(command, good_path)
  bad = open_to_read_twice(command, bad_path)
  good.fail_if_changed(() => bad.fail_if_changed(() => use_files(Files { good, bad })))
}

fn open_to_read_twice(command: Str, path: Path) -> io.File {
  file = io.open(path)
  if file.stat().kind != :file {
    fail Refusal { message: "{path} has to be a regular file, since `{command}` reads it twice" }
  }

  file
}

fn run(command: Command) -> u8 {
  match command {
    :record(source, options) => record(source.path(), options)
    :show(file, options) => show(file.path(), options)
    :diff(good, bad, options) => diff(good.path(), bad.path(), options)
    :why(good, bad, options) => why(good.path(), bad.path(), options)
  }
}

fn main() -> u8 {
  options = cli.read<Options>(name) catch e { return cli.report(e) }
  exit_code = run(options.command) catch e {
    message = match e {
      io.Error(error) => "{error.unquoted()}"
      else => "{e}"
    }

    return io.report(trouble, "tracealign: {system.unquoted_line(message)}")
  }

  if Stdout.flush() is :failed(_) { lost_output } else { exit_code }
}
