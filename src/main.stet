// The command line, and all the files that it names.
import cli
import io
import system
import ./align
import ./assembler
import ./flow { Flow }
import ./label { Label }
import ./machine
import ./phrases { Phrases }
import ./report { Limits, Report }
import ./trace
import ./wording

const name = "tracealign"
const runs_differ: u8 = 1
const trouble: u8 = 2
const default_depth = 16

// Lines up a good run with a bad one, and shows where they part and rejoin.
data Options { command: Command }

type Command =
  | record(program: cli.File, Record)          // run a program, and save its trace
  | show(trace: cli.File, Show)                // list a run's steps with their labels
  | diff(good: cli.File, bad: cli.File, Diff)  // line up two traces of one program

type Count = Int where 0 <= it <= 1 << 56, "has to be from 0 to 2^56"

data Record {
  input: cli.FileOrDash?,  // what the program reads
  out: cli.File,           // where to save the trace
  max_steps: Count?,       // stop a run that's still going after N steps
}

data Show {
  first: Count = 1,              // start at step N
  last: Count?,                  // stop after step N
  depth: Count = default_depth,  // show only the innermost N parts of a label
}

data Diff {
  values: Count = 3,             // show the first N pairs whose values differ
  partings: Count?,              // show only the first N times that the runs part
  depth: Count = default_depth,  // show only the innermost N parts of a label
}

Options is cli.Cli { command as "COMMAND" }
Record is cli.Cli { input as "-i --input", out as "-o --out" }
Show is cli.Cli { first as "--from", last as "--to" }
Diff is cli.Cli

// A failure whose message is ready to print.
data Refusal { message: Text }

Refusal is Shown {
  fn text(self) -> Text { @message }
}

fn record(source: Path, options: Record) -> u8 {
  out = options.out.path()
  refuse_to_overwrite(source, out)
  loaded = assembler.assemble(io.read_text(source)) catch assembler.Mistake(mistake) {
    fail Refusal { message: "{source}: {mistake}" }
  }

  var input = List<u8>()
  if options.input is some(named) {
    if named.path() is some(path) { refuse_to_overwrite(path, out) }
    input = io.reader_or_stdin(named.path()).read_all()
  }

  var outcome = ""
  io.save_with(out, add => {
    var writer = trace.Writer.start(loaded, add), steps = 0
    ending = machine.execute(
      loaded,
      input,
      options.max_steps,
      step => {
        writer.write(step, add)
        steps += 1
      },
      number => Console.print("{number}"),
    )

    writer.finish(ending, add)
    outcome = wording.ending_text(loaded, steps, ending)
  })

  io.print_error("The run {outcome}.")
  0
}

fn refuse_to_overwrite(input: Path, out: Path) {
  if io.is_same_file(input, out) {
    fail Refusal { message: "the trace would overwrite {input}" }
  }
}

fn show(path: Path, options: Show) -> u8 {
  var reader = trace.Reader.open(path), position = Label {}, number = 0, row = List<u8>()
  loaded = copy reader.loaded
  paths = Flow.of(loaded)
  words = Phrases(loaded, paths, options.depth)
  while number != options.last and reader.next() is some(step) {
    number += 1
    _ = position.move_to(paths, step.address)
    if number < options.first { continue }
    row.clear()
    words.put_row(edit row, number, position.around(), step)
    Stdout.write(row)
  }

  if reader.ending is some(ending) {
    io.print_error("The run {wording.ending_text(loaded, number, ending)}.")
  }

  0
}

fn diff(good_path: Path, bad_path: Path, options: Diff) -> u8 {
  var good = trace.Reader.open(good_path), bad = trace.Reader.open(bad_path)
  if good.loaded.source != bad.loaded.source {
    fail Refusal { message: "{good_path} and {bad_path} are traces of different programs" }
  }

  loaded = copy good.loaded
  paths = Flow.of(loaded)
  words = Phrases(loaded, paths, options.depth)
  var report = Report(Limits { values: options.values, partings: options.partings })
  totals = align.align(
    paths,
    () => good.next(),
    () => bad.next(),
    (event, position) => {
      report.add(words, event, position.around())
      if not report.text.is_empty() { report.print() }
    },
  )

  (some(good_ending), some(bad_ending)) =
    (good.ending, bad.ending) else panic("align reads both traces to their ends")
  are_same = report.finish(loaded, totals, good_ending, bad_ending)
  report.print()
  if are_same { 0 } else { runs_differ }
}

fn run(command: Command) -> u8 {
  match command {
    :record(source, options) => record(source.path(), options)
    :show(file, options) => show(file.path(), options)
    :diff(good, bad, options) => diff(good.path(), bad.path(), options)
  }
}

fn main() -> u8 {
  options = cli.read<Options>(name) catch e { return cli.report(e) }
  run(options.command) catch e {
    message = match e {
      io.Error(error) => "{error.unquoted()}"
      else => "{e}"
    }

    io.report(trouble, "tracealign: {system.unquoted_line(message)}")
  }
}
