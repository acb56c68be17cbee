import io
import sim
import system { FakeDisk, FakeStdout }
import ./assembler { assemble }
import ./chunk { Chunk }
import ./chunking { chunks_of }
import ./diffing { any_sizes }
import ./expansion { Expander }
import ./frames { Refused }
import ./lookup { Files }
import ./plain_report { Options }
import ./program { Program }
import ./recorder { Settings }
import ./recording { record }
import ./samples { any_input, any_program, changed }
import ./saving { any_chunking, save, save_in_any_format, saved_traces }
import ./tangles { Tangle }

with Fs, Disk, FileInfo, FileControl = FakeDisk.new(), Stdout, Console = FakeStdout.new()

fn compare_saved(options: Options) -> Bool { print_saved(options, any_sizes()) }

// If it expands, the steps of the good run's stretches come from the file `good_again`.
fn print_saved(options: Options, sizes: Sizes, good_again: Path = "good") -> Bool {
  traces = saved_traces()
  limits = Limits { values: options.values, partings: options.partings }
  (good, bad) = (io.open(good_again), io.open("bad"))
  output: Printer = if options.expands {
    :expanding(Expander(traces.loaded, Files { good, bad }))
  } else {
    :brief
  }

  printed(print(traces, limits, options.depth, output, sizes))
}

fn printed(summary: Summary) -> Bool {
  Stdout.write(summary.text)
  summary.are_same
}

fn compare_by_steps(options: Options) -> Bool {
  Traces { loaded, good, bad } = take saved_traces()
  paths = Flow.of(loaded)
  (code, words) = (Code.of(loaded, paths), Phrases(loaded, paths, options.depth))
  limits = Limits { values: options.values, partings: options.partings }
  printed(print_by_steps(code, words, good, bad, Report(limits), :brief))
}

fn any_step_limit() -> Size { sim.one_of([200, 200, Sim.below(200)]) }

fn any_settings() -> Settings { any_chunking(any_step_limit()) }

fn any_options() -> Options {
  Options {
    values: sim.one_of([0, 0, 1, 3, Sim.below(60), 1000]),
    partings: if Sim.below(2) == 0 { none } else { Sim.below(sim.one_of([4, 15])) },
    depth: sim.one_of([16, 16, Sim.below(5)]),
  }
}

fn expect_plain_report(loaded: Program, good_input: [u8], bad_input: [u8]) {
  (good_settings, options) = (any_settings(), any_options())
  bad_settings = sim.one_of([good_settings, any_settings()])  // Equal settings give twin chunks.
  good = record(loaded, good_input, good_settings.max_steps)
  bad = record(loaded, bad_input, bad_settings.max_steps)
  save("good", loaded, chunks_of(loaded, good_input, good_settings))
  save("bad", loaded, chunks_of(loaded, bad_input, bad_settings))

  before = Stdout.out.size
  expect compare_saved(options) == (good.steps == bad.steps and good.ending == bad.ending)
  expect Stdout.out[before..].utf8() == plain_report.diff_text(loaded, good, bad, options)
}

test "any instructions give the plain report" (_: u8) {
  loaded = any_program()
  input = any_input()
  for _ in 0..3 { expect_plain_report(loaded, input, changed(input)) }
  expect_plain_report(loaded, input, any_input())
}

test "any jumps give the plain report" (tangle: Tangle) {
  loaded = tangle.assembled()
  for _ in 0..4 {
    choices = any_input().map(byte => byte % 2)
    expect_plain_report(
      loaded,
      choices,
      if Sim.below(2) == 0 { changed(choices) } else { any_input() },
    )
  }
}

test "a trace with a false checkpoint is refused, wherever that puts the ends of the jobs" (
  tangle: Tangle,
) {
  loaded = tangle.assembled()
  (honest, forged) = each(("good", "bad"), ("bad", "good"))
  var chunks = chunks_of(loaded, any_input(), any_settings())
  if chunks.size < 2 { return }
  save(
    honest,
    loaded,
    if Sim.below(2) == 0 { copy chunks } else { chunks_of(loaded, any_input(), any_settings()) },
  )

  // It gets another chunk's checkpoint, or a changed byte.
  index = Sim.below(chunks.size - 1)
  :checkpoint(original) = copy chunks[Sim.below(chunks.size - 1)].finish else return
  var bytes = take original
  if chunks[index].finish == :checkpoint(bytes) {
    bytes[Sim.below(bytes.size)] ^= u8(1 + Sim.below(7))
  }

  chunks[index].finish = :checkpoint(bytes)
  save(forged, loaded, chunks)

  expect compare_saved(any_options()) fails Refused { file: forged, problem: :damaged }
  expect not Stdout.out.contains(" paired, ")
}

// Its checksums are right, so it may happen to be the trace of another run.
fn forged(take chunks: List<Chunk>) -> List<Chunk> {
  (index, other) = (Sim.below(chunks.size), Sim.below(chunks.size))
  match Sim.below(6) {
    0 => _ = chunks.remove(index)
    1 => chunks.insert(index, copy chunks[other])
    2 => chunks.swap(index, other)
    3 => chunks[index].steps = Sim.below(chunks[index].steps + 3)
    4 => chunks[index].input = changed(chunks[index].input)
    else => chunks[index].loads = changed(chunks[index].loads)
  }

  chunks
}

// Returns the report, or none if a trace is refused.
fn report_from(compare: fn() -> Bool fails io.Error | Refused) -> List<u8>? {
  before = Stdout.out.size
  _ = compare() catch Refused(_) { return none }
  Stdout.out[before..]
}

test "a trace with forged chunks is refused or compared just as it is a step at a time" (_: u8) {
  (loaded, input, options) = (any_program(), any_input(), any_options())
  settings = any_settings()
  for (honest, forgery) in [("good", "bad"), ("bad", "good")] {
    save(honest, loaded, chunks_of(loaded, input, sim.one_of([settings, any_settings()])))
    save(forgery, loaded, forged(chunks_of(loaded, changed(input), settings)))
    expect report_from(() => compare_saved(options)) == report_from(() => compare_by_steps(options))
  }
}

test "equal chunks aren't twins if their registers differ, even if the difference is then lost" {
  loaded = assemble("fn main\nin r1\nnop\nout r1\nset r1, 0\nret")
  settings = Settings { chunk_steps: 1 }
  (good, bad) = (chunks_of(loaded, "a", settings), chunks_of(loaded, "b", settings))
  expect good[1] == bad[1]
  save("good", loaded, good)
  save("bad", loaded, bad)
  expect not print_saved(Options { values: 0 }, Sizes {})
  expect Stdout.out.ends_with("values differ in 2 pairs (0 shown).\n")
}

test "runs that part while their calls are too deep to share out, and again afterward" {
  loaded = assemble("""
    fn main
      call down
    again:
      in r1
      beq r1, 1, again
      bgt r1, 1, again
      ret
    fn down
      add r2, r2, 1
      beq r2, 9000, bottom
      call down
      ret
    bottom:
      in r1
      bgt r1, 0, bottom
      ret
    """)
  inputs = [concat([[1, 0], [u8(1); 20_000]]), concat([[0, 2], [u8(1); 19_000]])]
  save("good", loaded, chunks_of(loaded, inputs[0], Settings { chunk_steps: 500 }))
  save("bad", loaded, chunks_of(loaded, inputs[1], Settings { chunk_steps: 700 }))
  options = Options { expands: each(false, true) }
  expect not print_saved(options, Sizes { job_steps: 2000 })
  expect Stdout.out.utf8()
    == plain_report.diff_text(loaded, record(loaded, inputs[0]), record(loaded, inputs[1]), options)
}

test "what comes before a cut is still reported, but there's no summary" {
  loaded = assemble("fn main\nagain:\nin r1\nbge r1, 0, again\nret")
  (good, bad) = (List.filled(40, u8(1)), List.filled(40, u8(2)))
  settings = Settings { chunk_steps: 9 }  // The first chunk has 18 steps, and the rest 10.
  save("good", loaded, chunks_of(loaded, good, settings))
  save("bad", loaded, chunks_of(loaded, bad, settings)[..5])

  options = Options { values: 1000 }
  expect print_saved(options, Sizes { job_steps: each(0, 45, 1000) }) fails Refused {
    file: "bad",
    problem: :cut_short,
  }

  whole = plain_report.diff_text(loaded, record(loaded, good), record(loaded, bad), options)
  expect Stdout.out.utf8() == whole.cut_text("Values differ at good step 59,").0
}

test "traces in either format give the plain report when it's expanded" (tangle: Tangle) {
  for loaded in [any_program(), tangle.assembled()] {
    (input, options) = (any_input(), Options { ..any_options(), expands: true })
    good = save_in_any_format("good", loaded, input, any_step_limit())
    other = sim.one_of([changed(input), any_input()])
    bad = save_in_any_format("bad", loaded, other, any_step_limit())

    before = Stdout.out.size
    expect compare_saved(options) == (good.steps == bad.steps and good.ending == bad.ending)
    expect Stdout.out[before..].utf8() == plain_report.diff_text(loaded, good, bad, options)
  }
}

// The report without what's under its stretches' headings, and then how the comparison ended.
fn outline(options: Options, sizes: Sizes) -> List<Text> {
  before = Stdout.out.size
  ending = "{print_saved(options, sizes)}" catch Refused(refused) { "{refused}" }
  var lines = List<Text>(), is_in_stretch = false
  for line in Stdout.out[before..].utf8_lossy().lines() {
    if is_in_stretch and line.starts_with("  ") { continue }
    is_in_stretch = line.starts_with("Only in ")
    lines.push(line)
  }

  lines.push(ending)
  lines
}

test "expanding changes neither which damaged traces are refused, nor how far the report gets" (
  _: u8,
) {
  (loaded, input, options) = (any_program(), any_input(), any_options())
  sizes = any_sizes()
  for (honest, damaged) in [("good", "bad"), ("bad", "good")] {
    _ = save_in_any_format(honest, loaded, input, any_step_limit())
    if Sim.below(2) == 0 {
      save(damaged, loaded, forged(chunks_of(loaded, changed(input), any_settings())))
    } else {
      _ = save_in_any_format(damaged, loaded, changed(input), any_step_limit())
      var file = copy Fs.files.get(damaged) else panic("it was just saved")
      at = max(file.size - 1 - Sim.below(200), 0)
      if Sim.below(2) == 0 { file.truncate(at) } else { file[at] ^= 1 }
      Fs.files[damaged] = file
    }

    expect outline(Options { ..options, expands: true }, sizes) == outline(options, sizes)
  }
}

test "a trace that has become another run's when it's read again is refused" {
  loaded = assemble("fn main\nnop\nnop\nret")
  save("good", loaded, chunks_of(loaded, "", Settings {}))
  save("bad", loaded, chunks_of(loaded, "", Settings { max_steps: 1 }))

  // It ends too soon, or it's long enough but of another program.
  (later, max_steps) = each((loaded, 2), (assemble("fn main\nnop\nnop\nnop\nret"), 9))
  save("later", later, chunks_of(later, "", Settings { max_steps }))

  options = Options { values: 0, expands: true }
  expect print_saved(options, Sizes {}, "later") fails io.Error {
    path: "later",
    reason: :changed,
    ..,
  }
}
