import io
import sim
import system { FakeDisk, FakeStdout }
import ./assembler { assemble }
import ./chunking { chunks_of }
import ./comparison
import ./frames { Refused }
import ./old_writer
import ./plain_causes
import ./plain_report
import ./program { Program }
import ./recorder { Settings }
import ./recording { Recording, record }
import ./report as diff_report { Limits }
import ./samples { any_calculation, any_input, any_program, changed }
import ./saving { save, save_in_any_format, saved_traces }

with Fs, Disk, FileInfo, FileControl = FakeDisk.new(), Stdout, Console = FakeStdout.new()

fn explain_saved(question: Question = Question { step: none, depth: 16 }) -> Text? {
  (good, bad) = (io.open("good"), io.open("bad"))
  text = try report(saved_traces(), Files { good, bad }, question)
  text.utf8_lossy()
}

// The plain version's chain, in the words of the plain version of `show`.
fn plain_text(loaded: Program, good: Recording, bad: Recording, question: Question) -> Text? {
  chain = plain_causes.chain(loaded, good, bad, question.step)
  (good_start, bad_start) = try chain.first()
  good_rows = plain_report.rows(loaded, good.steps, question.depth)
  bad_rows = plain_report.rows(loaded, bad.steps, question.depth)
  var text = "", shown = List<Text>()
  for index, (g, b) in chain {
    (one, other) =
      (good_rows[g - 1].trim().split('\t').list(), bad_rows[b - 1].trim().split('\t').list())
    expect one[1..3] == other[1..3]
    if index + 1 < chain.size and shown.has(one[2]) { continue }
    shown.push(one[2])
    text += "Link {index + 1} at good step {g}, bad step {b}\n  in    {one[1]}\n  at    {one[2]}\n"
    text += "  good  {one[3]}\n  bad   {other[3]}\n\n"
  }

  text += "The good run {wording.ending_text(loaded, good.steps.size, good.ending)}.\n"
  text += "The bad run {wording.ending_text(loaded, bad.steps.size, bad.ending)}.\n"
  text += if chain.size == 1 { "The chain has 1 link" } else { "The chain has {chain.size} links" }
  if shown.size < chain.size { text += " ({shown.size} shown)" }
  text += ", and starts at {plain_byte(loaded, good, good_start)} of the good input"
  text + " and {plain_byte(loaded, bad, bad_start)} of the bad.\n"
}

fn plain_byte(loaded: Program, ran: Recording, number: Int) -> Text {
  if ran.steps[number - 1].first == -1 { return "the end" }
  "byte {ran.steps[..number].count(step => loaded.code[step.address] is :input(_))}"
}

test "any traces give the plain version's report" (_: u8) {
  loaded = if Sim.below(3) == 0 { any_program() } else { any_calculation() }
  input = any_input().first_items(sim.one_of([4, 12, 80]))
  good = save_in_any_format("good", loaded, input, 200)
  bad = save_in_any_format("bad", loaded, changed(changed(input)), 200)
  var steps: List<Size?> = [none]
  if not bad.steps.is_empty() { steps.push(1 + Sim.below(bad.steps.size)) }
  for step in steps {
    question = Question { step, depth: sim.one_of([16, Sim.below(3)]) }
    expect explain_saved(question) == plain_text(loaded, good, bad, question)
  }
}

test "only counts take commas" {
  loaded = assemble(
    "fn main\nagain:\nin r1\nbeq r1, 1, again\nmore:\nadd r1, r1, 1\nadd r2, r2, 1\nblt r2, 1000, more\nhalt r1"
  )
  save("good", loaded, chunks_of(loaded, concat([[u8(1); 1000], [u8(2)]]), Settings {}))
  save("bad", loaded, chunks_of(loaded, [u8(1); 1000], Settings {}))
  expect (explain_saved() else "").ends_with("""
    Link 1002 at good step 5003, bad step 5003
      in    main
      at    line 9: halt r1
      good  exits with 1002
      bad   exits with 999

    The good run exited with 1002 after 5,003 steps.
    The bad run exited with 999 after 5,003 steps.
    The chain has 1,002 links (3 shown), and starts at byte 1001 of the good input and the end of the bad.

    """)
}

// Each of these says whether a trace is refused for what it holds.
fn diff_refuses() -> Bool {
  limits = Limits { values: 3, partings: none }
  _ = comparison.print(saved_traces(), limits, 16, :brief) catch Refused(_) { return true }
  false
}

fn why_refuses(step: Size?) -> Bool {
  _ = explain_saved(Question { step, depth: 16 }) catch e {
    return match e {
      Refused(_) => true
      Unexplained(_) => false
      io.Error(error) => panic("{error}")
    }
  }

  false
}

test "a forged trace is refused just when diff refuses it, wherever the forgery is" (_: u8) {
  (loaded, input) = (any_calculation(), any_input())
  (honest, forgery) = each(("good", "bad"), ("bad", "good"))
  _ = save_in_any_format(honest, loaded, input, 200)
  if Sim.below(2) == 0 {
    var chunks = chunks_of(loaded, changed(input), Settings { max_steps: 200, chunk_steps: 9 })
    edit victim = chunks[Sim.below(chunks.size)]
    if Sim.below(2) == 0 {
      victim.loads = changed(victim.loads)
    } else {
      victim.input = changed(victim.input)
    }

    save(forgery, loaded, chunks)
  } else {
    var ran = record(loaded, changed(input), 200)
    if ran.steps.is_empty() { return }
    ran.steps[Sim.below(ran.steps.size)].first = sim.one_of([-1, 2, 1 << 40])
    Fs.files[forgery] = old_writer.written(loaded, ran)
  }

  expect why_refuses(if Sim.below(2) == 0 { none } else { 1 }) == diff_refuses()
}

test "a difference that no input explains gets no report" {
  loaded = assemble("fn main\nload r1, 5\nhalt r1")
  var chunks = chunks_of(loaded, "", Settings {})
  save("good", loaded, chunks)
  chunks[0].loads = [2]
  save("bad", loaded, chunks)
  expect explain_saved() fails Unexplained.forged
}

test "a trace that has become another run's by the second pass is refused" {
  loaded = assemble("fn main\nnop\nin r1\nhalt r1")
  _ = save_in_any_format("good", loaded, "a", 9)
  _ = save_in_any_format("bad", loaded, "b", 9)
  if each(false, true) {
    _ = save_in_any_format("later", loaded, "b", 2)
  } else {
    _ = save_in_any_format("later", assemble("fn main\nret"), "", 9)
  }

  (good, later) = (io.open("good"), io.open("later"))
  question = Question { step: none, depth: 16 }
  expect report(saved_traces(), Files { good, bad: later }, question) fails io.Error {
    reason: :changed,
    ..,
  }
}
