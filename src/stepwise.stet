// Goes through every step of a trace in either format, one at a time.
import ./new_trace { Reader }
import ./ops { Code }
import ./replay { Portion, Replay }
import ./run { Ending, Step }
import ./trace { Source }

pub type Steps {
  source: Source,
  current: (Portion, Replay)? = none,
  pub readonly ending: Ending? = none,  // This is set by the time `next` returns none.
}

pub fn Steps.of(take source: Source) -> Steps { Steps { source } }

pub inline fn Steps.next(edit self, code: Code) -> Step? {
  match edit @source {
    :old(reader) => {
      step = reader.next(code.paths.code)
      if step is none { @ending = reader.ending }
      step
    }
    :new(reader) => next_replayed(code, edit reader, edit @current, edit @ending)
  }
}

fn next_replayed(
  code: Code,
  edit reader: Reader,
  edit current: (Portion, Replay)?,
  edit ending: Ending?,
) -> Step? {
  loop {
    if edit current is some((portion, playing)) and playing.left > 0 {
      step = playing.peek(code, portion)
      playing.advance(code, portion, 1)
      return step
    }

    var next = if current is some((done, _)) { try done.following() } else { reader.start() }
    next.chunks.push(reader.next())
    ending = replay.check(code, next)
    playing = Replay(code, next)
    current = (next, playing)
  }
}
