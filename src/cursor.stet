// Goes forward through a trace to the steps that it's asked for, and reads no further. It skips the
// chunks that have none of them, so those aren't checked.
import ./label { Label, Part }
import ./new_trace
import ./old_trace
import ./ops { Code }
import ./replay { Portion, Replay }
import ./run { Step }
import ./trace { Source }

pub type Cursor = old(OldCursor) | new(NewCursor)

pub fn Cursor.of(take source: Source) -> Cursor {
  match take source {
    :old(reader) => :old(OldCursor { reader })
    :new(reader) => {
      portion = reader.start()
      :new(NewCursor { reader, portion })
    }
  }
}

// Returns none if the run ends first. `number` has to be higher than it was the last time.
pub fn Cursor.go_to(edit self, code: Code, number: Int) -> Step? {
  claim if succeeds and result is not none { @is_at(number) }

  match edit self {
    :old(cursor) => cursor.go_to(code, number)
    :new(cursor) => cursor.go_to(code, number)
  }
}

// Whether it has counted this many steps, up to the one that it went to.
spec fn Cursor.is_at(self, number: Int) -> Bool {
  match self {
    :old(cursor) => cursor.steps == number
    :new(cursor) => cursor.playing is some(playing) and playing.steps == number - 1
  }
}

// The calls and passes that enclose the step that it went to.
pub fn Cursor.around(self) -> [Part] {
  match self {
    :old(cursor) => cursor.position.around()
    :new(cursor) => cursor.replay().place.around[..]
  }
}

// How much input was read before that step.
pub fn Cursor.bytes_read(self) -> Size {
  match self {
    :old(cursor) => cursor.bytes_read
    :new(cursor) => cursor.earlier_bytes + cursor.replay().bytes_read()
  }
}

// `reads_byte` is of the last step that was taken, and `bytes_read` of those before it.
pub type OldCursor {
  reader: old_trace.Reader,
  position: Label = Label {},
  steps: Size = 0,
  bytes_read: Size = 0,
  reads_byte: Bool = false,
}

fn OldCursor.go_to(edit self, code: Code, number: Int) -> Step? {
  require number > @steps

  loop {
    step = try @reader.next(code.paths.code)
    @steps += 1
    _ = @position.move_to(code.paths, step.address)
    @bytes_read += Int(@reads_byte)
    @reads_byte = code.paths.code[step.address] is :input(_) and step.first != -1
    if @steps == number { return step }
  }
}

// `portion` has the last chunk that was read, and `playing` is just before one of its steps.
pub type NewCursor {
  reader: new_trace.Reader,
  portion: Portion,
  playing: Replay? = none,
  earlier_bytes: Size = 0,
}

fn NewCursor.go_to(edit self, code: Code, number: Int) -> Step? {
  while @portion.steps_after() < number {
    if @portion.chunks.first() is some(passed) {
      @earlier_bytes += passed.input.size
      @portion = try @portion.following()
    }

    @portion.chunks.push(@reader.next())
    @playing = none
  }

  if @playing is none { @playing = Replay(code, @portion) }
  edit playing = @playing else panic("it was just started")
  unwanted = number - 1 - playing.steps
  if unwanted != 0 { playing.advance(code, @portion, unwanted) }
  playing.peek(code, @portion)
}

fn NewCursor.replay(self) -> read Replay { @playing else panic("it has gone to a step") }
