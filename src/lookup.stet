// Finds some of a run's steps by their numbers. It skips the chunks that have none of them, so
// it's only for steps that have been checked already.
import ./label { Label, Part }
import ./new_trace
import ./old_trace
import ./ops { Code }
import ./phrases { Phrases }
import ./replay { Portion, Replay }
import ./run { Step }
import ./trace { Source }

// `label` has just the parts that are shown. `bytes_read` counts the input before the step.
pub data Found { step: Step, label: Label, bytes_read: Size }

// `numbers` have to rise. The result stops short if the run does.
pub fn find(code: Code, words: Phrases, take source: Source, numbers: [Int]) -> List<Found> {
  var cursor = Cursor.of(source), found = List<Found>()
  for number in numbers {
    step = cursor.go_to(code, number) else break
    label = words.visible_label(cursor.around(), step.address)
    found.push(Found { step, label, bytes_read: cursor.bytes_read() })
  }

  found
}

// Goes forward through a trace, and reads no further than the step that it's asked for.
pub type Cursor = old(OldCursor) | new(NewCursor)

pub fn Cursor.of(take source: Source) -> Cursor {
  match take source {
    :old(reader) => :old(OldCursor { reader })
    :new(reader) => {
      portion = reader.start()
      :new(NewCursor { reader, portion })
    }
  }
}

// Returns none if the run ends first. `number` has to be higher than it was the last time.
pub fn Cursor.go_to(edit self, code: Code, number: Int) -> Step? {
  claim if succeeds and result is not none { @is_at(number) }

  match edit self {
    :old(cursor) => cursor.go_to(code, number)
    :new(cursor) => cursor.go_to(code, number)
  }
}

// Whether it has counted this many steps, up to the one that it went to.
spec fn Cursor.is_at(self, number: Int) -> Bool {
  match self {
    :old(cursor) => cursor.steps == number
    :new(cursor) => cursor.playing is some(playing) and playing.steps == number - 1
  }
}

// The calls and passes that enclose the step that it went to.
pub fn Cursor.around(self) -> [Part] {
  match self {
    :old(cursor) => cursor.position.around()
    :new(cursor) => cursor.replay().place.around[..]
  }
}

// How much input was read before that step.
fn Cursor.bytes_read(self) -> Size {
  match self {
    :old(cursor) => cursor.bytes_read
    :new(cursor) => cursor.earlier_bytes + cursor.replay().bytes_read()
  }
}

// `reads_byte` is of the last step that was taken, and `bytes_read` of those before it.
pub type OldCursor {
  reader: old_trace.Reader,
  position: Label = Label {},
  steps: Size = 0,
  bytes_read: Size = 0,
  reads_byte: Bool = false,
}

fn OldCursor.go_to(edit self, code: Code, number: Int) -> Step? {
  require number > @steps

  loop {
    step = try @reader.next(code.paths.code)
    @steps += 1
    _ = @position.move_to(code.paths, step.address)
    @bytes_read += Int(@reads_byte)
    @reads_byte = code.paths.code[step.address] is :input(_) and step.first != -1
    if @steps == number { return step }
  }
}

// `portion` has the last chunk that was read, and `playing` is just before one of its steps.
pub type NewCursor {
  reader: new_trace.Reader,
  portion: Portion,
  playing: Replay? = none,
  earlier_bytes: Size = 0,
}

fn NewCursor.go_to(edit self, code: Code, number: Int) -> Step? {
  while @portion.steps_after() < number {
    if @portion.chunks.first() is some(passed) {
      @earlier_bytes += passed.input.size
      @portion = try @portion.following()
    }

    @portion.chunks.push(@reader.next())
    @playing = none
  }

  if @playing is none { @playing = Replay(code, @portion) }
  edit playing = @playing else panic("it was just started")
  unwanted = number - 1 - playing.steps
  if unwanted != 0 { playing.advance(code, @portion, unwanted) }
  playing.peek(code, @portion)
}

fn NewCursor.replay(self) -> read Replay { @playing else panic("it has gone to a step") }
