// Goes forward through a trace to the steps that it's asked for, and reads no further. It skips the
// chunks that have none of them, so those aren't checked.
import ./flow { Flow }
import ./label { Label, Part }
import ./new_trace
import ./old_trace
import ./ops { Code }
import ./replay { Portion, Replay }
import ./run { Step }
import ./trace { Source }

pub type Cursor = old(OldCursor) | new(NewCursor)

pub fn Cursor.of(take source: Source) -> Cursor {
  match take source {
    :old(reader) => :old(OldCursor { walk: OldWalk(reader) })
    :new(reader) => :new(NewCursor(reader))
  }
}

// Returns none if the run ends first. `number` has to be higher than it was the last time.
pub fn Cursor.go_to(edit self, code: Code, number: Int) -> Step? {
  claim if succeeds and result is not none { @is_at(number) }

  match edit self {
    :old(cursor) => cursor.go_to(code, number)
    :new(cursor) => cursor.go_to(code, number)
  }
}

// Whether it has counted this many steps, up to the one that it went to.
spec fn Cursor.is_at(self, number: Int) -> Bool {
  match self {
    :old(cursor) => cursor.walk.steps == number
    :new(cursor) => cursor.playing is some(playing) and playing.steps == number - 1
  }
}

// The calls and passes that enclose the step that it went to.
pub fn Cursor.around(self) -> [Part] {
  match self {
    :old(cursor) => cursor.walk.position.around()
    :new(cursor) => cursor.replay().place.around[..]
  }
}

// How much input was read before that step.
pub fn Cursor.bytes_read(self) -> Size {
  match self {
    :old(cursor) => cursor.bytes_read
    :new(cursor) => cursor.earlier_bytes + cursor.replay().bytes_read()
  }
}

// An old trace has no labels, so they're worked out from every step.
pub type OldWalk {
  pub readonly reader: old_trace.Reader,
  pub readonly position: Label = Label {},
  pub readonly steps: Size = 0,
}

pub fn OldWalk.new(take reader: old_trace.Reader) -> OldWalk { OldWalk { reader } }

pub inline fn OldWalk.next(edit self, paths: Flow) -> Step? {
  step = try @reader.next(paths.code)
  @steps += 1
  _ = @position.move_to(paths, step.address)
  step
}

// It also counts the input, which would slow `show` down. `reads_byte` is of the last step that was
// taken, and `bytes_read` of those before it.
pub type OldCursor { walk: OldWalk, bytes_read: Size = 0, reads_byte: Bool = false }

fn OldCursor.go_to(edit self, code: Code, number: Int) -> Step? {
  require number > @walk.steps

  loop {
    step = try @walk.next(code.paths)
    @bytes_read += Int(@reads_byte)
    @reads_byte = code.paths.code[step.address] is :input(_) and step.first != -1
    if @walk.steps == number { return step }
  }
}

// `portion` has the last chunk that was read, which ends with step `last_step`. `playing` is just
// before one of its steps.
pub type NewCursor {
  reader: new_trace.Reader,
  pub readonly portion: Portion,
  pub readonly last_step: Int = 0,
  playing: Replay? = none,
  earlier_bytes: Size = 0,
}

pub fn NewCursor.new(take reader: new_trace.Reader) -> NewCursor {
  portion = reader.start()
  NewCursor { reader, portion }
}

// Returns false if the run has ended.
pub fn NewCursor.read_chunk(edit self) -> Bool {
  if @portion.chunks.first() is some(passed) {
    @earlier_bytes += passed.input.size
    @portion = @portion.following() else return false
  }

  @portion.chunks.push(@reader.next())
  (@last_step, @playing) = (@portion.steps_after(), none)
  true
}

pub inline fn NewCursor.go_to(edit self, code: Code, number: Int) -> Step? {
  while @last_step < number {
    if not @read_chunk() { return none }
  }

  if @playing is none { @playing = Replay(code, @portion) }
  edit playing = @playing else panic("it was just started")
  playing.go_to(code, @portion, number)
}

fn NewCursor.replay(self) -> read Replay { @playing else panic("it has gone to a step") }
