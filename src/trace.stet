// Opens a trace in either format. old_trace.stet and new_trace.stet each read one of them.
import io
import ./assembler
import ./frames
import ./new_trace
import ./old_trace
import ./program { Program }

pub type Source = old(old_trace.Reader) | new(new_trace.Reader)

pub spec fn Source.is_unread(self) -> Bool {
  if self is :new(reader) { reader.given.is_empty() }
}

pub fn open(path: Path) -> (Program, Source) {
  claim if succeeds { result.1.is_unread() }

  read(io.reader(path))
}

pub fn read(take file: io.Reader) -> (Program, Source) {
  claim if succeeds { result.1.is_unread() }

  opening = Opening.of(file)
  text = opening.source.utf8() else fail opening.input.refusal(:damaged)
  loaded = assembler.assemble(text) catch _ { fail opening.input.refusal(:damaged) }
  steps = opening.into_source(loaded)
  (loaded, steps)
}

// A trace that's been read as far as the frame after its program's text.
pub type Opening {
  input: frames.Reader,
  pub readonly source: List<u8>,
  kind: frames.Kind,
  payload: List<u8>,
}

pub fn Opening.of(take file: io.Reader) -> Opening {
  var input = frames.Reader.start(file), payload = List<u8>(), source = List<u8>()
  var kind = input.read(edit payload)
  while kind is :source {
    source.extend(payload)
    kind = input.read(edit payload)
  }

  Opening { input, source, kind, payload }
}

pub fn Opening.into_source(take self, loaded: Program) -> Source {
  match @input.version {
    :steps => :old(old_trace.Reader(loaded, take @input, @kind, take @payload))
    :chunks => :new(new_trace.Reader(take @input, @kind, take @payload))
  }
}

// Two traces of one program.
pub data Traces { loaded: Program, good: Source, bad: Source }

pub spec fn Traces.are_unread(self) -> Bool { @good.is_unread() and @bad.is_unread() }
