import ./assembler { assemble }
import ./plain
import ./program { Program }
import ./run { Step }
import ./tangles { Tangle, run_with }

fn indexes_of(loaded: Program, steps: [Step]) -> List<plain.Index> {
  paths = Flow.of(loaded)
  var current = Label {}, indexes = List<plain.Index>()
  for step in steps {
    _ = current.move_to(paths, step.address)
    indexes.push(current.index(paths))
  }

  indexes
}

// The label in full, as the plain version writes it.
fn Label.index(self, paths: Flow) -> plain.Index {
  own = @parts[@parts.size - 1]
  parts = Outward(paths, @around(), own.address).map(part => part).reversed() + [own]
  parts.map(part => (Int(part.address), part.pass))
}

test "a call in a loop, worked by hand" {
  loaded = assemble("fn main\nagain:\ncall f\nin r1\nbgt r1, 0, again\nret\nfn f\nret")
  expect indexes_of(loaded, run_with(loaded, [true, false]).steps) == [
    [(0, 1), (0, 0)],
    [(0, 1), (0, 0), (4, 0)],
    [(0, 1), (1, 0)],
    [(0, 1), (2, 0)],
    [(0, 2), (0, 0)],
    [(0, 2), (0, 0), (4, 0)],
    [(0, 2), (1, 0)],
    [(0, 2), (2, 0)],
    [(3, 0)],
  ]
}

test "the labels are the plain version's" (tangle: Tangle, choices: List<Bool>) {
  loaded = tangle.assembled()
  steps = run_with(loaded, choices).steps
  expect indexes_of(loaded, steps) == plain.indexes(loaded, steps)
}

test "each label is after the one before" (tangle: Tangle, choices: List<Bool>) {
  loaded = tangle.assembled()
  paths = Flow.of(loaded)
  var current = Label {}
  for step in run_with(loaded, choices).steps {
    before = copy current.parts
    kept = current.move_to(paths, step.address)
    expect current.parts[..kept] == before[..kept] and kept < current.parts.size
    expect kept == before.size or before[kept].is_before(current.parts[kept], paths)
  }
}
