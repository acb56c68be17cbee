import ./assembler { assemble }
import ./plain
import ./program { Program }
import ./run { Step }
import ./tangles { Tangle, run_with }

fn labels_of(loaded: Program, steps: [Step]) -> List<Label> {
  paths = Flow.of(loaded)
  var current = Label {}, labels = List<Label>()
  for step in steps {
    _ = current.move_to(paths, step.address)
    labels.push(current)
  }

  labels
}

fn Label.index(self) -> plain.Index { @parts.map(part => (Int(part.address), part.pass)) }

test "a call in a loop, worked by hand" {
  loaded = assemble("fn main\nagain:\ncall f\nin r1\nbgt r1, 0, again\nret\nfn f\nret")
  labels = labels_of(loaded, run_with(loaded, [true, false]).steps)
  expect labels.map(each_label => each_label.index()) == [
    [(0, 1), (0, 0)],
    [(0, 1), (0, 0), (4, 0)],
    [(0, 1), (1, 0)],
    [(0, 1), (2, 0)],
    [(0, 2), (0, 0)],
    [(0, 2), (0, 0), (4, 0)],
    [(0, 2), (1, 0)],
    [(0, 2), (2, 0)],
    [(3, 0)],
  ]
}

test "the labels are the plain version's" (tangle: Tangle, choices: List<Bool>) {
  loaded = tangle.assembled()
  steps = run_with(loaded, choices).steps
  expect labels_of(loaded, steps).map(each_label => each_label.index())
    == plain.indexes(loaded, steps)
}

test "each label is after the one before" (tangle: Tangle, choices: List<Bool>) {
  loaded = tangle.assembled()
  paths = Flow.of(loaded)
  var current = Label {}
  for step in run_with(loaded, choices).steps {
    before = copy current.parts
    kept = current.move_to(paths, step.address)
    expect current.parts[..kept] == before[..kept] and kept < current.parts.size
    expect kept == before.size or before[kept].is_before(current.parts[kept], paths)
  }
}
