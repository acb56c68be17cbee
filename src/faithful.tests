import ./assembler { assemble }
import ./ops { Code }

// Its first function takes all the slots for constants, so those in main are far ones.
fn sample() -> Text {
  hoard = List.filled_by(240, i => "out {1000 + i}\n").join("")
  "fn hoard\n{hoard}ret\nfn main\nagain:\nsub r1, 7, 8\nbgt r1, 1000, again\ncall hoard\nret"
}

type Slip = operator | target | operands | constant | far_constant | condition | jump | fall | rank

test "a translation with a slip in it is refused" {
  loaded = assemble(sample())
  paths = Flow.of(loaded)
  var layout = copy Code.of(loaded, paths).layout
  (sub, branch) = (layout.spans[loaded.entry].end - 1, layout.spans[loaded.entry + 1].end - 1)
  expect check(layout, paths)

  match each(Slip.all) {
    :operator => layout.ops[sub].kind = :add
    :target => layout.ops[sub].target = 2
    :operands => layout.ops[sub] = Op {
      ..layout.ops[sub],
      a: layout.ops[sub].b,
      b: layout.ops[sub].a,
    }
    :constant => layout.slots[first_constant] += 1
    :far_constant => layout.ops[sub - 1].value -= 1
    :condition => layout.ops[branch].kind = :ble
    :jump => layout.ops[branch].next = sub  // This skips the ops that fetch its constants.
    :fall => layout.ops[branch + 1].next = layout.spans[loaded.entry + 3].start
    :rank => layout.ops[sub].rank += 1
  }

  expect not check(layout, paths)
}
