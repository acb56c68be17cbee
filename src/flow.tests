import ./plain
import ./sketches { main_of }
import ./tangles { Tangle }

fn Flow.loops_around(self, address: Address) -> List<Int> {
  var heads = List<Int>(), around = @innermost_loop(address)
  while around is some(head) {
    heads.insert(0, head)
    around = @nodes[head].parent
  }

  heads
}

fn loops_of(body: Str) -> List<List<Int>> {
  loaded = main_of(body)
  flow = Flow.of(loaded)
  List.filled_by(loaded.code.size, address => flow.loops_around(address))
}

test "nested loops, and a loop of one instruction" {
  expect loops_of("a: / nop / b: / beq r1, 0, b / beq r2, 0, a / ret") == [[0], [0, 1], [0], []]
}

test "a loop that's tested at the bottom has its head there" {
  expect loops_of("jmp test / body: / nop / test: / beq r1, 0, body / ret") == [[], [2], [2], []]
}

test "two jumps back to one label are one loop, and two labels are two loops" {
  expect loops_of("a: / beq r1, 0, a / beq r2, 0, a / ret") == [[0], [0], []]
  expect loops_of("a: / b: / beq r1, 0, b / beq r2, 0, a / ret") == [[0], [0, 1], [0], []]
}

test "a jump backward isn't a loop unless it can run again" {
  expect loops_of("jmp b / a: / ret / b: / jmp a") == [[], [], []]
}

test "a loop with two ways in" {
  expect loops_of("beq r1, 0, b / a: / nop / b: / beq r2, 0, a / ret") == [[], [1], [1], []]
}

test "the loops are the plain version's" (tangle: Tangle) {
  loaded = tangle.assembled()
  flow = Flow.of(loaded)
  for entry in entries(loaded) {
    loops = plain.loops_in(loaded, entry)
    for address, heads in loops {
      expect flow.loops_around(address) == heads
      for head, _ in loops { expect flow.is_in_loop(address, head) == heads.has(head) }
    }
  }
}
