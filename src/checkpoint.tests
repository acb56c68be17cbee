import ./chunking { chunks_of }
import ./plain
import ./recorder { Settings }
import ./tangles { Tangle, input_for, run_with }

// Traces that are already saved have that, so they'd no longer open if it changed.
test "a checkpoint starts with the plain version's label, first passes and all" (
  tangle: Tangle,
  choices: List<Bool>,
) {
  loaded = tangle.assembled()
  indexes = plain.indexes(loaded, run_with(loaded, choices, 60).steps)
  var steps = 0
  for next in chunks_of(loaded, input_for(choices), Settings { max_steps: 60, chunk_steps: 1 }) {
    steps += next.steps
    :checkpoint(bytes) = next.finish else break
    var expected = List<u8>()
    leb128.put(edit expected, u64(indexes[steps].size))
    for (address, pass) in indexes[steps] {
      leb128.put(edit expected, u64(address))
      leb128.put(edit expected, u64(pass))
    }

    expect bytes.starts_with(expected)
  }
}
