// A run is kept as a series of chunks, each of a few thousand steps. A chunk doesn't hold the
// steps' values, but only what they took from outside the registers. Replaying it gives all the
// rest, and needs nothing else but the checkpoint that the chunk before it ended with.
import ./run { Stop }

// `input` has the bytes that it read, after which the input was at its end. `loads` has a zigzag
// varint for each load that missed the cache.
pub data Chunk { steps: Size, input: List<u8>, loads: List<u8>, finish: Finish }

pub spec fn Chunk.ends_run(self) -> Bool { @finish is not :checkpoint(_) }

// A chunk that follows a checkpoint has at least one step.
pub type Finish = checkpoint(List<u8>) | exit | stop(Stop)

// A chunk has room to be long enough to pay for a large checkpoint. The limit means that a small
// file can't ask for an endless replay.
pub fn max_steps_after(checkpoint: [u8]) -> Int { max(1 << 16, 2 * checkpoint.size) }

// A replay has no memory, but only a cache of the words that the chunk has loaded or stored. An
// address has one line in it, and a line's tag is the address that it holds.
pub const cache_lines = 256
pub type Tags = [Int; cache_lines]

pub inline fn line_of(address: Int) -> u8 { u8.wrap(address) }

pub const empty_tags = tags_that_match_nothing()

// Each is an address that belongs to another line.
fn tags_that_match_nothing() -> Tags {
  var tags = [0; cache_lines]
  for line, edit tag in tags { tag = line + 1 }
  tags
}
