import system { FakeDisk }

with Fs, Disk, FileInfo, FileControl = FakeDisk.new()

type Frame = (Kind, List<u8>)

fn written(frames: [Frame]) -> List<u8> {
  var file = List<u8>()
  var writer = Writer.start(:chunks, bytes => file.extend(bytes))
  for (kind, payload) in frames { writer.write(kind, payload, bytes => file.extend(bytes)) }
  file
}

fn read_back(file: [u8], count: Size) -> List<Frame> {
  Fs.files["t"] = file
  var reader = Reader.start(io.reader("t")), payload = List<u8>(), frames = List<Frame>()
  for _ in 0..count {
    kind = reader.read(edit payload)
    frames.push((kind, payload))
  }

  reader.expect_end_of_file()
  frames
}

fn sample() -> List<u8> { written([(:source, [1, 2]), (:steps, [3, 4]), (:end, [])]) }

test "frames read back as they were written" (any_frames: List<Frame>) {
  frames = any_frames.filter(frame => frame.0 is not :more)  // Only the writer makes those.
  expect read_back(written(frames), frames.size) == frames
}

test "the largest frame reads back, and so do payloads that take several" {
  frames: List<Frame> = [(:source, List.filled(each(1, 2) * max_payload + each(0, 1), u8(7)))]
  expect read_back(written(frames), 1) == frames
}

test "a file that's cut short anywhere is refused" {
  size = each(0..sample().size)
  problem: Problem = if size < magic_size { :not_a_trace } else { :cut_short }
  expect read_back(sample()[..size], 3) fails Refused { file: "t", problem }
}

test "any flipped bit is refused" {
  var file = sample()
  file[each(0..file.size)] ^= u8(1) << each(0..8)
  expect read_back(file, 3) fails Refused { .. }
}

test "a lost frame and extra bytes are refused" {
  file = sample()
  expect read_back(concat([file[..17], file[26..]]), 2) fails Refused { problem: :damaged, .. }
  expect read_back(concat([file, "x"]), 3) fails Refused { problem: :damaged, .. }
}
