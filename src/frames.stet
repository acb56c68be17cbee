// The outer layer of a trace file, which catches damage. After its version's magic comes a series
// of frames:
//
//   1 byte   the kind
//   2 bytes  the size of the payload
//   …        the payload
//   4 bytes  the CRC-32 of this frame and all earlier ones, apart from their checksums
//
// Numbers are little-endian. Since each checksum continues the last, a frame that's lost, repeated
// or moved is caught too.
import crc
import io

const magic_size = 8
const header_size = 3
const checksum_size = 4
pub const max_payload = 0xffff

pub table Version | magic: Str {
  steps           | "TRACE/1\n"
  chunks          | "TRACE/2\n"
}

// A frame holds its kind's position in this list. A payload that's too large for one frame begins
// in frames of the kind `more`, which the first version didn't have.
pub type Kind = source | steps | end | chunk | more

pub table Problem | message: Str {
  not_a_trace     | "isn't a trace"
  cut_short       | "is cut short"
  damaged         | "is damaged"
}

pub data Refused { file: Text, problem: Problem }

Refused is Shown {
  fn text(self) -> Text { "{@file} {@problem.message}" }
}

pub type Writer { checksum: u32 }

pub fn Writer.start<E>(version: Version, add: fn([u8]) fails E) -> Writer fails E {
  add(version.magic)
  Writer { checksum: 0 }
}

pub fn Writer.write<E>(edit self, kind: Kind, payload: [u8], add: fn([u8]) fails E) fails E {
  var rest = payload
  while rest.size > max_payload {
    @write_frame(:more, rest[..max_payload], add)
    rest = rest[max_payload..]
  }

  @write_frame(kind, rest, add)
}

fn Writer.write_frame<E>(edit self, kind: Kind, payload: [u8], add: fn([u8]) fails E) fails E {
  require payload.size <= max_payload

  size = u16(payload.size).le_bytes()
  header = [u8(Int(kind)), size[0], size[1]]
  @checksum = crc.crc32(crc.crc32(@checksum, header), payload)
  add(header)
  add(payload)
  add(@checksum.le_bytes())
}

pub type Reader { pub readonly version: Version, input: io.Reader, checksum: u32 }

pub fn Reader.start(take input: io.Reader) -> Reader {
  _ = input.fill(magic_size)
  version = Version.all.first_where(known => input.buffered().starts_with(known.magic))
    else fail Refused { file: input.name, problem: :not_a_trace }
  input.skip(magic_size)
  Reader { version, input, checksum: 0 }
}

// Puts the next payload in `payload`, once its checksums have been checked.
pub fn Reader.read(edit self, edit payload: List<u8>) -> Kind {
  payload.clear()
  loop {
    kind = @read_frame(edit payload)
    if kind is not :more { return kind }
    if @version is :steps { fail @refusal(:damaged) }
  }
}

fn Reader.read_frame(edit self, edit payload: List<u8>) -> Kind {
  if @input.fill(header_size) < header_size { fail @refusal(:cut_short) }
  end = header_size + Int(@input.buffered().load_le16(1))
  if @input.fill(end + checksum_size) < end + checksum_size { fail @refusal(:cut_short) }

  frame = @input.buffered()
  @checksum = crc.crc32(@checksum, frame[..end])
  if frame.load_le32(end) != @checksum { fail @refusal(:damaged) }
  kind = Kind.all.get(frame[0]) else fail @refusal(:damaged)

  payload.extend(frame[header_size..end])
  @input.skip(end + checksum_size)
  kind
}

pub fn Reader.expect_end_of_file(edit self) {
  if @input.fill(1) > 0 { fail @refusal(:damaged) }
}

pub fn Reader.name(self) -> Str { @input.name }

pub fn Reader.refusal(self, problem: Problem) -> Refused { Refused { file: @input.name, problem } }
