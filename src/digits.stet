// Writes numbers in decimal, four digits at a time. A long report is largely made of them.

// The digits of 0000 to 9999, with the first in the lowest byte.
const groups: List<u32> = List.filled_by(10_000, n => n.zero_pad(4).bytes.load_le32(0))

pub inline fn put_decimal(edit out: List<u8>, number: Int) {
  if 0 <= number < 10_000 {
    put_first_group(edit out, number)
  } else if 0 <= number < 100_000_000 {
    put_first_group(edit out, number / 10_000)
    out.put_le32(groups[number % 10_000])
  } else {
    out.extend_number(number, 10)
  }
}

inline fn put_first_group(edit out: List<u8>, number: Int) {
  require 0 <= number < 10_000

  zeros = Int(number < 1000) + Int(number < 100) + Int(number < 10)
  end = out.size + 4 - zeros
  out.put_le32(groups[number] >> (8 * zeros))
  out.truncate(end)
}
