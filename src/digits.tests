fn is_written_plainly(number: Int) -> Bool {
  var out: List<u8> = ['=']
  put_decimal(edit out, number)
  out.utf8() == "={number}"
}

test "any number" (number: Int) {
  expect is_written_plainly(number) and is_written_plainly(number % 200_000_000)
}

test "every group, in each position" {
  for group in 0..10_000 {
    expect [group, 10_000 + group, 10_000 * group, 10_000 * group - 1].all(
      n => is_written_plainly(n)
    )
  }

  expect is_written_plainly(99_999_999) and is_written_plainly(100_000_000)
}
