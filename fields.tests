test "a count reads back, and leaves what follows it" {
  count = each(0, 1, 127, 128, 16_383, 16_384, 1 << 32, (1 << 56) - 1)
  var bytes = List<u8>()
  put_count(edit bytes, count)
  bytes.push(200)

  var input = Input { rest: bytes }
  expect input.read_count() == count and input.rest == [200]
}

test "a count that's padded, cut short or too long is refused" {
  bytes = each<List<u8>>([], [128], [128, 0], [129, 128, 0], List.filled(8, u8(128)) + [1])
  var input = Input { rest: bytes }
  expect input.read_count() is none
}

test "a number of a fixed size has its lowest byte first" {
  var bytes = List<u8>()
  put_fixed(edit bytes, 0xfe01, 2)
  put_fixed(edit bytes, 0xfd0302, 3)
  expect bytes == [1, 0xfe, 2, 3, 0xfd]
  expect fixed_at(bytes, 0, 2) == 0xfe01 and fixed_at(bytes, 2, 3) == 0xfd0302
}
