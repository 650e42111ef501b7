// The two kinds of number in a save. Each number has just one spelling, and no other is accepted.
part proofs/fields

import leb128 { encoding }
import ./runs { Height }

// A varint of this many bytes is more than any count in a save can need.
const longest_count = 8

pub type Count = Int where 0 <= it < 1 << (7 * longest_count)

pub inline fn put_count(edit out: List<u8>, count: Count) {
  claim out == old out + encoding(count)

  leb128.put(edit out, u64(count))
}

// The bytes that are still to be read.
pub data Input { rest: [u8] }

// leb128.read would also accept a number that's padded with zeros.
pub inline fn Input.read_count(edit self) -> Count? {
  claim if result is some(count) { old @rest == encoding(count) + @rest }
  claim every count: Count {
    if encoding(count).is_prefix_of(old @rest) { result == count }
  } by {
    has_one_end(count, longest_count)
    if result is some(found) { starts_one_way(old @rest, count, found) }
  }

  last = try @rest.first_items(longest_count).find_where(byte => byte < 128)
  var count = Int(@rest[last])
  if count == 0 and last > 0 { return none }
  for at in reverse 0..last {
    invariant Int(last > 0) <= count < 1 << (7 * (last + 1 - at))
    invariant encoding(count) == @rest[at..last + 1]

    count = count * 128 + (@rest[at] - 128)
  }

  @rest = @rest[last + 1..]
  count
}

pub inline fn Input.read_bytes(edit self, size: Int) -> [u8]? {
  claim (result is none) == not (0 <= size <= (old @rest).size)
  claim if result is some(bytes) { bytes.size == size and old @rest == bytes + @rest }

  bytes = try @rest.slice(0, size)
  @rest = @rest[size..]
  bytes
}

// A height or an extent takes a fixed number of bytes, with the lowest first.
pub type FixedSize = Int where 2 <= it <= 3

pub inline fn put_fixed(edit out: List<u8>, number: Height, size: FixedSize) {
  proved require size == 3 or number <= 0xffff
  claim out == old out + fixed_code(number, size)

  out.put_le16(u16(number % 65_536))
  if size == 3 { out.push(u8(number / 65_536)) }
}

pub inline fn fixed_at(bytes: [u8], at: Int, size: FixedSize) -> Height {
  proved require 0 <= at <= bytes.size - size
  claim bytes[at..at + size] == fixed_code(result, size) and (size == 3 or result <= 0xffff)

  Int(bytes[at])
    + 256 * Int(bytes[at + 1])
    + if size == 3 { 65_536 * Int(bytes[at + 2]) } else { 0 }
}

// Claims are written in terms of this definition, which is never compiled.

pub spec fn fixed_code(number: Height, size: FixedSize) -> [u8] {
  claim result.size == size

  (low, middle, high) = (u8(number % 256), u8(number / 256 % 256), u8(number / 65_536))
  if size == 3 { [low, middle, high] } else { [low, middle] }
}
