// The two kinds of number in a save. Each number has just one spelling, and no other is accepted.
import leb128
import ./runs { Height }

// A varint of this many bytes is more than any count in a save can need.
const longest_count = 8

pub type Count = Int where 0 <= it < 1 << (7 * longest_count)

pub inline fn put_count(edit out: List<u8>, count: Count) { leb128.put(edit out, u64(count)) }

// The bytes that are still to be read.
pub data Input { rest: [u8] }

// leb128.read would also accept a number that's padded with zeros.
pub inline fn Input.read_count(edit self) -> Count? {
  last = try @rest.first_items(longest_count).find_where(byte => byte < 128)
  var count = Int(@rest[last])
  if count == 0 and last > 0 { return none }
  for at in reverse 0..last { count = count * 128 + (@rest[at] - 128) }
  @rest = @rest[last + 1..]
  count
}

pub inline fn Input.read_bytes(edit self, size: Int) -> [u8]? {
  bytes = try @rest.slice(0, size)
  @rest = @rest[size..]
  bytes
}

// A level is a height or an extent, in a fixed number of bytes with the lowest first.
pub type LevelSize = Int where 2 <= it <= 3

pub inline fn put_level(edit out: List<u8>, level: Height, size: LevelSize) {
  out.put_le16(u16(level % 65_536))
  if size == 3 { out.push(u8(level / 65_536)) }
}

pub inline fn level_at(bytes: [u8], at: Int, size: LevelSize) -> Height {
  Int(bytes[at])
    + 256 * Int(bytes[at + 1])
    + if size == 3 { 65_536 * Int(bytes[at + 2]) } else { 0 }
}
