// The lemmas for fields.stet.
part of fields

// A count ends at its first byte that's under 128, which is only 0 if it's the only one.
proof fn has_one_end(count: Int, most: Int) {
  spec bytes = encoding(max(count, 0))

  require 1 <= most <= longest_count and 0 <= count < 1 << (7 * most)

  claim bytes.size <= most and every at in 0..bytes.size - 1 { bytes[at] >= 128 }
  claim bytes[bytes.size - 1] < 128 and (bytes[bytes.size - 1] == 0) == (count == 0)
  claim count > 0 or bytes.size == 1

  decreases most

  if count >= 128 { has_one_end(count / 128, most - 1) }
}

// No count's bytes are the start of another's.
pub proof fn starts_one_way(bytes: [u8], count: Int, other: Int) {
  require count >= 0 and other >= 0
  claim if encoding(count).is_prefix_of(bytes) and encoding(other).is_prefix_of(bytes) {
    count == other
  }

  decreases count

  if count >= 128 and other >= 128 and bytes.size > 0 {
    starts_one_way(bytes[1..], count / 128, other / 128)
  }
}
