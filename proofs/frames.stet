// The lemmas for frames.stet.
part of frames

proof fn splits_at(sections: [List<u8>], number: Int) {
  require 0 <= number < sections.size
  claim sections_code(sections)
    == sections_code(sections[..number])
      + section_code(sections[number])
      + sections_code(sections[number + 1..])
}

pub proof fn sections_are_within(contents: Contents) {
  claim every number, section in contents.sections { section.size <= contents.code().size } by {
    splits_at(contents.sections, number)
  }
}

// No save is the start of another, and no two differ in just one byte.
pub proof fn codes_are_far_apart(one: Contents, other: Contents) {
  spec body = one.header.code() + sections_code(one.sections)
  spec other_body = other.header.code() + sections_code(other.sections)

  require one.is_valid() and other.is_valid()

  claim if one.code().is_prefix_of(other.code()) or other.code().is_prefix_of(one.code()) {
    one == other
  }

  claim every at in 0..min(one.code().size, other.code().size) {
    if other.code() == one.code().with_item_at(at, other.code()[at]) { one.code() == other.code() }
  } by {
    // A byte that's changed in the body changes the check value too, which would be a second byte.
    if at < body.size {
      prove other_body == body.with_item_at(at, other_body[at])
      crc.crc32_shows_change(0, body, at, other_body[at])
    }
  }

  prove one.code() == checked(body) and other.code() == checked(other_body)
  if one.code().is_prefix_of(other.code()) { starts_one_way(other.code(), one, other) }
  if other.code().is_prefix_of(one.code()) { starts_one_way(one.code(), one, other) }
}

proof fn starts_one_way(bytes: [u8], one: Contents, other: Contents) {
  require one.is_valid() and (one.header.code() + sections_code(one.sections)).is_prefix_of(bytes)
  require other.is_valid()
    and (other.header.code() + sections_code(other.sections)).is_prefix_of(bytes)
  claim one == other

  prove one.header.extents_code() == other.header.extents_code()

  same_sections(bytes[one.header.code().size..], one.sections, other.sections)
}

proof fn same_sections(bytes: [u8], one: [List<u8>], other: [List<u8>]) {
  require one.size == other.size
  require sections_code(one).is_prefix_of(bytes) and sections_code(other).is_prefix_of(bytes)
  claim one == other
  decreases one.size

  if one.size > 0 {
    splits_at(one, 0)
    splits_at(other, 0)
    fields.starts_one_way(bytes, one[0].size, other[0].size)
    same_sections(bytes[section_code(one[0]).size..], one[1..], other[1..])
  }
}
