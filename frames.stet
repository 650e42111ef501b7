// What a save has around its columns: a header, the size of each section, and a check value.
// docs/format.md has the format. Later releases have to load what this writes.
part proofs/frames

import crc { crc32, crc32_of }
import leb128 { encoding }
import ./fields { Input, fixed_at, fixed_code, put_count, put_fixed }
import ./layout { band_count, count_bands }
import ./runs { Height }

const signature: [u8; 4] = ['M', 'T', 'N', 'S']
const version: u8 = 1

const extent_size = 3
const check_size = 4

// The most that a save has beside the records in its sections.
const most_overhead = 146

pub const most_columns = 1 << 32

// The size of a saved terrain.
pub data Header { width: Height, length: Height, height: Height }

pub fn Header.column_count(self) -> Int { @width * @length }
pub fn Header.is_too_large(self) -> Bool { @is_over(most_columns) }

pub fn Header.is_over(self, column_limit: Int) -> Bool {
  claim never panics

  @column_count() > column_limit
}

// Makes a save. Each section is freed once it's copied, so that there's never a second copy of all.
pub fn seal(header: Header, take sections: List<List<u8>>) -> List<u8> {
  claim result == Contents { header, sections: old sections }.code()

  var out = List<u8>()
  out.reserve_exact(sections.sum(section => section.size) + most_overhead)
  out.extend(signature)
  out.push(version)
  put_fixed(edit out, header.width, extent_size)
  put_fixed(edit out, header.length, extent_size)
  put_fixed(edit out, header.height, extent_size)
  for number, section in take sections {
    invariant out == header.code() + sections_code((old sections)[..number])

    put_count(edit out, section.size)
    out.extend(section)
  }

  out.put_le32(crc32(0, out))
  out
}

pub fn has_signature(bytes: [u8]) -> Bool {
  claim never panics
  claim every contents: Contents { result or bytes != contents.code() }

  bytes.starts_with(signature)
}

// It has room for a version and a check value, and that's right.
pub fn has_right_check(bytes: [u8]) -> Bool {
  claim never panics
  claim every contents: Contents { result or bytes != contents.code() }

  end = bytes.size - check_size
  end > signature.size and bytes.le32(end) == crc32(0, bytes[..end])
}

pub fn has_later_version(bytes: [u8]) -> Bool {
  proved require bytes.size > signature.size
  claim never panics
  claim every contents: Contents { not result or bytes != contents.code() }

  bytes[signature.size] > version
}

// A save whose sections haven't been looked at yet. It's damaged if its version isn't this one, if
// it lacks its last sections, or if there's more after them.
pub data Frame { header: Header, sections: List<[u8]>, is_damaged: Bool }

// Returns none if the bytes end inside the header.
pub fn open(bytes: [u8]) -> Frame? {
  proved require has_signature(bytes) and has_right_check(bytes)
  claim never panics
  claim if result is some(frame) {
    count = min(frame.header.length, band_count)
    frame.sections.size <= count
      and (frame.is_damaged or (frame.sections.size == count and bytes == frame.contents().code()))
  }

  claim every contents: Contents {
    if contents.is_valid() and bytes == contents.code() {
      result is some(frame) and not frame.is_damaged and frame.contents() == contents
    }
  }

  var input = Input { rest: bytes[signature.size + 1..bytes.size - check_size] }
  header = try read_header(edit input)
  count = count_bands(header.length)
  sections = read_sections(edit input, count)
  is_damaged =
    bytes[signature.size] != version or sections.size < count or not input.rest.is_empty()
  Frame { header, sections, is_damaged }
}

fn read_header(edit input: Input) -> Header? {
  claim if result is some(header) { old input.rest == header.extents_code() + input.rest }
  claim every header: Header {
    if header.extents_code().is_prefix_of(old input.rest) { result == header }
  }

  extents = try input.read_bytes(3 * extent_size)
  Header {
    width: fixed_at(extents, 0, extent_size),
    length: fixed_at(extents, extent_size, extent_size),
    height: fixed_at(extents, 2 * extent_size, extent_size),
  }
}

// Reads `count` sections, or as many of them as are there.
fn read_sections(edit input: Input, count: Size) -> List<[u8]> {
  claim result.size <= count
  claim if result.size == count { old input.rest == sections_code(result) + input.rest }

  claim every contents: Contents {
    if contents.sections.size == count and old input.rest == sections_code(contents.sections) {
      result == contents.sections
    }
  }

  var sections = List<[u8]>()
  for number in 0..count {
    invariant sections.size == number and old input.rest == sections_code(sections) + input.rest
    invariant every contents: Contents {
      if contents.sections.size == count and old input.rest == sections_code(contents.sections) {
        sections == contents.sections[..number]
      }
    }

    prove every contents: Contents {
      if contents.sections.size == count and old input.rest == sections_code(contents.sections) {
        section_code(contents.sections[number]).is_prefix_of(input.rest)
      }
    }

    size = input.read_count() else return sections
    section = input.read_bytes(size) else return sections
    sections.push(section)
  }

  sections
}

// Claims are written in terms of these definitions, which are never compiled.

// What a save holds.
pub spec data Contents { header: Header, sections: List<List<u8>> }

pub spec fn Frame.contents(self) -> Contents { Contents { header: @header, sections: @sections } }

pub spec fn Contents.is_valid(self) -> Bool {
  not @header.is_too_large() and @sections.size == min(@header.length, band_count)
}

pub spec fn Contents.code(self) -> [u8] {
  opaque

  checked(@header.code() + sections_code(@sections))
}

spec fn checked(body: [u8]) -> [u8] { body + crc32_of(0, body).le_bytes() }

spec fn Header.code(self) -> [u8] { signature + [version] + @extents_code() }

spec fn Header.extents_code(self) -> [u8] {
  fixed_code(@width, extent_size)
    + fixed_code(@length, extent_size)
    + fixed_code(@height, extent_size)
}

spec fn section_code(section: [u8]) -> [u8] { encoding(section.size) + section }

spec fn sections_code(sections: [List<u8>]) -> [u8] {
  sections.flat_map(section => section_code(section))
}
