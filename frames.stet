// What a save has around its columns: a header, the size of each section, and a check value.
// README.md has the format. Later releases have to load what this writes.
import crc
import ./fields { Input, level_at, put_count, put_level }
import ./runs { Height }

// Why a terrain wasn't saved, or some bytes weren't loaded.
pub type SaveError = not_a_save | later_version | too_large | damaged

SaveError is Shown {
  fn text(self) -> Text {
    match self {
      :not_a_save => "these bytes aren't a saved terrain"
      :later_version => "this terrain was saved in a later version of the format"
      :too_large => "this terrain is too large to be saved or loaded"
      :damaged => "this saved terrain is damaged"
    }
  }
}

const signature: [u8; 4] = ['M', 'T', 'N', 'S']
const version: u8 = 1

const extent_size = 3
const check_size = 4

// A terrain with fewer rows has a section for each.
const most_sections = 16

// The most that a save has beside the records in its sections.
const most_overhead = 146

const most_columns = 1 << 32

// The size of a saved terrain.
pub data Header { width: Height, length: Height, height: Height }

pub fn Header.is_too_large(self) -> Bool { @width * @length > most_columns }

// Makes a save. Each section is freed once it's copied, so that there's never a second copy of all.
pub fn seal(header: Header, take sections: List<List<u8>>) -> List<u8> {
  var out = List<u8>()
  out.reserve_exact(sections.sum(section => section.size) + most_overhead)
  out.extend(signature)
  out.push(version)
  put_level(edit out, header.width, extent_size)
  put_level(edit out, header.length, extent_size)
  put_level(edit out, header.height, extent_size)
  for section in take sections {
    put_count(edit out, section.size)
    out.extend(section)
  }

  out.put_le32(crc.crc32(0, out))
  out
}

// A save whose sections haven't been looked at yet.
pub data Frame { header: Header, sections: List<[u8]> }

// The check value comes before the version, so that damage to that isn't taken for a later one.
pub fn open(bytes: [u8]) -> Frame fails SaveError {
  if not bytes.starts_with(signature) { fail :not_a_save }
  end = bytes.size - check_size
  if end <= signature.size or bytes.le32(end) != crc.crc32(0, bytes[..end]) { fail :damaged }
  if bytes[signature.size] > version { fail :later_version }
  if bytes[signature.size] < version { fail :damaged }

  var input = Input { rest: bytes[signature.size + 1..end] }
  header = read_header(edit input) else fail :damaged
  if header.is_too_large() { fail :too_large }
  sections = read_sections(edit input, min(header.length, most_sections)) else fail :damaged
  if not input.rest.is_empty() { fail :damaged }
  Frame { header, sections }
}

fn read_header(edit input: Input) -> Header? {
  extents = try input.read_bytes(3 * extent_size)
  Header {
    width: level_at(extents, 0, extent_size),
    length: level_at(extents, extent_size, extent_size),
    height: level_at(extents, 2 * extent_size, extent_size),
  }
}

fn read_sections(edit input: Input, count: Size) -> List<[u8]>? {
  var sections = List<[u8]>()
  for _ in 0..count {
    size = try input.read_count()
    sections.push(try input.read_bytes(size))
  }

  sections
}
