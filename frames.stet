// What a save has around its columns: a header, the size of each section, and a check value.
// README.md has the format. Later releases have to load what this writes.
import crc
import ./fields { put_count, put_level }
import ./runs { Height }

// Why a terrain wasn't saved, or some bytes weren't loaded.
pub type SaveError = not_a_save | later_version | too_large | damaged

SaveError is Shown {
  fn text(self) -> Text {
    match self {
      :not_a_save => "these bytes aren't a saved terrain"
      :later_version => "this terrain was saved in a later version of the format"
      :too_large => "this terrain is too large to be saved or loaded"
      :damaged => "this saved terrain is damaged"
    }
  }
}

const signature: [u8; 4] = ['M', 'T', 'N', 'S']
const version: u8 = 1

const extent_size = 3

// The most that a save has beside its sections, if there are 16 of those.
const most_overhead = 146

const most_columns = 1 << 32

// The size of a saved terrain.
pub data Header { width: Height, length: Height, height: Height }

pub fn Header.is_too_large(self) -> Bool { @width * @length > most_columns }

// Makes a save. Each section is freed once it's copied, so that there's never a second copy of all.
pub fn seal(header: Header, take sections: List<List<u8>>) -> List<u8> {
  var out = List<u8>()
  out.reserve_exact(sections.sum(section => section.size) + most_overhead)
  out.extend(signature)
  out.push(version)
  put_level(edit out, header.width, extent_size)
  put_level(edit out, header.length, extent_size)
  put_level(edit out, header.height, extent_size)
  for section in take sections {
    put_count(edit out, section.size)
    out.extend(section)
  }

  out.put_le32(crc.crc32(0, out))
  out
}
