// A plain writer of saves. It's written from docs/format.md, and shares no code with the package.
// It checks nothing, so it can also forge saves.
import crc
import leb128
import mountains { Span }

fn fixed(number: Int, size: Int) -> List<u8> {
  List.filled_by(size, at => u8.wrap(number >> (8 * at)))
}

pub fn count(number: Int) -> List<u8> {
  var bytes = List<u8>()
  leb128.put(edit bytes, u64(number))
  bytes
}

pub fn header(width: Int, length: Int, height: Int) -> List<u8> {
  concat(["MTNS", [1], fixed(width, 3), fixed(length, 3), fixed(height, 3)])
}

// Adds the check value.
pub fn checked(bytes: [u8]) -> List<u8> { concat([bytes, crc.crc32(0, bytes).le_bytes()]) }

pub fn record(skipped: Int, spans: [Span], height: Int) -> List<u8> {
  var runs = List<(Int, u8)>()
  for span in spans {
    if span.bottom > (runs.last()?.0 else 0) { runs.push((span.bottom, 0)) }
    runs.push((span.top, span.material))
  }

  top_size = if height > 65_535 { 3 } else { 2 }
  count(skipped) + count(runs.size) + runs.flat_map(((top, ink)) => fixed(top, top_size) + [ink])
}

pub fn plain_save(
  width: Int,
  length: Int,
  height: Int,
  spans_at: fn(Int, Int) -> List<Span>,
) -> List<u8> {
  var bytes = header(width, length, height)
  for first in 0..min(length, 16) {
    var section = List<u8>(), skipped = 0
    for y in first..length by 16 {
      for x in 0..width {
        spans = spans_at(x, y)
        if not spans.is_empty() { section += record(skipped, spans, height) }
        skipped = if spans.is_empty() { skipped + 1 } else { 0 }
      }
    }

    bytes += count(section.size) + section
  }

  checked(bytes)
}
