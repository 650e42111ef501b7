// Bytes from a failing disk or a stranger.
import codec
import mountains { SaveError, Span, Terrain }
import random
import ./helpers { hill, span }
import ./format { checked, count, header, plain_save, record }

const version_at = 4

fn refusal(bytes: [u8], column_limit: Int = 1 << 32) -> SaveError? {
  _ = Terrain.load(bytes, column_limit) catch problem { return problem }
  none
}

fn from_hex(digits: Str) -> List<u8> { codec.from_hex(digits) else panic("that isn't hex") }

// All of the hill's save but its check value.
fn unchecked() -> List<u8> {
  bytes = hill().save() catch _ { panic("the hill is small") }
  copy bytes[..bytes.size - 4]
}

// The hill's save, with other spans in its last column.
fn forged(spans: List<Span>) -> List<u8> {
  terrain = hill()
  plain_save(8, 6, 100, (x, y) => if x == 7 and y == 5 { spans } else { terrain.spans(x, y) })
}

// A save of one row of 8 columns.
fn with_section(section: [u8]) -> List<u8> {
  checked(concat([header(8, 1, 100), count(section.size), section]))
}

test "a save that's cut short is refused, even if its check value is made right" {
  (bytes, body) = (hill().save(), unchecked())
  for size in 0..bytes.size {
    expect refusal(bytes[..size]) == if size < 4 { SaveError.not_a_save } else { :damaged }
  }

  for size in 4..body.size { expect refusal(checked(body[..size])) == :damaged }
}

test "a save with bytes added is refused, even if its check value is made right" {
  added = each<List<u8>>([0], [1], [0, 0, 0, 0], hill().save())
  expect refusal(hill().save() + added) == :damaged
  expect refusal(checked(hill().save() + added)) == :damaged
  expect refusal(checked(unchecked() + added)) == :damaged
}

test "a save with any one byte changed is refused" {
  set_time_limit(120s)
  var bytes = hill().save()
  for at in 0..bytes.size {
    expected = if at < version_at { SaveError.not_a_save } else { :damaged }
    for _ in 0..255 {
      bytes[at] = bytes[at] +% 1
      expect refusal(bytes) == expected
    }

    bytes[at] = bytes[at] +% 1
  }

  expect refusal(bytes) is none
}

test "other bytes aren't a save" { expect Terrain.load("hello, world") fails :not_a_save }

test "a later version is told from damage, whatever it holds" {
  var body = unchecked()
  body[version_at] = each(2, 255)
  expect refusal(checked(body)) == :later_version
  expect refusal(checked(body[..version_at + 1])) == :later_version
  body[version_at] = 0
  expect refusal(checked(body)) == :damaged
}

test "a save of more than 2^32 columns is too large" {
  (width, length) = each((65_537, 65_536), (257, 16_777_215), (16_777_215, 16_777_215))
  bytes = checked(header(width, length, 10) + List.filled(16, u8(0)))
  expect refusal(bytes) == :too_large
  expect Terrain.load(bytes, column_limit: Int.max_value()) fails :too_large
}

test "a forged save is damaged if its spans break a rule" {
  expect refusal(forged([span(0, 10, 1), span(10, 100, 2)])) is none
  expect refusal(forged([span(0, 10, 1), span(10, 101, 2)])) == :damaged
  expect refusal(forged([span(0, 10, 1), span(10, 10, 2)])) == :damaged
  expect refusal(forged([span(0, 10, 1), span(10, 20, 1)])) == :damaged
  expect refusal(forged([span(0, 10, 1), span(5, 8, 2)])) == :damaged
}

test "a forged save is damaged if a column is off the side" {
  column = [span(0, 10, 1)]
  expect refusal(with_section(record(7, column, 100))) is none
  expect refusal(with_section(record(each(8, 1 << 32, (1 << 56) - 1), column, 100))) == :damaged
  expect refusal(with_section(record(7, column, 100) + record(0, column, 100))) == :damaged
}

test "a forged save is damaged if it spells a good terrain another way" {
  expect refusal(with_section(record(0, [], 100))) == :damaged
  expect refusal(with_section([128, 0, 1, 10, 0, 1])) == :damaged
  expect refusal(with_section([0, 129, 0, 10, 0, 1])) == :damaged
  expect refusal(with_section([0, 2, 10, 0, 1, 20, 0, 0])) == :damaged
  expect refusal(checked(header(8, 1, 100) + [128, 0])) == :damaged
}

test "a forged save is damaged if it promises more than it holds" {
  promised = count(each(2, 1 << 24, (1 << 56) - 1))
  expect refusal(with_section(count(0) + promised + [10, 0, 1])) == :damaged
  expect refusal(checked(header(8, 1, 100) + promised + [0])) == :damaged
}

test "a forgery is either refused, or is the save of a terrain that keeps the rules" (seed: u64) {
  var rng = random.new(seed), body = unchecked()
  for _ in 0..1 + rng.below(2) {
    (at, byte) = (rng.below(body.size), u8(rng.below([3, 50, 256][rng.below(3)])))
    match rng.below(8) {
      0 => body.insert(at, byte)
      1 => body.remove(at)
      else => body[at] = byte
    }
  }

  bytes = checked(body)
  terrain = Terrain.load(bytes) catch _ { return }
  expect terrain.save() == bytes
  for column in 0..48 {
    spans = terrain.spans(column % 8, column / 8)
    for at, found in spans {
      expect found.bottom < found.top <= terrain.height
      if spans.get(at + 1) is some(above) {
        expect found.top < above.bottom
          or (found.top == above.bottom and found.material != above.material)
      }
    }
  }
}

test "a stranger's empty world is loaded just when it's within the caller's limit" {
  bytes = from_hex("4d544e5301004000004000640000{"00".repeat(16)}be62acd7")
  world = each(Terrain.load(bytes), Terrain.load(bytes, 268_435_456), Terrain.load(bytes, 1 << 40))
  expect (world.width, world.length, world.height) == (16_384, 16_384, 100)
  expect world.byte_size() == 0
  expect Terrain.load(bytes, each(268_435_455, 4_194_304, 0, -1, Int.min_value())) fails :too_large
  expect Terrain.load(bytes[..33] + [0xd6], column_limit: 4_194_304) fails :damaged
}

test "a terrain with no columns loads with a limit of 0" {
  bytes = Terrain(0, 0, 0).save()
  expect Terrain.load(bytes, column_limit: 0).save() == bytes
}

test "a version of 0 is only damage, so it comes after the size" {
  huge = from_hex("4d544e5300ffffffffffff0100005a3c90da")
  expect Terrain.load(huge) fails :too_large
  expect Terrain.load(huge, column_limit: 1 << 60) fails :too_large

  tiny = from_hex("4d544e530001000001000001000000185c0622")
  expect Terrain.load(tiny) fails :damaged
  expect Terrain.load(tiny, column_limit: 0) fails :too_large

  later = from_hex("4d544e5302ffffffffffff01000067ec65de")
  expect Terrain.load(later, column_limit: each(0, 1 << 32, 1 << 60)) fails :later_version
}

test "bytes that end inside the height have no size, so they're damaged and never too large" {
  cut_short = from_hex("4d544e5301ffffffffffff01000eee95e8")
  expect cut_short == checked(cut_short[..13])
  expect Terrain.load(cut_short) fails :damaged
  expect Terrain.load(cut_short, column_limit: 0) fails :damaged
  expect Terrain.load(from_hex("4d544e5301ffffffffffff01000064575235")) fails :too_large
}

test "whichever faults a save has, the refusal is the first in README.md's table that applies" {
  (letter, version, wrong_check) = (each<u8>('M', 'm'), each<u8>(0, 1, 2), each<u8>(0, 1))
  (width, column_limit) = each((8, 1 << 32), (8, 8 * 257 - 1), (16_777_215, 1 << 60))
  good = List.filled(16, u8(0))
  sections = each<List<u8>>(good, [], good + [0], [128] + good, [1, 0] + good[1..])

  var bytes = header(width, 257, 100) + sections
  (bytes[0], bytes[version_at]) = (letter, version)
  bytes = checked(bytes)
  bytes[bytes.size - 1] ^= wrong_check

  rows: List<(SaveError, Bool)> = [
    (:not_a_save, letter != 'M'),
    (:damaged, wrong_check != 0),
    (:later_version, version > 1),
    (:too_large, width * 257 > min(column_limit, 1 << 32)),
    (:damaged, version != 1 or sections != good),
  ]

  expect refusal(bytes, column_limit) == rows.first_where(row => row.1)?.0
}
