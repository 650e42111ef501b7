// What's saved is what's loaded, and a part that's put back undoes the edits to it.
import mountains { Layer, Terrain }
import random
import mountains/brushes { Ball, Block, point }
import ./helpers { hill, span }
import /test/support/specks { speck }

fn size_of(terrain: Terrain) -> (Int, Int, Int) { (terrain.width, terrain.length, terrain.height) }

test "a loaded terrain has the size and the cells that were saved" {
  var loaded = Terrain.load(hill().save())
  expect size_of(loaded) == (8, 6, 100)
  expect loaded.spans(3, 3) == [span(0, 10, 1), span(10, 20, 2), span(25, 40, 2)]
  expect loaded.floor(3, 3, 22) == 20 and loaded.ceiling(3, 3, 22) == 25

  removed = loaded.cut(loaded.bounds())
  expect removed.of(1) == 480 and removed.of(2) == 1410
}

test "an empty terrain of any size loads as it was saved" {
  (width, length) = each((0, 0), (0, 20), (20, 0), (65_536, 65_536), (256, 16_777_215))
  height = each(0, 16_777_215)
  loaded = Terrain.load(Terrain(width, length, height).save())
  expect size_of(loaded) == (width, length, height) and loaded.byte_size() == 0
}

// These are the heights at which lines end, and at which a top takes another byte.
test "a column that's full to the top loads as it was saved" {
  height = each(1, 65_279, 65_280, 65_535, 65_536, 16_777_215)
  var terrain = Terrain(1, 1, height)
  terrain.fill(terrain.bounds(), 255)
  loaded = Terrain.load(terrain.save())
  expect size_of(loaded) == (1, 1, height) and loaded.spans(0, 0) == [span(0, height, 255)]
}

test "a part that's put back undoes the edits to its columns" {
  var terrain = hill()
  saved = Terrain.load(terrain.save_part(-2, -1, 6, 4))
  expect size_of(saved) == (6, 4, 100)
  expect saved.spans(0, 0) == [] and saved.spans(4, 3) == terrain.spans(2, 2)

  pit = Block { low: point(0, 0, 5), high: point(3, 3, 30) }
  expect terrain.cut(pit, protected: [1]).total == 175
  under = Block { low: point(0, 0, 0), high: point(4, 3, 1) }
  expect terrain.drop_layers(under, [Layer { material: 3, thickness: 2 }]) == 24

  expect terrain.put(saved, -2, -1) == 199
  expect terrain.save() == hill().save()
  expect terrain.put(saved, -2, -1) == 0
}

test "a loaded terrain is as small as a compacted one, whichever lines suit it" {
  var terrain = Terrain(70, 3, each(100, 100_000))
  reach = each(1, 40)
  terrain.fill(Block { low: point(0, 0, 0), high: point(70, 2, 1) }, 1)
  for z in 0..each(1, 4, 9, 15) {
    terrain.fill(Block { low: point(70 - reach, 0, 2 * z), high: point(70, 1, 2 * z + 1) }, 2)
  }

  terrain.compact()
  expect Terrain.load(terrain.save()).byte_size() == terrain.byte_size()
}

// Saving skips rows and strips of these.
test "a part of a mostly empty terrain has just the specks that are in it" (seed: u64) {
  var rng = random.new(seed)
  (width, length) = [(70, 40), (5000, 3000), (3, 900_000), (900_000, 3)][rng.below(4)]
  (x, y) = (rng.below(width) - width / 2, rng.below(length) - length / 2)
  height = [50, 100_000][rng.below(2)]
  var terrain = Terrain(width, length, height)
  var expected = Terrain(1 + rng.below(2 * width), 1 + rng.below(2 * length), height), specks = 0
  for _ in 0..rng.below(30) {
    at = point(
      [rng.below(width), x - rng.below(2), x + expected.width - rng.below(2)][rng.below(3)],
      [rng.below(length), y - rng.below(2), y + expected.length - rng.below(2)][rng.below(3)],
      rng.below(50),
    )

    if terrain.fill(speck(at.x, at.y, at.z), 1) == 0 { continue }
    specks += expected.fill(speck(at.x - x, at.y - y, at.z), 1)
  }

  var loaded = Terrain.load(terrain.save_part(x, y, expected.width, expected.length))
  expect loaded.save() == expected.save()
  expect loaded.subtract(expected).total == specks and loaded.cut(loaded.bounds()).total == 0
}
