// Putting one terrain's columns in place of another's.
import mountains { Terrain }
import random
import mountains/brushes { Ball, point }
import ./helpers { hill, span }
import /test/support/specks { speck }

test "a put replaces whole columns, and leaves out what's off the sides or above the height" {
  var terrain = Terrain(4, 4, 22)
  terrain.fill(terrain.bounds(), 2)
  expect terrain.put(hill(), 0, 0) == 168
  expect terrain.spans(0, 0) == [span(0, 10, 1), span(10, 22, 2)]
  expect terrain.surface(3, 3) == 20

  expect terrain.put(Terrain(1, 1, 5), 0, 0) == 22
  expect terrain.spans(0, 0) == [] and terrain.surface(1, 0) == 22
}

test "a terrain that's put far away, or has no columns, changes nothing" {
  var terrain = hill()
  far = each(-(1 << 28), 1 << 28)
  expect terrain.put(Terrain(9, 9, 9), far, 0) == 0 and terrain.put(Terrain(9, 9, 9), 0, far) == 0
  expect terrain.put(Terrain(0, 9, 9), 1, 1) == 0 and terrain.put(Terrain(9, 0, 9), 1, 1) == 0
}

test "a terrain can be put into itself" {
  var terrain = hill()

  // Part of the cave is filled, and a new one is made.
  expect terrain.put(terrain, 3, 0) == 20 + 30
  expect terrain.spans(2, 2) == hill().spans(2, 2) and terrain.spans(7, 3) == hill().spans(4, 3)
}

test "putting empty ground on empty ground takes no memory" {
  var terrain = Terrain(99, 99, each(100, 100_000)), emptied = hill()
  emptied.cut(emptied.bounds())
  expect terrain.put(emptied, 5, 5) == 0 and terrain.byte_size() == 0
}

// These have rows and strips that are skipped, in either terrain or in both.
test "a put reaches each speck of two terrains that are mostly empty" (seed: u64) {
  var rng = random.new(seed)
  (width, length) = [(70, 40), (5000, 3000), (3, 900_000), (900_000, 3)][rng.below(4)]
  var terrain = Terrain(width, length, [50, 100_000][rng.below(2)])
  var other = Terrain(width, length, [50, 100_000][rng.below(2)])
  (dx, dy) = (rng.below(width) - width / 2, rng.below(length) - length / 2)
  var places = Set<(Int, Int)>()
  for _ in 0..rng.below(30) {
    x = [rng.below(width), dx - rng.below(2), dx + width - rng.below(2)][rng.below(3)]
    y = [rng.below(length), dy - rng.below(2), dy + length - rng.below(2)][rng.below(3)]
    if not (0 <= x < width and 0 <= y < length) { continue }
    places.add((x, y))
    if rng.below(2) == 0 { terrain.fill(speck(x, y, 9), 1) }
    if rng.below(2) == 0 { other.fill(speck(x - dx, y - dy, 7), 2) }
  }

  before = copy terrain
  var uncounted = terrain.put(other, dx, dy)
  for (x, y) in places {
    if 0 <= x - dx < width and 0 <= y - dy < length {
      expect terrain.spans(x, y) == other.spans(x - dx, y - dy)
      uncounted -= before.spans(x, y).size + other.spans(x - dx, y - dy).size
    } else {
      expect terrain.spans(x, y) == before.spans(x, y)
    }
  }

  expect uncounted == 0
}
