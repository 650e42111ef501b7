// A terrain may have up to 2^32 columns.
import mountains { Terrain }
import sim
import tasks

const too_large = [(65_537, 65_536), (16_777_215, 257), (100_000, 100_000), (2_097_152, 2_097_152)]

test "the largest terrains are made, and each saves in 34 bytes" {
  (width, length) = each((65_536, 65_536), (16_777_215, 256))
  expect Terrain(width, length, 100).save().size == 34
  expect (try Terrain.of(width, length, 100)).save() == Terrain(width, length, 100).save()
}

test "a terrain that could never be saved isn't made" {
  sim.allow_panics(1)
  (width, length) = each(too_large)
  expect tasks.isolated(() => Terrain(width, length, 100)) fails tasks.StopReport {
    reason: :panic,
    ..,
  }
}

test "a game learns that its player's size is too large, and makes a smaller terrain" {
  (width, length) = each(too_large)
  terrain = Terrain.of(width, length, 100) else Terrain(64, 64, 100)
  expect terrain.width == 64 and terrain.save() succeeds
}

test "a player's size may be any number" {
  side = each(Int.min_value(), -1, 16_777_216, Int.max_value())
  (width, length, height) = each((side, 0, 1), (0, side, 1), (1, 1, side), (side, side, side))
  expect Terrain.of(width, length, height) is none
}

test "a terrain with no width has no columns, however long it is" {
  bytes = (try Terrain.of(0, 16_777_215, 16_777_215)).save()
  expect bytes.size == 34 and Terrain.load(bytes, column_limit: 0).save() == bytes
  expect Terrain.load(bytes, column_limit: -1) fails :too_large
}
