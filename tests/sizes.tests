// A terrain may have up to 2^32 columns.
import mountains { Terrain }
import sim
import tasks

const too_large = [(65_537, 65_536), (16_777_215, 257), (100_000, 100_000), (2_097_152, 2_097_152)]

test "the largest terrains are made, and each saves in 34 bytes" {
  (width, length) = each((65_536, 65_536), (16_777_215, 256))
  expect Terrain(width, length, 100).save().size == 34
}

test "a terrain that could never be saved isn't made" {
  sim.allow_panics(1)
  (width, length) = each(too_large)
  expect tasks.isolated(() => Terrain(width, length, 100)) fails tasks.StopReport {
    reason: :panic,
    ..,
  }
}
