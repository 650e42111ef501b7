// Saving, loading and putting back should cost what the spans do, and not what the world around
// them does.
import mountains { Material, Terrain }
import mountains/brushes { Ball, Block, point }
import ./support/checks { check, check_peak, skip_unless_peak_is_known }
import ./support/specks { speck }

// The first has lines, and the second is too tall for them.
const heights = [8192, 100_000]
const footprints = [(65_536, 65_536), (16_777_215, 256), (256, 16_777_215), (4, 16_777_215)]

const rock: Material = 2
const ball_cells = 4_187_857

fn ball_in_the_largest_world(height: Int) {
  start = Clock.monotonic()
  var world = Terrain(65_536, 65_536, height), other = Terrain(65_536, 65_536, height)
  world.fill(Ball { center: point(40_000, 40_000, 4000), radius: 100 }, rock)
  bytes = world.save()
  check(bytes.size < 400_000, "the ball's save is small")
  check(other.put(Terrain.load(bytes), 0, 0) == ball_cells, "the whole ball is put")
  check(other.save() == bytes, "it's put where it was")
  check(other.put(Terrain(65_536, 65_536, 1), 0, 0) == ball_cells, "empty ground replaces it")
  check(Clock.monotonic() - start < 500ms, "empty ground is passed quickly")
  check_peak("a ball in the largest world", 150)
}

// Going through every column, or even every row, of the longest of these would take seconds.
fn specks_in_the_largest_worlds(height: Int) {
  for (width, length) in footprints {
    var world = Terrain(width, length, height)
    for (x, y) in [(0, 0), (width / 2, length / 2), (width - 1, length - 1)] {
      world.fill(speck(x, y, 9), rock)
    }

    start = Clock.monotonic()
    for _ in 0..5 {
      loaded = Terrain.load(world.save())
      check(world.put(Terrain(width, length, height), 0, 0) == 3, "the specks are removed")
      check(world.put(loaded, 0, 0) == 3, "the specks are put back")
    }

    check(Clock.monotonic() - start < 500ms, "empty ground of any outline is passed quickly")
    small_parts(edit world)
  }

  check_peak("specks in the largest worlds", 150)
}

fn small_parts(edit world: Terrain) {
  start = Clock.monotonic()
  for step in 0..2000 {
    (x, y) = (world.width / 2 - step % 17, world.length / 2 - step % 13)
    saved = world.save_part(x, y, 17, 17)
    check(world.cut(speck(world.width / 2, world.length / 2, 9)).total == 1, "a speck is cut")
    check(world.put(Terrain.load(saved), x, y) == 1, "it's put back")
  }

  check(Clock.monotonic() - start < 500ms, "a small part of a large world costs little")
}

// A put mustn't search one terrain's empty ground again for each column of the other.
fn dashes_over_empty_ground(height: Int) {
  var dashes = Terrain(16_777_215, 1, height), world = Terrain(16_777_215, 1, height)
  for x in 0..16_000_000 by 256 { dashes.fill(speck(x, 0, 9), rock) }
  world.fill(speck(16_777_214, 0, 9), rock)
  start = Clock.monotonic()
  check(dashes.put(world, 0, 0) == 62_501, "the dashes are replaced")
  check(Clock.monotonic() - start < 500ms, "each terrain is searched once")
}

// The costliest saves have a page of the directory for each column, or a strip of longer lines.
// These use one band, whose share of the directory's 4 MiB is a sixteenth.
fn costliest_saves(height: Int) {
  for (spacing, spans) in [(4096, 1), (32, 1), (31, 3), (31, 6)] {
    var world = Terrain(16_777_215, 256, height)
    for step in 1..=4000 {
      x = world.width - step * spacing
      for z in 0..spans { world.fill(speck(x, 255, 2 * z), rock) }
    }

    bytes = world.save()
    size = Terrain.load(bytes).byte_size()
    check(size <= (1 << 18) + 200 * bytes.size, "a save's bytes bound the memory of its terrain")
  }
}

fn striped_column() {
  height = 16_777_215
  var column = Terrain(1, 1, height), low = Terrain(1, 1, 100)
  for z in 0..height by 2 {
    column.fill(Block { low: point(0, 0, z), high: point(1, 1, z + 1) }, rock)
  }

  loaded = Terrain.load(column.save())
  check(column.put(loaded, 0, 0) == 0, "the longest column is loaded as it was saved")
  check(column.put(low, 0, 0) == height / 2 + 1, "it's emptied")
  check(column.put(loaded, 0, 0) == height / 2 + 1, "it's put back")
  check(low.put(loaded, 0, 0) == 50, "it's clipped to a low terrain")
}

fn main() {
  if skip_unless_peak_is_known() { return }

  for height in heights { ball_in_the_largest_world(height) }
  for height in heights { specks_in_the_largest_worlds(height) }
  for height in heights { dashes_over_empty_ground(height) }
  for height in heights { costliest_saves(height) }
  striped_column()
}
