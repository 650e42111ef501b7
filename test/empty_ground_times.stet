// Times edits over the largest terrains, which should pass quickly over the ground that's empty.
// Some of these bound the peak too, but a check of memory alone belongs in peak_memory.stet.
import mountains { Material, NoRoom, Terrain }
import random { Rng }
import mountains/brushes { Ball, Block, Point, point }
import ./support/checks { check, check_peak, skip_unless_peak_is_known }
import ./support/specks { speck }

// The first has lines, and the second is too tall for them.
const heights = [8192, 100_000]

const footprints = [(65_536, 65_536), (16_777_215, 256), (256, 16_777_215), (4, 16_777_215)]

const rock: Material = 2
const ball_cells = 4_187_857

fn ball_in_the_largest_world(height: Int) {
  start = Clock.monotonic()
  var world = Terrain(65_536, 65_536, height)
  world.fill(Ball { center: point(40_000, 40_000, 4000), radius: 100 }, rock)
  check(world.settle(world.bounds(), loose: [rock]) == ball_cells, "the whole ball falls")
  check(world.surface(40_000, 40_000) == 201, "the ball is on the ground")
  check(world.cut(world.bounds()).total == ball_cells, "the whole ball is cut")
  check(Clock.monotonic() - start < 500ms, "empty ground is passed quickly")
  check_peak("a ball in the largest world", 150)
}

// Going through every column, or even every row, of the longest of these would take seconds.
fn edits_pass_quickly(height: Int) {
  for (width, length) in footprints {
    var world = Terrain(width, length, height), other = Terrain(width, length, height)
    for (x, y) in [(0, 0), (width / 2, length / 2), (width - 1, length - 1)] {
      world.fill(speck(x, y, 9), rock)
      other.fill(speck(x, y, 9), rock)
    }

    start = Clock.monotonic()
    for _ in 0..5 {
      check(world.paint(world.bounds(), 1).total == 3, "the specks are painted")
      check(world.paint_from(other).total == 3, "the specks are painted back")
      check(world.subtract(other, point(0, 0, 1)).total == 0, "a subtraction misses them")
      check(world.cut(world.bounds(), protected: [rock]).total == 0, "a cut leaves them")
      check(world.settle(world.bounds(), loose: [1]) == 0, "they aren't loose")
      check(world.renumber([(rock, 1)]).total == 3, "they're renumbered")
      check(world.renumber([(1, rock)]).total == 3, "they're renumbered back")
    }

    check(Clock.monotonic() - start < 500ms, "empty ground of any outline is passed quickly")
  }

  check_peak("specks in the largest worlds", 150)
}

// Makes an edit, which has to take under a tenth of a second. Other scripts are using the cores, so
// it gets several tries.
fn quickly(edit world: Terrain, change: fn(edit Terrain) -> Int) -> Int {
  for _ in 0..5 {
    var changed = copy world
    start = Clock.monotonic()
    count = change(edit changed)
    if Clock.monotonic() - start < 100ms {
      world = changed
      return count
    }
  }

  panic("an edit to {world.width} x {world.length} columns took over a tenth of a second")
}

fn drop(edit world: Terrain, load: Terrain) -> Int {
  world.drop_terrain(load, point(0, 0, 0)) catch full { panic("{full}") }
}

fn ball_is_added(width: Int, length: Int, height: Int, center: Point, at: Point) {
  var world = Terrain(width, length, height), other = Terrain(width, length, height)
  other.fill(Ball { center, radius: 100 }, rock)
  check(quickly(edit world, (edit w) => w.union(other, at)) == ball_cells, "the ball is added")
  check(world.surface(center.x + at.x, center.y + at.y) == 601, "it's where it was placed")
  check(quickly(edit world, (edit w) => w.union(other, at)) == 0, "it's only added once")

  world = Terrain(width, length, height)
  check(quickly(edit world, (edit w) => drop(edit w, other)) == ball_cells, "the ball is dropped")
  check(world.surface(center.x, center.y) == 201, "it's on the ground")
}

fn ball_is_refused(height: Int) {
  var world = Terrain(65_536, 65_536, height), other = Terrain(65_536, 65_536, height)
  other.fill(Ball { center: point(30_000, 30_000, 500), radius: 100 }, rock)
  for (x, y) in [(10, 10), (30_050, 29_990), (29_950, 30_010)] {
    world.fill(Block { low: point(x, y, 0), high: point(x + 1, y + 1, 1000) }, 1)
  }

  before = world.save()
  is_named = quickly(edit world, (edit w) => {
    _ = w.drop_terrain(other, point(0, 0, 0)) catch full {
      return Int(full == NoRoom { x: 30_050, y: 29_990 })
    }

    0
  })

  check(is_named == 1, "the drop is refused at the first column that has no room")
  check(world.save() == before, "it changes nothing")
}

fn balls_in_nearly_empty_terrains() {
  for height in [1000, 100_000] {
    ball_is_added(65_536, 65_536, height, point(30_000, 30_000, 500), point(5, -7, 0))
    ball_is_added(16_777_215, 256, height, point(9_000_000, 128, 500), point(0, 0, 0))
    ball_is_added(256, 16_777_215, height, point(128, 9_000_000, 500), point(0, 0, 0))
    ball_is_refused(height)
  }

  check_peak("adding and dropping a ball", 150)
}

// Each edit that takes another terrain should cost what that one's specks do.
fn specks_cost_little(specks: Terrain, count: Int) {
  var world = Terrain(specks.width, specks.length, specks.height)
  check(quickly(edit world, (edit w) => w.union(specks)) == count, "the specks are added")
  check(quickly(edit world, (edit w) => w.paint_from(specks).total) == 0, "they're painted")
  refused = quickly(edit world, (edit w) => w.drop_terrain(specks, point(0, 0, 0)) catch _ { -1 })
  check(refused == if count > 0 { -1 } else { 0 }, "they can't be dropped into themselves")
  check(quickly(edit world, (edit w) => w.subtract(specks).total) == count, "they're subtracted")
  check(quickly(edit world, (edit w) => drop(edit w, specks)) == count, "they're dropped")
  check(quickly(edit world, (edit w) => w.put(specks, 0, 0)) == 2 * count, "they're put back")
}

// The specks lie in a box, which may be one row, one column of each row, or the whole terrain.
fn drawn_specks(edit rng: Rng, width: Int, length: Int, height: Int) {
  (across, along) = ([1, width][rng.below(2)], [1, length][rng.below(2)])
  (left, near) = (rng.below(width - across + 1), rng.below(length - along + 1))
  var specks = Terrain(width, length, height), count = 0
  for _ in 0..[0, 3, 5000][rng.below(3)] {
    count += specks.fill(speck(left + rng.below(across), near + rng.below(along), 9), rock)
  }

  specks_cost_little(specks, count)
}

fn best_time(work: fn()) -> Duration {
  var best = 1h
  for _ in 0..20 {
    start = Clock.monotonic()
    work()
    best = min(best, Clock.monotonic() - start)
  }

  best
}

// Ground that's under the other terrain's empty columns needn't be visited either, even in rows
// that it uses. So each edit should take far less than a fill that does visit the whole plain.
fn walls_on_a_plain(height: Int) {
  var world = Terrain(32_768, 256, height), walls = Terrain(32_768, 256, height)
  plain = Block { low: point(0, 0, 0), high: point(world.width, 256, 1) }
  for x in [0, world.width - 1] {
    walls.fill(Block { low: point(x, 0, 900), high: point(x + 1, 256, 901) }, rock)
  }

  var cells = 0
  limit = best_time(() => { world.fill(plain, rock) }) / 4
  check(best_time(() => { cells += world.union(walls) }) < limit, "a union skips the plain")
  check(best_time(() => { cells += world.subtract(walls).total }) < limit, "so does a subtraction")
  check(best_time(() => { cells += drop(edit world, walls) }) < limit, "so does a drop")
  check(cells == 22 * 512, "the walls are added, subtracted and then dropped 20 times")
}

fn main() {
  if skip_unless_peak_is_known() { return }

  for height in heights { ball_in_the_largest_world(height) }
  for height in heights { edits_pass_quickly(height) }
  balls_in_nearly_empty_terrains()
  for height in heights { walls_on_a_plain(height) }

  var rng = random.new(1)
  for (width, length) in footprints {
    for round in 0..24 { drawn_specks(edit rng, width, length, heights[round % 2]) }
  }
}
