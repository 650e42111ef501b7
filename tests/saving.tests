// Saves are compared with each other, and with bytes that are written out here.
import codec
import mountains { Terrain }
import mountains/brushes { Ball, Block, point }
import ./helpers { cave, hill }
import /test/support/specks { speck }

test "docs/format.md's example has the bytes that it says" {
  var terrain = Terrain(3, 2, 300)
  terrain.fill(Block { low: point(2, 1, 5), high: point(3, 2, 260) }, 7)
  expect codec.hex(terrain.save()) == "4d544e53010300000200002c01000008020205000004010729441933"
}

test "the same cells give the same bytes, whatever edits made them" {
  var other = Terrain(8, 6, 100)
  other.fill(other.bounds(), 2)
  other.cut(Block { low: point(0, 0, 40), high: point(8, 6, 100) })
  other.paint(Block { low: point(0, 0, 0), high: point(8, 6, 10) }, 1)
  other.cut(cave)
  expect other.save() == hill().save()
  other.compact()
  expect other.save() == hill().save()
  expect hill().save_part(0, 0, 8, 6) == hill().save()
  expect hill(101).save() != hill().save()
}

test "ground that has been emptied is saved like ground that was never used" {
  var terrain = hill()
  terrain.cut(terrain.bounds())
  expect terrain.save() == Terrain(8, 6, 100).save()
}

test "a part that's wholly outside its terrain is empty" {
  far = each(-(1 << 28), -20, 8, 1 << 28)
  expect hill().save_part(far, 0, 20, 20) == Terrain(20, 20, 100).save()
  expect hill().save_part(0, far, 20, 20) == Terrain(20, 20, 100).save()
}

test "a part of more than 2^32 columns is too large to save, whatever it's a part of" {
  var terrain = Terrain(65_536, 65_536, 10), corner = Terrain(10, 10, 10)
  expect terrain.save_part(0, 0, 65_537, 65_536) fails :too_large
  expect terrain.save_part(65_530, 0, 10, 10) == corner.save()
  expect terrain.save_part(1, 0, 65_536, 65_536) == Terrain(65_536, 65_536, 10).save()
  expect corner.save_part(0, 0, 65_536, 65_537) fails :too_large
  expect Terrain(4, 4, 10).save_part(0, 0, 65_537, 65_536) fails :too_large

  terrain.fill(speck(65_535, 3, 5), 1)
  corner.fill(speck(5, 3, 5), 1)
  expect terrain.save_part(65_530, 0, 10, 10) == corner.save()
}
