// Large edits are shared among cores, and have to do just what small ones do.
import mountains { Layer, NoRoom, Terrain }
import mountains/brushes { Ball, Block, Brush, Coordinate, Range, point }

// One row of another brush, which is too small to be shared.
data Row { ball: Ball, y: Int }

Row is Brush {
  fn y_range(self) -> Range { Range { from: @y, to: @y + 1 } }
  fn x_range(self, y: Coordinate) -> Range { @ball.x_range(y) }
  fn z_range(self, x: Coordinate, y: Coordinate) -> Range { @ball.z_range(x, y) }
}

fn by_rows(ball: Ball, change: fn(Row) -> Int) -> Int {
  var total = 0
  for y in 0..37 { total += change(Row { ball, y }) }
  total
}

fn ball(x: Int, y: Int, z: Int) -> Ball { Ball { center: point(x, y, z), radius: 15 } }

test "an edit to many columns does what edits to each of its rows do" {
  set_time_limit(120s)
  var whole = Terrain(31, 37, 99), rows = Terrain(31, 37, 99)
  y = each(5, 18, 29)
  (a, b, c) = (ball(15, 18, 30), ball(12, y, 40), ball(19, y, 20))
  snow = [Layer { material: 255, thickness: 2 }]
  expect whole.fill(a, 1) == by_rows(a, row => rows.fill(row, 1))
  expect whole.paint(b, 200).of(1) == by_rows(b, row => rows.paint(row, 200).of(1))
  expect whole.drop_layers(b, snow) == by_rows(b, row => rows.drop_layers(row, snow) catch _ { -1 })
  expect whole.cut(b, [1]).of(255) == by_rows(b, row => rows.cut(row, [1]).of(255))
  expect whole.cut(c).total == by_rows(c, row => rows.cut(row).total)
  expect whole.settle(a, [1, 255]) == by_rows(a, row => rows.settle(row, [1, 255]))
  for i in 0..31 * 37 {
    expect whole.spans(i % 31, i / 31) == rows.spans(i % 31, i / 31)
  }
}

test "a refused drop names the first column that's too full, in order of y and then x" {
  var terrain = Terrain(40, 40, 5), load = Terrain(40, 40, 1)
  load.fill(load.bounds(), 2)
  for (x, y) in [(2, 32), (30, 15), (31, 15), (1, 16)] {
    terrain.fill(Block { low: point(x, y, 0), high: point(x + 1, y + 1, 5) }, 1)
  }

  layers = [Layer { material: 2, thickness: 1 }]
  expect terrain.drop_layers(terrain.bounds(), layers) fails NoRoom { x: 30, y: 15 }
  expect terrain.drop_terrain(load, point(0, 0, 9)) fails NoRoom { x: 30, y: 15 }
  expect terrain.surface(0, 0) == 0
}

test "a drop checks every row of a long terrain" {
  var terrain = Terrain(1, 8200, 5)
  y = each(4095, 4096, 8199)
  terrain.fill(Block { low: point(0, y, 0), high: point(1, y + 1, 5) }, 1)
  layers = [Layer { material: 2, thickness: 1 }]
  refused_row = terrain.drop_layers(terrain.bounds(), layers) catch NoRoom(full) { full.y }
  expect refused_row == y
}
