// The plain versions of the brushes, which only say whether a cell is inside.
import mountains/brushes { Ball, Block, Brush, Coordinate, Point, Range, Tunnel, point }
import ./model { Cell }

// A brush of a caller's own. It has every third column of a block, so its ranges are too wide.
pub data Comb { block: Block }

pub Comb is Brush {
  fn y_range(self) -> Range { Range { from: -99, to: 999 } }
  fn x_range(self, _y: Coordinate) -> Range { Range { from: -99, to: 999 } }

  fn z_range(self, x: Coordinate, y: Coordinate) -> Range {
    has_tooth = (x + y) % 3 == 0 and in_block(@block, Cell { x, y, z: @block.low.z })
    Range { from: @block.low.z, to: if has_tooth { @block.high.z } else { -99 } }
  }
}

pub type Shape = block(Block) | ball(Ball) | tunnel(Tunnel) | comb(Comb)

pub Shape is Brush {
  fn y_range(self) -> Range {
    match self {
      :block(block) => block.y_range()
      :ball(ball) => ball.y_range()
      :tunnel(tunnel) => tunnel.y_range()
      :comb(comb) => comb.y_range()
    }
  }

  fn x_range(self, y: Coordinate) -> Range {
    match self {
      :block(block) => block.x_range(y)
      :ball(ball) => ball.x_range(y)
      :tunnel(tunnel) => tunnel.x_range(y)
      :comb(comb) => comb.x_range(y)
    }
  }

  fn z_range(self, x: Coordinate, y: Coordinate) -> Range {
    match self {
      :block(block) => block.z_range(x, y)
      :ball(ball) => ball.z_range(x, y)
      :tunnel(tunnel) => tunnel.z_range(x, y)
      :comb(comb) => comb.z_range(x, y)
    }
  }
}

pub fn Shape.has(self, cell: Cell) -> Bool {
  match self {
    :block(block) => in_block(block, cell)
    :ball(ball) => is_near_line(ball.center, ball.center, ball.radius, cell)
    :tunnel(tunnel) => is_near_line(tunnel.start, tunnel.end, tunnel.radius, cell)
    :comb(comb) => (cell.x + cell.y) % 3 == 0 and in_block(comb.block, cell)
  }
}

// Whether it has a cell in a column, at any height.
pub fn Shape.is_over(self, x: Int, y: Int) -> Bool {
  (low, high) = match self {
    :block(block) => (block.low.z, block.low.z)
    :ball(ball) => (ball.center.z, ball.center.z)
    :tunnel(tunnel) => (min(tunnel.start.z, tunnel.end.z), max(tunnel.start.z, tunnel.end.z))
    :comb(comb) => (comb.block.low.z, comb.block.low.z)
  }

  any z in low..=high { @has(Cell { x, y, z }) }
}

pub fn Shape.raised(self, lift: Int) -> Shape {
  match self {
    :block(block) => :block(raised_block(block, lift))
    :ball(ball) => :ball(Ball { ..ball, center: raised(ball.center, lift) })
    :tunnel(tunnel) => {
      :tunnel(Tunnel { ..tunnel, start: raised(tunnel.start, lift), end: raised(tunnel.end, lift) })
    }
    :comb(comb) => :comb(Comb { block: raised_block(comb.block, lift) })
  }
}

pub fn raised(at: Point, lift: Int) -> Point { point(at.x, at.y, at.z + lift) }

fn raised_block(block: Block, lift: Int) -> Block {
  Block { low: raised(block.low, lift), high: raised(block.high, lift) }
}

fn in_block(block: Block, cell: Cell) -> Bool {
  block.low.x <= cell.x < block.high.x
    and block.low.y <= cell.y < block.high.y
    and block.low.z <= cell.z < block.high.z
}

// Finds the nearest point of the line, with every length multiplied by `scale` to keep it whole.
fn is_near_line(start: Point, end: Point, radius: Int, cell: Cell) -> Bool {
  line = Cell { x: end.x - start.x, y: end.y - start.y, z: end.z - start.z }
  offset = Cell { x: cell.x - start.x, y: cell.y - start.y, z: cell.z - start.z }
  scale = max(dot(line, line), 1)
  along = dot(offset, line).clamp(0, scale)
  miss = Cell {
    x: offset.x * scale - line.x * along,
    y: offset.y * scale - line.y * along,
    z: offset.z * scale - line.z * along,
  }

  dot(miss, miss) <= radius * radius * scale * scale
}

fn dot(a: Cell, b: Cell) -> Int { a.x * b.x + a.y * b.y + a.z * b.z }
