// The plain version of a terrain, with a byte for each cell and 0 for air. It's written from the
// spec, and shares no code with the package.
import mountains { Material, NoRoom, Span, Terrain }

pub data Cell { x: Int, y: Int, z: Int }

pub data Model { width: Int, length: Int, height: Int, cells: List<u8> }

pub fn Model.new(width: Int, length: Int, height: Int) -> Model {
  Model { width, length, height, cells: List.filled(width * length * height, u8(0)) }
}

fn Model.index_of(self, cell: Cell) -> Int { (cell.x * @length + cell.y) * @height + cell.z }

pub fn Model.has(self, cell: Cell) -> Bool {
  0 <= cell.x < @width and 0 <= cell.y < @length and 0 <= cell.z < @height
}

pub fn Model.at(self, cell: Cell) -> u8 {
  if @has(cell) { @cells[@index_of(cell)] } else { 0 }
}

pub fn Model.set(edit self, cell: Cell, material: u8) { @cells[@index_of(cell)] = material }

// Lists every cell, with each column's from the ground up.
pub fn Model.places(self) -> List<Cell> {
  List.filled_by(@cells.size, i => {
    Cell { x: i / @height / @length, y: i / @height % @length, z: i % @height }
  })
}

// Gives each cell the material that `change` returns, and lists what those that changed were.
fn Model.rewrite(edit self, change: fn(Cell, u8) -> u8) -> List<u8> {
  var replaced = List<u8>()
  for cell in @places() {
    (was, now) = (@at(cell), change(cell, @at(cell)))
    if now != was { replaced.push(was) }
    @set(cell, now)
  }

  replaced
}

pub fn Model.fill(edit self, shape: fn(Cell) -> u8) -> List<u8> {
  @rewrite((cell, was) => if was == 0 { shape(cell) } else { was })
}

pub fn Model.cut(edit self, protected: [u8], shape: fn(Cell) -> u8) -> List<u8> {
  @rewrite((cell, was) => if shape(cell) == 0 or protected.has(was) { was } else { 0 })
}

pub fn Model.paint(edit self, protected: [u8], shape: fn(Cell) -> u8) -> List<u8> {
  @rewrite((cell, was) => {
    if shape(cell) == 0 or was == 0 or protected.has(was) { was } else { shape(cell) }
  })
}

// A cell takes the new material of the last pair whose old one it had.
pub fn Model.renumber(edit self, pairs: [(Material, Material)]) -> List<u8> {
  @rewrite((_, was) => pairs.last_where(pair => pair.0 == was)?.1 else was)
}

// Each column under the other, whose column (0, 0) is at (x, y), becomes the other's.
pub fn Model.put(edit self, other: Model, x: Int, y: Int) -> List<u8> {
  @rewrite((cell, was) => {
    source = Cell { x: cell.x - x, y: cell.y - y, z: cell.z }
    if 0 <= source.x < other.width and 0 <= source.y < other.length {
      other.at(source)
    } else {
      was
    }
  })
}

// Moves a cell down one step at a time until something is under it, and returns where it ends up.
fn Model.let_fall(edit self, cell: Cell) -> Int {
  var z = cell.z
  while z > 0 and @at(Cell { ..cell, z: z - 1 }) == 0 { z -= 1 }
  material = @at(cell)
  @set(cell, 0)
  @set(Cell { ..cell, z }, material)
  z
}

// Returns the number of cells that fell.
pub fn Model.settle(edit self, loose: [u8], is_covered: fn(Int, Int) -> Bool) -> Int {
  var fallen = 0
  for cell in @places() {
    if loose.has(@at(cell)) and is_covered(cell.x, cell.y) and @let_fall(cell) != cell.z {
      fallen += 1
    }
  }

  fallen
}

// Lets go of cells from the lowest up, and returns how many there were. If they don't all fit,
// changes nothing and names the first column that's too full. Cells that start above the top enter
// at the top.
pub fn Model.drop(edit self, load: [(Cell, u8)]) -> Int fails NoRoom {
  var after = self
  for (cell, material) in load.sorted_by(((start, _)) => (start.y, start.x, start.z)) {
    entry = Cell { ..cell, z: min(cell.z, @height - 1) }
    if cell.z < 0 or @at(cell) != 0 or after.at(entry) != 0 { fail NoRoom { x: cell.x, y: cell.y } }
    after.set(entry, material)
    _ = after.let_fall(entry)
  }

  self = after
  load.size
}

// A model stands for the top of a terrain. Any cells that the terrain has under it are of this.
pub const bedrock: Material = 9

fn Model.base(self, terrain: Terrain) -> Int { terrain.height - @height }

// The longest stretches of one material, which are the only spans that the spec allows.
pub fn Model.spans(self, x: Int, y: Int, base: Int) -> List<Span> {
  var spans = List<Span>(), bottom = 0
  if base > 0 and @has(Cell { x, y, z: 0 }) {
    spans.push(Span { bottom: 0, top: base, material: bedrock })
  }

  for z in 0..@height {
    material = @at(Cell { x, y, z })
    if material == @at(Cell { x, y, z: z + 1 }) { continue }
    if material != 0 {
      spans.push(Span { bottom: base + bottom, top: base + z + 1, material })
    }

    bottom = z + 1
  }

  spans
}

// Compares every column, and those just outside.
pub fn Model.expect_same_spans(self, terrain: Terrain) {
  for x in -1..=@width {
    for y in -1..=@length {
      spans = @spans(x, y, @base(terrain))
      expect terrain.spans(x, y) == spans
      expect terrain.surface(x, y) == (spans.last()?.top else 0)
    }
  }
}

// Asks about every cell, and those just above the terrain.
pub fn Model.expect_same_answers(self, terrain: Terrain) {
  base = @base(terrain)
  for column in 0..@width * @length {
    (x, y) = (column % @width, column / @width)
    var floor = if base > 0 { base } else { -1 }, ceiling = -1
    for z in 0..@height + 3 {
      expect (terrain.material_at(x, y, base + z) else 0) == @at(Cell { x, y, z })
      expect (terrain.floor(x, y, base + z) else -1) == floor
      if @at(Cell { x, y, z }) != 0 { floor = base + z + 1 }
    }

    for z in reverse 0..@height + 3 {
      if @at(Cell { x, y, z }) != 0 { ceiling = base + z }
      expect (terrain.ceiling(x, y, base + z) else -1) == ceiling
    }
  }
}
