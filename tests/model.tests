// The plain version of a terrain, with a byte for each cell and 0 for air. It's written from the
// spec, and shares no code with the package.
import mountains { Span, Terrain }

pub data Cell { x: Int, y: Int, z: Int }

pub data Model { width: Int, length: Int, height: Int, cells: List<u8> }

pub fn Model.new(width: Int, length: Int, height: Int) -> Model {
  Model { width, length, height, cells: List.filled(width * length * height, u8(0)) }
}

fn Model.index_of(self, cell: Cell) -> Int { (cell.x * @length + cell.y) * @height + cell.z }

pub fn Model.has(self, cell: Cell) -> Bool {
  0 <= cell.x < @width and 0 <= cell.y < @length and 0 <= cell.z < @height
}

pub fn Model.at(self, cell: Cell) -> u8 {
  if @has(cell) { @cells[@index_of(cell)] } else { 0 }
}

pub fn Model.set(edit self, cell: Cell, material: u8) { @cells[@index_of(cell)] = material }

// Lists every cell, with each column's from the ground up.
pub fn Model.places(self) -> List<Cell> {
  List.filled_by(@cells.size, i => {
    Cell { x: i / @height / @length, y: i / @height % @length, z: i % @height }
  })
}

// Gives each cell the material that `change` returns, and lists what those that changed were.
fn Model.rewrite(edit self, change: fn(Cell, u8) -> u8) -> List<u8> {
  var replaced = List<u8>()
  for cell in @places() {
    (was, now) = (@at(cell), change(cell, @at(cell)))
    if now != was { replaced.push(was) }
    @set(cell, now)
  }

  replaced
}

pub fn Model.fill(edit self, shape: fn(Cell) -> u8) -> List<u8> {
  @rewrite((cell, was) => if was == 0 { shape(cell) } else { was })
}

pub fn Model.cut(edit self, protected: [u8], shape: fn(Cell) -> u8) -> List<u8> {
  @rewrite((cell, was) => if shape(cell) == 0 or protected.has(was) { was } else { 0 })
}

pub fn Model.paint(edit self, protected: [u8], shape: fn(Cell) -> u8) -> List<u8> {
  @rewrite((cell, was) => {
    if shape(cell) == 0 or was == 0 or protected.has(was) { was } else { shape(cell) }
  })
}

// Moves a cell down one step at a time until something is under it, and returns where it ends up.
fn Model.let_fall(edit self, cell: Cell) -> Int {
  var z = cell.z
  while z > 0 and @at(Cell { ..cell, z: z - 1 }) == 0 { z -= 1 }
  material = @at(cell)
  @set(cell, 0)
  @set(Cell { ..cell, z }, material)
  z
}

// Returns the number of cells that fell.
pub fn Model.settle(edit self, loose: [u8], is_covered: fn(Cell) -> Bool) -> Int {
  var fallen = 0
  for cell in @places() {
    if is_covered(cell) and loose.has(@at(cell)) and @let_fall(cell) != cell.z { fallen += 1 }
  }

  fallen
}

// Lets go of cells from the lowest up, and returns how many there were. If they don't all fit,
// returns none and changes nothing. Cells that start above the top enter at the top.
pub fn Model.drop(edit self, load: [(Cell, u8)]) -> Int? {
  if load.any(((cell, _)) => cell.z < 0 or @at(cell) != 0) { return none }
  var after = self
  for (cell, material) in load.sorted_by(((start, _)) => start.z) {
    entry = Cell { ..cell, z: min(cell.z, @height - 1) }
    if after.at(entry) != 0 { return none }
    after.set(entry, material)
    _ = after.let_fall(entry)
  }

  self = after
  load.size
}

// The longest stretches of one material, which are the only spans that the spec allows.
fn Model.spans(self, x: Int, y: Int) -> List<Span> {
  var spans = List<Span>(), bottom = 0
  for z in 0..@height {
    material = @at(Cell { x, y, z })
    if material == @at(Cell { x, y, z: z + 1 }) { continue }
    if material != 0 { spans.push(Span { bottom, top: z + 1, material }) }
    bottom = z + 1
  }

  spans
}

// Compares every column, and those just outside.
pub fn Model.expect_same_spans(self, terrain: Terrain) {
  for x in -1..=@width {
    for y in -1..=@length {
      spans = @spans(x, y)
      expect terrain.spans(x, y) == spans
      expect terrain.surface(x, y) == (spans.last()?.top else 0)
    }
  }
}

pub fn Model.expect_same_answers(self, terrain: Terrain) {
  for cell in @places() {
    (x, y, z) = (cell.x, cell.y, cell.z)
    solid = List.filled_by(@height, at => at).filter(at => @at(Cell { x, y, z: at }) != 0)
    expect (terrain.material_at(x, y, z) else 0) == @at(cell)
    expect (terrain.floor(x, y, z) else -1) == (solid.last_where(at => at < z) else -2) + 1
    expect (terrain.ceiling(x, y, z) else -1) == (solid.first_where(at => at >= z) else -1)
  }
}
