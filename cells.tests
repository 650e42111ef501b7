// Helpers for tests, which hold a column as one byte for each cell, with 0 for air.
import ./runs { Run }

// With few materials and short columns, generated runs often touch and match.
pub type Cell = u8 where it <= 3
pub type Cells = List<Cell> where it.size <= 24

// The only correct packing of these cells.
pub fn packed(cells: [u8]) -> List<Run> {
  var column = List<Run>()
  for z, cell in cells {
    if cell != cell_at(cells, z + 1) { column.push(Run { bits: u32((z + 1) << 8) | u32(cell) }) }
  }

  column
}

pub fn cell_at(cells: [u8], z: Int) -> u8 { cells.get(z) else 0 }
