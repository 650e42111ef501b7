import ./cells { Cells, cell_at, packed }

test "a run keeps the extremes of its top and its material" {
  top = each(0, 1, max_height)
  material: u8 = each(0, 1, 255)
  expect Run(top, material).top() == top and Run(top, material).material() == material
}

test "extending a column merges with a run of the same material" {
  var column = List<Run>()
  extend(edit column, 3, 1)
  extend(edit column, 5, 1)
  extend(edit column, 6, 2)
  expect column == [Run(5, 1), Run(6, 2)]
}

test "spans leave out the air" {
  expect spans_of(packed([0, 1, 1, 2, 0, 0, 2])) == [
    Span { bottom: 1, top: 3, material: 1 },
    Span { bottom: 3, top: 4, material: 2 },
    Span { bottom: 6, top: 7, material: 2 },
  ]
}

test "materials, floors and ceilings agree with a search of the cells" (drawn: Cells) {
  cells = drawn.map(cell => u8(cell))
  column = packed(cells)
  for z in [Int.min_value(), Int.max_value()].list() + List.filled_by(28, i => i - 2) {
    var below: Int? = none, above: Int? = none
    for at, cell in cells {
      if cell != 0 and at < z { below = at + 1 }
      if cell != 0 and at >= z and above is none { above = at }
    }

    expect (material_at(column, z) else 0) == cell_at(cells, z)
    expect floor(column, z) == below
    expect ceiling(column, z) == above
  }
}

test "a shifted column holds the cells that are still in range" (drawn: Cells) {
  cells = drawn.map(cell => u8(cell))
  var moved = List<Run>()
  for height in [0, 1, 10, 30] {
    for lift in -12..=12 {
      shift(packed(cells), lift, height, edit moved)
      expect moved == packed(List.filled_by(height, z => cell_at(cells, z - lift)))
    }
  }
}

test "two columns' difference is the number of cells in which they differ" (
  one: Cells,
  other: Cells,
) {
  differing = List.filled_by(24, z => z).count(z => cell_at(one, z) != cell_at(other, z))
  expect difference(packed(one), packed(other)) == differing
}
