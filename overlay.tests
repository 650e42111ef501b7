import ./cells { Cells, cell_at, packed }

type Kind = fill | paint | cut

test "an overlay gives the packing of the cells that an edit would leave" (
  drawn: Cells,
  drawn_stroke: Cells,
  kind: Kind,
) {
  cells = drawn.map(cell => u8(cell))
  stroke = drawn_stroke.map(cell => u8(cell))
  expected = List.filled_by(24, z => {
    (cell, ink) = (cell_at(cells, z), cell_at(stroke, z))
    match kind {
      :fill => if cell == 0 { ink } else { cell }
      :paint => if ink == 0 or cell == 0 or cell == 3 { cell } else { ink }
      :cut => if ink == 0 or cell == 3 { cell } else { 0 }
    }
  })

  rule = match kind {
    :fill => Rule.filling()
    :paint => Rule.painting([3])
    :cut => Rule.cutting([3])
  }

  column = packed(cells)
  var patch = List<Run>(), replaced = Volumes()
  (from, to) = overlay(column, packed(stroke), rule, edit patch, edit replaced)
  expect copy column[..from] + patch + copy column[to..] == packed(expected)

  changed = List.filled_by(24, z => z).filter(z => cell_at(cells, z) != expected[z])
  expect replaced.total == changed.size
  for material in 1..=3 {
    expect replaced.of(u8(material)) == changed.count(z => cell_at(cells, z) == material)
  }
}

test "a small cut in a long column only patches the runs around it" {
  column = List.filled_by(1000, i => Run(10 * (i + 1), u8(1 + i % 2)))
  stroke = [Run(5002, air), Run(5005, 1)]
  var patch = List<Run>(), replaced = Volumes()
  expect overlay(column, stroke, Rule.cutting([]), edit patch, edit replaced) == (499, 501)
  expect patch == [Run(5000, 2), Run(5002, 1), Run(5005, air), Run(5010, 1)]
}

test "a stroke can reach the greatest height" {
  var patch = List<Run>(), replaced = Volumes()
  _ = overlay([Run(1, 1)], [Run(max_height, 255)], Rule.filling(), edit patch, edit replaced)
  expect patch == [Run(1, 1), Run(max_height, 255)] and replaced.total == max_height - 1
}
