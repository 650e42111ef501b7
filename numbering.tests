import ./cells { Cells, packed }

test "runs that become alike are merged, unless there's a gap between them" {
  var renumbered = List<Run>(), changed = Volumes()
  Numbering([(1, 3), (2, 3)]).apply(packed([1, 2, 2, 3, 0, 1]), edit renumbered, edit changed)
  expect renumbered == [Run(4, 3), Run(5, air), Run(6, 3)]
  expect changed.total == 4 and changed.of(1) == 2 and changed.of(2) == 2
}

type FewMaterials = Material where it <= 4

test "a renumbered column is the packing of its renumbered cells" (
  cells: Cells,
  drawn: List<(FewMaterials, FewMaterials)>,
) {
  pairs = drawn.map(((was, now)) => (Material(was), Material(now)))
  expected = cells.map(cell => u8(pairs.last_where(((was, _)) => was == cell)?.1 else cell))

  // What the list held before is dropped.
  var renumbered: List<Run> = [Run(99, 9)], changed = Volumes()
  Numbering(pairs).apply(packed(cells), edit renumbered, edit changed)
  expect renumbered == packed(expected)

  moved = List.filled_by(cells.size, z => z).filter(z => cells[z] != expected[z])
  expect changed.total == moved.size
  for material in 1..=4 {
    expect changed.of(u8(material)) == moved.count(z => cells[z] == material)
  }
}
