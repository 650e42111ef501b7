import ./cells { Cells, packed }

test "an outline that decides a cell gives the answers that the runs do" (drawn: Cells) {
  column = packed(drawn.map(cell => u8(cell)))
  shift = slab_shift(each(24, 65, 1000))
  outline = Outline.of_runs(column, shift)
  for z in 0..30 {
    if not outline.decides(z) { continue }
    expect outline.floor(z + 1) == runs.floor(column, z + 1)
    expect outline.ceiling(z) == runs.ceiling(column, z)
  }
}

test "an outline decides the sky, and the rock that's a slab away from any gap" {
  shift = slab_shift(8192)
  outline = Outline.of_runs([Run(1000, 1), Run(1024, air), Run(8192, 1)], shift)
  expect [0, 895, 1024, 8191, 8192, 60_000].all(z => outline.decides(z))
  expect not outline.decides(896) and not outline.decides(1023)
}

test "an outline doesn't vouch for the inside of a very long column" {
  column = List.filled_by(101, i => Run(i + 1, u8(1 - i % 2)))
  outline = Outline.of_runs(column, slab_shift(101))
  expect not outline.decides(99) and outline.floor(500) == 101
}

test "a gap is marked for its neighbors too, and for no others" {
  var outlines = Outlines(33, slab_shift(64))
  for index in 0..33 { outlines.update(index, Outline { surface: 64, shift: 0 }) }
  outlines.update(16, Outline.of_runs([Run(62, 1), Run(63, air), Run(64, 1)], 0))
  expect [15, 16, 31, 32].map(index => outlines.get(index)?.decides(62) else false)
    == [true, false, false, true]
}
