import random { Rng }
import ./gravity
import ./overlay { Rule, overlay }

// A column of up to `most` runs. Most are thin, and half of the columns reach the greatest height.
fn any_column(edit rng: Rng, most: Int) -> List<Run> {
  var column = List<Run>()
  for _ in 0..rng.below(2 * most) {
    if column.size == most { break }
    extend(edit column, top_of(column) + 1 + rng.below(3), any_material(edit rng))
  }

  lift = (line_height - top_of(column)) * rng.below(2)
  drop_top_air(edit column)
  column.map(run => Run(run.top() + lift, run.material()))
}

fn any_material(edit rng: Rng) -> u8 { [u8(0), 1, 2, 77, 255][rng.below(5)] }

// A height that's near one of the column's boundaries.
fn any_level(edit rng: Rng, column: [Run]) -> Level {
  boundary = runs.bottom_of(column, rng.below(column.size + 1))
  (boundary + rng.below(5) - 2).clamp(0, line_height)
}

fn line_of<n>(column: [Run]) -> Line<n> {
  var line = Line<n>.new()
  line.pack(column)
  line
}

fn Line.unpacked(self) -> List<Run> {
  for index in @size()..@places() { expect @top(index) == sky and @material(index) == air }
  List.filled_by(@size(), index => Run(@top(index), @material(index)))
}

fn expect_same_answers<n>(edit rng: Rng) {
  column = any_column(edit rng, Line<n>.new().capacity())
  line = line_of<n>(column)
  var unpacked = List<Run>()
  line.unpack(edit unpacked)
  expect unpacked == column and line.widened<64>().unpacked() == column
  expect line.spans() == runs.spans_of(column) and line.surface() == top_of(column)

  far = [Int.min_value(), -1, line_height, line_height + 1, Int.max_value()].list()
  for z in far + List.filled_by(20, _ => Int(any_level(edit rng, column))) {
    expect line.material_at(z) == runs.material_at(column, z)
    expect line.floor(z) == runs.floor(column, z)
    expect line.ceiling(z) == runs.ceiling(column, z)
  }
}

test "a line answers as its runs do" (seed: u64) {
  var rng = random.new(seed)
  expect_same_answers<16>(edit rng)
  expect_same_answers<32>(edit rng)
  expect_same_answers<64>(edit rng)
}

test "a spilled line keeps its index when it's widened" {
  line = Line<16>.spilled(0xfedc_ba98)
  expect line.widened<64>().is_spilled() and line.widened<64>().spill_index() == 0xfedc_ba98
}

type Kind = fill | paint | cut

fn some_materials(edit rng: Rng) -> List<Material> {
  all: List<Material> = [1, 2, 77, 255]
  all.filter(_ => rng.below(4) == 0)
}

fn overlaid(column: [Run], stroke: [Run], rule: Rule, edit changed: Volumes) -> List<Run> {
  var patch = List<Run>()
  (from, to) = overlay(column, stroke, rule, edit patch, edit changed)
  copy column[..from] + patch + copy column[to..]
}

fn expect_same_edit<n>(edit rng: Rng, kind: Kind) {
  column = any_column(edit rng, Line<n>.new().capacity())
  (a, b) = (any_level(edit rng, column), any_level(edit rng, column))
  if a == b { return }
  (from, to) = (min(a, b), max(a, b))
  material: Material = max(any_material(edit rng), 1)
  protected = some_materials(edit rng)

  var line = line_of<n>(column), changed = Volumes(), expected_changes = Volumes()
  set = MaterialSet.of(protected)
  (is_done, rule) = match kind {
    :fill => (line.fill(from, to, material, edit changed), Rule.filling())
    :paint => (line.paint(from, to, material, set, edit changed), Rule.painting(protected))
    :cut => (line.cut(from, to, set, edit changed), Rule.cutting(protected))
  }

  stroke = copy [Run(from, air), Run(to, material)][Int(from == 0)..]
  expected = overlaid(column, stroke, rule, edit expected_changes)
  if is_done {
    expect line.unpacked() == expected
  } else {
    expect column.size + 2 > line.capacity() or expected.size > line.capacity()
    expect overlaid(line.unpacked(), stroke, rule, edit changed) == expected
  }

  if kind == :cut { changed.forget_air() }
  expect changed == expected_changes
}

test "an edit to a line does what a merge does, or leaves the rest for one" (
  seed: u64,
  kind: Kind,
) {
  var rng = random.new(seed)
  for _ in 0..20 {
    expect_same_edit<16>(edit rng, kind)
    expect_same_edit<32>(edit rng, kind)
    expect_same_edit<64>(edit rng, kind)
  }
}

fn expect_same_settling<n>(edit rng: Rng) {
  column = any_column(edit rng, Line<n>.new().capacity())
  loose = some_materials(edit rng) + some_materials(edit rng)
  var line = line_of<n>(column), settled = List<Run>()
  fallen = gravity.settle(column, runs.table_of(loose), edit settled)
  var counted = Volumes(), opened = Slabs(line_height)
  if line.settle(MaterialSet.of(loose), edit counted, edit opened) != :no_room {
    expect counted.total == fallen and line.unpacked() == settled
  } else {
    var finished = List<Run>()
    rest = gravity.settle(line.unpacked(), runs.table_of(loose), edit finished)
    expect column.size == line.capacity() and counted.total + rest == fallen and finished == settled
  }
}

test "a line settles as its runs do" (seed: u64) {
  var rng = random.new(seed)
  for _ in 0..20 {
    expect_same_settling<16>(edit rng)
    expect_same_settling<32>(edit rng)
    expect_same_settling<64>(edit rng)
  }
}
