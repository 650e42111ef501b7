import random { Rng }
import ./gravity
import ./outlines { slab_shift }
import ./overlay { Rule, overlay }
import ./runs { drop_top_air, extend, top_of }

// A column of up to `most` runs. Most are thin, and half of the columns reach the greatest height.
fn any_column(edit rng: Rng, most: Int) -> List<Run> {
  var column = List<Run>()
  for _ in 0..rng.below(2 * most) {
    if column.size == most { break }
    extend(edit column, top_of(column) + 1 + rng.below(3), any_material(edit rng))
  }

  lift = (line_height - top_of(column)) * rng.below(2)
  drop_top_air(edit column)
  column.map(run => Run(run.top() + lift, run.material()))
}

fn any_material(edit rng: Rng) -> u8 { [u8(0), 1, 2, 77, 255][rng.below(5)] }

// A height that's near one of the column's boundaries.
fn any_level(edit rng: Rng, column: [Run]) -> Level {
  boundary = runs.bottom_of(column, rng.below(column.size + 1))
  (boundary + rng.below(5) - 2).clamp(0, line_height)
}

fn line_of(column: [Run], size: Size) -> List<u8> {
  var line = List.filled(size, u8(99))
  pack(edit line, column)
  line
}

fn unpacked(line: [u8]) -> List<Run> {
  expect bottom(line, 0) == 0
  for index in run_count(line)..places(line.size) {
    expect top(line, index) > line_height and material(line, index) == air
  }

  List.filled_by(run_count(line), index => Run(top(line, index), material(line, index)))
}

// Expects a draft to have the surface that an edit left, and every cell that it made into a gap.
fn expect_covers(draft: Draft, before: [Run], after: [Run]) {
  expect (draft.surface else top_of(before)) == top_of(after)
  for z in (before + after).flat_map(run => [run.top() - 1, run.top()].list()) {
    if is_in_gap(after, z) and not is_in_gap(before, z) {
      expect draft.gaps_from <= z < draft.gaps_to
    }
  }
}

fn is_in_gap(column: [Run], z: Int) -> Bool {
  z < top_of(column) and runs.material_at(column, z) is none
}

test "a line answers as its runs do" (seed: u64) {
  var rng = random.new(seed)
  size = each(short, medium, long)
  column = any_column(edit rng, capacity(size))
  line = line_of(column, size)
  var copied = List<Run>(), wide = List.filled(long, u8(99))
  unpack(line, edit copied)
  widen(line, edit wide)
  expect copied == column and unpacked(wide) == column
  expect spans(line) == runs.spans_of(column) and surface(line) == top_of(column)

  var outline = Outline { shift: slab_shift(top_of(column)) }
  draw_outline(line, edit outline)
  expect outline == Outline.of_runs(column, outline.shift)

  far = [Int.min_value(), -1, line_height, line_height + 1, Int.max_value()].list()
  for z in far + List.filled_by(20, _ => Int(any_level(edit rng, column))) {
    expect material_at(line, z) == runs.material_at(column, z)
    expect floor(line, z) == runs.floor(column, z)
    expect ceiling(line, z) == runs.ceiling(column, z)
  }
}

test "a line that was all zeros isn't blank once it's spilled" {
  var line = List.filled(short, u8(0))
  expect is_blank(line) and not is_spilled(line)
  spill(edit line, 0)
  expect is_spilled(line) and not is_blank(line)
}

test "a spilled line keeps its index when it's widened" {
  var line = line_of([], short), wide = line_of([], long)
  spill(edit line, 0xfedc_ba98)
  widen(line, edit wide)
  expect is_spilled(wide) and spill_index(wide) == 0xfedc_ba98
}

type Kind = fill | paint | cut

fn some_materials(edit rng: Rng) -> List<Material> {
  all: List<Material> = [1, 2, 77, 255]
  all.filter(_ => rng.below(4) == 0)
}

fn overlaid(column: [Run], stroke: [Run], rule: Rule, edit changed: Volumes) -> List<Run> {
  var patch = List<Run>()
  (from, to) = overlay(column, stroke, rule, edit patch, edit changed)
  copy column[..from] + patch + copy column[to..]
}

fn expect_same_edit(edit rng: Rng, size: Size, kind: Kind) {
  column = any_column(edit rng, capacity(size))
  (a, b) = (any_level(edit rng, column), any_level(edit rng, column))
  if a == b { return }
  (from, to) = (min(a, b), max(a, b))
  ink: Material = max(any_material(edit rng), 1)
  protected = some_materials(edit rng)

  var line = line_of(column, size), changed = Volumes(), expected_changes = Volumes()
  var draft = Draft {}
  set = MaterialSet.of(protected)
  (is_done, rule) = match kind {
    :fill => (fill(edit line, from, to, ink, edit changed, edit draft), Rule.filling())
    :paint => (paint(edit line, from, to, ink, set, edit changed), Rule.painting(protected))
    :cut => (cut(edit line, from, to, set, edit changed, edit draft), Rule.cutting(protected))
  }

  stroke = copy [Run(from, air), Run(to, ink)][Int(from == 0)..]
  expected = overlaid(column, stroke, rule, edit expected_changes)
  if is_done {
    expect unpacked(line) == expected
    expect_covers(draft, column, expected)
  } else {
    expect column.size + 2 > capacity(size) or expected.size > capacity(size)
    expect overlaid(unpacked(line), stroke, rule, edit changed) == expected
  }

  if kind == :cut { changed.forget_air() }
  expect changed == expected_changes
}

test "an edit to a line does what a merge does, or leaves the rest for one" (
  seed: u64,
  kind: Kind,
) {
  var rng = random.new(seed)
  for _ in 0..20 {
    for size in [short, medium, long] { expect_same_edit(edit rng, size, kind) }
  }
}

fn expect_same_settling(edit rng: Rng, size: Size) {
  column = any_column(edit rng, capacity(size))
  loose = some_materials(edit rng) + some_materials(edit rng)
  var line = line_of(column, size), settled = List<Run>()
  fallen = gravity.settle(column, runs.table_of(loose), edit settled)
  var counted = Volumes(), draft = Draft {}
  if settle(edit line, MaterialSet.of(loose), edit counted, edit draft) {
    expect counted.total == fallen and unpacked(line) == settled
    expect_covers(draft, column, settled)
  } else {
    var finished = List<Run>()
    rest = gravity.settle(unpacked(line), runs.table_of(loose), edit finished)
    expect column.size == capacity(size) and counted.total + rest == fallen and finished == settled
  }
}

test "a line settles as its runs do" (seed: u64) {
  var rng = random.new(seed)
  for _ in 0..20 {
    for size in [short, medium, long] { expect_same_settling(edit rng, size) }
  }
}
