// What an edit is meant to do to one column, whichever form that's kept in. None of this is
// compiled.
import ./gravity { Layer, can_land, has_landed, has_same_layers, is_at_rest, is_piled, stacked }
import ./overlay { Rule }
import ./runs { Run, air, cell, end_of, max_height }

pub spec type Plan = skip | draw(Rule, Ink) | pile([Layer]) | land(Raised) | settle([Bool])

// Where a fill, a cut or a repainting reaches, and what it puts there.
pub spec type Ink = stretch(Int, Int, u8) | stamp(Raised)

// Another terrain's column, raised by `lift`, and the height of the terrain that it's put in.
pub spec data Raised { column: List<Run>, lift: Int, height: Int }

pub spec fn Ink.at(self, z: Int) -> u8 {
  match self {
    :stretch(from, to, material) => if from <= z < to { material } else { air }
    :stamp(stamp) => if 0 <= z < stamp.height { cell(stamp.column, z - stamp.lift) } else { air }
  }
}

pub spec fn Plan.is_done(self, before: [Run], after: [Run]) -> Bool {
  opaque

  match self {
    :skip => after == before
    :draw(rule, ink) => every z: Int { cell(after, z) == rule.apply(cell(before, z), ink.at(z)) }
    :pile(layers) => is_piled(after, before, layers)
    :land(load) => has_landed(after, before, load.column, load.lift)
    :settle(is_loose) => has_same_layers(after, before, is_loose) and is_at_rest(after, is_loose)
  }
}

// A line that runs out of room may have had a part of the edit. Starting again from there has to
// give the same result, so a drop can't be left half done.
pub spec fn Plan.is_underway(self, before: [Run], now: [Run]) -> Bool {
  opaque

  claim result or now != before

  match self {
    :draw(rule, ink) => every z: Int {
      rule.apply(cell(now, z), ink.at(z)) == rule.apply(cell(before, z), ink.at(z))
    }
    :settle(is_loose) => has_same_layers(now, before, is_loose)
    :skip | :pile(_) | :land(_) => now == before
  }
}

pub spec fn Plan.is_done_if(self, is_done: Bool, before: [Run], now: [Run]) -> Bool {
  if is_done { @is_done(before, now) } else { @is_underway(before, now) }
}

// Whether it can be made to a column, without putting a cell above `height`.
pub spec fn Plan.fits(self, column: [Run], height: Int) -> Bool {
  opaque

  match self {
    :draw(_, :stretch(_, to, _)) => to <= height
    :draw(_, :stamp(stamp)) => stamp.height <= height
    :pile(layers) => end_of(column) + stacked(layers).size <= height
    :land(load) => load.height <= height and can_land(column, load.column, load.lift, load.height)
    :skip | :settle(_) => true
  }
}

// It brings an empty column of another terrain, so it fits any column and leaves it as it is.
pub spec fn Plan.is_idle(self, height: Int) -> Bool {
  opaque

  claim every column: [Run] { not result or @fits(column, height) }

  match self {
    :draw(_, :stamp(other)) | :land(other) => other.column == [] and other.height <= height
    :skip | :draw(_, :stretch(_, _, _)) | :pile(_) | :settle(_) => false
  }
}

pub proof fn idle_is_done(plan: Plan, column: [Run], height: Int) {
  require plan.is_idle(height)
  claim plan.is_done(column, column)

  if plan is :land(load) {
    gravity.filled_with_landing(column, column, [], [], load.lift)
  }
}

pub proof fn can_resume(plan: Plan, before: [Run], now: [Run], height: Int) {
  require plan.is_underway(before, now) and plan.fits(before, height)
  claim plan.fits(now, height)
}

pub proof fn resumed(plan: Plan, before: [Run], now: [Run], after: [Run]) {
  require plan.is_underway(before, now) and plan.is_done(now, after)
  claim plan.is_done(before, after)
}

pub proof fn stretch_on_empty(rule: Rule, from: Int, to: Int, ink: u8) {
  require from >= 0 and to <= max_height
  claim Plan.draw(rule, :stretch(from, to, ink)).is_done([], [])
    == (from >= to or rule.apply(air, ink) == air)

  prove from >= to or Ink.stretch(from, to, ink).at(from) == ink
}
