// What a fill, a cut or a repainting does to the cells that it reaches, in a line or in the pool.
import ./ledger { balance }
import ./lines { MaterialSet, is_drawn, is_sound, line_height, runs_of }
import ./outlines { Level, Draft }
import ./overlay { Rule }
import ./runs { Material, air, cell, is_listed }
import ./volumes { Volumes }

pub trait Pen {
  rule(self) -> read Rule uses nothing

  uses_ink(self) -> Bool uses nothing
    claim result or @rule().erases

  fills(self) -> Bool uses nothing
    claim every ink: u8 {
      @rule().apply(air, ink) == if result { ink } else { air }
    }

  // Draws the cells from..to. Returns false if the line has no room.
  draw(
    self,
    edit line: [u8],
    from: Level,
    to: Level,
    ink: Material,
    edit changed: Volumes,
    edit draft: Draft,
  ) -> Bool uses nothing
    proved require is_sound(line) and from < to <= line_height
    claim is_sound(line) and draft.has_noted(old draft, runs_of(old line), runs_of(line), to)
    claim every z: Int {
      goal = @rule().apply(cell(runs_of(old line), z), ink)
      is_drawn(line, runs_of(old line), z, result, from <= z < to, goal)
    }
    claim every account: u8? {
      if @rule().keeps(account) {
        balance(changed, runs_of(line), account) == balance(old changed, runs_of(old line), account)
      }
    }
}

pub type Filler { filling: Rule }
  claim every was: u8, ink: u8 {
    @filling.apply(was, ink) == if was == air { ink } else { was }
  }
  claim every account: u8? { @filling.keeps(account) == (account == air) }

pub fn Filler.new() -> Filler { Filler { filling: Rule.filling() } }

pub Filler is Pen {
  fn rule(self) -> read Rule { @filling }
  fn uses_ink(self) -> Bool { true }
  fn fills(self) -> Bool { true }

  inline fn draw(
    self,
    edit line: [u8],
    from: Level,
    to: Level,
    ink: Material,
    edit changed: Volumes,
    edit draft: Draft,
  ) -> Bool {
    lines.fill(edit line, from, to, ink, edit changed, edit draft)
  }
}

pub type Cutter { cutting: Rule, protected: MaterialSet }
  claim every was: u8, ink: u8 {
    @cutting.apply(was, ink) == if ink == air or @protected.contains(was) { was } else { air }
  }

  claim @cutting.erases and every account: u8? { @cutting.keeps(account) == (account != air) }

pub fn Cutter.new(protected: [Material]) -> Cutter {
  claim every was: u8, ink: u8 {
    result.rule().apply(was, ink) == if ink == air or is_listed(protected, was) { was } else { air }
  }

  Cutter { cutting: Rule.cutting(protected), protected: MaterialSet.of(protected) }
}

pub Cutter is Pen {
  fn rule(self) -> read Rule { @cutting }
  fn uses_ink(self) -> Bool { false }
  fn fills(self) -> Bool { false }

  inline fn draw(
    self,
    edit line: [u8],
    from: Level,
    to: Level,
    _ink: Material,
    edit changed: Volumes,
    edit draft: Draft,
  ) -> Bool {
    lines.cut(edit line, from, to, @protected, edit changed, edit draft)
  }
}

pub type Painter { painting: Rule, protected: MaterialSet }
  claim every was: u8, ink: u8 {
    @painting.apply(was, ink)
      == if ink == air or was == air or @protected.contains(was) { was } else { ink }
  }

  claim every account: u8? { not @painting.keeps(account) }

pub fn Painter.new(protected: [Material]) -> Painter {
  claim every was: u8, ink: u8 {
    result.rule().apply(was, ink)
      == if ink == air or was == air or is_listed(protected, was) { was } else { ink }
  }

  Painter { painting: Rule.painting(protected), protected: MaterialSet.of(protected) }
}

pub Painter is Pen {
  fn rule(self) -> read Rule { @painting }
  fn uses_ink(self) -> Bool { true }
  fn fills(self) -> Bool { false }

  inline fn draw(
    self,
    edit line: [u8],
    from: Level,
    to: Level,
    ink: Material,
    edit changed: Volumes,
    edit _draft: Draft,
  ) -> Bool {
    lines.paint(edit line, from, to, ink, @protected, edit changed)
  }
}
