// What a fill, a cut or a repainting does to the cells that it reaches, in a line or in the pool.
import ./lines { MaterialSet }
import ./outlines { Level, Draft }
import ./overlay { Rule }
import ./runs { Material }
import ./volumes { Volumes }

pub trait Pen {
  rule(self) -> read Rule uses nothing
  uses_ink(self) -> Bool uses nothing { true }
  fills(self) -> Bool uses nothing { false }

  // Draws the cells from..to, of which there's at least one. Returns false if the line has no room.
  draw(
    self,
    edit line: [u8],
    from: Level,
    to: Level,
    ink: Material,
    edit changed: Volumes,
    edit draft: Draft,
  ) -> Bool uses nothing
}

pub type Filler { filling: Rule }

pub fn Filler.new() -> Filler { Filler { filling: Rule.filling() } }

pub Filler is Pen {
  fn rule(self) -> read Rule { @filling }
  fn fills(self) -> Bool { true }

  inline fn draw(
    self,
    edit line: [u8],
    from: Level,
    to: Level,
    ink: Material,
    edit changed: Volumes,
    edit draft: Draft,
  ) -> Bool {
    lines.fill(edit line, from, to, ink, edit changed, edit draft)
  }
}

pub type Cutter { cutting: Rule, protected: MaterialSet }

pub fn Cutter.new(protected: [Material]) -> Cutter {
  Cutter { cutting: Rule.cutting(protected), protected: MaterialSet.of(protected) }
}

pub Cutter is Pen {
  fn rule(self) -> read Rule { @cutting }
  fn uses_ink(self) -> Bool { false }

  inline fn draw(
    self,
    edit line: [u8],
    from: Level,
    to: Level,
    _ink: Material,
    edit changed: Volumes,
    edit draft: Draft,
  ) -> Bool {
    lines.cut(edit line, from, to, @protected, edit changed, edit draft)
  }
}

pub type Painter { painting: Rule, protected: MaterialSet }

pub fn Painter.new(protected: [Material]) -> Painter {
  Painter { painting: Rule.painting(protected), protected: MaterialSet.of(protected) }
}

pub Painter is Pen {
  fn rule(self) -> read Rule { @painting }

  inline fn draw(
    self,
    edit line: [u8],
    from: Level,
    to: Level,
    ink: Material,
    edit changed: Volumes,
    edit _draft: Draft,
  ) -> Bool {
    lines.paint(edit line, from, to, ink, @protected, edit changed)
  }
}
