// What a fill, a cut or a repainting does to the cells that it reaches, in a line or in the pool.
import ./lines { Level, Line, MaterialSet }
import ./outlines { Slabs }
import ./overlay { Rule }
import ./runs { Material }
import ./volumes { Volumes }

pub trait Pen {
  rule(self) -> read Rule uses nothing

  // Draws the cells from..to, of which there's at least one. Adds the slabs where it may leave new
  // gaps to `opened`. Returns false if the line has no room.
  draw<n>(
    self,
    edit row: [Line<n>],
    at: Size,
    from: Level,
    to: Level,
    ink: Material,
    edit changed: Volumes,
    edit opened: Slabs,
  ) -> Bool uses nothing
}

pub type Filler { filling: Rule }

pub fn Filler.new() -> Filler { Filler { filling: Rule.filling() } }

pub Filler is Pen {
  fn rule(self) -> read Rule { @filling }

  inline fn draw<n>(
    self,
    edit row: [Line<n>],
    at: Size,
    from: Level,
    to: Level,
    ink: Material,
    edit changed: Volumes,
    edit opened: Slabs,
  ) -> Bool {
    if from > row[at].surface() { opened.add(row[at].surface(), from) }
    row[at].fill(from, to, ink, edit changed)
  }
}

pub type Cutter { cutting: Rule, protected: MaterialSet }

pub fn Cutter.new(protected: [Material]) -> Cutter {
  Cutter { cutting: Rule.cutting(protected), protected: MaterialSet.of(protected) }
}

pub Cutter is Pen {
  fn rule(self) -> read Rule { @cutting }

  inline fn draw<n>(
    self,
    edit row: [Line<n>],
    at: Size,
    from: Level,
    to: Level,
    _ink: Material,
    edit changed: Volumes,
    edit opened: Slabs,
  ) -> Bool {
    opened.add(from, to)
    row[at].cut(from, to, @protected, edit changed)
  }
}

pub type Painter { painting: Rule, protected: MaterialSet }

pub fn Painter.new(protected: [Material]) -> Painter {
  Painter { painting: Rule.painting(protected), protected: MaterialSet.of(protected) }
}

pub Painter is Pen {
  fn rule(self) -> read Rule { @painting }

  inline fn draw<n>(
    self,
    edit row: [Line<n>],
    at: Size,
    from: Level,
    to: Level,
    ink: Material,
    edit changed: Volumes,
    edit _opened: Slabs,
  ) -> Bool {
    row[at].paint(from, to, ink, @protected, edit changed)
  }
}
