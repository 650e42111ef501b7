// Stores some of a terrain's rows, one after another.
//
// Each column has a line, which is where a query or an edit finds it. The few that outgrow their
// lines are spilled to a pool, and come back when they fit again.
import hint
import ./brushes { Coordinate, Range }
import ./columns { Columns }
import ./lines { Level, Line, Outcome, line_height }
import ./outlines { Outline, Slabs }
import ./queries { Surface }
import ./runs { Height, Material, Run, Span, is_packed, max_height }
import ./volumes { Volumes }

// A change to some of a terrain's columns, each of which is changed without looking at the others.
pub trait Edit {
  y_range(self) -> Range uses nothing
  x_range(self, y: Coordinate) -> Range uses nothing

  // Changes the column at (x, y), whose line is row[at]. Counts the cells that change, and adds the
  // slabs where it may leave new gaps to `opened`. If there's no room, edit_column has to finish.
  //
  // The line isn't passed by itself, because the compiler would then edit a copy of it.
  edit_line<n>(
    self,
    x: Coordinate,
    y: Coordinate,
    edit row: [Line<n>],
    at: Size,
    edit changed: Volumes,
    edit opened: Slabs,
  ) -> Outcome uses nothing

  // Does the same to a column that's in the pool, at `index`.
  edit_column(
    self,
    x: Coordinate,
    y: Coordinate,
    edit columns: Columns,
    index: Int,
    edit scratch: Scratch,
    edit changed: Volumes,
  ) uses nothing
}

// Lists that are kept so that small edits needn't allocate.
pub data Scratch { column: List<Run> = [], stroke: List<Run> = [] }

// Lines have room for 20, 9 or 4 runs. A terrain that's too tall for them has only the pool.
type Lines = long(List<Line<64>>) | medium(List<Line<32>>) | short(List<Line<16>>) | unlined

// The lines are widened when more than one column in this many is spilled.
const spill_ratio = 32

pub type Band {
  lines: Lines,
  size: Size,

  // One for each long line. Shorter lines have none, since they're nearly as small.
  outlines: List<Outline> = [],
  no_slabs: Slabs,
  spill: Spill,
}

type Spill { columns: Columns, vacant: List<u32> = [], scratch: Scratch = Scratch {} }

pub fn Band.new(size: Size, height: Height) -> Band {
  if height > line_height {
    return Band {
      lines: :unlined,
      size,
      no_slabs: Slabs(0),
      spill: Spill { columns: Columns(size) },
    }
  }

  Band {
    lines: :short(List.filled(size, Line<16>.new())),
    size,
    no_slabs: Slabs(height),
    spill: Spill { columns: Columns(0) },
  }
}

// Something to find out about a column, in either of its forms.
pub trait Query {
  type Answer: Owned
  of_line<n>(self, line: Line<n>) -> Self.Answer uses nothing
  of_columns(self, columns: Columns, index: Int) -> Self.Answer uses nothing
}

pub inline fn Band.ask<Q: Query>(self, index: Int, query: Q) -> Q.Answer {
  match @lines {
    :long(lines) => @ask_line(lines[index], query)
    :medium(lines) => @ask_line(lines[index], query)
    :short(lines) => @ask_line(lines[index], query)
    :unlined => query.of_columns(@spill.columns, index)
  }
}

inline fn Band.ask_line<n, Q: Query>(self, line: Line<n>, query: Q) -> Q.Answer {
  if line.is_spilled() { return query.of_columns(@spill.columns, line.spill_index()) }
  query.of_line(line)
}

// A column's outline, if it has one that decides cell z.
pub inline fn Band.outline_at(self, index: Int, z: Level) -> Outline? {
  outline = try @outlines.get(index)
  if outline.decides(z, @no_slabs) { outline } else { none }
}

// The highest surface of the columns from..to.
pub simd fn Band.peak(self, from: Int, to: Int) -> Height {
  if @lines is :long(_) {
    var highest: u16 = 0
    for outline in @outlines[from..to] { highest = max(highest, outline.surface) }
    return highest
  }

  var peak: Height = 0
  for index in from..to { peak = max(peak, @ask(index, Surface {})) }
  peak
}

// Copies a column's runs.
pub fn Band.unpack(self, index: Int, edit column: List<Run>) {
  claim is_packed(column)

  line = @long_line(index)
  if not line.is_spilled() { return line.unpack(edit column) }
  column.clear()
  column.extend(@spill.columns.column(if @lines is :unlined { index } else { line.spill_index() }))
}

// A copy of a column's line. It's marked as spilled if the column is in the pool.
pub inline fn Band.long_line(self, index: Int) -> Line<64> {
  match @lines {
    :long(lines) => lines[index]
    :medium(lines) => lines[index].widened<64>()
    :short(lines) => lines[index].widened<64>()
    :unlined => Line<64>.spilled(0)
  }
}

pub inline fn Band.prefetch_row(self, start: Int, xs: Range) {
  match @lines {
    :long(lines) => {
      for x in xs.from..xs.to { lines.prefetch(start + x) }
      @outlines.prefetch(start + xs.from)
      @outlines.prefetch(start + xs.to - 1)
    }
    :medium(lines) => for x in xs.from..xs.to { lines.prefetch(start + x) }
    :short(lines) => for x in xs.from..xs.to { lines.prefetch(start + x) }
    :unlined => {}
  }
}

// A column whose edit has to be finished in the pool.
pub data Leftover { x: Coordinate, y: Coordinate, index: Int }

// Edits the columns `xs` of row y, whose column 0 is at `start`, as far as their lines allow.
pub inline fn Band.edit_row(
  edit self,
  job: any Edit,
  y: Coordinate,
  start: Int,
  xs: Range,
  edit leftovers: List<Leftover>,
  edit changed: Volumes,
) {
  if xs.is_empty() { return }
  first = Leftover { x: xs.from, y, index: start + xs.from }
  (from, to) = (first.index, start + xs.to)
  match edit @lines {
    :long(lines) => edit_lines(
      job,
      first,
      edit lines[from..to],
      edit @outlines[from..to],
      @no_slabs,
      edit leftovers,
      edit changed,
    )
    :medium(lines) => edit_lines(
      job,
      first,
      edit lines[from..to],
      edit @outlines,
      @no_slabs,
      edit leftovers,
      edit changed,
    )
    :short(lines) => edit_lines(
      job,
      first,
      edit lines[from..to],
      edit @outlines,
      @no_slabs,
      edit leftovers,
      edit changed,
    )
    :unlined => for x in xs.from..xs.to { leftovers.push(Leftover { x, y, index: start + x }) }
  }
}

simd fn edit_lines<n>(
  job: any Edit,
  first: Leftover,
  edit row: [Line<n>],
  edit outlines: [Outline],
  no_slabs: Slabs,
  edit leftovers: List<Leftover>,
  edit changed: Volumes,
) {
  require first.x >= 0 and first.x + row.size <= max_height
  require n != 64 or outlines.size == row.size

  for at in 0..row.size {
    x = first.x + at
    var opened = no_slabs
    outcome: Outcome = if row[at].is_spilled() {
      :no_room
    } else {
      job.edit_line(x, first.y, edit row, at, edit changed, edit opened)
    }

    match outcome {
      :untouched => {}
      :edited => if n == 64 {
        outlines[at] = outlines[at].edited(row[at].surface(), opened)
      }
      :no_room => {
        hint.cold_path()
        leftovers.push(Leftover { x, y: first.y, index: first.index + at })
      }
    }
  }
}

// Finding a column in the pool takes two cache misses, and these start the first and the second.

pub fn Band.prefetch_block(self, index: Int) {
  if @ask(index, PoolIndex {}) is some(at) { @spill.columns.prefetch_block(at) }
}

pub fn Band.prefetch_runs(self, index: Int) {
  if @ask(index, PoolIndex {}) is some(at) { @spill.columns.prefetch_runs(at) }
}

pub fn Band.finish(edit self, job: any Edit, column: Leftover, edit changed: Volumes) {
  (x, y, index) = (column.x, column.y, column.index)
  match edit @lines {
    :long(lines) => {
      @spill.edit_in_pool(job, x, y, edit lines[index], edit changed)
      @outlines[index] = @spill.outline_of(lines[index], @no_slabs)
    }
    :medium(lines) => @spill.edit_in_pool(job, x, y, edit lines[index], edit changed)
    :short(lines) => @spill.edit_in_pool(job, x, y, edit lines[index], edit changed)
    :unlined => job.edit_column(x, y, edit @spill.columns, index, edit @spill.scratch, edit changed)
  }
}

fn Spill.edit_in_pool<n>(
  edit self,
  job: any Edit,
  x: Coordinate,
  y: Coordinate,
  edit line: Line<n>,
  edit changed: Volumes,
) {
  if not line.is_spilled() {
    line.unpack(edit @scratch.column)
    index = @vacant.pop() else u32(@columns.add_column())
    @columns.replace(index, @scratch.column)
    line = Line<n>.spilled(index)
  }

  job.edit_column(x, y, edit @columns, line.spill_index(), edit @scratch, edit changed)
  @bring_back(edit line)
}

// Moves a spilled column to its line, if it fits.
fn Spill.bring_back<n>(edit self, edit line: Line<n>) {
  index = line.spill_index()
  if @columns.column(index).size > line.capacity() { return }
  line.pack(@columns.column(index))
  @columns.replace(index, [])
  @vacant.push(index)
}

inline fn Spill.outline_of(self, line: Line<64>, no_slabs: Slabs) -> Outline {
  if not line.is_spilled() { return Outline.of_line(line, no_slabs) }
  Outline.of_runs(@columns.column(line.spill_index()), no_slabs)
}

simd fn Band.draw_outlines(edit self) {
  @outlines = if @lines is :long(lines) {
    lines.map(line => @spill.outline_of(line, @no_slabs))
  } else {
    []
  }
}

fn Spill.count(self) -> Int { @columns.count() - @vacant.size }

// A terrain that has outgrown its lines is likely to go on growing, so this skips the medium ones,
// which would cost a second copy of every column. Only compact chooses those.
pub fn Band.widen_if_crowded(edit self) {
  if @spill.count() * spill_ratio <= @size { return }
  match @lines {
    :medium(lines) => @lines = :long(widened(lines, edit @spill))
    :short(lines) => @lines = :long(widened(lines, edit @spill))
    :long(_) | :unlined => return
  }

  @draw_outlines()
}

simd fn widened<n>(lines: [Line<n>], edit spill: Spill) -> List<Line<64>> {
  var wide = List.filled(lines.size, Line<64>.new())
  for index, line in lines {
    wide[index] = line.widened<64>()
    if line.is_spilled() { spill.bring_back(edit wide[index]) }
  }

  if spill.count() == 0 { spill = Spill { columns: Columns(0) } }
  wide
}

pub fn Band.byte_size(self) -> Size {
  line_size = match @lines {
    :long(_) => 64
    :medium(_) => 32
    :short(_) => 16
    :unlined => 0
  }

  @size * line_size + @outlines.size * 4 + @spill.columns.byte_size() + @spill.vacant.size * 4
}

// Changes to the shortest lines that few columns would be spilled from, and gives back spare
// memory.
pub fn Band.compact(edit self) {
  if @lines is :unlined {
    @spill.columns.compact()
    @spill.scratch = Scratch {}
    return
  }

  var over_short = 0, over_medium = 0
  for index in 0..@size {
    size = @ask(index, RunCount {})
    over_short += Int(size > Line<16>.new().capacity())
    over_medium += Int(size > Line<32>.new().capacity())
  }

  var spill = Spill { columns: Columns(0) }
  @lines = if over_short * spill_ratio <= @size {
    :short(@repacked<16>(edit spill.columns))
  } else if over_medium * spill_ratio <= @size {
    :medium(@repacked<32>(edit spill.columns))
  } else {
    :long(@repacked<64>(edit spill.columns))
  }

  @spill = spill
  @draw_outlines()
}

fn Band.repacked<n>(self, edit columns: Columns) -> List<Line<n>> {
  var lines = List.filled(@size, Line<n>.new()), column = List<Run>()
  for index in 0..@size {
    @unpack(index, edit column)
    if column.size <= lines[index].capacity() {
      lines[index].pack(column)
    } else {
      at = columns.add_column()
      columns.replace(at, column)
      lines[index] = Line<n>.spilled(u32(at))
    }
  }

  lines
}

data RunCount {}

RunCount is Query {
  fn of_line<n>(self, line: Line<n>) -> Int { line.size() }
  fn of_columns(self, columns: Columns, index: Int) -> Int { columns.column(index).size }
}

data PoolIndex {}

PoolIndex is Query {
  fn of_line<n>(self, _line: Line<n>) -> Int? { none }
  fn of_columns(self, _columns: Columns, index: Int) -> Int? { index }
}
