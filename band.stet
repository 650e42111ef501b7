// Stores some of a terrain's rows, one after another.
//
// Each column has a line, which is where a query or an edit finds it. The few that outgrow their
// lines are spilled to a pool, and come back when they fit again. A terrain that's too tall for
// lines has only the pool.
import ./brushes { Coordinate, Range }
import ./columns { Columns }
import ./edits { Edit, Scratch }
import ./lines { line_height, long, medium, short }
import ./outlines { Draft, Level, Outline, Outlines, slab_shift }
import ./queries { Query, Surface }
import ./runs { Height, Run, is_packed, max_height, top_of }
import ./volumes { Volumes }

// The lines are widened when more than one column in this many is spilled.
const spill_ratio = 32

// A long row is edited in pieces of this many columns, each of which prefetches the next.
const piece_size = 48

// The line size of a band that has none.
const unlined = 0

pub type Band {
  size: Size,
  line_size: Size,
  bytes: List<u8> = [],

  // Only long lines have these. Shorter ones don't need them, being small already.
  outlines: Outlines,
  pool: Columns,

  // The pool's columns that no line refers to.
  vacant: List<u32> = [],
  scratch: Scratch = Scratch {},

  // Keeps two cores from writing to one cache line.
  padding: [u8; 64] = [0; 64],
}

pub fn Band.new(size: Size, height: Height) -> Band {
  if height > line_height {
    return Band { size, line_size: unlined, outlines: Outlines(0, 0), pool: Columns(size) }
  }

  Band {
    size,
    line_size: short,
    bytes: List.filled(size * short, u8(0)),
    outlines: Outlines(0, slab_shift(height)),
    pool: Columns(0),
  }
}

// Writes the line of a column that's empty, without reading it.
pub fn Band.clear_line(edit self, index: Int) {
  if @line_size == short { lines.clear(edit @bytes.chunk(index, short)) }
}

// A column's line, or none if the column is in the pool.
pub inline fn Band.line(self, index: Int) -> [u8]? {
  if @line_size == unlined { return none }
  line = @bytes.chunk(index, @line_size)
  if lines.is_spilled(line) { none } else if lines.is_blank(line) { lines.empty[..] } else { line }
}

// Where a column is in the pool. It has to be there.
fn Band.pool_index(self, index: Int) -> Int {
  if @line_size == unlined { index } else { lines.spill_index(@bytes.chunk(index, @line_size)) }
}

pub inline fn Band.ask<Q: Query>(self, index: Int, query: Q) -> Q.Answer {
  match @line_size {
    lines.long => @ask_line(@bytes.chunk(index, long), query)
    lines.medium => @ask_line(@bytes.chunk(index, medium), query)
    lines.short => @ask_line(@bytes.chunk(index, short), query)
    else => @ask_pool(index, query)
  }
}

inline fn Band.ask_line<Q: Query>(self, line: [u8], query: Q) -> Q.Answer {
  if lines.is_spilled(line) { return @ask_pool(lines.spill_index(line), query) }
  query.of_line(if lines.is_blank(line) { lines.empty[..] } else { line })
}

inline fn Band.ask_pool<Q: Query>(self, at: Int, query: Q) -> Q.Answer {
  // Otherwise a binary search would wait for one cache line after another.
  @pool.prefetch_runs(at)
  query.of_columns(@pool, at)
}

// A column's outline, if it has one that decides cell z.
pub inline fn Band.outline_at(self, index: Int, z: Level) -> Outline? {
  outline = try @outlines.get(index)
  if outline.decides(z) { outline } else { none }
}

// The highest surface of the columns from..to.
pub fn Band.peak(self, from: Int, to: Int) -> Height {
  if @line_size == long { return @outlines.peak(from, to) }
  var peak: Height = 0
  for index in from..to { peak = max(peak, @ask(index, Surface {})) }
  peak
}

// Passes a column's runs to `use`. A line is unpacked into `buffer`, and a column in the pool,
// which may be very long, is read where it lies.
pub inline fn Band.with_column<R: Owned>(
  self,
  index: Int,
  edit buffer: List<Run>,
  use: fn([Run]) -> R,
) -> R {
  line = @line(index) else return use(@pool.column(@pool_index(index)))
  lines.unpack(line, edit buffer)
  use(buffer)
}

// Starts loading the lines and outlines of the columns from..to.
pub inline fn Band.prefetch_row(self, from: Int, to: Int) {
  for at in from * @line_size..to * @line_size by long { @bytes.prefetch(at) }
  @outlines.prefetch(from, to)
}

// Finding a column in the pool takes two cache misses, and these start the first and the second.

pub fn Band.prefetch_block(self, index: Int) {
  if @line(index) is none { @pool.prefetch_block(@pool_index(index)) }
}

pub fn Band.prefetch_runs(self, index: Int) {
  if @line(index) is none { @pool.prefetch_runs(@pool_index(index)) }
}

// A column of the terrain, and its index in its band.
pub data Place { x: Coordinate, y: Coordinate, index: Int }

// Edits `count` columns of a row, as far as their lines allow. Those that are left have to be
// finished.
pub inline fn Band.edit_row(
  edit self,
  job: any Edit,
  first: Place,
  count: Height,
  edit left: List<Place>,
  edit changed: Volumes,
) {
  match @line_size {
    lines.long => for done in 0..count by piece_size {
      next = min(done + piece_size, count)
      if next < count {
        @prefetch_row(first.index + next, first.index + min(next + piece_size, count))
      }

      @edit_lines<long>(job, first.step(done), next - done, edit left, edit changed)
    }
    lines.medium => @edit_lines<medium>(job, first, count, edit left, edit changed)
    lines.short => @edit_lines<short>(job, first, count, edit left, edit changed)
    else => for at in 0..count { left.push(first.step(at)) }
  }
}

inline fn Place.step(self, count: Int) -> Place {
  Place { x: @x + count, y: @y, index: @index + count }
}

simd fn Band.edit_lines<n>(
  edit self,
  job: any Edit,
  first: Place,
  count: Height,
  edit left: List<Place>,
  edit changed: Volumes,
) {
  require 0 <= first.x <= max_height

  edit row = @bytes[first.index * n..][..count * n]
  var draft = Draft {}
  for at in 0..count {
    edit line = row.chunk(at, n)
    if lines.is_blank(line) {
      if not job.adds_to(first.x + at, first.y) { continue }
      lines.clear(edit line)
    }

    draft.surface = none
    if lines.is_spilled(line)
        or not job.edit_line(first.x + at, first.y, edit line, edit changed, edit draft) {
      left.push(first.step(at))
    }

    if n == long and draft.surface is some(level) { @outlines.set_surface(first.index + at, level) }
  }

  if n == long { @outlines.open(first.index, first.index + count - 1, draft) }
}

// Edits a column in the pool, and then moves it back to its line if it fits.
pub fn Band.finish(edit self, job: any Edit, place: Place, edit changed: Volumes) {
  if @line(place.index) is not none { @spill(place.index) }
  at = @pool_index(place.index)
  before = changed.total
  job.edit_column(place.x, place.y, edit @pool, at, edit @scratch, edit changed)
  if @line_size == long and changed.total != before {
    column = @pool.column(at)
    shift = @outlines.shift
    outline = if job.makes_gaps() {
      Outline.of_runs(column, shift)
    } else {
      Outline { surface: top_of(column), shift }
    }

    @outlines.update(place.index, outline)
  }

  if @line_size != unlined { @bring_back(place.index) }
}

// Moves a column from its line to the pool.
fn Band.spill(edit self, index: Int) {
  edit line = @bytes.chunk(index, @line_size)
  at = @vacant.pop() else u32(@pool.add_column())
  lines.unpack(line, edit @scratch.column)
  @pool.replace(at, @scratch.column)
  lines.spill(edit line, at)
}

// Moves a spilled column to its line, if it fits.
fn Band.bring_back(edit self, index: Int) {
  at = @pool_index(index)
  if @pool.column(at).size > lines.capacity(@line_size) { return }
  lines.pack(edit @bytes.chunk(index, @line_size), @pool.column(at))
  @pool.replace(at, [])
  @vacant.push(u32(at))
}

fn Band.spill_count(self) -> Int { @pool.count() - @vacant.size }

// A terrain that has outgrown its lines is likely to go on growing, so this skips the medium ones,
// which would cost a second copy of every column. Only compact chooses those.
pub fn Band.widen_if_crowded(edit self) {
  if @spill_count() * spill_ratio <= @size { return }
  if @line_size == short { @widen<short>() } else if @line_size == medium { @widen<medium>() }
}

simd fn Band.widen<n>(edit self) {
  @bytes.reserve_exact(@size * (long - n))
  @bytes.grow_to(@size * long, 0)
  @line_size = long
  shift = @outlines.shift
  @outlines = Outlines(@size, shift)

  // The lines are spread out where they lie, last first, so that there's never a second copy of
  // them.
  for index in reverse 0..@size {
    var line = [u8(0); n]
    line.copy_from(@bytes.chunk(index, n))
    if lines.is_blank(line) { lines.clear(edit line) }
    lines.widen(line, edit @bytes.chunk(index, long))
    if lines.is_spilled(line) {
      @outlines.update(index, Outline.of_runs(@pool.column(lines.spill_index(line)), shift))
      @bring_back(index)
    } else {
      var outline = Outline { shift }
      lines.draw_outline(line, edit outline)
      @outlines.update(index, outline)
    }
  }

  if @spill_count() == 0 { (@pool, @vacant) = (Columns(0), []) }
}

pub fn Band.byte_size(self) -> Size {
  @bytes.size + @outlines.byte_size() + @pool.byte_size() + @vacant.size * 4
}

// Changes to the shortest lines that few columns would be spilled from, and gives back spare
// memory.
pub fn Band.compact(edit self) {
  if @line_size == unlined {
    @pool.compact()
    @scratch = Scratch {}
    return
  }

  line_size = [short, medium].first_where(size => @fits_lines_of(size)) else long
  var packed = Band {
    size: @size,
    line_size,
    bytes: List.filled(@size * line_size, u8(0)),
    outlines: Outlines(if line_size == long { @size } else { 0 }, @outlines.shift),
    pool: Columns(0),
  }

  var buffer = List<Run>()
  for index in 0..@size {
    @with_column(index, edit buffer, column => packed.store(index, column))
  }

  self = packed
}

// Sets a column that hasn't been set before.
fn Band.store(edit self, index: Int, column: [Run]) {
  proved require is_packed(column)

  // Its line is blank, and writing to it would cost a page.
  if @line_size == short and column.is_empty() { return }

  if @line_size == long {
    @outlines.update(index, Outline.of_runs(column, @outlines.shift))
  }

  edit line = @bytes.chunk(index, @line_size)
  if column.size <= lines.capacity(line.size) { return lines.pack(edit line, column) }
  at = @pool.add_column()
  @pool.replace(at, column)
  lines.spill(edit line, u32(at))
}

fn Band.fits_lines_of(self, line_size: Size) -> Bool {
  var too_long = 0
  for index in 0..@size {
    count = if @line(index) is some(line) {
      lines.run_count(line)
    } else {
      @pool.column(@pool_index(index)).size
    }

    too_long += Int(count > lines.capacity(line_size))
  }

  too_long * spill_ratio <= @size
}
