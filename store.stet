// Stores columns, one after another, and finds each by its position.
//
// Each column has a line, which is where a query or an edit finds it. The few that outgrow their
// lines are spilled to a pool, and come back when they fit again. A terrain that's too tall for
// lines has only the pool.
part store_edits, proofs/store

import ./columns { Columns }
import ./edits { Edit, Scratch, is_counted }
import ./layout { Place }
import ./ledger
import ./lines { Form, form_of, line_height, long, medium, runs_of, short }
import ./outlines { Draft, Level, Outline, Outlines, slab_shift }
import ./pool
import ./queries { Query, Surface }
import ./runs { Height, Run, end_of, is_packed, max_height, top_of }
import ./volumes { Volumes }

// The lines are widened when more than one column in this many is spilled.
const spill_ratio = 32

// The line size of a store that has none.
const unlined = 0

const blocks_in_cache_line = 8

pub type Store {
  pub readonly size: Size,
  pub readonly height: Height,
  line_size: Size,
  bytes: List<u8> = [],

  // Only long lines have these. Shorter ones don't need them, being small already.
  outlines: Outlines,
  pool: Columns,

  // The pool's columns that no line refers to.
  vacant: List<u32> = [],

  // For each of the pool's columns, the position of the line that refers to it, or -1 - k if it's
  // vacant[k].
  owners: ProofOnly<List<Int>>,
  scratch: Scratch = Scratch {},

  // Keeps two cores from writing to one cache line.
  padding: [u8; 64] = [0; 64],
}

// Makes a store that has no columns yet.
pub fn Store.new(height: Height) -> Store {
  claim result.is_sound() and result.size == 0 and result.height == height

  Store.blank(height, if height > line_height { unlined } else { short })
}

fn Store.blank(height: Height, line_size: Size) -> Store {
  proved require is_line_size(line_size) and (line_size == unlined or height <= line_height)
  claim result.is_sound() and result.size == 0 and result.height == height

  Store {
    size: 0,
    height,
    line_size,
    outlines: Outlines(0, slab_shift(min(height, line_height))),
    pool: Columns(0),
    owners: proof_only([]),
  }
}

// Adds empty columns after the others.
pub fn Store.grow(edit self, count: Size) {
  proved require @is_sound()
  claim @is_sound() and @extends(old self, count)
  claim every position in old @size..@size { @runs(position) == [] and not @is_spilled(position) }

  if @line_size == unlined {
    @pool.add_columns(count)
  } else {
    add_lines(edit @bytes, @line_size, @size, count)
  }

  if @line_size == long { @outlines.grow(count) }
  @size += count
}

// Adds `count` empty lines after the first `size`.
fn add_lines(edit bytes: List<u8>, line_size: Size, size: Size, count: Size) {
  proved require is_line_size(line_size) and line_size != unlined and bytes.size == size * line_size
  claim bytes.size == (size + count) * line_size
  claim every position in 0..size + count {
    form_in(bytes, line_size, position)
      == if position < size { form_in(old bytes, line_size, position) } else { :runs([]) }
  }

  bytes.grow_by(count * line_size, 0)

  // Only short lines may be left as zeros.
  if line_size == short { return }
  for position in size..size + count {
    invariant every done in 0..position {
      form_in(bytes, line_size, done)
        == if done < size { form_in(old bytes, line_size, done) } else { :runs([]) }
    }

    lines.clear(edit bytes.chunk(position, line_size))
  }
}

// Adds copies of another store's columns from..to, which may pass through `buffer`.
pub fn Store.append(edit self, other: Store, from: Size, to: Size, edit buffer: List<Run>) {
  proved require @is_sound() and other.is_sound() and other.height == @height
  proved require from <= to <= other.size
  claim @is_sound() and @extends(old self, to - from)
  claim every position in old @size..@size {
    @runs(position) == other.runs(from + position - old @size)
  }

  first = @size
  @grow(to - from)
  for position in first..@size {
    invariant every later in position..@size { not @is_spilled(later) }

    other.with_column(
      from + position - first,
      edit buffer,
      column => @set_unspilled(position, column),
    )
  }
}

// A column's line, or none if the column is in the pool.
pub inline fn Store.line(self, position: Int) -> [u8]? {
  proved require @has_sound_columns() and @has(position)
  claim (result is none) == @is_pooled(position)
  claim if result is some(line) { lines.is_sound(line) and runs_of(line) == @runs(position) }

  if @line_size == unlined { return none }
  line = @line_of(position, @line_size)
  if lines.is_spilled(line) { none } else if lines.is_blank(line) { lines.empty[..] } else { line }
}

// The size is passed in so that it can be a constant.
inline fn Store.line_of(self, position: Int, line_size: Size) -> [u8] {
  proved require @has_sound_layout()
    and @has(position)
    and line_size == @line_size
    and line_size != unlined
  claim form_of(result) == @form(position) and result.size == line_size

  @bytes.chunk(position, line_size)
}

// Where a column is in the pool.
fn Store.pool_index(self, position: Int) -> Int {
  proved require @has_sound_columns() and @has(position) and @is_pooled(position)
  claim @form(position) == :spilled(result)
    and @pool.has(result)
    and @pool.runs(result) == @runs(position)

  if @line_size == unlined { position } else { lines.spill_index(@line_of(position, @line_size)) }
}

pub inline fn Store.ask<Q: Query>(self, position: Int, query: Q) -> Q.Answer {
  proved require @has_sound_columns() and @has(position)
  claim query.is_answer(@runs(position), result)

  match @line_size {
    lines.long => @ask_line(position, long, query)
    lines.medium => @ask_line(position, medium, query)
    lines.short => @ask_line(position, short, query)
    else => @ask_pool(position, query)
  }
}

inline fn Store.ask_line<Q: Query>(self, position: Int, line_size: Size, query: Q) -> Q.Answer {
  proved require @has_sound_columns()
    and @has(position)
    and line_size == @line_size
    and line_size != unlined
  claim query.is_answer(@runs(position), result)

  line = @line_of(position, line_size)
  if lines.is_spilled(line) { return @ask_pool(lines.spill_index(line), query) }
  query.of_line(if lines.is_blank(line) { lines.empty[..] } else { line })
}

inline fn Store.ask_pool<Q: Query>(self, at: Int, query: Q) -> Q.Answer {
  proved require @pool.has(at)
  claim query.is_answer(@pool.runs(at), result)

  // Otherwise a binary search would wait for one cache line after another.
  @pool.prefetch_runs(at)
  query.of_columns(@pool, at)
}

// A column's outline, if it has one that decides cell z.
pub inline fn Store.outline_at(self, position: Int, z: Level) -> Outline? {
  proved require @is_sound() and @has(position)
  claim if result is some(outline) {
    outline.surface == end_of(@runs(position)) <= line_height
      and not runs.is_gap(@runs(position), z)
  }

  outline = try @outlines.get(position)
  if outline.decides(z) { outline } else { none }
}

// No surface of the columns from..to is higher than this.
pub fn Store.peak(self, from: Int, to: Int) -> Height {
  proved require @is_sound() and 0 <= from <= to <= @size
  claim every position in from..to { end_of(@runs(position)) <= result }

  if @line_size == long { return @outlines.peak(from, to) }
  var peak: Height = 0
  for position in from..to { peak = max(peak, @ask(position, Surface {})) }

  peak
}

// Whether the columns from..to have no cells.
pub fn Store.are_empty(self, from: Int, to: Int) -> Bool {
  proved require @is_sound() and 0 <= from <= to <= @size
  claim result == every position in from..to { @runs(position) == [] }

  for position in from..to {
    if @ask(position, Surface {}) > 0 { return false }
  }

  true
}

// Passes a column's runs to `use`. A line is unpacked into `buffer`, and a column in the pool,
// which may be very long, is read where it lies.
pub inline fn Store.with_column<R: Owned>(
  self,
  position: Int,
  edit buffer: List<Run>,
  use: fn([Run]) -> R,
) -> R {
  proved require @has_sound_columns() and @has(position)

  line = @line(position) else return use(@pool.column(@pool_index(position)))
  lines.unpack(line, edit buffer)
  use(buffer)
}

// Starts loading the lines and outlines of the columns from..to, or their blocks if they have none.
pub inline fn Store.prefetch_row(self, from: Int, to: Int) {
  proved require @has_sound_layout() and 0 <= from <= to <= 1 << 56

  for at in from * @line_size..to * @line_size by long { @bytes.prefetch(at) }
  @outlines.prefetch(from, to)
  if @line_size == unlined {
    for position in from..to by blocks_in_cache_line { @pool.prefetch_block(position) }
  }
}

// Finding a column in the pool takes two cache misses, and these start the first and the second.

pub fn Store.prefetch_block(self, position: Int) {
  proved require @is_sound() and @has(position)

  if @line(position) is none { @pool.prefetch_block(@pool_index(position)) }
}

pub fn Store.prefetch_runs(self, position: Int) {
  proved require @is_sound() and @has(position)

  if @line(position) is none { @pool.prefetch_runs(@pool_index(position)) }
}

// Moves a column from its line to the pool.
fn Store.spill(edit self, position: Int) {
  proved require @has_sound_columns() and @has(position) and not @is_pooled(position)
  claim @has_sound_columns() and @is_rearranged(old self) and @is_pooled(position)

  line = @bytes.chunk(position, @line_size)
  prove form_of(line) == @form(position)
  if lines.is_blank(line) {
    @scratch.column.clear()
  } else {
    lines.unpack(line, edit @scratch.column)
  }

  at = @take_vacancy(position)
  @pool.replace(at, @scratch.column)
  lines.spill(edit @bytes.chunk(position, @line_size), at)
  proof only_line_changed(old @bytes, @bytes, @line_size, position)
}

// Finds a place in the pool for the column at `_position`.
fn Store.take_vacancy(edit self, _position: Int) -> u32 {
  proved require @has_sound_layout()
    and @has_sound_vacancies()
    and @line_size != unlined
    and _position >= 0
  claim @has_sound_layout() and @has_sound_vacancies()
  claim @pool.has(result) and @owners[result] == _position and @pool.count() >= (old @pool).count()
  claim every at in 0..(old @owners).size {
    if (old @owners)[at] >= 0 { at != result and @owners[at] == (old @owners)[at] }
  }

  claim every at: Int { @pool.runs(at) == (old @pool).runs(at) }
  claim identical(self, Store { ..old self, pool: @pool, vacant: @vacant, owners: @owners })

  if @vacant.pop() is some(at) {
    @owners = proof_only(@owners.with_item_at(at, _position))
    return at
  }

  @owners = proof_only(@owners + [_position])
  @pool.add_columns(1)
  u32.of(@pool.count() - 1) else pool.is_full()
}

// Moves a spilled column to its line, if it fits.
fn Store.bring_back(edit self, position: Int) {
  proved require @has_sound_columns()
    and @has(position)
    and @is_pooled(position)
    and @line_size != unlined
  claim @has_sound_columns() and @is_rearranged(old self)
  claim every other in 0..@size { other == position or @form(other) == (old self).form(other) }

  at = @pool_index(position)
  if @pool.column(at).size > lines.capacity(@line_size) { return }
  lines.pack(edit @bytes.chunk(position, @line_size), @pool.column(at))
  proof only_line_changed(old @bytes, @bytes, @line_size, position)
  @pool.replace(at, [])
  @owners = proof_only(@owners.with_item_at(at, -1 - @vacant.size))
  @vacant.push(u32(at))
}

fn Store.spill_count(self) -> Int { @pool.count() - @vacant.size }

// A terrain that has outgrown its lines is likely to go on growing, so this skips the medium ones,
// which would cost a second copy of every column. Only `blank_for` chooses those.
pub fn Store.widen_if_crowded(edit self) {
  proved require @is_sound()
  claim @is_sound() and @has_same_columns(old self)

  if are_few(@spill_count(), @size) { return }
  if @line_size == short { @widen<short>() } else if @line_size == medium { @widen<medium>() }
}

// Lines that were widened for a small, crowded place shouldn't set the cost of a plain that's added
// later. It takes a look at every column, so it's only tried as the size passes a power of two.
pub fn Store.narrow_before_growing(edit self, count: Size) {
  proved require @is_sound()
  claim @is_sound() and @has_same_columns(old self)

  total = @size + count
  if @line_size <= short or u64(total).bit_width() == u64(@size).bit_width() { return }
  if not are_few(@census().over_short, total) { return }

  var narrow = Store.blank(@height, short), buffer = List<Run>()
  narrow.append(self, 0, @size, edit buffer)
  self = narrow
}

fn Store.widen<n>(edit self) {
  proved require @is_sound() and @line_size == n and (n == short or n == medium)
  claim @is_sound() and @has_same_columns(old self)

  var spilled = List<Int>()
  outlines = @draw_outlines<n>(edit spilled)
  spread_lines<n>(edit @bytes, @size)
  (@line_size, @outlines) = (long, outlines)
  for position in spilled {
    if @line(position) is none { @bring_back(position) }
  }

  if @spill_count() == 0 { @drop_pool() }
}

fn Store.drop_pool(edit self) {
  proved require @has_sound_columns() and @line_size != unlined and @spill_count() == 0
  claim @has_sound_columns() and @is_rearranged(old self)

  (@pool, @vacant) = (Columns(0), [])
  @owners = proof_only([])
}

// Works out the outline of every column, and lists those that are spilled.
simd fn Store.draw_outlines<n>(self, edit spilled: List<Int>) -> Outlines {
  proved require @has_sound_columns() and @line_size == n and n != unlined and spilled == []
  claim result.count() == @size and result.shift == @outlines.shift
  claim every position in 0..@size { result.at(position).describes(@runs(position)) }
  claim every position in spilled { @has(position) }

  shift = @outlines.shift
  var drawn = Outlines(@size, shift)
  for position in 0..@size {
    invariant spilled.size <= position and every other in spilled { @has(other) }

    line = @line_of(position, n)
    var outline = Outline { shift }
    if lines.is_spilled(line) {
      outline = Outline.of_runs(@pool.column(lines.spill_index(line)), shift)
      spilled.push(position)
    } else if not lines.is_blank(line) {
      lines.draw_outline(line, edit outline)
    }

    drawn.update(position, outline)
  }

  drawn
}

// Makes `count` lines long. They're spread out where they lie, last first, so that there's never a
// second copy of them.
simd fn spread_lines<n>(edit bytes: List<u8>, count: Size) {
  proved require (n == short or n == medium) and bytes.size == count * n
  proved require every position in 0..count { form_in(bytes, n, position) is not :broken }
  claim bytes.size == count * long
  claim every position in 0..count {
    form_in(bytes, long, position) == form_in(old bytes, n, position)
  }

  bytes.reserve_exact(count * (long - n))
  bytes.grow_to(count * long, 0)
  for position in reverse 0..count {
    invariant every at in 0..position * n { bytes[at] == (old bytes)[at] }
    invariant every done in position..count {
      form_in(bytes, long, done) == form_in(old bytes, n, done)
    }

    var line = [u8(0); n]
    line.copy_from(bytes.chunk(position, n))
    prove form_of(line) == form_in(old bytes, n, position)
    if lines.is_blank(line) { lines.clear(edit line) }
    spec before = bytes
    lines.widen(line, edit bytes.chunk(position, long))
    proof only_line_changed(before, bytes, long, position)
  }
}

pub fn Store.byte_size(self) -> Size {
  @bytes.size + @outlines.byte_size() + @pool.byte_size() + @vacant.size * 4
}

// Makes a store that has no columns yet, but has room for `count` that include all of those in the
// census. It has the shortest lines that few of them would be spilled from.
pub fn Store.blank_for(height: Height, count: Size, census: Census) -> Store {
  claim result.is_sound() and result.size == 0 and result.height == height

  line_size = if height > line_height {
    unlined
  } else if are_few(census.over_short, count) {
    short
  } else if are_few(census.over_medium, count) {
    medium
  } else {
    long
  }

  var store = Store.blank(height, line_size)
  store.bytes.reserve_exact(count * line_size)
  store
}

// Gives a column its runs. It mustn't be spilled, or its place in the pool would never be used
// again.
fn Store.set_unspilled(edit self, position: Int, column: [Run]) {
  proved require @is_sound() and @has(position) and is_packed(column) and end_of(column) <= @height
  proved require not @is_spilled(position)
  claim @is_sound() and @has_only_changed(old self, position) and @runs(position) == column
  claim every other in 0..@size {
    other == position or @is_spilled(other) == (old self).is_spilled(other)
  }

  if @line_size == unlined { return @pool.replace(position, column) }
  if column.size <= lines.capacity(@line_size) {
    lines.pack(edit @bytes.chunk(position, @line_size), column)
  } else {
    at = @take_vacancy(position)
    @pool.replace(at, column)
    lines.spill(edit @bytes.chunk(position, @line_size), at)
  }

  proof only_line_changed(old @bytes, @bytes, @line_size, position)
  prove @runs(position) == column and @has_only_changed(old self, position)
  if @line_size == long {
    @outlines.update(position, Outline.of_runs(column, @outlines.shift))
  }
}

// Gives any column other runs.
pub fn Store.replace(edit self, position: Int, column: [Run]) {
  proved require @is_sound() and @has(position) and is_packed(column) and end_of(column) <= @height
  claim @is_sound() and @has_only_changed(old self, position) and @runs(position) == column

  if @line_size == unlined or @line(position) is not none {
    return @set_unspilled(position, column)
  }

  @pool.replace(@pool_index(position), column)
  if @line_size == long {
    @outlines.update(position, Outline.of_runs(column, @outlines.shift))
  }

  @bring_back(position)
}

// The slots of the pool that an empty column takes when it's given this many runs.
pub inline fn Store.pool_slots_for(self, run_count: Height) -> Size {
  fits_line = @line_size != unlined and run_count <= lines.capacity(@line_size)
  if fits_line { 0 } else { pool.slots_for(run_count) }
}

// How many of some columns are too long for short lines, and for medium ones.
pub data Census { over_short: Int = 0, over_medium: Int = 0 }

pub inline fn Census.add(edit self, run_count: Int) {
  @over_short += Int(run_count > lines.capacity(short))
  @over_medium += Int(run_count > lines.capacity(medium))
}

fn are_few(spilled: Int, total: Size) -> Bool { spilled <= total / spill_ratio }

// A store that's too tall for lines has none to choose, so it isn't counted.
pub fn Store.census(self) -> Census {
  proved require @has_sound_columns()

  var census = Census {}
  if @line_size == unlined { return census }
  for position in 0..@size {
    census.add(
      if @line(position) is some(line) {
        lines.run_count(line)
      } else {
        @pool.column(@pool_index(position)).size
      }
    )
  }

  census
}

// Claims are written in terms of these definitions, which are never compiled.

pub spec fn Store.has(self, position: Int) -> Bool { 0 <= position < @size }

// A column, just as it's stored.
pub spec fn Store.runs(self, position: Int) -> [Run] {
  claim is_packed(result)

  match @form(position) {
    :runs(column) => column
    :spilled(at) => @pool.runs(at)
    :broken => []
  }
}

pub spec fn Store.is_pooled(self, position: Int) -> Bool { @form(position) is :spilled(_) }

// It has a line, which refers to the pool.
pub spec fn Store.is_spilled(self, position: Int) -> Bool {
  @line_size != unlined and @is_pooled(position)
}

pub spec fn Store.has_same_columns(self, before: Store) -> Bool {
  @size == before.size
    and @height == before.height
    and every position in 0..@size { @runs(position) == before.runs(position) }
}

// It has the columns that it had, and `count` more.
pub spec fn Store.extends(self, before: Store, count: Int) -> Bool {
  @size == before.size + count
    and @height == before.height
    and every position in 0..before.size { @runs(position) == before.runs(position) }
}

pub spec fn Store.is_sound(self) -> Bool { @has_sound_columns() and @has_sound_outlines() }

pub spec fn Store.has_sound_columns(self) -> Bool {
  @has_sound_layout() and @has_sound_vacancies() and @has_sound_forms()
}

pub spec fn Store.has_sound_layout(self) -> Bool {
  is_line_size(@line_size)
    and @bytes.size == @size * @line_size
    and (if @line_size == unlined { @pool.count() == @size } else { @height <= line_height })
    and @outlines.count() == (if @line_size == long { @size } else { 0 })
    and @outlines.shift == slab_shift(min(@height, line_height))
}

// Each line is well formed, and no two are spilled to one place. No column passes the height.
spec fn Store.has_sound_forms(self) -> Bool {
  every position in 0..@size {
    end_of(@runs(position)) <= @height and match @form(position) {
      :runs(_) => true
      :spilled(at) => @pool.has(at) and (@line_size == unlined or @owners.get(at) == position)
      :broken => false
    }
  }
}

spec fn Store.has_sound_vacancies(self) -> Bool {
  @line_size == unlined
    or (@owners.size == @pool.count()
      and @owners.count(owner => owner < 0) == @vacant.size
      and every k, at in @vacant { @owners.get(at) == -1 - k })
}

// Each outline has its column's surface, and has marked all of its gaps.
spec fn Store.has_sound_outlines(self) -> Bool {
  @line_size != long
    or every position in 0..@size { @outlines.at(position).describes(@runs(position)) }
}

spec fn is_line_size(size: Int) -> Bool {
  size == unlined or size == short or size == medium or size == long
}

spec fn Store.form(self, position: Int) -> Form {
  if @line_size == unlined { :spilled(position) } else { form_in(@bytes, @line_size, position) }
}

spec fn form_in(bytes: [u8], line_size: Int, position: Int) -> Form {
  opaque

  claim if result is :runs(column) { is_packed(column) }

  start = position * line_size
  if 0 <= start <= start + line_size <= bytes.size {
    form_of(bytes[start..start + line_size])
  } else {
    :broken
  }
}
