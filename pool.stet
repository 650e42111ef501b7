// Keeps the runs of every column in one list.
//
// A column owns a block of that list, whose capacity is a power of two. A block that's given up
// goes on a free list for its capacity, so that digging and refilling need no new memory.
import ./runs { Height, Run, max_height, spliced }

// A block of class c has room for 2^c runs, except that class 0 has no room at all.
type Class = Int where 0 <= it <= 24

// A block's start has 32 bits.
pub const most_slots = 1 << 32

// Ends a free list. No block starts here, since every block has room for at least two runs.
const no_block: u32 = 0xffff_ffff

// The column's size is in the high 24 bits of `shape`, and the block's class is in the low 8.
data Block { start: u32, shape: u32 }

fn Block.new(start: u32, size: Height, class: Class) -> Block {
  claim result.start == start and result.size() == size and result.class() == class

  Block { start, shape: u32(size * 256 + class) }
}

fn Block.size(self) -> Height { Int(@shape / 256) }
fn Block.class(self) -> u8 { u8(@shape % 256) }

fn capacity_of(class: Class) -> Size {
  claim result == room(class)

  if class == 0 { 0 } else { 1 << class }
}

// The smallest class that has room for this many runs.
fn class_for(size: Height) -> Class {
  claim size <= room(result)

  if size <= 2 { min(size, 1) } else { u32(size - 1).bit_width() }
}

// The slots that an empty column takes when it's given this many runs.
pub fn slots_for(size: Height) -> Size {
  claim result <= 2 * size

  capacity_of(class_for(size))
}

pub type Pool {
  blocks: List<Block>,
  slots: List<Run>,

  // The first free block of each class. A free block's first slot says where the next one starts.
  free: [u32; 25],

  // Each class's free list, from its last block to its first.
  spare: ProofOnly<List<List<u32>>>,
}

// Makes a pool of empty columns.
pub fn Pool.new(column_count: Size) -> Pool {
  claim result.is_sound() and result.column_count() == column_count
  claim every index: Int { result.runs(index) == [] }

  Pool {
    blocks: List.filled(column_count, Block(0, 0, 0)),
    slots: [],
    free: [no_block; 25],
    spare: proof_only(range_list(0, 25).map(_ => List<u32>())),
  }
}

pub fn Pool.count(self) -> Size {
  claim result == @column_count()

  @blocks.size
}

// Adds empty columns after the others.
pub fn Pool.add_columns(edit self, count: Size) {
  proved require @is_sound()
  claim @is_sound() and @column_count() == (old self).column_count() + count
  claim every index: Int { @runs(index) == (old self).runs(index) }

  @blocks.grow_by(count, Block(0, 0, 0))
}

pub fn Pool.column(self, index: Int) -> [Run] {
  proved require @is_sound() and 0 <= index < @column_count()
  claim result == @runs(index)

  block = @blocks[index]
  start = Int(block.start)
  @slots[start..start + block.size()]
}

pub fn Pool.prefetch_block(self, index: Int) { @blocks.prefetch(index) }

// Starts loading five evenly spaced runs of a column, which brings all of one that has up to 64.
pub inline fn Pool.prefetch_runs(self, index: Int) {
  block = @blocks[index]
  for quarter in 0..5 { @slots.prefetch(block.start + block.size() * quarter / 4) }
}

// Replaces the runs from..to of a column with others.
pub fn Pool.splice(edit self, index: Int, from: Size, to: Size, others: [Run]) {
  require from <= to <= @blocks[index].size()
  proved require @is_sound() and spliced(@runs(index), from, to, others).size <= max_height
  claim @is_sound() and @column_count() == (old self).column_count()
  claim @runs(index) == spliced((old self).runs(index), from, to, others)
  claim every other: Int { other == index or @runs(other) == (old self).runs(other) }

  block = @blocks[index]
  tail_size = block.size() - to
  size = from + others.size + tail_size

  // A block only shrinks when it's three quarters empty, or one run that came and went could move
  // a long column back and forth.
  capacity = capacity_of(block.class())
  class = if capacity / 4 < size <= capacity { block.class() } else { class_for(size) }
  moves = class != block.class()
  start = if moves { @allocate(class) } else { block.start }
  if moves { @slots.copy_items(block.start, start, from) }

  others_at = Int(start) + from
  tail_at = others_at + others.size
  if moves or size != block.size() { @slots.copy_items(Int(block.start) + to, tail_at, tail_size) }
  @slots[others_at..tail_at].copy_from(others)

  @blocks[index] = Block(start, size, class)
  if moves { @release(block) }
}

fn Pool.allocate(edit self, class: Class) -> u32 {
  proved require @is_sound()
  claim @is_sound() and @is_unused(result, class)
  claim @blocks == old @blocks and (old @slots).is_prefix_of(@slots)

  if class == 0 { return 0 }
  reused = @free[class]
  if reused != no_block {
    @free[class] = @slots[reused].bits
    @spare = proof_only(@spare.with_item_at(class, @spare[class][..@spare[class].size - 1]))
    return reused
  }

  start = @slots.size
  if start + capacity_of(class) > most_slots { is_full() }
  @slots.grow_by(capacity_of(class), Run { bits: 0 })
  u32(start)
}

pub fn is_full() -> never {
  panic("a terrain can't hold more than 16 GiB of runs in one pool")
}

fn Pool.release(edit self, block: Block) {
  proved require @is_sound() and @is_unused(block.start, block.class())
  claim @is_sound()
  claim every index: Int { @runs(index) == (old self).runs(index) }

  if block.class() == 0 { return }
  @slots[block.start] = Run { bits: @free[block.class()] }
  @free[block.class()] = block.start
  @spare = proof_only(@spare.with_item_at(block.class(), @spare[block.class()] + [block.start]))
}

// The bytes that the columns and the free blocks take.
pub fn Pool.byte_size(self) -> Size { @blocks.size * 8 + @slots.size * 4 }

// Claims are written in terms of these definitions, which are never compiled.

pub spec fn Pool.column_count(self) -> Int { @blocks.size }

pub spec fn Pool.runs(self, index: Int) -> [Run] {
  block = @blocks.get(index) else return []
  end = block.start + block.size()
  if end <= @slots.size { @slots[block.start..end] } else { [] }
}

// No slot is in two blocks, whether they're in use or free.
pub spec fn Pool.is_sound(self) -> Bool {
  @slots.size <= 1 << 32 and @spare.size == 25 and @has_sound_columns() and @has_sound_free_lists()
}

spec fn Pool.has_sound_columns(self) -> Bool {
  every index, block in @blocks {
    block.size() <= room(block.class())
      and @holds(block.start, block.class())
      and @is_off_free_lists(block.start, block.class())
      and every other in 0..index {
        are_apart(block.start, block.class(), @blocks[other].start, @blocks[other].class())
      }
  }
}

spec fn Pool.has_sound_free_lists(self) -> Bool {
  every class, starts in @spare {
    @free.get(class) == (starts.last() else no_block) and every at, start in starts {
      class > 0
        and @holds(start, class)
        and @slots[start].bits == (if at == 0 { no_block } else { starts[at - 1] })
        and every other_class, others in @spare {
          every other_at, other in others {
            (other_class == class and other_at == at) or are_apart(start, class, other, other_class)
          }
        }
    }
  }
}

spec fn Pool.is_unused(self, start: Int, class: Int) -> Bool {
  @holds(start, class)
    and @is_off_free_lists(start, class)
    and every block in @blocks { are_apart(start, class, block.start, block.class()) }
}

spec fn Pool.holds(self, start: Int, class: Int) -> Bool {
  0 <= class <= 24 and start + room(class) <= @slots.size
}

spec fn Pool.is_off_free_lists(self, start: Int, class: Int) -> Bool {
  every other_class, others in @spare {
    every other in others { are_apart(start, class, other, other_class) }
  }
}

spec fn are_apart(start: Int, class: Int, other: Int, other_class: Int) -> Bool {
  class == 0
    or other_class == 0
    or start + room(class) <= other
    or other + room(other_class) <= start
}

spec fn room(class: Int) -> Int {
  claim if class <= 0 { result == 0 } else { result >= 2 }

  if class <= 0 { 0 } else { 1 << class }
}
