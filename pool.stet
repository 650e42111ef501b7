// Keeps the runs of every column in one list.
//
// A column owns a block of that list, whose capacity is a power of two. A block that's given up
// goes on a free list for its capacity, so that digging and refilling need no new memory.
import ./runs { Height, Run }

// A block of class c has room for 2^c runs, except that class 0 has no room at all.
type Class = Int where 0 <= it <= 24

// Ends a free list. No block starts here, since every block has room for at least two runs.
const no_block: u32 = 0xffff_ffff

// The column's size is in the high 24 bits of `shape`, and the block's class is in the low 8.
data Block { start: u32, shape: u32 }

fn Block.new(start: u32, size: Height, class: Class) -> Block {
  Block { start, shape: u32(size * 256 + class) }
}

fn Block.size(self) -> Height { Int(@shape / 256) }
fn Block.class(self) -> Class { Int(@shape % 256) }

fn capacity_of(class: Class) -> Size {
  if class == 0 { 0 } else { 1 << class }
}

// The smallest class that has room for this many runs.
fn class_for(size: Height) -> Class {
  if size <= 2 { min(size, 1) } else { u32(size - 1).bit_width() }
}

pub type Pool {
  blocks: List<Block>,
  slots: List<Run>,

  // The first free block of each class. A free block's first slot says where the next one starts.
  free: [u32; 25],
}

// Makes a pool of empty columns.
pub fn Pool.new(column_count: Size) -> Pool {
  Pool { blocks: List.filled(column_count, Block(0, 0, 0)), slots: [], free: [no_block; 25] }
}

pub fn Pool.column(self, index: Int) -> [Run] {
  block = @blocks[index]
  start = Int(block.start)
  @slots[start..start + block.size()]
}

// Starts loading a column that's `stride` further on, and the block of the one after that.
pub fn Pool.prefetch(self, index: Int, stride: Int) {
  @blocks.prefetch(index + 2 * stride)
  if @blocks.get(index + stride) is some(block) { @slots.prefetch(block.start) }
}

// Replaces the runs from..to of a column with others.
pub fn Pool.splice(edit self, index: Int, from: Size, to: Size, others: [Run]) {
  require from <= to <= @blocks[index].size()

  block = @blocks[index]
  tail_size = block.size() - to
  size = from + others.size + tail_size

  // A block only shrinks when it's three quarters empty, or one run that came and went could move
  // a long column back and forth.
  capacity = capacity_of(block.class())
  class = if capacity / 4 < size <= capacity { block.class() } else { class_for(size) }
  moves = class != block.class()
  start = if moves { @allocate(class) } else { block.start }
  if moves { @slots.copy_items(block.start, start, from) }

  others_at = Int(start) + from
  tail_at = others_at + others.size
  if moves or size != block.size() { @slots.copy_items(Int(block.start) + to, tail_at, tail_size) }
  @slots[others_at..tail_at].copy_from(others)

  if moves { @release(block) }
  @blocks[index] = Block(start, size, class)
}

fn Pool.allocate(edit self, class: Class) -> u32 {
  if class == 0 { return 0 }
  reused = @free[class]
  if reused != no_block {
    @free[class] = @slots[reused].bits
    return reused
  }

  start = @slots.size
  if start + capacity_of(class) > 1 << 32 { panic("a terrain can't hold more than 16 GiB of runs") }
  @slots.grow_by(capacity_of(class), Run { bits: 0 })
  u32(start)
}

fn Pool.release(edit self, block: Block) {
  if block.class() == 0 { return }
  @slots[block.start] = Run { bits: @free[block.class()] }
  @free[block.class()] = block.start
}

// Gives back the free blocks, and lays the columns out in order.
pub fn Pool.compact(edit self) {
  var packed = Pool(@blocks.size)
  packed.slots.reserve(@blocks.sum(block => capacity_of(class_for(block.size()))))
  for index in 0..@blocks.size { packed.splice(index, 0, 0, @column(index)) }
  self = packed
}

// The bytes that the columns and the free blocks take.
pub fn Pool.byte_size(self) -> Size { @blocks.size * 8 + @slots.size * 4 }
