type Index = Int where 0 <= it < 3
type Count = Int where 0 <= it <= 20
type Step = splice(Index, Count, Count, Count) | clear(Index)

fn numbered(first: Int, count: Size) -> List<Run> {
  List.filled_by(count, i => Run { bits: u32(first + i) })
}

// Whether each slot belongs to exactly one column or free block.
fn Pool.is_tiled(self) -> Bool {
  var owners = List.filled(@slots.size, 0)
  for block in @blocks {
    for i in 0..capacity_of(block.class()) { owners[Int(block.start) + i] += 1 }
  }

  for class, first in @free {
    var start = first
    while start != no_block {
      for i in 0..capacity_of(class) { owners[Int(start) + i] += 1 }
      start = @slots[start].bits
    }
  }

  owners.all(count => count == 1)
}

test "a pool behaves like separate lists, and leaks no slot" (steps: List<Step>) {
  var pool = Pool(3), model = List.filled(3, List<Run>())
  for number, step in steps {
    match step {
      :splice(index, skipped, removed, added) => {
        from = skipped % (model[index].size + 1)
        to = min(from + removed, model[index].size)
        others = numbered(number * 100, added)
        pool.splice(index, from, to, others)
        model[index] = copy model[index][..from] + others + copy model[index][to..]
      }
      :clear(index) => {
        pool.splice(index, 0, model[index].size, [])
        model[index].clear()
      }
    }

    for index, column in model { expect pool.column(index) == column }
    expect pool.is_tiled()
  }
}

test class_for {
  0          => 0
  1          => 1
  2          => 1
  3          => 2
  4          => 2
  5          => 3
  max_height => 24
}

test "a freed block goes to the next column that needs one" {
  var pool = Pool(100)
  for index in 0..100 {
    pool.splice(index, 0, 0, numbered(0, 7))
    pool.splice(index, 0, 7, [])
  }

  expect pool.slots.size == 8
}

test "a run that comes and goes doesn't keep moving its column" {
  var pool = Pool(1)
  pool.splice(0, 0, 0, numbered(0, 9))
  start = pool.blocks[0].start
  pool.splice(0, 8, 9, [])
  expect pool.blocks[0].start == start
}
