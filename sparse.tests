type Key = Int where 0 <= it < 700

test "a sparse list behaves like a map" (entries: List<(Key, u16)>, from: Key) {
  var list = SparseList(), model = Map<Int, u32>()
  for (key, item) in entries {
    list.set(key, Item(item))
    model[key] = item
  }

  for key in 0..800 { expect list.get(key) == model.get(key) }
  to = each(from, from + 100, 800)
  expect list.next_key(from, to) == (model.keys().filter(key => from <= key < to).min() else to)
}

test "a sparse list has one page for keys that are together, and four bytes for those before it" {
  var list = SparseList()
  for key in 0..page_size { list.set(999 * page_size + key, 7) }
  expect list.byte_size() == 4 * (1000 + page_size)
}
