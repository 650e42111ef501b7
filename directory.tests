// The last strip is a short one.
const size = 10 * strip_size + 5

type Index = Int where 0 <= it < size

test "a directory gives each strip the next positions, and finds them again" (
  indexes: List<Index>,
  from: Index,
) {
  var directory = Directory(size), model = List<Int?>.filled(size, none), count = 0
  for index in List.filled_by(each(0, 3), strip => strip * strip_size) + indexes.map(i => Int(i)) {
    if model[index] is not none { continue }
    directory.add(index)
    for other in 0..size {
      if other / strip_size != index / strip_size { continue }
      model[other] = count
      count += 1
    }
  }

  expect directory.count == count
  for index in 0..size { expect directory.find(index) == model[index] }
  stored = model[from..].find_where(at => at is not none) else size - from
  expect directory.next_stored(from, size) == from + stored

  var length = 1
  while from + length < size and model[from + length] == model[from].map(at => at + length) {
    length += 1
  }

  expect directory.stretch(from, size) == Stretch { start: model[from], count: length }
}

test "a band that's stored in order needs no memory for its directory" {
  var directory = Directory(size)
  for index in 0..size by strip_size { directory.add(index) }
  expect directory.byte_size() == 0
}
