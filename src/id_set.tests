test "a set has what was added and hasn't been removed" (steps: List<(Bool, u8)>, stride: u8) {
  var ids = IdSet.new(), plain = Set<ObjectId>()
  for (is_added, number) in steps {
    id = ObjectId(Int(number) * stride)
    if is_added {
      ids.add(id)
      plain.add(id)
    } else {
      ids.remove(id)
      plain.swap_remove(id)
    }

    expect ids.first() == plain.keys().min() and ids.words.is_empty() == plain.is_empty()
    expect ids.bytes() <= 16 * plain.size
  }

  for number in 0..256 {
    id = ObjectId(number * stride)
    expect ids.has(id) == plain.has(id)
  }
}

test "two sets overlap exactly if they share an id" (ones: List<u8>, others: List<u8>, stride: u8) {
  var one = IdSet.new(), other = IdSet.new()
  for number in ones { one.add(ObjectId(Int(number) * (1 + Int(stride)))) }
  for number in others { other.add(ObjectId(Int(number) * (1 + Int(stride)))) }
  expect one.overlaps(other) == ones.any(number => others.has(number))
}
