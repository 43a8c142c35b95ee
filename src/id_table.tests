fn IdTable.has_only_empty_rows(self) -> Bool { not @rows.any((_, ids) => ids.bytes() > 0) }

test "a table gives back each id once, and takes a few rows however many there are" (
  numbers: List<u32>,
) {
  var ids = each(IdTable.new(), IdTable.with_all_rows()), plain = Set<ObjectId>()
  for number in numbers {
    for step in [0, 1, 64 * max_rows] {
      id = ObjectId(Int(number) + step)
      if plain.add(id) { ids.add(id) }
    }
  }

  expect ids.rows.size() <= max_rows and plain.all(id => ids.has(id))
  while ids.any_one() is some(id) {
    expect not ids.is_empty() and not ids.has_only_empty_rows()
    ids.remove(id)
    expect plain.swap_remove(id) and not ids.has(id)
  }

  expect plain.is_empty() and ids.is_empty() and ids.has_only_empty_rows()
}
