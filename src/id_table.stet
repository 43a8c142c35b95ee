// A set of objects' ids in the shared state. A Table with a row for each would double at a single
// call, which may come when memory is short, and would keep its room until it was quite empty.
import shared_state { Table, Visitor }
import ./id_set { block_of, IdSet }
import ./values { ObjectId }

// A change copies each row that it edits, so a million ids are spread over this many.
pub const max_rows = 64

fn row_of(id: ObjectId) -> Int { block_of(id).floor_mod(max_rows) }

pub type IdTable {
  rows: Table<Int, IdSet> = Table(),
  size: Size = 0,
  counted: ProofOnly<SpecSet<ObjectId>> = proof_only(SpecSet()),
}
  // `size` is the number of ids in the rows.
  claim @size == @counted.size()
  claim every id: ObjectId { @counted.has(id) == @contains(id) }

pub spec fn IdTable.contains(self, id: ObjectId) -> Bool {
  @rows.get(row_of(id)) is some(ids) and ids.contains(id)
}

pub spec fn IdTable.row_count(self) -> Int { @rows.size() }

pub fn IdTable.new() -> IdTable {
  claim every id: ObjectId { not result.contains(id) }

  IdTable {}
}

// The shared state takes no more rows when memory is short, and this one will never need any.
pub fn IdTable.with_all_rows() -> IdTable {
  claim every id: ObjectId { not result.contains(id) }

  var ids = IdTable {}
  for row in 0..max_rows { ids.rows.put(row, IdSet.new()) }

  ids
}

pub fn IdTable.visit_tables(edit self, edit visitor: Visitor) {
  claim every id: ObjectId { @contains(id) == (old self).contains(id) }

  @rows.visit(edit visitor)
}

pub fn IdTable.has(self, id: ObjectId) -> Bool {
  claim result == @contains(id)

  @rows.get(row_of(id)) is some(ids) and ids.has(id)
}

pub fn IdTable.is_empty(self) -> Bool {
  claim every id: ObjectId { not (result and @contains(id)) }

  @size == 0
}

pub fn IdTable.any_one(self) -> ObjectId? {
  var found: ObjectId? = none
  _ = @rows.any((_, ids) => {
    found = ids.first()
    found is not none
  })

  found
}

pub fn IdTable.add(edit self, id: ObjectId) {
  proved require not @contains(id)
  claim every other: ObjectId {
    @contains(other) == (other == id or (old self).contains(other))
  }

  @rows.get_or_insert(row_of(id), IdSet.new()).add(id)
  @size += 1
  @counted = proof_only(@counted.with_key(id))
}

pub fn IdTable.remove(edit self, id: ObjectId) {
  claim (old self).contains(id) and @row_count() == (old self).row_count()
  claim every other: ObjectId {
    @contains(other) == (other != id and (old self).contains(other))
  }

  if not @has(id) { panic("only an id that's there is removed") }
  @rows.at_to_edit(row_of(id)).remove(id)
  @size -= 1
  @counted = proof_only(@counted.without(id))
}

pub fn IdTable.bytes(self) -> Int { @rows.keys().sum(row => @rows.at(row).bytes()) }
