// The objects that are waiting to be freed.
import shared_state { Visitor }
import ./id_table { IdTable }
import ./values { ObjectId }

// Adding to this takes no more rows of the shared state, so a client can let go when memory is
// short.
pub type Garbage {
  // What's being taken apart, innermost last. That's at most one object of each kind.
  begun: List<ObjectId> = [],
  rest: IdTable,
}
  // Nothing is freed twice.
  claim every i in 0..@begun.size {
    not @rest.contains(@begun[i]) and every j in 0..i { @begun[j] != @begun[i] }
  }

pub spec fn Garbage.has(self, id: ObjectId) -> Bool { @begun.has(id) or @rest.contains(id) }

// How many rows of the shared state this takes up.
pub spec fn Garbage.rows(self) -> Int { @rest.row_count() }

pub fn Garbage.new() -> Garbage {
  claim every id: ObjectId { not result.has(id) }

  Garbage { rest: IdTable.with_all_rows() }
}

pub fn Garbage.visit_tables(edit self, edit visitor: Visitor) {
  claim every id: ObjectId {
    if @has(id) { (old self).has(id) }
  }

  @rest.visit_tables(edit visitor)
}

pub fn Garbage.is_empty(self) -> Bool { @begun.is_empty() and @rest.is_empty() }

pub fn Garbage.add(edit self, id: ObjectId) {
  proved require not @has(id)
  claim every other: ObjectId {
    if @has(other) { other == id or (old self).has(other) }
  }

  @rest.add(id)
}

pub fn Garbage.put_first(edit self, id: ObjectId) {
  proved require not @has(id)
  claim every other: ObjectId { @has(other) == (other == id or (old self).has(other)) }
  claim @rows() == old @rows()

  @begun.push(id)
}

pub fn Garbage.take_first(edit self) -> ObjectId {
  require not @is_empty()
  claim (old self).has(result) and not @has(result)
  claim every id: ObjectId {
    if @has(id) { (old self).has(id) }
  }

  claim @rows() <= old @rows()

  if @begun.pop() is some(id) { return id }
  id = @rest.any_one() else panic("there's some garbage")
  @rest.remove(id)
  id
}
