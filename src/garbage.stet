// The objects that are waiting to be freed.
import shared_state { Queue, Visitor }
import ./values { ObjectId }

pub type Garbage {
  // What's being taken apart, innermost last. That's at most one object of each kind, so it needs
  // no rows of the shared state.
  begun: List<ObjectId> = [],
  queue: Queue<ObjectId> = Queue(),
}
  // Nothing is freed twice.
  claim every i in 0..@queue.size() {
    every j in 0..i {
      item_at(@queue, i) is none or item_at(@queue, j) != item_at(@queue, i)
    }
  }
  claim every i in 0..@begun.size {
    not is_queued(@queue, @begun[i]) and every j in 0..i { @begun[j] != @begun[i] }
  }

// The prover matches on this name, where it loses track of an inlined `get`.
spec fn item_at(queue: Queue<ObjectId>, at: Int) -> ObjectId? {
  opaque
  queue.get(at)
}

spec fn is_queued(queue: Queue<ObjectId>, id: ObjectId) -> Bool {
  any at in 0..queue.size() { item_at(queue, at) == id }
}

pub spec fn Garbage.has(self, id: ObjectId) -> Bool { @begun.has(id) or is_queued(@queue, id) }

// How many rows of the shared state this takes up.
pub spec fn Garbage.rows(self) -> Int { @queue.size() }

pub fn Garbage.new() -> Garbage {
  claim every id: ObjectId { not result.has(id) }

  Garbage {}
}

pub fn Garbage.visit_tables(edit self, edit visitor: Visitor) {
  claim every id: ObjectId {
    if @has(id) { (old self).has(id) }
  }

  @queue.visit(edit visitor)
}

pub fn Garbage.is_empty(self) -> Bool { @begun.is_empty() and @queue.is_empty() }

pub fn Garbage.add(edit self, id: ObjectId) {
  proved require not @has(id)
  claim every other: ObjectId {
    if @has(other) { other == id or (old self).has(other) }
  }

  @queue.push_back(id)
}

pub fn Garbage.put_first(edit self, id: ObjectId) {
  proved require not @has(id)
  claim every other: ObjectId { @has(other) == (other == id or (old self).has(other)) }
  claim @rows() == old @rows()

  @begun.push(id)
}

pub fn Garbage.take_first(edit self) -> ObjectId {
  require not @is_empty()
  claim (old self).has(result) and not @has(result)
  claim every id: ObjectId {
    if @has(id) { (old self).has(id) }
  }

  claim @rows() <= old @rows()

  @begun.pop() else pop(edit @queue)
}

fn pop(edit queue: Queue<ObjectId>) -> ObjectId {
  proved require not queue.is_empty()
  claim item_at(old queue, 0) == result and queue.size() == old queue.size() - 1
  claim every at in 0..queue.size() { item_at(queue, at) == item_at(old queue, at + 1) }

  queue.pop_front() else panic("the queue isn't empty")
}
