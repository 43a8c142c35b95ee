// The terms in which the boards' claims are stated. None of this is built into the server.
part of boards

pub spec fn Boards.has(self, id: ObjectId) -> Bool { @rows.has(id) }

pub spec fn Boards.holders(self, id: ObjectId) -> Int { @rows.get(id)?.holders else 0 }

// Whether it's the root, is held, or is in something else. Such an object isn't garbage.
pub spec fn Boards.is_in_use(self, id: ObjectId) -> Bool {
  @rows.get(id) is some(row) and not is_unreachable(id, row)
}

spec fn is_unreachable(id: ObjectId, row: Row) -> Bool {
  id != root.id and row.parent is none and row.holders == 0
}

spec fn is_in(rows: Table<ObjectId, Row>, child: ObjectId, parent: ObjectId) -> Bool {
  rows.get(parent) is some(row) and row.children.has(child)
}

pub spec fn Boards.is_directly_in(self, child: ObjectId, parent: ObjectId) -> Bool {
  is_in(@rows, child, parent)
}

// Whether it's at most so many steps below the root, or below something that's held.
spec fn Boards.is_reachable(self, id: ObjectId, steps: Int) -> Bool {
  if id == root.id or @holders(id) > 0 { return true }
  steps > 0
    and @rows.get(id) is some(row)
    and row.parent is some(parent)
    and @is_reachable(parent, steps - 1)
}

// Whether anyone can get to it, by opening a board and listing its columns.
spec fn Boards.is_on_a_board(self, column: ObjectId) -> Bool {
  any board: ObjectId { is_in(@rows, board, root.id) and is_in(@rows, column, board) }
}

spec fn is_all_garbage(garbage: Garbage, rows: Table<ObjectId, Row>) -> Bool {
  every id: ObjectId {
    if garbage.has(id) { rows.get(id) is some(row) and is_unreachable(id, row) }
  }
}

// No object has been freed, or has gained or lost a holder.
pub spec fn Boards.keeps_all_of(self, before: Boards) -> Bool {
  every id: ObjectId {
    @holders(id) == before.holders(id) and (@has(id) or not before.has(id))
  }
}

// There are the same objects, and nothing about them has changed except who holds them.
pub spec fn Boards.looks_like(self, before: Boards) -> Bool {
  every id: ObjectId {
    if @rows.get(id) is some(row) {
      before.rows.get(id) is some(was) and Row { ..row, holders: was.holders } == was
    } else {
      not before.has(id)
    }
  }
}

// Every other object is where it was.
spec fn Boards.moves_only(self, moved: ObjectId, before: Boards) -> Bool {
  every id: ObjectId {
    if id != moved and before.rows.get(id) is some(was) {
      @rows.get(id) is some(row) and row.parent == was.parent
    }
  }
}
