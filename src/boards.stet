// The objects that callers share. They form a tree below the root. One that's removed from the tree
// lives on, with all that's in it, for as long as some connection holds it.
part boards_terms

import shared_state { Table, Visitor }
import ./garbage { Garbage }
import ./shrinking { Peak }
import ./values { Cause, Kind, Limit, Named, Object, ObjectId, root }

pub const max_name_size = 256
const steps_per_batch = 1000

pub type Name = Text where 1 <= it.size <= max_name_size and not it.has_controls()

data Row {
  kind: Kind,
  name: Text,
  is_done: Bool = false,
  parent: ObjectId? = none,
  children: List<ObjectId> = [],  // Each edit copies this, which `Limit.children` keeps cheap.
  holders: Size = 0,
}

pub type Boards {
  rows: Table<ObjectId, Row>,
  garbage: Garbage = Garbage.new(),  // objects that have no parent and no holder
  last_id: Size = 0,
  peak: Peak = Peak.new(),
}
  claim @rows.get(root.id) is some(row) and row.parent is none
  claim every id: ObjectId {
    if @rows.has(id) { Int(id) <= @last_id }
  }

  // Each child exists, and is in just one place.
  claim every id: ObjectId {
    if @rows.get(id) is some(row) {
      (every child in row.children { @rows.get(child)?.parent == id })
        and every i in 0..row.children.size {
          every j in 0..i { row.children[j] != row.children[i] }
        }
    }
  }

  // An object's parent lists it, and just the boards are in the root.
  claim every id: ObjectId {
    if @rows.get(id) is some(row) and row.parent is some(parent) {
      is_in(@rows, id, parent) and (parent == root.id) == (row.kind is :board)
    }
  }

  claim is_all_garbage(@garbage, @rows)

pub fn Boards.new() -> Boards {
  claim every id: ObjectId { result.holders(id) == 0 }

  var rows = Table<ObjectId, Row>()
  rows.put(root.id, Row { kind: :root, name: "" })
  Boards { rows }
}

pub fn Boards.visit_tables(edit self, edit visitor: Visitor) {
  claim @keeps_all_of(old self)

  @rows.visit(edit visitor)
  @garbage.visit_tables(edit visitor)
}

// Counts the objects other than the root.
pub fn Boards.size(self) -> Int { @rows.size() - 1 }

pub fn Boards.named(self, id: ObjectId) -> Named {
  row = @rows.at(id)
  Named { object: Object { id, kind: row.kind }, name: row.name }
}

pub fn Boards.name(self, id: ObjectId) -> Str { @rows.at(id).name }

fn Boards.kind(self, id: ObjectId) -> Kind { @rows.at(id).kind }

pub fn Boards.parent(self, id: ObjectId) -> ObjectId? { @rows.at(id).parent }

// Returns none if the object is in nothing, or in something that's only waiting to be freed, which
// may have lost some of its children already.
pub fn Boards.living_parent(self, id: ObjectId) -> ObjectId? {
  require @kind(id) is not :board
  claim if result is some(parent) {
    @is_directly_in(id, parent) and @is_in_use(parent) and parent != root.id
  }

  // Any parent that a caller could get to from above is given. A checklist is four steps down.
  claim every parent: ObjectId {
    if @is_directly_in(id, parent) and @is_reachable(parent, 4) { result == parent }
  }

  parent = try @parent(id)
  var above = parent
  spec var steps = 4
  while above != root.id and @rows.at(above).holders == 0 {
    invariant if @is_reachable(parent, 4) { @is_reachable(above, steps) }

    above = try @parent(above)
    spec steps -= 1
  }

  parent
}

// Returns none if the column has been removed, or its board has.
pub fn Boards.board_of(self, column: ObjectId) -> ObjectId? {
  board = try @parent(column)
  if @parent(board) == root.id { board } else { none }
}

pub fn Boards.children(self, id: ObjectId) -> [ObjectId] {
  claim every child in result { @is_in_use(child) and child != root.id }

  @rows.at(id).children
}

// This looks the object up once, since it's asked of every object in a list.
pub fn Boards.name_and_child_count(self, id: ObjectId) -> (Str, Size) {
  row = @rows.at(id)
  (row.name, row.children.size)
}

pub fn Boards.is_done(self, id: ObjectId) -> Bool { @rows.at(id).is_done }

// Returns the first child that has this name.
pub fn Boards.find(self, parent: ObjectId, name: Str) -> ObjectId? {
  claim if result is some(child) { @is_in_use(child) and child != root.id }

  @rows.at(parent).children.first_where(child => @rows.at(child).name == name)
}

pub fn Boards.add(edit self, parent: ObjectId, kind: Kind, name: Name) -> ObjectId fails Cause {
  require (parent == root.id) == (kind is :board)
  claim @keeps_all_of(old self)
  claim if fails { identical(self, old self) }
  claim if succeeds { @size() <= 1_000_000 }
  claim if succeeds {
    @is_in_use(result) and not (old self).has(result) and result != root.id
  }

  @check_name_is_free(parent, kind, name)
  @check_child_quota(parent)
  if @size() >= Limit.objects.max { fail :over_limit(:objects) }
  @last_id += 1
  id = ObjectId(@last_id)
  @rows.at_to_edit(parent).children.push(id)
  @rows.put(id, Row { kind, name, parent })
  @peak.note(@rows.size())
  id
}

pub fn Boards.rename(edit self, id: ObjectId, name: Name) fails Cause {
  claim @keeps_all_of(old self)
  claim if fails { identical(self, old self) }

  row = @rows.at(id)
  if row.name != name and row.parent is some(parent) { @check_name_is_free(parent, row.kind, name) }
  @rows.at_to_edit(id).name = name
}

pub fn Boards.set_done(edit self, id: ObjectId, is_done: Bool) {
  claim @keeps_all_of(old self)

  @rows.at_to_edit(id).is_done = is_done
}

// Puts the card last in the column, even if it's in that column already.
pub fn Boards.move(edit self, card: ObjectId, column: ObjectId) fails Cause {
  proved require @holders(card) > 0 and card != root.id and column != root.id
  require @kind(card) is :card and @kind(column) is :column
  claim @keeps_all_of(old self)
  claim if fails { identical(self, old self) }

  // A card that has moved is where anyone can find it.
  claim if succeeds { is_in(@rows, card, column) and @is_on_a_board(column) }
  claim (fails :removed) == not (old self).is_on_a_board(column)

  board = @board_of(column) else fail :removed
  if @parent(card) != column { @check_child_quota(column) }
  @detach(card)
  @attach(card, column)
  prove is_in(@rows, board, root.id) and is_in(@rows, column, board)
}

fn Boards.attach(edit self, card: ObjectId, column: ObjectId) {
  proved require @holders(card) > 0 and card != root.id and @rows.at(card).parent is none
  proved require @kind(card) is :card and column != root.id
  claim @keeps_all_of(old self) and @moves_only(card, old self) and @parent(card) == column

  @rows.at_to_edit(column).children.push(card)
  @rows.at_to_edit(card).parent = column
}

// Boards and columns are told apart by their names, but two cards may well have the same one.
fn Boards.check_name_is_free(self, parent: ObjectId, kind: Kind, name: Str) fails Cause {
  if kind is :board | :column and @find(parent, name) is not none { fail :name_taken(kind) }
}

fn Boards.check_child_quota(self, parent: ObjectId) fails Cause {
  if @children(parent).size >= Limit.children.max { fail :over_limit(:children) }
}

// Takes the object out of its parent, if it has one.
pub fn Boards.detach(edit self, id: ObjectId) {
  claim @keeps_all_of(old self) and @rows.get(id) is some(row) and row.parent is none
  claim @moves_only(id, old self)

  parent = @rows.at_to_edit(id).parent.take() else return
  @rows.at_to_edit(parent).children.retain(child => child != id)
}

pub fn Boards.hold(edit self, id: ObjectId) {
  proved require @is_in_use(id)
  claim every other: ObjectId {
    @holders(other) == (old self).holders(other) + Int(other == id)
  }

  claim every other: ObjectId { @is_in_use(other) == (old self).is_in_use(other) }
  claim @looks_like(old self)

  @rows.at_to_edit(id).holders += 1
}

pub fn Boards.let_go(edit self, id: ObjectId) {
  proved require @holders(id) > 0 and id != root.id
  claim every other: ObjectId {
    @holders(other) == (old self).holders(other) - Int(other == id)
  }

  claim every other: ObjectId { @has(other) == (old self).has(other) }

  edit row = @rows.at_to_edit(id)
  row.holders -= 1
  if row.is_garbage() { @garbage.add(id) }
}

// Such an object can never be found again, since `living_parent` leaves it out.
fn Row.is_garbage(self) -> Bool { @parent is none and @holders == 0 }

pub fn Boards.has_garbage(self) -> Bool { not @garbage.is_empty() }

// Does a few milliseconds' work at most, where a whole board could take a second.
pub fn Boards.free_some_garbage(edit self) {
  claim every id: ObjectId { @holders(id) == (old self).holders(id) }

  // Freeing is how room is made, and the shared state takes no more rows when memory is short.
  claim @rows.size() <= old @rows.size() and @garbage.rows() <= old @garbage.rows()

  for _ in 0..steps_per_batch {
    if @has_garbage() { @free_a_step() }
  }
}

// Takes one child out of the first garbage object, or frees that object if it's empty.
fn Boards.free_a_step(edit self) {
  // What's in use isn't freed, and loses none of its children.
  claim every id: ObjectId {
    if (old self).is_in_use(id) { @rows.get(id)?.children == (old @rows).get(id)?.children }
  }

  claim every id: ObjectId { @holders(id) == (old self).holders(id) }
  claim @rows.size() <= old @rows.size() and @garbage.rows() <= old @garbage.rows()

  id = @garbage.take_first()
  child = @rows.at_to_edit(id).children.pop() else return @rows.remove(id)
  @garbage.put_first(id)
  edit row = @rows.at_to_edit(child)
  row.parent = none
  if row.is_garbage() { @garbage.put_first(child) }
}

pub fn Boards.name_bytes(self) -> Int { @rows.keys().sum(id => @name(id).size) }

pub fn Boards.is_sparse(self) -> Bool { @peak.is_far_above(@rows.size()) }

pub fn Boards.shrink(edit self) {
  claim @keeps_all_of(old self) and @looks_like(old self)

  shrinking.shrink(edit @rows, edit @peak)
}
