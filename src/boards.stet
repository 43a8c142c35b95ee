// The objects that callers share. They form a tree below the root. One that's removed from the tree
// lives on, with all that's in it, for as long as some connection holds it.
import shared_state { Queue, Table, Visitor }
import ./values { Cause, Kind, Limit, Named, Object, ObjectId, root }

pub const max_name_size = 256
const rows_per_batch = 1000

pub type Name = Text where 1 <= it.size <= max_name_size and not has_control_character(it)

fn has_control_character(text: Str) -> Bool { text.bytes.any(byte => byte < ' ' or byte == 127) }

data Row {
  kind: Kind,
  name: Text,
  is_done: Bool = false,
  parent: ObjectId? = none,
  children: List<ObjectId> = [],  // Each edit copies this, which `Limit.children` keeps cheap.
  holders: Size = 0,
}

pub type Boards {
  rows: Table<ObjectId, Row> = Table(),
  garbage: Queue<ObjectId> = Queue(),  // objects that have no parent and no holder
  last_id: Int = 0,
}

pub fn Boards.new() -> Boards {
  var boards = Boards {}
  boards.rows.put(root.id, Row { kind: :root, name: "" })
  boards
}

pub fn Boards.visit_tables(edit self, edit visitor: Visitor) {
  @rows.visit(edit visitor)
  @garbage.visit(edit visitor)
}

// Counts the objects other than the root.
pub fn Boards.size(self) -> Int { @rows.size() - 1 }

pub fn Boards.named(self, id: ObjectId) -> Named {
  row = @rows.at(id)
  Named { object: Object { id, kind: row.kind }, name: row.name }
}

pub fn Boards.parent(self, id: ObjectId) -> ObjectId? { @rows.at(id).parent }

pub fn Boards.children(self, id: ObjectId) -> [ObjectId] { @rows.at(id).children }

pub fn Boards.is_done(self, id: ObjectId) -> Bool { @rows.at(id).is_done }

// Returns the first child that has this name.
pub fn Boards.find(self, parent: ObjectId, name: Str) -> ObjectId? {
  @rows.at(parent).children.first_where(child => @rows.at(child).name == name)
}

pub fn Boards.add(edit self, parent: ObjectId, kind: Kind, name: Name) -> ObjectId fails Cause {
  @check_name_is_free(parent, kind, name)
  @check_has_room(parent)
  if @size() >= Limit.objects.max { fail :over_limit(:objects) }
  @last_id += 1
  id = ObjectId(@last_id)
  @rows.put(id, Row { kind, name })
  @attach(id, parent)
  id
}

pub fn Boards.rename(edit self, id: ObjectId, name: Name) fails Cause {
  row = @rows.at(id)
  if row.name != name and row.parent is some(parent) { @check_name_is_free(parent, row.kind, name) }
  @rows.at_to_edit(id).name = name
}

pub fn Boards.set_done(edit self, id: ObjectId, is_done: Bool) {
  @rows.at_to_edit(id).is_done = is_done
}

// Puts the card last in the column, even if it's in that column already.
pub fn Boards.move(edit self, card: ObjectId, column: ObjectId) fails Cause {
  if @parent(card) != column { @check_has_room(column) }
  @detach(card)
  @attach(card, column)
}

// Boards and columns are told apart by their names, but two cards may well have the same one.
fn Boards.check_name_is_free(self, parent: ObjectId, kind: Kind, name: Str) fails Cause {
  if kind is :board | :column and @find(parent, name) is not none { fail :name_taken(kind) }
}

fn Boards.check_has_room(self, parent: ObjectId) fails Cause {
  if @children(parent).size >= Limit.children.max { fail :over_limit(:children) }
}

fn Boards.attach(edit self, id: ObjectId, parent: ObjectId) {
  @rows.at_to_edit(parent).children.push(id)
  @rows.at_to_edit(id).parent = parent
}

// Takes the object out of its parent, if it has one.
pub fn Boards.detach(edit self, id: ObjectId) {
  parent = @rows.at_to_edit(id).parent.take() else return
  @rows.at_to_edit(parent).children.retain(child => child != id)
}

pub fn Boards.hold(edit self, id: ObjectId) { @rows.at_to_edit(id).holders += 1 }

pub fn Boards.let_go(edit self, id: ObjectId) {
  @rows.at_to_edit(id).holders -= 1
  @discard_if_unreachable(id)
}

// No method leads from a child to its parent, so such an object can never be found again.
fn Boards.discard_if_unreachable(edit self, id: ObjectId) {
  row = @rows.at(id)
  if row.parent is none and row.holders == 0 { @garbage.push_back(id) }
}

pub fn Boards.has_garbage(self) -> Bool { not @garbage.is_empty() }

// Does a few milliseconds' work at most, where a whole board could take a second.
pub fn Boards.free_some_garbage(edit self) {
  var rows_changed = 0
  while rows_changed < rows_per_batch and @garbage.pop_front() is some(id) {
    children = copy @children(id)
    @rows.remove(id)
    for child in children {
      @rows.at_to_edit(child).parent = none
      @discard_if_unreachable(child)
    }

    rows_changed += 1 + children.size
  }
}
