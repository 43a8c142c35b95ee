// The objects that callers share. They form a tree below the root.
import shared_state { Table, Visitor }
import ./values { Cause, Kind, Named, Object, ObjectId, root }

pub const max_name_size = 256

pub type Name = Text where 1 <= it.size <= max_name_size and not has_control_character(it)

fn has_control_character(text: Str) -> Bool { text.bytes.any(byte => byte < ' ' or byte == 127) }

data Row { kind: Kind, name: Text, children: List<ObjectId> = [] }

pub type Boards { rows: Table<ObjectId, Row> = Table(), last_id: Int = 0 }

pub fn Boards.new() -> Boards {
  var boards = Boards {}
  boards.rows.put(root.id, Row { kind: :root, name: "" })
  boards
}

pub fn Boards.visit_tables(edit self, edit visitor: Visitor) { @rows.visit(edit visitor) }

pub fn Boards.named(self, id: ObjectId) -> Named {
  row = @rows.at(id)
  Named { object: Object { id, kind: row.kind }, name: row.name }
}

// Returns the first child that has this name.
pub fn Boards.find(self, parent: ObjectId, name: Str) -> ObjectId? {
  @rows.at(parent).children.first_where(child => @rows.at(child).name == name)
}

pub fn Boards.add(edit self, parent: ObjectId, kind: Kind, name: Name) -> ObjectId fails Cause {
  if @find(parent, name) is not none { fail :name_taken(kind) }
  @last_id += 1
  id = ObjectId(@last_id)
  @rows.put(id, Row { kind, name })
  @rows.at_to_edit(parent).children.push(id)
  id
}
