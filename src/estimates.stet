// The most bytes that a call, or the shrinking of a table, is thought to need for a moment.
// memory.stet says whether there's room for that. The calls' numbers were measured, and
// test/large_calls.py checks them.
import ./boards { Boards, max_name_size }
import ./id_table { max_rows }
import ./methods { Command }
import ./state { EachCall, LargeTable, State }
import ./values { Cause, ClientId, Limit, Object, ObjectId }
import ./waits { Sought, Waits }

// A change needs room for so many copies of each row that it edits, however many times it does.
const copies_per_edit = 5

const bytes_per_child = 8      // An object's row has the id of each of its children.
const bytes_per_object = 1400  // to change or hold one, and write it as JSON, apart from its name
const bytes_per_entry = 300    // what an answer takes for each object of a list, even a boolean
const bytes_per_waiter = 600   // to end one wait and leave its arrival, apart from the name
const bytes_per_new_row = 500  // to copy a row into a table that's made again, apart from its name

// How many times its own size a name can take.
const name_copies_to_answer = 10  // in its row's copies and the answer, where JSON can double it
const name_copies_to_tell = 2     // in a wait, and in its arrival
const name_copies_to_shrink = 3   // in the old table, the list of its keys and the new table

// A call on one object needs little, unless it makes a list or ends waits.
pub fn to_perform(state: State, client: ClientId, command: Command) -> Int {
  if command is :list(parent) {
    return to_list(state.boards, parent) + to_hold(state, client, Limit.children.max)
  }

  to_tell(state.waits, brought_about_by(state.boards, command) else return 0)
}

pub fn to_perform_each(state: State, client: ClientId, call: EachCall) -> Int fails Cause {
  var bytes = to_hold(state, client, Limit.answer.max) + bytes_per_entry * call.objects.size
  var counts = Map<Object, Int>()
  for object in call.objects { counts.increment(object) }

  // However many objects share a parent or a name, that row is copied once, and those waits end
  // once.
  var parents = Set<ObjectId>(), awaited = Set<Sought>(), told = Set<ClientId>()
  for object, times in counts {
    command = call.command(object)
    bytes += for_entries(state.boards, command, times)
    if command is :move(_, column) { parents.add(column) }
    if command is :move(_, _) | :remove(_) | :parent(_)
        and state.boards.parent(object.id) is some(parent) {
      parents.add(parent)
    }

    if brought_about_by(state.boards, command) is some(sought)
        and state.waits.count(sought) > 0
        and awaited.add(sought) {
      bytes += to_tell(state.waits, sought)
      for waiter in state.waits.waiters(sought) { told.add(waiter.client) }
    }
  }

  for other in told { bytes += to_hold(state, other, awaited.size) }
  for parent in parents { bytes += to_edit(state.boards, parent) }
  bytes
}

pub fn to_shrink(state: State, large: LargeTable) -> Int {
  (rows, name_bytes) = match large {
    :waits => (state.waits.sought_count(), state.waits.sought_count() * max_name_size)
    :objects => (state.boards.size() + 1, state.boards.name_bytes())  // The root has a row too.
  }

  rows * bytes_per_new_row + name_copies_to_shrink * name_bytes
}

// This is for an object that's in the list so many times.
fn for_entries(boards: Boards, command: Command, times: Int) -> Int {
  match command {
    :list(parent) => to_list(boards, parent, times)
    :find(parent, _, name) | :wait(parent, _, name, _) =>
      to_edit(boards, boards.find(parent, name) else return 0, times)
    :parent(child) => times * for_object(boards.name(boards.parent(child) else return 0))
    :add(parent, _, name) => to_edit(boards, parent) + times * for_object(name)
    :rename(id, name) => to_edit(boards, id, times) + times * for_name(name)
    :move(id, _) | :remove(id) | :set_done(id, _) => to_edit(boards, id, times)
    :read_name(id) => times * for_name(boards.name(id))
    :read_done(_) => 0
  }
}

fn to_list(boards: Boards, parent: ObjectId, times: Int = 1) -> Int {
  boards.children(parent).sum(child => to_edit(boards, child, times))
}

// To change or hold an object, and have it in an answer so many times.
fn to_edit(boards: Boards, id: ObjectId, times: Int = 1) -> Int {
  (name, child_count) = boards.name_and_child_count(id)
  times * for_object(name) + copies_per_edit * bytes_per_child * child_count
}

fn for_object(name: Str) -> Int { bytes_per_object + for_name(name) }

fn for_name(name: Str) -> Int { name_copies_to_answer * name.size }

// To note that the client holds so many more objects. Each may be in another row of its table.
fn to_hold(state: State, client: ClientId, count: Size) -> Int {
  copies_per_edit * state.held_by(client).bytes() * min(count, max_rows) / max_rows
}

// To end all of the waits for an object.
fn to_tell(waits: Waits, sought: Sought) -> Int {
  waits.count(sought) * (bytes_per_waiter + name_copies_to_tell * sought.name.size)
}

// What the waits that this command would end are waiting for.
fn brought_about_by(boards: Boards, command: Command) -> Sought? {
  match command {
    :add(parent, _, name) => Sought { parent, name }
    :rename(id, name) => Sought { parent: try boards.parent(id), name }
    :move(card, column) if boards.board_of(column) is not none => Sought {
      parent: column,
      name: boards.name(card),
    }
    else => none
  }
}
