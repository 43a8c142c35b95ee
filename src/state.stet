// The state that all connections share. A change runs on a draft, so if it fails or panics, the
// state stays as it was and the other connections carry on.
part state_terms

import shared_state { Queue, SharedState, Table, Tx, Visitor }
import tasks
import ./boards { Boards }
import ./id_table { IdTable }
import ./methods { Command, Method }
import ./values {
  Answer, CallId, Cause, ClientId, Kind, Named, Object, ObjectId, objects_in, root, Value,
}
import ./waits { Sought, Waiter, Waits }

const arrival_added = tasks.Notify.new()
pub const garbage_added = tasks.Notify.new()

pub shared port Shared = SharedState<State>

// The object that a call was waiting for.
pub data Arrival { call: CallId, found: Named }

// `held` has every object that the connection can still name, by a handle or by a result.
data Client { arrivals: Queue<Arrival> = Queue(), held: IdTable = IdTable.new() }

pub type State {
  pub readonly boards: Boards = Boards.new(),
  pub readonly waits: Waits = Waits.new(),
  clients: Table<ClientId, Client> = Table(),
  last_client: Int = 0,
  holders: ProofOnly<Holders> = proof_only(SpecMap()),
}
  claim every client: ClientId {
    if @clients.has(client) { Int(client) <= @last_client }
  }

  // An object's count of holders is the number of clients that hold it.
  claim is_counted(@boards, @holders)
  claim every id: ObjectId {
    every client: ClientId {
      holders_of(@holders, id).has(client) == holds(@clients, client, id)
    }
  }

  // Nothing is freed while a client holds it.
  claim every id: ObjectId {
    every client: ClientId {
      if holds(@clients, client, id) { @boards.has(id) }
    }
  }

  // Nobody loses a hold, except by letting go.
  claim every method except [let_go] { keeps_holds(old @clients, @clients) }

fn State.visit_tables(edit self, edit visitor: Visitor) {
  @boards.visit_tables(edit visitor)
  @waits.visit_tables(edit visitor)
  @clients.visit_with_rows(edit visitor, Client.visit_tables)
}

fn Client.visit_tables(edit self, edit visitor: Visitor) {
  claim every id: ObjectId { @held.contains(id) == (old @held).contains(id) }

  @arrivals.visit(edit visitor)
  @held.visit_tables(edit visitor)
}

pub fn new() -> SharedState<State> { shared_state.new(State {}, State.visit_tables) }

pub fn State.join(edit self) -> ClientId {
  @last_client += 1
  client = ClientId(@last_client)
  @clients.put(client, Client {})
  client
}

// Lets go of all that the client has. This has to work when memory is short, so each change is a
// small one. A cleanup may run twice, and then it carries on from where it was stopped.
pub fn leave(client: ClientId) {
  // Nobody else loses anything.
  claim before State.let_go(_, _, whose, _) { whose == client }

  if not shared_state.read(Shared, state => state.clients.has(client)) { return }
  for call in shared_state.read(Shared, state => state.waits.calls_of(client)) {
    shared_state.change(Shared, (state, _) => state.stop_waiting(Waiter { client, call }))
  }

  while shared_state.read(Shared, state => state.has_arrival(client)) {
    _ = shared_state.change(Shared, (state, _) => state.take_arrival(client))
  }

  while shared_state.read(Shared, state => state.clients.at(client).held.any_one()) is some(id) {
    shared_state.change(Shared, (state, tx) => state.let_go(edit tx, client, id))
    _ = tasks.yield_now()  // The client has no waits left, so nothing can be handed to it.
  }

  shared_state.change(Shared, (state, _) => state.remove_client(client))
}

fn State.remove_client(edit self, client: ClientId) {
  if not @clients.at(client).held.is_empty() { panic("a client lets go of everything first") }

  @clients.remove(client)
}

// An object is held in the same change that finds it, so that nobody can free it in between.
fn State.hand_out(edit self, client: ClientId, id: ObjectId) -> Named {
  proved require @boards.is_in_use(id) and id != root.id
  claim result.object.id == id and holds(@clients, client, id)
  claim every other: ObjectId { @boards.is_in_use(other) == (old @boards).is_in_use(other) }
  claim @boards.looks_like(old @boards)

  if not @clients.at(client).held.has(id) {
    @clients.at_to_edit(client).held.add(id)
    @holders = proof_only(with_holder(@holders, id, client))
    @boards.hold(id)
  }

  @boards.named(id)
}

// Call this with no arrival pending, since that may be for this object. It takes just one, because
// a change copies each row that it edits, and there may be no room for many.
pub fn State.let_go(edit self, edit tx: Tx, client: ClientId, id: ObjectId) {
  require not @has_arrival(client)
  claim every other: ClientId {
    every each: ObjectId {
      holds(@clients, other, each)
        == (holds(old @clients, other, each) and not (other == client and each == id))
    }
  }

  if not @clients.at(client).held.has(id) { panic("a client lets go of only what it holds") }
  prove holds(@clients, client, id) and holders_of(@holders, id).has(client)
  @clients.at_to_edit(client).held.remove(id)
  @holders = proof_only(without_holder(@holders, id, client))
  @boards.let_go(id)
  if @boards.has_garbage() { tx.wake_all(garbage_added) }
}

// The tables that everyone adds to.
pub type LargeTable = waits | objects

pub fn State.is_sparse(self, large: LargeTable) -> Bool {
  match large {
    :waits => @waits.is_sparse()
    :objects => @boards.is_sparse()
  }
}

pub fn State.shrink(edit self, large: LargeTable) {
  match large {
    :waits => @waits.shrink()
    :objects => @boards.shrink()
  }
}

pub fn State.free_some_garbage(edit self) { @boards.free_some_garbage() }

pub fn State.held_by(self, client: ClientId) -> read IdTable { @clients.at(client).held }

pub fn State.object_count(self) -> Int { @boards.size() }

// A call that's `waiting` ends with an Arrival, or with `stop_waiting`.
pub type Progress = done(Answer<Named>) | waiting(kind: Kind, deadline: MonotonicTime)

// A method that changes its target returns it, so that a chain can go on from there.
pub fn State.perform(
  edit self,
  edit tx: Tx,
  client: ClientId,
  call: CallId,
  command: Command,
) -> Progress fails Cause {
  require @may_use(client, command)

  // A call that fails changes nothing.
  claim if fails { identical(self, old self) }

  // The caller holds each object that it's told of.
  claim if succeeds and result is :done(answer) {
    every named in objects_in(answer) { holds(@clients, client, named.object.id) }
  }

  // A parent has the target in it, and asking for one changes nothing on any board.
  claim if command is :parent(child) {
    @boards.looks_like(old @boards)
      and (fails or (result is :done(answer) and gives_parent(answer, child, @boards)))
  }

  prove every id: ObjectId {
    if holds(@clients, client, id) { @boards.holders(id) > 0 and id != root.id }
  }

  id = match command {
    :list(parent) => return :done(:list(@hand_out_children(client, parent)))
    :read_name(id) => return :done(:text(@boards.named(id).name))
    :read_done(id) => return :done(:flag(@boards.is_done(id)))
    :find(parent, kind, name) => @boards.find(parent, name) else fail :not_found(kind)
    :parent(child) => @boards.living_parent(child) else fail :no_parent
    :wait(parent, kind, name, timeout) => @boards.find(parent, name) else {
      deadline = Clock.monotonic() + timeout
      @waits.add(Waiter { client, call }, Sought { parent, name }, deadline)
      return :waiting(kind, deadline)
    }
    :add(parent, kind, name) => {
      child = @boards.add(parent, kind, name)
      @announce(edit tx, child)
      child
    }
    :rename(id, name) => {
      @boards.rename(id, name)
      @announce(edit tx, id)
      id
    }
    :move(card, column) => {
      @boards.move(card, column)
      @announce(edit tx, card)
      card
    }
    :remove(id) => {
      @boards.detach(id)
      id
    }
    :set_done(id, is_done) => {
      @boards.set_done(id, is_done)
      id
    }
  }

  :done(:object(@hand_out(client, id)))
}

// One call of a method on each of these objects, which may repeat.
pub data EachCall { method: Method?, objects: [Object], args: [Value] }

// There may be no room to keep the commands for all of the objects at once.
pub fn EachCall.command(self, object: Object) -> Command fails Cause {
  methods.check_one_of_each(@method, object, @args)
}

// How many objects there are in the answer, if the call succeeds.
pub fn State.answer_size(self, call: EachCall) -> Int fails Cause {
  var size = 0
  for object in call.objects {
    size += match call.command(object) {
      :list(parent) => @boards.children(parent).size
      :read_name(_) | :read_done(_) => 0
      else => 1
    }
  }

  size
}

// If this fails partway, it's the dropping of the change's draft that undoes the earlier objects.
pub fn State.perform_each(
  edit self,
  edit tx: Tx,
  client: ClientId,
  id: CallId,
  call: EachCall,
) -> List<Answer<Named>> fails Cause {
  // It succeeds only if it has been through every object, and none of them has failed.
  claim if succeeds {
    result.size == call.objects.size and State.perform never failed
  }

  // The caller holds each object that it's told of.
  claim if succeeds {
    every entry in result {
      every named in objects_in(entry) { holds(@clients, client, named.object.id) }
    }
  }

  // Each object's entry is its own parent, and asking for those changes nothing on any board.
  claim if succeeds and call.method == :get_parent {
    @boards.looks_like(old @boards)
      and every at, object in call.objects { gives_parent(result[at], object.id, @boards) }
  }

  var entries = List<Answer<Named>>()
  entries.reserve(call.objects.size)

  // Where each search's entry is. Searching a full column 10,000 times would take seconds.
  var searched = Map<Object, Int>()
  for at, object in call.objects {
    invariant entries.size == at
    invariant if call.method == :get_parent {
      searched.is_empty() and @boards.looks_like(old @boards) and every done in 0..at {
        gives_parent(entries[done], call.objects[done].id, old @boards)
      }
    }

    if searched.get(object) is some(first) {
      entries.push(entries[first])
      continue
    }

    command = call.command(object)

    // allow(slow-guard): it's a binary search or two.
    :done(entry) = @perform(edit tx, client, id, command) else panic("no call with each waits")
    if command is :find(_, _, _) { searched[object] = at }
    entries.push(entry)
  }

  entries
}

// Whether the client holds each object in the command. Anyone may look in the root, or add to it.
fn State.may_use(self, client: ClientId, command: Command) -> Bool {
  held = @clients.at(client).held
  match command {
    :add(id, _, _) | :find(id, _, _) | :wait(id, _, _, _) | :list(id) =>
      id == root.id or held.has(id)
    :parent(id)
      | :read_name(id)
      | :rename(id, _)
      | :remove(id)
      | :read_done(id)
      | :set_done(id, _) => held.has(id)
    :move(card, column) => held.has(card) and held.has(column)
  }
}

fn State.hand_out_children(edit self, client: ClientId, parent: ObjectId) -> List<Named> {
  claim every named in result { holds(@clients, client, named.object.id) }

  children = copy @boards.children(parent)
  var found = List<Named>()
  found.reserve(children.size)
  for child in children {
    invariant every each in children { @boards.is_in_use(each) }

    found.push(@hand_out(client, child))
  }

  found
}

// Ends the waits for an object that has a new name or a new place. That happens in the same change,
// so a waiter can't miss one that's there only for a moment.
fn State.announce(edit self, edit tx: Tx, id: ObjectId) {
  proved require @boards.is_in_use(id) and id != root.id
  claim @boards.is_in_use(id)

  parent = @boards.parent(id) else return
  for waiter in @waits.take_waiters(Sought { parent, name: @boards.named(id).name }) {
    invariant @boards.is_in_use(id) and keeps_holds(old @clients, @clients)

    found = @hand_out(waiter.client, id)
    @clients.at_to_edit(waiter.client).arrivals.push_back(Arrival { call: waiter.call, found })
    tx.wake_all(arrival_signal(waiter.client))
  }
}

pub fn arrival_signal(client: ClientId) -> tasks.Notify { arrival_added.derive(Int(client)) }

pub fn State.has_arrival(self, client: ClientId) -> Bool {
  not @clients.at(client).arrivals.is_empty()
}

pub fn State.take_arrival(edit self, client: ClientId) -> Arrival {
  @clients.at_to_edit(client).arrivals.pop_front() else panic("the client has an arrival")
}

pub fn State.stop_waiting(edit self, waiter: Waiter) { @waits.remove(waiter) }
