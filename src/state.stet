// The state that all connections share. A change runs on a draft, so if it fails or panics, the
// state stays as it was and the other connections carry on.
import shared_state { KeyQueue, Queue, SharedState, Table, Tx, Visitor }
import tasks
import ./boards { Boards }
import ./methods { Command }
import ./values { Answer, CallId, Cause, ClientId, Kind, Named, ObjectId }
import ./waits { Sought, Waiter, Waits }

const arrival_added = tasks.Notify.new()
const garbage_added = tasks.Notify.new()

pub shared port Shared = SharedState<State>

// The object that a call was waiting for.
pub data Arrival { call: CallId, found: Named }

// `held` has every object that the connection can still name, by a handle or by a result.
data Client { arrivals: Queue<Arrival> = Queue(), held: KeyQueue<ObjectId> = KeyQueue() }

pub type State {
  boards: Boards = Boards.new(),
  waits: Waits = Waits.new(),
  clients: Table<ClientId, Client> = Table(),
  last_client: Int = 0,
}

fn State.visit_tables(edit self, edit visitor: Visitor) {
  @boards.visit_tables(edit visitor)
  @waits.visit_tables(edit visitor)
  @clients.visit_with_rows(edit visitor, Client.visit_tables)
}

fn Client.visit_tables(edit self, edit visitor: Visitor) {
  @arrivals.visit(edit visitor)
  @held.visit(edit visitor)
}

pub fn new() -> SharedState<State> { shared_state.new(State {}, State.visit_tables) }

pub fn State.join(edit self) -> ClientId {
  @last_client += 1
  client = ClientId(@last_client)
  @clients.put(client, Client {})
  client
}

// A cleanup may run twice, so this does nothing for a client that has left.
pub fn State.leave(edit self, edit tx: Tx, client: ClientId) {
  held = @clients.get(client)?.held.keys() else return
  for id in held { @boards.let_go(id) }
  @waits.remove_client(client)
  @clients.remove(client)
  if @boards.has_garbage() { tx.wake_all(garbage_added) }
}

// An object is held in the same change that finds it, so that nobody can free it in between.
fn State.hand_out(edit self, client: ClientId, id: ObjectId) -> Named {
  if not @clients.at(client).held.has(id) {
    @clients.at_to_edit(client).held.push_back(id)
    @boards.hold(id)
  }

  @boards.named(id)
}

// Call this with no arrival pending, since that may be for one of these objects.
pub fn State.let_go(edit self, edit tx: Tx, client: ClientId, ids: [ObjectId]) {
  require not @has_arrival(client)

  for id in ids {
    if not @clients.at(client).held.has(id) { panic("a client lets go of only what it holds") }
    @clients.at_to_edit(client).held.remove(id)
    @boards.let_go(id)
  }

  if @boards.has_garbage() { tx.wake_all(garbage_added) }
}

// Frees the objects that nobody can reach, until it's canceled.
pub fn keep_freeing_garbage() {
  while not tasks.is_canceled() and garbage_added.wait_until(forever, has_garbage) {
    free_garbage()
  }
}

pub fn free_garbage() {
  while has_garbage() and tasks.yield_now() {
    shared_state.change(Shared, (state, _) => state.boards.free_some_garbage())
  }
}

fn has_garbage() -> Bool {
  shared_state.read(Shared, state => state.boards.has_garbage())
}

pub fn State.object_count(self) -> Int { @boards.size() }

// A call that's `waiting` ends with an Arrival, or with `stop_waiting`.
pub type Progress = done(Answer<Named>) | waiting(kind: Kind, timeout: Duration)

// A method that changes its target returns it, so that a chain can go on from there.
pub fn State.perform(edit self, edit tx: Tx, caller: Waiter, command: Command) -> Progress
    fails Cause {
  id = match command {
    :list(parent) => {
      children = copy @boards.children(parent)
      return :done(:list(children.map(child => @hand_out(caller.client, child))))
    }
    :read_name(id) => return :done(:text(@boards.named(id).name))
    :read_done(id) => return :done(:flag(@boards.is_done(id)))
    :find(parent, kind, name) => @boards.find(parent, name) else fail :not_found(kind)
    :wait(parent, kind, name, timeout) => @boards.find(parent, name) else {
      @waits.add(caller, Sought { parent, name })
      return :waiting(kind, timeout)
    }
    :add(parent, kind, name) => {
      child = @boards.add(parent, kind, name)
      @announce(edit tx, child)
      child
    }
    :rename(id, name) => {
      @boards.rename(id, name)
      @announce(edit tx, id)
      id
    }
    :move(card, column) => {
      @boards.move(card, column)
      @announce(edit tx, card)
      card
    }
    :remove(id) => {
      @boards.detach(id)
      id
    }
    :set_done(id, is_done) => {
      @boards.set_done(id, is_done)
      id
    }
  }

  :done(:object(@hand_out(caller.client, id)))
}

// Ends the waits for an object that has a new name or a new place. That happens in the same change,
// so a waiter can't miss one that's there only for a moment.
fn State.announce(edit self, edit tx: Tx, id: ObjectId) {
  parent = @boards.parent(id) else return
  for waiter in @waits.take_waiters(Sought { parent, name: @boards.named(id).name }) {
    found = @hand_out(waiter.client, id)
    @clients.at_to_edit(waiter.client).arrivals.push_back(Arrival { call: waiter.call, found })
    tx.wake_all(arrival_signal(waiter.client))
  }
}

pub fn arrival_signal(client: ClientId) -> tasks.Notify { arrival_added.derive(Int(client)) }

pub fn State.has_arrival(self, client: ClientId) -> Bool {
  not @clients.at(client).arrivals.is_empty()
}

pub fn State.take_arrival(edit self, client: ClientId) -> Arrival {
  @clients.at_to_edit(client).arrivals.pop_front() else panic("the client has an arrival")
}

pub fn State.stop_waiting(edit self, waiter: Waiter) { @waits.remove(waiter) }
