// The state that all connections share. A change runs on a draft, so if it fails or panics, the
// state stays as it was and the other connections carry on.
import shared_state { Queue, SharedState, Table, Tx, Visitor }
import tasks
import ./boards { Boards }
import ./methods { Command }
import ./values { Answer, CallId, Cause, ClientId, Kind, Named, ObjectId }
import ./waits { Sought, Waiter, Waits }

const arrival_added = tasks.Notify.new()

pub shared port Shared = SharedState<State>

// The object that a call was waiting for.
pub data Arrival { call: CallId, found: Named }

data Client { arrivals: Queue<Arrival> = Queue() }

pub type State {
  boards: Boards = Boards.new(),
  waits: Waits = Waits.new(),
  clients: Table<ClientId, Client> = Table(),
  last_client: Int = 0,
}

fn State.visit_tables(edit self, edit visitor: Visitor) {
  @boards.visit_tables(edit visitor)
  @waits.visit_tables(edit visitor)
  @clients.visit_with_rows(edit visitor, Client.visit_tables)
}

fn Client.visit_tables(edit self, edit visitor: Visitor) { @arrivals.visit(edit visitor) }

pub fn new() -> SharedState<State> { shared_state.new(State {}, State.visit_tables) }

pub fn State.join(edit self) -> ClientId {
  @last_client += 1
  client = ClientId(@last_client)
  @clients.put(client, Client {})
  client
}

pub fn State.leave(edit self, client: ClientId) {
  @waits.remove_client(client)
  @clients.remove(client)
}

// A call that's `waiting` ends with an Arrival, or with `stop_waiting`.
pub type Progress = done(Answer<Named>) | waiting(kind: Kind, timeout: Duration)

// A method that changes its target returns it, so that a chain can go on from there.
pub fn State.perform(edit self, edit tx: Tx, caller: Waiter, command: Command) -> Progress
    fails Cause {
  id = match command {
    :list(parent) => return :done(:list(@boards.children(parent).map(id => @boards.named(id))))
    :read_name(id) => return :done(:text(@boards.named(id).name))
    :read_done(id) => return :done(:flag(@boards.is_done(id)))
    :find(parent, kind, name) => @boards.find(parent, name) else fail :not_found(kind)
    :wait(parent, kind, name, timeout) => @boards.find(parent, name) else {
      @waits.add(caller, Sought { parent, name })
      return :waiting(kind, timeout)
    }
    :add(parent, kind, name) => {
      child = @boards.add(parent, kind, name)
      @announce(edit tx, child)
      child
    }
    :rename(id, name) => {
      @boards.rename(id, name)
      @announce(edit tx, id)
      id
    }
    :move(card, column) => {
      @boards.move(card, column)
      @announce(edit tx, card)
      card
    }
    :set_done(id, is_done) => {
      @boards.set_done(id, is_done)
      id
    }
  }

  :done(:object(@boards.named(id)))
}

// Ends the waits for an object that has a new name or a new place. That happens in the same change,
// so a waiter can't miss one that's there only for a moment.
fn State.announce(edit self, edit tx: Tx, id: ObjectId) {
  parent = @boards.parent(id) else return
  found = @boards.named(id)
  for waiter in @waits.take_waiters(Sought { parent, name: found.name }) {
    @clients.at_to_edit(waiter.client).arrivals.push_back(Arrival { call: waiter.call, found })
    tx.wake_all(arrival_signal(waiter.client))
  }
}

pub fn arrival_signal(client: ClientId) -> tasks.Notify { arrival_added.derive(Int(client)) }

pub fn State.has_arrival(self, client: ClientId) -> Bool {
  not @clients.at(client).arrivals.is_empty()
}

pub fn State.take_arrival(edit self, client: ClientId) -> Arrival? {
  @clients.at_to_edit(client).arrivals.pop_front()
}

pub fn State.stop_waiting(edit self, waiter: Waiter) { @waits.remove(waiter) }
