// The calls, of all clients, that are waiting for an object to appear.
import shared_state { KeyQueue, Table, Visitor }
import ./shrinking { Peak, should_rebuild_clients_waits }
import ./values { CallId, ClientId, ObjectId }

// A child of `parent` that has this name.
pub data Sought { parent: ObjectId, name: Text }

// A call that has begun to wait.
pub data Waiter { client: ClientId, call: CallId }

data Wanted { sought: Sought, deadline: MonotonicTime }

pub type Waits {
  by_sought: Table<Sought, KeyQueue<Waiter>> = Table(),
  by_client: Table<ClientId, Table<CallId, Wanted>> = Table(),
  peak: Peak = Peak.new(),  // of `by_sought`
}

pub fn Waits.new() -> Waits { Waits {} }

pub fn Waits.visit_tables(edit self, edit visitor: Visitor) {
  @by_sought.visit_with_rows(edit visitor, (waiters, inner) => waiters.visit(edit inner))
  @by_client.visit_with_rows(edit visitor, (calls, inner) => calls.visit(edit inner))
}

pub fn Waits.add(edit self, waiter: Waiter, sought: Sought, deadline: MonotonicTime) {
  @by_sought.get_or_insert(sought, KeyQueue()).push_back(waiter)
  @by_client.get_or_insert(waiter.client, Table()).put(waiter.call, Wanted { sought, deadline })
  @peak.note(@by_sought.size())
}

fn Waits.wanted_by(self, waiter: Waiter) -> read Wanted {
  @by_client.at(waiter.client).at(waiter.call)
}

pub fn Waits.remove(edit self, waiter: Waiter) {
  sought = @wanted_by(waiter).sought
  if edit @by_sought.get_to_edit(sought) is some(waiters) {
    waiters.remove(waiter)
    if waiters.is_empty() { @by_sought.remove(sought) }
  }

  @remove_call(waiter)
}

fn Waits.remove_call(edit self, waiter: Waiter) {
  edit calls = @by_client.at_to_edit(waiter.client)
  calls.remove(waiter.call)
  if should_rebuild_clients_waits(calls.size()) { calls = shrinking.rebuilt(calls) }
  if calls.is_empty() { @by_client.remove(waiter.client) }
}

// Removes and returns the calls that are waiting for this. One that's out of time is no longer
// looked for, but it's left to its connection to end, which may be much later if that's writing.
pub fn Waits.take_waiters(edit self, sought: Sought) -> List<Waiter> {
  all = @by_sought.get(sought)?.keys() else return []
  @by_sought.remove(sought)
  now = Clock.monotonic()
  waiters = all.filter(waiter => now < @wanted_by(waiter).deadline)
  for waiter in waiters { @remove_call(waiter) }
  waiters
}

pub fn Waits.count(self, sought: Sought) -> Int { @by_sought.get(sought)?.size() else 0 }

pub fn Waits.waiters(self, sought: Sought) -> List<Waiter> {
  @by_sought.get(sought)?.keys() else []
}

pub fn Waits.calls_of(self, client: ClientId) -> List<CallId> {
  @by_client.get(client)?.keys() else []
}

pub fn Waits.sought_count(self) -> Size { @by_sought.size() }

pub fn Waits.is_sparse(self) -> Bool { @peak.is_far_above(@by_sought.size()) }

pub fn Waits.shrink(edit self) { shrinking.shrink(edit @by_sought, edit @peak) }
