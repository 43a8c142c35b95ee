// Runs one connection's calls on the shared state, and keeps those that have begun to wait.
import shared_state
import tasks
import server/listener
import ./allowance { Room }
import ./estimates
import ./memory
import ./methods { Method }
import ./shrinking { should_trim_calls }
import ./state { EachCall, Progress, Shared }
import ./values { Answer, CallId, Cause, ClientId, Failure, Kind, Limit, Named, Object, Value }
import ./waits { Waiter }

// However the connection ends, even in a panic, this is dropped, and that runs the cleanup.
unique type Membership { client: ClientId } cleanup leave(client)

// At a shutdown everything is about to go, and letting go of it would use up the time for goodbyes.
fn leave(client: ClientId) {
  if not listener.is_draining() { state.leave(client) }
}

// A call that has begun, and is waiting for an object to appear.
pub data Wait { id: CallId, target: Object, kind: Kind, deadline: MonotonicTime }

pub type Ending = answer(Answer<Named>) | failure(Failure)

pub unique type Runner {
  member: Membership,
  pub readonly waits: List<Wait> = [],  // by deadline, earliest first
}
  claim every i in 0..@waits.size {
    every j in 0..i {
      @waits[j].id != @waits[i].id and @waits[j].deadline <= @waits[i].deadline
    }
  }

pub spec fn Runner.is_waiting(self, id: CallId) -> Bool {
  any wait in @waits { wait.id == id }
}

pub spec fn Runner.waits_on(self, object: Object) -> Bool {
  any wait in @waits { wait.target == object }
}

pub fn Runner.new() -> Runner {
  claim result.waits.is_empty()

  client = shared_state.change(Shared, (state, _) => state.join())
  Runner { member: Membership { client } }
}

pub fn Runner.arrival_signal(self) -> tasks.Notify { state.arrival_signal(@member.client) }

pub fn Runner.has_arrival(self) -> Bool {
  client = @member.client
  shared_state.read(Shared, state => state.has_arrival(client))
}

// Returns none if the call has to wait.
pub fn Runner.run(
  edit self,
  id: CallId,
  method: Method?,
  target: Value,
  args: [Value],
  room: Room,
  is_each: Bool = false,
) -> Ending? {
  proved require not @is_waiting(id)
  claim every other: CallId {
    @is_waiting(other) == ((old self).is_waiting(other) or (other == id and result is none))
  }

  claim if result is some(:failure(failure)) { failure.origin == id }

  claim every object: Object {
    if @waits_on(object) { (old self).waits_on(object) or target == :object(object) }
  }

  // Only a call that has passed the type check gets to the boards.
  claim before state.State.perform(_, _, _, _, command) {
    if is_each {
      target is :list(list) and any object in list.objects.value {
        methods.check_call(method, :object(object), args) returns checked and command == checked
      }
    } else {
      methods.check_call(method, target, args) returns checked and command == checked
    }
  }

  // All that a call does is in one change, which nobody sees until it has succeeded.
  claim shared_state.change.calls.size <= 1

  client = @member.client
  progress = {
    if is_each {
      perform_each(client, id, method, target, args, room)
    } else {
      perform(client, id, method, target, args, room)
    }
  } catch cause {
    return :failure(Failure { origin: id, cause })
  }

  match progress {
    :done(answer) => :answer(answer)
    :waiting(kind, deadline) => {
      :object(parent) = target else panic("only an object has methods")
      wait = Wait { id, target: parent, kind, deadline }
      @waits.insert(@waits.partition_point(other => other.deadline <= wait.deadline), wait)
      none
    }
  }
}

fn perform(
  client: ClientId,
  id: CallId,
  method: Method?,
  target: Value,
  args: [Value],
  room: Room,
) -> Progress fails Cause {
  command = methods.check_call(method, target, args)
  room.check_allows(id, command)
  memory.check_room_to_use(
    shared_state.read(Shared, state => estimates.to_perform(state, client, command))
  )

  // allow(slow-guard): it's a binary search or two.
  shared_state.change(Shared, (state, tx) => state.perform(edit tx, client, id, command))
}

// It's a single change, so it happens to all of the objects or to none, with nothing in between.
fn perform_each(
  client: ClientId,
  id: CallId,
  method: Method?,
  target: Value,
  args: [Value],
  room: Room,
) -> Progress fails Cause {
  claim if succeeds { room.level is :roomy and room.handle_count < 100_000 }
  claim if succeeds { result is :done(_) }

  :list(list) = target else fail :not_a_list
  call = EachCall { method, objects: list.objects.value, args }

  // That checks the types too, which are judged before the limits.
  answer_size = shared_state.read(Shared, state => state.answer_size(call))
  room.check_allows_growth()
  if answer_size > Limit.answer.max { fail :over_limit(:answer) }
  memory.check_room_to_use(
    shared_state.read(Shared, state => estimates.to_perform_each(state, client, call))
  )
  entries =
    shared_state.change(Shared, (state, tx) => state.perform_each(edit tx, client, id, call))
  :done(:each(entries))
}

// Returns none if no wait has found its object or run out of time.
pub fn Runner.end_a_wait(edit self) -> (CallId, Ending)? {
  claim if result is none { @waits == old @waits }
  claim if result is some((ended, _)) {
    (old self).is_waiting(ended) and every id: CallId {
      @is_waiting(id) == ((old self).is_waiting(id) and id != ended)
    }
  }

  claim if result is some((ended, :failure(failure))) { failure.origin == ended }
  claim every wait in @waits { (old @waits).has(wait) }

  Wait { id, kind, deadline, .. } = try @waits.first()
  if should_trim_calls(@waits.size) { @waits.shrink_to_fit() }
  client = @member.client
  if @has_arrival() {
    arrival = shared_state.change(Shared, (state, _) => state.take_arrival(client))
    at = @waits.find_where(wait => wait.id == arrival.call)
      else panic("an arrival is for a call that's waiting")
    _ = @waits.remove(at)
    return (arrival.call, :answer(:object(arrival.found)))
  }

  if Clock.monotonic() < deadline { return none }
  shared_state.change(Shared, (state, _) => state.stop_waiting(Waiter { client, call: id }))
  _ = @waits.remove(0)
  (id, :failure(Failure { origin: id, cause: :timed_out(kind) }))
}

// Leaves only the objects that no call is waiting on.
pub fn Runner.remove_targets(self, edit objects: Set<Object>) {
  claim every object: Object {
    objects.has(object) == ((old objects).has(object) and not @waits_on(object))
  }

  for wait in @waits { objects.swap_remove(wait.target) }
}

// Call this with no arrival pending, since that may be for one of these objects.
pub fn Runner.let_go(self, objects: Set<Object>) {
  claim before state.State.let_go(_, _, whose, id) {
    whose == @member.client and any object in objects { object.id == id }
  }

  client = @member.client
  for object in objects {
    shared_state.change(Shared, (state, tx) => state.let_go(edit tx, client, object.id))
  }
}
