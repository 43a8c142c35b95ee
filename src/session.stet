// One connection's calls and handles. It knows nothing of sockets or JSON.
import shared_state
import tasks
import server/config
import ./handles { Count, Handles }
import ./messages { Call, Issued, Operand, Reply, Request, Violation }
import ./methods { Command, Method }
import ./pipeline { Input, Pipeline }
import ./state { Shared }
import ./values {
  Answer, CallId, Cause, ClientId, Failure, HandleId, Kind, Limit, Named, Object, root, Value,
}
import ./waits { Waiter }

// However the connection ends, even in a panic, this is dropped, and that runs the cleanup.
unique type Membership { client: ClientId } cleanup leave(client)

fn leave(client: ClientId) {
  shared_state.change(Shared, (state, tx) => state.leave(edit tx, client))
}

// A call that has begun, and is waiting for an object to appear.
data Wait { id: CallId, target: Object, kind: Kind, deadline: MonotonicTime }

pub unique type Session {
  member: Membership,
  pipeline: Pipeline = Pipeline.new(),
  handles: Handles = Handles.new(),
  waits: List<Wait> = [],         // by deadline, earliest first
  released: Set<Object> = Set(),  // objects that are still held, though they have no handle
}

pub fn Session.new() -> Session {
  client = shared_state.change(Shared, (state, _) => state.join())
  Session { member: Membership { client } }
}

// Whether the caller would lose nothing if the connection ended.
pub fn Session.is_empty(self) -> Bool {
  @handles.size() == 0 and @pipeline.results.is_empty() and not @owes_answers()
}

pub fn Session.owes_answers(self) -> Bool { not @pipeline.unanswered.is_empty() }

// Without another request, `next_reply` has more only after an arrival, or at the next deadline.
pub fn Session.arrival_signal(self) -> tasks.Notify { state.arrival_signal(@member.client) }

pub fn Session.has_arrival(self) -> Bool {
  client = @member.client
  shared_state.read(Shared, state => state.has_arrival(client))
}

pub fn Session.next_deadline(self) -> MonotonicTime? { @waits.first()?.deadline }

// A call's reply comes from `next_reply`.
pub fn Session.receive(edit self, request: Request) -> Reply? fails Violation {
  match request {
    :call(call) => @submit(call)
    :forget(ids) => for id in ids { @pipeline.forget(id) }
    :release(handle, count) => return @release(handle, count)
  }

  none
}

fn Session.release(edit self, handle: HandleId, count: Count) -> Reply {
  object = @handles.object(handle) else return :not_released(handle, 0)
  if not @handles.release(handle, count) {
    return :not_released(handle, @handles.references(handle))
  }

  left = @handles.references(handle)
  if left == 0 { @released.add(object) }
  :released(handle, left)
}

// Lets go of the released objects that no result or unanswered call names. That takes a pass over
// those, so it's done once for a batch of requests.
pub fn Session.sweep(edit self) {
  if @released.is_empty() or @has_arrival() { return }
  var unused = copy @released
  @pipeline.each_object(object => unused.swap_remove(object))
  for wait in @waits { unused.swap_remove(wait.target) }
  for object in unused { @released.swap_remove(object) }
  client = @member.client
  ids = unused.map(object => object.id)
  shared_state.change(Shared, (state, tx) => state.let_go(edit tx, client, ids))
}

fn Session.submit(edit self, call: Call) fails Violation {
  Call { id, target, method, args } = call
  if id <= @pipeline.last_id { fail :id_not_increasing }

  // This can't be an ordinary failure, since there's no room to keep it for the calls that follow.
  if @pipeline.results.size >= Limit.results.max { fail :too_many_results }

  // allow(slow-guard): it goes through at most `Limit.arguments` inputs.
  @pipeline.submit(
    if @limit_on_submitting(call) is some(limit) {
      pipeline.Call { id, method, target: broken(id, :over_limit(limit)), args: [] }
    } else {
      pipeline.Call {
        id,
        method,
        target: @resolve(id, target),
        args: args.map(arg => @resolve(id, arg)),
      }
    }
  )
}

fn Session.limit_on_submitting(self, call: Call) -> Limit? {
  if call.args.size > Limit.arguments.max { return :arguments }
  if @pipeline.unanswered.size >= Limit.unanswered.max { return :unanswered }
  none
}

// Names are looked up as a call arrives, so a later release or forget can't affect it.
fn Session.resolve(self, id: CallId, operand: Operand) -> Input {
  match operand {
    :root => :settled(:value(:object(root)))
    :literal(value) => :settled(:value(value))
    :result(earlier) => @pipeline.results.get(earlier) else broken(id, :no_such_result(earlier))
    :handle(handle) => {
      object = @handles.object(handle) else return broken(id, :no_such_handle(handle))
      :settled(:value(:object(object)))
    }
  }
}

fn broken(id: CallId, cause: Cause) -> Input { :settled(:failure(Failure { origin: id, cause })) }

// Runs the calls that are due until one ends, and returns its reply. Returns none if none can.
pub fn Session.next_reply(edit self) -> Reply? {
  loop {
    // Waits end first, so that the pipeline knows all that it can about which calls share a target.
    if @end_a_wait() is some(reply) { return reply }
    match try @pipeline.next() {
      :reject(id, failure) => return @reject(id, failure)
      :run(id, method, target, args) => if @run(id, method, target, args) is some(reply) {
        return reply
      }
    }
  }
}

// Returns none if the call has to wait.
fn Session.run(edit self, id: CallId, method: Method?, target: Value, args: [Value]) -> Reply? {
  caller = Waiter { client: @member.client, call: id }
  progress = {
    command = methods.check_call(method, target, args)
    @check_has_room(command)
    shared_state.change(Shared, (state, tx) => state.perform(edit tx, caller, command))
  } catch cause {
    return @reject(id, Failure { origin: id, cause })
  }

  match progress {
    :done(answer) => @answer(id, answer)
    :waiting(kind, timeout) => {
      :object(parent) = target else panic("only an object has methods")
      wait = Wait { id, target: parent, kind, deadline: Clock.monotonic() + timeout }
      @waits.insert(@waits.partition_point(other => other.deadline <= wait.deadline), wait)
      none
    }
  }
}

// A caller can always work with the objects that it has. When memory is short it can also find
// more, one at a time, so as to remove them.
fn Session.check_has_room(self, command: Command) fails Cause {
  match command {
    :read_name(_) | :rename(_, _) | :move(_, _) | :remove(_) | :read_done(_) | :set_done(_, _) =>
      return
    :add(_, _, _) | :wait(_, _, _, _) | :list(_) => if not config.has_memory_for_growth() {
      fail :out_of_memory
    }
    :find(_, _, _) => {}
  }

  if @handles.size() >= Limit.handles.max { fail :over_limit(:handles) }
}

fn Session.end_a_wait(edit self) -> Reply? {
  Wait { id, kind, deadline, .. } = try @waits.first()
  client = @member.client
  if @has_arrival() {
    arrival = shared_state.change(Shared, (state, _) => state.take_arrival(client))
    @waits.retain(wait => wait.id != arrival.call)
    return @answer(arrival.call, :object(arrival.found))
  }

  if Clock.monotonic() < deadline { return none }
  shared_state.change(Shared, (state, _) => state.stop_waiting(Waiter { client, call: id }))
  _ = @waits.remove(0)
  @reject(id, Failure { origin: id, cause: :timed_out(kind) })
}

fn Session.reject(edit self, id: CallId, failure: Failure) -> Reply {
  @pipeline.settle(id, :failure(failure))
  :failure(id, failure)
}

fn Session.answer(edit self, id: CallId, answer: Answer<Named>) -> Reply {
  @pipeline.settle(id, :value(as_value(answer)))
  :answer(id, match answer {
    :text(text) => :text(text)
    :flag(flag) => :flag(flag)
    :object(named) => :object(@issue(named))
    :list(objects) => :list(objects.map(named => @issue(named)))
  })
}

fn as_value(answer: Answer<Named>) -> Value {
  match answer {
    :text(text) => :text(text)
    :flag(flag) => :flag(flag)
    :object(named) => :object(named.object)
    :list(_) => :other
  }
}

fn Session.issue(edit self, named: Named) -> Issued {
  @released.swap_remove(named.object)
  Issued { handle: @handles.issue(named.object), kind: named.object.kind, name: named.name }
}
