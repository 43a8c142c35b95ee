// Decides when each of one connection's calls may begin. It runs nothing itself: the caller takes a
// call with `next`, and reports how it ended with `settle`, at once or much later.
import ./methods { Method }
import ./values { CallId, Failure, Object, Value }

pub type Outcome = value(Value) | failure(Failure)

// A call's target, or one of its arguments.
pub type Input = promised(CallId) | settled(Outcome)

pub data Call { id: CallId, method: Method?, target: Input, args: List<Input> }

pub type Turn =
  | run(id: CallId, method: Method?, target: Value, args: List<Value>)
  | reject(id: CallId, failure: Failure)

pub type Pipeline {
  held: List<Call> = [],  // the calls that haven't begun, in the order that they were sent
  pub readonly unanswered: Set<CallId> = Set(),
  pub readonly results: Map<CallId, Input> = Map(),  // what later calls may still name
  pub readonly last_id: CallId = CallId(0),
}

pub fn Pipeline.new() -> Pipeline { Pipeline {} }

pub fn Pipeline.submit(edit self, take call: Call) {
  require call.id > @last_id

  @last_id = call.id
  @unanswered.add(call.id)
  @results[call.id] = :promised(call.id)
  @held.push(call)
}

// Takes the earliest call that may begin or has to fail.
pub fn Pipeline.next(edit self) -> Turn? {
  var busy = Set<Object>()  // the targets of the earlier calls, which are all still held
  for at, call in @held {
    if call.turn(busy) is some(turn) {
      _ = @held.remove(at)
      return turn
    }

    if call.target.object() is some(object) { busy.add(object) }
  }

  none
}

// A call fails as soon as one input has, since it will never run. So it needn't wait in line.
fn Call.turn(self, busy: Set<Object>) -> Turn? {
  if @first_failure() is some(failure) { return :reject(@id, failure) }
  :settled(:value(target)) = @target else return none
  if target is :object(object) and busy.has(object) { return none }
  if @args.any(arg => arg is :promised(_)) { return none }
  :run(@id, @method, target, @args.filter_map(arg => arg.value()))
}

fn Call.first_failure(self) -> Failure? {
  if @target is :settled(:failure(failure)) { return failure }
  for arg in @args {
    if arg is :settled(:failure(failure)) { return failure }
  }

  none
}

fn Input.value(self) -> Value? {
  if self is :settled(:value(value)) { value } else { none }
}

fn Input.object(self) -> Object? {
  if self is :settled(:value(:object(object))) { object } else { none }
}

// Hands the outcome of a call that `next` gave out to everything that names it.
pub fn Pipeline.settle(edit self, id: CallId, outcome: Outcome) {
  @unanswered.swap_remove(id)
  if @results.has(id) { @results[id] = :settled(outcome) }
  for edit call in @held {
    call.target.fill(id, outcome)
    for edit arg in call.args { arg.fill(id, outcome) }
  }
}

fn Input.fill(edit self, id: CallId, outcome: Outcome) {
  if self == :promised(id) { self = :settled(outcome) }
}

// Later calls can't name this result. It makes no difference to those that already have.
pub fn Pipeline.forget(edit self, id: CallId) { @results.swap_remove(id) }

// Calls `visit` with each object that a held call or a kept result names, in no particular order.
pub fn Pipeline.each_object(self, visit: fn(Object)) {
  for _, result in @results {
    if result.object() is some(object) { visit(object) }
  }

  for call in @held {
    if call.target.object() is some(object) { visit(object) }
    for arg in call.args {
      if arg.object() is some(object) { visit(object) }
    }
  }
}
