// One connection's calls and handles. It knows nothing of sockets or JSON.
part session_sweep, session_terms

import tasks
import ./allowance { Allowance, Room }
import ./answers { as_outcome, has_issued, has_only_objects, issue_all, lists_exactly, refer_to }
import ./handles { Count, Handles }
import ./lists { Lists }
import ./memory { Level }
import ./messages { Operand, Reply, Request, SentCall, Violation }
import ./pipeline { are_among, Input, is_due, Outcome, Pipeline, QueuedCall, Turn }
import ./runner { Ending, Runner }
import ./values { CallId, Cause, Failure, HandleId, Limit, Object, ObjectList, objects_in, root }

pub unique type Session {
  runner: Runner,
  pipeline: Pipeline = Pipeline.new(),
  handles: Handles = Handles.new(),
  lists: Lists = Lists.new(),
  released: Set<Object> = Set(),  // objects that are still held, but have lost a handle or list
  allowance: Allowance = Allowance.new(),
}
  // No call is lost.
  claim tracks_calls(@pipeline, @runner, none)

  // Whatever a result or an unanswered call names is held, even once its handle is gone.
  claim every object: Object {
    if object != root and is_in_use(object, @pipeline, @runner) {
      is_held_singly(object, @handles, @released) or @lists.has_object(object)
    }
  }

  // Each list that a result or a queued call names is kept, with all of its objects.
  claim keeps_lists(@lists, @pipeline)

pub fn Session.new() -> Session { Session { runner: Runner.new() } }

// Whether the caller would lose nothing if the connection ended.
pub fn Session.is_empty(self) -> Bool {
  claim if result {
    (every handle: HandleId { @handles.object(handle) is none }) and every id: CallId {
      not @pipeline.results.has(id) and not @pipeline.unanswered.has(id)
    }
  }

  @handles.size() == 0 and @pipeline.results.is_empty() and not @owes_answers()
}

pub fn Session.owes_answers(self) -> Bool { not @pipeline.unanswered.is_empty() }

// Without another request, `next_reply` has more only after an arrival, or at the next deadline.
pub fn Session.arrival_signal(self) -> tasks.Notify { @runner.arrival_signal() }

pub fn Session.has_arrival(self) -> Bool { @runner.has_arrival() }

pub fn Session.next_deadline(self) -> MonotonicTime? { @runner.waits.first()?.deadline }

// A call's reply comes from `next_reply`.
pub fn Session.receive(edit self, request: Request, level: Level) -> Reply? fails Violation {
  // A call that's taken in is owed an answer, under an id that no call has had. Nothing else is.
  claim if succeeds and request is :call(call) {
    call.id > old @pipeline.last_id and @pipeline.last_id == call.id
  } else {
    @pipeline.last_id == old @pipeline.last_id
  }

  claim every id: CallId {
    @pipeline.unanswered.has(id)
      == ((old @pipeline.unanswered).has(id)
        or (succeeds and request is :call(call) and call.id == id))
  }

  claim if succeeds { call_of(result) is none }

  // A call joins the end of the queue, and no request changes the calls that were sent before it.
  claim if succeeds and request is :call(call) {
    @pipeline.queued.last() is some(last)
      and identical(@pipeline.queued, old @pipeline.queued + [last])
      and (old self).takes_in(call, last, level)
  } else {
    identical(@pipeline.queued, old @pipeline.queued)
  }

  // A result can be named from when its call is sent until it's forgotten.
  claim every id: CallId {
    identical(@pipeline.results.get(id), match request {
      :call(call) if succeeds and call.id == id => some(Input.promised(id))
      :forget(ids) if ids.has(id) => none
      else => (old @pipeline.results).get(id)
    })
  }

  // Only a release takes references away, and only those that it names.
  claim if request is :release(handle, count) {
    succeeds and has_released(old @handles, @handles, handle, count, result)
  } else {
    identical(@handles, old @handles)
  }

  // An object that loses its handle is left for `sweep`.
  claim every object: Object {
    is_held_singly(object, @handles, @released)
      == is_held_singly(object, old @handles, old @released)
  }

  claim every id: CallId { identical(@lists.get(id), (old @lists).get(id)) }

  // Nothing else ends the connection.
  claim fails
    == (request is :call(call)
      and (call.id <= old @pipeline.last_id
        or (old @pipeline.results).size >= 10_000
        or (level is :full and (old @allowance).results_while_short(old @pipeline) >= 100)))

  match request {
    :call(call) => @submit(call, level)
    :forget(ids) => forget_all(edit @pipeline, edit @lists, ids)
    :release(handle, count) => return @release(handle, count)
  }

  none
}

fn forget_all(edit pipeline: Pipeline, edit lists: Lists, ids: [CallId]) {
  proved require keeps_lists(lists, pipeline)
  claim keeps_lists(lists, pipeline)
  claim has_forgotten(old pipeline, pipeline, ids)
  claim every id: CallId { identical(lists.get(id), (old lists).get(id)) }

  for at, id in ids {
    invariant keeps_lists(lists, pipeline)
    invariant has_forgotten(old pipeline, pipeline, ids[..at])
    invariant every other: CallId { identical(lists.get(other), (old lists).get(other)) }

    pipeline.forget(id)
    lists.forget(id)
  }
}

fn Session.release(edit self, handle: HandleId, count: Count) -> Reply {
  object = @handles.object(handle) else return :not_released(handle, 0)
  if not @handles.release(handle, count) {
    return :not_released(handle, @handles.references(handle))
  }

  left = @handles.references(handle)
  if left == 0 { @released.add(object) }
  :released(handle, left)
}

fn Session.submit(edit self, call: SentCall, level: Level) fails Violation {
  id = call.id
  if id <= @pipeline.last_id { fail :id_not_increasing }

  // These can't be ordinary failures, since there's no room to keep one for the calls that follow.
  if @pipeline.results.size >= Limit.results.max { fail :too_many_results }
  if level is :full and not @allowance.has_result_left(@pipeline) { fail :out_of_memory }

  // allow(slow-guard): it goes through at most `Limit.arguments` inputs.
  @pipeline.submit(@take_in(call, level))
  @allowance.note_call(id, level, @handles.size())
}

fn Session.take_in(self, call: SentCall, level: Level) -> QueuedCall {
  SentCall { id, target, method, args } = call
  if @limit_on_submitting(call) is some(limit) { return refused(call, :over_limit(limit)) }
  resolved = QueuedCall {
    id,
    method,
    target: @resolve(id, target),
    args: args.map(arg => @resolve(id, arg)),
    is_each: target is :each(_),
  }

  if level is not :roomy and @pipeline.would_queue(resolved) {
    return refused(call, :out_of_memory)
  }

  resolved
}

// The call keeps none of its inputs, and fails in its own name.
fn refused(call: SentCall, cause: Cause) -> QueuedCall {
  QueuedCall { id: call.id, method: call.method, target: broken(call.id, cause), args: [] }
}

fn Session.limit_on_submitting(self, call: SentCall) -> Limit? {
  if call.args.size > Limit.arguments.max { return :arguments }
  if @pipeline.unanswered.size >= Limit.unanswered.max { return :unanswered }
  none
}

// Names are looked up as a call arrives, so a later release or forget can't affect it.
fn Session.resolve(self, id: CallId, operand: Operand) -> Input {
  match operand {
    :root => :settled(:value(:object(root)))
    :literal(value) => :settled(:value(value))
    :result(earlier) | :each(earlier) =>
      @pipeline.results.get(earlier) else broken(id, :no_such_result(earlier))
    :handle(handle) => {
      object = @handles.object(handle) else return broken(id, :no_such_handle(handle))
      :settled(:value(:object(object)))
    }
  }
}

fn broken(id: CallId, cause: Cause) -> Input { :settled(:failure(Failure { origin: id, cause })) }

// Runs the calls that are due until one ends, and returns its reply. Returns none if none can.
pub fn Session.next_reply(edit self, level: Level) -> Reply? {
  // Only a call that's owed an answer gets one, and only then does it stop being owed one.
  claim if result is not none {
    call_of(result) is some(id) and (old @pipeline.unanswered).has(id)
  }

  claim every id: CallId {
    @pipeline.unanswered.has(id) == ((old @pipeline.unanswered).has(id) and id != call_of(result))
  }

  claim @pipeline.last_id == old @pipeline.last_id and identical(@released, old @released)

  // A call runs only on the values of its inputs, and never ahead of an earlier one on its object.
  claim before Runner.run(_, id, method, target, args, _, is_each) {
    any call in old @pipeline.queued { Turn.run(id, method, target, args, is_each).is_for(call) }
  }

  claim took_turns(old @pipeline.queued, @pipeline, call_of(result))

  // A failure is passed on as it was, and no call fails with a cause that none of its inputs had.
  claim if result is some(reply) {
    call_of(reply) is some(id)
      and @outcome_of(reply) is some(outcome)
      and is_fair(outcome, id, old @pipeline.queued)
  }

  // What the caller is told goes to exactly the inputs that named this call, and to its result.
  claim if result is some(reply)
      and call_of(reply) is some(id)
      and @outcome_of(reply) is some(outcome) {
    (every call in @pipeline.queued {
      any before in old @pipeline.queued { call.is_filled_from(before, id, outcome) }
    })
      and if (old @pipeline.results).has(id) {
        identical(@pipeline.results.get(id), some(Input.settled(outcome)))
      } else {
        not @pipeline.results.has(id)
      }
  }

  claim every id: CallId {
    id == call_of(result) or identical(@pipeline.results.get(id), (old @pipeline.results).get(id))
  }

  // Each object in an answer is exactly one more reference, to the object that the call returned.
  claim if result is some(:answer(_, answer)) {
    has_issued(old @handles, @handles, objects_in(answer))
      and last next_ending returned some((_, :answer(found)))
      and refer_to(objects_in(answer), objects_in(found), @handles)
  } else {
    identical(@handles, old @handles)
  }

  // A list's objects are exactly those in its answer, in order, and as often.
  claim if result is some(:answer(id, answer)) and answer is :list(_) | :each(_) {
    last next_ending returned some((_, :answer(found)))
      and if @lists.get(id) is some(list) {
        has_only_objects(found) and lists_exactly(list, objects_in(found))
      } else {
        not has_only_objects(found)
      }
  }

  // If there's no reply, no call is left that could begin or has to fail.
  claim if result is none {
    are_among(@pipeline.queued, old @pipeline.queued)
      and every at in 0..@pipeline.queued.size { not is_due(@pipeline.queued, at) }
  }

  // No answer is kept back, unless some call is waiting for an object, and so has a deadline.
  claim if result is none and @owes_answers() { @next_deadline() is not none }

  room = @allowance.room(level, @pipeline, @handles.size())
  (id, ending) = try next_ending(edit @pipeline, edit @runner, room)
  outcome = as_outcome(id, ending)

  // allow(slow-guard): settling goes through the queued calls anyway.
  @pipeline.settle(id, outcome)
  if outcome is :value(:list(list)) {
    @lists.add(list, is_forgotten: not @pipeline.results.has(id))
  }

  reply: Reply = match ending {
    :failure(failure) => :failure(id, failure)
    :answer(answer) => :answer(id, issue_all(edit @handles, answer))
  }

  // The caller and the calls that were waiting are told the same thing.
  prove call_of(reply) == id and identical(@outcome_of(reply), some(outcome))
  reply
}

fn next_ending(edit pipeline: Pipeline, edit runner: Runner, room: Room) -> (CallId, Ending)? {
  proved require tracks_calls(pipeline, runner, none)
  claim identical(pipeline.unanswered, old pipeline.unanswered)
  claim identical(pipeline.results, old pipeline.results)
  claim pipeline.last_id == old pipeline.last_id
  claim if result is some((id, _)) {
    pipeline.unanswered.has(id) and tracks_calls(pipeline, runner, id)
  } else {
    tracks_calls(pipeline, runner, none)
      and (pipeline.unanswered.is_empty() or not runner.waits.is_empty())
  }

  claim every object: Object {
    if is_in_use(object, pipeline, runner) { is_in_use(object, old pipeline, old runner) }
  }

  claim are_among(pipeline.queued, old pipeline.queued)
  claim took_turns(old pipeline.queued, pipeline, if result is some((id, _)) { id } else { none })
  claim if result is some((id, ending)) and as_outcome(id, ending) returns outcome {
    is_fair(outcome, id, old pipeline.queued)
  }

  claim if result is none {
    every at in 0..pipeline.queued.size { not is_due(pipeline.queued, at) }
  }

  var level = room.level
  loop {
    invariant tracks_calls(pipeline, runner, none)
    invariant are_among(pipeline.queued, old pipeline.queued)
    invariant every object: Object {
      if runner.waits_on(object) { is_in_use(object, old pipeline, old runner) }
    }

    invariant took_turns(old pipeline.queued, pipeline, none)

    while pipeline.pass_a_stuck_call() { _ = tasks.yield_now() }
    if level is :roomy { level = memory.level() }  // Others may have used up memory meanwhile.

    // Waits end first, so that the pipeline knows all that it can about which calls share a target.
    if runner.end_a_wait() is some(ended) { return ended }
    match try pipeline.next() {
      :reject(id, failure) => return (id, :failure(failure))
      :run(id, method, target, args, is_each) => {
        ending = runner.run(id, method, target, args, Room { ..room, level }, is_each)
        if ending is some(ended) { return (id, ended) }
      }
    }

    _ = tasks.yield_now()  // A wait has begun, after a search, and hundreds may follow.
  }
}
