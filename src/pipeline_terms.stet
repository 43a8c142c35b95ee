// The terms in which the pipeline's claims are stated. None of this is built into the server.
part of pipeline

pub spec fn Pipeline.is_queued(self, id: CallId) -> Bool {
  any call in @queued { call.id == id }
}

pub spec fn are_among(calls: [QueuedCall], others: [QueuedCall]) -> Bool {
  every call in calls {
    any other in others { identical(other, call) }
  }
}

// Whether a kept result or a queued call has this object.
pub spec fn Pipeline.names(self, object: Object) -> Bool {
  (any id: CallId { @results.get(id) == :settled(:value(:object(object))) })
    or any call in @queued { call.names(object) }
}

spec fn QueuedCall.names(self, object: Object) -> Bool {
  @target == :settled(:value(:object(object))) or @args.has(:settled(:value(:object(object))))
}

pub spec fn QueuedCall.has_list_from(self, id: CallId) -> Bool {
  @target.is_list_from(id) or any arg in @args { arg.is_list_from(id) }
}

spec fn Input.is_list_from(self, id: CallId) -> Bool {
  self is :settled(:value(:list(list))) and list.made_by == id
}

spec fn Turn.id(self) -> CallId {
  match self {
    :run(id, _, _, _, _) | :reject(id, _) => id
  }
}

spec fn Input.is_backed_by(self, unanswered: Set<CallId>) -> Bool {
  if self is :promised(id) { unanswered.has(id) }
}

spec fn Input.precedes(self, later: CallId) -> Bool {
  if self is :promised(id) { id < later }
}

spec fn QueuedCall.is_backed_by(self, unanswered: Set<CallId>) -> Bool {
  @target.is_backed_by(unanswered)
    and @target.precedes(@id)
    and every arg in @args { arg.is_backed_by(unanswered) and arg.precedes(@id) }
}

pub spec fn QueuedCall.has_input_that_failed_with(self, failure: Failure) -> Bool {
  @target == :settled(:failure(failure)) or @args.has(:settled(:failure(failure)))
}

pub spec fn QueuedCall.has_failed_input(self) -> Bool {
  @target is :settled(:failure(_)) or any arg in @args { arg is :settled(:failure(_)) }
}

pub spec fn QueuedCall.has_all_values(self) -> Bool {
  @target is :settled(:value(_)) and every arg in @args { arg is :settled(:value(_)) }
}

// Whether this is known to be a call on the object, alone or through a list.
spec fn QueuedCall.reaches(self, object: Object) -> Bool {
  if @is_each {
    @target is :settled(:value(:list(list))) and list.objects.has(object)
  } else {
    @target == :settled(:value(:object(object)))
  }
}

pub spec fn share_an_object(one: QueuedCall, other: QueuedCall) -> Bool {
  any object: Object { one.reaches(object) and other.reaches(object) }
}

// Whether a call that was sent earlier, to one of the same objects, has yet to begin.
spec fn is_behind(queued: [QueuedCall], at: Int) -> Bool {
  any earlier in 0..at { share_an_object(queued[earlier], queued[at]) }
}

pub spec fn is_due(queued: [QueuedCall], at: Int) -> Bool {
  queued[at].has_failed_input() or (queued[at].has_all_values() and not is_behind(queued, at))
}

// A call fails only with the very failure of one of its inputs, and runs only on their values.
pub spec fn Turn.is_for(self, call: QueuedCall) -> Bool {
  match self {
    :reject(id, failure) => id == call.id and call.has_input_that_failed_with(failure)
    :run(id, method, target, args, is_each) => id == call.id
      and is_each == call.is_each
      and method == call.method
      and identical(call.target, Input.settled(:value(target)))
      and args.size == call.args.size
      and every at in 0..args.size { identical(call.args[at], Input.settled(:value(args[at]))) }
  }
}

spec fn Input.is_filled_from(self, before: Input, id: CallId, outcome: Outcome) -> Bool {
  identical(self, if before == :promised(id) { Input.settled(outcome) } else { before })
}

// The inputs that named call `id` now have its outcome, and nothing else has changed.
pub spec fn QueuedCall.is_filled_from(
  self,
  before: QueuedCall,
  id: CallId,
  outcome: Outcome,
) -> Bool {
  @id == before.id
    and @method == before.method
    and @is_each == before.is_each
    and @args.size == before.args.size
    and @target.is_filled_from(before.target, id, outcome)
    and every at in 0..@args.size { @args[at].is_filled_from(before.args[at], id, outcome) }
}

// How many of the calls from `start` up to `end` are on one of this call's objects.
spec fn sharing(calls: [QueuedCall], call: QueuedCall, start: Int, end: Int) -> Int {
  if not 0 <= start < end <= calls.size { return 0 }
  Int(share_an_object(calls[start], call)) + sharing(calls, call, start + 1, end)
}

spec fn Lookback.is_right(self, queued: [QueuedCall], at: Int) -> Bool {
  @start <= at and @ahead == sharing(queued, queued[at], @start, at)
}

spec fn are_right(lookbacks: [Lookback], queued: [QueuedCall]) -> Bool {
  lookbacks.size == queued.size
    and every at in 0..queued.size { lookbacks[at].is_right(queued, at) }
}

// The call at `gone` has left the queue.
spec fn Lookback.has_lost(self, before: Lookback, gone: Int, was_ahead: Bool) -> Bool {
  if before.start > gone {
    @start == before.start - 1 and @ahead == before.ahead
  } else {
    @start == before.start and @ahead == before.ahead - Int(was_ahead)
  }
}

proof fn sharing_without(
  before: [QueuedCall],
  after: [QueuedCall],
  gone: Int,
  call: QueuedCall,
  start: Int,
  end: Int,
) {
  require 0 <= gone < before.size and identical(after, before[..gone] + before[gone + 1..])
  require 0 <= start <= end <= before.size
  claim sharing(after, call, start - Int(start > gone), end - Int(end > gone))
    == sharing(before, call, start, end)
      - Int(start <= gone < end and share_an_object(before[gone], call))
  decreases end - start

  if start < end { sharing_without(before, after, gone, call, start + 1, end) }
}

spec fn are_filled_from(
  after: [QueuedCall],
  before: [QueuedCall],
  id: CallId,
  outcome: Outcome,
) -> Bool {
  after.size == before.size
    and every at in 0..after.size { after[at].is_filled_from(before[at], id, outcome) }
}

// How many calls, from `start` up to the one at `at`, this outcome will put ahead of that one.
spec fn joining(queued: [QueuedCall], start: Int, at: Int, id: CallId, outcome: Outcome) -> Int {
  if not 0 <= start <= at < queued.size { return 0 }
  :value(value) = outcome else return 0
  if not any object: Object { queued[at].reaches(object) and value.includes(object) } { return 0 }
  queued[start..at].count(other => other.will_be_on(id, value))
}

spec fn Lookback.has_gained(
  self,
  before: Lookback,
  queued: [QueuedCall],
  at: Int,
  id: CallId,
  outcome: Outcome,
) -> Bool {
  if queued[at].target == :promised(id) {
    @start == at and @ahead == 0
  } else {
    @start == before.start and @ahead == before.ahead + joining(queued, @start, at, id, outcome)
  }
}

proof fn sharing_once_filled(
  before: [QueuedCall],
  after: [QueuedCall],
  id: CallId,
  outcome: Outcome,
  at: Int,
  start: Int,
) {
  require are_filled_from(after, before, id, outcome)
  require 0 <= start <= at < before.size and before[at].target != :promised(id)
  claim sharing(after, after[at], start, at)
    == sharing(before, before[at], start, at) + joining(before, start, at, id, outcome)
  decreases at - start

  if start < at {
    sharing_once_filled(before, after, id, outcome, at, start + 1)
  }
}
