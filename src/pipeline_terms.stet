// The terms in which the pipeline's claims are stated. None of this is built into the server.
part of pipeline

pub spec fn Pipeline.holds(self, id: CallId) -> Bool {
  any call in @held { call.id == id }
}

pub spec fn are_among(calls: [Call], others: [Call]) -> Bool {
  every call in calls {
    any other in others { identical(other, call) }
  }
}

// Whether a kept result or a held call has this object.
pub spec fn Pipeline.names(self, object: Object) -> Bool {
  (any id: CallId { @results.get(id) == :settled(:value(:object(object))) })
    or any call in @held { call.names(object) }
}

spec fn Call.names(self, object: Object) -> Bool {
  @target == :settled(:value(:object(object))) or @args.has(:settled(:value(:object(object))))
}

pub spec fn Call.has_list_from(self, id: CallId) -> Bool {
  @target.is_list_from(id) or any arg in @args { arg.is_list_from(id) }
}

spec fn Input.is_list_from(self, id: CallId) -> Bool {
  self is :settled(:value(:list(list))) and list.made_by == id
}

spec fn Turn.id(self) -> CallId {
  match self {
    :run(id, _, _, _, _) | :reject(id, _) => id
  }
}

spec fn Input.is_backed_by(self, unanswered: Set<CallId>) -> Bool {
  if self is :promised(id) { unanswered.has(id) }
}

spec fn Input.precedes(self, later: CallId) -> Bool {
  if self is :promised(id) { id < later }
}

spec fn Call.is_backed_by(self, unanswered: Set<CallId>) -> Bool {
  @target.is_backed_by(unanswered)
    and @target.precedes(@id)
    and every arg in @args { arg.is_backed_by(unanswered) and arg.precedes(@id) }
}

pub spec fn Call.has_input_that_failed_with(self, failure: Failure) -> Bool {
  @target == :settled(:failure(failure)) or @args.has(:settled(:failure(failure)))
}

pub spec fn Call.has_failed_input(self) -> Bool {
  @target is :settled(:failure(_)) or any arg in @args { arg is :settled(:failure(_)) }
}

pub spec fn Call.has_all_inputs(self) -> Bool {
  @target is :settled(:value(_)) and every arg in @args { arg is :settled(:value(_)) }
}

// Whether this is known to be a call on the object, alone or through a list.
spec fn Call.reaches(self, object: Object) -> Bool {
  if @is_each {
    @target is :settled(:value(:list(list))) and list.objects.has(object)
  } else {
    @target == :settled(:value(:object(object)))
  }
}

pub spec fn share_an_object(one: Call, other: Call) -> Bool {
  any object: Object { one.reaches(object) and other.reaches(object) }
}

// Whether a call that was sent earlier, to one of the same objects, has yet to begin.
spec fn is_behind(held: [Call], at: Int) -> Bool {
  any earlier in 0..at { share_an_object(held[earlier], held[at]) }
}

pub spec fn is_due(held: [Call], at: Int) -> Bool {
  held[at].has_failed_input() or (held[at].has_all_inputs() and not is_behind(held, at))
}

// A call fails only with the very failure of one of its inputs, and runs only on their values.
pub spec fn Turn.is_for(self, call: Call) -> Bool {
  match self {
    :reject(id, failure) => id == call.id and call.has_input_that_failed_with(failure)
    :run(id, method, target, args, is_each) => id == call.id
      and is_each == call.is_each
      and method == call.method
      and identical(call.target, Input.settled(:value(target)))
      and args.size == call.args.size
      and every at in 0..args.size { identical(call.args[at], Input.settled(:value(args[at]))) }
  }
}

spec fn Input.is_filled_from(self, before: Input, id: CallId, outcome: Outcome) -> Bool {
  identical(self, if before == :promised(id) { Input.settled(outcome) } else { before })
}

// The inputs that named call `id` now have its outcome, and nothing else has changed.
pub spec fn Call.is_filled_from(self, before: Call, id: CallId, outcome: Outcome) -> Bool {
  @id == before.id
    and @method == before.method
    and @is_each == before.is_each
    and @args.size == before.args.size
    and @target.is_filled_from(before.target, id, outcome)
    and every at in 0..@args.size { @args[at].is_filled_from(before.args[at], id, outcome) }
}

// How many of the calls from `start` up to `end` are on one of this call's objects.
spec fn sharing(calls: [Call], call: Call, start: Int, end: Int) -> Int {
  if not 0 <= start < end <= calls.size { return 0 }
  Int(share_an_object(calls[start], call)) + sharing(calls, call, start + 1, end)
}

spec fn Lookback.is_right(self, held: [Call], at: Int) -> Bool {
  @start <= at and @ahead == sharing(held, held[at], @start, at)
}

spec fn are_right(lookbacks: [Lookback], held: [Call]) -> Bool {
  lookbacks.size == held.size and every at in 0..held.size { lookbacks[at].is_right(held, at) }
}
