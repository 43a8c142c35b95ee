// The terms in which a session's claims are stated. None of this is built into the server.
part of session

// The call that this is the answer to.
spec fn call_of(reply: Reply?) -> CallId? {
  if reply is some(:answer(id, _) | :failure(id, _)) { id } else { none }
}

// Each unanswered call, apart from the one that's `ending`, is either queued or waiting.
spec fn tracks_calls(pipeline: Pipeline, runner: Runner, ending: CallId?) -> Bool {
  every id: CallId {
    if pipeline.unanswered.has(id) and id != ending {
      pipeline.is_queued(id) != runner.is_waiting(id)
    } else {
      not pipeline.is_queued(id) and not runner.is_waiting(id)
    }
  }
}

// What the caller has been told, as the calls that name this result should see it.
spec fn Session.outcome_of(self, reply: Reply) -> Outcome? {
  match reply {
    :failure(_, failure) => :failure(failure)
    :answer(_, :text(text)) => :value(:text(text))
    :answer(_, :flag(flag)) => :value(:flag(flag))
    :answer(_, :object(issued)) => :value(:object(try @handles.object(issued.handle)))
    :answer(id, :list(_) | :each(_)) =>
      :value(if @lists.get(id) is some(list) { :list(list) } else { :other })
    :released(_, _) | :not_released(_, _) => none
  }
}

// A call with a failed input ends with that same failure. Any other can fail only in its own name.
spec fn is_fair(outcome: Outcome, id: CallId, queued: [QueuedCall]) -> Bool {
  if any call in queued { call.id == id and call.has_failed_input() } {
    outcome is :failure(failure)
      and any call in queued { call.id == id and call.has_input_that_failed_with(failure) }
  } else {
    if outcome is :failure(failure) { failure.origin == id }
  }
}

// A call that's no longer queued had all its inputs, and no earlier call on its object is still
// queued. Or else one of its inputs had failed, and it's the call that has just `ended`.
spec fn took_turns(before: [QueuedCall], after: Pipeline, ended: CallId?) -> Bool {
  every call in before {
    if not after.is_queued(call.id) {
      if call.has_failed_input() {
        call.id == ended
      } else {
        call.has_all_values() and not has_overtaken(call, before, after)
      }
    }
  }
}

spec fn has_overtaken(call: QueuedCall, before: [QueuedCall], after: Pipeline) -> Bool {
  any other in before {
    other.id < call.id and pipeline.share_an_object(other, call) and after.is_queued(other.id)
  }
}

// `queued` is the call as it was sent, with its names looked up, unless it's over a quota, or it
// would have to be queued while memory is short.
spec fn Session.takes_in(self, sent: SentCall, queued: QueuedCall, level: Level) -> Bool {
  meant = QueuedCall {
    id: sent.id,
    method: sent.method,
    target: @meaning(sent.id, sent.target),
    args: sent.args.map(arg => @meaning(sent.id, arg)),
    is_each: sent.target is :each(_),
  }

  queued.id == sent.id
    and queued.method == sent.method
    and if sent.args.size > 8 {
      queued.target == own_failure(sent.id, :over_limit(:arguments)) and queued.args.is_empty()
    } else if @pipeline.unanswered.size >= 1000 {
      queued.target == own_failure(sent.id, :over_limit(:unanswered)) and queued.args.is_empty()
    } else if level is not :roomy
        and not is_due(@pipeline.queued + [meant], @pipeline.queued.size) {
          queued.target == own_failure(sent.id, :out_of_memory) and queued.args.is_empty()
        } else {
          identical(queued.target, @meaning(sent.id, sent.target))
            and queued.is_each == (sent.target is :each(_))
            and queued.args.size == sent.args.size
            and every at in 0..sent.args.size {
              identical(queued.args[at], @meaning(sent.id, sent.args[at]))
            }
        }
}

spec fn Session.meaning(self, id: CallId, operand: Operand) -> Input {
  match operand {
    :root => :settled(:value(:object(root)))
    :literal(value) => :settled(:value(value))
    :result(earlier) | :each(earlier) if @pipeline.results.get(earlier) is some(input) => input
    :result(earlier) | :each(earlier) => own_failure(id, :no_such_result(earlier))
    :handle(handle) if @handles.object(handle) is some(object) => :settled(:value(:object(object)))
    :handle(handle) => own_failure(id, :no_such_handle(handle))
  }
}

spec fn own_failure(origin: CallId, cause: Cause) -> Input {
  :settled(:failure(Failure { origin, cause }))
}

// The reply says how many references are left, and the handle works for as long as any are.
spec fn has_released(
  before: Handles,
  after: Handles,
  handle: HandleId,
  count: Int,
  reply: Reply?,
) -> Bool {
  had = before.references(handle)
  left = after.references(handle)
  is_counted = if count <= had {
    left == had - count and reply == :released(handle, left)
  } else {
    left == had and reply == :not_released(handle, left)
  }

  is_counted
    and after.last == before.last
    and (left == 0 or after.object(handle) == before.object(handle))
    and every other: HandleId {
      other == handle
        or (after.references(other) == before.references(other)
          and after.object(other) == before.object(other))
    }
}

// Whether a result, or a call that has yet to be answered, has this object.
spec fn is_in_use(object: Object, pipeline: Pipeline, runner: Runner) -> Bool {
  pipeline.names(object) or runner.waits_on(object)
}

// Each list that can still be used is kept as it was made, and a kept result's isn't forgotten.
spec fn keeps_lists(lists: Lists, pipeline: Pipeline) -> Bool {
  (every id: CallId {
    if pipeline.results.get(id) is some(:settled(:value(:list(list)))) {
      list.made_by == id and identical(lists.get(id), some(list)) and not lists.forgotten.has(id)
    }
  })
    and (every call in pipeline.queued {
      if call.target is :settled(:value(:list(list))) {
        identical(lists.get(list.made_by), some(list))
      }
    })
    and every id: CallId {
      if lists.get(id) is not none { id <= pipeline.last_id and not pipeline.unanswered.has(id) }
    }
}

// These results are gone, and nothing else has changed.
spec fn has_forgotten(before: Pipeline, after: Pipeline, ids: [CallId]) -> Bool {
  identical(after.queued, before.queued)
    and identical(after.unanswered, before.unanswered)
    and after.last_id == before.last_id
    and every id: CallId {
      identical(after.results.get(id), if ids.has(id) { none } else { before.results.get(id) })
    }
}

// Whether the caller can still get a call to run on this, or has already sent one.
spec fn Session.can_name(self, object: Object) -> Bool {
  @handles.has(object)
    or is_in_use(object, @pipeline, @runner)
    or (any id: CallId {
      @pipeline.results.get(id) is some(input) and is_list_with(input, object)
    })
    or any call in @pipeline.queued { is_list_with(call.target, object) }
}

spec fn is_list_with(input: Input, object: Object) -> Bool {
  input is :settled(:value(:list(list))) and list.objects.has(object)
}

// Whether this was handed out to the session, alone or in a list, and it hasn't let go of it.
spec fn Session.holds(self, object: Object) -> Bool {
  is_held_singly(object, @handles, @released) or @lists.has_object(object)
}

// Whether the session holds this apart from any list.
spec fn is_held_singly(object: Object, handles: Handles, released: Set<Object>) -> Bool {
  handles.has(object) or released.has(object)
}

// Whether the session holds this, though its caller has no way left to name it.
spec fn Session.is_done_with(self, object: Object) -> Bool {
  @released.has(object)
    and not @handles.has(object)
    and not is_in_use(object, @pipeline, @runner)
    and not @lists.has_object(object)
}
