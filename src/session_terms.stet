// The terms in which a session's claims are stated. None of this is built into the server.
part of session

// The call that this is the answer to.
spec fn call_of(reply: Reply?) -> CallId? {
  if reply is some(:answer(id, _) | :failure(id, _)) { id } else { none }
}

// Each unanswered call, apart from the one that's `ending`, is either held or waiting.
spec fn tracks_calls(pipeline: Pipeline, runner: Runner, ending: CallId?) -> Bool {
  every id: CallId {
    if pipeline.unanswered.has(id) and id != ending {
      pipeline.holds(id) != runner.is_waiting(id)
    } else {
      not pipeline.holds(id) and not runner.is_waiting(id)
    }
  }
}

// What the caller has been told, as the calls that name this result should see it.
spec fn Session.outcome_of(self, reply: Reply) -> Outcome? {
  match reply {
    :failure(_, failure) => :failure(failure)
    :answer(_, :text(text)) => :value(:text(text))
    :answer(_, :flag(flag)) => :value(:flag(flag))
    :answer(_, :object(issued)) => :value(:object(try @handles.object(issued.handle)))
    :answer(_, :list(_)) => :value(:other)
    :released(_, _) | :not_released(_, _) => none
  }
}

// A call with a failed input ends with that same failure. Any other can fail only in its own name.
spec fn is_fair(outcome: Outcome, id: CallId, held: [pipeline.Call]) -> Bool {
  if any call in held { call.id == id and call.has_failed_input() } {
    outcome is :failure(failure)
      and any call in held { call.id == id and call.has_input_that_failed_with(failure) }
  } else {
    if outcome is :failure(failure) { failure.origin == id }
  }
}
