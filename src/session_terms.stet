// The terms in which a session's claims are stated. None of this is built into the server.
part of session

// The call that this is the answer to.
spec fn call_of(reply: Reply?) -> CallId? {
  if reply is some(:answer(id, _) | :failure(id, _)) { id } else { none }
}

// Each unanswered call, apart from the one that's `ending`, is either held or waiting.
spec fn tracks_calls(pipeline: Pipeline, runner: Runner, ending: CallId?) -> Bool {
  every id: CallId {
    if pipeline.unanswered.has(id) and id != ending {
      pipeline.holds(id) != runner.is_waiting(id)
    } else {
      not pipeline.holds(id) and not runner.is_waiting(id)
    }
  }
}
