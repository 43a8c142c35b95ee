// Says whether a queued call is behind an earlier one. Comparing two lists can be slow, so a call
// looks back only as far as it has to, and never looks at the same calls again.
part of pipeline

// What a queued call has seen: `ahead` of the calls from `start` up to it are on one of its
// objects.
data Lookback { start: Size, ahead: Int = 0 }

// The object or the list that this call is known to be on.
fn QueuedCall.aim(self) -> read Value? {
  claim every object: Object {
    @reaches(object) == (result is some(aim) and aim.includes(object))
  }

  :settled(:value(target)) = @target else return none
  if @is_each == (target is :list(_)) { target } else { none }
}

fn QueuedCall.is_on_any_of(self, value: Value) -> Bool {
  claim result == any object: Object { @reaches(object) and value.includes(object) }

  @aim() is some(aim) and aim.overlaps(value)
}

fn QueuedCall.shares_with(self, other: QueuedCall) -> Bool {
  claim result == share_an_object(self, other)

  other.aim() is some(aim) and @is_on_any_of(aim)
}

// Returns whether the call at `at` is behind an earlier one.
fn Lookback.look_further(edit self, queued: [QueuedCall], at: Size) -> Bool {
  proved require at < queued.size and @is_right(queued, at)
  claim @is_right(queued, at) and result == is_behind(queued, at)

  while @ahead == 0 and @start > 0 {
    @start -= 1
    if queued[@start].shares_with(queued[at]) { @ahead += 1 }
  }

  @ahead > 0
}

fn leave_queue(edit queued: List<QueuedCall>, edit lookbacks: List<Lookback>, at: Size) {
  proved require are_right(lookbacks, queued) and at < queued.size
  claim are_right(lookbacks, queued)
  claim identical(queued[..], (old queued)[..at] + (old queued)[at + 1..])

  for later in at + 1..queued.size {
    invariant lookbacks.size == queued.size and every i in 0..queued.size {
      if at < i < later {
        lookbacks[i].has_lost((old lookbacks)[i], at, share_an_object(queued[at], queued[i]))
      } else {
        lookbacks[i] == (old lookbacks)[i]
      }
    }

    edit seen = lookbacks[later]
    if seen.start > at {
      seen.start -= 1
    } else if queued[at].shares_with(queued[later]) {
      seen.ahead -= 1
    }
  }

  _ = queued.remove(at)
  _ = lookbacks.remove(at)
  prove every i in 0..queued.size { lookbacks[i].is_right(queued, i) } by {
    was = if i < at { i } else { i + 1 }
    sharing_without(old queued, queued, at, queued[i], (old lookbacks)[was].start, was)
  }

  if should_trim_calls(queued.size) {
    queued.shrink_to_fit()
    lookbacks.shrink_to_fit()
  }
}

// Hands the outcome of call `id` to the inputs that name it. A call that learns its target from
// that begins to look back afresh, and is counted by those that have looked past it.
fn fill_queue(
  edit queued: List<QueuedCall>,
  edit lookbacks: List<Lookback>,
  id: CallId,
  outcome: Outcome,
) {
  proved require are_right(lookbacks, queued)
  claim are_right(lookbacks, queued) and are_filled_from(queued, old queued, id, outcome)

  count_joining(queued, edit lookbacks, id, outcome)
  for edit call in queued { call.fill(id, outcome) }

  prove every i in 0..queued.size { lookbacks[i].is_right(queued, i) } by {
    if (old queued)[i].target != :promised(id) {
      sharing_once_filled(old queued, queued, id, outcome, i, (old lookbacks)[i].start)
    }
  }
}

fn count_joining(
  queued: [QueuedCall],
  edit lookbacks: List<Lookback>,
  id: CallId,
  outcome: Outcome,
) {
  proved require are_right(lookbacks, queued)
  claim lookbacks.size == queued.size and every i in 0..queued.size {
    lookbacks[i].has_gained((old lookbacks)[i], queued, i, id, outcome)
  }

  if not queued.any(call => call.target == :promised(id)) { return }
  for at, call in queued {
    edit seen = lookbacks[at]
    if call.target == :promised(id) {
      seen = Lookback { start: at }
    } else if outcome is :value(value) {
      count = queued[seen.start..at].count(other => other.will_be_on(id, value))
      if count > 0 and call.is_on_any_of(value) { seen.ahead += count }
    }
  }
}

fn QueuedCall.will_be_on(self, id: CallId, value: Value) -> Bool {
  @target == :promised(id) and @is_each == (value is :list(_))
}
