// Says whether a held call is behind an earlier one. Comparing two lists can be slow, so a call
// looks back only as far as it has to, and never looks at the same calls again.
part of pipeline

// What a held call has seen: `ahead` of the calls from `start` up to it are on one of its objects.
data Lookback { start: Size, ahead: Int = 0 }

// The object or the list that this call is known to be on.
fn Call.aim(self) -> read Value? {
  claim every object: Object {
    @reaches(object) == (result is some(aim) and aim.includes(object))
  }

  :settled(:value(target)) = @target else return none
  if @is_each == (target is :list(_)) { target } else { none }
}

fn Call.is_on_any_of(self, value: Value) -> Bool {
  claim result == any object: Object { @reaches(object) and value.includes(object) }

  @aim() is some(aim) and aim.overlaps(value)
}

fn Call.shares_with(self, other: Call) -> Bool {
  claim result == share_an_object(self, other)

  other.aim() is some(aim) and @is_on_any_of(aim)
}

// Returns whether the call at `at` is behind an earlier one.
fn Lookback.look_further(edit self, held: [Call], at: Size) -> Bool {
  proved require at < held.size and @is_right(held, at)
  claim @is_right(held, at) and result == is_behind(held, at)

  while @ahead == 0 and @start > 0 {
    invariant @is_right(held, at)

    @start -= 1
    if held[@start].shares_with(held[at]) { @ahead += 1 }
  }

  @ahead > 0
}

fn leave_line(edit held: List<Call>, edit lookbacks: List<Lookback>, at: Size) {
  proved require are_right(lookbacks, held) and at < held.size
  claim are_right(lookbacks, held)
  claim identical(held[..], (old held)[..at] + (old held)[at + 1..])

  for later in at + 1..held.size {
    edit seen = lookbacks[later]
    if seen.start > at {
      seen.start -= 1
    } else if held[at].shares_with(held[later]) {
      seen.ahead -= 1
    }
  }

  _ = held.remove(at)
  _ = lookbacks.remove(at)
  if is_time_to_shrink(held.size) {
    held.shrink_to_fit()
    lookbacks.shrink_to_fit()
  }
}

// Counts in the calls whose target is about to be this outcome of call `id`.
fn join_line(held: [Call], edit lookbacks: List<Lookback>, id: CallId, outcome: Outcome) {
  :value(value) = outcome else return
  if not held.any(call => call.target == :promised(id)) { return }
  for at, call in held {
    edit seen = lookbacks[at]
    if call.target == :promised(id) {
      seen = Lookback { start: at }
    } else {
      joining = held[seen.start..at].count(other => other.will_be_on(id, value))
      if joining > 0 and call.is_on_any_of(value) { seen.ahead += joining }
    }
  }
}

fn Call.will_be_on(self, id: CallId, value: Value) -> Bool {
  @target == :promised(id) and @is_each == (value is :list(_))
}
