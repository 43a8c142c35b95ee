// Counts, for each held call, the earlier ones that are on one of its objects. Two calls are
// compared only when one of them joins the line, leaves it or learns its target. So no step does
// more than compare one target with all of the others.
part of pipeline

// The object or the list that this call is known to be on.
fn Call.aim(self) -> read Value? {
  claim every object: Object {
    @reaches(object) == (result is some(aim) and aim.includes(object))
  }

  :settled(:value(target)) = @target else return none
  if @is_each == (target is :list(_)) { target } else { none }
}

fn Call.is_on_any_of(self, value: Value) -> Bool {
  claim result == any object: Object { @reaches(object) and value.includes(object) }

  @aim() is some(aim) and aim.overlaps(value)
}

fn count_sharing(earlier: [Call], call: Call) -> Int {
  claim result == sharing(earlier, call, earlier.size)

  aim = call.aim() else return 0
  var count = 0
  for at, other in earlier {
    invariant count == sharing(earlier, call, at)

    if other.is_on_any_of(aim) { count += 1 }
  }

  count
}

fn join_line(edit held: List<Call>, edit ahead: List<Int>, take call: Call) {
  proved require is_counted(held, ahead)
  claim is_counted(held, ahead) and identical(held, old held + [old call])

  ahead.push(count_sharing(held, call))
  held.push(call)
}

fn leave_line(edit held: List<Call>, edit ahead: List<Int>, at: Size) {
  proved require is_counted(held, ahead) and at < held.size
  claim is_counted(held, ahead) and identical(held[..], (old held)[..at] + (old held)[at + 1..])

  if held[at].aim() is some(aim) {
    for later in at + 1..held.size {
      if held[later].is_on_any_of(aim) { ahead[later] -= 1 }
    }
  }

  _ = held.remove(at)
  _ = ahead.remove(at)
  if is_time_to_shrink(held.size) {
    held.shrink_to_fit()
    ahead.shrink_to_fit()
  }
}

// Counts the line as it will be once the calls that name call `id` have this outcome.
fn count_again(held: [Call], edit ahead: List<Int>, id: CallId, outcome: Outcome) {
  :value(value) = outcome else return
  if not held.any(call => call.target == :promised(id)) or not value.overlaps(value) { return }

  // How many calls so far will be on one of its objects, and how many of those weren't before.
  var on_it = 0, joining = 0
  for at, call in held {
    if call.target == :promised(id) and call.is_each == (value is :list(_)) {
      ahead[at] = on_it
      on_it += 1
      joining += 1
    } else if call.is_on_any_of(value) {
      ahead[at] += joining
      on_it += 1
    }
  }
}
