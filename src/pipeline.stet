// Decides when each of one connection's calls may begin. It runs nothing itself: the caller takes a
// call with `next`, and reports how it ended with `settle`, at once or much later.
part pipeline_queue, pipeline_terms

import sorted { SortedMap }
import ./methods { Method }
import ./shrinking { should_trim_calls }
import ./values { CallId, Failure, Object, Value }

pub type Outcome = value(Value) | failure(Failure)

// A call's target, or one of its arguments.
pub type Input = promised(CallId) | settled(Outcome)

// A call whose handles and results have been looked up, and which has yet to begin.
pub data QueuedCall {
  id: CallId,
  method: Method?,
  target: Input,
  args: List<Input>,
  is_each: Bool = false,  // whether it's aimed at each object in its target
}

pub type Turn =
  | run(id: CallId, method: Method?, target: Value, args: List<Value>, is_each: Bool)
  | reject(id: CallId, failure: Failure)

pub type Pipeline {
  pub readonly queued: List<QueuedCall> = [],  // the calls that haven't begun, in the order sent
  pub readonly unanswered: Set<CallId> = Set(),

  lookbacks: List<Lookback> = [],  // one for each queued call
  stuck: Size = 0,                 // how many of the first queued calls are known not to be due

  // What later calls may still name. As with handles, this mustn't double, or keep its room.
  pub readonly results: SortedMap<CallId, Input> = SortedMap.new(),
  pub readonly last_id: CallId = CallId(0),
}
  claim every i in 0..@queued.size {
    every j in 0..i { @queued[j].id < @queued[i].id }
  }
  claim every call in @queued { call.id <= @last_id and @unanswered.has(call.id) }
  claim every id in @unanswered { id <= @last_id }
  claim are_right(@lookbacks, @queued)
  claim @stuck <= @queued.size and every at in 0..@stuck { not is_due(@queued, at) }

  // A call waits only for earlier calls that are still to be answered, so it can't be stranded.
  claim every call in @queued { call.is_backed_by(@unanswered) }
  claim @results.is_valid()
  claim every id: CallId {
    if @results.get(id) is some(:promised(its)) { its == id and @unanswered.has(id) }
  }

pub fn Pipeline.new() -> Pipeline { Pipeline {} }

pub fn Pipeline.submit(edit self, take call: QueuedCall) {
  require call.id > @last_id
  require @can_supply(call.target) and call.args.all(arg => @can_supply(arg))
  claim identical(@queued, old @queued + [old call]) and @last_id == old call.id
  claim every id: CallId {
    @unanswered.has(id) == (id == old call.id or (old @unanswered).has(id))
  }

  claim @results.get(old call.id) == :promised(old call.id)
  claim every id: CallId {
    id == old call.id or identical(@results.get(id), (old @results).get(id))
  }

  @last_id = call.id
  @unanswered.add(call.id)
  _ = @results.put(call.id, :promised(call.id))
  @lookbacks.push(Lookback { start: @queued.size })
  @queued.push(call)
}

pub fn Pipeline.can_supply(self, input: Input) -> Bool {
  if input is :promised(id) { @unanswered.has(id) } else { true }
}

// Whether this call, if it were submitted now, would have to wait for an input or for its turn.
pub fn Pipeline.would_queue(self, call: QueuedCall) -> Bool {
  claim result == not is_due(@queued + [call], @queued.size)

  if call.first_failure() is not none { return false }
  not call.are_inputs_settled() or @queued.any(other => other.shares_with(call))
}

// Moves on past one call that isn't due, and returns false if there's no such call before the next
// one that is. `next` does this too, but for all of them at once, which may take a while.
pub fn Pipeline.pass_a_stuck_call(edit self) -> Bool {
  claim identical(self, Pipeline { ..old self, lookbacks: @lookbacks, stuck: @stuck })
  claim result or @stuck == @queued.size or is_due(@queued, @stuck)

  if @stuck == @queued.size or @queued[@stuck].first_failure() is not none { return false }
  if @queued[@stuck].are_inputs_settled() and not @lookbacks[@stuck].look_further(@queued, @stuck) {
    return false
  }

  @stuck += 1
  true
}

// Takes the earliest call that may begin or has to fail.
pub fn Pipeline.next(edit self) -> Turn? {
  claim if result is some(turn) {
    any at in 0..(old @queued).size {
      turn.is_for((old @queued)[at])
        and is_due(old @queued, at)
        and (every earlier in 0..at { not is_due(old @queued, earlier) })
        and identical(@queued[..], (old @queued)[..at] + (old @queued)[at + 1..])
    }
  }

  claim if result is none {
    identical(@queued, old @queued) and every at in 0..@queued.size { not is_due(@queued, at) }
  }

  claim identical(self, Pipeline {
    ..old self,
    queued: @queued,
    lookbacks: @lookbacks,
    stuck: @stuck,
  })

  // No call is given out twice.
  claim if result is some(turn) {
    (old self).is_queued(turn.id()) and every id: CallId {
      @is_queued(id) == ((old self).is_queued(id) and id != turn.id())
    }
  }

  claim are_among(@queued, old @queued)

  // No call overtakes an earlier one on its object.
  claim if result is some(:run(id, _, _, _, _)) {
    every begun in old @queued {
      every call in @queued {
        if begun.id == id and share_an_object(call, begun) { call.id > id }
      }
    }
  }

  // Queued calls never just wait for each other. If none can go, some call has begun and not ended.
  claim if result is none and not @queued.is_empty() {
    any id in @unanswered {
      every call in @queued { call.id != id }
    }
  }

  while @pass_a_stuck_call() {}
  turn = (try @queued.get(@stuck)).turn()
  leave_queue(edit @queued, edit @lookbacks, @stuck)
  turn
}

// A call fails as soon as one input has, since it will never run. So it needn't wait its turn.
fn QueuedCall.turn(self) -> Turn {
  proved require @has_failed_input() or @has_all_values()
  claim result.is_for(self)

  if @first_failure() is some(failure) { return :reject(@id, failure) }
  target = @target.value() else panic("a call that's due has its target")
  :run(@id, @method, target, @args.filter_map(arg => arg.value()), @is_each)
}

// Whether each has a value or has failed, so that none is still promised.
fn QueuedCall.are_inputs_settled(self) -> Bool {
  @target is :settled(_) and @args.all(arg => arg is :settled(_))
}

fn QueuedCall.first_failure(self) -> Failure? {
  if @target is :settled(:failure(failure)) { return failure }
  for arg in @args {
    if arg is :settled(:failure(failure)) { return failure }
  }

  none
}

fn Input.value(self) -> Value? {
  if self is :settled(:value(value)) { value } else { none }
}

fn Input.object(self) -> Object? {
  if self is :settled(:value(:object(object))) { object } else { none }
}

// Hands the outcome of a call that `next` gave out to everything that names it.
pub fn Pipeline.settle(edit self, id: CallId, outcome: Outcome) {
  require @queued.all(call => call.id != id)
  claim every other: CallId { @is_queued(other) == (old self).is_queued(other) }
  claim @queued.size == (old @queued).size and @last_id == old @last_id
  claim every at in 0..@queued.size { @queued[at].is_filled_from((old @queued)[at], id, outcome) }
  claim every other: CallId {
    @unanswered.has(other) == (other != id and (old @unanswered).has(other))
  }

  claim every other: CallId {
    other == id or identical(@results.get(other), (old @results).get(other))
  }

  claim if (old @results).has(id) {
    identical(@results.get(id), some(Input.settled(outcome)))
  } else {
    not @results.has(id)
  }

  claim every object: Object {
    if @names(object) {
      (old self).names(object) or outcome == :value(:object(object))
    }
  }

  @unanswered.swap_remove(id)
  if should_trim_calls(@unanswered.size) { @unanswered.shrink_to_fit() }
  if @results.has(id) { _ = @results.put(id, :settled(outcome)) }
  if @queued[..@stuck].find_where(call => call.waits_for(id)) is some(first) { @stuck = first }
  fill_queue(edit @queued, edit @lookbacks, id, outcome)
}

fn QueuedCall.waits_for(self, id: CallId) -> Bool {
  @target == :promised(id) or @args.has(:promised(id))
}

fn QueuedCall.fill(edit self, id: CallId, outcome: Outcome) {
  claim @is_filled_from(old self, id, outcome)

  @target.fill(id, outcome)
  for edit arg in @args { arg.fill(id, outcome) }
}

fn Input.fill(edit self, id: CallId, outcome: Outcome) {
  if self == :promised(id) { self = :settled(outcome) }
}

// Later calls can't name this result. It makes no difference to those that already have.
pub fn Pipeline.forget(edit self, id: CallId) {
  claim not @results.has(id)
  claim identical(self, Pipeline { ..old self, results: @results })
  claim every other: CallId {
    other == id or identical(@results.get(other), (old @results).get(other))
  }

  _ = @results.remove(id)
}

// Leaves only the objects that no queued call or kept result names.
pub fn Pipeline.remove_named(self, edit objects: Set<Object>) {
  claim every object: Object {
    objects.has(object) == ((old objects).has(object) and not @names(object))
  }

  for entry in @results.iter() {
    invariant every object: Object {
      objects.has(object)
        == ((old objects).has(object) and not any at in 0..@results.size - _rest.entries().size {
          @results.entries()[at].value == :settled(:value(:object(object)))
        })
    }

    entry.value.remove_named(edit objects)
  }

  prove every entry in @results.entries() { identical(@results.get(entry.key), some(entry.value)) }
  for call in @queued { call.remove_named(edit objects) }
}

fn QueuedCall.remove_named(self, edit objects: Set<Object>) {
  claim every object: Object {
    objects.has(object) == ((old objects).has(object) and not @names(object))
  }

  @target.remove_named(edit objects)
  for arg in @args { arg.remove_named(edit objects) }
}

fn Input.remove_named(self, edit objects: Set<Object>) {
  if @object() is some(object) { objects.swap_remove(object) }
}

// Leaves only the calls whose lists are no input of a queued call.
pub fn Pipeline.remove_queued_lists(self, edit ids: Set<CallId>) {
  claim every id: CallId {
    ids.has(id) == ((old ids).has(id) and not any call in @queued { call.has_list_from(id) })
  }

  for call in @queued { call.remove_lists(edit ids) }
}

fn QueuedCall.remove_lists(self, edit ids: Set<CallId>) {
  claim every id: CallId {
    ids.has(id) == ((old ids).has(id) and not @has_list_from(id))
  }

  @target.remove_list(edit ids)
  for arg in @args { arg.remove_list(edit ids) }
}

fn Input.remove_list(self, edit ids: Set<CallId>) {
  if self is :settled(:value(:list(list))) { ids.swap_remove(list.made_by) }
}
