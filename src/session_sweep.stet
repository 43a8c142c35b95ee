// Lets go of the objects that a caller can no longer name. A release or a forget only notes what
// may have become such an object, since a result, a list or an unanswered call may still have it.
part of session

// Lets go of the objects that no handle, result or unanswered call names. That takes a pass over
// those, so it's done once for a batch of requests. Returns true if it has left some for next time.
pub fn Session.sweep(edit self) -> ignorable Bool {
  // It never lets go of an object that the caller could still name, alone or through a list.
  claim before Runner.let_go(_, objects) {
    every object in objects { not (old self).can_name(object) }
  }

  claim Session.let_go_of_released called
    or Runner.has_arrival returned true
    or ((old @released).is_empty() and (old @lists).forgotten.is_empty())

  claim identical(@pipeline, old @pipeline) and identical(@handles, old @handles)
  claim @runner.waits == old @runner.waits

  if (@released.is_empty() and @lists.forgotten.is_empty()) or @has_arrival() { return false }
  has_more = @drop_some_lists()
  @let_go_of_released()
  has_more
}

// Returns true if there are more that nothing names.
fn Session.drop_some_lists(edit self) -> Bool {
  claim identical(@pipeline, old @pipeline) and identical(@handles, old @handles)
  claim @runner.waits == old @runner.waits

  // An object that loses its list is left for `let_go_of_released`.
  claim every object: Object { @holds(object) == (old self).holds(object) }

  var unused = copy @lists.forgotten
  @pipeline.remove_queued_lists(edit unused)
  dropped = @lists.take_some(unused)
  add_unhandled(edit @released, dropped, @handles)
  dropped.size < unused.size
}

fn add_unhandled(edit released: Set<Object>, lists: [ObjectList], handles: Handles) {
  claim every object: Object {
    released.has(object)
      == ((old released).has(object)
        or (not handles.has(object) and any list in lists { list.objects.has(object) }))
  }

  for list in lists {
    for object in list.objects.value {
      if not handles.has(object) { released.add(object) }
    }
  }
}

fn Session.let_go_of_released(edit self) {
  // It lets go of exactly the objects that it's done with. An arrival may be for one of those.
  claim before Runner.let_go(_, objects) {
    last Runner.has_arrival returned false
      and every object: Object { objects.has(object) == (old self).is_done_with(object) }
  }

  claim Runner.let_go called or Runner.has_arrival returned true or (old @released).is_empty()

  // It still holds all the others, and nothing else changes.
  claim every object: Object {
    @holds(object)
      == ((old self).holds(object)
        and not (Runner.let_go called and (old self).is_done_with(object)))
  }

  claim identical(@pipeline, old @pipeline) and identical(@handles, old @handles)
  claim @runner.waits == old @runner.waits

  if @released.is_empty() or @has_arrival() { return }
  @released.retain(object => not @handles.has(object))
  var unused = copy @released
  @pipeline.remove_named(edit unused)
  @runner.remove_targets(edit unused)
  @released.retain(object => not unused.has(object))
  @released.shrink_to_fit()

  // An object that's in a list isn't looked at again until that list is dropped.
  @lists.remove_listed(edit unused)
  @runner.let_go(unused)
}
