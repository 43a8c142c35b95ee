// The lists that one connection's calls have returned. Each keeps its objects, whatever becomes of
// their handles, until it has been forgotten and no queued call names it.
import sorted { SortedMap }
import ./id_set { IdSet }
import ./values { CallId, Object, ObjectList }

const objects_per_batch = 10_000
const few_objects = 100  // It's quicker to look these up in a list than to compare ids with it.

pub type Lists {
  by_call: SortedMap<CallId, ObjectList> = SortedMap.new(),
  pub readonly forgotten: Set<CallId> = Set(),  // those that only a queued call could still name
}
  claim @by_call.is_valid()
  claim every id in @forgotten { @get(id) is not none }

pub spec fn Lists.get(self, id: CallId) -> ObjectList? { @by_call.get(id) }

pub spec fn Lists.has_object(self, object: Object) -> Bool {
  any id: CallId { @get(id) is some(list) and list.objects.has(object) }
}

pub fn Lists.new() -> Lists {
  claim result.forgotten.is_empty() and every id: CallId { result.get(id) is none }

  Lists {}
}

// A result can be forgotten before its call has ended.
pub fn Lists.add(edit self, list: ObjectList, is_forgotten: Bool) {
  claim identical(@get(list.made_by), some(list))
  claim every id: CallId {
    id == list.made_by or identical(@get(id), (old self).get(id))
  }

  claim every id: CallId {
    @forgotten.has(id) == ((old @forgotten).has(id) or (id == list.made_by and is_forgotten))
  }

  _ = @by_call.put(list.made_by, list)
  if is_forgotten { @forgotten.add(list.made_by) }
}

// Does nothing if the call didn't return a list.
pub fn Lists.forget(edit self, id: CallId) {
  claim every other: CallId { identical(@get(other), (old self).get(other)) }
  claim every other: CallId {
    @forgotten.has(other) == ((old @forgotten).has(other) or (other == id and @get(id) is not none))
  }

  if @by_call.has(id) { @forgotten.add(id) }
}

// Removes and returns the first few of these lists. There may be no room to deal with the objects
// of them all at once.
pub fn Lists.take_some(edit self, ids: Set<CallId>) -> List<ObjectList> {
  claim @has_lost_only(old self, ids, result)

  var taken = List<ObjectList>(), object_count = 0
  for id in ids {
    invariant @has_lost_only(old self, ids, taken)

    if object_count >= objects_per_batch { break }
    list = @by_call.remove(id) else panic("a forgotten list is kept until it's taken")
    @forgotten.swap_remove(id)
    object_count += list.objects.size
    taken.push(list)
  }

  @forgotten.shrink_to_fit()
  taken
}

// Each list is as it was, unless it's one of `ids` and has been taken.
pub spec fn Lists.has_lost_only(
  self,
  before: Lists,
  ids: Set<CallId>,
  taken: [ObjectList],
) -> Bool {
  (every id: CallId {
    identical(@get(id), before.get(id))
      or (ids.has(id)
        and @get(id) is none
        and any list in taken { identical(before.get(id), some(list)) })
  })
    and (every list in taken {
      any id in ids { identical(before.get(id), some(list)) }
    })
    and every id in @forgotten {
      before.forgotten.has(id) and identical(@get(id), before.get(id))
    }
}

// Leaves only the objects that are in no list.
pub fn Lists.remove_listed(self, edit objects: Set<Object>) {
  claim every object: Object {
    objects.has(object) == ((old objects).has(object) and not @has_object(object))
  }

  ids = ids_of(objects)
  prove every entry in @by_call.entries() { identical(@get(entry.key), some(entry.value)) }
  for entry in @by_call.iter() {
    invariant every object: Object {
      objects.has(object)
        == ((old objects).has(object) and not any at in 0..@by_call.size - _rest.entries().size {
          @by_call.entries()[at].value.objects.has(object)
        })
    }

    if objects.is_empty() { return }
    if objects.size <= few_objects or entry.value.has_any_of(ids) {
      subtract(edit objects, entry.value)
    }
  }
}

fn ids_of(objects: Set<Object>) -> IdSet {
  claim every object in objects { result.contains(object.id) }

  var ids = IdSet.new()
  for object in objects { ids.add(object.id) }
  ids
}

// This goes through the smaller of the two.
fn subtract(edit objects: Set<Object>, list: ObjectList) {
  claim every object: Object {
    objects.has(object) == ((old objects).has(object) and not list.objects.has(object))
  }

  if objects.size <= list.objects.size {
    objects.retain(object => not list.has(object))
  } else {
    for object in list.objects.value { objects.swap_remove(object) }
  }
}
