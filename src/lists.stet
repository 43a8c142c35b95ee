// The lists that one connection's calls have returned. Each keeps its objects, whatever becomes of
// their handles, until it has been forgotten and no held call names it.
import sorted { SortedMap }
import ./values { CallId, Object, ObjectList }

const objects_per_batch = 10_000

pub type Lists {
  by_call: SortedMap<CallId, ObjectList> = SortedMap.new(),
  pub readonly forgotten: Set<CallId> = Set(),  // those that only a held call could still name
}
  claim @by_call.is_valid()

pub spec fn Lists.get(self, id: CallId) -> ObjectList? { @by_call.get(id) }

pub spec fn Lists.has_object(self, object: Object) -> Bool {
  any id: CallId { @get(id) is some(list) and list.objects.has(object) }
}

pub fn Lists.new() -> Lists { Lists {} }

pub fn Lists.add(edit self, list: ObjectList) { _ = @by_call.put(list.made_by, list) }

// Does nothing if the call didn't return a list.
pub fn Lists.forget(edit self, id: CallId) {
  if @by_call.has(id) { @forgotten.add(id) }
}

// Removes and returns the first few of these lists. There may be no room to deal with the objects
// of them all at once.
pub fn Lists.take_some(edit self, ids: Set<CallId>) -> List<ObjectList> {
  var taken = List<ObjectList>(), object_count = 0
  for id in ids {
    if object_count >= objects_per_batch { break }
    list = @by_call.remove(id) else panic("a forgotten list is kept until it's taken")
    @forgotten.swap_remove(id)
    object_count += list.objects.size
    taken.push(list)
  }

  @forgotten.shrink_to_fit()
  taken
}

// Leaves only the objects that are in no list.
pub fn Lists.remove_listed(self, edit objects: Set<Object>) {
  for entry in @by_call.iter() {
    if objects.is_empty() { return }
    listed = entry.value.objects
    if objects.size <= listed.size {
      objects.remove_all(listed.value)
    } else {
      for object in listed.value { objects.swap_remove(object) }
    }
  }
}
