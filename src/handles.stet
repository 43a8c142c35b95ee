// One connection's handles. Each time an answer mentions an object, the caller is issued one more
// reference to that object's handle. Counting them makes it safe for a release to cross an answer
// on the wire: the answer's reference keeps the handle alive.
import sorted { SortedMap }
import ./values { HandleId, Object, ObjectId }

pub type Count = Int where it >= 1

data Entry { object: Object, references: Count }

// Objects have no order of their own.
type ObjectKey = (ObjectId, Int)

fn key(object: Object) -> ObjectKey { (object.id, Int(object.kind)) }

// A SortedMap's memory follows its size, where a Map's doubles at one call and never shrinks.
pub type Handles {
  entries: SortedMap<HandleId, Entry> = SortedMap.new(),
  by_object: SortedMap<ObjectKey, HandleId> = SortedMap.new(),
  pub readonly last: Int = 0,  // Numbers aren't reused, so a stale handle can't reach an object.
}
  claim @entries.is_valid() and @by_object.is_valid()
  claim every handle: HandleId {
    if @entries.get(handle) is some(entry) {
      Int(handle) <= @last and @by_object.get(key(entry.object)) == handle
    }
  }
  claim every object: Object {
    if @by_object.get(key(object)) is some(handle) { @entries.get(handle)?.object == object }
  }

pub fn Handles.new() -> Handles {
  claim result.size() == 0

  Handles {}
}

pub fn Handles.size(self) -> Size { @entries.size }

pub fn Handles.object(self, handle: HandleId) -> Object? {
  // A handle is usable exactly while it has references.
  claim (result is not none) == (@references(handle) > 0)

  @entries.get(handle)?.object
}

pub fn Handles.has(self, object: Object) -> Bool {
  claim result == any handle: HandleId { @object(handle) == object }

  @by_object.has(key(object))
}

pub fn Handles.references(self, handle: HandleId) -> Int { @entries.get(handle)?.references else 0 }

// Issues one reference to the object, and returns its handle.
pub fn Handles.issue(edit self, object: Object) -> HandleId {
  claim @object(result) == object and @references(result) == (old self).references(result) + 1
  claim every other: HandleId {
    other == result or @entries.get(other) == (old @entries).get(other)
  }

  // An object that has a handle gets that same one.
  claim every handle: HandleId {
    if (old self).object(handle) == object { result == handle }
  }

  claim every other: Object { @has(other) == (other == object or (old self).has(other)) }

  // No handle, whether it's live or was released long ago, comes to mean something else.
  claim (old self).object(result) == object or Int(result) > old @last
  claim @last >= old @last

  handle = @by_object.get(key(object)) else {
    @last += 1
    handle = HandleId(@last)
    _ = @by_object.put(key(object), handle)
    _ = @entries.put(handle, Entry { object, references: 1 })
    return handle
  }

  _ = @entries.put(handle, Entry { object, references: @references(handle) + 1 })
  handle
}

// Returns false, and releases nothing, if the handle has fewer references than that.
pub fn Handles.release(edit self, handle: HandleId, count: Count) -> Bool {
  claim result == (count <= (old self).references(handle))
  claim @references(handle) == (old self).references(handle) - if result { count } else { 0 }
  claim every other: HandleId {
    other == handle or @entries.get(other) == (old @entries).get(other)
  }

  claim @last == old @last

  // Nobody loses an object while they still have a reference to it.
  claim if count != (old self).references(handle) { @object(handle) == (old self).object(handle) }

  Entry { object, references } = @entries.get(handle) else return false
  if count > references { return false }
  if count < references {
    _ = @entries.put(handle, Entry { object, references: references - count })
  } else {
    _ = @entries.remove(handle)
    _ = @by_object.remove(key(object))
  }

  true
}
