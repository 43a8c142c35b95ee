// What calls take and return, and why they fail.
import ./id_set { IdSet }

// The caller numbers its calls, and each has a larger number than the one before.
pub type CallId = distinct Int

// One connection.
pub type ClientId = distinct Int

// What one connection calls an object.
pub type HandleId = distinct Int

// This is never reused, and never shown to a caller.
pub type ObjectId = distinct Int

pub type Kind = root | board | column | card | checklist | item

pub data Object { id: ObjectId, kind: Kind }

pub const root = Object { id: ObjectId(0), kind: :root }

// The objects in a call's answer. All the calls that name the list share them.
pub type ObjectList {
  pub readonly made_by: CallId,
  pub readonly objects: Frozen<List<Object>>,  // in order, and as often as the answer had them
  ids: Frozen<IdSet>,
}
  claim every object in @objects.value { object.kind == @objects[0].kind }
  claim every id: ObjectId {
    @ids.contains(id) == any object in @objects.value { object.id == id }
  }

pub fn ObjectList.new(made_by: CallId, in_order: [Object]) -> ObjectList {
  claim result.made_by == made_by and result.objects.value == in_order

  var ids = IdSet.new()
  for object in in_order {
    if object.kind != in_order[0].kind { panic("a list's objects are all of one kind") }
    ids.add(object.id)
  }

  ObjectList { made_by, objects: Frozen.of(copy in_order), ids: Frozen.of(ids) }
}

// This is quick, where `objects.has` goes through them all.
pub fn ObjectList.has(self, object: Object) -> Bool {
  claim result == @objects.has(object)

  @ids.has(object.id) and object.kind == @objects[0].kind
}

pub fn ObjectList.has_any_of(self, ids: IdSet) -> Bool {
  claim result == any object in @objects.value { ids.contains(object.id) }

  @ids.overlaps(ids)
}

fn ObjectList.overlaps(self, other: ObjectList) -> Bool {
  claim result == any object: Object { @objects.has(object) and other.objects.has(object) }

  prove every object in @objects.value { @ids.contains(object.id) }
  @ids.overlaps(other.ids.value) and @objects[0].kind == other.objects[0].kind
}

// `other` is anything that no call can use, such as a null.
pub type Value = text(Text) | number(Int) | flag(Bool) | object(Object) | list(ObjectList) | other

pub spec fn Value.includes(self, object: Object) -> Bool {
  self == :object(object) or (self is :list(list) and list.objects.has(object))
}

pub fn Value.overlaps(self, other: Value) -> Bool {
  claim result == any object: Object { @includes(object) and other.includes(object) }

  match self {
    :object(mine) if other is :object(its) => mine == its
    :object(mine) if other is :list(its) => its.has(mine)
    :list(mine) if other is :object(its) => mine.has(its)
    :list(mine) if other is :list(its) => mine.overlaps(its)
    else => false
  }
}

pub data Named { object: Object, name: Text }

// What a call returns. `T` stands for an object, and `each` has an entry for each object of a list.
pub type Answer<T> = text(Text) | flag(Bool) | object(T) | list(List<T>) | each(List<Answer<T>>)

pub spec fn objects_in<T>(answer: Answer<T>) -> [T] {
  match answer {
    :object(object) => [object]
    :list(objects) => objects
    :each(entries) => objects_in_all(entries)
    :text(_) | :flag(_) => []
  }
}

pub spec fn objects_in_all<T>(entries: [Answer<T>]) -> [T] {
  if entries.is_empty() { return [] }
  objects_in_all(entries[..entries.size - 1]) + objects_in(entries[entries.size - 1])
}

// The server's quotas. The first two are shared by everyone, and the rest are each connection's.
pub table Limit | max: Int  | what: Str {
  objects       | 1_000_000 | "objects on the server"
  children      | 10_000    | "objects directly in one object"
  handles       | 100_000   | "handles on a connection"
  unanswered    | 1_000     | "unanswered calls on a connection"
  results       | 10_000    | "results that haven't been forgotten"
  arguments     | 8         | "arguments in a call"
  answer        | 10_000    | "objects in an answer"
}

pub type Cause =
  | no_such_handle(HandleId)
  | no_such_result(CallId)
  | not_an_object
  | not_a_list
  | no_such_method(Kind)
  | wait_on_each
  | wrong_arguments(signature: Text)
  | bad_name
  | bad_timeout
  | name_taken(Kind)
  | not_found(Kind)
  | timed_out(Kind)
  | removed
  | no_parent
  | over_limit(Limit)
  | out_of_memory

// `origin` is the call in which things first went wrong.
pub data Failure { origin: CallId, cause: Cause }
