// The terms in which the claims on answers are stated. None of this is built into the server.
part of answers

// `after` has one more reference for each that was `issued`, and no handle, whether it's live
// or was released, has come to mean something else.
pub spec fn has_issued(before: Handles, after: Handles, issued: [Issued]) -> Bool {
  after.last >= before.last and every handle: HandleId {
    after.references(handle)
        == before.references(handle) + issued.count(each => each.handle == handle)
      and (after.object(handle) == before.object(handle) or Int(handle) > before.last)
  }
}

// Each reference has its object's type and name, and a handle that leads to that object.
pub spec fn refer_to(issued: [Issued], found: [Named], handles: Handles) -> Bool {
  issued.size == found.size and every at in 0..found.size {
    handles.object(issued[at].handle) == found[at].object
      and issued[at].kind == found[at].object.kind
      and issued[at].name == found[at].name
  }
}

pub spec fn has_only_objects(answer: Answer<Named>) -> Bool {
  match answer {
    :text(_) | :flag(_) => false
    :object(_) | :list(_) => true
    :each(entries) => every entry in entries { has_only_objects(entry) }
  }
}

spec fn without_names(found: [Named]) -> [Object] { found.map(named => named.object) }

pub spec fn lists_exactly(list: ObjectList, found: [Named]) -> Bool {
  list.objects.value == without_names(found)
}
