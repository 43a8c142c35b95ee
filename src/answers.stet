// Turns the way that a call ended into what later calls get, and into what its caller is sent.
part answers_terms

import ./handles { Handles }
import ./messages { Issued }
import ./pipeline { Outcome }
import ./runner { Ending }
import ./values { Answer, CallId, HandleId, Named, Object, ObjectList, objects_in, objects_in_all }

// What the calls that name this result get.
pub fn as_outcome(id: CallId, ending: Ending) -> Outcome {
  claim match ending {
    :answer(:text(text)) => result == :value(:text(text))
    :answer(:flag(flag)) => result == :value(:flag(flag))
    :answer(:object(named)) => result == :value(:object(named.object))
    :answer(answer) if has_only_objects(answer) => result is :value(:list(list))
      and list.made_by == id
      and lists_exactly(list, objects_in(answer))
    :answer(_) => result is :value(:other)
    :failure(failure) => result == :failure(failure)
  }

  match ending {
    :answer(:text(text)) => :value(:text(text))
    :answer(:flag(flag)) => :value(:flag(flag))
    :answer(:object(named)) => :value(:object(named.object))
    :answer(answer) => {
      var objects = List<Object>()
      if answer is :list(found) { objects.reserve(found.size) }
      if not gather(edit objects, answer) { return :value(:other) }
      :value(:list(ObjectList(id, objects)))
    }
    :failure(failure) => :failure(failure)
  }
}

// Adds the answer's objects, from first to last. Returns false if it has a text or a boolean.
fn gather(edit objects: List<Object>, answer: Answer<Named>) -> Bool {
  claim result == has_only_objects(answer)
  claim if result { objects == old objects + without_names(objects_in(answer)) }

  match answer {
    :text(_) | :flag(_) => return false
    :object(named) => objects.push(named.object)
    :list(found) => for named in found { objects.push(named.object) }
    :each(entries) => for at, entry in entries {
      invariant objects == old objects + without_names(objects_in_all(entries[..at]))

      if not gather(edit objects, entry) { return false }
    }
  }

  true
}

// What the caller is sent: each object becomes one more reference to its handle.
pub fn issue_all(edit handles: Handles, answer: Answer<Named>) -> Answer<Issued> {
  claim has_issued(old handles, handles, objects_in(result))
  claim refer_to(objects_in(result), objects_in(answer), handles)
  claim every object: Object {
    if (old handles).has(object) { handles.has(object) }
  }

  claim match answer {
    :text(text) => result == :text(text)
    :flag(flag) => result == :flag(flag)
    :object(_) => result is :object(_)
    :list(_) => result is :list(_)
    :each(entries) => result is :each(issued) and issued.size == entries.size
  }

  claim if answer is :object(named) {
    handles.has(named.object)
      and result is :object(issued)
      and handles.object(issued.handle) == named.object
  }

  match answer {
    :text(text) => :text(text)
    :flag(flag) => :flag(flag)
    :object(named) => :object(issue(edit handles, named))
    :list(objects) => {
      var issued = List<Issued>()
      issued.reserve(objects.size)
      for at, named in objects {
        invariant has_issued(old handles, handles, issued)
        invariant refer_to(issued, objects[..at], handles)
        invariant every object: Object {
          if (old handles).has(object) { handles.has(object) }
        }

        issued.push(issue(edit handles, named))
      }

      :list(issued)
    }
    :each(entries) => {
      var issued = List<Answer<Issued>>()
      issued.reserve(entries.size)
      for at, entry in entries {
        invariant has_issued(old handles, handles, objects_in_all(issued))
        invariant refer_to(objects_in_all(issued), objects_in_all(entries[..at]), handles)
        invariant every object: Object {
          if (old handles).has(object) { handles.has(object) }
        }

        issued.push(issue_all(edit handles, entry))
      }

      :each(issued)
    }
  }
}

fn issue(edit handles: Handles, named: Named) -> Issued {
  Issued { handle: handles.issue(named.object), kind: named.object.kind, name: named.name }
}
