// One connection's calls and handles. It knows nothing of sockets or JSON.
import shared_state
import ./handles { Handles }
import ./messages { Call, Issued, Operand, Reply, Request, Violation }
import ./methods
import ./pipeline { Input, Pipeline }
import ./state { Shared }
import ./values { Answer, CallId, Cause, Failure, Named, Value }

pub type Session { pipeline: Pipeline = Pipeline.new(), handles: Handles = Handles.new() }

pub fn Session.new() -> Session { Session {} }

// A call's reply comes from `next_reply`.
pub fn Session.receive(edit self, request: Request) -> Reply? fails Violation {
  match request {
    :call(call) => @submit(call)
    :forget(ids) => for id in ids { @pipeline.forget(id) }
    :release(handle, count) => {
      is_released = @handles.release(handle, count)
      left = @handles.references(handle)
      return if is_released { :released(handle, left) } else { :not_released(handle, left) }
    }
  }

  none
}

fn Session.submit(edit self, call: Call) fails Violation {
  Call { id, target, method, args } = call
  if id <= @pipeline.last_id { fail :id_not_increasing }
  @pipeline.submit(pipeline.Call {
    id,
    method,
    target: @resolve(id, target),
    args: args.map(arg => @resolve(id, arg)),
  })
}

// Names are looked up as a call arrives, so a later release or forget can't affect it.
fn Session.resolve(self, id: CallId, operand: Operand) -> Input {
  match operand {
    :literal(value) => :settled(:value(value))
    :result(earlier) => @pipeline.results.get(earlier) else broken(id, :no_such_result(earlier))
    :handle(handle) => {
      object = @handles.object(handle) else return broken(id, :no_such_handle(handle))
      :settled(:value(:object(object)))
    }
  }
}

fn broken(id: CallId, cause: Cause) -> Input { :settled(:failure(Failure { origin: id, cause })) }

// Runs the next call that's due, and returns its reply. Returns none when no call is due.
pub fn Session.next_reply(edit self) -> Reply? {
  match try @pipeline.next() {
    :reject(id, failure) => @reject(id, failure)
    :run(id, method, target, args) => {
      answer = {
        command = methods.check_call(method, target, args)
        shared_state.change(Shared, (state, _) => state.perform(command))
      } catch cause {
        return @reject(id, Failure { origin: id, cause })
      }

      @answer(id, answer)
    }
  }
}

fn Session.reject(edit self, id: CallId, failure: Failure) -> Reply {
  @pipeline.settle(id, :failure(failure))
  :failure(id, failure)
}

fn Session.answer(edit self, id: CallId, answer: Answer<Named>) -> Reply {
  @pipeline.settle(id, :value(as_value(answer)))
  :answer(id, match answer {
    :text(text) => :text(text)
    :flag(flag) => :flag(flag)
    :object(named) => :object(@issue(named))
    :list(objects) => :list(objects.map(named => @issue(named)))
  })
}

fn as_value(answer: Answer<Named>) -> Value {
  match answer {
    :text(text) => :text(text)
    :flag(flag) => :flag(flag)
    :object(named) => :object(named.object)
    :list(_) => :other
  }
}

fn Session.issue(edit self, named: Named) -> Issued {
  Issued { handle: @handles.issue(named.object), kind: named.object.kind, name: named.name }
}
