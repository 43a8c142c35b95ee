// One connection's calls and handles. It knows nothing of sockets or JSON.
import shared_state
import ./handles { Handles }
import ./messages { Issued, Operand, Reply, Request }
import ./methods
import ./state { Shared }
import ./values { Answer, Cause, Failure, Named, Value }

pub type Session { handles: Handles = Handles.new() }

pub fn Session.new() -> Session { Session {} }

pub fn Session.receive(edit self, request: Request) -> Reply {
  match request {
    :call(call) => {
      answer = @run(call) catch cause {
        return :failure(call.id, Failure { origin: call.id, cause })
      }

      :answer(call.id, @issue_all(answer))
    }
    :release(handle, count) => {
      is_released = @handles.release(handle, count)
      left = @handles.references(handle)
      if is_released { :released(handle, left) } else { :not_released(handle, left) }
    }
  }
}

fn Session.resolve(self, operand: Operand) -> Value fails Cause {
  match operand {
    :literal(value) => value
    :handle(handle) => :object(@handles.object(handle) else fail :no_such_handle(handle))
  }
}

fn Session.run(self, call: messages.Call) -> Answer<Named> fails Cause {
  target = @resolve(call.target)
  command = methods.check_call(call.method, target, call.args.map(arg => @resolve(arg)))
  shared_state.change(Shared, (state, _) => state.perform(command))
}

fn Session.issue_all(edit self, answer: Answer<Named>) -> Answer<Issued> {
  match answer {
    :text(text) => :text(text)
    :flag(flag) => :flag(flag)
    :object(named) => :object(@issue(named))
    :list(objects) => :list(objects.map(named => @issue(named)))
  }
}

fn Session.issue(edit self, named: Named) -> Issued {
  Issued { handle: @handles.issue(named.object), kind: named.object.kind, name: named.name }
}
