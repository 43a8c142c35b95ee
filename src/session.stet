// One connection's calls and handles. It knows nothing of sockets or JSON.
import shared_state
import ./boards { Name }
import ./handles { Handles }
import ./messages { Issued, Operand, Reply, Request }
import ./state { Shared }
import ./values { Cause, Failure, Named, root, Value }

pub type Session { handles: Handles = Handles.new() }

pub fn Session.new() -> Session { Session {} }

pub fn Session.receive(edit self, request: Request) -> Reply {
  match request {
    :call(call) => {
      named = @run(call) catch cause {
        return :failure(call.id, Failure { origin: call.id, cause })
      }

      :answer(call.id, @issue(named))
    }
    :release(handle, count) => {
      is_released = @handles.release(handle, count)
      left = @handles.references(handle)
      if is_released { :released(handle, left) } else { :not_released(handle, left) }
    }
  }
}

fn Session.resolve(self, operand: Operand) -> Value fails Cause {
  match operand {
    :literal(value) => value
    :handle(handle) => :object(@handles.object(handle) else fail :no_such_handle(handle))
  }
}

fn Session.run(self, call: messages.Call) -> Named fails Cause {
  :object(target) = @resolve(call.target) else panic("a target is the root or a handle")
  args = call.args.map(arg => @resolve(arg))
  if target != root or call.method != "create_board" { fail :no_such_method(target.kind) }
  [:text(text)] = args else fail :wrong_arguments
  name = Name.of(text) else fail :bad_name
  shared_state.change(Shared, (state, _) => state.create_board(name))
}

fn Session.issue(edit self, named: Named) -> Issued {
  Issued { handle: @handles.issue(named.object), kind: named.object.kind, name: named.name }
}
