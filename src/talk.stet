// Handles one connection: it reads each line, parses it, and sends the reply.
import net
import shared_state
import server/listener
import ./boards { Name }
import ./state { Shared }
import ./values { Cause, Failure, Named }
import ./wire { Reply, Request }

const max_line_size = 8 << 10

pub const options: listener.Options = listener.Options { shutdown_timeout: 4s }

pub fn handle_connection(edit connection: listener.Connection) {
  loop {
    connection.mark_idle()  // A shutdown doesn't wait for a connection that is between requests.
    line = connection.read_line(max_line_size)

    // A bad line closes the connection, since the client may be speaking some other protocol.
    request = wire.parse(line) catch e {
      return connection.send(wire.encode_goodbye("bad_message", "{e}"))
    }

    connection.send(wire.encode(respond(request)))
  }
}

fn respond(request: Request) -> Reply {
  named = run(request) catch cause {
    return :failure(request.id, Failure { origin: request.id, cause })
  }

  :answer(request.id, named)
}

fn run(request: Request) -> Named fails Cause {
  if request.method != "create_board" { fail :no_such_method(:root) }
  [:text(text)] = request.args else fail :wrong_arguments
  name = Name.of(text) else fail :bad_name
  shared_state.change(Shared, (state, _) => state.create_board(name))
}

// The listener calls this whenever a connection ends, unless handle_connection returned normally.
pub fn send_goodbye(socket: net.Conn, reason: listener.EndReason) {
  goodbye = match reason {
    :full => wire.encode_goodbye("full", "the server has no room for this connection")
    :idle => wire.encode_goodbye("idle", "the connection was silent for too long")
    :draining => wire.encode_goodbye("shutting_down", "the server is shutting down")
    :too_long => wire.encode_goodbye("too_long", "a line has at most {max_line_size} bytes")
    :stopped(_) | :closed | :aborted => return
  }

  _ = Net.write(socket, goodbye)
}
