// Handles one connection: it reads each line, parses it, and sends the reply.
import net
import server/listener
import ./session { Session }
import ./wire

const max_line_size = 8 << 10

pub const options: listener.Options = listener.Options { shutdown_timeout: 4s }

pub fn handle_connection(edit connection: listener.Connection) {
  var session = Session.new()
  loop {
    connection.mark_idle()  // A shutdown doesn't wait for a connection that is between requests.
    line = connection.read_line(max_line_size)

    // A bad line closes the connection, since the client may be speaking some other protocol.
    request = wire.parse(line) catch e {
      return connection.send(wire.encode_goodbye("bad_message", "{e}"))
    }

    receipt = session.receive(request) catch violation {
      return connection.send(wire.encode_violation(violation))
    }

    if receipt is some(reply) { connection.send(wire.encode(reply)) }
    while session.next_reply() is some(reply) { connection.send(wire.encode(reply)) }
  }
}

// The listener calls this whenever a connection ends, unless handle_connection returned normally.
pub fn send_goodbye(socket: net.Conn, reason: listener.EndReason) {
  goodbye = match reason {
    :full => wire.encode_goodbye("full", "the server has no room for this connection")
    :idle => wire.encode_goodbye("idle", "the connection was silent for too long")
    :draining => wire.encode_goodbye("shutting_down", "the server is shutting down")
    :too_long => wire.encode_goodbye("too_long", "a line has at most {max_line_size} bytes")
    :stopped(_) | :closed | :aborted => return
  }

  _ = Net.write(socket, goodbye)
}
