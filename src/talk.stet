// Handles one connection: it reads requests, and sends each reply as soon as its call has ended.
import net
import tasks
import server/listener { Connection, EndReason }
import ./memory
import ./session { Session }
import ./wire

const max_line_size = 8 << 10
const max_write = 64 << 10
const batch_size = 60 << 10  // Replies are written once there are this many bytes, or no more.

// A caller may send this much before it reads any reply. There's no room to promise it to everyone,
// and from 60% of the memory limit, the listener stops at 64 KB.
const max_read_ahead = 4 << 20

pub const options: listener.Options = listener.Options {
  shutdown_timeout: 4s,
  request_read_timeout: 60s,
  files_per_connection: 0,
  memory_per_connection: 1 << 20,  // enough for a busy caller, though not for one at every quota

  // By default, busy callers run one after another, so one that needs a second turn would wait for
  // all of the others to finish.
  queues_new_callers: false,
}

// The caller broke the protocol. It may be speaking some other one, so its later lines mustn't run.
data Refused { goodbye: Text }

pub fn handle_connection(edit connection: Connection) {
  var session = Session.new(), has_input_ended = false
  loop {
    catch_up(edit connection, edit session) catch Refused(refused) {
      return send(edit connection, refused.goodbye)
    }

    // A caller that closes its sending side is still owed the answers to what it has sent.
    if has_input_ended {
      if not session.owes_answers() { return }
      wait_without_input(edit connection, session)
    } else {
      wait_for_work(edit connection, session) catch :closed { has_input_ended = true }
    }
  }
}

// Does all that can be done without more input, and sends the replies.
fn catch_up(edit connection: Connection, edit session: Session) {
  // It doesn't go back to waiting with an answer unsent, or before it has swept.
  claim if succeeds {
    last Session.next_reply returned none and after fill_batch returned _ { Session.sweep called }
  }

  loop {
    var output = ""
    filled = fill_batch(edit connection, edit session, edit output) catch refused {
      fail Refused { goodbye: output + refused.goodbye }
    }

    while session.sweep() { _ = tasks.yield_now() }
    if not filled { return }
    send(edit connection, output)
  }
}

// When memory is short, the listener resets a caller that pauses for two seconds in a larger write.
fn send(edit connection: Connection, output: Str) {
  for piece in output.bytes.chunks(max_write) {
    connection.send_while_reading(piece, max_read_ahead)
  }
}

// Returns false if there was nothing to do.
fn fill_batch(edit connection: Connection, edit session: Session, edit output: Text) -> Bool
    fails Refused {
  while output.size < batch_size {
    _ = tasks.yield_now()  // A long batch mustn't hold up other callers.
    level = memory.level()
    if session.next_reply(level) is some(reply) {
      output.add(wire.encode(reply))
      continue
    }

    line = take_line(edit connection) else return not output.is_empty()
    request = wire.parse(line) catch e {
      fail Refused { goodbye: wire.encode_goodbye("bad_message", "{e}") }
    }

    receipt = session.receive(request, level) catch violation {
      fail Refused { goodbye: wire.encode_violation(violation) }
    }

    if receipt is some(reply) { output.add(wire.encode(reply)) }
  }

  true
}

// Returns none if no whole line has arrived.
fn take_line(edit connection: Connection) -> List<u8>? fails Refused {
  (line, rest) = connection.buffered().first_items(max_line_size + 1).cut('\n')
  if line.size > max_line_size { fail Refused { goodbye: too_long() } }
  if rest is none { return none }
  taken = copy line
  connection.skip(taken.size + 1)
  taken
}

fn too_long() -> Text {
  wire.encode_goodbye("too_long", "a line has at most {max_line_size} bytes")
}

// A caller that holds anything may be silent for as long as it likes, since its handles have to
// stay usable. TCP keepalive drops a dead one.
fn wait_for_work(edit connection: Connection, session: Session) {
  connection.mark_idle()  // A shutdown doesn't wait for a connection that is between requests.
  timeout = if session.is_empty() { options.idle_timeout } else { time_to_deadline(session) }
  event = connection.wait_for_more_input_or(
    session.arrival_signal(),
    timeout,
    () => session.has_arrival(),
  )
  if event is :timed_out and session.is_empty() { fail EndReason.idle }
}

// Neither a shutdown nor a reset interrupts this wait, so it's kept short. If the caller has gone
// for good, a keepalive probe brings a reset.
fn wait_without_input(edit connection: Connection, session: Session) {
  connection.mark_idle()
  if listener.is_draining() { fail EndReason.draining }
  if Net.peek(connection.socket) is :broken { fail EndReason.aborted }
  timeout = min(time_to_deadline(session), 1s)
  _ = connection.wait_for(session.arrival_signal(), timeout, () => session.has_arrival())
}

fn time_to_deadline(session: Session) -> Duration {
  deadline = session.next_deadline() else return forever
  deadline - Clock.monotonic()
}

// The listener calls this whenever a connection ends, unless handle_connection returned normally.
pub fn send_goodbye(socket: net.Conn, reason: EndReason) {
  goodbye = match reason {
    :full => wire.encode_goodbye("full", "the server has no room for this connection")
    :idle => wire.encode_goodbye("idle", "the connection was silent for too long")
    :draining => wire.encode_goodbye("shutting_down", "the server is shutting down")
    :too_long => too_long()
    :stopped(_) | :closed | :aborted => return
  }

  _ = Net.write(socket, goodbye)
}
