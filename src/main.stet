// boards --listen HOST:PORT
//
// Serves project boards as remote objects. README.md describes the protocol.

import cli
import net
import tasks
import server/listener
import ./runner
import ./session
import ./state { Shared }
import ./talk
import ./upkeep

// Nothing goes round the functions whose claims say when a call may run and an object may go.
claim never uses state.State.perform except [runner.Runner.run]
claim never uses runner.Runner.run except [session.Session.next_reply]
claim never uses state.State.let_go except [runner.Runner.let_go, state.leave]
claim never uses runner.Runner.let_go except [session.Session.sweep]

data Options is cli.Cli {
  listen: net.Address,  // where clients connect
}

// The exit code is 2 for a bad option, and 1 for any other failure.
fn main() {
  Options { listen: address } = cli.read<Options>("boards")
  with Shared = state.new() {
    has_listened = listener.serve(
      address.host,
      address.port,
      talk.options,
      port => Console.line("listening on {address.line_with_port(port)}"),
      connection => talk.handle_connection(edit connection),
      talk.send_goodbye,
      background: upkeep.run,
    )
    if not has_listened { tasks.quit(1) }
  }
}
