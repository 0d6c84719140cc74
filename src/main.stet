// storage-waits --listen HOST:PORT
//
// Collects storage request events from test phones, and reports who kept whom waiting. README.md
// describes the protocol.

import cli
import cores
import net
import tasks
import server/listener
import ./memory { Bookings }
import ./state { Shared }
import ./talk

data Options is cli.Cli {
  listen: net.Address,  // where phones and engineers connect
}

// The exit code is 2 for a bad option, and 1 for any other failure.
fn main() {
  Options { listen: address } = cli.read<Options>("storage-waits")
  core_count = cores.count()
  with Shared = state.new(), Bookings = memory.new(core_count) {
    cores.each(core_count, _ => {
      has_listened = listener.serve(
        address.host,
        address.port,
        talk.options,
        port => Console.line("listening on {address.line_with_port(port)}"),
        connection => talk.handle_connection(edit connection),
        talk.send_goodbye,
      )
      if not has_listened { tasks.quit(1) }
    })
  }
}
