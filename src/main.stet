// roast-broker --listen HOST:PORT
//
// A STOMP 1.2 broker, which passes roast markers from the machines that send them to the displays
// and loggers that subscribe to them.

import cli
import net
import semaphore { Semaphore }
import tasks
import server/listener
import ./hub { Hub }
import ./talk
import ./turns { Turns }

data Options is cli.Cli {
  listen: net.Address,  // where clients connect
}

// The exit code is 2 for a bad option, and 1 for any other failure.
fn main() {
  Options { listen: address } = cli.read<Options>("roast-broker")
  with Hub = hub.new(), Turns = Semaphore.new(1) {
    has_listened = listener.serve(
      address.host,
      address.port,
      talk.options,
      port => Console.line("listening on {address.line_with_port(port)}"),
      connection => talk.handle_connection(edit connection),
      talk.send_goodbye,
    )
    if not has_listened { tasks.quit(1) }
  }
}
