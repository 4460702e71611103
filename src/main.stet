// oxbow --listen HOST:PORT
//
// Serves Oxbow, a board game for two, to clients that send and show lines of text.

import cli
import cores
import net
import semaphore
import tasks
import server/listener
import ./lobby { SharedLobby }
import ./talk

data Options is cli.Cli {
  listen: net.Address,  // where players connect
}

// The exit code is 2 for a bad option, and 1 for any other failure.
fn main() {
  Options { listen: address } = cli.read<Options>("oxbow")
  with SharedLobby = lobby.new(), talk.Searches = semaphore.Semaphore.new(cores.count()) {
    has_listened = listener.serve(
      address.host,
      address.port,
      talk.options,
      port => Console.line("listening on {address.line_with_port(port)}"),
      connection => talk.handle_connection(edit connection),
      talk.send_goodbye,
    )
    if not has_listened { tasks.quit(1) }
  }
}
