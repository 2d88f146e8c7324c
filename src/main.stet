// thumbnails --listen HOST:PORT
//
// Crops and shrinks raw images to several sizes at once, row by row. README.md has the protocol.

must not panic

import cli
import cores
import net
import runtime
import tasks
import server/config
import server/listener
import ./talk

data Options is cli.Cli {
  listen: net.Address,  // where clients connect
}

// Connections get half of the memory, and the listener lets one in even if it doesn't fit.
const min_memory = 2 * talk.options.memory_per_connection

// The exit code is 2 for a bad option, and 1 for any other failure.
fn main() {
  Options { listen: address } = cli.read<Options>("thumbnails")

  if runtime.read(:memory_limit) is some(limit) and limit < min_memory {
    Log.line("the server needs {min_memory >> 20} MB of memory, and has {limit >> 20} MB")
    tasks.quit(1)
  }

  // Unless it's given a number, the listener lets in extra clients on each core and from new
  // addresses.
  places = talk.options.effective_max_connections()
  options = listener.Options { ..talk.options, max_connections: places }

  // Connections share nothing, so every core can serve its own. A core can only drop its own
  // clients to make room, so there are no more cores than places.
  cores.each(config.core_count(address.port, at_most: min(cores.count(), places)), _ => {
    has_listened = listener.serve(
      address.host,
      address.port,
      options,
      port => Console.line("listening on {address.line_with_port(port)}"),
      connection => talk.handle_connection(edit connection),
      talk.end_connection,
    )
    if not has_listened { tasks.quit(1) }
  })
}
