// thumbnails --listen HOST:PORT
//
// Crops and shrinks raw images to several sizes at once, row by row. README.md has the protocol.

must not panic

import cli
import cores
import net
import runtime
import tasks
import server/config
import server/listener
import ./ending
import ./places { min_memory }

data Options is cli.Cli {
  listen: net.Address,  // where clients connect
}

// The exit code is 2 for a bad option, and 1 for any other failure.
fn main() {
  Options { listen: address } = cli.read<Options>("thumbnails")

  if runtime.read(:memory_limit) is some(limit) and limit < min_memory {
    Log.line("the server needs {min_memory >> 20} MB of memory, and has {limit >> 20} MB")
    tasks.quit(1)
  }

  // Connections share nothing, so every core can serve its own.
  place_count = places.count_that_fit()
  core_count = config.core_count(address.port, at_most: places.max_cores(place_count))
  cores.each(core_count, _ => serve(address, place_count))
}

// Serves clients on one core, until a shutdown. The places are shared among all of the cores.
fn serve(address: net.Address, place_count: Int) {
  has_listened = listener.serve(
    address.host,
    address.port,
    places.listener_options(place_count),
    port => Console.line("listening on {address.line_with_port(port)}"),
    connection => ending.handle_connection(edit connection),
    ending.end_connection,
  )
  if not has_listened { tasks.quit(1) }
}
