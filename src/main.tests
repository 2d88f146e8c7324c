// Starts the server on a simulated network and clock, for the tests in scenes/.
import server/scenarios { close, write_bytes }
import ./client { SmallBuffer }
import ./replies { small_image }

const arguments: [Str] = ["--listen", "127.0.0.1:8090"]

// This runs the real `main`, which has no memory limit here, and so is never full.
pub fn with_server(scenario: fn()) { scenarios.run(main, settings: arguments, scenario) }

// To have a server that can fill up, this runs just `serve`. test/places.py tests how `main` counts
// the places.
pub fn with_places(place_count: Int, scenario: fn()) {
  scenarios.run(() => run_serve(place_count), settings: arguments, scenario)
}

// This runs `serve` with one place, for a client that takes its replies by `Client.sip`.
pub fn with_server_for_one_slow_reader(scenario: fn()) {
  scenarios.run(() => {
    with Net = SmallBuffer {} { run_serve(place_count: 1) }
  }, settings: arguments, scenario)
}

fn run_serve(place_count: Int) -> u8 {
  serve(cli.read<Options>("thumbnails").listen, place_count)
  0
}

// Sends bytes on the named connection, which stays open, and returns what arrives within a second.
pub fn send(connection: Str, bytes: [u8]) -> List<u8> { write_bytes(connection, bytes, 1s).bytes() }

// Returns what a new client is told, which then leaves.
pub fn try_a_newcomer() -> List<u8> {
  reply = send("newcomer", small_image)
  close("newcomer")
  reply
}
