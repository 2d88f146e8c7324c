// Decides how many clients get a place, and which of them a full server may drop to make room.
import cores
import tasks
import server/listener { EvictionPolicy }

// The largest request holds an 8 MB source row, 6.4 MB of totals, two copies of a finished row of
// 0.8 MB, and 5 MB of unread replies.
const memory_per_place = 24 << 20

// A connection that uses more than this is stopped, so it leaves room for that sum to be too low.
const connection_memory_limit = 2 * memory_per_place

// The listener shares just half of the memory among the places. With less than this no place fits,
// though the listener would still let one client in.
pub const min_memory = 2 * memory_per_place

// Unless it's given a number, the listener lets in extra clients on each core and from new
// addresses. So we ask it how many fit, and then give it that number.
pub fn count_that_fit() -> Int { listener_options(none).effective_max_connections() }

// A core can only drop its own clients to make room, so there are no more cores than places.
pub fn max_cores(place_count: Int) -> Int { min(cores.count(), place_count) }

// These are all of the settings that the listener runs with.
pub fn listener_options(place_count: Int?) -> listener.Options {
  listener.Options {
    max_connections: place_count,
    memory_per_connection: memory_per_place,
    files_per_connection: 0,
    behind_proxy: true,  // Otherwise a public address would get fewer places than a private one.
    limits: tasks.Limits { cpu: :per_slice(10s), memory: connection_memory_limit },
    shutdown_timeout: 4s,
  }
}

// A client that's sent a row, or takes some of one, is spared for this long.
const spared_for = 60s

// A client's hold on its place. A full listener drops a client that sends too slowly, unless it has
// just written to that client. It doesn't see our writes, so we have to say who is getting rows.
pub type Hold { renewed: MonotonicTime? = none }

pub fn Hold.new() -> Hold { Hold {} }

pub fn Hold.renew(edit self) { @renewed = Clock.monotonic() }

pub fn Hold.eviction_policy(self) -> EvictionPolicy {
  if @renewed is some(at) and Clock.monotonic() - at < spared_for { :never } else { :unused }
}
