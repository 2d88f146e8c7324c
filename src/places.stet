// Decides how many clients get a place, and which of them a full server may drop to make room.
import server/listener { EvictionPolicy }

// A client that's sent a row, or takes some of one, is spared for this long.
const spared_for = 60s

// A client's hold on its place. A full listener drops a client that sends too slowly, unless it has
// just written to that client. It doesn't see our writes, so we have to say who is getting rows.
pub type Hold { renewed: MonotonicTime? = none }

pub fn Hold.new() -> Hold { Hold {} }

pub fn Hold.renew(edit self) { @renewed = Clock.monotonic() }

pub fn Hold.eviction_policy(self) -> EvictionPolicy {
  if @renewed is some(at) and Clock.monotonic() - at < spared_for { :never } else { :unused }
}
