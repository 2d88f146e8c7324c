// Watches a client take the replies that its socket holds, and times the minute that it has for
// that. A reply counts as taken when the client's machine has received it.
import net
import tasks
import server/listener { EndReason }

// This is the same minute that the listener allows a client.
const stall_timeout = 60s

// A wait for room ends by itself for a client that keeps up, so these looks only time the minute.
const room_look_interval = 1s

pub type Delivery {
  taken: Int = 0,                 // the bytes that the client's machine had, at the last look
  pub readonly untaken: Int = 0,  // the bytes that the socket still held then
  minute_began: MonotonicTime,
}

pub fn Delivery.new() -> Delivery { Delivery { minute_began: Clock.monotonic() } }

pub fn Delivery.restart_minute(edit self) { @minute_began = Clock.monotonic() }

// Returns true if the client has taken something since the last look, which restarts its minute.
pub fn Delivery.look(edit self, socket: net.Conn) -> Bool {
  claim last Net.unacked_bytes returned count and count == @untaken
  claim never uses network except [Net.bytes_written, Net.unacked_bytes]

  @untaken = Net.unacked_bytes(socket)
  taken = Net.bytes_written(socket) - @untaken
  has_taken_more = taken > replace(edit @taken, taken)
  if has_taken_more { @restart_minute() }
  has_taken_more
}

pub fn Delivery.has_stalled(self) -> Bool { Clock.monotonic() - @minute_began >= stall_timeout }

// Waits until the socket has room for more replies or, if asked, has input. A client that stalls
// here is reset, since there's no room for an error either.
pub fn wait_for_client(socket: net.Conn, or_input: Bool) {
  claim never uses network except [Net.wait_for_any, Delivery.look]

  inputs: List<net.ConnId> = if or_input { [socket.id()] } else { [] }
  var delivery = Delivery()
  loop {
    // A socket only reports room once much of its buffer is free, so look for smaller steps too.
    _ = delivery.look(socket)
    if delivery.has_stalled() { fail EndReason.aborted }
    waited = tasks.limit_waits(room_look_interval, () => Net.wait_for_any(inputs, [socket.id()]))
    if waited is :ready(_) { return }
    if tasks.is_canceled() { fail EndReason.draining }
  }
}
