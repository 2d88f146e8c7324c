// Reads from a client and sends to it, without making either wait for the other.
//
// The listener's sends and reads each wait for just one of those. So replies go through an outbox,
// and the listener is only asked to read if there's input, or if no replies are waiting.
import net
import tasks
import server/listener { Connection, EndReason }
import ./outbox { Outbox }

// This is the same minute that the listener allows a client.
const stall_timeout = 60s

// This comes out of the 0.6 s that a shutdown keeps for last messages.
const last_flush_timeout = 200ms

const discard_size = 64 << 10

pub type Wire { pub readonly outbox: Outbox, last_row: MonotonicTime? = none }

pub fn Wire.new() -> Wire { Wire { outbox: Outbox() } }

pub fn Wire.send(edit self, connection: Connection, reply: [u8]) {
  // The reply goes in whole or not at all, after those before it.
  claim @outbox.added == old @outbox.added + reply or (fails and @outbox.added == old @outbox.added)

  // A client that's within its allowance is never waited for.
  claim if old @outbox.has_room() { wait_for_client never called }
  claim never uses network except [Outbox.flush, wait_for_client]

  while not @outbox.has_room() {
    wait_for_client(connection.socket, or_input: false)
    @outbox.flush(connection.socket)
  }

  // While there's input to work on, small replies are held back to be written together.
  is_worth_a_write = @outbox.add(reply)
  if is_worth_a_write or connection.buffered_size() == 0 { @outbox.flush(connection.socket) }
}

// A full listener spares a slow client that it has just written to, but it doesn't see our writes.
pub fn Wire.note_row_sent(edit self) {
  claim @outbox.added == old @outbox.added

  @last_row = Clock.monotonic()
}

pub fn Wire.read_line(edit self, edit connection: Connection, max_size: Size) -> List<u8> {
  claim @outbox.added == old @outbox.added
  claim if succeeds {
    connection.consumed
      == old connection.consumed + result + listener.line_ending(connection.had_crlf)
  }

  claim never uses network except [
    Connection.fill_buffer,
    Connection.read_line,
    Wire.flush_until_input,
  ]

  // The line's ending may take two more bytes.
  while not connection.buffered().has('\n') and connection.buffered_size() < max_size + 2 {
    if not @flush_until_input(edit connection) { break }
    connection.fill_buffer()
  }

  connection.mark_idle()  // A shutdown doesn't wait for a connection that is between requests.
  connection.read_line(max_size)
}

pub fn Wire.read_some(edit self, edit connection: Connection, max_size: Size) -> List<u8> {
  require 1 <= max_size <= 1 << 40
  claim @outbox.added == old @outbox.added
  claim if succeeds {
    1 <= result.size <= max_size and connection.consumed == old connection.consumed + result
  }

  claim fails == (Wire.flush_until_input failed or Connection.read_some failed)
  claim never uses network except [Connection.read_some, Wire.flush_until_input]

  // Finished rows go out before any more is taken from the socket.
  claim before Connection.read_some(now, _) {
    now.buffered_size() > 0 or Wire.flush_until_input returned _
  }

  if connection.buffered_size() == 0 { _ = @flush_until_input(edit connection) }
  connection.read_some(max_size)
}

// Returns true if there's input to read, or false once no replies are waiting.
fn Wire.flush_until_input(edit self, edit connection: Connection) -> Bool {
  claim @outbox.added == old @outbox.added and connection.consumed == old connection.consumed

  // Neither side is left waiting for the other.
  claim before wait_for_client(_, or_input) { or_input }
  claim if succeeds {
    Outbox.flush returned _
      and if result { last Net.peek returned :has_input | :broken } else { @outbox.is_empty() }
  }

  claim never uses network except [Outbox.flush, Net.peek, wait_for_client]

  is_getting_rows = @last_row is some(at) and Clock.monotonic() - at < stall_timeout
  connection.evict_when_full = if is_getting_rows { :never } else { :unused }
  loop {
    @outbox.flush(connection.socket)
    if @outbox.is_empty() { return false }
    if Net.peek(connection.socket) is not :quiet { return true }
    wait_for_client(connection.socket, or_input: true)
  }
}

// Sends all that's waiting, at the end of a connection.
pub fn Wire.finish(edit self, socket: net.Conn) {
  claim if succeeds { @outbox.written == old @outbox.added } else { fails :aborted }
  claim never uses network except [Wire.flush_all, wait_for_delivery]

  @flush_all(socket) catch :draining {}
  if tasks.is_canceled() {
    // A shutdown's time is up.
    tasks.uncanceled(last_flush_timeout, () => {
      @flush_all(socket) catch :draining { return }
      wait_for_delivery(socket)
    })
  }

  if not @outbox.is_empty() { fail EndReason.aborted }
}

// Once the server has exited, a byte from the client would reset it, and lose what's still in
// transit.
fn wait_for_delivery(socket: net.Conn) {
  claim never uses network except [Net.unacked_bytes]

  while Net.unacked_bytes(socket) > 0 and tasks.sleep(5ms) is :woke {}
}

// The client may not read until it has sent everything, so what it sends is thrown away.
fn Wire.flush_all(edit self, socket: net.Conn) {
  claim @outbox.added == old @outbox.added
  claim if succeeds { @outbox.is_empty() } else { fails :aborted | :draining }
  claim never uses network except [Outbox.flush, Net.read_some, wait_for_client]

  var discarded = List<u8>()
  loop {
    @outbox.flush(socket)
    if @outbox.is_empty() { return }
    discarded.clear()
    is_sending = Net.read_some(socket, edit discarded, discard_size) is :ok(_)
    wait_for_client(socket, or_input: is_sending)
  }
}

// Closing while a client is still sending would reset it, and lose the rows that it has yet to
// read. The listener only reads on for a few seconds, which isn't enough for a slow scan.
pub fn Wire.linger(self, edit connection: Connection) {
  claim never uses network except [Net.shutdown, Connection.read_some]

  if @last_row is none { return }
  Net.shutdown(connection.socket)
  loop {
    connection.mark_idle()
    _ = connection.read_some(discard_size) catch _ { return }
  }
}

// Waits until the socket has room for more replies or, if asked, has input.
fn wait_for_client(socket: net.Conn, or_input: Bool) {
  claim never uses network except [Net.wait_for_any, Net.unacked_bytes]

  inputs: List<net.ConnId> = if or_input { [socket.id()] } else { [] }
  var unacked = Net.unacked_bytes(socket), last_progress = Clock.monotonic()
  while tasks.limit_waits(1s, () => Net.wait_for_any(inputs, [socket.id()])) is not :ready(_) {
    if tasks.is_canceled() { fail EndReason.draining }

    // A socket only reports room once much of its buffer is free, so look for smaller steps too.
    if Net.unacked_bytes(socket) < unacked {
      unacked = Net.unacked_bytes(socket)
      last_progress = Clock.monotonic()
    }

    if Clock.monotonic() - last_progress >= stall_timeout { fail EndReason.aborted }
  }
}
