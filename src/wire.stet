// Reads from a client and sends to it, without making either wait for the other.
//
// The listener's sends and reads each wait for just one of those. So replies go through an outbox,
// and the listener is only asked to read if there's input, or if no replies are waiting. It's only
// left to time a client's silence once the client has taken every reply.
import net
import tasks
import server/listener { Connection, EndReason }
import ./delivery { Delivery, wait_for_client }
import ./outbox { Outbox }
import ./places { Hold }

// Nothing wakes us when a client takes a reply that the socket holds, so we look this often.
const look_interval = 250ms

pub type Wire {
  pub readonly outbox: Outbox,
  delivery: Delivery,
  hold: Hold,
  pub readonly has_sent_a_row: Bool = false,
}

pub fn Wire.new() -> Wire {
  Wire { outbox: Outbox(), delivery: Delivery(), hold: Hold() }
}

pub fn Wire.send(edit self, connection: Connection, reply: [u8]) {
  // The reply goes in whole or not at all, after those before it.
  claim @outbox.added == old @outbox.added + reply or (fails and @outbox.added == old @outbox.added)

  // A client that's within its allowance is never waited for.
  claim if old @outbox.has_room() { wait_for_client never called }
  claim never uses network except [Outbox.flush, wait_for_client]

  while not @outbox.has_room() {
    wait_for_client(connection.socket, or_input: false)
    @outbox.flush(connection.socket)
  }

  // While there's input to work on, small replies are held back to be written together.
  is_worth_a_write = @outbox.add(reply)
  if is_worth_a_write or connection.buffered_size() == 0 { @outbox.flush(connection.socket) }
}

// Writes as much as the socket has room for, without waiting.
pub fn Wire.flush(edit self, socket: net.Conn) {
  claim @outbox.added == old @outbox.added
  claim if fails { fails :aborted }
  claim never uses network except [Outbox.flush]

  @outbox.flush(socket)
}

pub fn Wire.note_row_sent(edit self) {
  claim @outbox.added == old @outbox.added

  @has_sent_a_row = true
  @hold.renew()
}

pub fn Wire.read_line(edit self, edit connection: Connection, max_size: Size) -> List<u8> {
  claim @outbox.added == old @outbox.added
  claim if succeeds {
    connection.consumed
      == old connection.consumed + result + listener.line_ending(connection.had_crlf)
  }

  claim never uses network except [
    Connection.fill_buffer,
    Connection.read_line,
    Wire.fill_and_guard_place,
    Wire.flush_until_input,
  ]

  while needs_more_for_line(connection, max_size) and @flush_until_input(connection.socket) {
    connection.fill_buffer()
  }

  connection.mark_idle()  // A shutdown doesn't wait for a connection that is between requests.
  while needs_more_for_line(connection, max_size) and @fill_and_guard_place(edit connection) {}
  connection.read_line(max_size)
}

// The line's ending may take two more bytes.
fn needs_more_for_line(connection: Connection, max_size: Size) -> Bool {
  not connection.buffered().has('\n') and connection.buffered_size() < max_size + 2
}

pub fn Wire.read_some(edit self, edit connection: Connection, max_size: Size) -> List<u8> {
  require 1 <= max_size <= 1 << 40
  claim @outbox.added == old @outbox.added
  claim if succeeds {
    1 <= result.size <= max_size and connection.consumed == old connection.consumed + result
  }

  claim fails
    == (Wire.flush_until_input failed
      or Wire.fill_and_guard_place failed
      or Connection.read_some failed)
  claim never uses network except [
    Connection.read_some,
    Wire.fill_and_guard_place,
    Wire.flush_until_input,
  ]

  // Finished rows go out before any more is taken from the socket.
  claim before Connection.read_some(now, _) {
    now.buffered_size() > 0 or Wire.flush_until_input returned _
  }

  claim before Wire.fill_and_guard_place { last Wire.flush_until_input returned false }

  if connection.buffered_size() == 0 and not @flush_until_input(connection.socket) {
    _ = @fill_and_guard_place(edit connection)
  }

  connection.read_some(max_size)
}

// Returns true if there's input to read, or false once no replies are waiting.
fn Wire.flush_until_input(edit self, socket: net.Conn) -> Bool {
  claim @outbox.added == old @outbox.added

  // Neither side is left waiting for the other.
  claim before wait_for_client(_, or_input) { or_input }
  claim if succeeds {
    Outbox.flush returned _
      and if result { last Net.peek returned :has_input | :broken } else { @outbox.is_empty() }
  }

  claim never uses network except [Outbox.flush, Net.peek, wait_for_client]

  loop {
    @outbox.flush(socket)
    if @outbox.is_empty() { return false }
    if Net.peek(socket) is not :quiet { return true }
    wait_for_client(socket, or_input: true)
  }
}

// Waits for input while the client takes what its socket holds. Returns true if it has buffered
// more, or false once the client has taken everything.
//
// A client can only be dropped to make room while the listener waits for its input. So this also
// tells the listener whether to spare it, in this wait and in the read that follows.
fn Wire.fill_and_guard_place(edit self, edit connection: Connection) -> Bool {
  claim @outbox == old @outbox and connection.consumed == old connection.consumed
  claim if succeeds and not result { last Net.unacked_bytes returned 0 }
  claim never uses network except [Connection.fill_buffer, Delivery.look]

  @delivery.restart_minute()
  connection.evict_when_full = @hold.eviction_policy()
  loop {
    // Taking the `ok` line alone doesn't earn a client its place.
    if @delivery.look(connection.socket) and @has_sent_a_row {
      @hold.renew()
      connection.evict_when_full = @hold.eviction_policy()
    }

    if @delivery.untaken == 0 { return false }
    if @delivery.has_stalled() { fail EndReason.idle }
    tasks.limit_waits(look_interval, () => connection.fill_buffer()) catch :idle { continue }
    return true
  }
}
