// Sees a connection to its end, whether that's a refusal, a timeout, a full server or a shutdown.
//
// The listener's `:full` means two things. If a read fails with it, the client is being dropped to
// make room for another. If `end_connection` is given it, the client never had a place.
import net
import runtime
import tasks
import server/listener { Connection, EndReason }
import server/slots
import ./delivery { wait_for_client }
import ./ideal_reply { is_error_line }
import ./protocol { Refusal }
import ./talk { answer_requests }
import ./wire { Wire }

// This comes out of the 0.6 s that a shutdown keeps for last messages.
const last_flush_timeout = 200ms

// A dropped client holds its place until it has been told, so a new one may wait this long for it.
const dropped_timeout = 1s

// This is the same eight seconds that the listener allows a client after any other refusal.
const turned_away_timeout = 8s

// A shutdown can't cancel those eight seconds, so we look for one this often.
const shutdown_look_interval = 250ms

// A core stops accepting anyone while it's turning about 64 clients away, so we stay below that.
const turned_away: slots.Limit = slots.Limit { name: "turned_away", max_per_key: 48 }

const discard_size = 64 << 10

// These clients have no place, so they have to hold very little memory.
const turned_away_discard_size = 16 << 10

// The listener calls this for each client that gets a place.
pub fn handle_connection(edit connection: Connection) {
  // Unless the connection is cut off, every reply has been written when the listener takes over.
  claim fails :aborted or finish returned _
  claim before answer_requests { answer_requests never called and finish never called }
  claim before linger { finish returned _ }
  claim Wire.new.calls.size == 1
  claim before send_goodbye { finish returned _ and send_goodbye never called }
  claim if fails or linger called { send_goodbye never called }
  claim never uses network except [answer_requests, finish, linger, send_goodbye]

  var wire = Wire()
  answer_requests(edit connection, edit wire) catch reason {
    if reason is not :aborted { finish(connection.socket, edit wire) }
    if reason is :full { return drop_to_make_room(connection.socket) }
    fail reason
  }

  // The client has been refused, and its error is the last of its replies.
  finish(connection.socket, edit wire)
  linger(edit connection, edit wire)
}

// The listener calls this whenever a connection ends, unless handle_connection returned normally.
pub fn end_connection(socket: net.Conn, reason: EndReason) {
  claim before send_goodbye(_, told) { told == reason and send_goodbye never called }
  claim never uses network except [send_goodbye, linger_without_a_place]

  if reason is :full { turn_away(socket) } else { send_goodbye(socket, reason) }
}

// A new client is waiting for this one's place, so it gets no time to finish sending.
fn drop_to_make_room(socket: net.Conn) {
  tasks.limit_waits(dropped_timeout, () => send_goodbye(socket, :full))
}

// Nobody is waiting for a client that has no place, so it may finish sending.
fn turn_away(socket: net.Conn) {
  send_goodbye(socket, :full)
  linger_without_a_place(socket)
}

fn send_goodbye(socket: net.Conn, reason: EndReason) {
  // A connection that was cut off may be partway through a row, so it's sent nothing more.
  claim if reason is :stopped(_) | :aborted { Net.write never called }
  claim before Net.write(_, bytes) { is_error_line(bytes) and Net.write never called }
  claim never uses network except [Net.write]

  refusal: Refusal = match reason {
    :full => :busy
    :idle => :timed_out
    :draining => :shutting_down
    :too_long => :line_too_long
    :stopped(_) | :closed | :aborted => return
  }

  _ = Net.write(socket, protocol.error_line(refusal))
}

// Sends all that's waiting, at the end of a connection.
fn finish(socket: net.Conn, edit wire: Wire) {
  claim if succeeds { wire.outbox.written == old wire.outbox.added } else { fails :aborted }
  claim never uses network except [flush_all, wait_for_delivery]

  flush_all(socket, edit wire) catch :draining {}
  if tasks.is_canceled() {
    // A shutdown's time is up.
    tasks.uncanceled(last_flush_timeout, () => {
      flush_all(socket, edit wire) catch :draining { return }
      wait_for_delivery(socket)
    })
  }

  if not wire.outbox.is_empty() { fail EndReason.aborted }
}

// Once the server has exited, a byte from the client would reset it, and lose what's still in
// transit.
fn wait_for_delivery(socket: net.Conn) {
  claim never uses network except [Net.unacked_bytes]

  while Net.unacked_bytes(socket) > 0 and tasks.sleep(5ms) is :woke {}
}

// A client may not read until it has sent everything, so the three functions below throw its input
// away. Each does that for a different time:
// - `flush_all` goes on until the socket has been given every reply, even in a shutdown.
// - `linger` goes on while a refused client sends or takes something every minute. That client
//   still has a place, so it's read as any other is, and the listener can drop it or time it out.
// - `linger_without_a_place` goes on for eight seconds.
// The listener won't read for the first or the last, so they empty the socket into a Sink.

fn flush_all(socket: net.Conn, edit wire: Wire) {
  claim wire.outbox.added == old wire.outbox.added
  claim if succeeds { wire.outbox.is_empty() } else { fails :aborted | :draining }
  claim never uses network except [Wire.flush, Sink.discard, wait_for_client]

  var sink = Sink { read_size: discard_size }
  loop {
    wire.flush(socket)
    if wire.outbox.is_empty() { return }
    input = sink.discard(socket)
    wait_for_client(socket, or_input: input is not :ended)
  }
}

// Closing while a client is still sending would reset it, and lose the rows that it has yet to
// read. The listener only reads on for a few seconds, which isn't enough for a slow scan.
fn linger(edit connection: Connection, edit wire: Wire) {
  proved require wire.outbox.is_empty()
  claim Net.write_some never called
  claim never uses network except [Net.shutdown, Wire.read_some]

  if not wire.has_sent_a_row { return }
  Net.shutdown(connection.socket)
  loop {
    connection.mark_idle()
    _ = wire.read_some(edit connection, discard_size) catch _ { return }
  }
}

// This lets a client that's turned away get as far as reading its error. The listener only reads on
// for half a second, and cancels `on_end` after little more than one.
fn linger_without_a_place(socket: net.Conn) {
  claim never uses network except [Net.shutdown, Net.wait_for_any, Sink.discard]

  Net.shutdown(socket)
  core = runtime.read(:core) else 0  // It's none if there's only one.
  _ = slots.try_run(turned_away, "{core}", () => tasks.uncanceled(turned_away_timeout, () => {
    var sink = Sink { read_size: turned_away_discard_size }
    while tasks.yield_now() and not listener.is_draining() {
      input = sink.discard(socket)
      if input is :ended { return }
      if input is :quiet {
        _ = tasks.limit_waits(shutdown_look_interval, () => Net.wait_for_any([socket.id()], []))
      }
    }
  }))
}

// The buffer is kept between reads, since a socket only reads 4 KB into a new one.
type Sink { read_size: Size, buffer: List<u8> = [] }

type Input = flowing | quiet | ended

// Throws away some of what has arrived, without waiting.
fn Sink.discard(edit self, socket: net.Conn) -> Input {
  claim never uses network except [Net.read_some]

  @buffer.clear()
  match Net.read_some(socket, edit @buffer, @read_size) {
    :ok(0) => :quiet
    :ok(_) => :flowing
    :closed | :broken => :ended
  }
}
