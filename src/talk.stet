// Handles one connection: it reads each request, and sends the replies.
part proofs/talk

import net
import tasks
import server/listener
import ./geometry { max_side }
import ./ideal_reply {
  is_error_line, replies_owed, rows_covered, rows_finished_by, rows_owed, rows_read, spells,
}
import ./pixel { pixel_size }
import ./protocol { Refusal, Request, Version }
import ./shrinker { Shrinker }

// The largest request holds a 4 MB source row, 6.4 MB of sums, and a finished row to send.
const max_request_memory = 16 << 20

// This comes out of the 0.6 s that a shutdown keeps for last messages.
const last_flush_timeout = 200ms

pub const options: listener.Options = listener.Options {
  shutdown_timeout: 4s,
  limits: tasks.Limits { cpu: :per_slice(10s), memory: 2 * max_request_memory },
  memory_per_connection: max_request_memory,
  files_per_connection: 0,
}

pub fn handle_connection(edit connection: listener.Connection) {
  // An image is shrunk as the line before it asks, and each line gets one answer.
  claim before shrink_image(_, request) {
    last protocol.parse_request returned parsed
      and parsed == request
      and shrink_image.calls.size + 1 == listener.Connection.read_line.calls.size
  }

  claim before protocol.parse_request(line) { last listener.Connection.read_line returned line }

  // After an image fails, its pixels are never taken for a request.
  claim before listener.Connection.read_line {
    shrink_image never failed
      and shrink_image.calls.size == listener.Connection.read_line.calls.size
  }

  // Apart from images, all that's sent is one refusal, which comes last.
  claim before refuse {
    refuse never called and (protocol.parse_request failed or shrink_image failed)
  }

  claim never uses network except [listener.Connection.read_line, shrink_image, refuse]

  loop {
    connection.mark_idle()  // A shutdown doesn't wait for a connection that is between requests.
    line = connection.read_line(protocol.max_line_size)

    // A refusal closes the connection, since the bytes that follow may be pixels.
    shrink_image(edit connection, protocol.parse_request(line)) catch Refusal(refusal) {
      return refuse(edit connection, refusal)
    }
  }
}

fn refuse(edit connection: listener.Connection, refusal: Refusal) {
  claim before listener.Connection.send(_, bytes) { is_error_line(bytes) }
  claim never uses network except [listener.Connection.send]

  connection.send(protocol.error_line(refusal))
}

fn shrink_image(edit connection: listener.Connection, request: Request) {
  // Whatever is sent is the next reply that's owed for the bytes that have been read.
  claim before listener.Connection.send(now, bytes) {
    rows = rows_read(request, old connection.consumed, now.consumed)
    replies_owed(request, rows.size).get(listener.Connection.send.calls.size) is some(reply)
      and spells(bytes, reply, request, rows)
  }

  // No reply waits for a later source row.
  claim before read_row(now, _, size) {
    rows = rows_read(request, old connection.consumed, now.consumed)
    size == 4 * request.source.width
      and listener.Connection.send.calls.size == replies_owed(request, rows.size).size
  }

  // In the end, it has read just this image, and sent all of its replies.
  claim if succeeds {
    connection.consumed.size
        == old connection.consumed.size + 4 * request.source.width * request.source.height
      and listener.Connection.send.calls.size == replies_owed(request, request.source.height).size
  }

  // Nothing follows a reply that failed, and it only gives up if the connection ends.
  claim before listener.Connection.send { listener.Connection.send never failed }
  claim fails == (listener.Connection.send failed or read_row failed or let_others_run failed)
  claim never uses network except [listener.Connection.send, listener.Connection.flush, read_row]

  // If it gives up on a connection that still works, every reply has gone out and is marked as
  // whole, so the listener can tell the client why.
  claim if fails
      and listener.Connection.send never failed
      and listener.Connection.flush never failed
      and read_row never failed {
    after listener.Connection.send returned _ {
      listener.Connection.flush returned _ and listener.Connection.mark_idle called
    }
  }

  // Other clients and a shutdown get their turn before each version of each row.
  claim before Shrinker.add_row { Shrinker.add_row.calls.size < let_others_run.calls.size }

  spec earlier = connection.consumed
  connection.send(protocol.promise_line(request))

  var shrinkers = request.versions.map(version => Shrinker(version.plan)), row = List<u8>()
  spec var rows = List<List<u8>>()
  for y in 0..request.source.height {
    invariant rows.size == y and rows == rows_read(request, earlier, connection.consumed)
    invariant connection.consumed.size == earlier.size + y * 4 * request.source.width
    invariant every at in 0..shrinkers.size { has_seen(shrinkers[at], request.versions[at], rows) }
    invariant listener.Connection.send.calls.size == 1 + rows_owed(request.versions, y).size
    invariant Shrinker.add_row.calls.size == let_others_run.calls.size

    spec consumed = connection.consumed
    read_row(edit connection, edit row, request.source.width * pixel_size)
    proof reading_a_row(request, earlier, consumed, row, y)
    spec above = rows
    spec rows = rows + [row]
    for at, version in request.versions {
      invariant connection.consumed == consumed + row
      invariant shrinkers.size == request.versions.size
      invariant every done in 0..at { has_seen(shrinkers[done], request.versions[done], rows) }
      invariant every later in at..shrinkers.size {
        has_seen(shrinkers[later], request.versions[later], above)
      }

      invariant listener.Connection.send.calls.size
        == 1
          + rows_owed(request.versions, y).size
          + rows_finished_by(request.versions[..at], y).size
      invariant Shrinker.add_row.calls.size == let_others_run.calls.size

      let_others_run(edit connection)
      proof the_next_reply(request, y, at)
      proof covered_rows_are_given(shrinkers[at])
      output = shrinkers[at].add_row(row)
      proof covered_rows_are_given(shrinkers[at])
      if output is some(finished) { connection.send(protocol.row_frame(version.label, finished)) }
    }
  }

  connection.send(protocol.done_line)
}

// The widest row takes long enough, in many sizes, to hold up other clients.
fn let_others_run(edit connection: listener.Connection) {
  claim connection.consumed == old connection.consumed
  claim if fails and listener.Connection.flush never failed {
    listener.Connection.flush returned _ and listener.Connection.mark_idle called
  }

  if tasks.yield_now() { return }

  // A shutdown's time is up. The listener resets a client that seems to be partway through a reply.
  tasks.uncanceled(last_flush_timeout, () => connection.flush())
  connection.mark_idle()
  fail listener.EndReason.draining
}

// This reads in pieces, because a large `read_exact` that's cut short leaves no way to reply.
fn read_row(edit connection: listener.Connection, edit row: List<u8>, size: Size) {
  require size <= max_side * pixel_size
  claim if succeeds {
    row.size == size and connection.consumed == old connection.consumed + row
  }

  claim fails == (listener.Connection.flush failed or listener.Connection.read_some failed)
  claim never uses network except [listener.Connection.flush, listener.Connection.read_some]

  // Finished rows go out before any more is taken from the socket.
  claim before listener.Connection.read_some(now, _) {
    now.buffered_size() > 0 or listener.Connection.flush returned _
  }

  row.clear()
  row.reserve(size)
  while row.size < size {
    // A read only promises to send what's held back if it waits, and a fast client never makes it.
    if connection.buffered_size() == 0 { connection.flush() }
    piece = connection.read_some(size - row.size) catch :closed { fail Refusal.truncated }
    row.extend(piece)
  }
}

// The listener calls this whenever a connection ends, unless handle_connection returned normally.
pub fn send_goodbye(socket: net.Conn, reason: listener.EndReason) {
  // A connection that was cut off may be partway through a row, so it's sent nothing more.
  claim if reason is :stopped(_) | :aborted { Net.write never called }
  claim before Net.write(_, bytes) { is_error_line(bytes) and Net.write never called }
  claim never uses network except [Net.write]

  refusal: Refusal = match reason {
    :full => :busy
    :idle => :timed_out
    :draining => :shutting_down
    :too_long => :line_too_long
    :stopped(_) | :closed | :aborted => return
  }

  _ = Net.write(socket, protocol.error_line(refusal))
}
