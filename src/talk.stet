// Handles one connection: it reads each request, and sends the replies.
import net
import tasks
import server/listener
import ./pixel { pixel_size }
import ./protocol { Refusal, Request }
import ./shrinker { Shrinker }

// The largest request holds a 4 MB source row, 6.4 MB of sums, and a finished row to send.
const max_request_memory = 16 << 20

pub const options: listener.Options = listener.Options {
  shutdown_timeout: 4s,
  limits: tasks.Limits { cpu: :per_slice(10s), memory: 2 * max_request_memory },
  memory_per_connection: max_request_memory,
  files_per_connection: 0,
}

pub fn handle_connection(edit connection: listener.Connection) {
  loop {
    connection.mark_idle()  // A shutdown doesn't wait for a connection that is between requests.
    line = connection.read_line(protocol.max_line_size)

    // A refusal closes the connection, since the bytes that follow may be pixels.
    shrink_image(edit connection, protocol.parse_request(line)) catch Refusal(refusal) {
      return connection.send(protocol.error_line(refusal))
    }
  }
}

fn shrink_image(edit connection: listener.Connection, request: Request) {
  connection.send(protocol.promise_line(request))

  var shrinkers = request.versions.map(version => Shrinker(version.plan)), row = List<u8>()
  for _ in 0..request.source.height {
    read_row(edit connection, edit row, request.source.width * pixel_size)
    for at, version in request.versions {
      // The widest row takes long enough, in many sizes, to hold up other clients.
      if not tasks.yield_now() { fail listener.EndReason.draining }
      finished = shrinkers[at].add_row(row) else continue
      connection.send(protocol.row_frame(version.label, finished))
    }
  }

  connection.send(protocol.done_line)
}

// This reads in pieces, because a large `read_exact` that's cut short leaves no way to reply.
fn read_row(edit connection: listener.Connection, edit row: List<u8>, size: Size) {
  row.clear()
  row.reserve(size)
  while row.size < size {
    // A read only promises to send what's held back if it waits, and a fast client never makes it.
    if connection.buffered_size() == 0 { connection.flush() }
    piece = connection.read_some(size - row.size) catch :closed { fail Refusal.truncated }
    row.extend(piece)
  }
}

// The listener calls this whenever a connection ends, unless handle_connection returned normally.
pub fn send_goodbye(socket: net.Conn, reason: listener.EndReason) {
  refusal: Refusal = match reason {
    :full => :busy
    :idle => :timed_out
    :draining => :shutting_down
    :too_long => :line_too_long
    :stopped(_) | :closed | :aborted => return
  }

  _ = Net.write(socket, protocol.error_line(refusal))
}
