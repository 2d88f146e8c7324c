// Reads each request on a connection, and sends its replies.
part proofs/talk

import tasks
import server/listener
import ./canvas { Canvas }
import ./formats { max_pixel_size }
import ./geometry { max_side }
import ./ideal_reply {
  is_error_line, replies_owed, rows_due, rows_finished_by, rows_owed, rows_read, source_row_size,
  spells,
}
import ./protocol { Refusal, Request, Version }
import ./wire { Wire }

// This only returns after a refusal.
pub fn answer_requests(edit connection: listener.Connection, edit wire: Wire) {
  // An image is shrunk as the line before it asks, and each line gets one answer.
  claim before shrink_image(_, _, request) {
    last protocol.parse_request returned parsed
      and parsed == request
      and shrink_image.calls.size + 1 == Wire.read_line.calls.size
  }

  claim before protocol.parse_request(line) { last Wire.read_line returned line }

  // After an image fails, its pixels are never taken for a request.
  claim before Wire.read_line {
    refuse never called
      and shrink_image never failed
      and shrink_image.calls.size == Wire.read_line.calls.size
  }

  // Apart from images, all that's sent is one refusal, which comes last.
  claim before refuse {
    refuse never called
      and (Wire.read_line failed :too_long or protocol.parse_request failed or shrink_image failed)
  }

  claim never uses network except [Wire.read_line, shrink_image, refuse]

  loop {
    line = wire.read_line(edit connection, protocol.max_line_size) catch :too_long {
      return refuse(connection, edit wire, :line_too_long)
    }

    // A refusal closes the connection, since the bytes that follow may be pixels.
    shrink_image(edit connection, edit wire, protocol.parse_request(line)) catch Refusal(refusal) {
      return refuse(connection, edit wire, refusal)
    }
  }
}

fn refuse(connection: listener.Connection, edit wire: Wire, refusal: Refusal) {
  claim before Wire.send(_, _, bytes) { is_error_line(bytes) }
  claim never uses network except [Wire.send]

  wire.send(connection, protocol.error_line(refusal))
}

fn shrink_image(edit connection: listener.Connection, edit wire: Wire, request: Request) {
  // Whatever is sent is the next reply that's owed for the bytes that have been read.
  claim before Wire.send(_, now, bytes) {
    rows = rows_read(request, old connection.consumed, now.consumed)
    replies_owed(request, rows.size).get(Wire.send.calls.size) is some(reply)
      and spells(bytes, reply, request, rows)
  }

  // No reply waits for a later source row.
  claim before read_row(now, _, _, size) {
    rows = rows_read(request, old connection.consumed, now.consumed)
    size == source_row_size(request)
      and Wire.send.calls.size == replies_owed(request, rows.size).size
  }

  // In the end, it has read just this image, and sent all of its replies.
  claim if succeeds {
    connection.consumed.size
        == old connection.consumed.size + source_row_size(request) * request.source.height
      and Wire.send.calls.size == replies_owed(request, request.source.height).size
  }

  // Nothing follows a reply that failed, and it only gives up if the connection ends.
  claim before Wire.send { Wire.send never failed }
  claim fails == (Wire.send failed or read_row failed or let_others_run failed)
  claim never uses network except [Wire.send, read_row]

  // Other clients and a shutdown get their turn before each version of each row.
  claim before Canvas.add_row { Canvas.add_row.calls.size < let_others_run.calls.size }

  // They also get one between any two rows that are sent, however tall a margin is.
  claim before Canvas.next_row {
    after Canvas.next_row returned _ { let_others_run called }
  }

  spec earlier = connection.consumed
  wire.send(connection, protocol.promise_line(request))

  var canvases = request.versions.map(version => Canvas(version.plan, version.conversion))
  var row = List<u8>()
  spec var rows = List<List<u8>>()
  for y in 0..request.source.height {
    invariant rows.size == y and rows == rows_read(request, earlier, connection.consumed)
    invariant connection.consumed.size == earlier.size + y * source_row_size(request)
    invariant every at in 0..canvases.size {
      has_answered(canvases[at], request.versions[at], rows)
    }

    invariant Wire.send.calls.size == 1 + rows_owed(request.versions, y).size

    spec consumed = connection.consumed
    read_row(edit connection, edit wire, edit row, request.source.width * request.format.pixel_size)
    proof reading_a_row(request, earlier, consumed, row, y)
    spec above = rows
    spec rows = rows + [row]
    for at, version in request.versions {
      invariant connection.consumed == consumed + row
      invariant every done in 0..at { has_answered(canvases[done], request.versions[done], rows) }
      invariant every later in at..canvases.size {
        has_answered(canvases[later], request.versions[later], above)
      }

      invariant Wire.send.calls.size
        == 1
          + rows_owed(request.versions, y).size
          + rows_finished_by(request.versions[..at], y).size
      invariant Canvas.add_row.calls.size <= let_others_run.calls.size

      let_others_run()
      canvases[at].add_row(row)
      while canvases[at].has_row() {
        invariant every done in 0..at { has_answered(canvases[done], request.versions[done], rows) }

        // The versions after this one have yet to take their turn at this source row.
        invariant every later in at + 1..canvases.size {
          has_answered(canvases[later], request.versions[later], above)
        }

        invariant has_seen(canvases[at], version, rows)
        invariant canvases[at].rows_given >= rows_due(version.plan, y)
        invariant Wire.send.calls.size
          == 1
            + rows_owed(request.versions, y).size
            + rows_finished_by(request.versions[..at], y).size
            + canvases[at].rows_given
            - rows_due(version.plan, y)

        proof the_next_reply(request, y, at, canvases[at].rows_given)
        wire.send(connection, protocol.row_frame(version.label, canvases[at].next_row()))
        wire.note_row_sent()
        if canvases[at].has_row() { let_others_run() }
      }
    }
  }

  wire.send(connection, protocol.done_line)
}

// The widest row takes long enough, in many sizes, to hold up other clients. So does a margin.
fn let_others_run() {
  if not tasks.yield_now() { fail listener.EndReason.draining }
}

// This reads in pieces, because a large `read_exact` that's cut short leaves no way to reply.
fn read_row(edit connection: listener.Connection, edit wire: Wire, edit row: List<u8>, size: Size) {
  require size <= max_side * max_pixel_size
  claim if succeeds {
    row.size == size and connection.consumed == old connection.consumed + row
  }

  claim fails == Wire.read_some failed
  claim never uses network except [Wire.read_some]

  row.clear()
  row.reserve(size)
  while row.size < size {
    piece = wire.read_some(edit connection, size - row.size) catch :closed {
      fail Refusal.truncated
    }

    row.extend(piece)
  }
}
