// Tests which requests are refused, and what becomes of a client after that.
import server/scenarios { wait, write_bytes }
import ../client { Client, Scan }
import ../main { send, with_places, with_server }
import ../replies {
  bad_dimensions, bad_format, bad_mode, bad_option, bad_request, busy, gray_dot, gray_dot_reply,
  line_too_long, row_of, too_many_sizes, too_wide, truncated,
}

test "a refusal says why, and closes the connection" with scenarios {
  with_server(() => {
    reply = write_bytes("a", "shrink 0x3 a=fit:1x1\nshrink 3x3 a=fit:1x1\n", 1s)
    expect reply.bytes() == bad_dimensions
    expect reply.is_closed()
    expect send("b", "x".repeat(5000)) == line_too_long
  })
}

test "a bad format or option is refused in place of the promise" with scenarios {
  with_server(() => {
    expect send("a", "shrink 4x4:cmyk8 a=fit:2x2\n") == bad_format
    expect send("b", "shrink 4x4 a=fit:2x2,\n") == bad_option
  })
}

test "a pad's box is checked, and a bad mode is told all three" with scenarios {
  with_server(() => {
    expect send("a", "shrink 1x1 a=pad:100000x1 b=fit:1x1\n") == too_wide
    expect send("b", "shrink 1x1 a=pad:0x5\n") == bad_dimensions
    expect send("c", "shrink 1x1 a=PAD:1x1\n") == bad_mode
  })
}

test "the sizes are counted after the image's word is checked, and before their own are"
    with scenarios {
  sizes = " a=zoom:1x1".repeat(33)
  with_server(() => {
    expect send("a", "shrink 4x4{sizes}\n") == too_many_sizes
    expect send("b", "shrink 0x4{sizes}\n") == bad_dimensions
    expect send("c", "shrink 4x4:cmyk8{sizes}\n") == bad_format
  })
}

test "an empty line between images is refused" with scenarios {
  with_server(() => {
    var client = Client.connect()
    client.send(concat([gray_dot, "\n", gray_dot]))
    expect client.read(0s) == :closed
    expect client.received == concat([gray_dot_reply, bad_request])
  })
}

test "a request's line may have 4,096 bytes, not counting its ending" with scenarios {
  ending = each("\n", "\r\n")
  request = "shrink 1x1 v=fit:1x1"
  with_server(() => {
    expect send("a", request.pad_start(4096) + ending) == "ok v=1x1\n"
    expect send("b", request.pad_start(4097) + ending) == line_too_long
  })
}

test "a connection that begins as HTTP or TLS does is closed with no reply" with scenarios {
  with_server(() => {
    http = write_bytes("a", "POST / HTTP/1.1\r\nHost: a\r\n\r\nshrink 1x1 v=fit:1x1\nRGBA", 1s)
    expect http.bytes() == "" and http.is_closed()
    tls = write_bytes("b", [0x16, 3, 1, 0, 200, 1, 0, 0, 196, 3, 3, '\n'], 1s)
    expect tls.bytes() == "" and tls.is_closed()
  })
}

test "an image that ends inside a sample is truncated" with scenarios {
  with_server(() => {
    var client = Client.connect()
    client.send(concat(["shrink 1x2:gray16 a=fit:1x2\n", [1, 2, 3]]))
    Net.shutdown(client.socket)
    expect client.read(0s) == :closed
    expect client.received == concat(["ok a=1x2\n", row_of("a", 0, [1, 2]), truncated])
  })
}

test "a truncated image gets its top margin, but not its bottom" with scenarios {
  with_server(() => {
    var client = Client.connect()
    client.send(concat(["shrink 1x2:gray8 a=pad:1x5 b=fit:1x2\n", [1]]))
    Net.shutdown(client.socket)
    expect client.read(0s) == :closed
    expect client.received == concat([
      "ok a=1x5 b=1x2\n",
      row_of("a", 0, [1]),
      row_of("a", 1, [1]),
      row_of("b", 0, [1]),
      truncated,
    ])
  })
}

test "a client whose second image is refused can send all of it before it reads" with scenarios {
  with_server(() => {
    var client = Client.connect()
    client.send_turns((Scan { width: 1000, kilobytes: each(4, 200), copies: 1 }).turns())
    ending = client.end_with(:sends_a_refused_scan)
    expect client.read(0s) == ending
    expect client.received == client.owed
  })
}

type Gap = Int where 100 <= it <= 1900    // in milliseconds
type Burst = Int where 1 <= it <= 30_000  // in bytes

test "whatever a new client is refused for, it has eight seconds to finish sending" (
  gaps: [Gap; 3],
  size: Burst,
) with scenarios {
  long_line = "x".repeat(5000)
  (line, error) = each(
    ("shrink 4000x3000 a=fit:1x1\n", busy),
    ("shrink 4000x3000 a=zoom:1x1\n", bad_mode),
    (long_line[..], line_too_long),
  )
  with_places(1, () => {
    if error == busy {
      expect send("first", "shrink 1x1 v=fit:1x1\n") == "ok v=1x1\n"
    }

    var client = Client.connect(), left = 7900, turn = 0
    client.send(line)
    while left > 0 {
      gap = min(gaps[turn % 3], left)
      wait(Duration.from_ms(gap))
      client.send(List.filled(size, u8(7)))
      left -= gap
      turn += 1
    }

    expect client.read(0s) == :closed
    expect client.received == error
  })
}

test "a pause ends the time that a new client has after a bad request" with scenarios {
  with_server(() => {
    client = Client.connect()
    client.send("shrink 4x4 a=zoom:1x1\n")
    wait(3s)
    client.send([7])
    wait(200ms)
    expect Net.write(client.socket, [7]) is :closed
  })
}
