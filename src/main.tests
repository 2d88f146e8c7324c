// These tests run the real main on a simulated network and clock.
import server/scenarios { checkpoint, send_sigterm, wait, write_bytes }

fn with_server(scenario: fn()) {
  scenarios.run(main, settings: ["--listen", "127.0.0.1:8090"], scenario)
}

// Sends bytes on the named connection, which stays open, and returns what arrives within a second.
fn send(connection: Str, bytes: [u8]) -> List<u8> { write_bytes(connection, bytes, 1s).bytes() }

test "the dimensions are promised at the start" with scenarios {
  with_server(() => {
    expect send("a", "shrink 400x300 list=fit:40x40 icon=fit:8x8\r\n") == "ok list=40x30 icon=8x6\n"
  })
}

test "a refusal says why, and closes the connection" with scenarios {
  with_server(() => {
    reply = write_bytes("a", "shrink 0x3 a=fit:1x1\nshrink 3x3 a=fit:1x1\n", 1s)
    expect reply.bytes() == "error bad_dimensions dimensions are WxH, each from 1 to 1000000\n"
    expect reply.is_closed()
    expect send("b", "x".repeat(5000)) == "error line_too_long a request is at most 4096 bytes\n"
  })
}

test "a silent client is dropped after a minute" with scenarios {
  with_server(() => {
    expect send("a", "shrink") == ""
    wait(60s)
    expect send("a", "") == "error timed_out nothing arrived for too long\n"
  })
}

test "a shutdown doesn't wait for an idle client" with scenarios {
  with_server(() => {
    expect send("a", "") == ""
    since = checkpoint()
    send_sigterm()
    expect since.exit_codes() == [0]
    expect checkpoint().at - since.at < 1000
    expect send("a", "").starts_with("error shutting_down ")
  })
}
