// Tests what becomes of each kind of client when the server gets SIGTERM.
import tasks
import server/scenarios { checkpoint, send_sigterm, wait }
import ../client { Client, Scan }
import ../main { send, with_places, with_server }
import ../replies { grays, row_of, shutting_down, small_image, small_reply }

test "a shutdown doesn't wait for an idle client" with scenarios {
  with_server(() => {
    expect send("a", "") == ""
    since = checkpoint()
    send_sigterm()
    expect since.exit_codes() == [0]
    expect checkpoint().at - since.at < 1000
    expect send("a", "").starts_with("error shutting_down ")
  })
}

test "a shutdown doesn't wait for a client that's told busy" with scenarios {
  with_places(1, () => {
    expect send("first", small_image) == small_reply
    var client = Client.connect()
    client.send("shrink 4000x3000 a=fit:1x1\n")
    wait(each(100ms, 2s))
    since = checkpoint()
    send_sigterm()
    expect since.exit_codes() == [0] and checkpoint().at - since.at < 1000
  })
}

test "an image has three seconds to finish after SIGTERM, and no other starts" with scenarios {
  with_server(() => {
    expect send("a", concat(["shrink 1x2 v=fit:1x1\n", grays([2])])) == "ok v=1x1\n"
    since = checkpoint()
    (_, reply) = tasks.all(send_sigterm, () => {
      wait(3s)
      send("a", grays([4]))
    })

    expect reply == concat([row_of("v", 0, grays([3])), "done\n", shutting_down])
    expect since.exit_codes() == [0]
  })
}

test "a shutdown cuts off an unfinished image, which isn't called done" with scenarios {
  with_server(() => {
    expect send("a", "shrink 1x1 v=fit:1x1\nRGB") == "ok v=1x1\n"
    since = checkpoint()
    send_sigterm()
    expect since.exit_codes() == [0]
    expect checkpoint().at - since.at <= 4000
    expect send("a", "") == shutting_down
  })
}

test "a client that catches up during a shutdown gets its rows, and then the error" with scenarios {
  with_server(() => {
    var client = Client.that_is_behind(each(100, 1000, 16_500))
    (ending, _) = tasks.all(() => client.read(20ms), send_sigterm)
    expect ending == :closed
    expect client.received == concat([client.owed, shutting_down])
  })
}

test "a shutdown waits for a late reader whose image is done" with scenarios {
  with_server(() => {
    var client = Client.connect()
    client.send_turns((Scan { width: 1000, kilobytes: 200, copies: 1 }).turns())
    (ending, _) = tasks.all(() => {
      wait(3s)
      client.read(0s)
    }, send_sigterm)

    expect ending == :closed
    expect client.received == concat([client.owed, shutting_down])
  })
}

// An image's time runs out 3.4 s after SIGTERM.
test "a client that's a little behind when a shutdown's time runs out gets its rows"
    with scenarios {
  turns = (Scan { width: 1000, kilobytes: 200, copies: 1 }).turns()
  with_server(() => {
    var client = Client.connect()
    client.send_turns(turns[..each(20, 40)])
    since = checkpoint()
    (ending, exited_at) = tasks.all(
      () => {
        wait(3450ms)
        client.read(0s)
      },
      () => {
        send_sigterm()
        checkpoint().at
      },
    )
    expect ending == :closed
    expect client.received == concat([client.owed, shutting_down])
    expect since.exit_codes() == [0] and exited_at - since.at <= 4000
  })
}

test "a shutdown resets a client rather than put an error inside its row" with scenarios {
  with_server(() => {
    var client = Client.that_is_behind(each(100, 1000, 16_500))

    // It's still reading when time runs out, so there would be room for an error.
    pause = each(130ms, 170ms, 400ms)
    (ending, _) = tasks.all(() => client.read(pause), send_sigterm)
    expect ending == :reset
    expect client.received.size > 50_000 and client.owed.starts_with(client.received)
  })
}
