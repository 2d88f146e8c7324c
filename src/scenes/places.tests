// Tests who gets a place in a full server, who keeps one, and what becomes of those told `busy`.
import fake_net
import server/scenarios { close, wait }
import ../client { Client, Progress, Reader, Scan, half_of_the_tile }
import ../main { send, try_a_newcomer, with_places, with_server_for_one_slow_reader }
import ../replies {
  bad_mode, busy, gray_dot, gray_dot_reply, grays, row_of, small_image, small_reply,
}

test "a public address gets as many places as a private one" with scenarios {
  address = fake_net.nth_address(each(1, 2))
  with_places(16, () => {
    fake_net.at(address)
    var clients = List.filled_by(17, _ => Client.connect())
    for at, edit client in clients {
      client.send(small_image)
      client.owed = concat([if at < 16 { small_reply } else { busy }])
      client.read_up_to(client.owed.size)
      expect client.received == client.owed
    }
  })
}

test "a client that sends nothing loses its place in a full server after five seconds"
    with scenarios {
  with_places(1, () => {
    var silent = Client.connect()
    wait(2s)
    expect send("second", gray_dot) == busy
    wait(4s)
    expect send("third", gray_dot) == gray_dot_reply
    expect silent.read(0s) == :closed
    expect silent.received == busy
  })
}

test "a slow scanner keeps its place in a full server while it gets rows" with scenarios {
  with_places(1, () => {
    expect send("slow", "shrink 1x9 v=fit:1x9\n") == "ok v=1x9\n"
    for y in 0..8 {
      wait(50s)
      expect send("new-{y}", "shrink 1x1 v=fit:1x1\n") == busy
      expect send("slow", grays([7])) == row_of("v", y, grays([7]))
    }
  })
}

test "a slow scanner that gets no rows loses its place in a full server" with scenarios {
  with_places(1, () => {
    expect send("slow", "shrink 1x9 v=fit:1x1\n") == "ok v=1x1\n"
    for _ in 0..3 {
      wait(50s)
      expect send("slow", grays([7])) == ""
    }

    expect send("new", "shrink 1x1 v=fit:1x1\n") == "ok v=1x1\n"
    expect send("slow", "") == busy
  })
}

test "a slow scanner that leaves its rows in the socket loses its place in a full server"
    with scenarios, Reader = Progress {} {
  with_server_for_one_slow_reader(() => {
    var client = Client.connect()
    client.send_turns((Scan { width: 1000, kilobytes: 40, copies: 1 }).turns()[..5])
    for _ in 0..4 {
      wait(50s)
      client.send([7])
    }

    wait(1s)
    expect try_a_newcomer() == small_reply
    expect client.read(0s) == :closed
    expect client.received == concat([client.owed, busy])
  })
}

test "a client that takes minutes to read a margin keeps its place in a full server"
    with scenarios {
  with_places(1, () => {
    var client = Client.with_tall_margin()
    for turn in 1..=4 {
      wait(50s)
      expect send("new-{turn}", "shrink 1x1 v=fit:1x1\n") == busy
      client.read_up_to(turn * 100_000)
    }

    client.read_up_to(client.owed.size)
    wait(10s)
    expect send("new-5", "shrink 1x1 v=fit:1x1\n") == busy
    client.send([7])
    expect client.read(0s) == :still_open
    expect client.received == concat([client.owed, half_of_the_tile(from: 501), "done\n"])
  })
}

test "a slow reader keeps its place in a full server, during an image or after it"
    with scenarios, Reader = Progress {} {
  turns = (Scan { width: 1000, kilobytes: 200, copies: 1 }).turns()
  sent_first = each(11, turns.size)
  with_server_for_one_slow_reader(() => {
    var client = Client.connect()
    client.send_turns(turns[..sent_first])
    for _ in 0..30 {
      wait(10s)
      client.sip(client.owed.size / 30)
      expect try_a_newcomer() == busy
    }

    client.send_turns(turns[sent_first..])
    client.send(small_image)
    expect client.read(0s) == :still_open
    expect client.received == concat([client.owed, small_reply])
  })
}

// What a client has sent by the time that it begins to read slowly.
type Standing = between_images | mid_line | mid_image | refused

// It waits this many seconds before each sip, so it's never silent for a minute.
type Pause = Int where 1 <= it <= 58
type Sip = Int where 1 <= it <= 30_000

test "a client that takes something every minute keeps its place, and gets every reply" (
  scan: Scan,
  sips: [(Pause, Sip); 8],
) with scenarios, Reader = Progress {} {
  standing = each(Standing.all)
  (first, later, reply) = match standing {
    :between_images => ("", small_image, small_reply)
    :mid_line => (small_image[..9], small_image[9..], small_reply)
    :mid_image => (small_image[..23], small_image[23..], small_reply)
    :refused => ("shrink 1x1 a=zoom:1x1\n", "RGBA", bad_mode)
  }

  with_server_for_one_slow_reader(() => {
    var client = Client.connect()
    client.send_turns(scan.turns())
    client.send(first)
    for (pause, sip) in sips {
      if client.received.size == client.owed.size { break }
      wait(Duration.from_seconds(pause))
      expect try_a_newcomer() == busy
      client.sip(sip)
    }

    // Its minute starts again with the last sip.
    wait(58s)
    expect try_a_newcomer() == busy
    client.send(later)
    expect client.read(0s) == if standing is :refused { :closed } else { :still_open }
    expect client.received == concat([client.owed, reply])
  })
}

test "a client that's told busy can finish sending before it reads, and holds no place"
    with scenarios {
  with_places(1, () => {
    expect send("first", "shrink 1x1 v=fit:1x1\n") == "ok v=1x1\n"
    var client = Client.connect()
    client.send("shrink 4000x300 a=fit:200x200\n")
    for second in 1..=5 {
      wait(1s)
      client.send(List.filled(960_000, u8(7)))
      if second == 2 { close("first") }
      if second == 3 { expect try_a_newcomer() == small_reply }
    }

    expect client.read(0s) == :closed
    expect client.received == busy
  })
}

test "a client that's told busy may pause, and is cut off after its eight seconds" with scenarios {
  with_places(1, () => {
    expect send("first", "shrink 1x1 v=fit:1x1\n") == "ok v=1x1\n"
    client = Client.connect()
    wait(7900ms)
    client.send(List.filled(200_000, u8(7)))
    wait(1s)

    // As on a real network, it takes one write to find out that the other end has closed.
    client.send([7])
    wait(10ms)
    expect Net.write(client.socket, [7]) is :closed
  })
}

test "a crowd that's told busy and stays doesn't keep a new client waiting" with scenarios {
  with_places(1, () => {
    expect send("first", small_image) == small_reply
    var crowd = List.filled_by(100, _ => Client.connect())
    for edit client in crowd {
      client.read_up_to(busy.size)
      expect client.received == busy
    }

    close("first")
    wait(100ms)
    expect try_a_newcomer() == small_reply
  })
}
