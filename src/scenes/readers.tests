// Tests clients that read late or fall silent, and the minute that they're allowed.
import server/scenarios { wait }
import ../client { Client, Finale, Habit, Progress, Reader, Scan }
import ../main { send, try_a_newcomer, with_server, with_server_for_one_slow_reader }
import ../replies { busy, small_reply, timed_out }

test "a client that's owed under 4 MiB gets the same bytes whenever it reads" (
  scans: [Scan; 2],
  habits: [(u8, Habit); 4],
) with scenarios {
  finale = each(Finale.all)
  turns = scans.flat_map(scan => scan.turns())
  with_server(() => {
    var client = Client.connect()
    for at, turn in turns {
      half = turn.sent.size / 2
      client.send(turn.sent[..half])
      if habits.first_where(((when, _)) => when % turns.size == at) is some((_, habit)) {
        client.follow(habit)
      }

      client.send(turn.sent[half..])
      client.owed.extend(turn.reply)
    }

    ending = client.end_with(finale)
    expect client.read(0s) == ending
    expect client.received == client.owed
  })
}

test "a client that's still sending isn't dropped for not reading" with scenarios {
  with_server(() => {
    var client = Client.connect()
    for turn in (Scan { width: 5000, kilobytes: 200, copies: 1 }).turns() {
      wait(55s)
      client.send_turns([turn])
    }

    expect client.read(0s) == :still_open
    expect client.received == client.owed
  })
}

test "a client that stops reading for under a minute loses nothing" with scenarios {
  with_server(() => {
    var client = Client.that_is_behind(1000)
    wait(58s)
    expect client.read(0s) == :still_open
    expect client.received == client.owed
  })
}

test "a client that stops reading is reset after a minute" with scenarios {
  with_server(() => {
    var client = Client.that_is_behind(1000)
    wait(62s)
    expect client.read(0s) == :reset
    expect client.owed.starts_with(client.received)
  })
}

test "a client that never reads its margin is reset after a minute" with scenarios {
  with_server(() => {
    var client = Client.with_tall_margin()
    wait(62s)
    expect client.read(0s) == :reset
    expect client.owed.starts_with(client.received)
  })
}

test "a slow reader that stops is timed out a minute after it last took something"
    with scenarios, Reader = Progress {} {
  turns = (Scan { width: 1000, kilobytes: 40, copies: 1 }).turns()
  with_server_for_one_slow_reader(() => {
    var client = Client.connect()
    client.send_turns(turns[..each(5, turns.size)])
    wait(50s)
    client.sip(1000)
    wait(59s)
    expect try_a_newcomer() == busy
    wait(2s)
    expect try_a_newcomer() == small_reply
    expect client.read(0s) == :closed
    expect client.received == concat([client.owed, timed_out])
  })
}

test "a silent client is dropped after a minute" with scenarios {
  with_server(() => {
    expect send("a", "shrink") == ""
    wait(60s)
    expect send("a", "") == timed_out
  })
}

test "a client that stalls in a row is told so, and isn't told that it's done" with scenarios {
  with_server(() => {
    expect send("a", "shrink 1x1 v=fit:1x1\nRGB") == "ok v=1x1\n"
    wait(60s)
    expect send("a", "") == timed_out
  })
}
