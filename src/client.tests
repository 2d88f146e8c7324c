// A client on a socket of its own, for tests that decide just when it sends, reads and closes.
import net
import tasks
import server/scenarios { wait }
import ./model { Turn }
import ./replies { bad_mode, line_too_long, row_of, truncated }

// `owed` is the replies that it should get for what it has sent, and `received` is all that it has
// read. The simulated network holds 64 KB for it.
pub data Client { socket: net.Conn, owed: List<u8> = [], received: List<u8> = [] }

pub fn Client.connect() -> Client {
  :ok(socket) = Net.connect("127.0.0.1", 8090) else panic("the server is listening")
  Client { socket }
}

// It's owed over 300 KB that it hasn't read, and it keeps back its last row.
pub fn Client.that_is_behind(width: Int) -> Client {
  var client = Client.connect()
  rows = max(14_000 / width, 1)
  size = "{width}x{rows + 1}"
  labels = ["a", "b", "c", "d", "e", "f"]
  client.send("shrink {size} {labels.map(label => "{label}=fit:{size}").join(" ")}\n")
  client.owed.extend("ok {labels.map(label => "{label}={size}").join(" ")}\n")

  row = List.filled(4 * width, u8(7))
  for y in 0..rows {
    client.send(row)
    for label in labels { client.owed.extend(row_of(label, y, row)) }
  }

  client
}

// Its top margin is over 4 MiB, so the server is still painting that for as long as it's unread.
pub fn Client.with_tall_margin() -> Client {
  var client = Client.connect()
  client.send(concat(["shrink 1x2:gray8 a=pad:10000x1002\n", [7]]))
  client.owed = concat(["ok a=10000x1002\n", half_of_the_tile(from: 0)])
  client
}

pub fn half_of_the_tile(from: Int) -> List<u8> {
  pixels = List.filled(10_000, u8(7))
  model.range(501).flat_map(y => row_of("a", from + y, pixels))
}

// The server has to take these bytes in, though nothing is read meanwhile.
pub fn Client.send(self, bytes: [u8]) {
  expect tasks.limit_waits(5s, () => Net.write(@socket, bytes)) is :sent
}

pub fn Client.send_turns(edit self, turns: [Turn]) {
  for turn in turns {
    @send(turn.sent)
    @owed.extend(turn.reply)
  }
}

pub type Ending = still_open | closed | reset

// Reads until the connection ends or goes quiet, pausing before each 8 KB.
pub fn Client.read(edit self, pause: Duration) -> Ending {
  loop {
    wait(pause)
    match tasks.limit_waits(5s, () => Net.read(@socket, edit @received, 8192)) {
      :ok(_) => {}
      :closed => return :closed
      :malformed => return :reset
      :timed_out | :canceled => return :still_open
    }
  }
}

// Whatever is owed has to come without another byte being sent.
pub fn Client.read_up_to(edit self, size: Int) {
  while @received.size < size {
    most = size - @received.size
    expect tasks.limit_waits(1s, () => Net.read(@socket, edit @received, most)) is :ok(_)
  }
}

// Reads a little, on a server that has a SmallBuffer.
pub fn Client.sip(edit self, size: Int) {
  @read_up_to(min(@received.size + size, @owed.size))
  Reader.note(@received.size)
}

// What a client does halfway through sending a line or a row.
pub type Habit = sends_on | dawdles | takes_a_little | catches_up

pub fn Client.follow(edit self, habit: Habit) {
  match habit {
    :sends_on => {}
    :dawdles => wait(55s)
    :takes_a_little => @read_up_to(min(@received.size + 5000, @owed.size))
    :catches_up => @read_up_to(@owed.size)
  }
}

// How a client ends, once it has sent its images.
pub type Finale =
  | stays
  | closes
  | closes_mid_line
  | closes_mid_image
  | sends_a_long_line
  | sends_a_refused_scan

// Returns how the connection should end.
pub fn Client.end_with(edit self, finale: Finale) -> Ending {
  match finale {
    :stays => return :still_open
    :closes => {}
    :closes_mid_line => @send("shrink 1x")
    :closes_mid_image => {
      @send("shrink 1x1 v=fit:1x1\nRGB")
      @owed.extend("ok v=1x1\n{truncated}")
    }
    :sends_a_long_line => {
      @send("x".repeat(200_000))
      @owed.extend(line_too_long)
      return :closed
    }
    :sends_a_refused_scan => {
      @send("shrink 25000x3 v=zoom:1x1\n")
      for _ in 0..3 {
        wait(4s)
        @send(List.filled(100_000, u8(7)))
      }

      @owed.extend(bad_mode)
      return :closed
    }
  }

  Net.shutdown(@socket)
  :closed
}

// An image whose versions are all copies of it, so that its replies are large and easy to work out.
pub data Scan { width: ScanWidth, kilobytes: ScanKilobytes, copies: Copies }

pub type ScanWidth = Int where 50 <= it <= 20_000
pub type ScanKilobytes = Int where 1 <= it <= 200
pub type Copies = Int where 1 <= it <= 3

pub fn Scan.turns(self) -> List<Turn> {
  height = (1000 * @kilobytes).ceil_div(4 * @width)
  size = "{@width}x{height}"
  labels = ["a", "b", "c"].first_items(@copies)
  var turns: List<Turn> = [
    Turn {
      sent: concat(["shrink {size} {labels.map(label => "{label}=fit:{size}").join(" ")}\n"]),
      reply: concat(["ok {labels.map(label => "{label}={size}").join(" ")}\n"]),
    },
  ]
  for y in 0..height {
    row = List.filled_by(4 * @width, at => u8((at + 7 * y) % 251))
    reply = labels.flat_map(label => row_of(label, y, row))
    turns.push(Turn { sent: row, reply })
  }

  turns[height].reply.extend("done\n")
  turns
}

// The simulated network holds 64 KB, and counts it as received. With this provider it's still in
// the server's socket, as it is when a real client has a small buffer.
pub data SmallBuffer {}

pub SmallBuffer is Net {
  fn unacked_bytes(self, socket: net.Conn) -> Int {
    max(Net.bytes_written(socket) - Reader.taken(), 0)
  }

  forward listen, listen_as, accept, connect, connect_public, read, read_some, peek, peer_key
  forward write, write_pieces, write_counted, write_some, bytes_written
  forward wait_for_any, wait_for_close, cancel_on_close, cancel_holder, keep_open, attach_to_task
  forward shutdown, close, reset_on_close, is_open
}

pub shared port Reader = Progress { taken, note }

pub data Progress { size: Size = 0 }

pub fn Progress.taken(self) -> Size { @size }

pub fn Progress.note(edit self, size: Size) { @size = size }
