// Holds the replies that a client hasn't taken yet, in order. Nothing here waits.
import net
import server/listener

// There's room for another reply as long as no more than this is waiting.
const max_unread = 4 << 20

// Replies are kept in pieces, so that the memory that's held follows what's waiting.
const piece_size = 64 << 10

pub unique type Outbox {
  pieces: List<List<u8>> = [],
  pub readonly size: Size = 0,
  pub readonly added: ProofOnly<List<u8>> = proof_only([]),    // every reply so far
  pub readonly written: ProofOnly<List<u8>> = proof_only([]),  // all that the socket has taken
}
  // No byte is changed, dropped or reordered.
  claim @added == @written + joined(@pieces)
  claim @size == joined(@pieces).size

spec fn joined(pieces: [List<u8>]) -> [u8] { pieces.flat_map(piece => piece) }

pub fn Outbox.new() -> Outbox {
  claim result.added.size == 0

  Outbox {}
}

pub fn Outbox.is_empty(self) -> Bool { @size == 0 }

pub fn Outbox.has_room(self) -> Bool {
  claim result == (@added.size - @written.size <= 4_194_304)

  @size <= max_unread
}

// Returns true if that filled a piece, which is enough to be worth a write.
pub fn Outbox.add(edit self, reply: [u8]) -> Bool {
  // So replies can't pile up without bound.
  proved require @has_room()
  claim @added == old @added + reply and @written == old @written

  var piece = if @pieces.last() is some(last) and last.size < piece_size {
    @pieces.remove(@pieces.size - 1)
  } else {
    List<u8>()
  }

  piece.extend(reply)
  is_full = piece.size >= piece_size
  if is_full { piece.shrink_to_fit() }
  @pieces.push(piece)
  @size += reply.size
  @added = proof_only(@added + reply)
  is_full
}

// Writes as much as the socket has room for.
pub fn Outbox.flush(edit self, socket: net.Conn) {
  claim @added == old @added
  claim if succeeds { @is_empty() or last Outbox.write_first_piece returned false }
  claim if fails { fails :aborted }
  claim never uses network except [Outbox.write_first_piece]

  while not @is_empty() {
    if not @write_first_piece(socket) { return }
  }
}

// Returns true if the socket took all of it.
fn Outbox.write_first_piece(edit self, socket: net.Conn) -> Bool {
  proved require not @is_empty()
  claim @added == old @added

  // The socket is offered the bytes that come next, and just those that it takes count as written.
  claim before Net.write_some(_, bytes) {
    Net.write_some never called and (old @written + bytes).is_prefix_of(old @added)
  }

  claim if succeeds {
    last Net.write_some(_, bytes) returned :sent(count)
      and @written == old @written + bytes[..count]
      and result == (count == bytes.size)
  }

  claim never uses network except [Net.write_some]

  prove joined(@pieces) == @pieces[0] + joined(@pieces[1..])
  :sent(count) = Net.write_some(socket, @pieces[0]) else fail listener.EndReason.aborted
  @written = proof_only(@written + @pieces[0][..count])
  @size -= count
  if count < @pieces[0].size {
    @pieces[0].remove_range(0, count)
    return false
  }

  _ = @pieces.remove(0)
  true
}
