test "there's room for a reply while 4 MiB are waiting, and not beyond that" {
  var outbox = Outbox()
  _ = outbox.add(List.filled(4_194_304, u8(7)))
  expect outbox.has_room()
  _ = outbox.add("x")
  expect not outbox.has_room()
}

test "small replies share a piece until it's full" {
  var outbox = Outbox()
  reply = List.filled(30_000, u8(7))
  expect List.filled_by(4, _ => outbox.add(reply)) == [false, false, true, false]
  expect outbox.pieces.map(piece => piece.size) == [90_000, 30_000]
}
