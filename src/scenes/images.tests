// Tests the replies to whole images: their order, their formats and their margins.
import tasks
import server/scenarios { close }
import ../main { send, with_server }
import ../model { Job }
import ../replies { deep, grays, row_of }

test "the dimensions are promised at the start" with scenarios {
  with_server(() => {
    expect send("a", "shrink 400x300 list=fit:40x40 icon=fit:8x8\r\n") == "ok list=40x30 icon=8x6\n"
  })
}

test "a request may have tabs, runs of blanks and leading zeros" with scenarios {
  with_server(() => {
    expect send("a", concat(["shrink\t02x1:gray8 \ta=fit:1x1\r\n", [10, 21]]))
      == concat(["ok a=1x1\n", row_of("a", 0, [16]), "done\n"])
  })
}

test "rows come back labeled and interleaved while the rest is still to be sent" with scenarios {
  with_server(() => {
    expect send("a", "shrink 2x4 half=fit:2x2 tile=fill:1x1\n") == "ok half=1x2 tile=1x1\n"
    expect send("a", grays([0, 10])) == ""
    expect send("a", grays([20, 30])) == row_of("half", 0, grays([15]))
    expect send("a", grays([40, 50])) == row_of("tile", 0, grays([35]))
    expect send("a", grays([60, 70])) == concat([row_of("half", 1, grays([55])), "done\n"])
  })
}

test "versions that finish together are sent in the order asked for" with scenarios {
  with_server(() => {
    _ = send("a", "shrink 2x1 b=fit:1x1 c=fit:2x1 a=fill:1x1\n")
    expect send("a", grays([10, 20])) == concat([
      row_of("b", 0, grays([15])),
      row_of("c", 0, grays([10, 20])),
      row_of("a", 0, grays([10])),
      "done\n",
    ])
  })
}

test "an image isn't done until the rows that are cropped away have arrived" with scenarios {
  with_server(() => {
    expect send("a", "shrink 1x3 v=fill:1x1\n") == "ok v=1x1\n"
    expect send("a", grays([1, 2])) == row_of("v", 0, grays([2]))
    expect send("a", grays([3])) == "done\n"
  })
}

test "two images can be sent without waiting, however the bytes are split" with scenarios {
  // A pixel of 10 is also a line break.
  sent = concat(["shrink 2x1 a=fit:1x1\n", grays([10, 20]), "shrink 1x1 b=fit:1x1\n", grays([10])])
  expected = concat([
    "ok a=1x1\n",
    row_of("a", 0, grays([15])),
    "done\nok b=1x1\n",
    row_of("b", 0, grays([10])),
    "done\n",
  ])
  with_server(() => {
    for cut in 0..=sent.size {
      expect send("a", sent[..cut]) + send("a", sent[cut..]) == expected
    }
  })
}

test "a gray average is rounded once, at each version's depth" with scenarios {
  line = "shrink 2x1:gray8 a=fit:1x1 b=fit:1x1,as=gray16 c=fit:1x1,as=rgba8\n"
  with_server(() => {
    expect send("a", concat([line, [10, 11]])) == concat([
      "ok a=1x1 b=1x1 c=1x1\n",
      row_of("a", 0, [11]),
      row_of("b", 0, [0x0a, 0x8b]),
      row_of("c", 0, [11, 11, 11, 255]),
      "done\n",
    ])
  })
}

test "16-bit samples may come a byte at a time, and the next image has its own format"
    with scenarios {
  sent = concat([
    "shrink 2x1:rgb16 a=fit:1x1 b=fit:1x1,as=rgb8\n",
    deep([255, 65280, 0, 255, 65280, 200]),
  ])
  with_server(() => {
    expect sent.flat_map(byte => send("a", [byte])) == concat([
      "ok a=1x1 b=1x1\n",
      row_of("a", 0, [0x00, 0xff, 0xff, 0x00, 0x00, 0x64]),
      row_of("b", 0, [1, 254, 0]),
      "done\n",
    ])
    expect send("a", concat(["shrink 1x1 a=fit:1x1\n", [1, 2, 3, 4]]))
      == concat(["ok a=1x1\n", row_of("a", 0, [1, 2, 3, 4]), "done\n"])
  })
}

test "gray weighs the colors, and a background doesn't show through an opaque image"
    with scenarios {
  line = "shrink 3x1:rgb8 a=fit:3x1,as=gray8 b=fill:1x1,on=123456\n"
  with_server(() => {
    expect send("a", concat([line, [255, 0, 0, 0, 255, 0, 0, 0, 250]])) == concat([
      "ok a=3x1 b=1x1\n",
      row_of("a", 0, [76, 150, 29]),
      row_of("b", 0, [0, 255, 0]),
      "done\n",
    ])
  })
}

test "each version has its own background, which is white where alpha is dropped" with scenarios {
  line = "shrink 2x1 a=fit:1x1 b=fit:1x1,as=rgb8 c=fit:1x1,on=0000FF d=fit:1x1,on=000000,as=gray8\n"
  with_server(() => {
    expect send("a", concat([line, [255, 0, 0, 255, 0, 255, 0, 0]])) == concat([
      "ok a=1x1 b=1x1 c=1x1 d=1x1\n",
      row_of("a", 0, [255, 0, 0, 128]),
      row_of("b", 0, [255, 128, 128]),
      row_of("c", 0, [128, 0, 128, 255]),
      row_of("d", 0, [38]),
      "done\n",
    ])
  })
}

test "a hidden color is kept along with alpha, and never shown without it" with scenarios {
  line = "shrink 1x1:rgba16 a=fit:1x1,as=rgba8 b=fit:1x1,as=rgb8 c=fit:1x1,as=rgb16,on=102030\n"
  with_server(() => {
    expect send("a", concat([line, deep([2570, 5140, 7710, 0])])) == concat([
      "ok a=1x1 b=1x1 c=1x1\n",
      row_of("a", 0, [10, 20, 30, 0]),
      row_of("b", 0, [255, 255, 255]),
      row_of("c", 0, deep([4112, 8224, 12336])),
      "done\n",
    ])
  })
}

test "an area whose alpha rounds to 0 still takes its color from its visible pixel" with scenarios {
  line = "shrink 3x1 a=fit:1x1 b=fit:1x1,as=rgba16\n"
  with_server(() => {
    expect send("a", concat([line, [9, 8, 7, 1, 0, 255, 0, 0, 0, 255, 0, 0]])) == concat([
      "ok a=1x1 b=1x1\n",
      row_of("a", 0, [9, 8, 7, 0]),
      row_of("b", 0, [9, 9, 8, 8, 7, 7, 0, 86]),
      "done\n",
    ])
  })
}

test "a pad's top margin comes with the first source row, and its bottom with the last"
    with scenarios {
  with_server(() => {
    expect send("a", "shrink 4x2:gray8 a=pad:2x3\n") == "ok a=2x3\n"
    expect send("a", [10, 20, 30, 40]) == row_of("a", 0, [10, 10])
    expect send("a", [50, 60, 70, 80])
      == concat([row_of("a", 1, [35, 55]), row_of("a", 2, [10, 10]), "done\n"])
  })
}

test "a pad isn't enlarged, and its odd pixels go to the right and the bottom" with scenarios {
  with_server(() => {
    expect send("a", "shrink 2x1:gray8 a=pad:5x2 b=pad:2x1\n") == "ok a=5x2 b=2x1\n"
    expect send("a", [7, 9]) == concat([
      row_of("a", 0, [7, 7, 9, 7, 7]),
      row_of("a", 1, [7, 7, 7, 7, 7]),
      row_of("b", 0, [7, 9]),
      "done\n",
    ])
  })
}

test "margins are the background if there's one, or else the top left pixel" with scenarios {
  with_server(() => {
    expect send("a", "shrink 1x2:rgb8 a=pad:3x2,on=0000ff b=pad:2x2,as=gray8\n")
      == "ok a=3x2 b=2x2\n"
    expect send("a", [255, 0, 0])
      == row_of("a", 0, [0, 0, 255, 255, 0, 0, 0, 0, 255]) + row_of("b", 0, [76, 76])
    expect send("a", [0, 255, 0]) == concat([
      row_of("a", 1, [0, 0, 255, 0, 255, 0, 0, 0, 255]),
      row_of("b", 1, [150, 76]),
      "done\n",
    ])
  })
}

test "margins are at the version's depth" with scenarios {
  line = "shrink 1x1:rgba16 a=pad:2x1 b=pad:2x1,as=rgba8,on=102030\n"
  pixel = deep([258, 0, 65535, 65535])
  with_server(() => {
    expect send("a", concat([line, pixel])) == concat([
      "ok a=2x1 b=2x1\n",
      row_of("a", 0, pixel + pixel),
      row_of("b", 0, [1, 0, 255, 255, 16, 32, 48, 255]),
      "done\n",
    ])
  })
}

test "each version sends all of its rows that are due before the next has its turn" with scenarios {
  with_server(() => {
    expect send("a", "shrink 1x2:gray8 a=pad:1x5 b=fit:1x2\n") == "ok a=1x5 b=1x2\n"
    expect send("a", [1]) == concat([row_of("a", 0, [1]), row_of("a", 1, [1]), row_of("b", 0, [1])])
    expect send("a", [2]) == concat([
      row_of("a", 2, [2]),
      row_of("a", 3, [1]),
      row_of("a", 4, [1]),
      row_of("b", 1, [2]),
      "done\n",
    ])
  })
}

test "each line and each row that's sent gets the model's reply" (job: Job) with scenarios {
  with_server(() => {
    for turn in job.turns() { expect send("a", turn.sent) == turn.reply }
  })
}

type Piece = Int where 1 <= it <= 200

test "clients that send two images each, in pieces and at once, get the model's replies" (
  clients: [(Job, Job, Piece); 3],
) with scenarios {
  with_server(() => {
    _ = simulate(only: [], () => tasks.map_index(3, i => {
      (first, second, piece) = clients[i]
      turns = first.turns() + second.turns()
      sent = turns.flat_map(turn => turn.sent)
      var replies = List<u8>()
      for bytes in sent.chunks(piece + sent.size / 8) { replies.extend(send("client-{i}", bytes)) }
      expect replies == turns.flat_map(turn => turn.reply)
    }))
  })
}

test "clients that send at the same time each get their own image" with scenarios {
  with_server(() => {
    replies = simulate(only: [], () => tasks.map_index(3, i => {
      first = send("client-{i}", concat(["shrink 1x2 v=fit:1x1\n", grays([u8(10 * i)])]))
      first + send("client-{i}", grays([u8(10 * i + 2)]))
    }))

    for i, reply in replies {
      expect reply == concat(["ok v=1x1\n", row_of("v", 0, grays([u8(10 * i + 1)])), "done\n"])
    }
  })
}

test "an image that's abandoned leaves nothing behind" with scenarios {
  with_server(() => {
    expect send("a", concat(["shrink 1x2 v=fit:1x1\n", grays([200])])) == "ok v=1x1\n"
    close("a")
    reply = send("a", concat(["shrink 1x2 v=fit:1x1\n", grays([2, 4])]))
    expect reply == concat(["ok v=1x1\n", row_of("v", 0, grays([3])), "done\n"])
  })
}
