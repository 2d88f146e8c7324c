# Reviews

## 2027-01-07, at 2a66a27
Tried on the built server, over real sockets:
- 4,500 drawn images in all modes, formats and backgrounds, from eight clients at once, against a new model in exact fractions. They were sent a row at a time, in odd pieces, or cut short. Every byte and every row's turn matched.
- Odd request lines, lines of 4,096 and 4,097 bytes, and pixels that look like HTTP, TLS or a request.
- The widest and tallest images and pads, 300,000 images on one connection, and clients that abandon a huge pad. The server peaked at 18 MB.
- Full servers of five sizes, a shutdown with clients in each state, and clients that read slowly for up to eight minutes.

### Bug: a slow reader is timed out while it's still taking its rows, and loses some
**Input.** Start the server with `STET_MEMORY=64M`, so that one client fills it.
1. Connect with `SO_RCVBUF` at 4,096, as slow/timeouts.py does. Send `shrink 1000x25 a=fit:1000x1000` and all 100,000 bytes of the image.
2. Read up to 1,000 bytes every second. Every ten seconds, another client connects, sends `shrink 1x1 a=fit:1x1`, reads its answer and leaves.
3. After 90 s, send `shrink 1x1 a=fit:1x1` and its pixel, and read to the end.

**Right answer.** Both images' replies, which are 100,386 bytes, with `busy` for the other clients throughout. NOTES.md says "Within the 4 MiB, a client keeps its connection as long as it sends or takes something every minute", and its rules 8 and 9 say that such a client gets every byte.

**What it did.** At 60 s another client got the reader's place. The reader got 81,920 bytes and then a reset, partway through a row. So it lost the last five rows and the `done` of an image that it had sent in full.
- With `shrink 1000x1000`, 25 rows sent first and the rest at step 3, it's reset at the same byte.
- If it sends nothing more, it gets the whole image, and then `error timed_out`.
- A server that isn't full does it too, but later. With default settings, no other client and 300 bytes read a second, step 3 works at 190 s. At 240 s it ends in a reset, after 75,776 bytes.

The same reader gets everything if no other client comes, or if it's owed 2 MB (`shrink 1000x500`) at step 1. I only saw this at 1,000 bytes a second or less, so few callers will meet it.

### For the owner to decide
- **With default socket buffers, a slow reader looks like one that isn't reading.** A client that was owed 2 MB and read 1,500 bytes every second was reset, with 120,000 of them. At 2,500 it got them all. One that read 20 rows at 1,000 bytes a second before sending more got `timed_out`. The server may have no way to see such reads, but NOTES.md's "takes something every minute" promises more.
- **Sending first and reading later only works for a minute, and not across a shutdown.** A client that sent a whole image and began to read 65 s later got 119 KB of its 2 MB, and a reset. One that began 6 s after SIGTERM got 118 KB of its 803 KB. README.md's table of errors says so, but its promise in bold doesn't.
- **A refused client that sends before it reads has eight seconds.** After a `bad_mode`, a slow sender got a broken pipe at 8 s. The `error` line could still be read, but a caller that stops at the failed send never learns why.
- **A `pad`'s reply has no limit,** so one pixel can ask for 800 GB. Very many small rows are slow too: `pad:1x1000000` took 5 s for 19 MB, and 32 full-size versions of a 1x1000000 image took 151 s.

## 2027-01-07, second review, at 9be4b36
Tried on the built server, where the first review didn't look:
- Full servers whose clients come from different addresses, with 96 MB to 768 MB and 1 to 16 cores.
- 200 A4 scans at once, scans beside a long heavy job on one core, a refused client that floods the server, and 15,000 abandoned connections. Every scan finished, and every place was freed.
- Slow senders in a full server, on both sides of 16 KB a minute, and ones that pause to read a tall margin.
- Shutdowns with a second request or a refusal behind unread replies, SIGINT, a kill and a restart, a 65 s freeze, a second copy on the port, IPv6 and port 0.
- Transparent and faint corners of a `pad`, and stray bytes between images. No wrong pixel or reply turned up.

### Bug: clients from different addresses get past `busy`, and accepted images are then reset
**Input.** Start the server with `STET_MEMORY=192M` on four cores, which is room for four clients.
1. Connect 40 clients one after another, each bound to an address of its own, from 127.0.0.2 up. Each sends `shrink 1000000x16:rgba16 a=fill:100000x16` and reads the first line. Close those that get `busy`.
2. All that got `ok` send their 16 rows at the same time. Each begins to read four seconds later, while it's still sending.

**Right answer.** Four get `ok` and all 12,800,266 bytes of their reply, and the rest get `busy`. README.md says that the server "allows 24 MB for each connection, out of half of its memory", and that a client that's owed over 4 MiB has a minute to take some. That's what happens if all 40 come from 127.0.0.1.

**What it did.** Eight got `ok`. In each of six runs, two or three of them were then reset partway through the image, with no `error`. The log said `task stopped: Memory`.
- It breaks rule 8 of NOTES.md too. With `STET_MEMORY=96M` and `shrink 1000000x5:rgba16 a=fill:100000x5`, whose reply is within the 4 MiB, four were let in where two fit. One or two were reset in four runs of five.
- With more cores, it reaches larger servers. With `STET_CORES=16`, `STET_MEMORY=768M` and 120 clients, 32 were let in where 16 fit, and five were reset.

I only saw resets with requests near the largest, late readers, and 48 MB of memory for each core. With 192 MB on one core, or 384 MB on four, no extra client got in.

### For the owner to decide
- **A `busy` client has far less than NOTES.md's eight seconds to finish sending.** One that sent a 48 MB image before reading got a broken pipe after 0.3 s. The `error` line could still be read, but a caller that stops at the failed send never learns that it should try again.
- **A server with too little memory for one client still lets one in.** With `STET_MEMORY=24M`, a client with the request of step 1 was reset. With 32M it finished.
- **The first review's slow reader is still there, and can be faster than it says.** In a full server, one with default buffers sent `shrink 300x300 a=fit:300x300` and its pixels, and read 3,000 bytes a second. It lost its place at 60 s. It got the whole image, and then `timed_out` for its next request.
