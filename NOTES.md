# Notes

## Open questions about the spec
- **Should a small image be enlarged to fill its box?** The spec says "crops and shrinks", so nothing is enlarged. A `fill` of an image that doesn't cover its box is cropped to the box's shape, and comes back smaller than the box. The promise says so.
- **What color is an area that's fully transparent?** A solid color has to stay "exactly that color", even if its alpha is 0. So such an area keeps the average of its hidden colors, with alpha 0. Shrinking doesn't scrub what's hidden there.
- **Should the average be in linear light?** The spec names no color space, so the bytes are averaged as they are. Fine black and white stripes come out as 128, and not as sRGB's 188.
- **Which raw formats?** The spec names none. There is one: 8-bit RGBA, not premultiplied.
- **May a client that sends almost nothing keep its place in a full server?** Today it may, for good, if it finishes a row or an image every minute. With `STET_MEMORY=256M`, eight clients that each send four bytes a minute keep everyone else `busy`. Dropping idle clients when the server is full would help against an oversized pool. Only a minimum rate would stop a hostile client, and it would also cut off a slow scanner.
- **Who should wait when the cores are overloaded?** Today new clients wait in line. On one core with 40 heavy scans, a small image usually takes 0.3 s, but can take 10 s. With `queues_new_callers: false` in the listener's options, every one takes about 1.6 s.
- **Should a client be able to send its whole image before it reads?** Today that only works for about 300 KB of replies, depending on the network's buffers. A 4000x3000 image gets through with `fit:300x300`, but with `fit:400x400` both sides wait, until the server resets the connection after a minute. Holding a few MB of replies for each client would cover ordinary thumbnails, but fewer clients would fit, and larger versions would still stall.
- **May a shutdown take longer, so that every client that's reading is told of it?** Today the server exits within 4 s, and resets a client if time runs out during a send, even one that isn't waiting. That was a quarter to a half of the clients that streamed 4000-pixel rows at full speed into a 1600-pixel version, and it can be all of them. With each row's send in `as_cleanup`, all were told, but one client that had stopped reading held up the exit for 8.5 s.

## Rules that must always hold
1. Each version has exactly the dimensions that I was promised at the start: every row once, in order, at its full width, under its own label.
2. A `fit` stays within my box and shows the whole image. A `fill` fills my box if the image is large enough, and shows the middle. Neither is stretched by more than rounding to whole pixels.
3. Each pixel is the average of the area under it, and a source pixel counts for as much as it's opaque.
4. An image of one solid color stays exactly that color at every size.
5. The hidden color of fully transparent pixels never bleeds into visible ones.
6. I get a row as soon as I've sent the rows under it, and a taller image takes no more of the server's memory.
7. I'm never told that an image is done when it isn't, and nobody else's image gets into mine.

## Other rules
- A half is rounded up, both in a side's length and in a pixel's value.
- A `fill` crops to whole source pixels. If the margins can't be equal, the right or the bottom loses the odd one.
- An area that's so faint that its alpha rounds to 0 still takes its color from its visible pixels.
- Versions that finish a row at the same source row send them in the order that they were asked for.
- The rows that a `fill` crops away still have to be sent, and `done` waits for them.
- An `error` line never lands inside a row. If a shutdown or a client that doesn't read stops the server while it's sending, the connection is reset with no `error`.
- A full server makes room for a new client by dropping one that hasn't sent a whole request line in its first five seconds, or one that has taken over a minute to send 16 KB of an image and has had no row back in that time.
- A client that stops sending partway through a request's line is closed with no `error`.
- Labels are case-sensitive, and the words of a request may be separated by any run of spaces or tabs.
- A connection that begins as HTTP or TLS does is closed with no reply.
