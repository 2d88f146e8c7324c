# Notes

## Rules that must always hold
1. Each version has exactly the dimensions that I was promised at the start: every row once, in order, at its full width, under its own label.
2. A `fit` stays within my box and shows the whole image. A `fill` fills my box if the image is large enough, and shows the middle. Neither is stretched by more than rounding to whole pixels.
3. Each pixel, other than a `pad`'s margins, is the average of the area under it, and a source pixel counts for as much as it's opaque. In any format, each sample is the exact answer, rounded once.
4. A solid color stays exactly that color in its own format, unless I put a background behind it. Converted, it's the same one color at every size, and so are a `pad`'s margins unless I give an `on`.
5. The hidden color of fully transparent pixels never bleeds into visible ones. Dropping alpha never shows it: a fully transparent area is exactly my background.
6. I get a row as soon as I've sent the rows under it, and a taller image takes no more of the server's memory.
7. I'm never told that an image is done when it isn't, and nobody else's image gets into mine.
8. If my replies come to 4 MiB or less, I can send everything first, and still get all of them.
9. Reading late never changes, drops or reorders a byte, and never makes the server's memory grow with my image's height or my box's.
10. A `pad` is always exactly my box.
11. The picture within a `pad`'s margins is the `fit`, byte for byte.
12. The server never lets in more clients than it has memory for, wherever they come from.
13. As long as I keep taking my replies, I keep my connection and get all of them.

## Other rules
- A half is rounded up, both in a side's length and in a pixel's value.
- A `fill` of an image that doesn't cover its box is cropped to the box's shape.
- A `fill` crops to whole source pixels. If it can't crop both sides equally, the right or the bottom loses the odd one.
- Samples are averaged and blended as they are, and not in linear light, so fine black and white stripes come out as 128 in 8 bits.
- Without a background, a fully transparent area keeps the average of its hidden colors, with alpha 0.
- An area that's so faint that its alpha rounds to 0 still takes its color from its visible pixels.
- Without `on`, a `pad`'s margins are the top left pixel converted as any other is, with its alpha. So a fully transparent corner gives transparent margins, or white ones in a format without alpha, and never shows its hidden color (rule 5).
- A `pad`'s top margin is due with the first source row, even if `on` gives its color, and its bottom margin with the last.
- After each source row, the versions take turns in the order that they were asked for, and each sends all of its rows that are due.
- The rows that a `fill` crops away still have to be sent, and `done` waits for them.
- An `error` line never lands inside a row. If the replies before it can't all be sent, because of a shutdown or a client that doesn't read, the connection is reset with no `error`.
- Within the 4 MiB, a client keeps its connection as long as it sends or takes something every minute.
- A shutdown takes four seconds at most, even if that resets some clients.
- New clients wait in line when the cores are overloaded.
- A client that sends very little keeps its place in a full server, if it gets a row, takes some of one or finishes an image every minute. Callers are trusted, and slow scanners matter.
- A full server makes room for a new client by dropping one that hasn't sent a whole request line in its first five seconds, or one that has taken over a minute to send 16 KB of an image and has neither been sent a row nor taken any of one in that time. One that had rows earlier may get a minute more. On several cores it doesn't always make room, since a core can only drop its own clients. A newcomer may need many tries, and may get `busy` until a silent client's minute is up.
- A client that's dropped to make room is told `busy` and cut off at once, so that the new client doesn't wait.
- A client that stops sending partway through a request's line is closed with no `error`.
- After a refusal, what a client still sends is thrown away. If it has been sent any rows, that goes on until it closes, or neither sends nor takes anything for a minute. Otherwise it has eight seconds, which a pause of two seconds ends unless it was told `busy`. A shutdown doesn't wait for those.
- Of a request's faulty words, the leftmost decides the refusal. `too_many_sizes` comes after the image's word and before the versions'. `too_wide` is a fault of the whole request, so it comes last, even after a `bad_format` or a `bad_option`.
- A repeated `as` is a `bad_option`, whatever format it names the second time.
- Labels and the options' names are case-sensitive, and the words of a request may be separated by any run of spaces or tabs.
- A connection that begins as HTTP or TLS does is closed with no reply.
