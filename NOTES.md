# Notes

## Rules that must always hold
1. Each version has exactly the dimensions that I was promised at the start: every row once, in order, at its full width, under its own label.
2. A `fit` stays within my box and shows the whole image. A `fill` fills my box if the image is large enough, and shows the middle. Neither is stretched by more than rounding to whole pixels.
3. A `pad` is always exactly my box, and the picture within its margins is the `fit`, byte for byte.
4. Each pixel, other than a `pad`'s margins, is the average of the area under it, and a source pixel counts for as much as it's opaque. In any format, each sample is the exact answer, rounded once.
5. A solid color stays exactly that color in its own format, unless I put a background behind it. Converted, it's the same one color at every size, and so are a `pad`'s margins unless I give an `on`.
6. The hidden color of fully transparent pixels never bleeds into visible ones. Dropping alpha never shows it: a fully transparent area is exactly my background.
7. I get a row as soon as I've sent the rows under it.
8. I'm never told that an image is done when it isn't, and nobody else's image gets into mine.
9. Reading late or slowly never changes, drops or reorders a byte. As long as I keep taking my replies, I keep my connection and get all of them. If they come to 4 MiB or less, I can send everything first, and still get them all.
10. The server's memory never grows with my image's height or my box's, however late I read.
11. The server never lets in more clients than it has memory for, wherever they come from.

## Other rules
README.md gives the rest.

### Pixels
- A `fill` crops to whole source pixels. If it can't crop both sides equally, the right or the bottom loses the odd one.
- Samples are averaged and blended as they are, and not in linear light, so fine black and white stripes come out as 128 in 8 bits.
- Without a background, a fully transparent area keeps the average of its hidden colors, with alpha 0. One that's only so faint that its alpha rounds to 0 still takes its color from its visible pixels.

### Requests
- Labels and the options' names are case-sensitive, and the words of a request may be separated by any run of spaces or tabs.
- Of a request's faulty words, the leftmost decides the refusal. `too_many_sizes` comes after the image's word and before the versions'. `too_wide` is a fault of the whole request, so it comes last, even after a `bad_format` or a `bad_option`. A repeated `as` is a `bad_option`, whatever format it names the second time.
- A connection that begins as HTTP or TLS does is closed with no reply, and one that stops sending partway through a request's line is closed with no `error`.
- After a refusal, what a client still sends is thrown away. If it has been sent any rows, that goes on until it closes, or neither sends nor takes anything for a minute. Otherwise it has eight seconds, which a pause of two seconds ends unless it was told `busy`. A shutdown doesn't wait for those.

### Places
- A full server makes room for a new client by cutting off a silent or slow one at once. That's one that hasn't sent a whole request line in its first five seconds, or one that has taken over a minute to send 16 KB of an image. But a client keeps its place if it gets a row, takes some of one or finishes an image every minute, and one that had rows earlier may get a minute more. Callers are trusted, and slow scanners matter.
  - On several cores the server doesn't always make room, since a core can only drop its own clients. With `STET_MEMORY=192M` and one silent client among four, a newcomer needed from 1 to 20 tries. With all four silent, newcomers kept getting `busy` in 3 of 80 runs, which can last until the silent clients' minute is up.
- New clients wait in line when the cores are overloaded.
