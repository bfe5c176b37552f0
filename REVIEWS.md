# Reviews

## 2027-01-07, after hints (6dd6e0c)
I found no wrong answer, lost byte or panic. I found two slow cases that README.md doesn't warn of.
All times are from an optimized build.

### What I tried
- A caller outside the project, against a separate model in Python: 2,572 catalogs built from known
  streams of up to 32 bytes, with masks, overlapping numbers, roaming rules, shared kinds, ties,
  extreme priorities and hints. All 160,748 answers from `peek` agreed, exact counts included. So did
  `push` in chunks of 1 to 7, `finish`, `identify`, contradictions and the audit.
- Offsets at 2^48 and at the ends of Int, 4,096 and 4,097 places, empty patterns and an empty catalog.
- README.md's two programs, and eight more sorts of kind, such as a MIME type whose `==` ignores case.
  Each ran and was released from a user's project. The demo gave what README.md says.
- The times of some forty catalogs, with up to 10,000 formats and streams of up to 2 MB.

### Bugs
Below, `ascii(at, n)` is `masked_at(at, List.filled(n, u8(0)), List.filled(n, u8(0x80)))`, which asks
for n bytes of ASCII.

**1. `Catalog.new` takes two minutes for forty text formats that each have a keyword.**
- Input: for each i from 0 to 39, kind i has the rules
  `[ascii(0, 4096), bytes_between(0, 4095, "key{i}=")]`.
- Right: a catalog in a few seconds at most, since a program makes it each time it starts. With the
  keyword fixed at 0 it takes 0.04 s, and with no `ascii` rule 0.002 s. README.md's list of costs says
  nothing of making a catalog.
- Seen: the catalog is made in 125 s, and one such format takes 3 s. Auditing all forty takes 4 s.
- A smaller case: ten such formats over 1,024 bytes and places, beside ninety that don't roam, took
  1.6 s to make and 1.1 s to audit. NOTES.md allows a hundred realistic formats a second for each.

**2. Auditing two formats takes nearly two minutes in one order, and under 2 s in the other.**
- Input: kind 0 has `[ascii(64, 4096), bytes_between(0, 60, "abc")]`, and kind 1 has
  `[bytes_between(0, 4095, List.filled(64, u8(0xff)))]`. Call `audit()`. I built this pair to be
  hard, so it's less likely to be met than the first bug.
- Right: no overlaps, in seconds. With the two declared the other way round, it takes 1.6 s.
  README.md gives 4 s for a pair of 4 KB patterns that both roam over 4,096 places.
- Seen: no overlaps, after 103 s in one run and 110 s in another.

### For the owner to decide
README.md or NOTES.md names each of these, but they could hurt a user.
- **A sender can choose bytes that cost seconds of CPU.** Declare MPEG-TS as ten `G`s, 188 bytes
  apart with a mask of 0 between them, roaming from 0 to 187. Pushed a byte at a time, a real stream
  takes 4 ms, and 2,000 `G`s take 1.5 s. With the 192 and 204 byte variants too they take 5 s.
  README.md warns of this only under "Very long patterns", and these are under 2 KB. Is that
  acceptable on a port that strangers can reach?
- **An audit can stop the program.** `Catalog.new` accepts `a` at 2^47 beside `a` at 0, and `audit()`
  then ends with "out of memory". That matters if formats come from a settings file. Should the
  audit fail in a way that a caller can handle?
- **A kind that holds a float runs, but can't be released.** The user learns that only at release,
  from an unproved claim in `Catalog.new` whose message doesn't mention floats.
- **The known slow cases are still slow.** A byte at a time, a thousand formats of 4,096 places took
  9 s for 2,000 bytes, and a pattern of 64 KB took 7 s. A hint made no difference to either.

## 2027-01-07, a second look (271633e)
I looked where the review above didn't, and found no new bug. Its two bugs are still open, since no
code has changed. Times are from an optimized native build, unless a line says otherwise.

### What I tried
- **A real catalog:** the freedesktop.org MIME database, as 900 formats of 455 kinds, of which 135
  roam. On 500 real files, with and without a hint, whole and in chunks, every kind agreed with a
  separate model in Python. Making the catalog took 3 ms, identifying a file at most 0.3 ms, and
  reading just what was asked for at most 0.2 s. Each example in its audit matched both formats.
- **Long streams:** 600 random catalogs, built from known streams of up to 5,000 bytes, with numbers
  near their byte boundaries and roaming rules of up to 4,096 places. Kinds and examples agreed with
  the model, and the counts were the same however a stream was cut.
- **Other builds:** JavaScript, Wasm and a development build gave the native build's answers to all
  of those random catalogs, to part of the real one's files, and at offsets past 2^32.
- **Sharing and size:** 400,000 hinted streams on one catalog over four cores, a stream that outlives
  its catalog, one that's pushed its own `held`, and a match 4 GiB in, which took 4.2 GB.
- **Kinds:** some thirty-five sorts, each run and released from a user's project. They included
  Maps, recursive types, records that hold a function, and many with their own `==`.

### For the owner to decide
- **A run of zeros can cost a minute.** Declare `bytes_between(0, 4095, pattern)`, where the pattern
  is 4,096 zeros and then `MARK`, and push zeros, reading just what's asked for. `:no_match` comes
  after 8,192 bytes and 56 s, or in 0.08 s with chunks of 1,460. With 1,024 zeros in the pattern it
  takes 11 s. README.md names such patterns, but the only time that it gives for following a 4 KB
  roaming one is 0.2 s. It needs no chosen bytes if the pattern starts under a mask of 0: ten formats
  of 128 such bytes and a tag, over 1,024 places, took 1.3 s on plain text, a byte at a time.
- **Floats aren't the only kinds that can't be released,** though README.md says they are. Take
  `type W { names: List<Text> }`, whose `equals` is `@names.any(n => other.names.has(n))`. It runs,
  but its release fails with the message that a float gets. That's fair, since a W with no names
  isn't equal to itself, and with `where names.size > 0` it's released. Should README.md say that a
  kind has to be equal to itself?
- **A real catalog's audit is too long to read.** The one above has 157,727 overlaps, and 90,767 of
  them are ties, since any two signatures that look at different bytes overlap. That's as the rules
  say, and takes 2 s (10 s in JavaScript). Should the pairs that a user is likely to meet stand out?
- **Nine of that database's 909 signatures are refused.** Eight have two roaming rules, among them
  Matroska's and WebM's, and DTS-HD's has more than 4,096 places. NOTES.md gives both limits, and
  each refusal says what's wrong.
