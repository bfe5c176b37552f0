# Reviews

## 2027-01-07, after hints (6dd6e0c)
I found no wrong answer, lost byte or panic. I found two slow cases that README.md doesn't warn of.
All times are from an optimized build.

### What I tried
- A caller outside the project, against a separate model in Python: 2,572 catalogs built from known
  streams of up to 32 bytes, with masks, overlapping numbers, roaming rules, shared kinds, ties,
  extreme priorities and hints. All 160,748 answers from `peek` agreed, exact counts included. So did
  `push` in chunks of 1 to 7, `finish`, `identify`, contradictions and the audit.
- Offsets at 2^48 and at the ends of Int, 4,096 and 4,097 places, empty patterns and an empty catalog.
- README.md's two programs, and eight more sorts of kind, such as a MIME type whose `==` ignores case.
  Each ran and was released from a user's project. The demo gave what README.md says.
- The times of some forty catalogs, with up to 10,000 formats and streams of up to 2 MB.

### Bugs
Below, `ascii(at, n)` is `masked_at(at, List.filled(n, u8(0)), List.filled(n, u8(0x80)))`, which asks
for n bytes of ASCII.

**1. `Catalog.new` takes two minutes for forty text formats that each have a keyword.**
- Input: for each i from 0 to 39, kind i has the rules
  `[ascii(0, 4096), bytes_between(0, 4095, "key{i}=")]`.
- Right: a catalog in a few seconds at most, since a program makes it each time it starts. With the
  keyword fixed at 0 it takes 0.04 s, and with no `ascii` rule 0.002 s. README.md's list of costs says
  nothing of making a catalog.
- Seen: the catalog is made in 125 s, and one such format takes 3 s. Auditing all forty takes 4 s.
- A smaller case: ten such formats over 1,024 bytes and places, beside ninety that don't roam, took
  1.6 s to make and 1.1 s to audit. NOTES.md allows a hundred realistic formats a second for each.

**2. Auditing two formats takes nearly two minutes in one order, and under 2 s in the other.**
- Input: kind 0 has `[ascii(64, 4096), bytes_between(0, 60, "abc")]`, and kind 1 has
  `[bytes_between(0, 4095, List.filled(64, u8(0xff)))]`. Call `audit()`. I built this pair to be
  hard, so it's less likely to be met than the first bug.
- Right: no overlaps, in seconds. With the two declared the other way round, it takes 1.6 s.
  README.md gives 4 s for a pair of 4 KB patterns that both roam over 4,096 places.
- Seen: no overlaps, after 103 s in one run and 110 s in another.

### For the owner to decide
README.md or NOTES.md names each of these, but they could hurt a user.
- **A sender can choose bytes that cost seconds of CPU.** Declare MPEG-TS as ten `G`s, 188 bytes
  apart with a mask of 0 between them, roaming from 0 to 187. Pushed a byte at a time, a real stream
  takes 4 ms, and 2,000 `G`s take 1.5 s. With the 192 and 204 byte variants too they take 5 s.
  README.md warns of this only under "Very long patterns", and these are under 2 KB. Is that
  acceptable on a port that strangers can reach?
- **An audit can stop the program.** `Catalog.new` accepts `a` at 2^47 beside `a` at 0, and `audit()`
  then ends with "out of memory". That matters if formats come from a settings file. Should the
  audit fail in a way that a caller can handle?
- **A kind that holds a float runs, but can't be released.** The user learns that only at release,
  from an unproved claim in `Catalog.new` whose message doesn't mention floats.
- **The known slow cases are still slow.** A byte at a time, a thousand formats of 4,096 places took
  9 s for 2,000 bytes, and a pattern of 64 KB took 7 s. A hint made no difference to either.
