# Notes

## Open questions about the spec
- **Who wins a tie?** The spec only makes a match wait for a *higher* priority, and asks for as few
  bytes as possible. So between equal priorities the signature that ends first wins, and then the
  one that was declared first. The other choice, where the first declared always wins, would make
  some ties wait for more bytes.
- **What is "the number of bytes it needs next"?** Here it's the distance to the next byte that a
  format which could still win looks at, or to that format's end, so a caller who waits for that
  many never waits too long. It isn't a promise that they will be enough.
- **How small is a "small integer"?** Here it's unsigned, of one to four bytes, in either byte order.
- **Should an overlap at a distant offset come with all of its bytes?** The spec says so, and so an
  audit runs out of memory on an offset such as 2^47, which `Catalog.new` accepts. The other choices
  are to give just the bytes that matter, with their offsets, or to limit offsets.
- **Should a kind be allowed to hold a float?** Here it runs, but its program can't be released.
  Refusing a kind that isn't equal to itself should allow that, at the cost of a new `Problem`.
- **May a kind have a strong signature and a weak one, with two priorities?** The spec gives each
  kind "a priority", so here that's refused, and a user has to declare two kinds.
- **How long may a signature be?** Here any size is accepted, but they're taken to be short. One of
  tens of kilobytes takes seconds if its bytes come one at a time, unless a sniffer were to keep
  each format's progress.

## Rules that must always hold
1. Once I'm given a verdict, no later bytes could have changed it.
2. A lower priority match waits while a higher one is still possible.
3. I'm never kept waiting for bytes that can't change the verdict.
4. I get back every byte that I put in, in order.
5. Every overlap that's reported comes with bytes that really match both signatures.
6. If some bytes match the signatures of two kinds, the audit tells me.

## Other rules
- A pattern's bits outside its mask are ignored.
- A byte under a mask of 0 can be anything, but it has to be there. An empty pattern asks only that
  the stream reaches its offset.
- A format looks at each byte that's under a mask other than 0, and at each byte of a number that
  could still be out of its range.
- Two kinds are the same kind if they're `==`.
- A format ends where its furthest rule does.
- A format with no rules matches every stream, even an empty one. With the lowest priority, it's a
  fallback.
- A rule is malformed if its offset is negative, it reaches past 2^48 bytes (the most that a list can
  hold), its mask isn't its pattern's size, or its range is empty or doesn't fit its encoding.
- A `BadFormat` names the first format that's refused. Formats and rules are counted from 0.
- The audit lists pairs in the order of the later format, and then of the earlier one. It reports a
  pair even if their priorities differ, or a third format would win the example.
