# Notes

## Open questions about the spec
There are none.

## Rules that must always hold
1. Once I'm given a verdict, no later bytes could have changed it.
2. A lower priority match waits while a higher one is still possible.
3. I'm never kept waiting for bytes that can't change the verdict.
4. I get back every byte that I put in, in order.
5. Every overlap that's reported comes with bytes that really match both signatures.
6. If some bytes match two kinds, at whatever places, the audit reports that pair of formats once.
7. A roaming rule gives every stream the same verdict, at the same byte, as declaring a format for
   each of its places.
8. Bytes that match the hinted kind, and nothing of a higher priority, are of the hinted kind.
9. All other bytes are of the kind that they have with no hint.

## Other rules
Declaring:
- A pattern's bits outside its mask are ignored.
- A byte under a mask of 0 can be anything, but it has to be there. An empty pattern asks only that
  the stream reaches its offset.
- A number is unsigned, of one to four bytes, in either byte order.
- Two kinds are the same kind if they're `==`.
- A kind has one priority. For a strong signature and a weak one, I declare two kinds.
- A format with no rules matches every stream, even an empty one. With the lowest priority, it's a
  fallback.
- A fixed rule is malformed if its offset is negative, it reaches past 2^48 bytes (the most that a
  list can hold), its mask isn't its pattern's size, or its range is empty or doesn't fit its encoding.
- A roaming rule's places are its first offset and each step after it, up to and including its last
  offset. It holds if the whole pattern starts at one of them.
- A roaming rule is malformed if its last offset is before its first, its step is below 1, it has more
  than 4,096 places, or its pattern would be malformed as a fixed rule at one of them. The last offset
  needn't be a place, and then it may be past 2^48.
- A format's second roaming rule is refused.
- A place that contradicts the format's fixed rules is never used. If no place is left, the format is
  a contradiction.
- A `BadFormat` names the first format that's refused. Formats and rules are counted from 0.

Answering:
- Between equal priorities the hinted kind wins, then the format that ends first, and then the one
  that was declared first.
- A tie waits for more bytes only while the hinted kind hasn't matched and still could.
- A hint is one kind, for the one stream or call that it's given to. Each format whose kind is `==` to
  it counts, and I get back the kind as it was declared. A hint that no format has is ignored.
- A format ends where its furthest rule does. With a roaming rule, it ends where this stream first
  matches it.
- The count of bytes needed is the distance to the next byte that a format which could still win looks
  at, or to that format's end. It isn't a promise that they will be enough. Each place of a roaming
  rule counts as a format.
- A format looks at each byte that's under a mask other than 0, and at each byte of a number that
  could still be out of its range.

Auditing:
- The audit lists pairs in the order of the later format, and then of the earlier one. It reports a
  pair even if their priorities differ, or a third format would win the example.
- No bytes shorter than the example match both formats. The winner is whichever of the two wins on
  that example, with no hint.

Limits:
- An example has all of its bytes, however distant its offsets. So an audit runs out of memory on an
  overlap at an offset such as 2^47, which `Catalog.new` accepts.
- Every value that a kind's type allows has to be provably `==` to itself, which a NaN isn't.
  Otherwise its program runs, but can't be released.
- A pattern may be of any size, but a very long one is slow. One of tens of kilobytes, or a thousand
  roaming formats, may take seconds.
- A few formats of up to 4 KB and 4,096 places take under a second to make, and under 2 s to audit in
  any order, or to follow any 8 KB that's pushed to them. README.md gives the exceptions, which all
  involve numbers.
- `peek` remembers nothing, so calling it after each byte of a stream may take far longer than `push`.
- A hint is cheap enough to give a different one for every file, and calls without one don't pay for it.
- With a hundred realistic formats, ten of them roaming over 1,024 places, making the catalog,
  auditing it and following 2,000 bytes one at a time each take under a second.
