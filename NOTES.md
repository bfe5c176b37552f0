# Notes

## Rules that must always hold
1. Once I'm given a verdict, no later bytes could have changed it.
2. A lower priority match waits while a higher one is still possible.
3. I'm never kept waiting for bytes that can't change the verdict.
4. I get back every byte that I put in, in order.
5. Every overlap that's reported comes with bytes that really match both signatures.
6. If some bytes match two kinds, at whatever places, the audit reports that pair of formats once.
7. A roaming rule gives every stream the same verdict, at the same byte, as declaring a format for
   each of its places.
8. Bytes that match the hinted kind, and nothing of a higher priority, are of the hinted kind. All
   other bytes are of the kind that they have with no hint.

## Other rules
Declaring:
- Two kinds are the same kind if they're `==`. I get a kind back as it was declared, even if my hint
  was another value that's equal to it.
- An empty pattern asks only that the stream reaches its offset.
- A format with no rules matches every stream, even an empty one. With the lowest priority, it's a
  fallback.
- A fixed rule is malformed if its offset is negative, it reaches past 2^48 bytes (the most that a
  list can hold), its mask isn't its pattern's size, or its range is empty or doesn't fit its encoding.
- A roaming rule is malformed if its last offset is before its first, its step is below 1, it has more
  than 4,096 places, or its pattern would be malformed as a fixed rule at one of them. The last offset
  needn't be a place, and then it may be past 2^48.
- A `BadFormat` counts formats and rules from 0.

Answering:
- The count of bytes needed is the distance to the nearest byte that a format which could still win
  looks at, or to that format's end. A format looks at each byte that's under a mask other than 0,
  and at each byte of a number that could still be out of its range.

Auditing:
- A pair is reported even if its priorities differ, or a third format would win its example.

Speed:
- A catalog takes under a second to make, to audit, and to follow 2,000 bytes one at a time, if it has
  a hundred realistic formats, ten of them roaming over 1,024 places. If it has a few formats of up
  to 4 KB and 4,096 places, it takes under a second to make, and under 2 s to audit in any order or to
  follow any 8 KB that's pushed to it. README.md gives the exceptions, which all involve numbers.
