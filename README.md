# sniffer
One port or file picker may receive several kinds of data. This package decides which of your binary formats a stream holds, from as few leading bytes as it can. It also reports signatures that could be confused. It does no input or output: you read the chunks, and it gives them all back.

Add it to a program with `stet add PATH/TO/THIS/FOLDER local/sniffer`.

## Identifying a stream
Declare your formats in a catalog, start a sniffer for each stream, and push chunks to it until it has a verdict or the stream ends.

```stet
import io
import local/sniffer { Catalog, Format, bytes_at, masked_at, number_at }

type Kind = zip | epub | tls | mp3

fn main() {
  zip_magic = bytes_at(0, ['P', 'K', 3, 4])
  catalog = Catalog<Kind>.new([
    Format { kind: :zip, rules: [zip_magic] },
    Format { kind: :epub, priority: 1, rules: [zip_magic, bytes_at(30, "mimetype")] },
    Format { kind: :tls, rules: [bytes_at(0, [22, 3]), number_at(3, :be16, 1, 16_384)] },
    Format { kind: :mp3, rules: [masked_at(0, [0xff, 0xe0], [0xff, 0xe0])] },
  ])

  var stream = catalog.start()
  while stream.answer is :need(_) {
    chunk = io.read_stdin_chunk() else break
    _ = stream.push(chunk)
  }

  // Give these bytes to the kind's parser, and then the rest of the stream.
  sniffed = stream.finish()
  Console.print("{sniffed.kind?.name else "unknown"}, after {sniffed.bytes.size} bytes")
}
```

Save that as your program's src/main.stet, and try it:

    stet build
    printf 'PK\003\004' | tmp/main    # zip, after 4 bytes
    printf hello | tmp/main           # unknown, after 5 bytes

Each push gets one of three answers. `:matched(kind)` and `:no_match` are verdicts, which no later bytes could change. `:need(count)` means that there can't be a verdict before that many more bytes, unless the stream ends. They may not be enough, and you may push more or fewer. If you read exactly that many each time, you never read past the verdict.

A match waits while a higher priority is still possible. Above, the four bytes of a ZIP could still become an EPUB, so they're only a ZIP once the input has ended.

## Calls
| Call | What it does |
|-|-|
| `Catalog.new(formats)` | Checks the formats. It fails with a `BadFormat` for a malformed rule, a format's second roaming rule, rules that contradict each other, or a kind with two priorities. |
| `catalog.start()` | Returns a `Sniffer` for one stream. Any number of them can share a catalog. |
| `stream.push(chunk)` | Keeps the chunk, and answers `:matched(kind)`, `:no_match` or `:need(count)`. `stream.answer` is the latest answer. |
| `stream.finish()` | Returns the kind, if any, and every byte that was pushed. Call it once there's a verdict, or the stream has ended. |
| `stream.abandon()` | Returns the bytes with no verdict, as after a timeout. |
| `catalog.peek(prefix)` | Answers as `push` does, for bytes in a buffer of your own. |
| `catalog.identify(input)` | Returns the kind of a whole input, if any. |
| `catalog.start_with_hint(hint)`, `catalog.peek_with_hint(prefix, hint)`, `catalog.identify_with_hint(input, hint)` | As `start`, `peek` and `identify`, with a hint, which is a kind or `none`. |
| `catalog.audit()` | Lists each pair of formats of different kinds that one stream can match, with the winner, whether their priorities tie, and example bytes. |

**Follow a stranger's stream with a sniffer, and not with `peek`.** `peek` remembers nothing between calls, so a sender can [make it slow](#slow-cases). Calling it after each byte of a crafted stream took 35 s, and pushing the same bytes took 0.02 s.

## Declaring formats
A stream matches a format if it satisfies all of the format's rules, and has every byte that they cover, even under a mask of 0. Rules may overlap, and a pattern may be of any size.

| Rule | What it asks for |
|-|-|
| `bytes_at(offset, pattern)` | Exactly these bytes. |
| `masked_at(offset, pattern, mask)` | The pattern, in each bit that's set in the mask. |
| `number_at(offset, encoding, low, high)` | An unsigned number from `low` to `high`, inclusive. The encoding is `:byte`, `:be16`, `:le16`, `:be24`, `:le24`, `:be32` or `:le32`. |
| `bytes_between(first, last, pattern, step = 1)` | Exactly these bytes, starting at one of the rule's places. |
| `masked_between(first, last, pattern, mask, step = 1)` | The pattern under the mask, starting at one of the rule's places. |

The highest priority wins, and the default is 0. Between equal priorities the [hinted](#a-hint-to-settle-a-tie) kind wins, if there is one, then the format that ends first, and then the one that was declared first. A format ends where its furthest rule does. So if one format is a special case of another, give it a higher priority.

A kind can be of any type with `==` whose every value is [equal to itself](#a-kind-has-to-be-equal-to-itself). For a kind with several signatures, declare a format for each, with the same priority. For a strong signature and a weak one, declare two kinds.

## Finding formats that could be confused
`catalog.audit()` lists each pair of formats that one stream can match, with the shortest bytes that match both. If you add these lines to the program above, they print "epub wins over zip on 38 bytes".

```stet
for overlap in catalog.audit() {
  Console.print("{overlap.winner.kind} wins over {overlap.loser.kind} on {overlap.example.size} bytes")
}
```

Look hardest at the overlaps whose `is_tie` is true. Their priorities are equal, so it's likely that nobody chose the winner.

This folder's demo/main.stet is a program that both identifies and audits:

    stet build demo/main.stet -o tmp/demo
    printf GIF89a | tmp/demo              # gif, with 6 bytes handed back
    printf 'junk %%PDF-1.7' | tmp/demo    # pdf, with 13 bytes handed back
    tmp/demo --audit                      # epub wins over zip on 504b0304…

## A pattern with no fixed offset
`bytes_between` and `masked_between` make a *roaming* rule. Its places are `first` and each step after it, up to and including `last`, and there may be 4,096 of them. It holds if the whole pattern starts at one place or more, and the stream needn't reach the others.

```stet
// "%PDF-" may start anywhere in the first 1,024 bytes.
Format { kind: :pdf, rules: [bytes_between(0, 1023, "%PDF-")] },

// "avif" is one of the brands at 8, 12, 16, 20, 24 and 28.
Format { kind: :avif, rules: [bytes_at(4, "ftyp"), bytes_between(8, 30, "avif", step: 4)] },
```

A format may have one roaming rule, beside any fixed rules, and they may cover the same bytes. A place that contradicts the fixed rules is never used, and if no place is left, the format is refused.

The format answers as a format for each of its places would. So it matches as soon as the pattern is whole and the fixed rules hold, and that's where it ends for a tie. It's out once no place can work. Until then lower priorities wait, and so does `:no_match`: with the PDF above, unknown data takes at least 1,024 bytes, or the end of the stream.

The audit still reports each pair of formats once, with a shortest example, and the winner is whichever wins on that example. **With equal priorities, another stream may go the other way.** `AB` roaming from 0 to 6 beats `C` at 3 on `AB.C`, and loses on `...CAB`. If one of them should always win, give it a higher priority.

## A hint to settle a tie
If you know something before you read a byte, such as a file's name or the type that its sender gave, pass one kind as a hint. Between equal priorities, the hinted kind wins.

```stet
import local/sniffer { Catalog, Format, bytes_at }

type Kind = bmp | tar

fn main() {
  catalog = Catalog<Kind>.new([
    Format { kind: :bmp, rules: [bytes_at(0, "BM")] },
    Format { kind: :tar, rules: [bytes_at(257, "ustar")] },
  ])

  // An archive whose first member is BMW.txt matches both formats.
  archive = concat(["BMW.txt", List.filled(250, u8(0)), "ustar"])

  // Prints "cars.tar is tar", and then "cars.bin is bmp", since that name gives no hint.
  for name in ["cars.tar", "cars.bin"] {
    hint = Kind.from_name(name.cut_last('.').1 else "")
    var stream = catalog.start_with_hint(hint)
    _ = stream.push(archive)
    Console.print("{name} is {stream.finish().kind?.name else "unknown"}")
  }
}
```

Names lie, so a hint does no more than that. It never beats a higher priority, and never makes a format match. Each format of the hinted kind counts, whether it roams or not. A hint of `none`, or of a kind that the catalog doesn't have, is ignored. A hint belongs to the one stream or call that you gave it to, and the audit takes none.

**A hint can make a verdict come later,** since a match waits while the hinted kind could still tie with it. Above, `BM` is bmp after 2 bytes with no hint. With the hint tar, a bitmap takes at least 258 bytes, or the end of the stream.

## What's proved
The compiler proves these promises for every input.

Declaring:
- Each of the five rules means exactly what the table in [Declaring formats](#declaring-formats) says, including a number's size and byte order, and a roaming rule's places.
- `Catalog.new` accepts a list exactly if no rule is malformed, no format has two roaming rules, some bytes satisfy each format, and no kind has two priorities. A refusal names the first bad format, and a problem that it really has.

Answering, with no hint:
- Of the formats that a stream matches, the highest priority wins, then the one that ends first in that stream, and then the one that was declared first. A stream has no kind only if no format matches.
- A roaming rule gives every stream the same verdict, at the same byte, as declaring a format for each of its usable places would.
- A verdict, which is `:matched(kind)` or `:no_match`, stays right whatever bytes come later.
- A match is for a format whose rules hold, and no format of a higher priority can still match. "No match" means that no format ever can.
- `:need(count)` is only given if no verdict would be right before that many more bytes.
- A stream only waits for a format that can still match, and whose priority is above that of every match so far.
- The count reaches to a byte that such a format looks at, or to its end, and never past that end. So bytes that nothing looks at are asked for all at once. Here each place of a roaming rule counts as a format.
- `finish` and `abandon` return exactly the bytes that were pushed, and how they were cut into chunks doesn't change the kind.

With a hint:
- Bytes that match the hinted kind, and nothing of a higher priority, are of the hinted kind. All other bytes are of the kind that they have with no hint.
- Whatever the hint, a kind is only given to bytes that match one of its formats and nothing of a higher priority, and bytes that match a format always get a kind.
- A hint of `none`, or of a kind that no format has, changes no verdict, nor the byte that it comes at.
- The promises above on verdicts, waiting, counts, roaming and chunks still hold, with one exception. A match of another kind may also wait for a hinted format of the same priority, until the hinted kind matches or no longer can.

Auditing:
- If any stream matches two formats of different kinds, the audit lists that pair, once. The pairs are in the order of the later format, and then of the earlier one.
- Each pair has the right kinds and `is_tie`, and its winner is whichever of the two wins on the example.
- Each example satisfies every rule of both formats, and no shorter bytes do.

No call panics, though memory can run out, and every call ends.

## What's only tested
Nothing is proved about time or memory, or about the demo. A call that's proved to end may still take minutes.

The proofs rest on the definitions at the end of rule.stet, which say what a rule means without using the code's tables. proved.stet states the promises above in those terms, for kinds that are Ints. Each call's own claims are also proved for six other kinds: a variant, a Text, a record, an optional, a Set and one type with its own `==`.

The following are tested, but not proved:
- The exact count in `:need(count)`, with or without a hint. It's proved never to reach past a verdict, but not to stop at the nearest byte that still matters.
- That `push` gives the same count as `peek`, and a roaming rule the same count as a format for each place.
- Which problem is named if a format has several, and the text of a refusal.
- That streams on several cores can share a catalog.
- Speed, for pairs of short random formats, for random formats of 512 bytes and places, for some of 4,096, for some catalogs of a hundred formats of which up to ten roam, and for a hint.
- That a program which uses the package can be released, and how that fails for a kind that isn't equal to itself (slow/refuse_a_kind.sh).

The tests compare the answers, the refusals and the audit with a plain model, on a small world of streams of up to four bytes, and try every stream in it. The formats and hints are random, with shared kinds, roaming rules and patterns of any size that fits. For fixed rules they also put a gap of up to 70,000 bytes in those streams, and check the first answer at the furthest offset that's allowed. On longer streams, they compare roaming rules with a format for each place.

## A kind has to be equal to itself
Your release has to prove that `kind == kind`, for every value that the kind's type allows, and not just for those that you declare. Variants, integers, texts, and records and collections of them all pass. A float doesn't, because of NaN, and nor may a type with its own `equals`. If two kinds are equal when they share a name, then one with no names isn't equal to itself.

Such a program runs, but `stet release` fails in this package, with these words:

    not proved: `Catalog.new` couldn't be proved to preserve it. …
      It couldn't prove `has_one_priority_per_kind(@kinds.value, @matchers.value)`.

That's about your kind's type, and not your priorities. Do one of these:
- Rule out the odd values, as in `type Kind { names: List<Text> } where names.size > 0`, or `where not weight.is_nan()`.
- Make `equals` hold for them too, as in `@names == other.names or …`, or have it compare a float's `bits()`.
- Use an Int as the kind, and look up your own value by it.

## Time and memory
Ordinary catalogs are fast. With a hundred formats, ten of them roaming over 1,024 places, it takes about 0.01 s or less to make the catalog, to audit it, or to follow 2,000 bytes one at a time. All of the times here are from an optimized native build.

With a thousand formats, an answer takes from 10 to 250 µs. A hint adds 1 to 10 µs to that, so every file can have its own, and calls with no hint don't pay for it. Auditing a thousand formats takes under 0.2 s if each pair differs in a byte or a number at the same place. If most pairs overlap it takes about a second, or a few for long signatures.

If you stop at the verdict, a sniffer holds at most your longest signature, at its last place, and one chunk. If its chunks are small, it also keeps 8 bytes for each place where a roaming pattern partly matches. A hint takes a byte for each format.

### Long roaming patterns
Making a catalog compares a roaming pattern with the fixed bytes that it covers, at each of its places. A thousand short roaming formats took 0.02 s. Forty text formats that each have a keyword roaming over 4 KB of ASCII took 0.06 s, and one with a pattern of 4 KB inside such text took 0.1 s.

The worst stream for a roaming pattern nearly matches it at every place. A sniffer then compares each byte of the pattern a few times at most for each place, however the stream is cut up, and each such format adds its own time. These streams were pushed a byte at a time:

| Formats | Stream | Time |
|-|-|-|
| MPEG-TS, as ten `G`s a packet apart, in three packet sizes | `G`s | 0.005 s |
| 4,096 zeros and then `MARK`, at 4,096 places | 8,192 zeros | 0.05 s |
| The same, 44 bytes apart, with gaps in its mask. This is the worst that we know of for 4 KB | 184,277 zeros | 0.08 s |
| 65,536 zeros and then `MARK`, at 4,096 places | 69,632 zeros | 0.7 s |

### Slow cases
These are the limits that we know of.

- **Calling `peek` after every byte.** Each `peek` or `identify` may compare a roaming pattern at all of its places. Calling `peek` after each of the 8,192 zeros above took only 0.1 s, but a sender can do worse. Take a pattern of 4 KB that looks for a zero at every other byte, and a stream of zeros with two ones at 4,092. One `peek` took 0.01 s, and one after each byte took 35 s.
- **Many roaming rules.** A thousand formats of 4,096 places took 1.4 s to audit, as they all overlap, and 0.1 s to follow 2,000 bytes one at a time.
- **Distant offsets, in an audit.** Each example is as long as the longer signature, offsets included. Ten formats at 32 to 70 KB, beside a thousand short ones, took 500 MB. `Catalog.new` accepts an offset that's larger than your memory, such as 2^47, but an audit then stops the program if that format overlaps another.
- **Long fixed rules.** Each answer checks them from the start. A pattern of 4 KB, fed a byte at a time, took 0.02 s, and one of 64 KB took 4 s. The forty text formats above took 0.9 s to follow that way, and 2 s to audit, as they all overlap.
- **Long roaming patterns, in an audit.** Two over 4,096 places each took up to 0.1 s at 4 KB, and 0.7 s at 64 KB. The worst pair that we know of has masks that each set some bits of the same number, and put it out of range together at every pair of places. With 1,024 bytes and places that took 3 s, with 2,048 it took 27 s, and with 4,096 it takes minutes.
- **Hundreds of numbers in one format.** With 500 on 19 bytes, a stream took 0.6 s, and with 2,000 it took 30 s. A thousand side by side, under a roaming pattern of 4 KB, took 1.2 s to make and follow. If 4,096 overlap in a chain, with a keyword roaming over them, making the catalog takes 4 s.
