import cores
import sniffer { Catalog, Format, Sniffed, bytes_at, bytes_between }
import ./helpers { padded, push_until_verdict }
import ./samples { zip_magic }

type Kind = bmp | tar | zip | epub | pdf | png

// It has no png.
fn picker() -> Catalog<Kind> {
  Catalog<Kind>.new([
    Format { kind: :bmp, rules: [bytes_at(0, "BM")] },
    Format { kind: :tar, rules: [bytes_at(257, "ustar")] },
    Format { kind: :zip, rules: [bytes_at(0, zip_magic)] },
    Format { kind: :epub, priority: 1, rules: [bytes_at(0, zip_magic), bytes_at(30, "mimetype")] },
    Format { kind: :pdf, rules: [bytes_between(0, 1023, "%PDF-")] },
  ])
}

fn cars_tar() -> List<u8> { padded("BMW.txt", 257, "ustar") }

test "a hint settles a tie, if its kind is in it" {
  catalog = picker()
  expect catalog.identify(cars_tar()) == :bmp
  expect catalog.identify_with_hint(cars_tar(), :tar) == :tar
  expect catalog.identify_with_hint(cars_tar(), each(Kind.bmp, :zip, :epub, :png)) == :bmp
  expect catalog.identify_with_hint(cars_tar(), none) == :bmp
}

test "a hint doesn't make a format match" {
  expect picker().identify_with_hint(padded("BM", 302, ""), :tar) == :bmp
  expect picker().identify_with_hint("hello", :tar) is none
}

test "a roaming format can be hinted" {
  expect picker().identify("BM..%PDF-1.7") == :bmp
  expect picker().identify_with_hint("BM..%PDF-1.7", :pdf) == :pdf
}

test "each format of the hinted kind counts" {
  catalog = Catalog<Text>.new([
    Format { kind: "mp4", rules: [bytes_at(4, "ftyp")] },
    Format { kind: "heic", rules: [bytes_at(4, "ftypheic")] },
    Format { kind: "heic", rules: [bytes_at(4, "ftypheix")] },
  ])

  input = concat([[0, 0, 0, 0x18], each("ftypheix", "ftypheic")])
  expect catalog.identify(input) == "mp4"
  expect catalog.identify_with_hint(input, "heic") == "heic"
}

test "a tie waits while the hinted kind could still match, and no longer" {
  catalog = picker()
  expect catalog.peek_with_hint("BM", :tar) == :need(256)
  expect catalog.peek_with_hint(padded("BM", 257, "ust"), :tar) == :need(1)
  expect catalog.peek_with_hint(padded("BM", 257, "x"), :tar) == :matched(:bmp)
  expect catalog.peek_with_hint(cars_tar(), :tar) == :matched(:tar)
  expect catalog.peek_with_hint(padded("BM", 1023, ""), :pdf) == :need(1)
  expect catalog.peek_with_hint(padded("BM", 1024, ""), :pdf) == :matched(:bmp)
}

test "a match doesn't wait for a hinted kind of a lower priority" {
  expect picker().peek_with_hint(padded(zip_magic, 30, "mimetype"), :tar) == :matched(:epub)
}

test "the hinted kind doesn't wait for another of its own formats" {
  catalog = Catalog<Text>.new([
    Format { kind: "gif", rules: [bytes_at(0, "GIF89a")] },
    Format { kind: "gif", rules: [bytes_at(0, "GIF")] },
  ])

  expect catalog.peek_with_hint("GIF", "gif") == :matched("gif")
}

test "a fallback gives way to a hinted kind of its own priority" {
  catalog = Catalog<Text>.new([
    Format { kind: "anything", rules: [] },
    Format { kind: "script", rules: [bytes_at(0, "#!")] },
  ])

  expect catalog.peek_with_hint("", "script") == :need(1)
  expect catalog.peek_with_hint("#!", "script") == :matched("script")
  expect catalog.peek_with_hint("x", "script") == :matched("anything")
}

test "a hint never beats a higher priority, however near or far" {
  (least, most) = (Int.min_value(), Int.max_value())
  (low, high) = each((0, 1), (most - 1, most), (least, least + 1), (least, most))
  catalog = Catalog<Text>.new([
    Format { kind: "low", priority: low, rules: [bytes_at(0, "a")] },
    Format { kind: "high", priority: high, rules: [bytes_at(0, "ab")] },
    Format { kind: "tied", priority: high, rules: [bytes_at(0, "ab")] },
  ])

  expect catalog.identify_with_hint("ab", "low") == "high"
  expect catalog.identify_with_hint("ab", "tied") == "tied"
}

// The kind that matches, and how many bytes that takes. `finish` has to agree.
fn hinted_match(input: [u8], hint: Kind) -> (Kind, Int) {
  var stream = picker().start_with_hint(hint)
  _ = push_until_verdict(edit stream, input)
  :matched(kind) = stream.answer else panic("no match")
  size = stream.held.size
  expect stream.finish() == Sniffed { kind, bytes: input[..size] }
  (kind, size)
}

test "a hinted stream waits for a higher priority, as any other does" {
  expect hinted_match(padded(zip_magic, 30, "mimetype"), :zip) == (:epub, 38)
  expect hinted_match(padded(zip_magic, 44, ""), :epub) == (:zip, 31)
}

test "a hint that has won, or that the catalog doesn't have, keeps no stream waiting" {
  expect hinted_match("BMW", each(Kind.bmp, :png)) == (:bmp, 2)
}

test "a stream waits for its hinted kind" {
  expect hinted_match(cars_tar(), :tar) == (:tar, 262)
  expect hinted_match(padded("BM", 302, ""), :tar) == (:bmp, 258)
}

test "the end of the stream lets a match win that was waiting for the hinted kind" {
  var stream = picker().start_with_hint(:tar)
  expect stream.push("BMW") == :need(255)
  expect stream.finish() == Sniffed { kind: :bmp, bytes: "BMW".bytes }
}

test "a stream that's waiting for its hinted kind can be abandoned" {
  catalog = Catalog<Kind>.new([
    Format { kind: :bmp, rules: [bytes_at(0, "BM")] },
    Format { kind: :tar, rules: [bytes_at(257, "ustar")] },
  ])

  var stream = catalog.start_with_hint(:tar)
  expect stream.push("BM") == :need(256)
  expect stream.push("x".repeat(100)) == :need(156)
  expect stream.abandon() == "BM".pad_end(102, 'x').bytes
}

test "a hint belongs to the one stream or call that it was given to" {
  catalog = Catalog<Text>.new([
    Format { kind: "docx", rules: [bytes_at(0, zip_magic)] },
    Format { kind: "xlsx", rules: [bytes_at(0, zip_magic)] },
  ])

  var sheet = catalog.start_with_hint("xlsx"), letter = catalog.start_with_hint("docx")
  var plain = catalog.start()
  for at, byte in zip_magic {
    answers = [sheet.push([byte]), letter.push([byte]), plain.push([byte])]
    if at < 3 {
      expect answers == [:need(1), :need(1), :need(1)]
    } else {
      expect answers == [:matched("xlsx"), :matched("docx"), :matched("docx")]
    }
  }

  expect catalog.peek_with_hint(zip_magic, "xlsx") == :matched("xlsx")
  expect catalog.peek(zip_magic) == :matched("docx")
  expect sheet.catalog.identify(zip_magic) == "docx"
  expect sheet.finish() == Sniffed { kind: "xlsx", bytes: zip_magic }
  expect letter.finish() == Sniffed { kind: "docx", bytes: zip_magic }
  expect plain.finish() == Sniffed { kind: "docx", bytes: zip_magic }

  overlaps = catalog.audit()
  expect overlaps.size == 1 and overlaps[0].is_tie and overlaps[0].winner.kind == "docx"
}

test "streams on several cores can give one catalog different hints" {
  catalog = picker()
  input = padded("BM%PDF-", 257, "ustar")
  hints: List<Kind?> = [:tar, :pdf, none, :zip, :tar]
  kinds = cores.map(hints, hint => {
    var stream = catalog.start_with_hint(hint)
    for byte in input { _ = stream.push([byte]) }
    stream.finish().kind
  })

  expect kinds == [:tar, :pdf, :bmp, :bmp, :tar]
}

// This wouldn't compile if one of these calls asked for Equal, as those that take a hint do.
fn sniff_unhinted<Any: Owned + Copy>(catalog: Catalog<Any>, input: [u8]) -> List<Any?> {
  var stream = catalog.start()
  _ = stream.push(input)
  peeked: Any? = if catalog.peek(input) is :matched(kind) { kind } else { none }
  [stream.finish().kind, peeked, catalog.identify(input)]
}

test "a generic caller that gives no hint needn't be able to compare kinds" {
  expect sniff_unhinted(picker(), cars_tar()) == [:bmp, :bmp, :bmp]
}

type Aliased { id: Int, alias: Text }

Aliased is Equal {
  fn equals(self, other: Aliased) -> Bool { @id == other.id }
}

test "a hint is compared by ==, and the kind comes back as it was declared" {
  catalog = Catalog<Aliased>.new([
    Format { kind: Aliased { id: 1, alias: "other" }, rules: [bytes_at(0, "a")] },
    Format { kind: Aliased { id: 2, alias: "long" }, rules: [bytes_at(0, "abc")] },
    Format { kind: Aliased { id: 2, alias: "short" }, rules: [bytes_at(0, "ab")] },
  ])

  hint = Aliased { id: 2, alias: each("long", "unheard of") }
  expect catalog.identify_with_hint("abc", hint)?.alias == "short"
}

test "a hint for a kind that's none isn't mistaken for no hint" {
  catalog = Catalog<Text?>.new([Format { kind: "a", rules: [] }, Format { kind: none, rules: [] }])
  expect catalog.identify_with_hint("", some(none)) is some(none)
  expect catalog.identify_with_hint("", none) is some(some("a"))
}
