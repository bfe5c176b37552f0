import sniffer { Catalog, Declared, Format, Overlap, Rule }
import sniffer { bytes_at, bytes_between, masked_at, number_at }
import ./samples { Kind, epub_header, real_formats }

fn common_example(first: Rule, second: Rule) -> List<u8>? {
  formats = [Format { kind: 0, rules: [first] }, Format { kind: 1, rules: [second] }]
  Catalog<Int>.new(formats).audit().first()?.example
}

test "an EPUB is also a ZIP, and a tar can start like anything" {
  overlaps = real_formats().audit()
  expect overlaps[0] == Overlap {
    winner: Declared { index: 5, kind: Kind.epub },
    loser: Declared { index: 4, kind: Kind.zip },
    is_tie: false,
    example: epub_header(),
  }

  expect overlaps[1..].map(overlap => overlap.winner.index) == [0, 1, 2, 3, 4, 5, 7]
  expect overlaps[1..].all(overlap => overlap.loser.kind == :tar and overlap.example.size == 262)
}

test "a tie is marked, and two signatures of one kind aren't an overlap" {
  catalog = Catalog<Text>.new([
    Format { kind: "one", rules: [bytes_at(0, "ab")] },
    Format { kind: "one", rules: [bytes_at(1, "b")] },
    Format { kind: "other", rules: [bytes_at(0, "c")] },
  ])

  expect catalog.audit() == [
    Overlap<Text> {
      winner: Declared { index: 2, kind: "other" },
      loser: Declared { index: 1, kind: "one" },
      is_tie: true,
      example: "cb".bytes,
    },
  ]
}

test "formats with no rules all overlap, on no bytes" {
  catalog = Catalog<Int>.new([
    Format { kind: 0, rules: [] },
    Format { kind: 1, rules: [] },
    Format { kind: 2, rules: [], priority: 1 },
  ])

  overlaps = catalog.audit()
  expect overlaps.map(overlap => (overlap.winner.kind, overlap.loser.kind, overlap.is_tie))
    == [(0, 1, true), (2, 0, false), (2, 1, false)]
  expect overlaps.all(overlap => overlap.example.is_empty())
}

test "two roaming patterns aren't put where together they'd take a number out of range" {
  catalog = Catalog<Int>.new([
    Format { kind: 0, rules: [number_at(0, :be16, 0, 256), bytes_between(0, 4, [1], step: 4)] },
    Format { kind: 1, rules: [bytes_between(1, 2, [5])] },
  ])

  expect catalog.audit() is [overlap]
    and overlap.is_tie
    and overlap.winner.kind == 0
    and overlap.example == [1, 0, 5]
}

test "masks overlap unless they disagree on a bit" {
  expect common_example(masked_at(0, [0xa0], [0xf0]), masked_at(0, [0x05], [0x0f])) == [0xa5]
  expect common_example(masked_at(0, [0xa0], [0xf0]), masked_at(0, [0x15], [0x1f])) is none
}

test "ranges that only touch have one example" {
  expect common_example(number_at(0, :le16, 0, 300), number_at(0, :le16, 300, 999)) == [44, 1]
  expect common_example(number_at(0, :le16, 0, 299), number_at(0, :le16, 300, 999)) is none
}

test "one example is found among four billion, across byte orders" {
  big = number_at(0, :be32, 0x1234_5600, 0x1234_56ff)
  expect common_example(big, number_at(0, :le32, 0x7800_0000, 0x78ff_ffff))
    == [0x12, 0x34, 0x56, 0x78]
  expect common_example(big, number_at(0, :le32, 0x7856_3413, 0x7956_3411)) is none
}

test "kinds that are equal are one kind, even if they're stored differently" {
  catalog = Catalog<Set<Text>>.new([
    Format { kind: Set.of<Text>(["jpg", "jpeg"]), rules: [bytes_at(0, "a")] },
    Format { kind: Set.of<Text>(["jpeg", "jpg"]), rules: [bytes_at(1, "b")] },
  ])

  expect catalog.audit().is_empty()
}
