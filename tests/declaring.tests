import sniffer { BadFormat, Catalog, Encoding, Format, Rule, bytes_at, masked_at, number_at }
import ./helpers { only, padded }
import ./samples { epub_header, png_magic, real_formats, zip_magic }

fn matches(rule: Rule, input: [u8]) -> Bool { only([rule]).identify(input) == 0 }

test "real headers are told apart" {
  catalog = real_formats()
  expect catalog.identify(png_magic) == :png
  expect catalog.identify("GIF87a...") == :gif and catalog.identify("GIF89a") == :gif
  expect catalog.identify("RIFF1234WAVEfmt ") == :wave
  expect catalog.identify(zip_magic) == :zip and catalog.identify(epub_header()) == :epub
  expect catalog.identify(padded("notes.txt", 257, "ustar")) == :tar
  expect catalog.identify([22, 3, 1, 2, 0]) == :tls
  expect catalog.identify(each("", "GIF88a", "GIF89", "RIFF1234AVI ")) is none
}

test "only the bits of the mask are compared, but every byte has to be there" {
  rule = masked_at(1, "ab?", [0xdf, 0xff, 0])
  expect matches(rule, "-ab!") and matches(rule, "-Abc")
  expect not matches(rule, "-aB!") and not matches(rule, "-ab")
}

fn reads_as(encoding: Encoding, number: Int) -> Bool {
  input: List<u8> = [0, 0x81, 2, 3, 4]
  matches(number_at(1, encoding, number, number), input)
    and not matches(number_at(1, encoding, 0, number - 1), input)
}

test reads_as {
  :byte, 0x81       => true
  :be16, 0x8102     => true
  :le16, 0x0281     => true
  :be24, 0x810203   => true
  :le24, 0x030281   => true
  :be32, 0x81020304 => true
  :le32, 0x04030281 => true
}

test "a tie goes to the format that ends first, and then to the one declared first" {
  catalog = Catalog<Text>.new([
    Format { kind: "long", rules: [bytes_at(0, "abc")] },
    Format { kind: "first", rules: [bytes_at(1, "b")] },
    Format { kind: "second", rules: [bytes_at(0, "ab")] },
  ])

  expect catalog.identify("abc") == "first"
}

test "a format with no rules matches anything" { expect only([]).identify(each("", "a")) == 0 }

test "a malformed rule is refused" {
  (rule, flaw) = each(
    (bytes_at(-1, "a"), "bad_offset"),
    (bytes_at(1 << 48, "a"), "bad_offset"),
    (number_at(Int.max_value(), :be32, 0, 1), "bad_offset"),
    (masked_at(0, "ab", [0xff]), "wrong_mask_size"),
    (number_at(0, :be16, 2, 1), "empty_range"),
    (number_at(0, :be16, -1, 1), "range_doesnt_fit"),
    (number_at(0, :le16, 0, 65_536), "range_doesnt_fit"),
  )

  expect only([bytes_at(9, "z"), rule]) fails BadFormat { index: 0, problem: :bad_rule(1, found) }
    and found.name == flaw
}

test "rules that no bytes can satisfy are refused" {
  rules: List<Rule> = each(
    [bytes_at(0, "ab"), bytes_at(1, "c")],
    [masked_at(0, [0x80], [0x80]), number_at(0, :byte, 0, 127)],
    // Each byte has values that suit both rules, but no pair of bytes does.
    [number_at(0, :be16, 0x01ff, 0x0200), number_at(0, :le16, 0x0100, 0xfeff)],
  )

  expect only(rules) fails BadFormat { index: 0, problem: :contradiction }
}

test "a long chain of overlapping numbers is settled quickly" {
  chain = List.filled_by(40, i => number_at(i, :be32, 0x0101_0101, 0xfefe_fefe))
  expect only(chain) succeeds
  expect only(chain + [bytes_at(39, [0xfe, 0xff])]) fails BadFormat { problem: :contradiction, .. }
}

test "a distant offset takes no memory" {
  expect only([bytes_at((1 << 48) - 1, "a")]).identify("a") is none
}

test "a kind has one priority" {
  formats = [
    Format { kind: 7, rules: [bytes_at(0, "a")] },
    Format { kind: 8, rules: [bytes_at(0, "b")], priority: 1 },
    Format { kind: 7, rules: [bytes_at(0, "c")], priority: 1 },
  ]

  expect Catalog<Int>.new(formats) fails BadFormat { index: 2, problem: :two_priorities(0) }
}

test "a second priority is named before a malformed rule of the same format" {
  formats = [
    Format { kind: 0, rules: [bytes_at(0, "a")] },
    Format { kind: 0, rules: [bytes_at(-1, "a")], priority: 1 },
  ]

  expect Catalog<Int>.new(formats) fails refusal
    and "{refusal}" == "formats 0 and 1 give one kind two priorities"
}

test "a refusal says where the problem is" {
  expect "{BadFormat { index: 3, problem: :bad_rule(1, :empty_range) }}"
    == "rule 1 of format 3 has a range that ends before it starts"
  expect "{BadFormat { index: 1, problem: :contradiction }}"
    == "the rules of format 1 contradict each other"
  expect "{BadFormat { index: 2, problem: :two_priorities(0) }}"
    == "formats 0 and 2 give one kind two priorities"
}
