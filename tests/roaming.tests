import sniffer { Answer, BadFormat, Catalog, Format, Rule, Sniffed, Sniffer }
import sniffer { bytes_at, bytes_between, masked_between }
import ./helpers { only, push_until_verdict, run_of }

fn tied(first: Rule, second: Rule) -> Catalog<Text> {
  Catalog<Text>.new([
    Format { kind: "first", rules: [first] },
    Format { kind: "second", rules: [second] },
  ])
}

// The answer once there's a verdict or the input runs out, and how many bytes were pushed by then.
// `peek` and `identify` have to agree with the stream.
fn verdict<Kind: Owned + Copy + Equal>(catalog: Catalog<Kind>, input: [u8]) -> (Answer<Kind>, Int) {
  var stream = catalog.start()
  for at, answer in push_until_verdict(edit stream, input) {
    expect answer == catalog.peek(input[..at + 1])
  }

  if stream.answer is :matched(kind) { expect catalog.identify(input) == kind }
  if stream.answer is :no_match { expect catalog.identify(input) is none }
  (stream.answer, stream.held.size)
}

// Ends a stream that has had no verdict.
fn finished<Kind: Owned + Copy>(catalog: Catalog<Kind>, input: [u8]) -> Sniffed<Kind> {
  var stream = catalog.start()
  expect push_until_verdict(edit stream, input).count(answer => answer is :need(_)) == input.size
  stream.finish()
}

// Each overlap's winner, whether it's a tie, and its example.
fn audited(catalog: Catalog<Text>) -> List<(Text, Bool, Text)> {
  catalog.audit()
    .map(overlap => (overlap.winner.kind, overlap.is_tie, overlap.example.utf8_lossy()))
}

test "a PDF may start anywhere in the first 1,024 bytes" {
  pdf = only([bytes_between(0, 1023, "%PDF-")])
  expect verdict(pdf, "%PDF-1.7") == (:matched(0), 5)
  expect verdict(pdf, concat([[0xef, 0xbb, 0xbf], "%PDF-1.7"])) == (:matched(0), 8)
  expect verdict(pdf, "%PD%PDF-1") == (:matched(0), 8)
  expect verdict(pdf, "{" ".repeat(1023)}%PDF-") == (:matched(0), 1028)
  expect verdict(pdf, " ".repeat(1024)) == (:no_match, 1024)
  expect verdict(pdf, "{" ".repeat(1023)}%PX") == (:no_match, 1026)
  expect finished(pdf, "  %PD") == Sniffed<Int> { kind: none, bytes: "  %PD".bytes }
}

test "a lower priority waits until no place can work" {
  magic: List<u8> = [0x1a, 0x45, 0xdf, 0xa3]
  catalog = Catalog<Text>.new([
    Format { kind: "matroska", rules: [bytes_at(0, magic)] },
    Format { kind: "webm", priority: 1, rules: [bytes_at(0, magic), bytes_between(4, 63, "webm")] },
  ])

  expect verdict(catalog, concat([magic, run_of(0, 20), "webm"])) == (:matched("webm"), 28)
  expect verdict(catalog, magic + run_of(0, 80)) == (:matched("matroska"), 64)
  expect finished(catalog, magic + run_of(0, 6)).kind == "matroska"
  expect catalog.audit() is [overlap]
    and overlap.winner.kind == "webm"
    and not overlap.is_tie
    and overlap.example == concat([magic, "webm"])
}

test "the bytes between steps aren't looked at" {
  avif = only([bytes_at(4, "ftyp"), bytes_between(8, 30, "avif", step: 4)])
  header = concat([[0, 0, 0, 0x20], "ftypmif1", run_of(0, 4), "avif"])
  expect avif.start().answer == :need(5)
  expect verdict(avif, header) == (:matched(0), 20)
  expect verdict(avif, header[..9]) == (:need(4), 9)
  expect verdict(avif, concat([[0, 0, 0, 0x20], "ftypxxavif", run_of(0, 30)])) == (:no_match, 29)
}

test "a roaming pattern may have a mask" {
  html = only([masked_between(0, 8, "<html", [0xff, 0xdf, 0xdf, 0xdf, 0xdf])])
  expect verdict(html, "\n <HtMl>") == (:matched(0), 7)
  expect verdict(html, concat([[0x1c], "html", " ".repeat(10)])) == (:no_match, 9)
}

test "in a tie, a roaming format ends where the stream first matches it" {
  catalog = tied(bytes_between(0, 6, "AB"), bytes_at(3, "C"))
  expect verdict(catalog, "AB.C") == (:matched("first"), 2)
  expect verdict(catalog, ".ABC") == (:matched("first"), 3)
  expect verdict(catalog, "...CAB") == (:matched("second"), 4)
  expect catalog.identify("...CAB") == "second"
  expect audited(catalog) is [("first", true, example)] and example.size == 4
}

test "an overlap has the shortest example, and the winner on that example" {
  expect audited(tied(bytes_between(0, 9, "ABC"), bytes_between(0, 9, "BCD")))
    == [("first", true, "ABCD")]
  expect audited(tied(bytes_between(0, 6, "AB"), bytes_at(0, "xyA"))) == [("second", true, "xyAB")]
  expect audited(tied(bytes_between(0, 1, "AB"), bytes_at(0, "xyA"))).is_empty()
}

test "a format is a contradiction only if no place is left" {
  expect verdict(only([bytes_at(0, "xy"), bytes_between(0, 2, "AB")]), "xyAB") == (:matched(0), 4)
  expect only([bytes_at(0, "xy"), bytes_between(0, 1, "AB")]) fails BadFormat {
    index: 0,
    problem: :contradiction,
  }
}

test "a rule may have 4,096 places" {
  expect only([each(bytes_between(0, 4095, "AB"), bytes_between(0, 8191, "AB", 2))]) succeeds
}

test "a malformed roaming rule is refused" {
  (rule, reason) = each(
    (bytes_between(0, 4096, "AB"), "has more than 4,096 places"),
    (bytes_between(0, 8192, "AB", 2), "has more than 4,096 places"),
    (bytes_between(5, 4, "AB"), "has a last offset that's before its first"),
    (
      bytes_between(-1, 4, "AB"),
      "has an offset that's negative, or too large for any stream to reach",
    ),
    (bytes_between(0, 4, "AB", 0), "has a step that's below 1"),
    (masked_between(0, 4, "AB", [0xff]), "has a mask that isn't the size of its pattern"),
  )

  expect only([bytes_at(9, "z"), rule]) fails refusal
    and refusal.problem is :bad_rule(1, _)
    and "{refusal}" == "rule 1 of format 0 {reason}"
}

test "a second roaming rule is refused" {
  expect only([
    bytes_between(0, 4, "AB"),
    bytes_at(9, "z"),
    bytes_between(0, 4, "AB"),
  ]) fails refusal
    and refusal == BadFormat { index: 0, problem: :second_roaming_rule(2) }
    and "{refusal}" == "rule 2 of format 0 is a second roaming rule"
}

test "a refusal names the first bad rule, and its flaw before its roaming" {
  (step, reason) = each((1, "is a second roaming rule"), (0, "has a step that's below 1"))
  rules = [bytes_between(0, 4, "A"), bytes_between(0, 4, "B", step), bytes_at(-1, "a")]
  expect only(rules) fails refusal and "{refusal}" == "rule 1 of format 0 {reason}"
}

test "an empty pattern asks only that the stream reaches its first place" {
  var stream = only([bytes_between(3, 9, "")]).start()
  expect stream.answer == :need(3)
  expect stream.push("x") == :need(2)
  expect stream.push("x") == :need(1)
  expect stream.push("x") == :matched(0)
}

// It has had the first byte of a PDF's pattern, at the last place but one.
fn late_pdf() -> Sniffer<Int> {
  var stream = only([bytes_between(0, 1023, "%PDF-")]).start()
  expect stream.push("%".pad_start(1023)) == :need(1)
  stream
}

test "a pattern is found at its last place, across large, small and empty chunks" {
  var stream = late_pdf()
  for chunk in ["%", "", "PD"] { expect stream.push(chunk) == :need(1) }
  expect stream.push("F-".pad_end(5002, 'x')) == :matched(0)
  sniffed = stream.finish()
  expect sniffed.bytes.size == 6028
  expect sniffed.bytes == concat([" ".repeat(1022), "%%PDF-", "x".repeat(5000)])
}

test "a pattern can't start again after its last place" {
  var stream = late_pdf()
  expect stream.push("P") == :need(1)
  expect stream.push("%") == :no_match
}

test "distant places take no memory" {
  far = 1 << 47
  expect only([bytes_between(0, far, "AB", far / 2)]).peek("x") == :need(far / 2)
  expect tied(bytes_between(far, far + 1, "AB"), bytes_at(far, "xyA")).audit().is_empty()
  expect audited(tied(bytes_between(0, far, "AB", far), bytes_at(1, "B")))
    == [("first", true, "AB")]
}
