// Small catalogs of long rules. Their work could multiply by the rules' sizes, the places and the
// chunks, so each test limits it.
import sniffer { Answer, BadFormat, Catalog, Format, Overlap, Rule }
import sniffer { bytes_at, bytes_between, masked_at, masked_between }
import ../helpers { family, in_at_most, only, push_until_verdict, run_of }

fn ascii(offset: Size, count: Size) -> Rule {
  masked_at(offset, run_of(0, count), run_of(0x80, count))
}

fn text_with_key(kind: Int, size: Size) -> List<Rule> {
  [ascii(0, size), bytes_between(0, size - 1, "key{kind}=")]
}

test "forty text formats with a keyword each are made in under a second" {
  catalog = in_at_most(1s, () => family(40, kind => text_with_key(kind, 4096)))
  var stream = catalog.start()
  expect stream.push(concat(["key7=", run_of(' ', 4090)])) == :need(1)
  expect stream.push(" ") == :matched(7)
}

test "ten text formats beside ninety short ones are made in under a second" {
  catalog = in_at_most(1s, () => family(100, kind => {
    if kind < 10 { text_with_key(kind, 1024) } else { [bytes_at(0, "MAGIC{kind}")] }
  }))

  expect catalog.peek("MAGIC42") == :matched(42)
}

fn text_with_0xff(first: Size) -> Catalog<Int> {
  only([ascii(0, 4096), bytes_between(first, first + 4095, [0xff])])
}

test "a byte that's not ASCII can only roam past the text" {
  expect in_at_most(1s, () => text_with_0xff(0)) fails BadFormat {
    index: 0,
    problem: :contradiction,
  }

  var stream = in_at_most(1s, () => text_with_0xff(1)).start()
  expect stream.push(run_of(' ', 4096)) == :need(1)
  expect stream.push([0xff]) == :matched(0)
}

// The answer once there's a verdict or the input runs out, and how many bytes were pushed by then.
fn followed(cpu: Duration, catalog: Catalog<Int>, input: [u8]) -> (Answer<Int>, Int) {
  in_at_most(cpu, () => {
    var stream = catalog.start()
    _ = push_until_verdict(edit stream, input)
    (stream.answer, stream.held.size)
  })
}

fn mpeg_streams() -> Catalog<Int> {
  family(3, kind => {
    packet = [188, 192, 204][kind]
    mask = List.filled_by(9 * packet + 1, i => if i % packet == 0 { u8(0xff) } else { 0 })
    [masked_between(0, packet - 1, run_of('G', mask.size), mask)]
  })
}

test "a sender can't stall MPEG-TS with sync bytes" {
  expect followed(300ms, mpeg_streams(), run_of('G', 2000)) == (:matched(0), 1693)
}

test "MPEG-TS matches at its tenth packet" {
  input = "x".repeat(100) + "G".pad_end(188, 'x').repeat(11)
  expect followed(300ms, mpeg_streams(), input) == (:matched(0), 1793)
}

fn late_tags() -> Catalog<Int> {
  mask = run_of(0, 128) + run_of(0xff, 4)
  family(10, kind => [masked_between(0, 1023, concat([run_of(0, 128), "TAG{kind}"]), mask)])
}

test "plain text doesn't stall patterns that start under a mask of 0" {
  expect followed(300ms, late_tags(), "hello there\n".repeat(100)) == (:no_match, 1152)
  expect followed(300ms, late_tags(), "x".repeat(500) + "TAG3") == (:matched(3), 504)
}

fn zeros_and_mark() -> Catalog<Int> {
  only([bytes_between(0, 4095, concat([run_of(0, 4096), "MARK"]))])
}

test "a run of zeros doesn't stall a pattern that starts with one" {
  set_time_limit(120s)
  expect followed(2s, zeros_and_mark(), run_of(0, 8192)) == (:no_match, 8192)
}

test "a pattern is found at the end of a longer run of zeros" {
  set_time_limit(120s)
  expect followed(2s, zeros_and_mark(), concat([run_of(0, 5000), "MARK"])) == (:matched(0), 5004)
}

test "zeros don't stall a caller's own buffer, with or without another byte among them" {
  catalog = zeros_and_mark()
  var input = run_of(0, 8191)
  input[each(0, 2000, 4094)] = each(0, 1)
  expect in_at_most(1ms, () => catalog.peek(input)) == :need(1)
}

// Kind 0 is text from 64 on, and kind 1 is a run that can't be in that text.
fn text_beside_run(first_place: Size, is_reversed: Bool) -> List<Overlap<Int>> {
  var formats: List<Format<Int>> = [
    Format { kind: 0, rules: [ascii(64, 4096), bytes_between(0, 60, "abc")] },
    Format { kind: 1, rules: [bytes_between(first_place, first_place + 4095, run_of(0xff, 64))] },
  ]

  if is_reversed { formats.reverse() }
  catalog = Catalog<Int>.new(formats)
  in_at_most(2s, () => catalog.audit())
}

test "a pair with no overlap is audited in under 2 s, in either order" {
  expect text_beside_run(0, each(false, true)).is_empty()
}

test "a pair that only overlaps at the last place is audited in under 2 s, in either order" {
  expect text_beside_run(65, each(false, true)) is [overlap]
    and overlap.is_tie
    and overlap.winner.kind == 0
    and overlap.example.size == 4224
}

test "a place that's alive isn't compared again, however often it has the nearest byte" {
  // Each place looks at its next byte a little sooner than the one before it.
  step = 44
  mask = List.filled_by(4096, i => if i < 2048 or i % (step + 1) == 0 { u8(0xff) } else { 0 })
  rule = masked_between(0, 4095 * step, concat([run_of(0, 4096), "M"]), mask + [0xff], step)
  expect followed(300ms, only([rule]), run_of(0, 8192)) == (:need(1), 8192)
}
