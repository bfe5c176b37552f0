// A roaming rule against a format for each of its places, on streams that are too long to try them
// all. Patterns of few letters often repeat themselves and each other.
import sniffer { BadFormat, Catalog, Encoding, Format, Rule, masked_at, masked_between }
import ./cells { Cell, bytes_of, mask_of, number_between }

type Letter = Cell where it is :a | :b | :c | :odd | :anything
type Cells = List<Letter> where it.size <= 6
type Offset = Int where 0 <= it <= 12
type Step = Int where 1 <= it <= 5
type Fixed = masked(Offset, Cells) | number(Offset, Encoding, [Letter; 4], [Letter; 4])
type FixedRules = List<Fixed> where it.size <= 2
data Roaming { first: Offset, span: Offset, step: Step, cells: Cells }
data Plan { is_preferred: Bool, fixed: FixedRules, roaming: Roaming? }
type Plans = List<Plan> where it.size <= 4
type Position = Int where 0 <= it < 4

fn Fixed.rule(self) -> Rule {
  match self {
    :masked(offset, cells) => masked_at(offset, bytes_of(cells), mask_of(cells))
    :number(offset, encoding, a, b) => number_between(offset, encoding, bytes_of(a), bytes_of(b))
  }
}

fn Plan.with_rules(self, kind: Int, more: [Rule]) -> Format<Int> {
  Format {
    kind,
    priority: if @is_preferred { 1 } else { 0 },
    rules: @fixed.map(fixed => fixed.rule()) + more,
  }
}

fn Plan.format(self, kind: Int) -> Format<Int> {
  Roaming { first, span, step, cells } = @roaming else return @with_rules(kind, [])
  @with_rules(kind, [masked_between(first, first + span, bytes_of(cells), mask_of(cells), step)])
}

fn is_usable(format: Format<Int>) -> Bool {
  _ = Catalog<Int>.new([format]) catch BadFormat { problem: :contradiction, .. } { return false }
  true
}

fn Plan.format_per_place(self, kind: Int) -> List<Format<Int>> {
  Roaming { first, span, step, cells } = @roaming else return [@format(kind)].filter(is_usable)
  formats = List.filled_by(span / step + 1, i => {
    @with_rules(kind, [masked_at(first + i * step, bytes_of(cells), mask_of(cells))])
  })

  formats.filter(is_usable)
}

// The catalog with roaming rules, and the one with a format per place. A kind is its position in
// the first.
fn catalogs(plans: [Plan]) -> (Catalog<Int>, Catalog<Int>) {
  var roaming = List<Format<Int>>(), spelled_out = List<Format<Int>>()
  for plan in plans {
    format = plan.format(roaming.size)
    per_place = plan.format_per_place(roaming.size)
    expect is_usable(format) == not per_place.is_empty()
    if per_place.is_empty() { continue }
    roaming.push(format)
    spelled_out.extend(per_place)
  }

  (Catalog<Int>.new(roaming), Catalog<Int>.new(spelled_out))
}

test "every answer is the one that a format for each place gives" (
  plans: Plans,
  noise: [Letter; 32],
  hint: Position,
) {
  (roaming, spelled_out) = catalogs(plans)

  // Noise seldom matches, so the examples are tried too, with more of it in front.
  var inputs: List<List<u8>> = [bytes_of(noise)]
  for overlap in roaming.audit() {
    for shift in 0..4 {
      inputs.push(concat([bytes_of(noise[..shift]), overlap.example, bytes_of(noise)]))
    }
  }

  for input in inputs {
    var stream = roaming.start()
    expect stream.answer == spelled_out.peek("")
    for byte in input {
      expect stream.push([byte]) == spelled_out.peek(stream.held)
      expect roaming.peek(stream.held) == stream.answer
      expect roaming.identify(stream.held) == spelled_out.identify(stream.held)
    }

    var hinted = roaming.start_with_hint(hint)
    for byte in input {
      expect hinted.push([byte]) == spelled_out.peek_with_hint(hinted.held, hint)
    }

    expect hinted.finish().kind == spelled_out.identify_with_hint(input, hint)
  }
}

type ChunkSize = Int where 1 <= it <= 9

test "what a stream remembers changes no answer, wherever its chunks end" (
  plans: Plans,
  noise: [Letter; 32],
  sizes: [ChunkSize; 16],
) {
  (roaming, spelled_out) = catalogs(plans)
  input = bytes_of(noise)
  var stream = roaming.start()
  for size in sizes {
    chunk = input[stream.held.size..].first_items(size)
    expect stream.push(chunk) == spelled_out.peek(stream.held)
  }
}

test "a pair's example is as short as that of any two of their places" (first: Plan, second: Plan) {
  (roaming, spelled_out) = catalogs([first, second])
  overlaps = roaming.audit()
  shortest = spelled_out.audit().map(overlap => overlap.example.size).min() else {
    expect overlaps.is_empty()
    return
  }

  expect overlaps.size == 1
  example = overlaps[0].example
  expect example.size == shortest
  expect spelled_out.identify(example) == overlaps[0].winner.kind
  for plan in [first, second] {
    expect Catalog<Int>.new(plan.format_per_place(0)).identify(example) == 0
  }
}
