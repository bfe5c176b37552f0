// Limits on the work of short rules, most of them in catalogs of many formats.
import sniffer { Catalog, Encoding, Format, Rule, bytes_at, bytes_between, masked_at, number_at }
import ../cells { number_between }
import ../helpers { family, in_at_most }
import ../samples { zip_magic }

// A hundred formats make a hundredth of the pairs that a thousand do.
const format_count = 100

fn messages() -> Catalog<Int> {
  family(format_count, id => [number_at(0, :le32, 16, 1_000_000), number_at(4, :le32, id, id)])
}

test "messages with a length and a type are audited quickly" {
  catalog = messages()
  expect in_at_most(10ms, () => catalog.audit()).is_empty()
}

test "documents with a long header in common are audited quickly" {
  catalog = family(format_count, id => {
    [bytes_at(0, zip_magic), bytes_at(30, "mimetypeapplication/vnd.example.{id.zero_pad(2)}")]
  })

  expect in_at_most(30ms, () => catalog.audit()).is_empty()
}

test "formats that all overlap are audited quickly" {
  catalog = family(format_count, id => [number_at(0, :le32, 16 + id, 1_000_000)])
  expect in_at_most(100ms, () => catalog.audit()).size == 4950
}

test "a stream that stops inside a number is answered quickly" {
  catalog = messages()
  expect in_at_most(1ms, () => catalog.peek([0])) == :need(1)
}

test "a hint costs little, however many formats are of its kind" {
  kinds = each(1, 2, 1000)
  catalog = Catalog<Int>.new(List.filled_by(1000, id => {
    Format { kind: id % kinds, rules: [bytes_at(0, zip_magic)] }
  }))

  hint = kinds - 1
  expect in_at_most(1ms, () => catalog.identify_with_hint(zip_magic, hint)) == hint
  expect in_at_most(1ms, () => catalog.peek_with_hint(zip_magic, hint)) == :matched(hint)
  expect in_at_most(1ms, () => catalog.start_with_hint(hint).answer) == :need(1)
}

type Digits = [u8; 4]
type Part = exact(Digits) | masked(u8, u8) | number(Encoding, Digits, Digits)
type Parts = List<Part> where it.size <= 4

fn Part.size(self) -> Int {
  match self {
    :exact(digits) => digits.size
    :masked(_, _) => 1
    :number(encoding, _, _) => encoding.size
  }
}

fn Part.rule(self, offset: Int) -> Rule {
  match self {
    :exact(digits) => bytes_at(offset, digits)
    :masked(byte, mask) => masked_at(offset, [byte], [mask])
    :number(encoding, a, b) => number_between(offset, encoding, a, b)
  }
}

fn size_of(parts: [Part]) -> Int { parts.sum(part => part.size()) }

// The parts, one after another.
fn rules_for(parts: [Part]) -> List<Rule> {
  List.filled_by(parts.size, i => parts[i].rule(size_of(parts[..i])))
}

test "formats that share any header are told apart by a tag at a glance" (
  header: Parts,
  encoding: Encoding,
  is_number: Bool,
) {
  end = size_of(header)
  catalog = family(format_count, id => {
    tag = if is_number {
      number_at(end, encoding, 2 * id, 2 * id + 1)
    } else {
      bytes_at(end, [u8(255 - id)])
    }

    rules_for(header) + [tag]
  })

  expect in_at_most(2ms * (end + 1), () => catalog.audit()).is_empty()
}

test "a byte costs little, whatever values the rules ask for" (first: Parts, second: Parts) {
  size = max(size_of(first), size_of(second))

  // A mask that disagrees with another rule may have to refuse each of a byte's values.
  limit = 10us * (size + 1) + 30us * (first + second).count(part => part is :masked(_, _))

  formats = [
    Format { kind: 0, rules: rules_for(first) },
    Format { kind: 1, rules: rules_for(second) },
  ]
  catalog = in_at_most(limit, () => Catalog<Int>.new(formats))
  for overlap in in_at_most(limit, () => catalog.audit()) {
    for seen in 0..size {
      _ = in_at_most(limit, () => catalog.peek(overlap.example[..seen]))
    }
  }
}

const prologue = `<?xml version="1.0" encoding="UTF-8"?>`

// What a roaming format asks for, beside its pattern.
type Habit =
  | bare
  | after_prologue
  | long_namespace
  | brand
  | own_magic
  | before_trailer
  | everywhere

fn Habit.rules(self, id: Int) -> List<Rule> {
  match self {
    :bare => [bytes_between(0, 1023, "%P{id}F-")]
    :after_prologue => [bytes_at(0, prologue), bytes_between(0, 1023, "<root{id}")]
    :long_namespace => [
      bytes_at(0, prologue),
      bytes_between(0, 1023, "xmlns='http://schemas.example.org/wordprocessingml/{id}/main'"),
    ]
    :brand => [bytes_at(4, "xml "), bytes_between(8, 4100, "av{id.zero_pad(2)}", 4)]
    :own_magic => [bytes_at(0, "own{id}!"), bytes_between(8, 1031, "data")]
    :before_trailer => [bytes_at(1500, "end"), bytes_between(0, 1023, "tag{id}!")]
    :everywhere => [bytes_at(1500, "end{id}"), bytes_between(0, 1023, "  ")]
  }
}

// Ten of the hundred roam over 1,024 places.
fn with_roaming(habit: Habit) -> Catalog<Int> {
  family(format_count, id => match id % 10 {
    0 => habit.rules(id)
    1 => [bytes_at(0, zip_magic), bytes_at(30, "mimetypeapplication/vnd.example.{id}")]
    2 => [bytes_at(257 + 30 * id, "ustar")]
    3 => [number_at(0, :le32, 16, 1_000_000), number_at(4, :be16, id, id)]
    else => [bytes_at(0, "MAGIC{id}")]
  })
}

test "a catalog with roaming rules is made quickly" {
  habit = each(Habit.all)
  expect in_at_most(250ms, () => with_roaming(habit)).peek("") == :need(1)
}

test "a catalog with roaming rules follows 2,000 bytes quickly, one at a time" {
  habit = each(Habit.all)
  catalog = with_roaming(habit)
  start: Text = if habit == :brand { "....xml " } else { prologue }
  input = start.pad_end(2000)
  held = in_at_most(500ms, () => {
    var stream = catalog.start()
    for byte in input.bytes { _ = stream.push([byte]) }
    stream.abandon()
  })

  expect held == input.bytes
}

test "a catalog with roaming rules is audited quickly" {
  catalog = with_roaming(each(Habit.all))
  expect not in_at_most(250ms, () => catalog.audit()).is_empty()
}

test "a pair is settled quickly if one's fixed rules cover all of the other's places" {
  covering: List<Rule> = [bytes_at(0, "a".repeat(1024)), bytes_between(1024, 2047, "c")]
  covered: List<Rule> = [bytes_between(0, 1023, "b")]
  pair = each([covering, covered], [covered, covering])
  catalog = Catalog<Int>.new(List.filled_by(2, kind => Format { kind, rules: pair[kind] }))
  expect in_at_most(250ms, () => catalog.audit()).is_empty()
}
