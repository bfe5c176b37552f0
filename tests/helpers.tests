// Helpers that make a catalog, feed a stream and limit work, for the tests to share.
import sniffer { Answer, Catalog, Format, Rule, Sniffer }
import tasks

// A catalog of one format, whose kind is 0.
pub fn only(rules: [Rule]) -> Catalog<Int> { Catalog<Int>.new([Format { kind: 0, rules }]) }

// A catalog of this many formats, in which each one's kind is its position.
pub fn family(count: Size, rules_of: fn(Int) -> List<Rule>) -> Catalog<Int> {
  Catalog<Int>.new(List.filled_by(count, kind => Format { kind, rules: rules_of(kind) }))
}

pub fn run_of(byte: u8, count: Size) -> List<u8> { List.filled(count, byte) }

// `start`, and then zeros up to `offset`, and then `rest`.
pub fn padded(start: [u8], offset: Size, rest: [u8]) -> List<u8> {
  concat([start, run_of(0, offset - start.size), rest])
}

// Pushes a byte at a time until there's a verdict or the input runs out, and returns the answer
// that each byte got.
pub fn push_until_verdict<Kind: Owned + Copy>(
  edit stream: Sniffer<Kind>,
  input: [u8],
) -> List<Answer<Kind>> {
  var answers = List<Answer<Kind>>()
  for byte in input {
    if stream.answer is not :need(_) { break }
    answers.push(stream.push([byte]))
  }

  answers
}

// Fails if the work takes more CPU time than this. A test counts that time in steps, so a limit
// means the same on every machine.
pub fn in_at_most<T: Owned + Copy, E: Owned + Copy>(cpu: Duration, work: fn() -> T fails E) -> T
    fails E | tasks.StopReport {
  tasks.isolated(limits: tasks.Limits { cpu: :total(cpu) }, () => work())
}
