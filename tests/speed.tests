// A test counts CPU time in steps, so these limits mean the same on every machine.
import sniffer { Catalog, Format, Rule, bytes_at, number_at }
import tasks
import ./samples { zip_magic }

fn in_at_most<T: Owned + Copy>(cpu: Duration, work: fn() -> T) -> T {
  tasks.isolated(limits: tasks.Limits { cpu: :total(cpu) }, () => work())
}

// A hundred formats, which make a hundredth of the pairs that a thousand do.
fn family(rules_of: fn(Int) -> List<Rule>) -> Catalog<Int> {
  Catalog<Int>.new(List.filled_by(100, id => Format { kind: id, rules: rules_of(id) }))
}

fn messages() -> Catalog<Int> {
  family(id => [number_at(0, :le32, 16, 1_000_000), number_at(4, :le32, id, id)])
}

test "messages with a length and a type are audited quickly" {
  catalog = messages()
  expect in_at_most(10ms, () => catalog.audit()).is_empty()
}

test "documents with a long header in common are audited quickly" {
  catalog = family(id => {
    [bytes_at(0, zip_magic), bytes_at(30, "mimetypeapplication/vnd.example.{id.zero_pad(2)}")]
  })

  expect in_at_most(30ms, () => catalog.audit()).is_empty()
}

test "formats that all overlap are audited quickly" {
  catalog = family(id => [number_at(0, :le32, 16 + id, 1_000_000)])
  expect in_at_most(100ms, () => catalog.audit()).size == 4950
}

test "a stream that stops inside a number is answered quickly" {
  catalog = messages()
  expect in_at_most(1ms, () => catalog.peek([0])) == :need(1)
}
