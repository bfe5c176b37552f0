// The work that any format of long rules may take. The rules repeat themselves, since that's what
// keeps the most places in the running for longest.
import sniffer { BadFormat, Catalog, Encoding, Rule, masked_at, masked_between }
import ../cells { Cell, bytes_of, mask_of, number_between }
import ../helpers { family, in_at_most }

// The size of a long rule, and the number of places.
const long = 512

type Stripe = Cell where it is :a | :b | :high | :any_case | :ascii | :anything

table Spot | offset: Size {
  start    | 0
  early    | 5
  middle   | 256
  end      | 512
}

type Unit = List<Stripe> where 1 <= it.size <= 3
type Mark = List<Stripe> where it.size <= 3

// The unit over and over, up to `end`, with the mark somewhere in it. If it's sparse, it only looks
// at every 61st byte.
data Stripes { unit: Unit, is_sparse: Bool, end: Spot, mark: Mark, mark_at: Spot }

fn Stripes.cells(self) -> List<Cell> {
  cells = List.filled_by(@end.offset, i => {
    if @is_sparse and i % 61 != 0 { Cell.anything } else { @unit[i % @unit.size] }
  })

  at = min(@mark_at.offset, cells.size)
  cells[..at] + @mark + cells[at..]
}

type Fixed = stripes(Spot, Stripes) | number(Spot, Encoding, [Stripe; 4], [Stripe; 4])
type FixedRules = List<Fixed> where it.size <= 3

fn Fixed.rule(self) -> Rule {
  match self {
    :stripes(spot, stripes) =>
      masked_at(spot.offset, bytes_of(stripes.cells()), mask_of(stripes.cells()))
    :number(spot, encoding, a, b) => number_between(spot.offset, encoding, bytes_of(a), bytes_of(b))
  }
}

data Plan { fixed: FixedRules, first: Spot, pattern: Stripes }

fn Plan.rules(self) -> List<Rule> {
  cells = @pattern.cells()
  first = @first.offset
  roaming = masked_between(first, first + long - 1, bytes_of(cells), mask_of(cells))
  @fixed.map(fixed => fixed.rule()) + [roaming]
}

// It's none if a format contradicts itself.
fn catalog_if_usable(plans: [Plan]) -> Catalog<Int>? {
  family(plans.size, kind => plans[kind].rules()) catch BadFormat { problem: :contradiction, .. } {
    return none
  }
}

// A glance at each byte of the pattern at each place, and a little for the place itself.
fn Plan.one_pass(self) -> Duration { (100us + 1us * @pattern.cells().size) * long }

test "making a format takes one pass of its pattern, however long its fixed rules are" (
  plan: Plan,
) {
  _ = in_at_most(plan.one_pass(), () => catalog_if_usable([plan]))
}

type Offset = Int where 0 <= it < 3 * long
type Changes = List<(Offset, Stripe)> where it.size <= 3

// A stream that nearly has the pattern at every place.
fn Plan.near_miss(self, changes: Changes) -> List<u8> {
  unit = @pattern.unit
  var bytes = List.filled_by(3 * long, i => unit[i % unit.size].byte)
  for (offset, cell) in changes { bytes[offset] = cell.byte }
  bytes
}

test "an answer only pays for the bytes that a pattern looks at" (
  plan: Plan,
  changes: Changes,
  seen: Offset,
) {
  catalog = catalog_if_usable([plan]) else return
  prefix = plan.near_miss(changes)[..seen]
  looks = plan.pattern.cells().count(cell => cell != :anything)
  _ = in_at_most(1us * (40 + looks) * long / 20, () => catalog.peek(prefix))
}

test "a stream takes a few passes of its pattern, however it's cut up" (
  plan: Plan,
  changes: Changes,
  is_hinted: Bool,
  is_bytewise: Bool,
) {
  catalog = catalog_if_usable([plan]) else return
  input = plan.near_miss(changes)

  // Each answer goes over the fixed rules again.
  limit = plan.one_pass() + 50us * input.size * plan.fixed.size
  sniffed = in_at_most(limit, () => {
    var stream = catalog.start_with_hint(if is_hinted { 0 } else { none })
    for chunk in input.chunks(if is_bytewise { 1 } else { 7 }) { _ = stream.push(chunk) }
    (stream.answer, stream.finish().kind)
  })

  expect sniffed == (catalog.peek(input), catalog.identify(input))
}

test "an audit takes a few passes of each pattern, in either order" (first: Plan, second: Plan) {
  var sizes = List<List<Int>>()
  for plans in [[first, second], [second, first]] {
    catalog = catalog_if_usable(plans) else return
    overlaps = in_at_most(first.one_pass() + second.one_pass(), () => catalog.audit())
    sizes.push(overlaps.map(overlap => overlap.example.size))
  }

  expect sizes[0] == sizes[1]
}
