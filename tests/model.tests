// A world that's small enough to try every stream, and a plain model of what matches in it.
//
// Its rules cover the first four bytes, and are made from three digits and three masks. They can't
// tell any byte from one of the five in `alphabet`, so streams of those stand for all streams.
import sniffer { Answer, Catalog, Encoding, Format, Rule, bytes_at, masked_at, number_at }
import sniffer { bytes_between, masked_between }

pub const alphabet: List<u8> = [0, 1, 2, 3, 255]
pub const longest = 4

table Digit | value: u8 {
  zero      | 0
  one       | 1
  top       | 255
}

table Mask | value: u8 {
  whole    | 0xff
  low_bit  | 1
  nothing  | 0
}

// A rule that would reach past the end of the world is moved back until it fits.
pub type Place = Int where 0 <= it <= longest

data Cell { digit: Digit, mask: Mask }
type Cells = List<Cell> where it.size <= longest
type Digits = List<Digit> where it.size <= longest

type Sketch =
  | one_byte(Place, Cell)
  | masked(Place, Cells)
  | exact(Place, Digits)
  | number(Place, Encoding, [Digit; 4], [Digit; 4])

pub type Sketches = List<Sketch> where it.size <= 3

type Priority = Int where -1 <= it <= 1
pub type Kind = red | green | blue | gray
pub data Plan { kind: Kind, priority: Priority, sketches: Sketches }
pub type Plans = List<Plan> where it.size <= 4

// A roaming rule. Its last offset needn't be a place.
type Step = Int where 1 <= it <= 3
data Drift { first: Place, last: Place, step: Step, cells: ShortCells }
type ShortCells = List<Cell> where it.size <= 3

pub data RoamingPlan { plan: Plan, drift: Drift? }
pub type RoamingPlans = List<RoamingPlan> where it.size <= 4

// What a sketch asks for, in plain numbers.
pub type Demand = pattern(Pattern) | number(Number)
pub data Pattern { offset: Int, bytes: List<u8>, mask: List<u8> }
pub data Number { offset: Int, size: Int, encoding: Encoding, low: Int, high: Int }

// The pattern's offset is the first place.
pub data Roaming { pattern: Pattern, last: Int, step: Int }

fn Drift.roaming(self) -> Roaming {
  last = pattern_of(max(@first, @last), @cells).offset
  Roaming { pattern: pattern_of(min(@first, @last), @cells), last, step: @step }
}

fn Roaming.rule(self) -> Rule {
  Pattern { offset, bytes, mask } = @pattern
  if mask.all(bits => bits == 0xff) { return bytes_between(offset, @last, bytes, @step) }
  masked_between(offset, @last, bytes, mask, @step)
}

fn Sketch.demand(self) -> Demand {
  match self {
    :one_byte(place, cell) => :pattern(pattern_of(place, [cell]))
    :masked(place, cells) => :pattern(pattern_of(place, cells))
    :exact(place, digits) =>
      :pattern(pattern_of(place, digits.map(digit => Cell { digit, mask: :whole })))
    :number(place, encoding, a, b) => :number(number_of(place, encoding, a, b))
  }
}

fn pattern_of(place: Int, cells: [Cell]) -> Pattern {
  Pattern {
    offset: min(place, longest - cells.size),
    bytes: cells.map(cell => cell.digit.value),
    mask: cells.map(cell => cell.mask.value),
  }
}

fn number_of(place: Int, encoding: Encoding, a: [Digit; 4], b: [Digit; 4]) -> Number {
  size = if encoding == :byte { 1 } else { (encoding.name[2..].to_int() else panic("no bits")) / 8 }
  bounds = [a, b].map(digits => value_of(digits[..size].map(digit => digit.value)))
  Number {
    offset: min(place, longest - size),
    size,
    encoding,
    low: min(bounds[0], bounds[1]),
    high: max(bounds[0], bounds[1]),
  }
}

fn value_of(digits: [u8]) -> Int {
  var value = 0
  for digit in digits { value = value * 256 + digit }
  value
}

fn Demand.rule(self) -> Rule {
  match self {
    :pattern(Pattern { offset, bytes, mask }) if mask.all(bits => bits == 0xff) =>
      bytes_at(offset, bytes)
    :pattern(Pattern { offset, bytes, mask }) => masked_at(offset, bytes, mask)
    :number(Number { offset, encoding, low, high, .. }) => number_at(offset, encoding, low, high)
  }
}

fn Demand.holds(self, stream: [u8]) -> Bool {
  match self {
    :pattern(pattern) => {
      bytes = stream.slice(pattern.offset, pattern.offset + pattern.bytes.size) else return false
      for i, byte in bytes {
        if ((byte ^ pattern.bytes[i]) & pattern.mask[i]) != 0 { return false }
      }

      true
    }
    :number(number) => {
      bytes = stream.slice(number.offset, number.offset + number.size) else return false
      is_little = number.encoding.name.starts_with("le")
      value = if is_little { value_of(bytes.reversed()) } else { value_of(bytes) }
      number.low <= value <= number.high
    }
  }
}

// A format as the model sees it.
pub data Shape { kind: Kind, priority: Int, demands: List<Demand>, roaming: Roaming? = none }

pub fn Plan.shape(self) -> Shape {
  Shape { kind: @kind, priority: @priority, demands: @sketches.map(sketch => sketch.demand()) }
}

pub fn RoamingPlan.shape(self) -> Shape { Shape { ..@plan.shape(), roaming: @drift?.roaming() } }

// A shape that doesn't roam, for each place.
pub fn Shape.at_each_place(self) -> List<Shape> {
  roaming = @roaming else return [self]
  var shapes = List<Shape>(), offset = roaming.pattern.offset
  while offset <= roaming.last {
    demands = @demands + [Demand.pattern(Pattern { ..roaming.pattern, offset })]
    shapes.push(Shape { ..self, demands, roaming: none })
    offset += roaming.step
  }

  shapes
}

pub fn Shape.matches(self, stream: [u8]) -> Bool {
  if @roaming is not none { return @at_each_place().any(shape => shape.matches(stream)) }
  @demands.all(demand => demand.holds(stream))
}

// Each stream comes before those that are longer.
pub const streams: List<List<u8>> = all_streams()

fn all_streams() -> List<List<u8>> {
  var found: List<List<u8>> = [[]], at = 0
  while found[at].size < longest {
    for byte in alphabet { found.push(found[at] + [byte]) }
    at += 1
  }

  found
}

pub fn Shape.is_possible(self) -> Bool { streams.any(stream => @matches(stream)) }

// The plans that some stream matches, each with the first priority that was drawn for its kind.
pub fn usable(plans: [Plan]) -> List<Shape> { usable_shapes(plans.map(plan => plan.shape())) }

pub fn usable_roaming(plans: [RoamingPlan]) -> List<Shape> {
  usable_shapes(plans.map(plan => plan.shape()))
}

fn usable_shapes(drawn: [Shape]) -> List<Shape> {
  var priorities = Map<Kind, Int>()
  shapes = drawn.filter(shape => shape.is_possible())
  shapes.map(shape => {
    Shape { ..shape, priority: priorities.get_or_insert(shape.kind, shape.priority) }
  })
}

pub fn catalog_of(shapes: [Shape]) -> Catalog<Kind> {
  Catalog<Kind>.new(shapes.map(shape => {
    var rules = shape.demands.map(demand => demand.rule())
    if shape.roaming is some(roaming) { rules.insert(rules.size / 2, roaming.rule()) }
    Format { kind: shape.kind, priority: shape.priority, rules }
  }))
}

// What ranks a shape whatever the stream. The least comes first.
fn Shape.standing(self, hint: Kind?) -> (Int, Bool) { (-@priority, @kind != hint) }

// Of those that match, the highest priority, then the hinted kind, then the one that matched
// soonest, then the first.
pub fn model_winner(shapes: [Shape], stream: [u8], hint: Kind? = none) -> Int? {
  var ranks = List<((Int, Bool), Int, Int)>()
  for index, shape in shapes {
    for size in 0..=stream.size {
      if shape.matches(stream[..size]) { ranks.push((shape.standing(hint), size, index)) }
    }
  }

  (try ranks.min()).2
}

pub fn model_kind(shapes: [Shape], stream: [u8], hint: Kind? = none) -> Kind? {
  shapes[try model_winner(shapes, stream, hint)].kind
}

// A verdict, unless a format can still match whose priority is above any that has matched, or
// which the hint would put first. Then it's a need for the bytes up to the nearest place where such
// a format has something to check.
pub fn model_answer(declared: [Shape], prefix: [u8], hint: Kind? = none) -> Answer<Kind> {
  shapes = declared.flat_map(shape => shape.at_each_place())
  endings = endings_of(prefix)
  leader = model_winner(shapes, prefix, hint)
  var stops = List<Int>()
  for shape in shapes {
    if leader is some(best) and shape.standing(hint) >= shapes[best].standing(hint) { continue }
    if endings.any(ending => shape.matches(ending)) { stops.push(shape.next_stop(prefix, endings)) }
  }

  if stops.min() is some(size) { return :need(size - prefix.size) }
  if leader is some(best) { :matched(shapes[best].kind) } else { :no_match }
}

// The longest streams that start with the prefix.
fn endings_of(prefix: [u8]) -> List<List<u8>> {
  if prefix.size == longest { return [prefix] }
  alphabet.flat_map(byte => endings_of(prefix + [byte]))
}

// The size at which the stream first has another byte that the shape looks at, or else its end.
fn Shape.next_stop(self, prefix: [u8], endings: [List<u8>]) -> Int {
  end = @demands.map(demand => demand.end()).max() else 0
  for at in prefix.size..end {
    if @demands.any(demand => demand.looks_at(at, endings)) { return at + 1 }
  }

  end
}

pub fn Demand.end(self) -> Int {
  match self {
    :pattern(pattern) => pattern.offset + pattern.bytes.size
    :number(number) => number.offset + number.size
  }
}

// A number's bytes are looked at for as long as it could still be out of range.
fn Demand.looks_at(self, at: Int, endings: [List<u8>]) -> Bool {
  match self {
    :pattern(pattern) => pattern.mask.get(at - pattern.offset) is some(bits) and bits != 0
    :number(number) => number.offset <= at < @end() and endings.any(ending => not @holds(ending))
  }
}
