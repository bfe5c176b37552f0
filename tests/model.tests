// A world that's small enough to try every stream, and a plain model of what matches in it.
//
// Its rules cover the first four bytes, and are made from three digits and three masks. They can't
// tell any byte from one of the five in `alphabet`, so streams of those stand for all streams.
import sniffer { Catalog, Encoding, Format, Rule, masked_at, number_at }

pub const alphabet: List<u8> = [0, 1, 2, 3, 255]
pub const longest = 4

table Digit | value: u8 {
  zero      | 0
  one       | 1
  top       | 255
}

table Mask | value: u8 {
  whole    | 0xff
  low_bit  | 1
  nothing  | 0
}

type Place = Int where 0 <= it < longest

type Sketch = masked(Place, Digit, Mask) | number(Place, Encoding, [Digit; 4], [Digit; 4])
pub type Sketches = List<Sketch> where it.size <= 3

type Priority = Int where -1 <= it <= 1
pub data Plan { priority: Priority, sketches: Sketches }
pub type Plans = List<Plan> where it.size <= 4

data Number { offset: Int, size: Int, is_little: Bool, low: Int, high: Int }

fn number_of(place: Int, encoding: Encoding, a: [Digit; 4], b: [Digit; 4]) -> Number {
  size = if encoding == :byte { 1 } else { (encoding.name[2..].to_int() else panic("no bits")) / 8 }
  bounds = [a, b].map(digits => value_of(digits[..size].map(digit => digit.value)))
  Number {
    offset: min(place, longest - size),
    size,
    is_little: encoding.name.starts_with("le"),
    low: min(bounds[0], bounds[1]),
    high: max(bounds[0], bounds[1]),
  }
}

fn value_of(digits: [u8]) -> Int {
  var value = 0
  for digit in digits { value = value * 256 + digit }
  value
}

fn Sketch.rule(self) -> Rule {
  match self {
    :masked(place, digit, mask) => masked_at(place, [digit.value], [mask.value])
    :number(place, encoding, a, b) => {
      number = number_of(place, encoding, a, b)
      number_at(number.offset, encoding, number.low, number.high)
    }
  }
}

fn Sketch.holds(self, stream: [u8]) -> Bool {
  match self {
    :masked(place, digit, mask) =>
      stream.get(place) is some(byte) and ((byte ^ digit.value) & mask.value) == 0
    :number(place, encoding, a, b) => {
      number = number_of(place, encoding, a, b)
      bytes = stream.slice(number.offset, number.offset + number.size) else return false
      value = if number.is_little { value_of(bytes.reversed()) } else { value_of(bytes) }
      number.low <= value <= number.high
    }
  }
}

pub fn Plan.matches(self, stream: [u8]) -> Bool { @sketches.all(sketch => sketch.holds(stream)) }

// Each stream comes before those that are longer.
pub const streams: List<List<u8>> = all_streams()

fn all_streams() -> List<List<u8>> {
  var found: List<List<u8>> = [[]], at = 0
  while found[at].size < longest {
    for byte in alphabet { found.push(found[at] + [byte]) }
    at += 1
  }

  found
}

pub fn Plan.is_possible(self) -> Bool { streams.any(stream => @matches(stream)) }

// Each format's kind is its position.
pub fn catalog_of(plans: [Plan]) -> Catalog<Int> {
  Catalog<Int>.new(List.filled_by(plans.size, kind => {
    plan = plans[kind]
    Format { kind, priority: plan.priority, rules: plan.sketches.map(sketch => sketch.rule()) }
  }))
}

// Of those that match, the highest priority, then the one that matched soonest, then the first.
pub fn model_winner(plans: [Plan], stream: [u8]) -> Int? {
  var ranks = List<(Int, Int, Int)>()
  for index, plan in plans {
    for size in 0..=stream.size {
      if plan.matches(stream[..size]) { ranks.push((-plan.priority, size, index)) }
    }
  }

  (try ranks.min()).2
}
