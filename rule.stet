// The rules that a user declares a format by.

part proofs/rule

// The most bytes that a list can hold, and so the furthest that a rule can look.
pub const max_size = 1 << 48

// The most places that a roaming rule can have.
const max_places = 4096

// How an unsigned number is stored: "be" is big-endian, and "le" is little-endian.
pub table Encoding | size: Int | is_big_endian: Bool {
  byte             | 1         | true
  be16             | 2         | true
  le16             | 2         | false
  be24             | 3         | true
  le24             | 3         | false
  be32             | 4         | true
  le32             | 4         | false
}

// A rule may come from a settings file, so it can hold anything. `flaw` says whether it's usable.
pub type Rule { internal offset: Int, internal test: Test }

internal type Test = masked(Masked) | range(Range) | roaming(Roaming)
internal data Range { encoding: Encoding, low: Int, high: Int }

// A pattern, which is always just a list of bytes, and the mask that says which of its bits count.
//
// It has no `size()` on purpose, since many requirements need its size. If a `proved require` calls
// anything but a spec function, this package is still proved, but its users' releases fail.
internal data Masked { pattern: List<u8>, mask: List<u8> }

// The pattern may start at the rule's offset, or at any step after it, up to and including `last`.
internal data Roaming { masked: Masked, last: Int, step: Int }

pub table Flaw      | description: Str {
  bad_offset        | "has an offset that's negative, or too large for any stream to reach"
  wrong_mask_size   | "has a mask that isn't the size of its pattern"
  empty_range       | "has a range that ends before it starts"
  range_doesnt_fit  | "has a range that doesn't fit its encoding"
  last_before_first | "has a last offset that's before its first"
  bad_step          | "has a step that's below 1"
  too_many_places   | "has more than 4,096 places"
}

// How many different numbers this many bytes can hold.
pub table value_count(size: Int) -> Int {
  1    => 0x100
  2    => 0x1_0000
  3    => 0x100_0000
  4    => 0x1_0000_0000
  else => 1
}

// How many bytes the rule covers.
internal fn Rule.size(self) -> Size {
  match @test {
    :masked(masked) | :roaming(Roaming { masked, .. }) => masked.pattern.size
    :range(range) => range.encoding.size
  }
}

internal fn Rule.flaw(self) -> Flaw? {
  claim (result is none) == @is_well_formed()
  claim if result is some(flaw) { @has_flaw(flaw) }

  var furthest = @offset
  if @test is :roaming(Roaming { last, step, .. }) {
    if last < @offset { return :last_before_first }
    if step < 1 { return :bad_step }
    prove @allows(@offset)
    if @offset < 0 { return :bad_offset }
    proof counts_places(@offset, last, step)
    if (last - @offset) / step >= max_places { return :too_many_places }
    furthest = last - (last - @offset) % step
  }

  if @offset < 0 or furthest > max_size - @size() { return :bad_offset }
  match @test {
    :masked(masked) | :roaming(Roaming { masked, .. }) if masked.mask.size != masked.pattern.size =>
      :wrong_mask_size
    :masked(_) | :roaming(_) => none
    :range(range) if range.low > range.high => :empty_range
    :range(range) if range.low < 0 or range.high >= value_count(range.encoding.size) =>
      :range_doesnt_fit
    :range(_) => none
  }
}

// The offsets that a roaming rule is tried at, in order.
internal fn Rule.places(self) -> List<Size> {
  proved require @is_well_formed() and not @is_fixed()
  claim are_ascending(result)
  claim every place in result { @allows(place) and is_within_reach(place, @size()) }
  claim every place: Size {
    if @allows(place) { result.has(place) }
  }

  :roaming(Roaming { last, step, .. }) = @test else panic("this rule roams")

  // This is why the loop moves forward and stays within reach.
  prove not @has_flaw(:last_before_first)
    and not @has_flaw(:bad_step)
    and not @has_flaw(:bad_offset)

  // This is why the first offset needs no test.
  prove @allows(@offset)

  var places = List<Size>(), place = @offset
  loop {
    decreases last - place

    places.push(place)
    if last - place < step { return places }
    place += step
  }
}

// Whether two patterns, put at these places, disagree on a bit that both look at. They then do at
// any two places that are as far apart.
internal fn Masked.clashes(self, place: Size, other: Masked, other_place: Size) -> Bool {
  proved require @mask.size == @pattern.size and other.mask.size == other.pattern.size
  claim every stream: List<u8> {
    every start: Int {
      not (result and @is_at(stream, start) and other.is_at(stream, start + other_place - place))
    }
  }

  for at in max(place, other_place)..min(place + @pattern.size, other_place + other.pattern.size) {
    (i, j) = (at - place, at - other_place)
    if ((@pattern[i] ^ other.pattern[j]) & @mask[i] & other.mask[j]) != 0 { return true }
  }

  false
}

// The claims are written in terms of these definitions. They use none of the tables above, on
// purpose, so that a slip in one of those fails a proof.

// What a rule means. The package's claims all come down to this.
pub spec fn Rule.holds(self, stream: [u8]) -> Bool {
  match @test {
    :masked(masked) => masked.is_at(stream, @offset)
    :roaming(roaming) => any place: Int { @allows(place) and roaming.masked.is_at(stream, place) }
    :range(Range { encoding, low, high }) =>
      number_in(stream, @offset, encoding) is some(number) and low <= number <= high
  }
}

pub spec fn Masked.is_at(self, stream: [u8], offset: Int) -> Bool {
  0 <= offset
    and offset + @pattern.size <= stream.size
    and @mask.size == @pattern.size
    and every i in 0..@pattern.size { (stream[offset + i] & @mask[i]) == (@pattern[i] & @mask[i]) }
}

// The first offset, and each step after it, up to and including the last.
pub spec fn is_place(place: Int, first: Int, last: Int, step: Int) -> Bool {
  step >= 1 and first <= place <= last and (place - first) % step == 0
}

pub spec fn are_ascending(places: [Size]) -> Bool {
  every j in 0..places.size {
    every i in 0..j { places[i] <= places[j] }
  }
}

// A roaming rule allows its own places. A fixed rule doesn't care where another rule is put.
pub spec fn Rule.allows(self, place: Int) -> Bool {
  if @test is :roaming(roaming) {
    is_place(place, @offset, roaming.last, roaming.step)
  } else {
    true
  }
}

// The number at this offset, or none if the stream doesn't have all of its bytes.
pub spec fn number_in(stream: [u8], offset: Int, encoding: Encoding) -> Int? {
  if offset < 0 or offset + width(encoding) > stream.size { return none }
  bytes = stream[offset..offset + width(encoding)]
  match encoding {
    :byte | :be16 | :be24 | :be32 => big_endian(bytes)
    :le16 | :le24 | :le32 => little_endian(bytes)
  }
}

pub spec fn width(encoding: Encoding) -> Int {
  match encoding {
    :byte => 1
    :be16 | :le16 => 2
    :be24 | :le24 => 3
    :be32 | :le32 => 4
  }
}

pub spec fn largest_number(encoding: Encoding) -> Int {
  match encoding {
    :byte => 0xff
    :be16 | :le16 => 0xffff
    :be24 | :le24 => 0xff_ffff
    :be32 | :le32 => 0xffff_ffff
  }
}

// How long a stream has to be for a fixed rule to hold.
pub spec fn Rule.end(self) -> Int {
  match @test {
    :masked(masked) | :roaming(Roaming { masked, .. }) => @offset + masked.pattern.size
    :range(range) => @offset + width(range.encoding)
  }
}

pub spec fn is_within_reach(offset: Int, size: Int) -> Bool {
  0 <= offset and offset + size <= 1 << 48
}

pub spec fn Rule.has_flaw(self, flaw: Flaw) -> Bool {
  match flaw {
    :bad_offset => if @test is :roaming(roaming) {
      any place: Int {
        @allows(place) and not is_within_reach(place, roaming.masked.pattern.size)
      }
    } else {
      not is_within_reach(@offset, @end() - @offset)
    }
    :wrong_mask_size => match @test {
      :masked(masked) | :roaming(Roaming { masked, .. }) => masked.mask.size != masked.pattern.size
      :range(_) => false
    }
    :empty_range => @test is :range(range) and range.low > range.high
    :range_doesnt_fit =>
      @test is :range(range) and (range.low < 0 or range.high > largest_number(range.encoding))
    :last_before_first => @test is :roaming(roaming) and roaming.last < @offset
    :bad_step => @test is :roaming(roaming) and roaming.step < 1
    // This would be its 4,097th place.
    :too_many_places => @test is :roaming(roaming) and @allows(@offset + 4096 * roaming.step)
  }
}

pub spec fn Rule.is_fixed(self) -> Bool { @test is not :roaming(_) }

pub spec fn Rule.is_well_formed(self) -> Bool {
  every flaw in Flaw.all { not @has_flaw(flaw) }
}

pub spec fn all_hold(rules: [Rule], stream: [u8]) -> Bool {
  every rule in rules { rule.holds(stream) }
}

pub spec fn all_allow(rules: [Rule], place: Int) -> Bool {
  every rule in rules { rule.allows(place) }
}

// The rules with a fixed pattern at this place, instead of a roaming one.
pub spec fn placed(rules: [Rule], place: Size) -> [Rule] { rules.map(rule => rule.at(place)) }

pub spec fn Rule.at(self, place: Size) -> Rule {
  if @test is :roaming(roaming) {
    Rule { offset: place, test: :masked(roaming.masked) }
  } else {
    self
  }
}

// The rule at this position roams, and so does an earlier one.
pub spec fn roams_again(rules: [Rule], index: Int) -> Bool {
  rules.get(index) is some(rule)
    and not rule.is_fixed()
    and any earlier in 0..index { not rules[earlier].is_fixed() }
}

// None of the rules roams or is malformed.
pub spec fn are_plain(rules: [Rule]) -> Bool {
  every rule in rules { rule.is_fixed() and rule.is_well_formed() }
}

pub spec fn can_hold(rules: [Rule]) -> Bool {
  any stream: List<u8> { all_hold(rules, stream) }
}

// None of the rules is malformed, one at most roams, and some stream satisfies them all.
pub spec fn are_usable(rules: [Rule]) -> Bool {
  (every index, rule in rules { rule.is_well_formed() and not roams_again(rules, index) })
    and can_hold(rules)
}

// Where fixed rules end: the furthest that any of them reaches, or 0 if there are none.
pub spec fn end_of(rules: [Rule]) -> Int {
  claim result >= 0 and every rule in rules { rule.end() <= result }
  claim result == 0 or any rule in rules { rule.end() == result }

  last = rules.last() else return 0
  max(end_of(rules[..rules.size - 1]), last.end())
}

// Where a stream first matches a format: the fewest of its leading bytes that satisfy the rules.
pub spec fn end_in(rules: [Rule], stream: [u8]) -> Int {
  opaque

  claim 0 <= result <= stream.size
  claim if all_hold(rules, stream) { all_hold(rules, stream[..result]) }
  claim every size in 0..result { not all_hold(rules, stream[..size]) }

  range_list(0, stream.size).find_where(size => all_hold(rules, stream[..size])) else stream.size
}

// A fixed rule has this byte under a bit of its mask, or in a number that could be out of range.
pub spec fn Rule.looks_at(self, at: Int) -> Bool {
  match @test {
    :masked(masked) | :roaming(Roaming { masked, .. }) =>
      masked.mask.get(at - @offset) is some(bits) and bits != 0
    :range(Range { encoding, low, high }) =>
      @offset <= at < @end() and (low > 0 or high < largest_number(encoding))
  }
}

// Once a stream has this size, the format has a new byte to look at, or has ended.
pub spec fn is_checked_at(rules: [Rule], size: Int) -> Bool {
  size == end_of(rules) or any rule in rules { rule.looks_at(size - 1) }
}

// The fixed rules can still hold, and have something to check at this size, which isn't past their
// end.
pub spec fn is_due(rules: [Rule], prefix: [u8], size: Int) -> Bool {
  is_checked_at(rules, size)
    and size <= end_of(rules)
    and any stream: List<u8> { appears_at(stream, prefix, 0) and all_hold(rules, stream) }
}
