// Well-formed rules at fixed offsets, put in the form that's used to match them.
part proofs/signature

import ./field { Field, all_fit, byte_at }
import ./overlay {
  can_hold_both, can_overlay, can_overlay_cut, is_placed, padded, padding_keeps_fields,
  passes_a_gap, passes_the_end, patch_keeps_fields, patched,
}
import ./rule { Masked, Rule, all_hold, are_plain, can_hold, end_of, max_size }
import ./search

pub type Signature {
  // How long a stream has to be to match.
  pub readonly size: Size,

  // In order of offset, and without wildcards.
  pub readonly fields: List<Field>,
}
  claim search.is_in_order(@fields) and @size <= max_size
  claim every field in @fields { field.end() <= @size }
  claim any stream: List<u8> { all_fit(@fields, stream) }

// It's none if the rules contradict each other.
pub fn Signature.new(rules: [Rule]) -> Signature? {
  proved require are_plain(rules)
  claim if result is some(signature) { signature.stands_for(rules) }
  claim (result is not none) == can_hold(rules)

  (fields, size) = break_down(rules)
  patches = try search.solve(fields)
  proof search.some_stream_has(patches)
  signature = Signature { size, fields }
  proof good_start_can_match(signature, [])
  signature
}

// The signature with one more rule, which is the pattern at a place that it has room for. That
// takes no search.
pub fn Signature.with_pattern(self, masked: Masked, place: Size) -> Signature {
  proved require is_placed(masked, place)
  proved require any stream: List<u8> { @accepts(stream) and masked.is_at(stream, place) }
  claim result.size == max(@size, place + masked.pattern.size)
  claim every stream: List<u8> {
    result.accepts(stream) == (@accepts(stream) and masked.is_at(stream, place))
  }

  (fields, size) = break_down([Rule { offset: place, test: :masked(masked) }])
  Signature { size: max(@size, size), fields: merged(@fields, fields) }
}

// The fields and the size of the rules' signature.
fn break_down(rules: [Rule]) -> (List<Field>, Size) {
  proved require are_plain(rules)
  claim search.is_in_order(result.0) and result.1 == end_of(rules) and result.1 <= max_size
  claim every field in result.0 { field.end() <= result.1 }
  claim every stream: List<u8> {
    all_hold(rules, stream) == (result.1 <= stream.size and all_fit(result.0, stream))
  }

  claim every at: Int {
    every field in result.0 {
      if field.covers(at) {
        any rule in rules { rule.looks_at(at) }
      }
    }
  }

  var fields = List<Field>(), size: Size = 0
  for index, rule in rules {
    invariant size == end_of(rules[..index])
    invariant every at: Int {
      every field in fields {
        if field.covers(at) and not field.is_wildcard() {
          any earlier in rules { earlier.looks_at(at) }
        }
      }
    }

    invariant every stream: List<u8> {
      all_hold(rules[..index], stream) == (size <= stream.size and all_fit(fields, stream))
    }

    fields.append(fields_of(rule))
    size = max(size, rule.offset + rule.size())
  }

  fields.retain(field => not field.is_wildcard())
  fields.sort_by(field => field.offset)
  (fields, size)
}

fn fields_of(rule: Rule) -> List<Field> {
  proved require rule.is_fixed() and rule.is_well_formed()
  claim every field in result { field.end() <= rule.offset + rule.size() }
  claim every at: Int {
    every field in result {
      if field.covers(at) and not field.is_wildcard() { rule.looks_at(at) }
    }
  }

  claim every stream: List<u8> {
    rule.holds(stream) == (rule.offset + rule.size() <= stream.size and all_fit(result, stream))
  }

  match rule.test {
    :masked(masked) => List.filled_by(masked.pattern.size, i => {
      Field.of_byte(rule.offset + i, masked.pattern[i], masked.mask[i])
    })
    :range(range) => [
      Field {
        offset: rule.offset,
        size: range.encoding.size,
        is_big_endian: range.encoding.is_big_endian,
        mask: 0xff,
        low: range.low,
        high: range.high,
      },
    ]
    :roaming(_) => panic("a roaming rule has no fields until it's put at a place")
  }
}

pub fn Signature.matches(self, bytes: [u8]) -> Bool {
  claim result == @accepts(bytes)

  @size <= bytes.size and @fields.all(field => field.accepts(bytes))
}

// Whether some stream matches, and also has the pattern at this place.
pub inline fn Signature.has_room_for(self, masked: Masked, place: Size) -> Bool {
  proved require is_placed(masked, place)
  claim result == any stream: List<u8> { @accepts(stream) and masked.is_at(stream, place) }

  if place < @size {
    if not can_overlay(@fields, masked, place) { return false }
  } else {
    proof passes_a_gap(@fields, masked, place, place, place + masked.pattern.size)
    proof passes_the_end(@fields, masked, place)
  }

  proof some_stream_is_long_enough(self, masked, place)
  true
}

// If a stream that starts with `prefix` doesn't match yet but still could, this is how long it has
// to get before that can change. Otherwise it's none.
pub fn Signature.next_size(self, prefix: [u8]) -> Size? {
  claim (result is not none) == (prefix.size < @size and @can_match(prefix))
  claim if result is some(size) {
    prefix.size < size <= @size and @survives_until(prefix, size) and @stops_at(size)
  }

  if @size <= prefix.size { return none }
  rest = try @rest_after(prefix)
  next = if rest.next_look() is some(at) { at + 1 } else { @size }

  // Nothing looks at the bytes before that, so none of them can rule the signature out.
  proof survives_a_gap(self, prefix, rest, next)
  next
}

// What a prefix leaves to be checked: what's left of the numbers that it ends inside, and the
// fields that it hasn't reached.
pub data Rest { cut: List<Field>, later: [Field] }

// It's none if no stream that starts with the prefix matches.
pub inline fn Signature.rest_after(self, prefix: [u8]) -> Rest? {
  claim if result is some(rest) { @leaves(prefix, rest) }
  claim (result is not none) == @can_match(prefix)

  var cut = List<Field>(), reached = @fields.size
  for index, field in @fields {
    invariant every stream: List<u8> {
      if appears_at(stream, prefix, 0) { all_fit(@fields[..index], stream) == all_fit(cut, stream) }
    }

    // A number that the prefix ends inside looks at the very next byte.
    invariant search.all_start_at(cut, prefix.size) and (cut.is_empty() or @looks_at(prefix.size))

    if field.offset >= prefix.size {
      reached = index
      break
    }

    if field.end() <= prefix.size {
      if field.accepts(prefix) { continue }
      return none
    }

    match field.after_prefix(prefix) {
      :refused => return none
      :accepted => {}
      :depends_on(rest) => cut.push(rest)
    }
  }

  // The fields that haven't started are known to agree with each other. But what's left of a number
  // that the prefix ends inside may disagree with them.
  if cut.is_empty() {
    proof good_start_can_match(self, prefix)
  } else {
    run = try search.solve_run(@fields, cut, prefix.size)
    proof survives_by_run(self, prefix, cut, run)
  }

  Rest { cut, later: @fields[reached..] }
}

// The next byte that's looked at.
pub fn Rest.next_look(self) -> Size? { @cut.first()?.offset else @later.first()?.offset }

// Whether the rest can still be satisfied with the pattern at a place that the signature has room
// for.
pub fn Rest.has_room_for(self, masked: Masked, place: Size) -> Bool {
  proved require @is_in_order() and is_placed(masked, place)
  proved require can_hold_both(@later, masked, place)
  claim result == any stream: List<u8> { @fits(stream) and masked.is_at(stream, place) }

  @cut.is_empty() or can_overlay_cut(@cut, @later, masked, place)
}

// The shortest bytes that match.
pub fn Signature.example(self) -> List<u8> {
  claim @accepts(result) and result.size == @size

  patches = search.solve(@fields) else panic("a signature's fields agree with each other")
  search.lay_out(patches, @size)
}

// The shortest bytes that match both signatures, or none if nothing does.
pub fn Signature.common_example(self, other: Signature) -> List<u8>? {
  claim if result is some(example) { @accepts(example) and other.accepts(example) }
  claim if result is some(example) { example.size == max(@size, other.size) }
  claim if result is none {
    every stream: List<u8> { not (@accepts(stream) and other.accepts(stream)) }
  }

  if plainly_disagree(@fields, other.fields) { return none }
  search.lay_out(try search.solve(merged(@fields, other.fields)), max(@size, other.size))
}

// A signature for the bytes that match both, or none if nothing does. Unlike an example, this takes
// no memory for an offset.
pub fn Signature.joined(self, other: Signature) -> Signature? {
  claim (result is not none) == any stream: List<u8> { @accepts(stream) and other.accepts(stream) }
  claim if result is some(both) {
    every stream: List<u8> {
      both.accepts(stream) == (@accepts(stream) and other.accepts(stream))
    }
  }

  if plainly_disagree(@fields, other.fields) { return none }
  fields = merged(@fields, other.fields)
  patches = try search.solve(fields)
  proof some_stream_meets(self, other, patches)
  Signature { size: max(@size, other.size), fields }
}

fn merged(first: [Field], second: [Field]) -> List<Field> {
  (first + second).sorted_by(field => field.offset)
}

// Most formats differ in a byte or a number that both have, and finding that takes no search. This
// walks the two lists in step, and may miss a disagreement.
fn plainly_disagree(first: [Field], second: [Field]) -> Bool {
  claim every stream: List<u8> {
    not (result and all_fit(first, stream) and all_fit(second, stream))
  }

  var i = 0, j = 0
  while i < first.size and j < second.size {
    decreases first.size - i + second.size - j

    a = first[i]
    b = second[j]
    if a.excludes(b) { return true }
    if a.offset <= b.offset { i += 1 }
    if b.offset <= a.offset { j += 1 }
  }

  false
}

// The signature ends where the rules do, matches just what they say, and looks at nothing else.
pub spec fn Signature.stands_for(self, rules: [Rule]) -> Bool {
  @size == end_of(rules)
    and (every stream: List<u8> { @accepts(stream) == all_hold(rules, stream) })
    and every at: Int {
      if @looks_at(at) {
        any rule in rules { rule.looks_at(at) }
      }
    }
}

pub spec fn Signature.accepts(self, stream: [u8]) -> Bool {
  @size <= stream.size and all_fit(@fields, stream)
}

pub spec fn Signature.can_match(self, prefix: [u8]) -> Bool {
  any stream: List<u8> { appears_at(stream, prefix, 0) and @accepts(stream) }
}

// Whatever follows the prefix, the signature can still match while the stream is under this size.
pub spec fn Signature.survives_until(self, prefix: [u8], size: Int) -> Bool {
  every longer: List<u8> {
    if appears_at(longer, prefix, 0) and longer.size < size { @can_match(longer) }
  }
}

// A stream of this size has just reached the signature's end, or a byte of one of its fields.
pub spec fn Signature.stops_at(self, size: Int) -> Bool { size == @size or @looks_at(size - 1) }

pub spec fn Signature.looks_at(self, at: Int) -> Bool {
  any field in @fields { field.covers(at) }
}

// After the prefix, the rest is all that has to fit.
pub spec fn Signature.leaves(self, prefix: [u8], rest: Rest) -> Bool {
  rest.is_in_order()
    and search.all_start_at(rest.cut, prefix.size)
    and (rest.cut.is_empty() or @looks_at(prefix.size))
    and (every field in rest.later { field.offset >= prefix.size and @fields.has(field) })
    and every stream: List<u8> {
      if appears_at(stream, prefix, 0) { all_fit(@fields, stream) == rest.fits(stream) }
    }
}

pub spec fn Rest.fits(self, stream: [u8]) -> Bool {
  all_fit(@cut, stream) and all_fit(@later, stream)
}

pub spec fn Rest.is_in_order(self) -> Bool {
  search.is_in_order(@later)
    and if @cut.first() is some(first) {
      search.all_start_at(@cut, first.offset)
        and every field in @later { field.offset >= first.offset }
    }
}
