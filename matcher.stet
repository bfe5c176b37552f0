// A declared format, checked and ready to be matched. It answers as a signature for each of its
// places would, but only makes those that it needs, so its size doesn't multiply by their number.
part proofs/matcher

import ./overlay { patched }
import ./roamer { Candidates, Miss, Roamer }
import ./rule {
  Flaw, Masked, Roaming, Rule, all_allow, all_hold, are_ascending, are_plain, are_usable, can_hold,
  end_in, end_of, is_checked_at, is_due, max_size, placed, roams_again,
}
import ./scan { Scan, places_left }
import ./signature { Rest, Signature, prefix_decides, rest_can_follow }

pub type Matcher {
  pub readonly priority: Int,
  pub readonly rules: List<Rule>,

  // The rules that don't roam, which every place shares.
  pub readonly fixed: Signature,

  // The roaming pattern, and the places that don't contradict the fixed rules, in order. A format
  // that doesn't roam has an empty pattern at 0, which every stream has.
  pub readonly roams: Bool,
  pub readonly roamer: Roamer,
}
  claim @roams or (are_plain(@rules) and @fixed.stands_for(@rules))
  claim every place in @roamer.places { is_usable_at(@rules, @fixed, @roamer.masked, place) }
  claim has_every_place(@rules, @fixed, @roamer.masked, @roamer.places)

pub type Fault = bad_rule(Size, Flaw) | second_roaming_rule(Size) | contradiction

pub fn Matcher.new(rules: [Rule], priority: Int) -> Matcher fails Fault {
  claim if succeeds { result.priority == priority and result.rules == rules }

  // Just the rules that are malformed, roam twice or can't be satisfied are refused.
  claim succeeds == are_usable(rules)
  claim if fails :bad_rule(index, flaw) { rules.get(index)?.flaw() == flaw }
  claim if fails :second_roaming_rule(index) { roams_again(rules, index) }
  claim if fails :contradiction {
    every stream: List<u8> { not all_hold(rules, stream) }
  }

  var roaming_at: Size? = none
  for index, rule in rules {
    invariant every earlier in 0..index {
      rules[earlier].is_well_formed() and rules[earlier].is_fixed() == (roaming_at != earlier)
    }

    invariant if roaming_at is some(at) { at < index and not rules[at].is_fixed() }

    if rule.flaw() is some(flaw) { fail :bad_rule(index, flaw) }
    if rule.test is not :roaming(_) { continue }
    if roaming_at is not none { fail :second_roaming_rule(index) }
    roaming_at = index
  }

  matcher = if roaming_at is some(index) {
    with_roaming(rules, index, priority)
  } else {
    without_roaming(rules, priority)
  }

  matcher else fail :contradiction
}

fn without_roaming(rules: [Rule], priority: Int) -> Matcher? {
  proved require are_plain(rules)
  claim if result is some(matcher) { matcher.priority == priority and matcher.rules == rules }
  claim (result is not none) == can_hold(rules)

  fixed = try Signature.new(rules)
  roamer = Roamer.new(Masked { pattern: [], mask: [] }, [0])
  Matcher { priority, rules, fixed, roams: false, roamer }
}

fn with_roaming(rules: [Rule], index: Size, priority: Int) -> Matcher? {
  proved require roams_only_at(rules, index)
  claim if result is some(matcher) { matcher.priority == priority and matcher.rules == rules }
  claim (result is not none) == can_hold(rules)

  :roaming(Roaming { masked, .. }) = rules[index].test else panic("this rule roams")
  others = rules[..index] + rules[index + 1..]
  proof splits(rules, index, others, masked)
  fixed = try Signature.new(others)

  var places = List<Size>()
  all = rules[index].places()
  for at, place in all {
    invariant every kept in places {
      kept + masked.pattern.size <= max_size and is_usable_at(rules, fixed, masked, kept)
    }

    invariant every tried in all[..at] {
      every stream: List<u8> {
        if fixed.accepts(stream) and masked.is_at(stream, tried) { places.has(tried) }
      }
    }

    proof splits_at(rules, index, others, masked, place)
    if fixed.has_room_for(masked, place) { places.push(place) }
  }

  prove has_every_place(rules, fixed, masked, places)
  if places.is_empty() { return none }
  prove is_usable_at(rules, fixed, masked, places[0])
  Matcher { priority, rules, fixed, roams: true, roamer: Roamer.new(masked, places) }
}

// Where the format ends if its pattern is at this place.
fn Matcher.end_at(self, place: Size) -> Int { max(@fixed.size, @roamer.end_at(place)) }

// It's none if the fixed rules have ruled out every place.
pub fn Matcher.start_scan(self, bytes: [u8]) -> Scan? {
  claim @can_trust(result, bytes)

  if @fixed.rest_after(bytes) is none { return none }
  Scan.new()
}

// How many of the bytes it takes to match, or none if they don't.
pub inline fn Matcher.match_end(self, bytes: [u8], scan: read Scan?) -> Size? {
  proved require @can_trust(scan, bytes)
  claim (result is not none) == @accepts(bytes)
  claim if result is some(end) { end == end_in(@rules, bytes) }

  if not @fixed.matches(bytes) { return none }
  if not @roams {
    proof ends_where_fixed(self, bytes)
    return @fixed.size
  }

  @match_end_by_place(bytes, scan)
}

fn Matcher.match_end_by_place(self, bytes: [u8], scan: read Scan?) -> Size? {
  proved require @fixed.accepts(bytes) and @can_trust(scan, bytes)
  claim (result is not none) == @accepts(bytes)
  claim if result is some(end) { end == end_in(@rules, bytes) }

  left = places_left(@roamer, scan)
  place = try (@roamer.first_whole(bytes, left.alive) else @roamer.first_whole(bytes, left.ahead))
  proof ends_at_first_place(self, bytes, place)
  @end_at(place)
}

// For a prefix that doesn't match, how long the stream has to get before the format could match or
// be ruled out. It's none if the format is out already.
pub inline fn Matcher.next_size(self, prefix: [u8], scan: read Scan?) -> Size? {
  proved require not @accepts(prefix) and @can_trust(scan, prefix)
  claim if result is some(size) { @is_open_until(prefix, size) } else { not @can_match(prefix) }

  if @roams { return @next_size_by_place(prefix, scan) }
  size = try @fixed.next_size(prefix)
  proof fixed_is_open(self, prefix, size)
  size
}

// The least of the places' next sizes.
fn Matcher.next_size_by_place(self, prefix: [u8], scan: read Scan?) -> Size? {
  proved require not @accepts(prefix) and @can_trust(scan, prefix)
  claim if result is some(size) { @is_open_until(prefix, size) } else { not @can_match(prefix) }

  rest = try @fixed.rest_after(prefix)
  left = places_left(@roamer, scan)
  among_alive = @next_size_among(left.alive, prefix, rest, none)
  soonest = @next_size_among(left.ahead, prefix, rest, among_alive)
  proof open_by_places(self, prefix, left.alive.places, left.ahead.places, soonest)
  soonest
}

// The least of these places' next sizes and the one that earlier places gave.
fn Matcher.next_size_among(
  self,
  candidates: Candidates,
  prefix: [u8],
  rest: Rest,
  so_far: Size?,
) -> Size? {
  proved require not @accepts(prefix) and @fixed.leaves(prefix, rest)
  proved require @roamer.has_candidates(candidates, prefix)
  proved require if so_far is some(size) {
    prefix.size < size and @is_due_until(prefix, size) and every place in candidates.places {
      size <= max(@fixed.size, place + @roamer.masked.pattern.size)
    }
  }

  claim if result is some(size) { prefix.size < size and @is_due_until(prefix, size) }
  claim if so_far is some(before) { result is some(size) and size <= before }
  claim if so_far is none and result is some(size) {
    any place in candidates.places { size <= @end_at(place) }
  }

  claim every place in candidates.places {
    if @can_match_at(prefix, place) { result is some(size) and size <= @end_at(place) }
  }

  fixed_look = rest.next_look()
  var soonest = so_far, miss = Miss {}
  for index, place in candidates.places {
    // This is why no byte before `soonest` is asked for in vain.
    invariant if soonest is some(size) { prefix.size < size and @is_due_until(prefix, size) }
    invariant if soonest is some(size) {
      every later in candidates.places[index..] { size <= @end_at(later) }
    }

    invariant if so_far is some(before) { soonest is some(size) and size <= before }
    invariant if so_far is none and soonest is some(size) {
      any earlier in candidates.places { size <= @end_at(earlier) }
    }

    // This is why the format can't match before `soonest`.
    invariant every earlier in candidates.places[..index] {
      if @can_match_at(prefix, earlier) { soonest is some(size) and size <= @end_at(earlier) }
    }

    // Places where the pattern is whole all wait for the same fixed rules, so one of them will do.
    if soonest is not none and @roamer.end_at(place) <= prefix.size { continue }

    // A place that would ask for nothing sooner needn't be checked.
    if soonest is some(size) and size <= @next_size_at(place, prefix.size, fixed_look) {
      if place >= prefix.size { break }
      continue
    }

    if not @roamer.agrees_so_far(prefix, place, candidates.compared, edit miss) { continue }
    proof can_match_there(self, place)
    if not rest.has_room_for(@roamer.masked, place) { continue }
    next = @next_size_at(place, prefix.size, fixed_look)
    proof place_is_due(self, prefix, rest, place, next)
    soonest = next

    // No later place looks at an earlier byte than the next one, or than a place that's yet to
    // start.
    if next == prefix.size + 1 or place >= prefix.size { break }
  }

  soonest
}

// The size that takes in the next byte that's looked at with the pattern here, or else the end.
fn Matcher.next_size_at(self, place: Size, prefix_size: Size, fixed_look: Size?) -> Int {
  var next = @end_at(place)
  if fixed_look is some(at) { next = min(next, at + 1) }
  if @roamer.next_look(prefix_size, place) is some(at) { next = min(next, at + 1) }
  next
}

// The claims are written in terms of these definitions.

pub spec fn Matcher.accepts(self, stream: [u8]) -> Bool { all_hold(@rules, stream) }

pub spec fn Matcher.can_match(self, prefix: [u8]) -> Bool {
  any stream: List<u8> { appears_at(stream, prefix, 0) and @accepts(stream) }
}

// At one of its places the format can still match, and has something to check once the stream has
// this size.
pub spec fn Matcher.waits_for(self, prefix: [u8], size: Int) -> Bool {
  opaque

  any place: Size {
    all_allow(@rules, place) and is_due(placed(@rules, place), prefix, size)
  }
}

// Whatever follows the prefix, the format can still match, and waits for this size until it comes.
pub spec fn Matcher.is_due_until(self, prefix: [u8], size: Int) -> Bool {
  every longer: List<u8> {
    if appears_at(longer, prefix, 0) and longer.size < size {
      @can_match(longer) and @waits_for(longer, size)
    }
  }
}

pub spec fn Matcher.cannot_match_before(self, prefix: [u8], size: Int) -> Bool {
  every longer: List<u8> {
    if appears_at(longer, prefix, 0) and longer.size < size { not @accepts(longer) }
  }
}

pub spec fn Matcher.is_open_until(self, prefix: [u8], size: Int) -> Bool {
  prefix.size < size and @is_due_until(prefix, size) and @cannot_match_before(prefix, size)
}

pub spec fn Matcher.can_trust(self, scan: Scan?, prefix: [u8]) -> Bool {
  if scan is some(known) { known.is_true_to(@roamer, prefix) }
}

spec fn Matcher.accepts_at(self, stream: [u8], place: Int) -> Bool {
  @fixed.accepts(stream) and @roamer.is_at(stream, place)
}

spec fn Matcher.can_match_at(self, prefix: [u8], place: Int) -> Bool {
  any stream: List<u8> { appears_at(stream, prefix, 0) and @accepts_at(stream, place) }
}

// The rules can hold at this place, and there they come to the fixed signature and the pattern.
spec fn is_usable_at(rules: [Rule], fixed: Signature, masked: Masked, place: Size) -> Bool {
  opaque

  there = placed(rules, place)
  all_allow(rules, place)
    and are_plain(there)
    and can_hold(there)
    and end_of(there) == max(fixed.size, place + masked.pattern.size)
    and (every at: Int {
      if fixed.looks_at(at) or (masked.mask.get(at - place) is some(bits) and bits != 0) {
        any rule in there { rule.looks_at(at) }
      }
    })
    and every stream: List<u8> {
      all_hold(there, stream) == (fixed.accepts(stream) and masked.is_at(stream, place))
    }
}

spec fn has_every_place(rules: [Rule], fixed: Signature, masked: Masked, places: [Size]) -> Bool {
  every stream: List<u8> {
    all_hold(rules, stream)
      == (fixed.accepts(stream) and any place in places { masked.is_at(stream, place) })
  }
}

// The rules are well formed, and just this one roams.
spec fn roams_only_at(rules: [Rule], index: Size) -> Bool {
  index < rules.size
    and every at, rule in rules { rule.is_well_formed() and rule.is_fixed() == (at != index) }
}
