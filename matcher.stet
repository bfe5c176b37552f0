// A declared format, checked and ready to be matched. It answers as a signature for each of its
// places would, but only makes those that it needs, so its size doesn't multiply by their number.
part proofs/matcher

import ./overlay { patched }
import ./pattern { Miss, Pattern }
import ./rule {
  Flaw, Masked, Roaming, Rule, all_allow, all_hold, are_ascending, are_plain, are_usable, can_hold,
  end_in, end_of, is_checked_at, is_due, max_size, placed, roams_again, rules_at,
}
import ./signature { Rest, Signature, prefix_decides, rest_can_follow }

pub type Matcher {
  pub readonly priority: Int,
  pub readonly rules: List<Rule>,

  // The rules that don't roam, which every place shares.
  pub readonly fixed: Signature,

  // The roaming pattern, and the places that don't contradict the fixed rules, in order. A format
  // that doesn't roam has an empty pattern at 0, which every stream has.
  pub readonly roams: Bool,
  pattern: Pattern,
  places: List<Size>,
}
  claim @places.size > 0 and are_ascending(@places)
  claim @roams or (are_plain(@rules) and @fixed.stands_for(@rules))
  claim every place in @places {
    place + @pattern.size() <= max_size and is_usable_at(@rules, @fixed, @pattern.masked, place)
  }
  claim has_every_place(@rules, @fixed, @pattern.masked, @places)

pub type Fault = bad_rule(Size, Flaw) | second_roaming_rule(Size) | contradiction

pub fn Matcher.new(rules: [Rule], priority: Int) -> Matcher fails Fault {
  claim if succeeds { result.priority == priority and result.rules == rules }

  // Just the rules that are malformed, roam twice or can't be satisfied are refused.
  claim succeeds == are_usable(rules)
  claim if fails :bad_rule(index, flaw) { rules.get(index)?.flaw() == flaw }
  claim if fails :second_roaming_rule(index) { roams_again(rules, index) }
  claim if fails :contradiction {
    every stream: List<u8> { not all_hold(rules, stream) }
  }

  var roaming_at: Size? = none
  for index, rule in rules {
    invariant every earlier in 0..index {
      rules[earlier].is_well_formed() and rules[earlier].is_fixed() == (roaming_at != earlier)
    }

    invariant if roaming_at is some(at) { at < index and not rules[at].is_fixed() }

    if rule.flaw() is some(flaw) { fail :bad_rule(index, flaw) }
    if rule.test is not :roaming(_) { continue }
    if roaming_at is not none { fail :second_roaming_rule(index) }
    roaming_at = index
  }

  matcher = if roaming_at is some(index) {
    with_roaming(rules, index, priority)
  } else {
    without_roaming(rules, priority)
  }

  matcher else fail :contradiction
}

fn without_roaming(rules: [Rule], priority: Int) -> Matcher? {
  proved require are_plain(rules)
  claim if result is some(matcher) { matcher.priority == priority and matcher.rules == rules }
  claim (result is not none) == can_hold(rules)

  fixed = try Signature.new(rules)
  pattern = Pattern.new(Masked { pattern: [], mask: [] })
  Matcher { priority, rules, fixed, roams: false, pattern, places: [0] }
}

fn with_roaming(rules: [Rule], index: Size, priority: Int) -> Matcher? {
  proved require roams_only_at(rules, index)
  claim if result is some(matcher) { matcher.priority == priority and matcher.rules == rules }
  claim (result is not none) == can_hold(rules)

  :roaming(Roaming { masked, .. }) = rules[index].test else panic("this rule roams")
  others = rules[..index] + rules[index + 1..]
  proof splits(rules, index, others, masked)
  fixed = try Signature.new(others)

  var places = List<Size>()
  all = rules[index].places()
  for at, place in all {
    invariant every kept in places {
      kept + masked.pattern.size <= max_size and is_usable_at(rules, fixed, masked, kept)
    }

    invariant every tried in all[..at] {
      every stream: List<u8> {
        if fixed.accepts(stream) and masked.is_at(stream, tried) { places.has(tried) }
      }
    }

    proof splits_at(rules, index, others, masked, place)
    if fixed.has_room_for(masked, place) { places.push(place) }
  }

  prove has_every_place(rules, fixed, masked, places)
  if places.is_empty() { return none }
  prove is_usable_at(rules, fixed, masked, places[0])
  Matcher { priority, rules, fixed, roams: true, pattern: Pattern.new(masked), places }
}

// Where the format ends if its pattern is at this place.
fn Matcher.end_at(self, place: Size) -> Int { max(@fixed.size, place + @pattern.size()) }

fn Matcher.signature_at(self, place: Size) -> Signature {
  proved require @places.has(place)
  claim result.size == @end_at(place) and result.stands_for(placed(@rules, place))
  claim every stream: List<u8> { result.accepts(stream) == @accepts_at(stream, place) }

  Signature.of_usable(rules_at(@rules, place))
}

// What a stream remembers of a roaming format, so that it never goes back to a place that it has
// ruled out. Its first `seen` bytes have reached this many places, and left these alive.
pub type Scan { seen: Size, reached: Size, alive: List<Size> }

// It's none if the fixed rules have ruled out every place.
pub fn Matcher.start_scan(self, bytes: [u8]) -> Scan? {
  claim if result is some(scan) { @can_trust(scan, bytes) }

  if @fixed.rest_after(bytes) is none { return none }
  Scan { seen: 0, reached: 0, alive: [] }
}

// Each byte is compared once for each place that's alive.
pub fn Matcher.extend_scan(self, edit scan: Scan, bytes: [u8]) {
  proved require @can_trust(scan, bytes)
  claim @can_trust(scan, bytes)

  seen = scan.seen
  scan.alive.retain(place => @pattern.first_difference(bytes, place, seen) is none)
  scan.seen = bytes.size
  while @places.get(scan.reached) is some(place) and place < bytes.size {
    invariant @can_trust(scan, bytes) and scan.seen == bytes.size
    decreases @places.size - scan.reached

    if @pattern.first_difference(bytes, place, 0) is none { scan.alive.push(place) }
    scan.reached += 1
  }

  // Once the pattern is whole at one place, it adds nothing to be whole at later ones.
  first = @first_place_in(bytes, scan.alive, bytes.size) else return
  scan.alive.retain(place => place == first or place + @pattern.size() > bytes.size)
}

// The places that are still worth trying, as those that agree with the first so many bytes, and
// those that are yet to be compared.
inline fn Matcher.places_left(self, scan: read Scan?) -> ([Size], Size, [Size]) {
  proved require if scan is some(known) { known.reached <= @places.size }

  known = scan else return ([], 0, @places)
  (known.alive, known.seen, @places[known.reached..])
}

// How many of the bytes it takes to match, or none if they don't.
pub inline fn Matcher.match_end(self, bytes: [u8], scan: read Scan?) -> Size? {
  proved require if scan is some(known) { @can_trust(known, bytes) }
  claim (result is not none) == @accepts(bytes)
  claim if result is some(end) { end == end_in(@rules, bytes) }

  if not @fixed.matches(bytes) { return none }
  if not @roams {
    proof ends_where_fixed(self, bytes)
    return @fixed.size
  }

  @match_end_by_place(bytes, scan)
}

fn Matcher.match_end_by_place(self, bytes: [u8], scan: read Scan?) -> Size? {
  proved require @fixed.accepts(bytes) and if scan is some(known) { @can_trust(known, bytes) }
  claim (result is not none) == @accepts(bytes)
  claim if result is some(end) { end == end_in(@rules, bytes) }

  (alive, seen, ahead) = @places_left(scan)
  place = try (@first_place_in(bytes, alive, seen) else @first_place_in(bytes, ahead, 0))
  proof ends_at_first_place(self, bytes, place)
  @end_at(place)
}

// The first of these places where the bytes have the whole pattern.
fn Matcher.first_place_in(self, bytes: [u8], places: [Size], seen: Size) -> Size? {
  proved require are_ascending(places) and @all_agree(places, bytes, seen)
  claim if result is some(place) { places.has(place) and @pattern.is_at(bytes, place) }
  claim every place in places {
    if @pattern.is_at(bytes, place) { result is some(first) and first <= place }
  }

  var miss = Miss {}
  for place in places {
    if place + @pattern.size() > bytes.size { break }
    if @pattern.agrees_so_far(bytes, place, seen, edit miss) { return place }
  }

  none
}

// For a prefix that doesn't match, how long the stream has to get before the format could match or
// be ruled out. It's none if the format is out already.
pub inline fn Matcher.next_size(self, prefix: [u8], scan: read Scan?) -> Size? {
  proved require not @accepts(prefix) and if scan is some(known) { @can_trust(known, prefix) }
  claim if result is some(size) { @is_open_until(prefix, size) } else { not @can_match(prefix) }

  if @roams { return @next_size_by_place(prefix, scan) }
  size = try @fixed.next_size(prefix)
  proof fixed_is_open(self, prefix, size)
  size
}

// The least of the places' next sizes.
fn Matcher.next_size_by_place(self, prefix: [u8], scan: read Scan?) -> Size? {
  proved require not @accepts(prefix) and if scan is some(known) { @can_trust(known, prefix) }
  claim if result is some(size) { @is_open_until(prefix, size) } else { not @can_match(prefix) }

  rest = try @fixed.rest_after(prefix)
  (alive, seen, ahead) = @places_left(scan)
  among_alive = @next_size_among(alive, prefix, seen, rest, none)
  soonest = @next_size_among(ahead, prefix, 0, rest, among_alive)
  proof open_by_places(self, prefix, alive, ahead, soonest)
  soonest
}

// The least of these places' next sizes and the one that earlier places gave.
fn Matcher.next_size_among(
  self,
  places: [Size],
  prefix: [u8],
  seen: Size,
  rest: Rest,
  so_far: Size?,
) -> Size? {
  proved require not @accepts(prefix) and @fixed.leaves(prefix, rest)
  proved require @all_agree(places, prefix, seen)
  proved require are_ascending(places) and every place in places { @places.has(place) }
  proved require if so_far is some(size) {
    prefix.size < size and @is_due_until(prefix, size) and every place in places {
      size <= max(@fixed.size, place + @pattern.masked.pattern.size)
    }
  }

  claim if result is some(size) { prefix.size < size and @is_due_until(prefix, size) }
  claim if so_far is some(before) { result is some(size) and size <= before }
  claim if so_far is none and result is some(size) {
    any place in places { size <= @end_at(place) }
  }

  claim every place in places {
    if @can_match_at(prefix, place) { result is some(size) and size <= @end_at(place) }
  }

  fixed_look = rest.next_look()
  var soonest = so_far, miss = Miss {}
  for index, place in places {
    // This is why no byte before `soonest` is asked for in vain.
    invariant if soonest is some(size) { prefix.size < size and @is_due_until(prefix, size) }
    invariant if soonest is some(size) {
      every later in places[index..] { size <= @end_at(later) }
    }

    invariant if so_far is some(before) { soonest is some(size) and size <= before }
    invariant if so_far is none and soonest is some(size) {
      any earlier in places { size <= @end_at(earlier) }
    }

    // This is why the format can't match before `soonest`.
    invariant every earlier in places[..index] {
      if @can_match_at(prefix, earlier) { soonest is some(size) and size <= @end_at(earlier) }
    }

    // Places where the pattern is whole all wait for the same fixed rules, so one of them will do.
    if soonest is not none and place + @pattern.size() <= prefix.size { continue }

    // A place that would ask for nothing sooner needn't be checked.
    if soonest is some(size) and size <= @next_size_at(place, prefix.size, fixed_look) {
      if place >= prefix.size { break }
      continue
    }

    if not @pattern.agrees_so_far(prefix, place, seen, edit miss) { continue }
    proof can_match_there(self, place)
    if not rest.has_room_for(@pattern.masked, place) { continue }
    next = @next_size_at(place, prefix.size, fixed_look)
    proof place_is_due(self, prefix, rest, place, next)
    soonest = next

    // No later place looks at an earlier byte than the next one, or than a place that's yet to
    // start.
    if next == prefix.size + 1 or place >= prefix.size { break }
  }

  soonest
}

// The size that takes in the next byte that's looked at with the pattern here, or else the end.
fn Matcher.next_size_at(self, place: Size, seen: Size, fixed_look: Size?) -> Int {
  var next = @end_at(place)
  if fixed_look is some(at) { next = min(next, at + 1) }
  if @pattern.next_look(seen, place) is some(at) { next = min(next, at + 1) }
  next
}

// The shortest bytes that match both formats, or none if nothing does.
pub fn Matcher.common_example(self, other: Matcher) -> List<u8>? {
  claim if result is some(example) { @accepts(example) and other.accepts(example) }
  claim every stream: List<u8> {
    if @accepts(stream) and other.accepts(stream) {
      result is some(example) and example.size <= stream.size
    }
  }

  if @roams or other.roams { @example_by_place(other) } else { @fixed.common_example(other.fixed) }
}

fn Matcher.example_by_place(self, other: Matcher) -> List<u8>? {
  claim if result is some(example) { @accepts(example) and other.accepts(example) }
  claim every stream: List<u8> {
    if @accepts(stream) and other.accepts(stream) {
      result is some(example) and example.size <= stream.size
    }
  }

  (place, other_place) = try @nearest_places(other)
  @signature_at(place).common_example(other.signature_at(other_place))
}

// A place for each format, such that one stream can match both, and no shorter stream can at any
// other two. There may be millions of pairs, but a place can only clash with those of the other
// format that are near it, or with the fixed rules, and each such clash is only worked out once.
fn Matcher.nearest_places(self, other: Matcher) -> (Size, Size)? {
  claim if result is some((a, b)) {
    @places.has(a) and other.places.has(b) and @meets_at(a, other, b)
  }

  claim every a in @places {
    every b in other.places {
      if @meets_at(a, other, b) {
        result is some(best) and @both_end_at(best.0, other, best.1) <= @both_end_at(a, other, b)
      }
    }
  }

  both = try @fixed.joined(other.fixed)
  candidates = other.places[try other.first_place_beside(both)..]

  var best: (Size, Size)? = none, limit = max_size + 1, clashes = Clashes {}
  for index, place in @places {
    invariant if best is some((a, b)) {
      @places.has(a)
        and other.places.has(b)
        and @meets_at(a, other, b)
        and limit == @both_end_at(a, other, b)
    } else {
      limit > max_size
    }

    // This is why the example is the shortest.
    invariant every a in @places[..index] {
      every b in candidates {
        if @meets_at(a, other, b) { limit <= @both_end_at(a, other, b) }
      }
    }

    if @both_end_at(place, other, candidates[0]) >= limit { break }
    if not both.has_room_for(@pattern.masked, place) { continue }
    other_place = @first_partner(place, other, both, candidates, limit, edit clashes) else continue
    best = (place, other_place)
    limit = @both_end_at(place, other, other_place)
  }

  best
}

// The position of the first place that agrees with these fixed rules.
fn Matcher.first_place_beside(self, fixed: Signature) -> Size? {
  claim if result is some(first) { first < @places.size }
  claim every index, place in @places {
    every stream: List<u8> {
      if @accepts_at(stream, place) and fixed.accepts(stream) {
        result is some(first) and first <= index
      }
    }
  }

  @places.find_where(place => fixed.has_room_for(@pattern.masked, place))
}

// What an audit has found to be impossible for the second of two formats: places that contradict
// the fixed rules, and distances from the first one's place at which their patterns disagree.
type Clashes { places: Set<Size> = Set(), distances: Set<Int> = Set() }

// The first of the other format's candidates that can match along with this place, in fewer bytes
// than the limit.
fn Matcher.first_partner(
  self,
  place: Size,
  other: Matcher,
  both: Signature,
  candidates: [Size],
  limit: Int,
  edit clashes: Clashes,
) -> Size? {
  proved require clashes.are_between(self, other) and every stream: List<u8> {
    if @fixed.accepts(stream) and other.fixed.accepts(stream) { both.accepts(stream) }
  }

  proved require @places.has(place)
    and are_ascending(candidates)
    and every b in candidates { other.places.has(b) }
  claim clashes.are_between(self, other)
  claim if result is some(b) {
    candidates.has(b) and @meets_at(place, other, b) and @both_end_at(place, other, b) < limit
  }

  claim every b in candidates {
    if @meets_at(place, other, b) and @both_end_at(place, other, b) < limit {
      result is some(first) and first <= b
    }
  }

  // All of the rules but the other format's pattern. Few places get far enough to need it.
  var all_else: Signature? = none
  for index, candidate in candidates {
    invariant clashes.are_between(self, other)
    invariant every earlier in candidates[..index] { not @meets_at(place, other, earlier) }
    invariant if all_else is some(signature) {
      every stream: List<u8> {
        signature.accepts(stream) == (@accepts_at(stream, place) and other.fixed.accepts(stream))
      }
    }

    if @both_end_at(place, other, candidate) >= limit { break }
    if clashes.distances.has(candidate - place) or clashes.places.has(candidate) { continue }
    if @pattern.masked.clashes(place, other.pattern.masked, candidate) {
      clashes.distances.add(candidate - place)
    } else if not both.has_room_for(other.pattern.masked, candidate) {
      clashes.places.add(candidate)
    } else {
      // Only a number that's under both patterns could still refuse them.
      if all_else is none { all_else = @signature_at(place).joined(other.fixed) }
      if (try all_else).has_room_for(other.pattern.masked, candidate) { return candidate }
    }
  }

  none
}

fn Matcher.both_end_at(self, place: Size, other: Matcher, other_place: Size) -> Int {
  max(@end_at(place), other.end_at(other_place))
}

// The claims are written in terms of these definitions.

pub spec fn Matcher.accepts(self, stream: [u8]) -> Bool { all_hold(@rules, stream) }

pub spec fn Matcher.can_match(self, prefix: [u8]) -> Bool {
  any stream: List<u8> { appears_at(stream, prefix, 0) and @accepts(stream) }
}

// At one of its places the format can still match, and has something to check once the stream has
// this size.
pub spec fn Matcher.waits_for(self, prefix: [u8], size: Int) -> Bool {
  opaque

  any place: Size {
    all_allow(@rules, place) and is_due(placed(@rules, place), prefix, size)
  }
}

// Whatever follows the prefix, the format can still match, and waits for this size until it comes.
pub spec fn Matcher.is_due_until(self, prefix: [u8], size: Int) -> Bool {
  every longer: List<u8> {
    if appears_at(longer, prefix, 0) and longer.size < size {
      @can_match(longer) and @waits_for(longer, size)
    }
  }
}

pub spec fn Matcher.cannot_match_before(self, prefix: [u8], size: Int) -> Bool {
  every longer: List<u8> {
    if appears_at(longer, prefix, 0) and longer.size < size { not @accepts(longer) }
  }
}

pub spec fn Matcher.is_open_until(self, prefix: [u8], size: Int) -> Bool {
  prefix.size < size and @is_due_until(prefix, size) and @cannot_match_before(prefix, size)
}

// Whatever follows the prefix, the scan hasn't dropped the first place that has the pattern.
pub spec fn Matcher.can_trust(self, scan: Scan, prefix: [u8]) -> Bool {
  scan.reached <= @places.size
    and are_ascending(scan.alive)
    and @all_agree(scan.alive, prefix, scan.seen)
    and (every place in scan.alive { @places[..scan.reached].has(place) })
    and every stream: List<u8> {
      every place in @places[..scan.reached] {
        if appears_at(stream, prefix, 0) and @pattern.is_at(stream, place) {
          any kept in scan.alive { kept <= place and @pattern.is_at(stream, kept) }
        }
      }
    }
}

pub spec fn Matcher.all_agree(self, places: [Size], prefix: [u8], seen: Int) -> Bool {
  every place in places { @pattern.agrees_before(prefix, place, seen) }
}

spec fn Matcher.accepts_at(self, stream: [u8], place: Int) -> Bool {
  @fixed.accepts(stream) and @pattern.is_at(stream, place)
}

spec fn Matcher.can_match_at(self, prefix: [u8], place: Int) -> Bool {
  any stream: List<u8> { appears_at(stream, prefix, 0) and @accepts_at(stream, place) }
}

spec fn Matcher.meets_at(self, place: Int, other: Matcher, other_place: Int) -> Bool {
  any stream: List<u8> {
    @accepts_at(stream, place) and other.accepts_at(stream, other_place)
  }
}

spec fn Clashes.are_between(self, first: Matcher, second: Matcher) -> Bool {
  every a in first.places {
    every b in second.places {
      if @places.has(b) or @distances.has(b - a) { not first.meets_at(a, second, b) }
    }
  }
}

// The rules can hold at this place, and there they come to the fixed signature and the pattern.
spec fn is_usable_at(rules: [Rule], fixed: Signature, masked: Masked, place: Size) -> Bool {
  opaque

  there = placed(rules, place)
  all_allow(rules, place)
    and are_plain(there)
    and can_hold(there)
    and end_of(there) == max(fixed.size, place + masked.pattern.size)
    and (every at: Int {
      if fixed.looks_at(at) or (masked.mask.get(at - place) is some(bits) and bits != 0) {
        any rule in there { rule.looks_at(at) }
      }
    })
    and every stream: List<u8> {
      all_hold(there, stream) == (fixed.accepts(stream) and masked.is_at(stream, place))
    }
}

spec fn has_every_place(rules: [Rule], fixed: Signature, masked: Masked, places: [Size]) -> Bool {
  every stream: List<u8> {
    all_hold(rules, stream)
      == (fixed.accepts(stream) and any place in places { masked.is_at(stream, place) })
  }
}

// The rules are well formed, and just this one roams.
spec fn roams_only_at(rules: [Rule], index: Size) -> Bool {
  index < rules.size
    and every at, rule in rules { rule.is_well_formed() and rule.is_fixed() == (at != index) }
}
