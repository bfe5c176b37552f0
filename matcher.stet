// A declared format, checked and ready to be matched. It answers as a signature for each of its
// places would, but only makes those that it needs, so its size doesn't multiply by their number.
import ./rule {
  Flaw, Masked, Rule, all_allow, all_hold, are_usable, end_in, is_due, placed, roams_again,
  rules_at,
}
import ./signature { Signature }

pub type Matcher {
  pub readonly priority: Int,
  pub readonly rules: List<Rule>,

  // The rules that don't roam, which every place shares.
  pub readonly fixed: Signature,

  // The roaming pattern, and the places that don't contradict the fixed rules, in order. A format
  // that doesn't roam has an empty pattern at 0, which every stream has.
  roams: Bool,
  pattern: Masked,
  places: List<Size>,
}

pub type Fault = bad_rule(Size, Flaw) | second_roaming_rule(Size) | contradiction

pub fn Matcher.new(rules: [Rule], priority: Int) -> Matcher fails Fault {
  claim if succeeds { result.priority == priority and result.rules == rules }

  // Just the rules that are malformed, roam twice or can't be satisfied are refused.
  claim succeeds == are_usable(rules)
  claim if fails :bad_rule(index, flaw) { rules.get(index)?.flaw() == flaw }
  claim if fails :second_roaming_rule(index) { roams_again(rules, index) }
  claim if fails :contradiction {
    every stream: List<u8> { not all_hold(rules, stream) }
  }

  var roams = false, pattern = Masked { pattern: [], mask: [] }, places: List<Size> = [0]
  for index, rule in rules {
    if rule.flaw() is some(flaw) { fail :bad_rule(index, flaw) }
    :roaming(roaming) = rule.test else continue
    if roams { fail :second_roaming_rule(index) }
    roams = true
    pattern = roaming.masked
    places = rule.places()
  }

  fixed = Signature.new(rules.filter(rule => rule.test is not :roaming(_))) else fail :contradiction

  // A pattern that starts after the fixed rules have ended can't contradict them.
  if roams {
    places.retain(place => place >= fixed.size or Signature.new(rules_at(rules, place)) is not none)
  }

  if places.is_empty() { fail :contradiction }
  Matcher { priority, rules, fixed, roams, pattern, places }
}

// Where the format ends if its pattern is at this place.
fn Matcher.end_at(self, place: Size) -> Size { max(@fixed.size, place + @pattern.size()) }

fn Matcher.signature_at(self, place: Size) -> Signature {
  proved require @places.has(place)

  Signature.of_usable(rules_at(@rules, place))
}

// How many of the bytes it takes to match, or none if they don't.
pub fn Matcher.match_end(self, bytes: [u8]) -> Size? {
  claim (result is not none) == @accepts(bytes)
  claim if result is some(end) { end == end_in(@rules, bytes) and @fixed.size <= end }

  if not @fixed.matches(bytes) { return none }
  if @roams { @end_at(try @first_place_in(bytes)) } else { @fixed.size }
}

// The first place where the bytes have the whole pattern.
fn Matcher.first_place_in(self, bytes: [u8]) -> Size? {
  for place in @places {
    if place + @pattern.size() > bytes.size { break }
    if @pattern.agrees_so_far(bytes, place) { return place }
  }

  none
}

// For a prefix that doesn't match, how long the stream has to get before the format could match or
// be ruled out. It's none if the format is out already.
pub fn Matcher.next_size(self, prefix: [u8]) -> Size? {
  proved require not @accepts(prefix)
  claim if result is none {
    every stream: List<u8> { not (appears_at(stream, prefix, 0) and @accepts(stream)) }
  }

  claim if result is some(size) {
    prefix.size < size and every longer: List<u8> {
      if appears_at(longer, prefix, 0) and longer.size < size {
        not @accepts(longer) and @waits_for(longer, size)
      }
    }
  }

  if @roams { @next_size_by_place(prefix) } else { @fixed.next_size(prefix) }
}

// The least of the places' next sizes.
fn Matcher.next_size_by_place(self, prefix: [u8]) -> Size? {
  if @fixed.next_size(prefix) is none and not @fixed.matches(prefix) { return none }

  var soonest: Size? = none
  for place in @places {
    // Places where the pattern is whole all wait for the same fixed rules, so one of them will do.
    if soonest is not none and place + @pattern.size() <= prefix.size { continue }
    if not @pattern.agrees_so_far(prefix, place) { continue }
    next = @signature_at(place).next_size(prefix) else continue
    soonest = min(next, soonest else next)

    // No later place looks at an earlier byte than the next one, or than a place that's yet to
    // start.
    if next == prefix.size + 1 or place >= prefix.size { break }
  }

  soonest
}

// The shortest bytes that match both formats, or none if nothing does.
pub fn Matcher.common_example(self, other: Matcher) -> List<u8>? {
  claim if result is some(example) { @accepts(example) and other.accepts(example) }
  claim every stream: List<u8> {
    if @accepts(stream) and other.accepts(stream) {
      result is some(example) and example.size <= stream.size
    }
  }

  if @roams or other.roams { @example_by_place(other) } else { @fixed.common_example(other.fixed) }
}

fn Matcher.example_by_place(self, other: Matcher) -> List<u8>? {
  (place, other_place) = try @nearest_places(other)
  @signature_at(place).common_example(other.signature_at(other_place))
}

// A place for each format, such that one stream can match both, and no shorter stream can at any
// other two. There may be millions of pairs, but a place can only clash with those of the other
// format that are near it, or with its fixed rules, so few have to be tried.
fn Matcher.nearest_places(self, other: Matcher) -> (Size, Size)? {
  if not @fixed.meets(other.fixed) { return none }
  start = try other.places.find_where(place => other.signature_at(place).meets(@fixed))
  candidates = other.places[start..]

  var best: (Size, Size)? = none, limit = Int.max_value()
  for place in @places {
    if max(@end_at(place), other.end_at(candidates[0])) >= limit { break }
    signature = @signature_at(place)
    if not signature.meets(other.fixed) { continue }
    for other_place in candidates {
      size = max(@end_at(place), other.end_at(other_place))
      if size >= limit { break }
      if @pattern.clashes(place, other.pattern, other_place) { continue }
      if not signature.meets(other.signature_at(other_place)) { continue }
      best = (place, other_place)
      limit = size
    }
  }

  best
}

// The claims are written in terms of these definitions.

pub spec fn Matcher.accepts(self, stream: [u8]) -> Bool { all_hold(@rules, stream) }

pub spec fn Matcher.can_match(self, prefix: [u8]) -> Bool {
  any stream: List<u8> { appears_at(stream, prefix, 0) and @accepts(stream) }
}

// At one of its places the format can still match, and has something to check once the stream has
// this size.
pub spec fn Matcher.waits_for(self, prefix: [u8], size: Int) -> Bool {
  any place: Size {
    all_allow(@rules, place) and is_due(placed(@rules, place), prefix, size)
  }
}
