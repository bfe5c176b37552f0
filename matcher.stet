// Checks a declared format, and puts it in the form that's used to match it. A roaming pattern is
// kept apart from the fixed rules, so a matcher's size doesn't multiply by the number of places.
part proofs/matcher

import ./roamer { Roamer }
import ./rule {
  Flaw, Masked, Roaming, Rule, all_allow, all_hold, are_plain, are_usable, can_hold, end_of, is_due,
  max_size, placed, roams_again,
}
import ./signature { Signature }

pub type Matcher {
  pub readonly priority: Int,

  // Only the claims read the rules as they were declared.
  pub readonly rules: ProofOnly<List<Rule>>,

  // The rules that don't roam, which every place shares.
  pub readonly fixed: Signature,

  // The rule that roams, if one does, with just the places that don't contradict the fixed rules.
  pub readonly roamer: Roamer?,
}
  claim @roamer is not none or (are_plain(@rules) and @fixed.stands_for(@rules))
  claim if @roamer is some(roamer) {
    every place in roamer.places { is_usable_at(@rules, @fixed, roamer.masked, place) }
  }
  claim if @roamer is some(roamer) {
    has_every_place(@rules, @fixed, roamer.masked, roamer.places)
  }

pub type Fault = bad_rule(Size, Flaw) | second_roaming_rule(Size) | contradiction

pub fn Matcher.new(rules: [Rule], priority: Int) -> Matcher fails Fault {
  claim if succeeds { result.priority == priority and result.rules == rules }

  // Just the rules that are malformed, roam twice or can't be satisfied are refused.
  claim succeeds == are_usable(rules)
  claim if fails :bad_rule(index, flaw) { rules.get(index)?.flaw() == flaw }
  claim if fails :second_roaming_rule(index) { roams_again(rules, index) }
  claim if fails :contradiction {
    every stream: List<u8> { not all_hold(rules, stream) }
  }

  var roaming_at: Size? = none
  for index, rule in rules {
    invariant every earlier in 0..index {
      rules[earlier].is_well_formed() and rules[earlier].is_fixed() == (roaming_at != earlier)
    }

    invariant if roaming_at is some(at) { at < index and not rules[at].is_fixed() }

    if rule.flaw() is some(flaw) { fail :bad_rule(index, flaw) }
    if rule.test is not :roaming(_) { continue }
    if roaming_at is not none { fail :second_roaming_rule(index) }
    roaming_at = index
  }

  matcher = if roaming_at is some(index) {
    with_roaming(rules, index, priority)
  } else {
    without_roaming(rules, priority)
  }

  matcher else fail :contradiction
}

fn without_roaming(rules: [Rule], priority: Int) -> Matcher? {
  proved require are_plain(rules)
  claim if result is some(matcher) { matcher.priority == priority and matcher.rules == rules }
  claim (result is not none) == can_hold(rules)

  fixed = try Signature.new(rules)
  Matcher { priority, rules: proof_only(rules), fixed, roamer: none }
}

fn with_roaming(rules: [Rule], index: Size, priority: Int) -> Matcher? {
  proved require roams_only_at(rules, index)
  claim if result is some(matcher) { matcher.priority == priority and matcher.rules == rules }
  claim (result is not none) == can_hold(rules)

  :roaming(Roaming { masked, .. }) = rules[index].test else panic("this rule roams")
  others = rules[..index] + rules[index + 1..]
  proof splits(rules, index, others, masked)
  fixed = try Signature.new(others)

  var places = List<Size>()
  all = rules[index].places()
  for at, place in all {
    invariant every kept in places {
      kept + masked.pattern.size <= max_size and is_usable_at(rules, fixed, masked, kept)
    }

    invariant every tried in all[..at] {
      every stream: List<u8> {
        if fixed.accepts(stream) and masked.is_at(stream, tried) { places.has(tried) }
      }
    }

    proof splits_at(rules, index, others, masked, place)
    if fixed.has_room_for(masked, place) { places.push(place) }
  }

  prove has_every_place(rules, fixed, masked, places)
  if places.is_empty() { return none }
  prove is_usable_at(rules, fixed, masked, places[0])
  Matcher { priority, rules: proof_only(rules), fixed, roamer: Roamer.new(masked, places) }
}

// The claims are written in terms of these definitions.

pub spec fn Matcher.accepts(self, stream: [u8]) -> Bool { all_hold(@rules, stream) }

pub spec fn Matcher.can_match(self, prefix: [u8]) -> Bool {
  any stream: List<u8> { appears_at(stream, prefix, 0) and @accepts(stream) }
}

// At one of its places the format can still match, and has something to check once the stream has
// this size.
pub spec fn Matcher.waits_for(self, prefix: [u8], size: Int) -> Bool {
  opaque

  any place: Size {
    all_allow(@rules, place) and is_due(placed(@rules, place), prefix, size)
  }
}

// Whatever follows the prefix, the format can still match, and waits for this size until it comes.
pub spec fn Matcher.is_due_until(self, prefix: [u8], size: Int) -> Bool {
  every longer: List<u8> {
    if appears_at(longer, prefix, 0) and longer.size < size {
      @can_match(longer) and @waits_for(longer, size)
    }
  }
}

pub spec fn Matcher.cannot_match_before(self, prefix: [u8], size: Int) -> Bool {
  every longer: List<u8> {
    if appears_at(longer, prefix, 0) and longer.size < size { not @accepts(longer) }
  }
}

pub spec fn Matcher.is_open_until(self, prefix: [u8], size: Int) -> Bool {
  prefix.size < size and @is_due_until(prefix, size) and @cannot_match_before(prefix, size)
}

pub spec fn Matcher.roams_by(self, roamer: Roamer) -> Bool { @roamer == roamer }

// The rules can hold at this place, and there they come to the fixed signature and the pattern.
pub spec fn is_usable_at(rules: [Rule], fixed: Signature, masked: Masked, place: Size) -> Bool {
  opaque

  there = placed(rules, place)
  all_allow(rules, place)
    and are_plain(there)
    and can_hold(there)
    and end_of(there) == max(fixed.size, place + masked.pattern.size)
    and (every at: Int {
      if fixed.looks_at(at) or (masked.mask.get(at - place) is some(bits) and bits != 0) {
        any rule in there { rule.looks_at(at) }
      }
    })
    and every stream: List<u8> {
      all_hold(there, stream) == (fixed.accepts(stream) and masked.is_at(stream, place))
    }
}

spec fn has_every_place(rules: [Rule], fixed: Signature, masked: Masked, places: [Size]) -> Bool {
  every stream: List<u8> {
    all_hold(rules, stream)
      == (fixed.accepts(stream) and any place in places { masked.is_at(stream, place) })
  }
}

// The rules are well formed, and just this one roams.
spec fn roams_only_at(rules: [Rule], index: Size) -> Bool {
  index < rules.size
    and every at, rule in rules { rule.is_well_formed() and rule.is_fixed() == (at != index) }
}
