// A declared format, checked and ready to be matched.
import ./rule { Flaw, Rule, all_hold, are_usable, end_in, end_of, is_checked_at }
import ./signature { Signature }

pub type Matcher {
  pub readonly priority: Int,
  pub readonly rules: List<Rule>,
  pub readonly fixed: Signature,
}
  claim @fixed.stands_for(@rules)

pub type Fault = bad_rule(Size, Flaw) | contradiction

pub fn Matcher.new(rules: [Rule], priority: Int) -> Matcher fails Fault {
  claim if succeeds { result.priority == priority and result.rules == rules }

  // Just the rules that are malformed, or that nothing satisfies, are refused.
  claim succeeds == are_usable(rules)
  claim if fails :bad_rule(index, flaw) { rules.get(index)?.flaw() == flaw }
  claim if fails :contradiction {
    every stream: List<u8> { not all_hold(rules, stream) }
  }

  for index, rule in rules {
    if rule.flaw() is some(flaw) { fail :bad_rule(index, flaw) }
  }

  fixed = Signature.new(rules) else fail :contradiction
  Matcher { priority, rules, fixed }
}

// How many of the bytes it takes to match, or none if they don't.
pub fn Matcher.match_end(self, bytes: [u8]) -> Size? {
  claim (result is not none) == @accepts(bytes)
  claim if result is some(end) { end == end_in(@rules, bytes) and @fixed.size <= end }

  if @fixed.matches(bytes) { @fixed.size } else { none }
}

// For a prefix that doesn't match, how long the stream has to get before the format could match or
// be ruled out. It's none if the format is out already.
pub fn Matcher.next_size(self, prefix: [u8]) -> Size? {
  proved require not @accepts(prefix)
  claim if result is none {
    every stream: List<u8> { not (appears_at(stream, prefix, 0) and @accepts(stream)) }
  }

  claim if result is some(size) {
    prefix.size < size and every longer: List<u8> {
      if appears_at(longer, prefix, 0) and longer.size < size {
        not @accepts(longer) and @waits_for(longer, size)
      }
    }
  }

  @fixed.next_size(prefix)
}

// The shortest bytes that match both formats, or none if nothing does.
pub fn Matcher.common_example(self, other: Matcher) -> List<u8>? {
  claim if result is some(example) { @accepts(example) and other.accepts(example) }
  claim every stream: List<u8> {
    if @accepts(stream) and other.accepts(stream) {
      result is some(example) and example.size <= stream.size
    }
  }

  @fixed.common_example(other.fixed)
}

// The claims are written in terms of these definitions.

pub spec fn Matcher.accepts(self, stream: [u8]) -> Bool { all_hold(@rules, stream) }

pub spec fn Matcher.can_match(self, prefix: [u8]) -> Bool {
  any stream: List<u8> { appears_at(stream, prefix, 0) and @accepts(stream) }
}

// The format can still match, and has something to check once the stream has this size.
pub spec fn Matcher.waits_for(self, prefix: [u8], size: Int) -> Bool {
  @can_match(prefix) and is_checked_at(@rules, size) and size <= end_of(@rules)
}
