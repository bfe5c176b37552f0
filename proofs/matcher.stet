// Lemmas that relate a format's rules to its fixed signature, its pattern and its places.
part of matcher

spec fn is_split(rules: [Rule], index: Size, others: [Rule], pattern: Masked) -> Bool {
  roams_only_at(rules, index)
    and others == rules[..index] + rules[index + 1..]
    and rules[index].test is :roaming(roaming)
    and roaming.masked == pattern
}

proof fn splits(rules: [Rule], index: Size, others: [Rule], pattern: Masked) {
  require is_split(rules, index, others, pattern)
  claim are_plain(others) and pattern.mask.size == pattern.size()
  claim every stream: List<u8> {
    all_hold(rules, stream) == (all_hold(others, stream) and rules[index].holds(stream))
  }
}

proof fn splits_at(rules: [Rule], index: Size, others: [Rule], pattern: Masked, place: Size) {
  require is_split(rules, index, others, pattern) and rules[index].allows(place)

  spec there = placed(rules, place)
  claim all_allow(rules, place) and are_plain(there)
  claim end_of(there) == max(end_of(others), place + pattern.size())
  claim every stream: List<u8> {
    all_hold(there, stream) == (all_hold(others, stream) and pattern.is_at(stream, place))
  }

  prove every at, rule in there {
    at == index or others[if at < index { at } else { at - 1 }] == rule
  }
}

proof fn ends_where_fixed(matcher: Matcher, bytes: [u8]) {
  require not matcher.roams and matcher.fixed.accepts(bytes) and bytes.size <= max_size
  claim end_in(matcher.rules, bytes) == matcher.fixed.size

  prefix_decides(matcher.fixed, bytes[..matcher.fixed.size], bytes)
}

proof fn ends_at_first_place(matcher: Matcher, bytes: [u8], first: Size) {
  require matcher.places.has(first) and matcher.accepts_at(bytes, first) and bytes.size <= max_size
  require every place in matcher.places {
    if matcher.pattern.is_at(bytes, place) { first <= place }
  }

  claim matcher.accepts(bytes) and end_in(matcher.rules, bytes) == matcher.end_at(first)

  spec enough = bytes[..matcher.end_at(first)]
  prefix_decides(matcher.fixed, enough, bytes)
}

// Once a prefix has reached a signature's end without matching it, nothing can.
proof fn too_late_to_match(signature: Signature, prefix: [u8]) {
  claim if signature.size <= prefix.size and signature.can_match(prefix) {
    signature.accepts(prefix)
  }
}

proof fn fixed_is_open(matcher: Matcher, prefix: [u8], size: Int) {
  require not matcher.roams and prefix.size < size <= matcher.fixed.size
  require matcher.fixed.survives_until(prefix, size) and matcher.fixed.stops_at(size)
  claim matcher.is_open_until(prefix, size)

  prove placed(matcher.rules, 0) == matcher.rules
}

proof fn open_by_places(matcher: Matcher, prefix: [u8], soonest: Size?) {
  require if soonest is some(size) { prefix.size < size and matcher.is_due_until(prefix, size) }
  require every place in matcher.places {
    if matcher.can_match_at(prefix, place) {
      soonest is some(size) and size <= matcher.end_at(place)
    }
  }

  claim if soonest is some(size) {
    matcher.is_open_until(prefix, size)
  } else {
    not matcher.can_match(prefix)
  }
}
