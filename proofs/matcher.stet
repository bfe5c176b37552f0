// Lemmas that relate a format's rules to its fixed signature, its pattern and its places.
part of matcher

spec fn is_split(rules: [Rule], index: Size, others: [Rule], pattern: Masked) -> Bool {
  roams_only_at(rules, index)
    and others == rules[..index] + rules[index + 1..]
    and rules[index].test is :roaming(roaming)
    and roaming.masked == pattern
}

proof fn splits(rules: [Rule], index: Size, others: [Rule], pattern: Masked) {
  require is_split(rules, index, others, pattern)
  claim are_plain(others) and pattern.mask.size == pattern.size()
  claim every stream: List<u8> {
    all_hold(rules, stream) == (all_hold(others, stream) and rules[index].holds(stream))
  }

  prove not rules[index].has_flaw(:wrong_mask_size)
  prove every at, rule in rules {
    at == index or others[if at < index { at } else { at - 1 }] == rule
  }
}

proof fn splits_at(rules: [Rule], index: Size, others: [Rule], pattern: Masked, place: Size) {
  require is_split(rules, index, others, pattern) and rules[index].allows(place)

  spec there = placed(rules, place)
  claim all_allow(rules, place) and are_plain(there)
  claim end_of(there) == max(end_of(others), place + pattern.size())
  claim every stream: List<u8> {
    all_hold(there, stream) == (all_hold(others, stream) and pattern.is_at(stream, place))
  }

  prove not rules[index].has_flaw(:wrong_mask_size) and not rules[index].has_flaw(:bad_offset)
  prove there[index].is_well_formed()
  prove every at, rule in there {
    at == index or others[if at < index { at } else { at - 1 }] == rule
  }

  prove every at, rule in others {
    there[if at < index { at } else { at + 1 }] == rule
  }

  prove there[index].end() == place + pattern.size()
}

proof fn can_follow(fixed: Signature, pattern: Masked, place: Size) {
  require fixed.size <= place
    and place + pattern.size() <= max_size
    and pattern.mask.size == pattern.size()
  claim any stream: List<u8> { fixed.accepts(stream) and pattern.is_at(stream, place) }

  can_match_something(fixed)
  prove every some_match: List<u8> {
    if fixed.accepts(some_match) {
      any stream: List<u8> { fixed.accepts(stream) and pattern.is_at(stream, place) }
    }
  } by {
    spec head = some_match[..fixed.size]
    spec whole = head + repeated_byte(0, place - fixed.size) + pattern.pattern
    prefix_decides(fixed, head, some_match)
    prefix_decides(fixed, head, whole)
    prove fixed.accepts(whole) and pattern.is_at(whole, place)
  }
}

proof fn ends_where_fixed(matcher: Matcher, bytes: [u8]) {
  require not matcher.roams and matcher.fixed.accepts(bytes) and bytes.size <= max_size
  claim end_in(matcher.rules, bytes) == matcher.fixed.size

  spec end = end_in(matcher.rules, bytes)
  prefix_decides(matcher.fixed, bytes[..matcher.fixed.size], bytes)
  prove matcher.accepts(bytes[..matcher.fixed.size])
  prove matcher.fixed.accepts(bytes[..end])
}

proof fn ends_at_first_place(matcher: Matcher, bytes: [u8], first: Size) {
  require matcher.places.has(first) and matcher.accepts_at(bytes, first) and bytes.size <= max_size
  require every place in matcher.places {
    if matcher.pattern.is_at(bytes, place) { first <= place }
  }

  claim matcher.accepts(bytes) and end_in(matcher.rules, bytes) == matcher.end_at(first)

  spec enough = bytes[..matcher.end_at(first)]
  spec fewest = bytes[..end_in(matcher.rules, bytes)]
  prefix_decides(matcher.fixed, enough, bytes)
  prove matcher.accepts_at(enough, first)
  prove matcher.accepts(enough) and matcher.accepts(bytes) and matcher.accepts(fewest)
  prove every place in matcher.places {
    if matcher.pattern.is_at(fewest, place) { matcher.pattern.is_at(bytes, place) }
  }
}

// Once a prefix has reached a signature's end without matching it, nothing can.
proof fn too_late_to_match(signature: Signature, prefix: [u8]) {
  claim if signature.size <= prefix.size and signature.can_match(prefix) {
    signature.accepts(prefix)
  }

  prove every stream: List<u8> {
    if signature.size <= prefix.size and appears_at(stream, prefix, 0) {
      signature.accepts(prefix) == signature.accepts(stream)
    }
  } by {
    prefix_decides(signature, prefix, stream)
  }
}

proof fn fixed_rules_out(matcher: Matcher, prefix: [u8]) {
  require not matcher.fixed.accepts(prefix)
  require matcher.fixed.size <= prefix.size or not matcher.fixed.can_match(prefix)
  claim not matcher.can_match(prefix)

  too_late_to_match(matcher.fixed, prefix)
}

proof fn signature_is_due(
  matcher: Matcher,
  signature: Signature,
  place: Size,
  prefix: [u8],
  size: Int,
) {
  require all_allow(matcher.rules, place) and signature.stands_for(placed(matcher.rules, place))
  require every stream: List<u8> {
    if signature.accepts(stream) { matcher.accepts(stream) }
  }

  require size <= signature.size
    and signature.survives_until(prefix, size)
    and signature.stops_at(size)
  claim matcher.is_due_until(prefix, size)

  prove every longer: List<u8> {
    if signature.can_match(longer) { is_due(placed(matcher.rules, place), longer, size) }
  }
}

proof fn fixed_is_open(matcher: Matcher, prefix: [u8], size: Int) {
  require not matcher.roams and prefix.size < size <= matcher.fixed.size
  require matcher.fixed.survives_until(prefix, size) and matcher.fixed.stops_at(size)
  claim matcher.is_open_until(prefix, size)

  prove placed(matcher.rules, 0) == matcher.rules

  signature_is_due(matcher, matcher.fixed, 0, prefix, size)
}

proof fn open_by_places(matcher: Matcher, prefix: [u8], soonest: Size?) {
  require if soonest is some(size) { prefix.size < size and matcher.is_due_until(prefix, size) }
  require every place in matcher.places {
    if matcher.can_match_at(prefix, place) {
      soonest is some(size) and size <= matcher.end_at(place)
    }
  }

  claim if soonest is some(size) {
    matcher.is_open_until(prefix, size)
  } else {
    not matcher.can_match(prefix)
  }
}

pub proof fn ends_after_fixed(matcher: Matcher, bytes: [u8]) {
  require bytes.size <= max_size
  claim if matcher.accepts(bytes) { matcher.fixed.size <= end_in(matcher.rules, bytes) }

  if matcher.accepts(bytes) {
    prove matcher.fixed.accepts(bytes[..end_in(matcher.rules, bytes)])
  }
}

pub proof fn accepts_by_place(matcher: Matcher, stream: List<u8>) {
  claim matcher.accepts(stream) == any place: Size {
    all_allow(matcher.rules, place) and all_hold(placed(matcher.rules, place), stream)
  }

  prove every place: Size {
    if all_allow(matcher.rules, place) and all_hold(placed(matcher.rules, place), stream) {
      matcher.accepts(stream)
    }
  } by {
    prove every at, rule in matcher.rules {
      placed(matcher.rules, place)[at].holds(stream) and rule.holds(stream)
    }
  }

  prove every place in matcher.places {
    if matcher.accepts_at(stream, place) {
      all_allow(matcher.rules, place) and all_hold(placed(matcher.rules, place), stream)
    }
  } by {
    prove is_usable_at(matcher.rules, matcher.fixed, matcher.pattern, place)
  }
}
