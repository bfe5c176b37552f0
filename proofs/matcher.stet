// Lemmas that relate a format's rules to its fixed signature, its pattern and its places.
part of matcher

spec fn is_split(rules: [Rule], index: Size, others: [Rule], masked: Masked) -> Bool {
  roams_only_at(rules, index)
    and others == rules[..index] + rules[index + 1..]
    and rules[index].test is :roaming(roaming)
    and roaming.masked == masked
}

proof fn splits(rules: [Rule], index: Size, others: [Rule], masked: Masked) {
  require is_split(rules, index, others, masked)
  claim are_plain(others) and masked.mask.size == masked.pattern.size
  claim every stream: List<u8> {
    all_hold(rules, stream) == (all_hold(others, stream) and rules[index].holds(stream))
  }
}

proof fn splits_at(rules: [Rule], index: Size, others: [Rule], masked: Masked, place: Size) {
  require is_split(rules, index, others, masked) and rules[index].allows(place)

  spec there = placed(rules, place)
  claim all_allow(rules, place) and are_plain(there)
  claim end_of(there) == max(end_of(others), place + masked.pattern.size)
  claim every stream: List<u8> {
    all_hold(there, stream) == (all_hold(others, stream) and masked.is_at(stream, place))
  }

  claim there[index] == Rule { offset: place, test: :masked(masked) }
  claim every rule in others { there.has(rule) }

  prove every at, rule in others {
    there[if at < index { at } else { at + 1 }] == rule
  }

  prove every at, rule in there {
    at == index or others[if at < index { at } else { at - 1 }] == rule
  }
}

proof fn ends_where_fixed(matcher: Matcher, bytes: [u8]) {
  require not matcher.roams and matcher.fixed.accepts(bytes) and bytes.size <= max_size
  claim end_in(matcher.rules, bytes) == matcher.fixed.size

  prefix_decides(matcher.fixed, bytes[..matcher.fixed.size], bytes)
}

proof fn ends_at_first_place(matcher: Matcher, bytes: [u8], first: Size) {
  require matcher.roamer.places.has(first)
    and matcher.accepts_at(bytes, first)
    and bytes.size <= max_size
  require every place in matcher.roamer.places {
    if matcher.roamer.is_at(bytes, place) { first <= place }
  }

  claim matcher.accepts(bytes) and end_in(matcher.rules, bytes) == matcher.end_at(first)

  spec enough = bytes[..matcher.end_at(first)]
  prefix_decides(matcher.fixed, enough, bytes)
}

proof fn can_match_there(matcher: Matcher, place: Size) {
  require matcher.roamer.places.has(place)
  claim any stream: List<u8> { matcher.accepts_at(stream, place) }
}

// A place that can still match does so whatever comes before the next byte that's looked at.
proof fn place_survives(matcher: Matcher, prefix: [u8], rest: Rest, place: Size, longer: [u8]) {
  require is_alive(matcher, prefix, rest, place)
  require appears_at(longer, prefix, 0) and longer.size <= max_size
  require if rest.next_look() is some(at) { longer.size <= at }
  require every i, bits in matcher.roamer.masked.mask {
    if prefix.size <= place + i < longer.size { bits == 0 }
  }

  claim matcher.can_match_at(longer, place)

  prove every tail: List<u8> {
    if rest.fits(tail) and matcher.roamer.is_at(tail, place) { matcher.can_match_at(longer, place) }
  } by {
    rest_can_follow(matcher.fixed, prefix, rest, longer, tail)
    prove matcher.roamer.is_at(patched(tail, longer, 0, longer.size), place)
  }
}

spec fn is_alive(matcher: Matcher, prefix: [u8], rest: Rest, place: Size) -> Bool {
  matcher.roamer.places.has(place)
    and matcher.fixed.leaves(prefix, rest)
    and matcher.roamer.agrees(prefix, place)
    and any stream: List<u8> { rest.fits(stream) and matcher.roamer.is_at(stream, place) }
}

proof fn place_is_due(matcher: Matcher, prefix: [u8], rest: Rest, place: Size, size: Int) {
  require prefix.size <= max_size
    and not matcher.accepts(prefix)
    and is_alive(matcher, prefix, rest, place)
  require size == matcher.next_size_at(place, prefix.size, rest.next_look())
  claim prefix.size < size and matcher.is_due_until(prefix, size)

  place_survives(matcher, prefix, rest, place, prefix)

  spec there = placed(matcher.rules, place)
  prove is_usable_at(matcher.rules, matcher.fixed, matcher.roamer.masked, place)
  prove is_checked_at(there, size) and size <= end_of(there)
  prove every longer: List<u8> {
    if appears_at(longer, prefix, 0) and longer.size < size {
      matcher.can_match(longer) and matcher.waits_for(longer, size)
    }
  } by {
    place_survives(matcher, prefix, rest, place, longer)
    prove is_due(there, longer, size)
  }
}

proof fn fixed_is_open(matcher: Matcher, prefix: [u8], size: Int) {
  require not matcher.roams and prefix.size < size <= matcher.fixed.size
  require matcher.fixed.survives_until(prefix, size) and matcher.fixed.stops_at(size)
  claim matcher.is_open_until(prefix, size)

  prove placed(matcher.rules, 0) == matcher.rules
}

proof fn open_by_places(
  matcher: Matcher,
  prefix: [u8],
  alive: [Size],
  ahead: [Size],
  soonest: Size?,
) {
  require if soonest is some(size) { prefix.size < size and matcher.is_due_until(prefix, size) }
  require every stream: List<u8> {
    if appears_at(stream, prefix, 0) and matcher.accepts(stream) {
      (any place in alive { matcher.accepts_at(stream, place) })
        or any place in ahead { matcher.accepts_at(stream, place) }
    }
  }

  require every place in alive + ahead {
    if matcher.can_match_at(prefix, place) {
      soonest is some(size) and size <= matcher.end_at(place)
    }
  }

  claim if soonest is some(size) {
    matcher.is_open_until(prefix, size)
  } else {
    not matcher.can_match(prefix)
  }
}
