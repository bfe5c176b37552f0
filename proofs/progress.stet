// Lemmas on where a format ends, and on how long it stays in the running.
part of progress

proof fn ends_where_fixed(matcher: Matcher, bytes: [u8]) {
  require matcher.roamer is none and matcher.fixed.accepts(bytes) and bytes.size <= max_size
  claim end_in(matcher.rules, bytes) == matcher.fixed.size

  prefix_decides(matcher.fixed, bytes[..matcher.fixed.size], bytes)
}

proof fn ends_at_first_place(matcher: Matcher, roamer: Roamer, bytes: [u8], first: Size) {
  require matcher.roams_by(roamer) and matcher.fixed.accepts(bytes) and bytes.size <= max_size
  require roamer.places.has(first) and roamer.is_at(bytes, first)
  require every place in roamer.places {
    if roamer.is_at(bytes, place) { first <= place }
  }

  spec end = max(matcher.fixed.size, roamer.end_at(first))
  claim matcher.accepts(bytes) and end_in(matcher.rules, bytes) == end

  prefix_decides(matcher.fixed, bytes[..end], bytes)
}

proof fn can_match_there(matcher: Matcher, roamer: Roamer, place: Size) {
  require matcher.roams_by(roamer) and roamer.places.has(place)
  claim any stream: List<u8> {
    matcher.fixed.accepts(stream) and roamer.is_at(stream, place)
  }
}

// A place that can still match does so whatever comes before the next byte that's looked at.
proof fn place_survives(outlook: Outlook, place: Size, longer: [u8]) {
  require outlook.is_sound() and outlook.has_room_at(place)
  require appears_at(longer, outlook.prefix, 0) and longer.size <= max_size
  require if outlook.fixed_look is some(at) { longer.size <= at }
  require every i, bits in outlook.roamer.masked.mask {
    if outlook.prefix.size <= place + i < longer.size { bits == 0 }
  }

  claim outlook.can_match_at(longer, place)

  prove every tail: List<u8> {
    if outlook.rest.fits(tail) and outlook.roamer.is_at(tail, place) {
      outlook.can_match_at(longer, place)
    }
  } by {
    rest_can_follow(outlook.matcher.fixed, outlook.prefix, outlook.rest, longer, tail)
    prove outlook.roamer.is_at(patched(tail, longer, 0, longer.size), place)
  }
}

proof fn place_is_due(outlook: Outlook, place: Size) {
  require outlook.is_sound() and outlook.has_room_at(place) and outlook.prefix.size <= max_size

  spec size = outlook.next_size_at(place)
  claim outlook.is_due(size)

  place_survives(outlook, place, outlook.prefix)

  spec matcher = outlook.matcher
  spec there = placed(matcher.rules, place)
  prove is_usable_at(matcher.rules, matcher.fixed, outlook.roamer.masked, place)
  prove is_checked_at(there, size) and size <= end_of(there)
  prove every longer: List<u8> {
    if appears_at(longer, outlook.prefix, 0) and longer.size < size {
      matcher.can_match(longer) and matcher.waits_for(longer, size)
    }
  } by {
    place_survives(outlook, place, longer)
    prove is_due(there, longer, size)
  }
}

proof fn fixed_is_open(matcher: Matcher, prefix: [u8], size: Int) {
  require matcher.roamer is none and prefix.size < size <= matcher.fixed.size
  require matcher.fixed.survives_until(prefix, size) and matcher.fixed.stops_at(size)
  claim matcher.is_open_until(prefix, size)

  prove placed(matcher.rules, 0) == matcher.rules
}

proof fn open_by_places(outlook: Outlook, alive: [Size], ahead: [Size], soonest: Size?) {
  spec matcher = outlook.matcher
  spec prefix = outlook.prefix

  require if soonest is some(size) { outlook.is_due(size) }
  require every stream: List<u8> {
    if appears_at(stream, prefix, 0) and matcher.accepts(stream) {
      (any place in alive { outlook.accepts_at(stream, place) })
        or any place in ahead { outlook.accepts_at(stream, place) }
    }
  }

  require every place in alive + ahead {
    if outlook.can_match_at(prefix, place) {
      soonest is some(size) and size <= outlook.end_at(place)
    }
  }

  claim if soonest is some(size) {
    matcher.is_open_until(prefix, size)
  } else {
    not matcher.can_match(prefix)
  }
}
