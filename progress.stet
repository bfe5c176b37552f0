// How far a stream's first bytes have got with one format: whether they match it, and if they
// don't, how many it takes before that could change. The format's `index` is its position, by which
// the context knows its scan. That's looked up as late as it can be, since most formats need none.
part proofs/progress

import ./context { Context }
import ./matcher { Matcher, is_usable_at }
import ./overlay { patched }
import ./roamer { Candidates, Miss, Roamer }
import ./rule { end_in, end_of, is_checked_at, is_due, max_size, placed }
import ./scan { Scan, can_trust, places_left }
import ./signature { Rest, prefix_decides, rest_can_follow }

// How many of the bytes it takes to match, or none if they don't.
pub inline fn match_end(matcher: Matcher, index: Size, context: Context, bytes: [u8]) -> Size? {
  proved require context.can_be_trusted_for(matcher, index, bytes)
  claim (result is not none) == matcher.accepts(bytes)
  claim if result is some(end) { end == end_in(matcher.rules, bytes) }

  if not matcher.fixed.matches(bytes) { return none }
  roamer = matcher.roamer else {
    proof ends_where_fixed(matcher, bytes)
    return matcher.fixed.size
  }

  place = try first_place(roamer, bytes, context.scan_of(index))
  proof ends_at_first_place(matcher, roamer, bytes, place)
  max(matcher.fixed.size, roamer.end_at(place))
}

// The first place at which the bytes have the whole pattern.
fn first_place(roamer: Roamer, bytes: [u8], scan: read Scan?) -> Size? {
  proved require can_trust(scan, roamer, bytes)
  claim if result is some(place) { roamer.places.has(place) and roamer.is_at(bytes, place) }
  claim every place in roamer.places {
    if roamer.is_at(bytes, place) { result is some(first) and first <= place }
  }

  left = places_left(roamer, scan)
  roamer.first_whole(bytes, left.alive) else roamer.first_whole(bytes, left.ahead)
}

// For a prefix that doesn't match, how long the stream has to get before the format could match or
// be ruled out. It's none if the format is out already.
pub inline fn next_size(matcher: Matcher, index: Size, context: Context, prefix: [u8]) -> Size? {
  proved require not matcher.accepts(prefix) and context.can_be_trusted_for(matcher, index, prefix)
  claim if result is some(size) {
    matcher.is_open_until(prefix, size)
  } else {
    not matcher.can_match(prefix)
  }

  if matcher.roamer is some(roamer) {
    return next_size_by_place(matcher, roamer, prefix, context.scan_of(index))
  }

  size = try matcher.fixed.next_size(prefix)
  proof fixed_is_open(matcher, prefix, size)
  size
}

// The least of the places' next sizes.
fn next_size_by_place(matcher: Matcher, roamer: Roamer, prefix: [u8], scan: read Scan?) -> Size? {
  proved require matcher.roams_by(roamer)
  proved require not matcher.accepts(prefix) and can_trust(scan, matcher.roamer, prefix)
  claim if result is some(size) {
    matcher.is_open_until(prefix, size)
  } else {
    not matcher.can_match(prefix)
  }

  rest = try matcher.fixed.rest_after(prefix)
  outlook = Outlook { matcher, roamer, prefix, rest, fixed_look: rest.next_look() }
  left = places_left(roamer, scan)
  among_alive = outlook.next_size_among(left.alive, none)
  soonest = outlook.next_size_among(left.ahead, among_alive)
  proof open_by_places(outlook, left.alive.places, left.ahead.places, soonest)
  soonest
}

// What all the places of a roaming format have in common, after a prefix that doesn't match it.
data Outlook {
  matcher: read Matcher,
  roamer: read Roamer,
  prefix: [u8],

  // What's left of the fixed rules, and the next byte that they look at.
  rest: Rest,
  fixed_look: Size?,
}

// The least of the candidates' next sizes and the one that earlier places gave.
inline fn Outlook.next_size_among(self, candidates: Candidates, so_far: Size?) -> Size? {
  proved require @is_sound() and @roamer.has_candidates(candidates, @prefix)
  proved require if so_far is some(size) {
    @is_due(size) and every place in candidates.places { size <= @end_at(place) }
  }

  claim if result is some(size) { @is_due(size) }
  claim if so_far is some(before) { result is some(size) and size <= before }
  claim if so_far is none and result is some(size) {
    any place in candidates.places { size <= @end_at(place) }
  }

  claim every place in candidates.places {
    if @can_match_at(@prefix, place) { result is some(size) and size <= @end_at(place) }
  }

  var soonest = so_far, miss = Miss {}
  for index, place in candidates.places {
    // This is why no byte before `soonest` is asked for in vain.
    invariant if soonest is some(size) { @is_due(size) }
    invariant if soonest is some(size) {
      every later in candidates.places[index..] { size <= @end_at(later) }
    }

    invariant if so_far is some(before) { soonest is some(size) and size <= before }
    invariant if so_far is none and soonest is some(size) {
      any earlier in candidates.places { size <= @end_at(earlier) }
    }

    // This is why the format can't match before `soonest`.
    invariant every earlier in candidates.places[..index] {
      if @can_match_at(@prefix, earlier) { soonest is some(size) and size <= @end_at(earlier) }
    }

    match @prospect(place, soonest) {
      :could_be_sooner => if @is_alive(place, candidates.compared, edit miss) {
        soonest = @next_size_at(place)
        proof place_is_due(self, place)

        // Nothing comes sooner than the very next byte.
        if soonest == @prefix.size + 1 { break }
      }
      :no_sooner => {}
      :nor_any_later_place => break
    }
  }

  soonest
}

// Whether a place could need a byte sooner than the places before it do. That costs far less to
// find out than whether it's alive.
type Prospect = could_be_sooner | no_sooner | nor_any_later_place

inline fn Outlook.prospect(self, place: Size, soonest: Size?) -> Prospect {
  size = soonest else return :could_be_sooner

  // Places where the pattern is whole all wait for the same fixed rules, so one of them will do.
  if @roamer.end_at(place) <= @prefix.size { return :no_sooner }
  if @next_size_at(place) < size { return :could_be_sooner }

  // Of the places that are yet to start, a later one only looks at later bytes.
  if place >= @prefix.size { :nor_any_later_place } else { :no_sooner }
}

// Whether the format can still match with its pattern at this place, which is known to agree with
// the first `compared` bytes.
inline fn Outlook.is_alive(self, place: Size, compared: Size, edit miss: Miss) -> Bool {
  proved require @is_sound() and @roamer.places.has(place)
  proved require @roamer.agrees_before(@prefix, place, compared)
  claim if result { @has_room_at(place) } else { not @can_match_at(@prefix, place) }

  if not @roamer.agrees_so_far(@prefix, place, compared, edit miss) { return false }
  proof can_match_there(@matcher, @roamer, place)
  @rest.has_room_for(@roamer.masked, place)
}

// The size that takes in the next byte that's looked at with the pattern here, or else the end.
inline fn Outlook.next_size_at(self, place: Size) -> Int {
  next = if @fixed_look is some(at) {
    at + 1
  } else {
    max(@matcher.fixed.size, @roamer.end_at(place))
  }

  if @roamer.next_look(@prefix.size, place) is some(at) { min(next, at + 1) } else { next }
}

// The claims are written in terms of these definitions.

spec fn Outlook.is_sound(self) -> Bool {
  @matcher.roams_by(@roamer)
    and not @matcher.accepts(@prefix)
    and @matcher.fixed.leaves(@prefix, @rest)
    and @fixed_look == (@rest.cut.first()?.offset else @rest.later.first()?.offset)
}

// Where the format ends if its pattern is at this place.
spec fn Outlook.end_at(self, place: Int) -> Int {
  max(@matcher.fixed.size, place + @roamer.masked.pattern.size)
}

spec fn Outlook.is_due(self, size: Int) -> Bool {
  @prefix.size < size and @matcher.is_due_until(@prefix, size)
}

spec fn Outlook.accepts_at(self, stream: [u8], place: Int) -> Bool {
  @matcher.fixed.accepts(stream) and @roamer.is_at(stream, place)
}

spec fn Outlook.can_match_at(self, head: [u8], place: Int) -> Bool {
  any stream: List<u8> { appears_at(stream, head, 0) and @accepts_at(stream, place) }
}

// Neither the prefix nor what's left of the fixed rules stands in the pattern's way here.
spec fn Outlook.has_room_at(self, place: Size) -> Bool {
  @roamer.places.has(place)
    and @roamer.agrees(@prefix, place)
    and any stream: List<u8> { @rest.fits(stream) and @roamer.is_at(stream, place) }
}
