// Finds the shortest bytes that match two formats, for an audit.
import ./matcher { Matcher }
import ./roamer { Roamer }
import ./rule { are_ascending, max_size }
import ./signature { Signature }

// It's none if nothing matches both.
pub fn shortest_example(first: Matcher, second: Matcher) -> List<u8>? {
  claim if result is some(example) { first.accepts(example) and second.accepts(example) }
  claim every stream: List<u8> {
    if first.accepts(stream) and second.accepts(stream) {
      result is some(example) and example.size <= stream.size
    }
  }

  if first.roamer is some(roamer) {
    fixed = try first.fixed.joined(second.fixed)
    other = second.roamer else return example_with(fixed, roamer)
    example_with_both(fixed, roamer, other)
  } else if second.roamer is some(roamer) {
    example_with(try first.fixed.joined(second.fixed), roamer)
  } else {
    first.fixed.common_example(second.fixed)
  }
}

// The shortest bytes that satisfy the fixed rules, and have the pattern at one of its places.
fn example_with(fixed: Signature, roamer: Roamer) -> List<u8>? {
  claim if result is some(example) { fixed.accepts(example) and roamer.is_in(example) }
  claim every stream: List<u8> {
    if fixed.accepts(stream) and roamer.is_in(stream) {
      result is some(example) and example.size <= stream.size
    }
  }

  place = roamer.places[try first_with_room(fixed, roamer)]
  fixed.with_pattern(roamer.masked, place).example()
}

// The same for two patterns.
fn example_with_both(fixed: Signature, first: Roamer, second: Roamer) -> List<u8>? {
  claim if result is some(example) {
    fixed.accepts(example) and first.is_in(example) and second.is_in(example)
  }

  claim every stream: List<u8> {
    if fixed.accepts(stream) and first.is_in(stream) and second.is_in(stream) {
      result is some(example) and example.size <= stream.size
    }
  }

  partners = second.places[try first_with_room(fixed, second)..]
  (place, partner) = try Pair { fixed, first, second, partners }.nearest_places()
  fixed.with_pattern(first.masked, place).with_pattern(second.masked, partner).example()
}

// The position of the first place at which the fixed rules have room for the pattern.
fn first_with_room(fixed: Signature, roamer: Roamer) -> Size? {
  claim if result is some(first) {
    first < roamer.places.size and any stream: List<u8> {
      fixed.accepts(stream) and roamer.is_at(stream, roamer.places[first])
    }
  }

  claim every index, place in roamer.places {
    every stream: List<u8> {
      if fixed.accepts(stream) and roamer.is_at(stream, place) {
        result is some(first) and first <= index
      }
    }
  }

  roamer.places.find_where(place => fixed.has_room_for(roamer.masked, place))
}

// Two formats that both roam: the fixed rules of both, each one's pattern, and those of the second
// one's places that are worth trying.
data Pair { fixed: read Signature, first: read Roamer, second: read Roamer, partners: [Size] }

// A place for the first pattern and a partner for the second, such that one stream can match both
// formats, and no shorter stream can at any other two. There may be millions of pairs, but a place
// can only clash with the partners that are near it, or with the fixed rules, and each such clash
// is only worked out once.
fn Pair.nearest_places(self) -> (Size, Size)? {
  proved require @has_partners()
  claim if result is some((a, b)) {
    @first.places.has(a) and @partners.has(b) and @meets_at(a, b)
  }

  claim every a in @first.places {
    every b in @partners {
      if @meets_at(a, b) {
        result is some(best) and @end_at(best.0, best.1) <= @end_at(a, b)
      }
    }
  }

  var best: (Size, Size)? = none, limit = max_size + 1, clashes = Clashes {}
  for index, place in @first.places {
    invariant if best is some((a, b)) {
      @first.places.has(a) and @partners.has(b) and @meets_at(a, b) and limit == @end_at(a, b)
    } else {
      limit > max_size
    }

    // This is why the example is the shortest.
    invariant every a in @first.places[..index] {
      every b in @partners {
        if @meets_at(a, b) { limit <= @end_at(a, b) }
      }
    }

    if @end_at(place, @partners[0]) >= limit { break }
    if not @fixed.has_room_for(@first.masked, place) { continue }
    partner = @first_partner(place, limit, edit clashes) else continue
    best = (place, partner)
    limit = @end_at(place, partner)
  }

  best
}

// What has turned out to be impossible: partners that contradict the fixed rules, and distances
// from a place to its partner at which the two patterns disagree.
type Clashes { partners: Set<Size> = Set(), distances: Set<Int> = Set() }

// The first partner that can match along with this place, in fewer bytes than the limit.
fn Pair.first_partner(self, place: Size, limit: Int, edit clashes: Clashes) -> Size? {
  proved require @has_partners() and clashes.are_real(self) and @first.places.has(place)
  proved require any stream: List<u8> { @fixed.accepts(stream) and @first.is_at(stream, place) }
  proved require max(@fixed.size, place + @first.masked.pattern.size) < limit
  claim clashes.are_real(self)
  claim if result is some(b) {
    @partners.has(b) and @meets_at(place, b) and @end_at(place, b) < limit
  }

  claim every b in @partners {
    if @meets_at(place, b) and @end_at(place, b) < limit { result is some(first) and first <= b }
  }

  // All of the rules but the second pattern. Few places get far enough to need it.
  var all_else: Signature? = none
  for index, partner in @partners {
    invariant clashes.are_real(self)
    invariant every earlier in @partners[..index] { not @meets_at(place, earlier) }
    invariant if all_else is some(signature) {
      every stream: List<u8> {
        signature.accepts(stream) == (@fixed.accepts(stream) and @first.is_at(stream, place))
      }
    }

    if @second.end_at(partner) >= limit { break }
    if clashes.distances.has(partner - place) or clashes.partners.has(partner) { continue }
    if @first.masked.clashes(place, @second.masked, partner) {
      clashes.distances.add(partner - place)
    } else if not @fixed.has_room_for(@second.masked, partner) {
      clashes.partners.add(partner)
    } else {
      // Only a number that's under both patterns could still refuse them.
      if all_else is none { all_else = @fixed.with_pattern(@first.masked, place) }
      if (try all_else).has_room_for(@second.masked, partner) { return partner }
    }
  }

  none
}

// How long a stream has to be to match both formats at these places.
fn Pair.end_at(self, place: Size, partner: Size) -> Int {
  max(@fixed.size, max(@first.end_at(place), @second.end_at(partner)))
}

// The claims are written in terms of these definitions.

spec fn Pair.has_partners(self) -> Bool {
  @partners.size > 0
    and are_ascending(@partners)
    and every partner in @partners { @second.places.has(partner) }
}

spec fn Pair.meets_at(self, place: Int, partner: Int) -> Bool {
  any stream: List<u8> {
    @fixed.accepts(stream) and @first.is_at(stream, place) and @second.is_at(stream, partner)
  }
}

spec fn Clashes.are_real(self, pair: Pair) -> Bool {
  every a in pair.first.places {
    every b in pair.partners {
      if @partners.has(b) or @distances.has(b - a) { not pair.meets_at(a, b) }
    }
  }
}
