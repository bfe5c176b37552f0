// A roaming pattern and its places, put in the form that's used to look for it.
import ./overlay { is_placed }
import ./rule { Masked, are_ascending }

pub type Roamer {
  pub readonly masked: Masked,
  pub readonly places: List<Size>,

  // For each byte of the pattern, how many in a row from there on have a mask of 0.
  gaps: List<Size>,
}
  claim are_places_for(@masked, @places)
  claim @masked.mask.size == @masked.pattern.size and @gaps.size == @masked.pattern.size
  claim every from, gap in @gaps { is_next_look(@masked.mask, from, from + gap) }

pub fn Roamer.new(take masked: Masked, take places: List<Size>) -> Roamer {
  proved require are_places_for(masked, places)
  claim result.masked == masked and result.places == places

  var gaps = List<Size>.filled(masked.pattern.size, 0), next = masked.pattern.size
  for i in reverse 0..masked.pattern.size {
    invariant is_next_look(masked.mask, i, next)

    if masked.mask[i] != 0 { next = i }
    gaps[i] = next - i
  }

  Roamer { masked, places, gaps }
}

// Where the pattern ends if it's put at this place.
pub inline fn Roamer.end_at(self, place: Size) -> Int { place + @masked.pattern.size }

// The first byte from this offset on that the pattern looks at, if it's put at this place.
pub fn Roamer.next_look(self, from: Size, place: Size) -> Int? {
  claim if result is some(at) {
    at >= from and @masked.mask.get(at - place) is some(bits) and bits != 0
  }

  claim every i, bits in @masked.mask {
    if bits != 0 and place + i >= from { result is some(at) and at <= place + i }
  }

  start = max(from - place, 0)
  next = start + try @gaps.get(start)
  if next < @masked.pattern.size { place + next } else { none }
}

// Some of a roamer's places, in order, at which the pattern is known to agree with the stream's
// first `compared` bytes.
pub data Candidates { places: [Size], compared: Size = 0 }

// The first of the candidates at which the bytes have the whole pattern.
pub fn Roamer.first_whole(self, bytes: [u8], candidates: Candidates) -> Size? {
  proved require @has_candidates(candidates, bytes)
  claim if result is some(place) { candidates.places.has(place) and @is_at(bytes, place) }
  claim every place in candidates.places {
    if @is_at(bytes, place) { result is some(first) and first <= place }
  }

  var miss = Miss {}
  for place in candidates.places {
    if @end_at(place) > bytes.size { break }
    if @agrees_so_far(bytes, place, candidates.compared, edit miss) { return place }
  }

  none
}

// Where the pattern last differed from the bytes, as a position in the pattern and in the bytes.
pub data Miss { index: Size = 0, offset: Size = 0 }

// Whether the pattern, put at this place, agrees with as much of it as the bytes reach, given that
// it does with the first `compared`. A place usually fails where the one before it did, so that's
// tried first.
pub inline fn Roamer.agrees_so_far(
  self,
  bytes: [u8],
  place: Size,
  compared: Size,
  edit last: Miss,
) -> Bool {
  claim if @agrees_before(bytes, place, compared) { result == @agrees(bytes, place) }

  if @differs(bytes, place, last.index) { return false }
  if last.offset >= place and @differs(bytes, place, last.offset - place) { return false }
  index = @first_difference(bytes, place, compared) else return true
  last = Miss { index, offset: place + index }
  false
}

// The position in the pattern of its first difference from the bytes after the first `compared`.
pub inline fn Roamer.first_difference(self, bytes: [u8], place: Size, compared: Size) -> Size? {
  claim if result is some(index) { @differs(bytes, place, index) }
  claim if result is none and @agrees_before(bytes, place, compared) { @agrees(bytes, place) }

  var i = max(compared - place, 0)
  while i < min(@masked.pattern.size, bytes.size - place) {
    invariant if @agrees_before(bytes, place, compared) {
      every done in 0..i { not @differs(bytes, place, done) }
    }

    decreases @masked.pattern.size - i

    if @masked.mask[i] == 0 { i += @gaps[i] }
    if @differs(bytes, place, i) { return i }
    i += 1
  }

  none
}

inline fn Roamer.differs(self, bytes: [u8], place: Size, index: Size) -> Bool {
  index < @masked.pattern.size
    and place + index < bytes.size
    and ((bytes[place + index] ^ @masked.pattern[index]) & @masked.mask[index]) != 0
}

// The claims are written in terms of these definitions.

// There's at least one place, they're in order, and the pattern is within reach at each.
pub spec fn are_places_for(masked: Masked, places: [Size]) -> Bool {
  places.size > 0 and are_ascending(places) and every place in places { is_placed(masked, place) }
}

pub spec fn Roamer.is_at(self, stream: [u8], place: Int) -> Bool { @masked.is_at(stream, place) }

pub spec fn Roamer.is_in(self, stream: [u8]) -> Bool {
  any place in @places { @is_at(stream, place) }
}

pub spec fn Roamer.agrees(self, prefix: [u8], place: Size) -> Bool {
  @agrees_before(prefix, place, prefix.size)
}

pub spec fn Roamer.agrees_before(self, prefix: [u8], place: Size, end: Int) -> Bool {
  end <= prefix.size and every i, bits in @masked.mask {
    if place + i < end { (prefix[place + i] & bits) == (@masked.pattern[i] & bits) }
  }
}

pub spec fn Roamer.has_candidates(self, candidates: Candidates, prefix: [u8]) -> Bool {
  are_ascending(candidates.places) and every place in candidates.places {
    @places.has(place) and @agrees_before(prefix, place, candidates.compared)
  }
}

spec fn is_next_look(mask: [u8], from: Int, next: Int) -> Bool {
  0 <= from <= next <= mask.size
    and (next == mask.size or mask[next] != 0)
    and every i in from..next { mask[i] == 0 }
}
