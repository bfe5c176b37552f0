// A roaming pattern, put in the form that's used to look for it at many places.
import ./rule { Masked }

pub type Pattern {
  pub readonly masked: Masked,

  // For each byte, how many in a row from there on have a mask of 0.
  gaps: List<Size>,
}
  claim @masked.mask.size == @masked.pattern.size and @gaps.size == @masked.pattern.size
  claim every from, gap in @gaps { is_next_look(@masked.mask, from, from + gap) }

pub fn Pattern.new(take masked: Masked) -> Pattern {
  proved require masked.mask.size == masked.pattern.size
  claim result.masked == masked

  var gaps = List<Size>.filled(masked.pattern.size, 0), next = masked.pattern.size
  for i in reverse 0..masked.pattern.size {
    invariant is_next_look(masked.mask, i, next)

    if masked.mask[i] != 0 { next = i }
    gaps[i] = next - i
  }

  Pattern { masked, gaps }
}

pub inline fn Pattern.size(self) -> Size { @masked.pattern.size }

// The first byte from this offset on that the pattern looks at, if it's put at this place.
pub fn Pattern.next_look(self, from: Size, place: Size) -> Int? {
  claim if result is some(at) {
    at >= from and @masked.mask.get(at - place) is some(bits) and bits != 0
  }

  claim every i, bits in @masked.mask {
    if bits != 0 and place + i >= from { result is some(at) and at <= place + i }
  }

  start = max(from - place, 0)
  next = start + try @gaps.get(start)
  if next < @size() { place + next } else { none }
}

// Where the pattern last differed from the bytes, as a position in the pattern and in the bytes.
pub data Miss { index: Size = 0, offset: Size = 0 }

// Whether the pattern, put at this place, agrees with as much of it as the bytes reach, given that
// it does before `from`. A place usually fails where the one before it did, so that's tried first.
pub inline fn Pattern.agrees_so_far(
  self,
  bytes: [u8],
  place: Size,
  from: Size,
  edit last: Miss,
) -> Bool {
  claim if @agrees_before(bytes, place, from) { result == @agrees(bytes, place) }

  if @differs(bytes, place, last.index) { return false }
  if last.offset >= place and @differs(bytes, place, last.offset - place) { return false }
  index = @first_difference(bytes, place, from) else return true
  last = Miss { index, offset: place + index }
  false
}

// The position in the pattern of the first difference from the bytes that start at `from`.
pub inline fn Pattern.first_difference(self, bytes: [u8], place: Size, from: Size) -> Size? {
  claim if result is some(index) { @differs(bytes, place, index) }
  claim if result is none and @agrees_before(bytes, place, from) { @agrees(bytes, place) }

  var i = max(from - place, 0)
  while i < min(@size(), bytes.size - place) {
    invariant if @agrees_before(bytes, place, from) {
      every done in 0..i { not @differs(bytes, place, done) }
    }

    decreases @size() - i

    if @masked.mask[i] == 0 { i += @gaps[i] }
    if @differs(bytes, place, i) { return i }
    i += 1
  }

  none
}

inline fn Pattern.differs(self, bytes: [u8], place: Size, index: Size) -> Bool {
  index < @size()
    and place + index < bytes.size
    and ((bytes[place + index] ^ @masked.pattern[index]) & @masked.mask[index]) != 0
}

// The claims are written in terms of these definitions.

pub spec fn Pattern.is_at(self, stream: [u8], place: Int) -> Bool { @masked.is_at(stream, place) }

pub spec fn Pattern.agrees(self, prefix: [u8], place: Size) -> Bool {
  @agrees_before(prefix, place, prefix.size)
}

pub spec fn Pattern.agrees_before(self, prefix: [u8], place: Size, end: Int) -> Bool {
  end <= prefix.size and every i, bits in @masked.mask {
    if place + i < end { (prefix[place + i] & bits) == (@masked.pattern[i] & bits) }
  }
}

spec fn is_next_look(mask: [u8], from: Int, next: Int) -> Bool {
  0 <= from <= next <= mask.size
    and (next == mask.size or mask[next] != 0)
    and every i in from..next { mask[i] == 0 }
}
