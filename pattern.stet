// A roaming pattern, put in the form that's used to look for it at many places.
import ./rule { Masked }

pub type Pattern {
  pub readonly masked: Masked,

  // For each byte, the first one from there on whose mask isn't 0, or else the pattern's size.
  next_looks: List<Size>,
}
  claim @masked.mask.size == @masked.size() and @next_looks.size == @masked.size()
  claim every from, next in @next_looks { is_next_look(@masked.mask, from, next) }

pub fn Pattern.new(take masked: Masked) -> Pattern {
  proved require masked.mask.size == masked.size()
  claim result.masked == masked

  var next_looks = List<Size>.filled(masked.size(), 0), next = masked.size()
  for i in reverse 0..masked.size() {
    invariant is_next_look(masked.mask, i, next)
    invariant every from in i..masked.size() { is_next_look(masked.mask, from, next_looks[from]) }

    if masked.mask[i] != 0 { next = i }
    next_looks[i] = next
  }

  Pattern { masked, next_looks }
}

pub inline fn Pattern.size(self) -> Size { @masked.pattern.size }

// The first byte from this offset on that the pattern looks at, if it's put at this place.
pub fn Pattern.next_look(self, from: Size, place: Size) -> Int? {
  next = try @next_looks.get(max(from - place, 0))
  if next < @size() { place + next } else { none }
}

// Whether the pattern, put at this place, agrees with as much of it as the bytes reach. Those
// before `from` aren't compared.
pub inline fn Pattern.agrees_so_far(self, bytes: [u8], place: Size, from: Size = 0) -> Bool {
  claim if @agrees(bytes, place) { result }
  claim if result and from == 0 { @agrees(bytes, place) }

  Masked { pattern, mask } = @masked
  end = min(@size(), bytes.size - place)
  var i = max(from - place, 0)
  while i < end {
    decreases @size() - i

    if mask[i] == 0 { i = @next_looks[i] }
    if i >= end { break }
    if ((bytes[place + i] ^ pattern[i]) & mask[i]) != 0 { return false }
    i += 1
  }

  true
}

// The claims are written in terms of these definitions.

pub spec fn Pattern.is_at(self, stream: [u8], place: Int) -> Bool { @masked.is_at(stream, place) }

pub spec fn Pattern.agrees(self, prefix: [u8], place: Size) -> Bool {
  every i, bits in @masked.mask {
    if place + i < prefix.size { (prefix[place + i] & bits) == (@masked.pattern[i] & bits) }
  }
}

spec fn is_next_look(mask: [u8], from: Int, next: Int) -> Bool {
  0 <= from <= next <= mask.size
    and (next == mask.size or mask[next] != 0)
    and every i in from..next { mask[i] == 0 }
}
