// Every rule is broken down into fields, so that the rest of the package has one kind of test to
// deal with.
import ./rule { max_size, value_count }

// The size of the widest number.
pub const max_field_size = 4

// The `size` bytes at `offset`, each under `mask`, have to make a number from `low` to `high`. A
// masked byte is a field of one byte whose range has one value.
pub data Field { offset: Size, size: Size, is_big_endian: Bool, mask: u8, low: Int, high: Int }
  where 1 <= size <= max_field_size
    and offset + size <= max_size
    and 0 <= low <= high < value_count(size)

// The byte at this offset has these bits under the mask.
pub fn Field.of_byte(offset: Size, bits: u8, mask: u8) -> Field {
  proved require offset < max_size
  claim result.offset == offset and result.size == 1 and (mask != 0 or result.is_wildcard())
  claim every stream: List<u8> {
    result.fits(stream) == ((byte_at(stream, offset) & mask) == (bits & mask))
  }

  Field { offset, size: 1, is_big_endian: true, mask, low: bits & mask, high: bits & mask }
}

pub fn Field.end(self) -> Size { @offset + @size }

// Whether any bytes at all would pass.
pub fn Field.is_wildcard(self) -> Bool {
  claim every stream: List<u8> { not result or @fits(stream) }

  @low == 0 and (@mask == 0 or @high == value_count(@size) - 1)
}

pub fn Field.accepts(self, bytes: [u8]) -> Bool {
  require @end() <= bytes.size
  claim result == @fits(bytes)

  if @size == 1 { return @low <= (bytes[@offset] & @mask) <= @high }

  var number = 0
  for i in 0..@size {
    at = if @is_big_endian { @offset + i } else { @end() - 1 - i }
    number = number * 256 + (bytes[at] & @mask)
  }

  @low <= number <= @high
}

// Whether the two read the same number, and their ranges don't meet.
pub fn Field.excludes(self, other: Field) -> Bool {
  claim every stream: List<u8> { not (result and @fits(stream) and other.fits(stream)) }

  (@offset, @size, @is_big_endian, @mask)
      == (other.offset, other.size, other.is_big_endian, other.mask)
    and (@high < other.low or other.high < @low)
}

// What a field's first byte leaves to be decided.
pub type Outcome = refused | accepted | depends_on(Field)

// Once a number's first byte is known, what the others have to make is again a range.
pub fn Field.after(self, byte: u8) -> Outcome {
  claim if result is :depends_on(rest) { rest.offset == @offset + 1 and rest.end() == @end() }
  claim every stream: List<u8> {
    if byte_at(stream, @offset) == byte { @fits(stream) == result.fits(stream) }
  }

  digit = Int(byte & @mask)
  rest_count = value_count(@size - 1)
  (least, most) = if @is_big_endian {
    (@low - digit * rest_count, @high - digit * rest_count)
  } else {
    ((@low - digit).ceil_div(256), (@high - digit).floor_div(256))
  }

  low = max(least, 0)
  high = min(most, rest_count - 1)
  if low > high { return :refused }
  if low == 0 and high == rest_count - 1 { return :accepted }
  :depends_on(Field { ..self, offset: @offset + 1, size: @size - 1, low, high })
}

// The next first byte that could let through something that this one doesn't, or 256 if none could.
// A higher byte only helps by getting the number up to `low`.
pub fn Field.next_to_try(self, byte: u8) -> Int {
  claim byte < result <= 256
  claim every stream: List<u8> {
    if byte <= byte_at(stream, @offset) < result and @fits(stream) { @after(byte).fits(stream) }
  }

  if @after(byte) is :accepted { return 256 }

  // Under a mask, a higher byte may make a lower number.
  if @mask != 0xff {
    return if @size == 1 { max(byte + 1, @low) } else { byte + 1 }
  }

  low_digit = if @is_big_endian { @low / value_count(@size - 1) } else { @low % 256 }
  if byte < low_digit { return low_digit }
  if byte == low_digit and @is_big_endian { low_digit + 1 } else { 256 }
}

// What the first bytes of a stream leave to be decided, once they've reached this field.
pub fn Field.after_prefix(self, prefix: [u8]) -> Outcome {
  require @offset <= prefix.size
  claim if result is :depends_on(rest) { rest.offset == prefix.size and rest.end() == @end() }
  claim every stream: List<u8> {
    if appears_at(stream, prefix, 0) { @fits(stream) == result.fits(stream) }
  }

  var rest = copy self
  while rest.offset < prefix.size {
    invariant every stream: List<u8> {
      if appears_at(stream, prefix, 0) { @fits(stream) == rest.fits(stream) }
    }

    decreases rest.size

    match rest.after(prefix[rest.offset]) {
      :refused => return :refused
      :accepted => return :accepted
      :depends_on(shorter) => rest = shorter
    }
  }

  :depends_on(rest)
}

// The claims are written in terms of these definitions.

// A field reads zeros past the end of a stream. It's a signature that asks for a size.
pub spec fn byte_at(stream: [u8], at: Int) -> u8 { stream.get(at) else 0 }

// The number's byte that's worth 256 to the power of `place`.
spec fn Field.digit(self, stream: [u8], place: Int) -> Int {
  at = if @is_big_endian { @offset + @size - 1 - place } else { @offset + place }
  if place < @size { Int(byte_at(stream, at) & @mask) } else { 0 }
}

pub spec fn Field.fits(self, stream: [u8]) -> Bool {
  opaque

  number = @digit(stream, 0)
    + 0x100 * @digit(stream, 1)
    + 0x1_0000 * @digit(stream, 2)
    + 0x100_0000 * @digit(stream, 3)
  @low <= number <= @high
}

pub spec fn Field.covers(self, at: Int) -> Bool { @offset <= at < @offset + @size }

pub spec fn Field.is_inside(self, from: Int, to: Int) -> Bool {
  from <= @offset and @offset + @size <= to
}

pub spec fn Field.is_outside(self, from: Int, to: Int) -> Bool { @end() <= from or to <= @offset }

pub spec fn all_fit(fields: [Field], stream: [u8]) -> Bool {
  every field in fields { field.fits(stream) }
}

pub spec fn Outcome.fits(self, stream: [u8]) -> Bool {
  match self {
    :refused => false
    :accepted => true
    :depends_on(rest) => rest.fits(stream)
  }
}
