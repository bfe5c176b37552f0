// Every rule is broken down into fields, so that the rest of the package has one kind of test to
// deal with.
import ./rule { max_size, value_count }

// The `size` bytes at `offset`, each under `mask`, have to make a number from `low` to `high`. A
// masked byte is a field of one byte whose range has one value.
pub data Field { offset: Size, size: Size, is_big_endian: Bool, mask: u8, low: Int, high: Int }
  where 1 <= size <= 4 and offset + size <= max_size and 0 <= low <= high < value_count(size)

pub fn Field.end(self) -> Size { @offset + @size }

// Whether any bytes at all would pass.
pub fn Field.is_wildcard(self) -> Bool {
  @low == 0 and (@mask == 0 or @high == value_count(@size) - 1)
}

pub fn Field.accepts(self, bytes: [u8]) -> Bool {
  require @end() <= bytes.size

  var number = 0
  for i in 0..@size {
    at = if @is_big_endian { @offset + i } else { @end() - 1 - i }
    number = number * 256 + (bytes[at] & @mask)
  }

  @low <= number <= @high
}

// What a field's first byte leaves to be decided.
pub type Outcome = refused | accepted | depends_on(Field)

// Once a number's first byte is known, what the others have to make is again a range.
pub fn Field.after(self, byte: u8) -> Outcome {
  digit = Int(byte & @mask)
  rest_count = value_count(@size - 1)
  (least, most) = if @is_big_endian {
    (@low - digit * rest_count, @high - digit * rest_count)
  } else {
    ((@low - digit).ceil_div(256), (@high - digit).floor_div(256))
  }

  low = max(least, 0)
  high = min(most, rest_count - 1)
  if low > high { return :refused }
  if low == 0 and high == rest_count - 1 { return :accepted }
  :depends_on(Field { ..self, offset: @offset + 1, size: @size - 1, low, high })
}

// What the first bytes of a stream leave to be decided, once they've reached this field.
pub fn Field.after_prefix(self, prefix: [u8]) -> Outcome {
  require @offset <= prefix.size

  var rest = copy self
  while rest.offset < prefix.size {
    match rest.after(prefix[rest.offset]) {
      :refused => return :refused
      :accepted => return :accepted
      :depends_on(shorter) => rest = shorter
    }
  }

  :depends_on(rest)
}
