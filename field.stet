// Every rule is broken down into fields, so that the rest of the package has one kind of test to
// deal with.
import ./rule { max_size, value_count }

// The `size` bytes at `offset`, each under `mask`, have to make a number from `low` to `high`. A
// masked byte is a field of one byte whose range has one value.
pub data Field { offset: Size, size: Size, is_big_endian: Bool, mask: u8, low: Int, high: Int }
  where 1 <= size <= 4 and offset + size <= max_size and 0 <= low <= high < value_count(size)

pub fn Field.end(self) -> Size { @offset + @size }

// Whether any bytes at all would pass.
pub fn Field.is_wildcard(self) -> Bool {
  @low == 0 and (@mask == 0 or @high == value_count(@size) - 1)
}

pub fn Field.accepts(self, bytes: [u8]) -> Bool {
  require @end() <= bytes.size

  var number = 0
  for i in 0..@size {
    at = if @is_big_endian { @offset + i } else { @end() - 1 - i }
    number = number * 256 + (bytes[at] & @mask)
  }

  @low <= number <= @high
}
