// The parts that random rules are drawn from, for the tests to share.
import sniffer { Encoding, Rule, number_at }

// One byte of a pattern, and its mask. Each test draws from the few cells that suit it.
pub table Cell | byte: u8 | mask: u8 {
  a            | 'a'      | 0xff
  b            | 'b'      | 0xff
  c            | 'c'      | 0xff
  odd          | 1        | 1
  high         | 0xff     | 0xff
  any_case     | 'a'      | 0xdf
  ascii        | 0        | 0x80
  anything     | 0        | 0
}

pub fn bytes_of(cells: [Cell]) -> List<u8> { cells.map(cell => cell.byte) }
pub fn mask_of(cells: [Cell]) -> List<u8> { cells.map(cell => cell.mask) }

// A rule for a number between two bounds, which may be in either order.
pub fn number_between(offset: Int, encoding: Encoding, a: [u8], b: [u8]) -> Rule {
  (first, second) = (bound_of(a, encoding), bound_of(b, encoding))
  number_at(offset, encoding, min(first, second), max(first, second))
}

// A bound is drawn as four bytes, most significant first. It keeps as many of the first ones as the
// encoding has, so that it always fits.
fn bound_of(digits: [u8], encoding: Encoding) -> Int {
  spare_bits = 8 * (4 - encoding.size)
  Int(digits.be32(0) else panic("a bound has four bytes")) >> spare_bits
}
