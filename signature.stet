// A format's rules, checked and put in the form that's used to match them.
import ./field { Field }
import ./rule { Flaw, Rule, max_size }
import ./search

pub type Signature {
  pub readonly priority: Int,

  // How long a stream has to be to match.
  pub readonly size: Size,

  // In order of offset, and without wildcards.
  pub readonly fields: List<Field>,
}
  claim search.is_in_order(@fields) and @size <= max_size

pub type Fault = bad_rule(Size, Flaw) | contradiction

pub fn Signature.new(rules: [Rule], priority: Int) -> Signature fails Fault {
  var fields = List<Field>(), size: Size = 0
  for index, rule in rules {
    if rule.flaw() is some(flaw) { fail :bad_rule(index, flaw) }
    fields.append(fields_of(rule))
    size = max(size, rule.offset + rule.size())
  }

  fields.retain(field => not field.is_wildcard())
  fields.sort_by(field => field.offset)
  if search.solve(fields) is none { fail :contradiction }
  Signature { priority, size, fields }
}

fn fields_of(rule: Rule) -> List<Field> {
  require rule.flaw() is none

  match rule.test {
    :masked(masked) => List.filled_by(masked.pattern.size, i => {
      mask = masked.mask[i]
      value = masked.pattern[i] & mask
      Field { offset: rule.offset + i, size: 1, is_big_endian: true, mask, low: value, high: value }
    })
    :range(range) => [
      Field {
        offset: rule.offset,
        size: range.encoding.size,
        is_big_endian: range.encoding.is_big_endian,
        mask: 0xff,
        low: range.low,
        high: range.high,
      },
    ]
  }
}

pub fn Signature.matches(self, bytes: [u8]) -> Bool {
  @size <= bytes.size and @fields.all(field => field.accepts(bytes))
}

// If a stream that starts with `prefix` doesn't match yet but still could, this is how long it has
// to get before that can change. Otherwise it's none.
pub fn Signature.next_size(self, prefix: [u8]) -> Size? {
  if @size <= prefix.size { return none }

  var cut = List<Field>(), next = @size
  for field in @fields {
    invariant search.all_start_at(cut, prefix.size)

    if field.offset >= prefix.size {
      next = min(next, field.offset + 1)
      break
    }

    match field.after_prefix(prefix) {
      :refused => return none
      :accepted => {}
      :depends_on(rest) => cut.push(rest)
    }
  }

  // The fields that haven't started are known to agree with each other. But what's left of a number
  // that the prefix ends inside may disagree with them.
  if cut.is_empty() { return next }
  if search.solve_run(@fields, cut, prefix.size) is none { none } else { prefix.size + 1 }
}

// The shortest bytes that match both signatures, or none if nothing does.
pub fn Signature.common_example(self, other: Signature) -> List<u8>? {
  fields = (@fields + other.fields).sorted_by(field => field.offset)
  search.lay_out(try search.solve(fields), max(@size, other.size))
}
