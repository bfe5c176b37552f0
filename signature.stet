// A format's rules, checked and put in the form that's used to match them.
import ./field { Field }
import ./rule { Flaw, Rule }
import ./search

pub type Signature {
  pub readonly priority: Int,

  // How long a stream has to be to match.
  pub readonly size: Size,

  // In order of offset, and without wildcards.
  pub readonly fields: List<Field>,
}

pub type Fault = bad_rule(Size, Flaw) | contradiction

pub fn Signature.new(rules: [Rule], priority: Int) -> Signature fails Fault {
  var fields = List<Field>(), size: Size = 0
  for index, rule in rules {
    if rule.flaw() is some(flaw) { fail :bad_rule(index, flaw) }
    fields.append(fields_of(rule))
    size = max(size, rule.offset + rule.size())
  }

  fields.retain(field => not field.is_wildcard())
  fields.sort_by(field => field.offset)
  if search.solve(fields) is none { fail :contradiction }
  Signature { priority, size, fields }
}

fn fields_of(rule: Rule) -> List<Field> {
  require rule.flaw() is none

  match rule.test {
    :masked(masked) => List.filled_by(masked.pattern.size, i => {
      mask = masked.mask[i]
      value = masked.pattern[i] & mask
      Field { offset: rule.offset + i, size: 1, is_big_endian: true, mask, low: value, high: value }
    })
    :range(range) => [
      Field {
        offset: rule.offset,
        size: range.encoding.size,
        is_big_endian: range.encoding.is_big_endian,
        mask: 0xff,
        low: range.low,
        high: range.high,
      },
    ]
  }
}

pub fn Signature.matches(self, bytes: [u8]) -> Bool {
  @size <= bytes.size and @fields.all(field => field.accepts(bytes))
}
