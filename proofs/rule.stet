// Lemmas on what rules mean: on a longer stream, and with a roaming rule put at a place.
part of rule

pub proof fn rules_keep_holding(rules: [Rule], prefix: [u8], stream: [u8]) {
  require appears_at(stream, prefix, 0) and all_hold(rules, prefix)
  claim all_hold(rules, stream)
}

// A prefix matches just if it reaches to where the whole stream first does, and then it ends there
// too.
pub proof fn ends_alike(rules: [Rule], prefix: [u8], stream: [u8]) {
  require appears_at(stream, prefix, 0)
  claim if all_hold(rules, prefix) {
    all_hold(rules, stream) and end_in(rules, stream) == end_in(rules, prefix)
  }

  claim if all_hold(rules, stream) and not all_hold(rules, prefix) {
    prefix.size < end_in(rules, stream)
  }

  spec near = end_in(rules, prefix)
  spec far = end_in(rules, stream)
  if all_hold(rules, prefix) {
    prove stream[..near] == prefix[..near]
    prove stream[..far] == prefix[..far]
  } else if all_hold(rules, stream) and far <= prefix.size {
    rules_keep_holding(rules, stream[..far], prefix)
  }
}

proof fn counts_places(first: Int, last: Int, step: Int) {
  require first <= last and step >= 1

  spec furthest = last - (last - first) % step
  claim is_place(first + 4096 * step, first, last, step) == ((last - first) / step >= 4096)
  claim is_place(furthest, first, last, step)
  claim every place: Int {
    if is_place(place, first, last, step) { place <= furthest }
  }
}

pub proof fn fixed_rules_end(rules: [Rule], stream: [u8]) {
  require all_hold(rules, stream) and every rule in rules { rule.is_fixed() }
  claim end_in(rules, stream) == end_of(rules)

  prove every rule in rules { rule.holds(stream[..end_of(rules)]) }
}
