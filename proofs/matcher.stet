// Lemmas that relate a format's rules to its fixed signature, its pattern and its places.
part of matcher

spec fn is_split(rules: [Rule], index: Size, others: [Rule], masked: Masked) -> Bool {
  roams_only_at(rules, index)
    and others == rules[..index] + rules[index + 1..]
    and rules[index].test is :roaming(roaming)
    and roaming.masked == masked
}

proof fn splits(rules: [Rule], index: Size, others: [Rule], masked: Masked) {
  require is_split(rules, index, others, masked)
  claim are_plain(others) and masked.mask.size == masked.pattern.size
  claim every stream: List<u8> {
    all_hold(rules, stream) == (all_hold(others, stream) and rules[index].holds(stream))
  }
}

proof fn splits_at(rules: [Rule], index: Size, others: [Rule], masked: Masked, place: Size) {
  require is_split(rules, index, others, masked) and rules[index].allows(place)

  spec there = placed(rules, place)
  claim all_allow(rules, place) and are_plain(there)
  claim end_of(there) == max(end_of(others), place + masked.pattern.size)
  claim every stream: List<u8> {
    all_hold(there, stream) == (all_hold(others, stream) and masked.is_at(stream, place))
  }

  claim there[index] == Rule { offset: place, test: :masked(masked) }
  claim every rule in others { there.has(rule) }

  prove every at, rule in others {
    there[if at < index { at } else { at + 1 }] == rule
  }

  prove every at, rule in there {
    at == index or others[if at < index { at } else { at - 1 }] == rule
  }
}
