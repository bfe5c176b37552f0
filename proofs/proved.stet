// Lemmas for showing what a hint changes, and that a roaming rule answers as a format for each of
// its places would.
part of proved

proof fn gives_the_hinted_kind(
  formats: [Format<Int>],
  catalog: Catalog<Int>,
  hint: Int?,
  stream: List<u8>,
) {
  require catalog.is_made_from(formats)
  claim every kind: Int? {
    catalog.gives(stream, kind, catalog.hinted(hint))
      == has_hinted_kind(formats, hint, stream, kind)
  }

  a_hint_only_settles_its_ties(formats, catalog, hint, stream)
  the_first_in_rank_wins(formats, catalog, stream)
}

// A stream matches a format just if it matches one of those that were written out for it.
spec fn match_alike(
  formats: [Format<Int>],
  spelled: [Format<Int>],
  origins: [Origin],
  stream: [u8],
) -> Bool {
  origins.size == spelled.size and every index, format in formats {
    all_hold(format.rules, stream) == any at, origin in origins {
      origin.index == index and all_hold(spelled[at].rules, stream)
    }
  }
}

proof fn spelling_out_keeps_matches(
  formats: [Format<Int>],
  catalog: Catalog<Int>,
  spelled: [Format<Int>],
  origins: [Origin],
  stream: List<u8>,
) {
  require catalog.is_made_from(formats) and spells_out(formats, spelled, origins)
  claim match_alike(formats, spelled, origins, stream)
}

// The format that wins among those that were written out comes from the one that wins.
proof fn origin_is_ahead(
  formats: [Format<Int>],
  catalog: Catalog<Int>,
  spelled: [Format<Int>],
  origins: [Origin],
  stream: List<u8>,
  best: Size,
) {
  require catalog.is_made_from(formats) and spells_out(formats, spelled, origins)
  require best < spelled.size
    and all_hold(spelled[best].rules, stream)
    and is_ahead(spelled, best, stream)

  spec index = origins[best].index
  claim all_hold(formats[index].rules, stream) and is_ahead(formats, index, stream)

  spec end = end_in(spelled[best].rules, stream)
  spelling_out_keeps_matches(formats, catalog, spelled, origins, stream[..end])
  prove every other, format in formats {
    if other != index and all_hold(format.rules, stream) {
      ranks_above(formats, index, other, stream)
    }
  } by {
    spec head = stream[..end_in(format.rules, stream)]
    spelling_out_keeps_matches(formats, catalog, spelled, origins, head)
    prove every at, origin in origins {
      if origin.index == other and all_hold(spelled[at].rules, head) {
        ranks_above(formats, index, other, stream)
      }
    } by {
      ends_alike(spelled[at].rules, head, stream)
    }
  }
}

proof fn has_one_kind(catalog: Catalog<Int>, stream: List<u8>) {
  claim every a: Int? {
    every b: Int? {
      if catalog.gives(stream, a, no_hint) and catalog.gives(stream, b, no_hint) { a == b }
    }
  }
}

proof fn give_alike(
  formats: [Format<Int>],
  catalog: Catalog<Int>,
  spelled: [Format<Int>],
  spelled_catalog: Catalog<Int>,
  origins: [Origin],
  stream: List<u8>,
) {
  require catalog.is_made_from(formats) and spelled_catalog.is_made_from(spelled)
  require spells_out(formats, spelled, origins)
  claim every kind: Int? {
    catalog.gives(stream, kind, no_hint) == spelled_catalog.gives(stream, kind, no_hint)
  }

  spec found = spelled_catalog.identify(stream)
  the_first_in_rank_wins(spelled, spelled_catalog, stream)
  prove every best, format in spelled {
    if all_hold(format.rules, stream) and is_ahead(spelled, best, stream) {
      has_kind(formats, stream, format.kind)
    }
  } by {
    origin_is_ahead(formats, catalog, spelled, origins, stream, best)
  }

  prove has_kind(formats, stream, found)
  prove catalog.gives(stream, found, no_hint) and spelled_catalog.gives(stream, found, no_hint)
}

proof fn give_alike_with_hint(
  formats: [Format<Int>],
  catalog: Catalog<Int>,
  spelled: [Format<Int>],
  spelled_catalog: Catalog<Int>,
  origins: [Origin],
  hint: Int?,
  stream: List<u8>,
) {
  require catalog.is_made_from(formats) and spelled_catalog.is_made_from(spelled)
  require spells_out(formats, spelled, origins)
  claim every kind: Int? {
    catalog.gives(stream, kind, catalog.hinted(hint))
      == spelled_catalog.gives(stream, kind, spelled_catalog.hinted(hint))
  }

  prove hint_wins(formats, hint, stream) == hint_wins(spelled, hint, stream) by {
    spelling_out_keeps_matches(formats, catalog, spelled, origins, stream)
  }

  prove every kind: Int? {
    has_kind(formats, stream, kind) == has_kind(spelled, stream, kind)
  } by {
    give_alike(formats, catalog, spelled, spelled_catalog, origins, stream)
    gives_the_hinted_kind(formats, catalog, none, stream)
    gives_the_hinted_kind(spelled, spelled_catalog, none, stream)
  }

  gives_the_hinted_kind(formats, catalog, hint, stream)
  gives_the_hinted_kind(spelled, spelled_catalog, hint, stream)
}

// A verdict comes as soon as it's final, so catalogs that agree on every whole stream agree on
// when.
proof fn verdicts_agree(
  a: Catalog<Int>,
  a_hinted: [Bool],
  b: Catalog<Int>,
  b_hinted: [Bool],
  prefix: List<u8>,
  first: Answer<Int>,
  second: Answer<Int>,
) {
  require a.is_right(first, prefix, a_hinted) and b.is_right(second, prefix, b_hinted)
  require every stream: List<u8> {
    every kind: Int? {
      a.gives(stream, kind, a_hinted) == b.gives(stream, kind, b_hinted)
    }
  }

  claim first == second or (first is :need(_) and second is :need(_))
}
