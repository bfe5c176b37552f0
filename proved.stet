// The package's promises, in terms of the formats that a user declares and the calls that they
// make. This file has no "pub module" line, so the package's users can't import it.
part proofs/proved

import ./decision { no_hint }
import ./rule {
  all_allow, all_hold, can_hold, end_in, end_of, ends_alike, fixed_rules_end, is_due, placed,
}
import ./sniffer { Answer, BadFormat, Catalog, Format, Overlap, number_at }

// ---- Declaring ----

// A number is read as the parser that gets the bytes next would read it, with std's functions.
pub proof fn numbers_are_read_as_usual(stream: List<u8>, offset: Int, low: Int, high: Int) {
  claim number_at(offset, :byte, low, high).holds(stream)
    == (stream.get(offset) is some(number) and low <= number <= high)
  claim number_at(offset, :be16, low, high).holds(stream)
    == (stream.be16(offset) is some(number) and low <= number <= high)
  claim number_at(offset, :le16, low, high).holds(stream)
    == (stream.le16(offset) is some(number) and low <= number <= high)
  claim number_at(offset, :be32, low, high).holds(stream)
    == (stream.be32(offset) is some(number) and low <= number <= high)
  claim number_at(offset, :le32, low, high).holds(stream)
    == (stream.le32(offset) is some(number) and low <= number <= high)
}

// ---- Answers ----

// Once there's a verdict, it's the kind of the whole stream, whatever comes later.
pub fn verdict_is_final(catalog: Catalog<Int>, stream: List<u8>, seen: Size) -> Bool {
  require seen <= stream.size
  claim result

  match catalog.peek(stream[..seen]) {
    :matched(kind) => catalog.identify(stream) == kind
    :no_match => catalog.identify(stream) is none
    :need(_) => true
  }
}

// A match is for a format whose rules hold, and that nothing of a higher priority can still beat.
// "No match" means that no format ever could.
pub fn verdict_follows_the_rules(
  formats: [Format<Int>],
  catalog: Catalog<Int>,
  prefix: List<u8>,
  stream: List<u8>,
) -> Answer<Int> {
  proved require catalog.is_made_from(formats) and appears_at(stream, prefix, 0)
  claim if result is :matched(kind) {
    any chosen in formats { chosen.kind == kind and is_unbeaten(formats, chosen, stream) }
  }

  claim if result is :no_match {
    every format in formats { not all_hold(format.rules, stream) }
  }

  catalog.peek(prefix)
}

spec fn is_unbeaten(formats: [Format<Int>], chosen: Format<Int>, stream: [u8]) -> Bool {
  all_hold(chosen.rules, stream) and every other in formats {
    other.priority <= chosen.priority or not all_hold(other.rules, stream)
  }
}

// The highest priority wins, then the format that the stream matches soonest, and then the one
// declared first.
pub proof fn the_first_in_rank_wins(
  formats: [Format<Int>],
  catalog: Catalog<Int>,
  stream: List<u8>,
) {
  require catalog.is_made_from(formats)
  claim has_kind(formats, stream, catalog.identify(stream))
}

spec fn ranks_above(formats: [Format<Int>], a: Int, b: Int, stream: [u8]) -> Bool {
  first = formats.get(a) else return false
  second = formats.get(b) else return false
  if first.priority != second.priority { return first.priority > second.priority }
  if end_in(first.rules, stream) != end_in(second.rules, stream) {
    return end_in(first.rules, stream) < end_in(second.rules, stream)
  }

  a < b
}

// The format at this position ranks above every format that the stream matches, but for itself.
spec fn is_ahead(formats: [Format<Int>], index: Int, stream: [u8]) -> Bool {
  every other, format in formats {
    if other != index and all_hold(format.rules, stream) {
      ranks_above(formats, index, other, stream)
    }
  }
}

// If the stream ends here, this is its kind.
spec fn has_kind(formats: [Format<Int>], stream: [u8], kind: Int?) -> Bool {
  if kind is none {
    return every format in formats { not all_hold(format.rules, stream) }
  }

  any index, format in formats {
    format.kind == kind and all_hold(format.rules, stream) and is_ahead(formats, index, stream)
  }
}

// A format that doesn't roam ends where its furthest rule does, whatever the stream.
pub proof fn a_fixed_format_has_one_end(
  formats: [Format<Int>],
  catalog: Catalog<Int>,
  index: Size,
  stream: List<u8>,
) {
  require catalog.is_made_from(formats) and index < formats.size

  spec rules = formats[index].rules

  require all_hold(rules, stream) and every rule in rules { rule.is_fixed() }

  claim end_in(rules, stream) == end_of(rules)

  fixed_rules_end(rules, stream)
}

// Until all of the bytes that were asked for have come, any verdict could turn out to be wrong.
pub fn no_byte_is_asked_for_in_vain(
  formats: [Format<Int>],
  catalog: Catalog<Int>,
  prefix: List<u8>,
  longer: List<u8>,
  verdict: Int?,
) -> Answer<Int> {
  proved require catalog.is_made_from(formats) and appears_at(longer, prefix, 0)
  claim result == catalog.peek(prefix)
  claim if result is :need(count) and longer.size < prefix.size + count {
    any stream: List<u8> {
      appears_at(stream, longer, 0) and not has_kind(formats, stream, verdict)
    }
  }

  answer = catalog.peek(prefix)
  prove every stream: List<u8> {
    has_kind(formats, stream, verdict) == catalog.gives(stream, verdict, no_hint)
  }

  answer
}

// Bytes that nothing looks at are asked for at once: a need only stops at the end of a format that
// could still win, or at a byte that such a format looks at. Each place counts as a format.
pub fn a_need_stops_for_a_reason(
  formats: [Format<Int>],
  catalog: Catalog<Int>,
  prefix: List<u8>,
) -> Answer<Int> {
  proved require catalog.is_made_from(formats)
  claim result == catalog.peek(prefix)

  // A peer can't make a sniffer wait for, and so hold, more bytes than the longest format has.
  claim if result is :need(count) {
    any format in formats {
      is_above_every_match(formats, format, prefix) and any place: Size {
        all_allow(format.rules, place)
          and is_due(placed(format.rules, place), prefix, prefix.size + count)
      }
    }
  }

  catalog.peek(prefix)
}

// The format's priority is above that of every format that has matched. So a match never waits for
// a tie.
spec fn is_above_every_match(formats: [Format<Int>], format: Format<Int>, prefix: [u8]) -> Bool {
  every other in formats {
    if all_hold(other.rules, prefix) { other.priority < format.priority }
  }
}

// However the input is cut up, all of it comes back, and with the kind that it has as a whole.
pub fn no_input_is_lost(catalog: Catalog<Int>, chunks: [List<u8>]) -> Bool {
  claim result

  var stream = catalog.start(), sent = List<u8>()
  for chunk in chunks {
    _ = stream.push(chunk)
    sent.extend(chunk)
  }

  sniffed = stream.finish()
  sniffed.bytes == sent and sniffed.kind == catalog.identify(sent)
}

// ---- Roaming ----

// Which declared format, and which of its places, another format was written out for.
pub data Origin { index: Size, place: Size }

// Each format has been replaced, where it stood, by one for each of its usable places.
spec fn spells_out(formats: [Format<Int>], spelled: [Format<Int>], origins: [Origin]) -> Bool {
  origins.size == spelled.size
    and (every at, origin in origins {
      formats.get(origin.index) is some(format)
        and all_allow(format.rules, origin.place)
        and spelled[at].rules == placed(format.rules, origin.place)
        and spelled[at].kind == format.kind
        and spelled[at].priority == format.priority
        and every earlier in 0..at { origins[earlier].index <= origin.index }
    })
    and every index, format in formats {
      every place: Size {
        if all_allow(format.rules, place) and can_hold(placed(format.rules, place)) {
          any at, origin in origins {
            origin.index == index and spelled[at].rules == placed(format.rules, place)
          }
        }
      }
    }
}

// A roaming rule gives every stream the same verdict, at the same byte, as a format for each place.
pub fn roaming_is_a_format_per_place(
  formats: [Format<Int>],
  catalog: Catalog<Int>,
  spelled: [Format<Int>],
  spelled_catalog: Catalog<Int>,
  origins: [Origin],
  stream: List<u8>,
) -> Bool {
  proved require catalog.is_made_from(formats) and spelled_catalog.is_made_from(spelled)
  proved require spells_out(formats, spelled, origins)
  claim result

  prove every input: List<u8> {
    every kind: Int? {
      catalog.gives(input, kind, no_hint) == spelled_catalog.gives(input, kind, no_hint)
    }
  } by {
    give_alike(formats, catalog, spelled, spelled_catalog, origins, input)
  }

  (answer, other) = (catalog.peek(stream), spelled_catalog.peek(stream))
  proof verdicts_agree(catalog, no_hint, spelled_catalog, no_hint, stream, answer, other)
  proof has_one_kind(catalog, stream)
  catalog.identify(stream) == spelled_catalog.identify(stream)
    and (answer == other or (answer is :need(_) and other is :need(_)))
}

// ---- Hints ----

// Bytes that match the hinted kind, and nothing of a higher priority, are of the hinted kind. All
// other bytes are of the kind that they have with no hint.
pub proof fn a_hint_only_settles_its_ties(
  formats: [Format<Int>],
  catalog: Catalog<Int>,
  hint: Int?,
  stream: List<u8>,
) {
  require catalog.is_made_from(formats)
  claim catalog.identify_with_hint(stream, hint)
    == if hint_wins(formats, hint, stream) { hint } else { catalog.identify(stream) }
}

spec fn hint_wins(formats: [Format<Int>], hint: Int?, stream: [u8]) -> Bool {
  any format in formats { format.kind == hint and is_unbeaten(formats, format, stream) }
}

// Names lie. Whatever the hint, no parser gets bytes that break its format's rules or that a higher
// priority claims, and no bytes that match a format go unknown.
pub proof fn a_false_hint_does_no_harm(
  formats: [Format<Int>],
  catalog: Catalog<Int>,
  hint: Int?,
  stream: List<u8>,
) {
  require catalog.is_made_from(formats)
  claim if catalog.identify_with_hint(stream, hint) is some(kind) {
    any chosen in formats { chosen.kind == kind and is_unbeaten(formats, chosen, stream) }
  } else {
    every format in formats { not all_hold(format.rules, stream) }
  }
}

// With a hint too, a verdict is the kind of the whole stream, whatever comes later.
pub fn hinted_verdict_is_final(
  catalog: Catalog<Int>,
  hint: Int?,
  stream: List<u8>,
  seen: Size,
) -> Bool {
  require seen <= stream.size
  claim result

  match catalog.peek_with_hint(stream[..seen], hint) {
    :matched(kind) => catalog.identify_with_hint(stream, hint) == kind
    :no_match => catalog.identify_with_hint(stream, hint) is none
    :need(_) => true
  }
}

// With a hint too, any verdict could turn out to be wrong until the bytes asked for have come.
pub fn no_hinted_byte_is_asked_for_in_vain(
  formats: [Format<Int>],
  catalog: Catalog<Int>,
  hint: Int?,
  prefix: List<u8>,
  longer: List<u8>,
  verdict: Int?,
) -> Answer<Int> {
  proved require catalog.is_made_from(formats) and appears_at(longer, prefix, 0)
  claim result == catalog.peek_with_hint(prefix, hint)
  claim if result is :need(count) and longer.size < prefix.size + count {
    any stream: List<u8> {
      appears_at(stream, longer, 0) and not has_hinted_kind(formats, hint, stream, verdict)
    }
  }

  prove every stream: List<u8> {
    has_hinted_kind(formats, hint, stream, verdict)
      == catalog.gives(stream, verdict, catalog.hinted(hint))
  } by {
    gives_the_hinted_kind(formats, catalog, hint, stream)
  }

  catalog.peek_with_hint(prefix, hint)
}

// If the stream ends here, this is its kind under the hint.
spec fn has_hinted_kind(formats: [Format<Int>], hint: Int?, stream: [u8], kind: Int?) -> Bool {
  if hint_wins(formats, hint, stream) { kind == hint } else { has_kind(formats, stream, kind) }
}

// A need is for a format that outranks every match by its priority, or ties with it and is hinted
// where the match isn't. So a hint can't make a sniffer hold more than the longest format either.
pub fn a_hinted_need_stops_for_a_reason(
  formats: [Format<Int>],
  catalog: Catalog<Int>,
  hint: Int?,
  prefix: List<u8>,
) -> Answer<Int> {
  proved require catalog.is_made_from(formats)
  claim result == catalog.peek_with_hint(prefix, hint)
  claim if result is :need(count) {
    any format in formats {
      is_worth_waiting_for(formats, hint, format, prefix) and any place: Size {
        all_allow(format.rules, place)
          and is_due(placed(format.rules, place), prefix, prefix.size + count)
      }
    }
  }

  catalog.peek_with_hint(prefix, hint)
}

spec fn is_worth_waiting_for(
  formats: [Format<Int>],
  hint: Int?,
  format: Format<Int>,
  prefix: [u8],
) -> Bool {
  every other in formats {
    if all_hold(other.rules, prefix) {
      other.priority < format.priority
        or (other.priority == format.priority and format.kind == hint and other.kind != hint)
    }
  }
}

// With a hint too, a roaming rule gives the verdicts that a format for each place would, at the
// same bytes.
pub fn hinted_roaming_is_a_format_per_place(
  formats: [Format<Int>],
  catalog: Catalog<Int>,
  spelled: [Format<Int>],
  spelled_catalog: Catalog<Int>,
  origins: [Origin],
  hint: Int?,
  stream: List<u8>,
) -> Bool {
  proved require catalog.is_made_from(formats) and spelled_catalog.is_made_from(spelled)
  proved require spells_out(formats, spelled, origins)
  claim result

  spec hinted = catalog.hinted(hint)
  spec spelled_hinted = spelled_catalog.hinted(hint)
  prove every input: List<u8> {
    every kind: Int? {
      catalog.gives(input, kind, hinted) == spelled_catalog.gives(input, kind, spelled_hinted)
    }
  } by {
    give_alike_with_hint(formats, catalog, spelled, spelled_catalog, origins, hint, input)
  }

  answer = catalog.peek_with_hint(stream, hint)
  other = spelled_catalog.peek_with_hint(stream, hint)
  proof verdicts_agree(catalog, hinted, spelled_catalog, spelled_hinted, stream, answer, other)
  catalog.identify_with_hint(stream, hint) == spelled_catalog.identify_with_hint(stream, hint)
    and (answer == other or (answer is :need(_) and other is :need(_)))
}

// A hint of none, or of a kind that no format has, changes no verdict, nor the byte that it's at.
pub fn an_unknown_hint_is_ignored(
  formats: [Format<Int>],
  catalog: Catalog<Int>,
  hint: Int?,
  stream: List<u8>,
) -> Bool {
  proved require catalog.is_made_from(formats) and every format in formats { format.kind != hint }
  claim result

  (answer, other) = (catalog.peek_with_hint(stream, hint), catalog.peek(stream))
  proof verdicts_agree(catalog, catalog.hinted(hint), catalog, no_hint, stream, answer, other)
  catalog.identify_with_hint(stream, hint) == catalog.identify(stream)
    and (answer == other or (answer is :need(_) and other is :need(_)))
}

// A stream keeps its hint however it's cut up, and all of it comes back.
pub fn no_hinted_input_is_lost(catalog: Catalog<Int>, hint: Int?, chunks: [List<u8>]) -> Bool {
  claim result

  var stream = catalog.start_with_hint(hint), sent = List<u8>()
  for chunk in chunks {
    _ = stream.push(chunk)
    sent.extend(chunk)
  }

  sniffed = stream.finish()
  sniffed.bytes == sent and sniffed.kind == catalog.identify_with_hint(sent, hint)
}

// ---- Auditing ----

// An example satisfies every rule of both formats.
pub fn examples_are_real(formats: [Format<Int>], catalog: Catalog<Int>) -> List<Overlap<Int>> {
  proved require catalog.is_made_from(formats)
  claim every overlap in result {
    all_hold(formats[overlap.winner.index].rules, overlap.example)
      and all_hold(formats[overlap.loser.index].rules, overlap.example)
  }

  catalog.audit()
}

// No stream that satisfies both formats is shorter than their example.
pub proof fn examples_are_shortest(
  formats: [Format<Int>],
  catalog: Catalog<Int>,
  stream: List<u8>,
) {
  require catalog.is_made_from(formats)
  claim every overlap in catalog.audit() {
    if all_hold(formats[overlap.winner.index].rules, stream)
        and all_hold(formats[overlap.loser.index].rules, stream) {
      overlap.example.size <= stream.size
    }
  }
}

// An overlap is between two kinds, and says truly which they are, which wins and whether they tie.
pub proof fn overlaps_are_described_truly(formats: [Format<Int>], catalog: Catalog<Int>) {
  require catalog.is_made_from(formats)
  claim every overlap in catalog.audit() { describes(overlap, formats) }
}

spec fn describes(overlap: Overlap<Int>, formats: [Format<Int>]) -> Bool {
  winner = formats.get(overlap.winner.index) else return false
  loser = formats.get(overlap.loser.index) else return false
  winner.kind != loser.kind
    and overlap.winner.kind == winner.kind
    and overlap.loser.kind == loser.kind
    and ranks_above(formats, overlap.winner.index, overlap.loser.index, overlap.example)
    and overlap.is_tie == (winner.priority == loser.priority)
}

// No two formats are reported twice, in either order.
pub proof fn no_pair_is_listed_twice(catalog: Catalog<Int>) {
  spec overlaps = catalog.audit()
  claim every j, overlap in overlaps {
    every i in 0..j {
      not overlaps[i].is_between(overlap.winner.index, overlap.loser.index)
    }
  }
}

// If any stream satisfies the rules of two kinds, the audit names that pair.
pub fn no_overlap_is_missed(
  formats: [Format<Int>],
  catalog: Catalog<Int>,
  a: Size,
  b: Size,
  stream: List<u8>,
) -> Bool {
  proved require catalog.is_made_from(formats) and a < b < formats.size
  proved require formats[a].kind != formats[b].kind
  proved require all_hold(formats[a].rules, stream) and all_hold(formats[b].rules, stream)
  claim result

  catalog.audit().any(overlap => {
    pair = (overlap.winner.index, overlap.loser.index)
    pair == (a, b) or pair == (b, a)
  })
}

// ---- Every call, for several sorts of kind ----

// A generic function is only proved for the kinds that it's called with, and a user's release
// proves it again for theirs. So these calls also find a claim that would stop such a release.
pub fn every_call_ends(
  numbers: [Format<Int>],
  labels: [Format<Label>],
  texts: [Format<Text>],
  records: [Format<Named>],
  optionals: [Format<Text?>],
  sets: [Format<Set<Text>>],
  aliases: [Format<Aliased>],
  input: [u8],
) fails BadFormat {
  claim terminates

  make_every_call(numbers, input)
  make_every_call(labels, input)
  make_every_call(texts, input)
  make_every_call(records, input)
  make_every_call(optionals, input)
  make_every_call(sets, input)
  make_every_call(aliases, input)
}

fn make_every_call<Kind: Owned + Copy + Equal>(formats: [Format<Kind>], input: [u8]) {
  catalog = Catalog<Kind>.new(formats)
  var stream = catalog.start()
  _ = stream.push(input)
  _ = stream.finish()
  _ = catalog.start().abandon()
  _ = catalog.audit()

  hint = formats.first()?.kind
  var hinted = catalog.start_with_hint(hint)
  _ = hinted.push(input)
  _ = hinted.finish()
  _ = catalog.peek_with_hint(input, hint)
  _ = catalog.identify_with_hint(input, hint)
}

pub type Label = plain | versioned(Int)
pub data Named { name: Text, version: u8 }

// A kind with its own `==`, which holds between values that aren't identical.
pub type Aliased { id: Int, alias: Text }

Aliased is Equal {
  fn equals(self, other: Aliased) -> Bool { @id == other.id }
}
