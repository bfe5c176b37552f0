// Decides which of your binary formats a stream holds, from as few leading bytes as it can.

pub module

// The bytes come from strangers, so a release has to prove that nothing here can panic.
must not panic

import ./context { Context }
import ./decision { Match, no_hint }
import ./example { shortest_example }
import ./matcher { Matcher }
import ./progress
import ./rule {
  Masked, Range, Roaming, all_hold, are_usable, is_place, is_within_reach, largest_number,
  number_in, roams_again, width,
}

// One thing that a format's bytes have to satisfy. Make one with `bytes_at`, `masked_at` or
// `number_at`, or a roaming one with `bytes_between` or `masked_between`. Offsets count from the
// start of the stream, which has to be long enough to have every byte that the rule covers. For a
// roaming rule, that's at just one of its places.
pub type Rule = rule.Rule

// `:byte`, `:be16`, `:le16`, `:be24`, `:le24`, `:be32` or `:le32`. All of them are unsigned.
pub type Encoding = rule.Encoding

// The stream has exactly these bytes at this offset.
pub fn bytes_at(offset: Int, pattern: [u8]) -> Rule {
  claim every stream: List<u8> { result.holds(stream) == appears_at(stream, pattern, offset) }
  claim result.is_well_formed() == is_within_reach(offset, pattern.size)
  claim result.is_fixed() and result.end() == offset + pattern.size
  claim every at: Int {
    result.looks_at(at) == (offset <= at < offset + pattern.size)
  }

  masked_at(offset, pattern, List.filled(pattern.size, u8(0xff)))
}

// The stream agrees with the pattern in every bit that's set in the mask.
pub fn masked_at(offset: Int, pattern: [u8], mask: [u8]) -> Rule {
  claim every stream: List<u8> {
    result.holds(stream) == agrees_at(stream, offset, pattern, mask)
  }

  claim result.is_well_formed()
    == (is_within_reach(offset, pattern.size) and mask.size == pattern.size)
  claim result.is_fixed() and result.end() == offset + pattern.size
  claim every at: Int {
    result.looks_at(at) == (mask.get(at - offset) is some(bits) and bits != 0)
  }

  Rule { offset, test: :masked(Masked { pattern, mask }) }
}

// The number at this offset is from `low` to `high`, inclusive.
pub fn number_at(offset: Int, encoding: Encoding, low: Int, high: Int) -> Rule {
  claim every stream: List<u8> {
    result.holds(stream)
      == (number_in(stream, offset, encoding) is some(number) and low <= number <= high)
  }

  claim result.is_well_formed()
    == (is_within_reach(offset, width(encoding)) and 0 <= low <= high <= largest_number(encoding))
  claim result.is_fixed() and result.end() == offset + width(encoding)
  claim every at: Int {
    result.looks_at(at)
      == (offset <= at < result.end() and (low > 0 or high < largest_number(encoding)))
  }

  Rule { offset, test: :range(Range { encoding, low, high }) }
}

// These bytes start at one of the rule's places, which are `first` and each `step` after it, up to
// and including `last`. There may be up to 4,096 of them.
pub fn bytes_between(first: Int, last: Int, pattern: [u8], step: Int = 1) -> Rule {
  claim every stream: List<u8> {
    result.holds(stream) == any place: Int {
      is_place(place, first, last, step) and appears_at(stream, pattern, place)
    }
  }

  claim result.is_well_formed() == can_roam(first, last, step, pattern.size)
  claim not result.is_fixed() and every place: Size {
    result.allows(place) == is_place(place, first, last, step)
      and result.at(place) == bytes_at(place, pattern)
  }

  masked_between(first, last, pattern, List.filled(pattern.size, u8(0xff)), step)
}

// As `bytes_between`, but only the bits that are set in the mask have to agree.
pub fn masked_between(first: Int, last: Int, pattern: [u8], mask: [u8], step: Int = 1) -> Rule {
  claim every stream: List<u8> {
    result.holds(stream) == any place: Int {
      is_place(place, first, last, step) and agrees_at(stream, place, pattern, mask)
    }
  }

  claim result.is_well_formed()
    == (can_roam(first, last, step, pattern.size) and mask.size == pattern.size)
  claim not result.is_fixed() and every place: Size {
    result.allows(place) == is_place(place, first, last, step)
      and result.at(place) == masked_at(place, pattern, mask)
  }

  Rule { offset: first, test: :roaming(Roaming { masked: Masked { pattern, mask }, last, step }) }
}

// A stream matches a format if it satisfies all of the rules, of which one may roam. The highest
// priority wins, then the hinted kind, then the format that the stream matches soonest, and then
// the one that was declared first. If a kind has several signatures, declare a format for each,
// with the same priority.
pub data Format<Kind: Owned> { kind: Kind, rules: List<Rule>, priority: Int = 0 }

// What's wrong with a rule.
pub type Flaw = rule.Flaw

pub type Problem =
  // The rule at this position is malformed.
  | bad_rule(Size, Flaw)
  // No bytes satisfy all of the format's rules.
  | contradiction
  // The format at this earlier position gives the same kind another priority.
  | two_priorities(Size)
  // The rule at this position roams, and so does an earlier one.
  | second_roaming_rule(Size)

// Says which format was refused, by its position, and why.
pub data BadFormat { index: Size, problem: Problem }

BadFormat is Shown {
  fn text(self) -> Text {
    match @problem {
      :bad_rule(at, flaw) => "rule {at} of format {@index} {flaw.description}"
      :contradiction => "the rules of format {@index} contradict each other"
      :two_priorities(other) => "formats {other} and {@index} give one kind two priorities"
      :second_roaming_rule(at) => "rule {at} of format {@index} is a second roaming rule"
    }
  }
}

// A set of formats that has been checked. It never changes, and its copies share their memory.
pub type Catalog<Kind: Owned> { kinds: Frozen<List<Kind>>, matchers: Frozen<List<Matcher>> }
  claim @kinds.value.size == @matchers.value.size
  claim has_one_priority_per_kind(@kinds.value, @matchers.value)

pub fn Catalog.new<Kind: Owned + Copy + Equal>(formats: [Format<Kind>]) -> Catalog<Kind>
    fails BadFormat {
  claim terminates
  claim if succeeds { result.is_made_from(formats) }
  claim succeeds == every index in 0..formats.size { is_acceptable(formats, index) }
  claim if fails BadFormat { index, problem } {
    has_problem(formats, index, problem)
      and every earlier in 0..index { is_acceptable(formats, earlier) }
  }

  var matchers = List<Matcher>()
  for index, format in formats {
    invariant matchers.size == index
    invariant every i, made in matchers { stands_for(made, formats[i]) }

    // This is why a refusal names the first bad format.
    invariant every earlier in 0..index { is_acceptable(formats, earlier) }

    // Otherwise a kind could be kept waiting for itself.
    clash = formats[..index].find_where(
      other => other.kind == format.kind and other.priority != format.priority
    )
    if clash is some(other) { fail BadFormat { index, problem: :two_priorities(other) } }

    matcher = Matcher.new(format.rules, format.priority) catch fault {
      match fault {
        :bad_rule(at, flaw) => fail BadFormat { index, problem: :bad_rule(at, flaw) }
        :second_roaming_rule(at) => fail BadFormat { index, problem: :second_roaming_rule(at) }
        :contradiction => fail BadFormat { index, problem: :contradiction }
      }
    }

    matchers.push(matcher)
  }

  Catalog { kinds: Frozen.of(formats.map(format => format.kind)), matchers: Frozen.of(matchers) }
}

// The kind of a whole input, or none if no format matches it.
pub fn Catalog.identify<Kind: Owned + Copy>(self, input: [u8]) -> Kind? {
  claim @gives(input, result, no_hint)

  @kind_of(Context.empty(), input)
}

// As `identify`, but the hinted kind wins between equal priorities. A hint of none, or of a kind
// that the catalog doesn't have, changes nothing.
pub fn Catalog.identify_with_hint<Kind: Owned + Copy + Equal>(
  self,
  input: [u8],
  hint: Kind?,
) -> Kind? {
  claim @gives(input, result, @hinted(hint))

  @kind_of(@context_for(hint), input)
}

// Only this compares kinds, so the calls that take no hint still serve a generic caller that can't.
fn Catalog.context_for<Kind: Owned + Equal>(self, hint: Kind?) -> Context {
  claim result.hinted == @hinted(hint) and every prefix: List<u8> { @can_use(result, prefix) }

  wanted = hint else return Context.empty()
  Context.with_hint(@kinds.value.map(kind => kind == wanted))
}

inline fn Catalog.kind_of<Kind: Owned + Copy>(self, context: Context, input: [u8]) -> Kind? {
  proved require @can_use(context, input)
  claim @gives(input, result, context.hinted)

  @kinds.value[try decision.winner(@matchers.value, context, input)]
}

pub type Answer<Kind: Owned> =
  // These two are verdicts, which no later bytes could change.
  | matched(Kind)
  | no_match
  // There can't be a verdict before this many more bytes have come, or the stream has ended.
  | need(Size)

// Answers for a stream that starts with these bytes, for a caller who keeps its own buffer.
pub fn Catalog.peek<Kind: Owned + Copy>(self, prefix: [u8]) -> Answer<Kind> {
  claim @is_right(result, prefix, no_hint)
  claim terminates

  @answer_to(Context.empty(), prefix)
}

// As `peek`, but with a hint. A match then also waits while the hinted kind could still tie with
// it.
pub fn Catalog.peek_with_hint<Kind: Owned + Copy + Equal>(
  self,
  prefix: [u8],
  hint: Kind?,
) -> Answer<Kind> {
  claim @is_right(result, prefix, @hinted(hint))
  claim terminates

  @answer_to(@context_for(hint), prefix)
}

inline fn Catalog.answer_to<Kind: Owned + Copy>(
  self,
  context: Context,
  prefix: [u8],
) -> Answer<Kind> {
  proved require @can_use(context, prefix)
  claim @is_right(result, prefix, context.hinted)

  leader = decision.winner(@matchers.value, context, prefix)
  if decision.next_size(@matchers.value, context, leader, prefix) is some(size) {
    return :need(size - prefix.size)
  }

  if leader is some(index) { :matched(@kinds.value[index]) } else { :no_match }
}

// Follows one stream, and holds all that it's given until you finish or abandon it. It's unique so
// that it can't be given more bytes after it's been told that the stream has ended.
pub unique type Sniffer<Kind: Owned> {
  pub readonly catalog: Catalog<Kind>,
  pub readonly held: List<u8>,

  // The latest answer. There's one before any bytes have come.
  pub readonly answer: Answer<Kind>,

  context: Context,
}
  claim @catalog.is_right(@answer, @held, @context.hinted)
  claim @catalog.can_use(@context, @held)

// A stream's kind, or none if no format matches, and every byte that was pushed.
pub data Sniffed<Kind: Owned> { kind: Kind?, bytes: List<u8> }

pub fn Catalog.start<Kind: Owned + Copy>(self) -> Sniffer<Kind> {
  claim identical(result.catalog, self) and result.held.is_empty() and result.hinted().is_empty()

  Sniffer { catalog: self, held: [], answer: @peek([]), context: Context.empty() }
}

// As `start`, but with a hint, which holds for this stream's answers and for its `finish`.
pub fn Catalog.start_with_hint<Kind: Owned + Copy + Equal>(self, hint: Kind?) -> Sniffer<Kind> {
  claim identical(result.catalog, self)
    and result.held.is_empty()
    and result.hinted() == @hinted(hint)

  context = @context_for(hint)
  Sniffer { catalog: self, held: [], answer: @answer_to(context, []), context }
}

// Adds the stream's next bytes. A chunk may be of any size, whatever was asked for, and it's kept
// even if there's a verdict already.
pub fn Sniffer.push<Kind: Owned + Copy>(edit self, chunk: [u8]) -> Answer<Kind> {
  claim @held == old @held + chunk
  claim identical(result, @answer) and identical(@catalog, old @catalog)
  claim @hinted() == (old self).hinted()
  claim if old @answer is not :need(_) { identical(result, old @answer) }

  @held.extend(chunk)
  if @answer is :need(count) {
    @answer = if chunk.size < count {
      :need(count - chunk.size)
    } else {
      @catalog.answer_again(edit @context, @held, chunk.size)
    }
  }

  @answer
}

// Answers for a stream that has just grown by a chunk of this size.
fn Catalog.answer_again<Kind: Owned + Copy>(
  self,
  edit context: Context,
  held: [u8],
  chunk_size: Size,
) -> Answer<Kind> {
  proved require @can_use(context, held)
  claim @can_use(context, held) and context.hinted == old context.hinted
  claim @is_right(result, held, context.hinted)

  context.catch_up(@matchers.value, held, chunk_size)

  // Both give the same answer, but `peek` is faster, as its code does no work for a hint or a scan.
  if context.is_empty() { @peek(held) } else { @answer_to(context, held) }
}

// Call this once there's a verdict or the stream has ended. A format that still needed bytes is
// then out, so a match that was waiting for it wins.
pub fn Sniffer.finish<Kind: Owned + Copy>(take self) -> Sniffed<Kind> {
  claim result.bytes == old @held
  claim (old @catalog).gives(result.bytes, result.kind, (old self).hinted())

  // Both give the same kind, but `identify` is faster, as its code does no work for a hint.
  kind = if @context.hinted.is_empty() {
    @catalog.identify(@held)
  } else {
    @catalog.kind_of(@context, @held)
  }

  Sniffed { kind, bytes: take @held }
}

// Hands back the bytes without a verdict, for when you stop waiting on a stream that hasn't ended.
pub fn Sniffer.abandon(take self) -> List<u8> {
  claim result == old @held

  take @held
}

// Two formats of different kinds that one stream can match.
pub data Overlap<Kind: Owned> {
  // Of the two, the example goes to the winner, unless a third format beats them both. If they tie
  // and one of them roams, another stream may go to the loser. A hint can turn a tie too.
  winner: Declared<Kind>,
  loser: Declared<Kind>,

  // Their priorities are equal, so it's likely that nobody chose the winner.
  is_tie: Bool,

  // Bytes that match both. No shorter bytes do.
  example: List<u8>,
}

// A format's position in the list that the catalog was made from, and its kind.
pub data Declared<Kind: Owned> { index: Size, kind: Kind }

// Finds every pair of formats that could be confused.
pub fn Catalog.audit<Kind: Owned + Copy + Equal>(self) -> List<Overlap<Kind>> {
  claim terminates
  claim every overlap in result { @is_real(overlap) }
  claim every b in 0..@kinds.value.size {
    every a in 0..b { @is_accounted_for(a, b, result) }
  }

  claim are_in_order(result)

  var overlaps = List<Overlap<Kind>>()
  for second in 0..@matchers.value.size {
    for first in 0..second {
      invariant are_in_order(overlaps)
        and every overlap in overlaps { overlap.is_before(first, second) }
      invariant every b in 0..second {
        every a in 0..b { @is_accounted_for(a, b, overlaps) }
      }

      if @overlap(first, second) is some(overlap) { overlaps.push(overlap) }
    }
  }

  overlaps
}

fn Catalog.overlap<Kind: Owned + Copy + Equal>(self, a: Size, b: Size) -> Overlap<Kind>? {
  require a < b < @matchers.value.size
  claim if result is some(found) {
    @is_real(found) and found.is_between(a, b)
  } else {
    not @can_confuse(a, b)
  }

  kinds = @kinds.value
  matchers = @matchers.value
  if kinds[a] == kinds[b] { return none }

  example = try shortest_example(matchers[a], matchers[b])
  (first, second) = (@match_in(a, example), @match_in(b, example))
  (winner, loser) = if first.outranks(second) { (a, b) } else { (b, a) }
  Overlap {
    winner: Declared { index: winner, kind: kinds[winner] },
    loser: Declared { index: loser, kind: kinds[loser] },
    is_tie: first.priority == second.priority,
    example,
  }
}

fn Catalog.match_in(self, index: Size, example: [u8]) -> Match {
  proved require @matches(index, example)

  matcher = @matchers.value[index]
  end = progress.match_end(matcher, index, Context.empty(), example)
    else panic("an example matches both of its formats")
  Match { index, priority: matcher.priority, end }
}

// The claims are written in terms of these definitions, which are never compiled.

// The stream has bytes for all of the pattern, and differs from it in no bit of the mask.
pub spec fn agrees_at(stream: [u8], offset: Int, pattern: [u8], mask: [u8]) -> Bool {
  0 <= offset <= stream.size - pattern.size
    and mask.size == pattern.size
    and every i, byte in pattern { ((stream[offset + i] ^ byte) & mask[i]) == 0 }
}

// There are from 1 to 4,096 places, and a pattern of this size is within reach at each of them.
pub spec fn can_roam(first: Int, last: Int, step: Int, size: Int) -> Bool {
  step >= 1 and first <= last < first + 4096 * step and every place: Int {
    if is_place(place, first, last, step) { is_within_reach(place, size) }
  }
}

// The catalog has these formats' kinds, priorities and rules.
pub spec fn Catalog.is_made_from(self, formats: [Format<Kind>]) -> Bool {
  @kinds.value.size == formats.size
    and @matchers.value.size == formats.size
    and every index, format in formats {
      identical(@kinds.value[index], format.kind) and stands_for(@matchers.value[index], format)
    }
}

// For each format, whether it's of the hinted kind. The definitions below take this as `hinted`.
pub spec fn Catalog.hinted<Kind: Owned + Equal>(self, hint: Kind?) -> [Bool] {
  if hint is some(wanted) { @kinds.value.map(kind => kind == wanted) } else { no_hint }
}

pub spec fn Sniffer.hinted(self) -> [Bool] { @context.hinted }

// If the stream ends here, this is its kind.
pub spec fn Catalog.gives(self, stream: [u8], kind: Kind?, hinted: [Bool]) -> Bool {
  if kind is none {
    return decision.is_winner(@matchers.value, hinted, none, stream)
  }

  any index, declared in @kinds.value {
    identical(some(declared), kind) and decision.is_winner(@matchers.value, hinted, index, stream)
  }
}

// Every stream that starts with the prefix has this kind.
pub spec fn Catalog.is_final(self, prefix: [u8], kind: Kind?, hinted: [Bool]) -> Bool {
  every stream: List<u8> {
    if appears_at(stream, prefix, 0) { @gives(stream, kind, hinted) }
  }
}

// A verdict is final. A need is for bytes that no verdict could do without, and it reaches all the
// way to where some format that's still in the running has something to check.
pub spec fn Catalog.is_right(self, answer: Answer<Kind>, prefix: [u8], hinted: [Bool]) -> Bool {
  match answer {
    :matched(kind) => @is_final(prefix, some(kind), hinted)
    :no_match => @is_final(prefix, none, hinted)
    :need(count) => count > 0 and every longer: List<u8> {
      if appears_at(longer, prefix, 0) and longer.size < prefix.size + count {
        @is_open(longer, hinted)
          and decision.waits_for(@matchers.value, hinted, longer, prefix.size + count)
      }
    }
  }
}

// No verdict would be right for every stream that starts with the prefix.
pub spec fn Catalog.is_open(self, prefix: [u8], hinted: [Bool]) -> Bool {
  every kind: Kind? { not @is_final(prefix, kind, hinted) }
}

// The format at this position matches the stream.
pub spec fn Catalog.matches(self, index: Int, stream: [u8]) -> Bool {
  @matchers.value.get(index) is some(matcher) and matcher.accepts(stream)
}

// The overlap names two kinds truly and in the order that its example gives, says rightly whether
// they tie, and has an example that matches both and is as short as any.
pub spec fn Catalog.is_real<Kind: Owned + Equal>(self, overlap: Overlap<Kind>) -> Bool {
  (winner, loser) = (overlap.winner, overlap.loser)
  @matches(winner.index, overlap.example)
    and @matches(loser.index, overlap.example)
    and identical(@kinds.value.get(winner.index), some(winner.kind))
    and identical(@kinds.value.get(loser.index), some(loser.kind))
    and winner.kind != loser.kind
    and decision.would_beat(@matchers.value, no_hint, winner.index, loser.index, overlap.example)
    and @matchers.value.get(winner.index) is some(first)
    and @matchers.value.get(loser.index) is some(second)
    and overlap.is_tie == (first.priority == second.priority)
    and every stream: List<u8> {
      if first.accepts(stream) and second.accepts(stream) { overlap.example.size <= stream.size }
    }
}

pub spec fn Catalog.can_confuse<Kind: Owned + Equal>(self, a: Int, b: Int) -> Bool {
  @kinds.value.get(a) != @kinds.value.get(b)
    and any stream: List<u8> { @matches(a, stream) and @matches(b, stream) }
}

pub spec fn Catalog.is_accounted_for<Kind: Owned + Equal>(
  self,
  a: Int,
  b: Int,
  overlaps: [Overlap<Kind>],
) -> Bool {
  not @can_confuse(a, b) or any overlap in overlaps { overlap.is_between(a, b) }
}

pub spec fn Overlap.is_between(self, a: Int, b: Int) -> Bool {
  (@winner.index == a and @loser.index == b) or (@winner.index == b and @loser.index == a)
}

pub spec fn Overlap.earlier(self) -> Int { min(@winner.index, @loser.index) }

pub spec fn Overlap.later(self) -> Int { max(@winner.index, @loser.index) }

pub spec fn Overlap.is_before(self, earlier: Int, later: Int) -> Bool {
  @later() < later or (@later() == later and @earlier() < earlier)
}

// In the order of the later format, and then of the earlier one, with no pair twice.
pub spec fn are_in_order<Kind: Owned>(overlaps: [Overlap<Kind>]) -> Bool {
  every j, next in overlaps {
    every i in 0..j { overlaps[i].is_before(next.earlier(), next.later()) }
  }
}

spec fn stands_for<Kind: Owned>(matcher: Matcher, format: Format<Kind>) -> Bool {
  matcher.priority == format.priority and matcher.rules == format.rules
}

spec fn has_one_priority_per_kind<Kind: Owned>(kinds: [Kind], matchers: [Matcher]) -> Bool {
  every i, a in matchers {
    every j, b in matchers {
      a.priority == b.priority or not identical(kinds.get(i), kinds.get(j))
    }
  }
}

// The context's hint is for this catalog's kinds, and its scans are true to the prefix.
spec fn Catalog.can_use(self, context: Context, prefix: [u8]) -> Bool {
  @hints_whole_kinds(context.hinted) and context.can_be_trusted(@matchers.value, prefix)
}

// All of a kind's formats are hinted, or none is. Otherwise a kind could be kept waiting for
// itself.
spec fn Catalog.hints_whole_kinds(self, hinted: [Bool]) -> Bool {
  every i, a in @kinds.value {
    every j, b in @kinds.value {
      decision.is_of_hinted_kind(hinted, i) == decision.is_of_hinted_kind(hinted, j)
        or not identical(a, b)
    }
  }
}

// The format's rules can be used, and no earlier format gives its kind another priority.
spec fn is_acceptable<Kind: Owned + Equal>(formats: [Format<Kind>], index: Int) -> Bool {
  format = formats.get(index) else return false
  are_usable(format.rules) and every other in formats[..index] {
    other.kind != format.kind or other.priority == format.priority
  }
}

spec fn has_problem<Kind: Owned + Equal>(
  formats: [Format<Kind>],
  index: Size,
  problem: Problem,
) -> Bool {
  format = formats.get(index) else return false
  match problem {
    :bad_rule(at, flaw) => format.rules.get(at)?.flaw() == flaw
    :second_roaming_rule(at) => roams_again(format.rules, at)
    :contradiction => every stream: List<u8> { not all_hold(format.rules, stream) }
    :two_priorities(at) => at < index
      and formats.get(at) is some(other)
      and other.kind == format.kind
      and other.priority != format.priority
  }
}
