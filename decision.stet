// Chooses among formats, which it names by their positions. The loops over the formats are inline,
// with their callers, so that a call with an empty context gets a copy that does no work for a hint
// or a scan.
import ./context { Context }
import ./matcher { Matcher }
import ./progress
import ./rule { end_in, ends_alike }

// A format that matches a stream, and how many of the stream's bytes that took.
pub data Match { index: Size, priority: Int, is_hinted: Bool = false, end: Size }

// Between equal priorities the hinted kind wins. Then the match that ends first does, so that no
// other tie has to wait for more bytes.
pub fn Match.outranks(self, other: Match) -> Bool {
  if @priority != other.priority { return @priority > other.priority }
  if @is_hinted != other.is_hinted { return @is_hinted }
  if @end != other.end { return @end < other.end }
  @index < other.index
}

// The match that the format at this position would be, if it ended here.
inline fn match_of(matcher: Matcher, index: Size, context: Context, end: Size) -> Match {
  Match { index, priority: matcher.priority, is_hinted: context.is_hinted(index), end }
}

// The format that wins if the stream ends after these bytes.
pub inline fn winner(matchers: [Matcher], context: Context, bytes: [u8]) -> Size? {
  spec hinted = context.hinted

  proved require context.can_be_trusted(matchers, bytes)
  claim is_winner(matchers, hinted, result, bytes)

  var best: Match? = none
  for index, matcher in matchers {
    invariant if best is some(leader) {
      leader.index < index
        and matchers[leader.index].accepts(bytes)
        and leader.priority == matchers[leader.index].priority
        and leader.is_hinted == context.is_hinted(leader.index)
        and leader.end == end_in(matchers[leader.index].rules, bytes)
    }

    invariant every rival in 0..index {
      not (would_beat(matchers, hinted, rival, best?.index, bytes)
        and matchers[rival].accepts(bytes))
    }

    // No match ends before its fixed rules do.
    if best is some(leader) {
      if leader.outranks(match_of(matcher, index, context, matcher.fixed.size)) { continue }
    }

    end = progress.match_end(matcher, index, context, bytes) else continue
    found = match_of(matcher, index, context, end)
    if best is some(leader) and leader.outranks(found) { continue }
    best = found
  }

  best?.index
}

// Once `leader` is the winner so far, how long the stream has to get before anything that could
// beat it can change. It's none if nothing could, which makes the leader final.
pub inline fn next_size(
  matchers: [Matcher],
  context: Context,
  leader: Size?,
  prefix: [u8],
) -> Size? {
  spec hinted = context.hinted

  proved require context.can_be_trusted(matchers, prefix)
  proved require is_winner(matchers, hinted, leader, prefix)
  claim if result is none {
    every stream: List<u8> {
      if appears_at(stream, prefix, 0) { is_winner(matchers, hinted, leader, stream) }
    }
  }

  claim if result is some(size) {
    prefix.size < size and every longer: List<u8> {
      if appears_at(longer, prefix, 0) and longer.size < size {
        is_winner(matchers, hinted, leader, longer) and has_threat(matchers, hinted, leader, longer)
      }
    }
  }

  claim if result is some(size) {
    every longer: List<u8> {
      if appears_at(longer, prefix, 0) and longer.size < size {
        waits_for(matchers, hinted, longer, size)
      }
    }
  }

  var soonest: Size? = none
  for index, matcher in matchers {
    // This is why nothing can take the lead before `soonest`.
    invariant every rival in 0..index {
      if is_above(matchers, hinted, rival, leader) {
        not matchers[rival].can_match(prefix)
          or (soonest is some(size) and matchers[rival].cannot_match_before(prefix, size))
      }
    }

    invariant if soonest is some(size) {
      prefix.size < size and any rival in 0..matchers.size {
        is_above(matchers, hinted, rival, leader) and matchers[rival].is_due_until(prefix, size)
      }
    }

    // A format that hasn't matched yet would end after the leader, and so lose a tie that the hint
    // doesn't give it.
    if leader is some(best) and matcher.priority <= matchers[best].priority {
      is_favored = context.is_hinted(index) and not context.is_hinted(best)
      if not (is_favored and matcher.priority == matchers[best].priority) { continue }
    }

    next = progress.next_size(matcher, index, context, prefix) else continue
    soonest = min(next, soonest else next)
  }

  prove every longer: List<u8> {
    if appears_at(longer, prefix, 0) and (if soonest is some(size) { longer.size < size }) {
      is_winner(matchers, hinted, leader, longer)
    }
  } by {
    stays_ahead(matchers, hinted, leader, prefix, longer)
  }

  soonest
}

// Later bytes can only take the lead away by matching a higher priority, or the hinted kind.
proof fn stays_ahead(
  matchers: [Matcher],
  hinted: [Bool],
  leader: Size?,
  prefix: [u8],
  stream: [u8],
) {
  require is_winner(matchers, hinted, leader, prefix) and appears_at(stream, prefix, 0)
  require every rival, matcher in matchers {
    not (is_above(matchers, hinted, rival, leader) and matcher.accepts(stream))
  }

  claim is_winner(matchers, hinted, leader, stream)

  if leader is some(best) {
    ends_alike(matchers[best].rules, prefix, stream)
    prove every rival, matcher in matchers {
      not (would_beat(matchers, hinted, rival, leader, stream) and matcher.accepts(stream))
    } by {
      ends_alike(matcher.rules, prefix, stream)
    }
  }
}

// The claims are written in terms of these definitions.

// They take a list, `hinted`, that says of each format whether it's of the hinted kind.
pub const no_hint: List<Bool> = []

// Whether the format at `rival` comes before `leader` in the order of priority, the hint, where
// this stream first matches them, and position. Anything comes before no leader.
pub spec fn would_beat(
  matchers: [Matcher],
  hinted: [Bool],
  rival: Int,
  leader: Size?,
  stream: [u8],
) -> Bool {
  best = leader else return true
  a = matchers.get(rival) else return false
  b = matchers.get(best) else return false
  (a_end, b_end) = (end_in(a.rules, stream), end_in(b.rules, stream))
  if is_above(matchers, hinted, rival, best) { return true }
  a.priority == b.priority
    and is_of_hinted_kind(hinted, rival) == is_of_hinted_kind(hinted, best)
    and (a_end < b_end or (a_end == b_end and rival < best))
}

// The choice matches the stream, and nothing that would beat it does.
pub spec fn is_winner(matchers: [Matcher], hinted: [Bool], choice: Size?, stream: [u8]) -> Bool {
  (if choice is some(index) { index < matchers.size and matchers[index].accepts(stream) })
    and every rival, matcher in matchers {
      not (would_beat(matchers, hinted, rival, choice, stream) and matcher.accepts(stream))
    }
}

pub spec fn is_of_hinted_kind(hinted: [Bool], index: Int) -> Bool { hinted.get(index) == true }

// The rival has a higher priority than the leader, or the same one and only the rival is hinted.
// Anything is above no leader.
spec fn is_above(matchers: [Matcher], hinted: [Bool], rival: Int, leader: Size?) -> Bool {
  best = leader else return true
  a = matchers.get(rival) else return false
  b = matchers.get(best) else return false
  a.priority > b.priority
    or (a.priority == b.priority
      and is_of_hinted_kind(hinted, rival)
      and not is_of_hinted_kind(hinted, best))
}

// Something that would beat the leader can still match.
pub spec fn has_threat(matchers: [Matcher], hinted: [Bool], leader: Size?, prefix: [u8]) -> Bool {
  any rival, matcher in matchers {
    is_above(matchers, hinted, rival, leader) and matcher.can_match(prefix)
  }
}

// A format that has something to check at this size can still match, and is above any that has
// matched.
pub spec fn waits_for(matchers: [Matcher], hinted: [Bool], prefix: [u8], size: Int) -> Bool {
  any rival, matcher in matchers {
    matcher.waits_for(prefix, size) and every index, matched in matchers {
      if matched.accepts(prefix) { is_above(matchers, hinted, rival, index) }
    }
  }
}
