// Chooses among signatures, which it names by their positions.
import ./signature { Signature }

// Whether `a` wins if both match. Between equal priorities the one that ends first wins, so that a
// tie never has to wait for more bytes.
pub fn outranks(signatures: [Signature], a: Size, b: Size) -> Bool {
  require a < signatures.size, b < signatures.size

  first = signatures[a]
  second = signatures[b]
  if first.priority != second.priority { return first.priority > second.priority }
  if first.size != second.size { return first.size < second.size }
  a < b
}

// The signature that wins if the stream ends after these bytes.
pub fn winner(signatures: [Signature], bytes: [u8]) -> Size? {
  claim is_winner(signatures, result, bytes)

  var best: Size? = none
  for index, signature in signatures {
    if best is some(leader) and outranks(signatures, leader, index) { continue }
    if signature.matches(bytes) { best = index }
  }

  best
}

// Once `leader` is the winner so far, how long the stream has to get before anything that could
// beat it can change. It's none if nothing could, which makes the leader final.
pub fn next_size(signatures: [Signature], leader: Size?, prefix: [u8]) -> Size? {
  proved require is_winner(signatures, leader, prefix)
  claim if result is none {
    every stream: List<u8> {
      if appears_at(stream, prefix, 0) { is_winner(signatures, leader, stream) }
    }
  }

  claim if result is some(size) {
    prefix.size < size and every longer: List<u8> {
      if appears_at(longer, prefix, 0) and longer.size < size {
        is_winner(signatures, leader, longer) and has_threat(signatures, leader, longer)
      }
    }
  }

  claim if result is some(size) {
    every longer: List<u8> {
      if appears_at(longer, prefix, 0) and longer.size < size {
        waits_for(signatures, longer, size)
      }
    }
  }

  var soonest: Size? = none
  for index, signature in signatures {
    invariant every rival in 0..index {
      if is_threat(signatures, rival, leader, prefix) {
        soonest is some(size) and size <= signatures[rival].size
      }
    }

    invariant if soonest is some(size) {
      prefix.size < size and any rival in 0..index {
        would_beat(signatures, rival, leader)
          and signatures[rival].survives_until(prefix, size)
          and signatures[rival].stops_at(size)
          and size <= signatures[rival].size
      }
    }

    if leader is some(best) and not outranks(signatures, index, best) { continue }
    next = signature.next_size(prefix) else continue
    soonest = min(next, soonest else next)
  }

  soonest
}

// The claims are written in terms of these definitions.

// Whether the signature at `rival` comes before `leader` in the order of priority, size and
// position. Anything comes before no leader.
pub spec fn would_beat(signatures: [Signature], rival: Int, leader: Size?) -> Bool {
  best = leader else return true
  a = signatures.get(rival) else return false
  b = signatures.get(best) else return false
  a.priority > b.priority
    or (a.priority == b.priority and (a.size < b.size or (a.size == b.size and rival < best)))
}

// The choice matches the stream, and nothing that would beat it does.
pub spec fn is_winner(signatures: [Signature], choice: Size?, stream: [u8]) -> Bool {
  (if choice is some(index) {
    index < signatures.size and signatures[index].accepts(stream)
  })
    and every rival, signature in signatures {
      not (would_beat(signatures, rival, choice) and signature.accepts(stream))
    }
}

spec fn is_threat(signatures: [Signature], rival: Int, leader: Size?, prefix: [u8]) -> Bool {
  signatures.get(rival) is some(signature)
    and would_beat(signatures, rival, leader)
    and signature.can_match(prefix)
}

// Something that would beat the leader can still match.
pub spec fn has_threat(signatures: [Signature], leader: Size?, prefix: [u8]) -> Bool {
  any rival in 0..signatures.size { is_threat(signatures, rival, leader, prefix) }
}

// A signature that has something to check at this size can still match, and has a higher priority
// than any that has matched.
pub spec fn waits_for(signatures: [Signature], prefix: [u8], size: Int) -> Bool {
  any rival in signatures {
    rival.stops_at(size) and rival.can_match(prefix) and every matched in signatures {
      if matched.accepts(prefix) { matched.priority < rival.priority }
    }
  }
}
