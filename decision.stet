// Chooses among signatures, which it names by their positions.
import ./signature { Signature }

// Whether `a` wins if both match. Between equal priorities the one that ends first wins, so that a
// tie never has to wait for more bytes.
pub fn outranks(signatures: [Signature], a: Size, b: Size) -> Bool {
  require a < signatures.size, b < signatures.size

  first = signatures[a]
  second = signatures[b]
  if first.priority != second.priority { return first.priority > second.priority }
  if first.size != second.size { return first.size < second.size }
  a < b
}

// The signature that wins if the stream ends after these bytes.
pub fn winner(signatures: [Signature], bytes: [u8]) -> Size? {
  var best: Size? = none
  for index, signature in signatures {
    if best is some(leader) and outranks(signatures, leader, index) { continue }
    if signature.matches(bytes) { best = index }
  }

  best
}

// Once `leader` is the winner so far, how long the stream has to get before anything that could
// beat it can change. It's none if nothing could, which makes the leader final.
pub fn next_size(signatures: [Signature], leader: Size?, prefix: [u8]) -> Size? {
  var soonest: Size? = none
  for index, signature in signatures {
    if leader is some(best) and not outranks(signatures, index, best) { continue }
    next = signature.next_size(prefix) else continue
    soonest = min(next, soonest else next)
  }

  soonest
}
