// Lemmas that build a stream, to show that a signature really can match.
part of signature

// Whatever follows `head`, the fields that start inside it fit.
spec fn is_good_start(fields: [Field], head: [u8]) -> Bool {
  every stream: List<u8> {
    if appears_at(stream, head, 0) { search.fit_between(fields, 0, head.size, stream) }
  }
}

// A good start can be completed with the rest of any stream that fits.
pub proof fn good_start_can_match(signature: Signature, head: [u8]) {
  require head.size <= max_size and is_good_start(signature.fields, head)
  claim signature.can_match(head)

  prove every tail: List<u8> {
    if all_fit(signature.fields, tail) { signature.can_match(head) }
  } by {
    spec whole = patched(tail, head, 0, head.size)
    prove search.fit_between(signature.fields, 0, head.size, whole)
    prove every field in signature.fields {
      if field.offset >= head.size { field.fits(whole) }
    } by {
      patch_keeps_fields([field], tail, head, 0, head.size)
    }
  }
}

// What fits the rest can follow any bytes that stop short of it.
pub proof fn rest_can_follow(
  signature: Signature,
  prefix: [u8],
  rest: Rest,
  head: [u8],
  tail: [u8],
) {
  require signature.leaves(prefix, rest) and rest.fits(tail)
  require appears_at(head, prefix, 0) and head.size <= max_size
  require if rest.next_look() is some(at) { head.size <= at }

  spec whole = patched(tail, head, 0, head.size)
  claim appears_at(whole, head, 0) and signature.accepts(whole)

  patch_keeps_fields(rest.cut, tail, head, 0, head.size)
  patch_keeps_fields(rest.later, tail, head, 0, head.size)
}

proof fn survives_a_gap(signature: Signature, prefix: [u8], rest: Rest, next: Int) {
  require signature.leaves(prefix, rest) and signature.can_match(prefix)
  require if rest.next_look() is some(at) { next <= at + 1 }
  claim signature.survives_until(prefix, next)

  prove every tail: List<u8> {
    every longer: List<u8> {
      if rest.fits(tail) and appears_at(longer, prefix, 0) and longer.size < next {
        signature.can_match(longer)
      }
    }
  } by {
    rest_can_follow(signature, prefix, rest, longer, tail)
  }
}

proof fn survives_by_run(signature: Signature, prefix: [u8], cut: [Field], run: [u8]) {
  require prefix.size + run.size <= max_size
  require search.leads_to(signature.fields, cut, prefix.size, run, [])
  require every stream: List<u8> {
    if appears_at(stream, prefix, 0) and all_fit(cut, stream) {
      search.fit_between(signature.fields, 0, prefix.size, stream)
    }
  }

  claim signature.can_match(prefix)

  good_start_can_match(signature, prefix + run)
}

// The bytes past a signature's end make no difference to it.
pub proof fn prefix_decides(signature: Signature, prefix: [u8], stream: [u8]) {
  require appears_at(stream, prefix, 0) and signature.size <= prefix.size
  claim signature.accepts(prefix) == signature.accepts(stream)
}

proof fn some_stream_meets(a: Signature, b: Signature, patches: [search.Patch]) {
  require search.are_apart(patches)
  require every stream: List<u8> {
    if search.has_patches(stream, patches) {
      all_fit(a.fields, stream) and all_fit(b.fields, stream)
    }
  }

  claim any stream: List<u8> { a.accepts(stream) and b.accepts(stream) }

  spec short = search.laid_out(patches)
  padding_keeps_fields(a.fields, short)

  // The stream that was laid out may stop short of either signature's end.
  prove a.accepts(padded(short)) and b.accepts(padded(short))
}

proof fn some_stream_is_long_enough(signature: Signature, masked: Masked, place: Size) {
  require is_placed(masked, place) and can_hold_both(signature.fields, masked, place)

  spec goal = any stream: List<u8> { signature.accepts(stream) and masked.is_at(stream, place) }
  claim goal

  prove every short: List<u8> {
    if all_fit(signature.fields, short) and masked.is_at(short, place) { goal }
  } by {
    padding_keeps_fields(signature.fields, short)
  }
}
