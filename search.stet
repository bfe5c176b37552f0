// Finds bytes that satisfy many fields at once, however they overlap.
//
// The search goes forward a byte at a time. All that matters about the bytes so far is what they
// leave open of the fields that have started, so it keeps one way of reaching each such state. It
// never backtracks, and so a chain of overlapping fields doesn't take exponential time. It skips
// each value of a byte that can do no better than a lower one.
part proofs/search

import ./field { Field, all_fit, byte_at }
import ./rule { max_size }

// Some bytes, and where they go in a stream.
pub data Patch { offset: Size, bytes: List<u8> }

// Patches, in order, that make any stream satisfy all of the fields, or none if no stream can. The
// fields have to be in order of offset. The gaps between them cost nothing.
pub fn solve(fields: [Field]) -> List<Patch>? {
  proved require is_in_order(fields)
  claim if result is none {
    every stream: List<u8> { not all_fit(fields, stream) }
  }

  claim if result is some(found) {
    are_apart(found) and every stream: List<u8> {
      if has_patches(stream, found) { all_fit(fields, stream) }
    }
  }

  // No patch reaches further than the fields do.
  claim every limit: Size {
    if all_end_by(fields, limit) and result is some(found) {
      every patch in found { patch.end() <= limit }
    }
  }

  var patches = List<Patch>(), done: Size = 0
  for index, field in fields {
    invariant are_apart(patches) and every patch in patches { patch.end() <= done }
    invariant every earlier in fields[..index] { earlier.offset < done }
    invariant every stream: List<u8> {
      if has_patches(stream, patches) { fit_between(fields, 0, done, stream) }
    }

    if field.offset < done { continue }
    bytes = try solve_run(fields, [], field.offset)
    done = field.offset + bytes.size
    patches.push(Patch { offset: field.offset, bytes })
  }

  patches
}

// Finds bytes to put at `start` that satisfy `open`, whose fields all start there, and each of
// `fields` that starts among those bytes. It stops as soon as nothing is left open, since what
// comes after that doesn't depend on them.
pub fn solve_run(fields: [Field], open: [Field], start: Size) -> List<u8>? {
  proved require is_in_order(fields) and start < max_size and all_start_at(open, start)
  claim if result is none {
    every stream: List<u8> { not (all_fit(open, stream) and all_fit(fields, stream)) }
  }

  claim if result is some(found) {
    found.size > 0 and start + found.size <= max_size and leads_to(fields, open, start, found, [])
  }

  claim every limit: Size {
    if is_limit(limit, fields, open, start) and result is some(found) {
      start + found.size <= limit
    }
  }

  var routes = Map<List<Field>, List<u8>>(), offset = start
  routes[open] = []
  while not routes.is_empty() {
    invariant offset <= max_size and (routes.is_empty() or offset < max_size)
    invariant are_sound(routes, fields, open, start, offset)
    invariant stay_within_limits(routes, fields, open, start, offset)
    invariant every stream: List<u8> {
      if all_fit(open, stream) and all_fit(fields, stream) { covers(routes, stream) }
    }

    decreases max_size - offset

    starting = starting_at(fields, offset)
    var longer = Map<List<Field>, List<u8>>()
    for left_open, bytes in routes {
      invariant longer.is_empty() or offset + 1 < max_size
      invariant are_sound(longer, fields, open, start, offset + 1)
      invariant stay_within_limits(longer, fields, open, start, offset + 1)
      invariant every stream: List<u8> {
        every done, _ in routes {
          if not _rest.has(done) and all_fit(done, stream) and all_fit(starting, stream) {
            covers(longer, stream)
          }
        }
      }

      spec before = longer
      due = left_open + starting
      var value = 0
      while value < 256 {
        invariant longer.is_empty() or offset + 1 < max_size
        invariant are_sound(longer, fields, open, start, offset + 1)
        invariant stay_within_limits(longer, fields, open, start, offset + 1)
        invariant every stream: List<u8> {
          if covers(before, stream) or (all_fit(due, stream) and byte_at(stream, offset) < value) {
            covers(longer, stream)
          }
        }

        decreases 256 - value

        byte = u8(value)
        value = next_to_try(due, byte)
        rest = advance(due, byte) else continue
        if rest.is_empty() { return bytes + [byte] }
        if not longer.has(rest) { longer[rest] = bytes + [byte] }
      }
    }

    routes = longer
    offset += 1
  }

  none
}

fn starting_at(fields: [Field], offset: Int) -> [Field] {
  proved require is_in_order(fields)
  claim all_start_at(result, offset)
  claim every limit: Size {
    if all_end_by(fields, limit) { all_end_by(result, limit) }
  }

  claim every stream: List<u8> {
    all_fit(result, stream) == fit_between(fields, offset, offset + 1, stream)
  }

  later = fields[fields.partition_point(field => field.offset < offset)..]
  later[..later.partition_point(field => field.offset <= offset)]
}

// What's left open of fields that all start with this byte, or none if one of them refuses it.
fn advance(fields: [Field], byte: u8) -> List<Field>? {
  claim every offset: Size {
    if all_start_at(fields, offset) and result is some(left) { all_start_at(left, offset + 1) }
  }

  claim every limit: Size {
    if all_end_by(fields, limit) and result is some(left) { all_end_by(left, limit) }
  }

  claim every offset: Size {
    every stream: List<u8> {
      if all_start_at(fields, offset) and byte_at(stream, offset) == byte {
        all_fit(fields, stream) == (result is some(left) and all_fit(left, stream))
      }
    }
  }

  claim every stream: List<u8> {
    (result is some(left) and all_fit(left, stream))
      == every field in fields { field.after(byte).fits(stream) }
  }

  var open = List<Field>()
  for field in fields {
    match field.after(byte) {
      :refused => return none
      :accepted => {}
      :depends_on(rest) => open.push(rest)
    }
  }

  open
}

// The next byte that could let through something that this one doesn't, or 256 if none could.
fn next_to_try(fields: [Field], byte: u8) -> Int {
  claim byte < result <= 256
  claim every offset: Size {
    every stream: List<u8> {
      if all_start_at(fields, offset)
          and byte <= byte_at(stream, offset) < result
          and all_fit(fields, stream) {
        advance(fields, byte) is some(left) and all_fit(left, stream)
      }
    }
  }

  var next = 256
  for field in fields { next = min(next, field.next_to_try(byte)) }
  next
}

// `size` bytes that have these patches, with zeros between them.
pub fn lay_out(patches: [Patch], size: Size) -> List<u8> {
  proved require are_apart(patches)
  claim result.size >= size and has_patches(result, patches)
  claim if every patch in patches { patch.end() <= size } { result.size == size }

  var bytes = List<u8>()
  for index, patch in patches {
    invariant every later in patches[index..] { bytes.size <= later.offset }

    bytes.grow_to(patch.offset, 0)
    bytes.extend(patch.bytes)
  }

  bytes.grow_to(size, 0)
  bytes
}

// The claims are written in terms of these definitions.

pub spec fn is_in_order(fields: [Field]) -> Bool {
  every j in 0..fields.size {
    every i in 0..j { fields[i].offset <= fields[j].offset }
  }
}

pub spec fn all_start_at(fields: [Field], offset: Int) -> Bool {
  every field in fields { field.offset == offset }
}

pub spec fn all_end_by(fields: [Field], limit: Int) -> Bool {
  every field in fields { field.offset + field.size <= limit }
}

// Neither a run's first byte nor any of its fields is past this size.
pub spec fn is_limit(limit: Int, fields: [Field], open: [Field], start: Int) -> Bool {
  start < limit and all_end_by(fields, limit) and all_end_by(open, limit)
}

// Whether the stream satisfies the fields that start in `from..to`.
pub spec fn fit_between(fields: [Field], from: Int, to: Int, stream: [u8]) -> Bool {
  every field in fields {
    if from <= field.offset < to { field.fits(stream) }
  }
}

spec fn Patch.end(self) -> Int { @offset + @bytes.size }

pub spec fn are_apart(patches: [Patch]) -> Bool {
  (every patch in patches { patch.end() <= max_size }) and every j in 0..patches.size {
    every i in 0..j { patches[i].end() <= patches[j].offset }
  }
}

pub spec fn has_patches(stream: [u8], patches: [Patch]) -> Bool {
  every patch in patches { appears_at(stream, patch.bytes, patch.offset) }
}

// With `bytes` at `start`, satisfying `left` is enough for `open` and the fields that start among
// those bytes.
pub spec fn leads_to(
  fields: [Field],
  open: [Field],
  start: Int,
  bytes: [u8],
  left: [Field],
) -> Bool {
  every stream: List<u8> {
    if appears_at(stream, bytes, start) and all_fit(left, stream) {
      all_fit(open, stream) and fit_between(fields, start, start + bytes.size, stream)
    }
  }
}

// Each route has got as far as `offset`, and its bytes lead to its state.
spec fn are_sound(
  routes: Map<List<Field>, List<u8>>,
  fields: [Field],
  open: [Field],
  start: Int,
  offset: Int,
) -> Bool {
  every left, bytes in routes {
    start + bytes.size == offset
      and all_start_at(left, offset)
      and leads_to(fields, open, start, bytes, left)
  }
}

// No route has passed the end of the fields, and nor has anything that it leaves open.
spec fn stay_within_limits(
  routes: Map<List<Field>, List<u8>>,
  fields: [Field],
  open: [Field],
  start: Int,
  offset: Int,
) -> Bool {
  every limit: Size {
    every left, _ in routes {
      if is_limit(limit, fields, open, start) { offset < limit and all_end_by(left, limit) }
    }
  }
}

// Some route's state allows the stream.
spec fn covers(routes: Map<List<Field>, List<u8>>, stream: [u8]) -> Bool {
  any left, _ in routes { all_fit(left, stream) }
}
