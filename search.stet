// Finds bytes that satisfy many fields at once, however they overlap.
//
// The search goes forward a byte at a time. All that matters about the bytes so far is what they
// leave open of the fields that have started, so it keeps one way of reaching each such state. It
// never backtracks, and so a chain of overlapping fields doesn't take exponential time.
import ./field { Field }

// Some bytes, and where they go in a stream.
pub data Patch { offset: Size, bytes: List<u8> }

// Patches, in order, that make any stream satisfy all of the fields, or none if no stream can. The
// fields have to be in order of offset. The gaps between them cost nothing.
pub fn solve(fields: [Field]) -> List<Patch>? {
  var patches = List<Patch>(), done: Size = 0
  for field in fields {
    if field.offset < done { continue }
    bytes = try solve_run(fields, [], field.offset)
    done = field.offset + bytes.size
    patches.push(Patch { offset: field.offset, bytes })
  }

  patches
}

// Finds bytes to put at `start` that satisfy `open`, whose fields all start there, and each of
// `fields` that starts among those bytes. It stops as soon as nothing is left open, since what
// comes after that doesn't depend on them.
pub fn solve_run(fields: [Field], open: [Field], start: Size) -> List<u8>? {
  var routes = Map<List<Field>, List<u8>>(), offset = start
  routes[open] = []
  while not routes.is_empty() {
    starting = starting_at(fields, offset)
    var longer = Map<List<Field>, List<u8>>()
    for left_open, bytes in routes {
      due = left_open + starting
      for value in 0..256 {
        byte = u8(value)
        rest = advance(due, byte) else continue
        if rest.is_empty() { return bytes + [byte] }
        if not longer.has(rest) { longer[rest] = bytes + [byte] }
      }
    }

    routes = longer
    offset += 1
  }

  none
}

fn starting_at(fields: [Field], offset: Int) -> [Field] {
  later = fields[fields.partition_point(field => field.offset < offset)..]
  later[..later.partition_point(field => field.offset <= offset)]
}

// What's left open of fields that all start with this byte, or none if one of them refuses it.
fn advance(fields: [Field], byte: u8) -> List<Field>? {
  var open = List<Field>()
  for field in fields {
    match field.after(byte) {
      :refused => return none
      :accepted => {}
      :depends_on(rest) => open.push(rest)
    }
  }

  open
}

// `size` bytes that have these patches, with zeros between them.
pub fn lay_out(patches: [Patch], size: Size) -> List<u8> {
  var bytes = List<u8>()
  for patch in patches {
    bytes.grow_to(patch.offset, 0)
    bytes.extend(patch.bytes)
  }

  bytes.grow_to(size, 0)
  bytes
}
