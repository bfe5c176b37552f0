// Tells whether a pattern can be laid over fields that agree with each other.
//
// Fields that share bytes make a run, and one run's bytes don't matter to another. So this only
// looks at the runs that the pattern touches, one at a time, however many fields there are.
part proofs/overlay

import ./field { Field, all_fit, byte_at, max_field_size }
import ./rule { Masked, max_size }
import ./search

// Whether some stream satisfies the fields, and has the pattern at this place.
pub fn can_overlay(fields: [Field], masked: Masked, place: Size) -> Bool {
  proved require search.is_in_order(fields) and any stream: List<u8> { all_fit(fields, stream) }
  proved require is_placed(masked, place)
  claim result == can_hold_both(fields, masked, place)

  start = run_start(fields, place)
  var first = fields.partition_point(field => field.offset < start)
  spec var done = start
  while first < fields.size and fields[first].offset < place + masked.pattern.size {
    // This is why the runs can be checked one at a time.
    invariant can_overlay_up_to(fields, masked, place, done)
    invariant first <= fields.size and every index, field in fields {
      if index < first { field.end() <= done } else { field.offset >= done }
    }

    decreases fields.size - first

    (count, end) = rest_of_run(fields[first..], fields[first].end())
    run = fields[first..first + count]
    if not run_has_room_for(run, end, masked, place) { return false }
    proof passes_a_gap(fields, masked, place, done, run[0].offset)
    proof passes_a_run(fields, run, masked, place, run[0].offset, end)
    first += count
    spec done = end
  }

  proof passes_the_end(fields, masked, place)
  true
}

// The same for fields that the pattern is known to agree with, once `cut` is put in front of them.
// Those all start at one byte, so only their run is in doubt.
pub fn can_overlay_cut(cut: [Field], later: [Field], masked: Masked, place: Size) -> Bool {
  proved require cut.size > 0 and search.all_start_at(cut, cut[0].offset)
  proved require search.is_in_order(later)
    and every field in later { field.offset >= cut[0].offset }
  proved require is_placed(masked, place) and can_hold_both(later, masked, place)
  claim result == any stream: List<u8> {
    all_fit(cut, stream) and all_fit(later, stream) and masked.is_at(stream, place)
  }

  (count, end) = rest_of_run(later, cut[0].offset + max_field_size)
  run = cut + later[..count]
  if not search_run(run, end, masked, place) { return false }
  proof joins_a_cut(cut, later, run, masked, place, cut[0].offset, end)
  true
}

// Where the run that has this byte starts, or the byte's own offset if no run has it.
fn run_start(fields: [Field], at: Size) -> Size {
  proved require search.is_in_order(fields)
  claim result <= at and every field in fields { field.offset >= result or field.end() <= result }

  var start = at
  for field in reverse fields[..fields.partition_point(field => field.offset < at)] {
    if field.offset + max_field_size <= start { break }
    if field.end() > start { start = field.offset }
  }

  start
}

// How many of the fields belong to a run that reaches at least this far, and where it ends.
fn rest_of_run(fields: [Field], reach: Size) -> (Size, Size) {
  proved require search.is_in_order(fields)
  claim result.0 <= fields.size and result.1 >= reach and every index, field in fields {
    if index < result.0 { field.end() <= result.1 } else { field.offset >= result.1 }
  }

  var end = reach
  for index, field in fields {
    if field.offset >= end { return (index, end) }
    end = max(end, field.end())
  }

  (fields.size, end)
}

// Whether some bytes satisfy the run, and agree with the part of the pattern that's over it.
inline fn run_has_room_for(run: [Field], end: Size, masked: Masked, place: Size) -> Bool {
  proved require is_placed(masked, place)
    and run.size > 0
    and run[0].offset < place + masked.pattern.size
  proved require every field in run { field.is_inside(run[0].offset, end) }
  claim result == can_share(run, masked, place, run[0].offset, end)

  start = run[0].offset
  if end == start + 1 and start >= place {
    // Most runs are one byte, and the first guess at it saves a search.
    (bits, mask) = (masked.pattern[start - place], masked.mask[start - place])
    var wanted: u8 = 0
    for field in run { wanted |= u8(field.low) }
    guess = (bits & mask) | (wanted & ~mask)
    if run.all(field => field.low <= (guess & field.mask) <= field.high) {
      proof byte_is_enough(run, masked, place, start, guess)
      return true
    }
  }

  search_run(run, end, masked, place)
}

fn search_run(run: [Field], end: Size, masked: Masked, place: Size) -> Bool {
  proved require is_placed(masked, place) and run.size > 0
  claim result == can_share(run, masked, place, run[0].offset, end)

  var fields = copy run
  from = max(run[0].offset, place)
  for at in from..min(end, place + masked.pattern.size) {
    invariant every stream: List<u8> {
      all_fit(fields, stream)
        == (all_fit(run, stream) and has_part(stream, masked, place, from, at))
    }

    fields.push(Field.of_byte(at, masked.pattern[at - place], masked.mask[at - place]))
  }

  fields.sort_by(field => field.offset)
  patches = search.solve(fields) else return false
  proof search.some_stream_has(patches)
  true
}

// The claims are written in terms of these definitions.

pub spec fn is_placed(masked: Masked, place: Size) -> Bool {
  masked.mask.size == masked.pattern.size and place + masked.pattern.size <= max_size
}

pub spec fn can_hold_both(fields: [Field], masked: Masked, place: Size) -> Bool {
  any stream: List<u8> { all_fit(fields, stream) and masked.is_at(stream, place) }
}

// The stream has those of the pattern's bytes that fall in `from..to`.
spec fn has_part(stream: [u8], masked: Masked, place: Size, from: Int, to: Int) -> Bool {
  masked.mask.size == masked.pattern.size and every i, mask in masked.mask {
    if from <= place + i < to {
      (byte_at(stream, place + i) & mask) == (masked.pattern[i] & mask)
    }
  }
}

spec fn can_share(run: [Field], masked: Masked, place: Size, from: Int, to: Int) -> Bool {
  any stream: List<u8> {
    all_fit(run, stream) and has_part(stream, masked, place, from, to)
  }
}
