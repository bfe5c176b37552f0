// Tells whether a pattern can be laid over fields that agree with each other.
//
// Fields that share bytes make a run, and one run's bytes don't matter to another. So this only
// looks at the runs that the pattern touches, one at a time, however many fields there are.
import ./field { Field, all_fit }
import ./rule { Masked, max_size }
import ./search

// Whether some stream satisfies the fields, and has the pattern at this place.
pub fn can_overlay(fields: [Field], pattern: Masked, place: Size) -> Bool {
  proved require search.is_in_order(fields) and any stream: List<u8> { all_fit(fields, stream) }
  proved require pattern.mask.size == pattern.size() and place + pattern.size() <= max_size
  claim result == any stream: List<u8> { all_fit(fields, stream) and pattern.is_at(stream, place) }

  start = run_start(fields, place)
  var rest = fields[fields.partition_point(field => field.offset < start)..]
  while not rest.is_empty() and rest[0].offset < place + pattern.size() {
    decreases rest.size

    (count, end) = rest_of_run(rest, rest[0].end())
    if not run_allows(rest[..count], end, pattern, place) { return false }
    rest = rest[count..]
  }

  true
}

// The same for fields that the pattern is known to agree with, once `cut` is put in front of them.
// Those all start at one byte, so only their run is in doubt.
pub fn can_overlay_cut(cut: [Field], later: [Field], pattern: Masked, place: Size) -> Bool {
  (count, end) = rest_of_run(later, cut[0].offset + 4)
  search_run(cut + later[..count], end, pattern, place)
}

// Where the run that has this byte starts, or the byte's own offset if no run has it.
fn run_start(fields: [Field], at: Size) -> Size {
  var start = at
  for field in reverse fields[..fields.partition_point(field => field.offset < at)] {
    // No field has more than four bytes.
    if field.offset + 4 <= start { break }
    if field.end() > start { start = field.offset }
  }

  start
}

// How many of the fields belong to a run that reaches at least this far, and where it ends.
fn rest_of_run(fields: [Field], reach: Size) -> (Size, Size) {
  var end = reach
  for index, field in fields {
    if field.offset >= end { return (index, end) }
    end = max(end, field.end())
  }

  (fields.size, end)
}

// Whether some bytes satisfy the run, and agree with the part of the pattern that's over it.
inline fn run_allows(run: [Field], end: Size, pattern: Masked, place: Size) -> Bool {
  start = run[0].offset
  if end == start + 1 and start >= place {
    // Most runs are one byte, and the first guess at it saves a search.
    (bits, mask) = (pattern.pattern[start - place], pattern.mask[start - place])
    var wanted: u8 = 0
    for field in run { wanted |= u8(field.low) }
    guess = (bits & mask) | (wanted & ~mask)
    if run.all(field => field.low <= (guess & field.mask) <= field.high) { return true }
  }

  search_run(run, end, pattern, place)
}

fn search_run(run: [Field], end: Size, pattern: Masked, place: Size) -> Bool {
  var fields = copy run
  for at in max(run[0].offset, place)..min(end, place + pattern.size()) {
    fields.push(Field.of_byte(at, pattern.pattern[at - place], pattern.mask[at - place]))
  }

  fields.sort_by(field => field.offset)
  search.solve(fields) is not none
}
