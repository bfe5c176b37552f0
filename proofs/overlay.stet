// Lemmas that piece a stream together, from others that each satisfy a part of it.
part of overlay

// The longest stream that has the bytes of `patch` in `from..to`, and those of `base` elsewhere.
pub spec fn patched(base: [u8], patch: [u8], from: Int, to: Int) -> [u8] {
  opaque

  claim result.size == max_size
  claim every at in 0..max_size {
    result[at] == if from <= at < to { byte_at(patch, at) } else { byte_at(base, at) }
  }

  range_list(0, max_size).map(at => {
    if from <= at < to { byte_at(patch, at) } else { byte_at(base, at) }
  })
}

pub proof fn patch_keeps_fields(fields: [Field], base: [u8], patch: [u8], from: Int, to: Int) {
  require every field in fields {
    (field.is_inside(from, to) and field.fits(patch))
      or (field.is_outside(from, to) and field.fits(base))
  }

  claim all_fit(fields, patched(base, patch, from, to))
}

// The stream, and then zeros, so that it's long enough for any rule.
pub spec fn padded(stream: [u8]) -> [u8] { patched(stream, [], 0, 0) }

pub proof fn padding_keeps_fields(fields: [Field], stream: [u8]) {
  require all_fit(fields, stream)
  claim all_fit(fields, padded(stream))
}

// Some stream satisfies all of the fields, and has the pattern's bytes before this offset.
pub spec fn can_overlay_up_to(fields: [Field], masked: Masked, place: Size, to: Int) -> Bool {
  any stream: List<u8> {
    all_fit(fields, stream) and has_part(stream, masked, place, 0, to)
  }
}

proof fn passes_a_run(
  fields: [Field],
  run: [Field],
  masked: Masked,
  place: Size,
  from: Int,
  to: Int,
) {
  require is_placed(masked, place) and can_overlay_up_to(fields, masked, place, from)
  require can_share(run, masked, place, from, to)
  require every field in fields {
    field.is_outside(from, to) or (field.is_inside(from, to) and run.has(field))
  }

  claim can_overlay_up_to(fields, masked, place, to)

  prove every base: List<u8> {
    every patch: List<u8> {
      if all_fit(fields, base)
          and has_part(base, masked, place, 0, from)
          and all_fit(run, patch)
          and has_part(patch, masked, place, from, to) {
        can_overlay_up_to(fields, masked, place, to)
      }
    }
  } by {
    patch_keeps_fields(fields, base, patch, from, to)
  }
}

pub proof fn passes_a_gap(fields: [Field], masked: Masked, place: Size, from: Int, to: Int) {
  require is_placed(masked, place) and can_overlay_up_to(fields, masked, place, from)
  require every field in fields { field.is_outside(from, to) }
  claim can_overlay_up_to(fields, masked, place, to)

  prove has_part(repeated_byte(0, place) + masked.pattern, masked, place, from, to)

  passes_a_run(fields, [], masked, place, from, to)
}

pub proof fn passes_the_end(fields: [Field], masked: Masked, place: Size) {
  require is_placed(masked, place)
    and can_overlay_up_to(fields, masked, place, place + masked.pattern.size)
  claim can_hold_both(fields, masked, place)

  prove every base: List<u8> {
    if all_fit(fields, base) and has_part(base, masked, place, 0, place + masked.pattern.size) {
      can_hold_both(fields, masked, place)
    }
  } by {
    padding_keeps_fields(fields, base)
  }
}

proof fn joins_a_cut(
  cut: [Field],
  later: [Field],
  run: [Field],
  masked: Masked,
  place: Size,
  from: Int,
  to: Int,
) {
  require is_placed(masked, place) and can_share(run, masked, place, from, to)
  require can_hold_both(later, masked, place)
  require every field in cut { field.is_inside(from, to) and run.has(field) }
  require every field in later {
    field.is_outside(from, to) or (field.is_inside(from, to) and run.has(field))
  }

  spec goal = any stream: List<u8> {
    all_fit(cut, stream) and all_fit(later, stream) and masked.is_at(stream, place)
  }

  claim goal

  prove every base: List<u8> {
    every patch: List<u8> {
      if all_fit(later, base)
          and masked.is_at(base, place)
          and all_fit(run, patch)
          and has_part(patch, masked, place, from, to) {
        goal
      }
    }
  } by {
    patch_keeps_fields(later, base, patch, from, to)
  }
}

// One byte that passes the run and the pattern is all that it takes.
proof fn byte_is_enough(run: [Field], masked: Masked, place: Size, at: Size, byte: u8) {
  require is_placed(masked, place) and place <= at < place + masked.pattern.size
  require every field in run {
    field.is_inside(at, at + 1) and field.low <= (byte & field.mask) <= field.high
  }

  require (byte & masked.mask[at - place]) == (masked.pattern[at - place] & masked.mask[at - place])
  claim can_share(run, masked, place, at, at + 1)

  spec stream = repeated_byte(byte, at + 1)
  prove all_fit(run, stream) and has_part(stream, masked, place, at, at + 1)
}
