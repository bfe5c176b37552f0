fn roaming(first: Int, last: Int, step: Int) -> Rule {
  masked = Masked { pattern: "AB".bytes, mask: [0xff, 0xff] }
  Rule { offset: first, test: :roaming(Roaming { masked, last, step }) }
}

fn flaw_of(first: Int, last: Int, step: Int) -> Flaw? { roaming(first, last, step).flaw() }

test flaw_of {
  3, 3, 1                             => none
  0, 4095, 1                          => none
  0, 8191, 2                          => none
  0, 4096, 1                          => :too_many_places
  0, 8192, 2                          => :too_many_places
  0, Int.max_value(), 1               => :too_many_places
  5, 4, 1                             => :last_before_first
  0, Int.min_value(), 1               => :last_before_first
  0, 4, 0                             => :bad_step
  0, 4, -1                            => :bad_step
  -1, 4, 1                            => :bad_offset
  Int.min_value(), Int.max_value(), 1 => :bad_offset
  max_size - 9, max_size - 2, 1       => none
  max_size - 9, max_size - 1, 1       => :bad_offset
  0, Int.max_value(), Int.max_value() => :bad_offset
}

test "a last offset that isn't a place may be out of reach" {
  expect flaw_of(max_size - 4, max_size - 1, 2) is none
  expect flaw_of(1, Int.max_value(), Int.max_value()) is none
}

test "the places are the first offset and each step, up to and including the last" {
  expect roaming(8, 30, 4).places() == [8, 12, 16, 20, 24, 28]
  expect roaming(2, 4, 1).places() == [2, 3, 4]
  expect roaming(1, Int.max_value(), Int.max_value()).places() == [1]
  expect roaming(0, 8191, 2).places().size == 4096
}
