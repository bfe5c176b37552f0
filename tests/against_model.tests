import sniffer { Answer, BadFormat, Problem }
import ./model { Kind, Plan, Plans, Shape, alphabet, catalog_of, longest, streams, usable }
import ./model { RoamingPlan, RoamingPlans, model_answer, model_kind, model_winner, usable_roaming }

fn check_refusal(shape: Shape) {
  if shape.is_possible() {
    expect catalog_of([shape]) succeeds
  } else {
    expect catalog_of([shape]) fails BadFormat { index: 0, problem: :contradiction }
  }
}

test "a format is refused exactly if no stream matches it" (plan: Plan) {
  check_refusal(plan.shape())
}

test "a roaming format is refused exactly if no place is left" (plan: RoamingPlan) {
  check_refusal(plan.shape())
}

test "a refusal names the first format that can't be used" (drawn: Plans) {
  shapes = drawn.map(plan => plan.shape())
  for index, shape in shapes {
    clash = shapes[..index].find_where(
      other => other.kind == shape.kind and other.priority != shape.priority
    )
    if clash is none and shape.is_possible() { continue }
    expected: Problem = if clash is some(other) { :two_priorities(other) } else { :contradiction }
    expect catalog_of(shapes) fails refusal and refusal == BadFormat { index, problem: expected }
    return
  }

  expect catalog_of(shapes) succeeds
}

fn check_kinds(shapes: [Shape]) {
  catalog = catalog_of(shapes)
  for stream in streams {
    expect catalog.identify(stream) == model_kind(shapes, stream)
  }
}

test "every stream is identified as the model says" (drawn: Plans) { check_kinds(usable(drawn)) }

test "every stream is identified as the model says, when rules roam" (drawn: RoamingPlans) {
  check_kinds(usable_roaming(drawn))
}

test "every stream is identified as the model says, with a hint" (
  drawn: RoamingPlans,
  hint: Kind?,
) {
  shapes = usable_roaming(drawn)
  catalog = catalog_of(shapes)
  for stream in streams {
    expect catalog.identify_with_hint(stream, hint) == model_kind(shapes, stream, hint)
  }
}

test "a hint wins if nothing of a higher priority matches, and otherwise changes nothing" (
  drawn: RoamingPlans,
) {
  shapes = usable_roaming(drawn)
  catalog = catalog_of(shapes)
  for stream in streams {
    matching = shapes.filter(shape => shape.matches(stream))
    top = matching.map(shape => shape.priority).max()
    for hint in Kind.all {
      wins = matching.any(shape => shape.kind == hint and shape.priority == top)
      expected: Kind? = if wins { hint } else { catalog.identify(stream) }
      expect catalog.identify_with_hint(stream, hint) == expected
    }
  }
}

// For each stream, how many more bytes it takes at the least until all that could follow agree on
// the kind.
fn distances_to_verdict(shapes: [Shape], hint: Kind?) -> Map<List<u8>, Int> {
  kinds = Map.of(streams, stream => (stream, model_kind(shapes, stream, hint)))
  var distances = Map<List<u8>, Int>()
  for stream in reverse streams {
    next = if stream.size == longest { [] } else { alphabet.map(byte => stream + [byte]) }
    is_final = next.all(longer => distances[longer] == 0 and kinds[longer] == kinds[stream])
    nearest = next.map(longer => distances[longer]).min()
    distances[stream] = if not is_final and nearest is some(distance) { distance + 1 } else { 0 }
  }

  distances
}

fn check_verdicts(shapes: [Shape]) {
  catalog = catalog_of(shapes)
  check_answers(shapes, none, stream => catalog.peek(stream))
}

fn check_answers(shapes: [Shape], hint: Kind?, answer_to: fn([u8]) -> Answer<Kind>) {
  for stream, distance in distances_to_verdict(shapes, hint) {
    match answer_to(stream) {
      :matched(kind) => expect distance == 0 and model_kind(shapes, stream, hint) == kind
      :no_match => expect distance == 0 and model_kind(shapes, stream, hint) is none
      :need(count) => expect 1 <= count <= distance
    }
  }
}

test "a verdict comes exactly when it's final, and no byte is asked for in vain" (drawn: Plans) {
  check_verdicts(usable(drawn))
}

test "a verdict comes exactly when it's final, when rules roam" (drawn: RoamingPlans) {
  check_verdicts(usable_roaming(drawn))
}

test "a verdict comes exactly when it's final, with a hint" (drawn: RoamingPlans, hint: Kind) {
  shapes = usable_roaming(drawn)
  catalog = catalog_of(shapes)
  check_answers(shapes, hint, stream => catalog.peek_with_hint(stream, hint))
}

fn check_needs(shapes: [Shape]) {
  catalog = catalog_of(shapes)
  for stream in streams { expect catalog.peek(stream) == model_answer(shapes, stream) }
}

test "a need reaches just to the next byte that's looked at, or to a format's end" (drawn: Plans) {
  check_needs(usable(drawn))
}

test "a roaming rule's need is that of its nearest place" (drawn: RoamingPlans) {
  check_needs(usable_roaming(drawn))
}

test "a need counts the formats that the hint could let win" (drawn: RoamingPlans, hint: Kind?) {
  shapes = usable_roaming(drawn)
  catalog = catalog_of(shapes)
  for stream in streams {
    expect catalog.peek_with_hint(stream, hint) == model_answer(shapes, stream, hint)
  }
}

fn check_audit(shapes: [Shape]) {
  overlaps = catalog_of(shapes).audit()
  var expected_count = 0
  for b in 0..shapes.size {
    for a in 0..b {
      if shapes[a].kind == shapes[b].kind { continue }
      pair = [shapes[a], shapes[b]]
      shortest = streams.first_where(bytes => pair.all(shape => shape.matches(bytes))) else continue
      overlap = overlaps.get(expected_count) else panic("formats {a} and {b} weren't reported")
      (winner, loser) = if model_winner(pair, overlap.example) == 0 { (a, b) } else { (b, a) }
      expected_count += 1

      expect (overlap.winner.index, overlap.loser.index) == (winner, loser)
      expect (overlap.winner.kind, overlap.loser.kind) == (shapes[winner].kind, shapes[loser].kind)
      expect pair.all(shape => shape.matches(overlap.example))
      expect overlap.example.size == shortest.size
      expect overlap.is_tie == (shapes[a].priority == shapes[b].priority)
    }
  }

  expect overlaps.size == expected_count
}

test "the audit reports just the pairs that some stream matches, in order" (drawn: Plans) {
  check_audit(usable(drawn))
}

test "the audit reports each pair once, at whatever places they match" (drawn: RoamingPlans) {
  check_audit(usable_roaming(drawn))
}
