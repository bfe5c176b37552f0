import sniffer { BadFormat }
import ./model { Plan, Plans, alphabet, catalog_of, longest, model_winner, streams }

test "a format is refused exactly if no stream matches it" (plan: Plan) {
  if plan.is_possible() {
    expect catalog_of([plan]) succeeds
  } else {
    expect catalog_of([plan]) fails BadFormat { index: 0, problem: :contradiction }
  }
}

test "every stream is identified as the model says" (drawn: Plans) {
  plans = drawn.filter(plan => plan.is_possible())
  catalog = catalog_of(plans)
  for stream in streams {
    expect catalog.identify(stream) == model_winner(plans, stream)
  }
}

// For each stream, how many more bytes it takes at the least until all that could follow agree on
// the winner.
fn distances_to_verdict(plans: [Plan]) -> Map<List<u8>, Int> {
  winners = Map.of(streams, stream => (stream, model_winner(plans, stream)))
  var distances = Map<List<u8>, Int>()
  for stream in reverse streams {
    next = if stream.size == longest { [] } else { alphabet.map(byte => stream + [byte]) }
    is_final = next.all(longer => distances[longer] == 0 and winners[longer] == winners[stream])
    nearest = next.map(longer => distances[longer]).min()
    distances[stream] = if not is_final and nearest is some(distance) { distance + 1 } else { 0 }
  }

  distances
}

test "a verdict comes exactly when it's final, and no byte is asked for in vain" (drawn: Plans) {
  plans = drawn.filter(plan => plan.is_possible())
  catalog = catalog_of(plans)
  for stream, distance in distances_to_verdict(plans) {
    match catalog.peek(stream) {
      :matched(kind) => expect distance == 0 and model_winner(plans, stream) == kind
      :no_match => expect distance == 0 and model_winner(plans, stream) is none
      :need(count) => expect 1 <= count <= distance
    }
  }
}

test "the audit reports just the pairs that some stream matches, with examples" (drawn: Plans) {
  plans = drawn.filter(plan => plan.is_possible())
  overlaps = catalog_of(plans).audit()
  var expected_count = 0
  for b in 0..plans.size {
    for a in 0..b {
      pair = [plans[a], plans[b]]
      shortest = streams.first_where(bytes => pair.all(plan => plan.matches(bytes))) else continue
      (winner, loser) = if model_winner(pair, shortest) == 0 { (a, b) } else { (b, a) }
      expected_count += 1

      overlap = overlaps.first_where(
        found => found.winner.kind == winner and found.loser.kind == loser
      ) else panic("formats {a} and {b} weren't reported")
      expect pair.all(plan => plan.matches(overlap.example))
      expect overlap.example.size == shortest.size
      expect overlap.is_tie == (plans[a].priority == plans[b].priority)
    }
  }

  expect overlaps.size == expected_count
}
