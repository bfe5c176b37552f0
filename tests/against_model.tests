import sniffer { BadFormat }
import ./model { Plan, Plans, catalog_of, model_winner, streams }

test "a format is refused exactly if no stream matches it" (plan: Plan) {
  if plan.is_possible() {
    expect catalog_of([plan]) succeeds
  } else {
    expect catalog_of([plan]) fails BadFormat { index: 0, problem: :contradiction }
  }
}

test "every stream is identified as the model says" (drawn: Plans) {
  plans = drawn.filter(plan => plan.is_possible())
  catalog = catalog_of(plans)
  for stream in streams {
    expect catalog.identify(stream) == model_winner(plans, stream)
  }
}
