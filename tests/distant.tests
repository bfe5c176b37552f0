// Distant offsets and long patterns. The model's world is cut in two and pulled apart, and then the
// answers have to be the model's, but for the bytes in the gap.
import sniffer { Answer }
import ./model { Demand, Kind, Number, Pattern, Place, Plans, Shape }
import ./model { catalog_of, longest, model_answer, model_kind, streams, usable }

// `size` bytes that no rule looks at, before the world's byte at `place`.
data Gap { place: Place, size: Size }

// The wider ones are past what one byte, and then two, can count.
table Width | size: Size {
  narrow    | 1
  wide      | 300
  vast      | 70_000
}

// How long a stream of the world is, once it has the gap.
fn Gap.widen_size(self, size: Int) -> Int {
  if size > @place { size + @size } else { size }
}

fn Gap.widen_bytes(self, bytes: [u8], filler: u8) -> List<u8> {
  if bytes.size <= @place { return bytes }
  concat([bytes[..@place], List.filled(@size, filler), bytes[@place..]])
}

fn Gap.cuts(self, demand: Demand) -> Bool {
  match demand {
    :pattern(Pattern { offset, .. }) | :number(Number { offset, .. }) =>
      offset < @place < demand.end()
  }
}

fn Gap.widen_demand(self, demand: Demand) -> Demand {
  shift = @widen_size(demand.end()) - demand.end()
  match demand {
    :pattern(Pattern { offset, bytes, mask }) if @cuts(demand) => {
      inner = Gap { place: @place - offset, size: @size }
      :pattern(Pattern {
        offset,
        bytes: inner.widen_bytes(bytes, 7),
        mask: inner.widen_bytes(mask, 0),
      })
    }
    :pattern(pattern) => :pattern(Pattern { ..pattern, offset: pattern.offset + shift })
    :number(number) => :number(Number { ..number, offset: number.offset + shift })
  }
}

fn Gap.widen(self, shapes: [Shape]) -> List<Shape> {
  shapes.map(shape => Shape {
    ..shape,
    demands: shape.demands.map(demand => @widen_demand(demand)),
  })
}

// The answer after `seen` bytes of the world, for a stream that has `real` bytes so far.
fn Gap.widen_answer(self, answer: Answer<Kind>, seen: Int, real: Int) -> Answer<Kind> {
  if answer is :need(count) { :need(@widen_size(seen + count) - real) } else { answer }
}

// A number can't be pulled apart, so the formats do without those that lie across the gap.
fn Gap.shapes_for(self, drawn: Plans) -> List<Shape> {
  usable(drawn).map(shape => {
    Shape {
      ..shape,
      demands: shape.demands.filter(demand => demand is :pattern(_) or not @cuts(demand)),
    }
  })
}

test "a gap adds to a need, and changes no verdict" (
  drawn: Plans,
  place: Place,
  width: Width,
  filler: u8,
) {
  gap = Gap { place, size: width.size }
  shapes = gap.shapes_for(drawn)
  catalog = catalog_of(gap.widen(shapes))
  for stream in streams {
    answer = model_answer(shapes, stream)
    var real = gap.widen_bytes(stream, filler)
    expect catalog.identify(real) == model_kind(shapes, stream)
    expect catalog.peek(real) == gap.widen_answer(answer, stream.size, real.size)

    // The stream has stopped halfway through the gap, or at its far side.
    if stream.size != place { continue }
    for part in [gap.size / 2, gap.size] {
      real.grow_to(place + part, filler)
      expect catalog.peek(real) == gap.widen_answer(answer, stream.size, real.size)
    }
  }
}

test "a gap adds to an example, and changes no overlap" (drawn: Plans, place: Place, width: Width) {
  gap = Gap { place, size: width.size }
  shapes = gap.shapes_for(drawn)
  widened = gap.widen(shapes)
  near = catalog_of(shapes).audit()
  far = catalog_of(widened).audit()
  expect far.size == near.size
  for at, overlap in far {
    expect (overlap.winner, overlap.loser) == (near[at].winner, near[at].loser)
    expect overlap.example.size == gap.widen_size(near[at].example.size)
    expect widened[overlap.winner.index].matches(overlap.example)
    expect widened[overlap.loser.index].matches(overlap.example)
  }
}

test "formats as far away as a stream can reach are asked for in one go" (drawn: Plans) {
  gap = Gap { place: 0, size: (1 << 48) - longest }
  shapes = usable(drawn)
  expect catalog_of(gap.widen(shapes)).peek("") == gap.widen_answer(model_answer(shapes, ""), 0, 0)
}
