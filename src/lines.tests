import random
import /tests/lot_model
import /tests/model { at }

test "every line that passes through a rectangle is listed, once" (seed: Int) {
  var rng = random.new(seed)
  segments = List.filled_by(20, _ => {
    Segment { a: at(rng.below(40), rng.below(40)), b: at(rng.below(40), rng.below(40)) }
  })

  lines = Lines.new(segments, each(1, 7, 100))
  low = at(rng.below(40), rng.below(40))
  high = at(low.x + rng.between(1, 5), low.y + rng.between(1, 5))
  found = lines.near(Bounds { low, high })
  for id, Segment { a, b } in segments {
    is_through =
      a != b and lot_model.overlap([a, b], [low, at(high.x, low.y), high, at(low.x, high.y)])
    expect Int(is_through) <= found.count(other => other == id) <= 1
  }
}

test "a long, slanting line isn't listed far from where it goes" {
  lines = Lines.new([Segment { a: at(0, 0), b: at(9000, 9000) }], 50)
  expect lines.near(Bounds { low: at(4000, 4200), high: at(4050, 4250) }).is_empty()
  expect lines.near(Bounds { low: at(4000, 4000), high: at(4250, 4250) }) == [0]
}
