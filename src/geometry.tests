import /tests/model { at }

fn line(ax: Int, ay: Int, bx: Int, by: Int) -> Segment { Segment { a: at(ax, ay), b: at(bx, by) } }

test clash {
  line(0, 0, 4, 4), line(0, 3, 4, 0) => true  // They cross between whole numbers.
  line(0, 0, 4, 0), line(2, 0, 2, 3) => true  // One ends on the other.
  line(0, 0, 4, 0), line(0, 0, 2, 0) => true  // They share an end, and overlap.
  line(0, 0, 4, 0), line(4, 0, 0, 0) => true
  line(0, 0, 4, 0), line(4, 0, 8, 0) => false
  line(0, 0, 4, 0), line(4, 0, 0, 1) => false
  line(0, 0, 4, 4), line(1, 0, 4, 3) => false
}

test "a near miss is told from a hit on the largest map" {
  long = line(0, 0, max_side, max_side - 1)
  expect not clash(long, line(max_side - 1, max_side - 2, max_side, 0))
  expect clash(long, line(max_side - 1, max_side - 1, max_side, 0))
}

test "clash agrees with the model for every two segments on a small grid" {
  points = List.filled_by(16, i => at(i % 4, i / 4))
  segments = points.flat_map(a => points.filter(b => b != a).map(b => Segment { a, b }))
  for s in segments {
    for t in segments { expect clash(s, t) == model.meet_badly(s.a, s.b, t.a, t.b) }
  }
}
