import random
import ./geometry { Segment }
import /tests/model { at }

fn any_bounds(edit rng: random.Rng) -> Bounds {
  a = at(rng.between(-30, 30), rng.between(-30, 30))
  reach = if rng.chance(0.3) { 60 } else { 6 }
  b = at(a.x + rng.between(-reach, reach), a.y + rng.between(-reach, reach))
  Segment { a, b }.bounds()
}

test "an index finds what a search of the whole list does" (seed: Int) {
  var rng = random.new(seed), index = Index.new(each(1, 4, 1000)), items = List<Bounds>()
  for _ in 0..40 {
    id = if rng.chance(0.3) { rng.below(items.size + 1) } else { items.size }
    bounds = any_bounds(edit rng)
    index.put(id, bounds)
    if id == items.size { items.push(bounds) } else { items[id] = bounds }

    wanted = any_bounds(edit rng)
    expected = List.filled_by(items.size, i => i).filter(i => items[i].overlaps(wanted))
    expect index.overlapping(wanted).sorted().map(i => Int(i)) == expected
  }
}

test "a rectangle as large as the map takes few buckets" {
  var index = Index.new(1)
  index.put(0, Bounds { low: at(0, 0), high: at(1_000_000, 1_000_000) })
  expect index.layers.sum(layer => layer.buckets.size) <= max_buckets
  expect index.overlapping(Bounds { low: at(7, 7), high: at(8, 8) }) == [0]
}
