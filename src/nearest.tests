import random
import /tests/model { at }

test "the nearest place is as near as any that a search of them all finds" (seed: Int) {
  var rng = random.new(seed), places = Places.new(), added = List<Place>()
  expect places.nearest(at(0, 0)) is none

  // With the least spread, a great many places are at each point.
  spread = each(0, 3, 1000, 4_000_000)
  for id in 0..250 {
    place = Place { id, point: at(rng.between(-spread, spread), rng.between(-spread, spread)) }
    places.add(place)
    added.push(place)

    reach = if rng.chance(0.5) { spread } else { 4_000_000 }
    target = at(rng.between(-reach, reach), rng.between(-reach, reach))
    found = places.nearest(target) else panic("there's a place")
    expect added[found.id] == found
    expect added.map(each => target.distance_squared(each.point)).min()
      == target.distance_squared(found.point)
  }
}
