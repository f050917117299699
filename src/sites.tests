import random
import /tests/lot_model
import /tests/model { at }

fn verge_of(a: Point, b: Point, options: LotOptions = LotOptions {}) -> Verge {
  Verge.of(Segment { a, b }, options) else panic("the road has room for a part")
}

test "a road needs two setbacks and a frontage for its first part" {
  expect verge_of(at(20, 100), at(48, 100)).parts == 1
  expect Verge.of(Segment { a: at(20, 100), b: at(47, 100) }, LotOptions {}) is none
}

test "odd sites keep to one hand, and a door that's halfway rounds up either way" {
  east = verge_of(at(20, 100), at(100, 100))
  expect east.parts == 4 and east.door(0) == at(35, 100) and east.door(3) == at(86, 100)
  expect east.corners(0, true, 24) == [at(27, 94), at(42, 94), at(42, 70), at(27, 70)]
  expect east.corners(3, false, 24) == [at(78, 106), at(93, 106), at(93, 130), at(78, 130)]

  west = verge_of(at(100, 100), at(20, 100))
  expect west.door(0) == at(86, 100)
  expect west.corners(0, true, 24) == [at(93, 106), at(78, 106), at(78, 130), at(93, 130)]
}

test "a number that's too near a half for a float rounds the right way" {
  // 1,000,000 / √(4 × 10¹² + 1) is 0.49999999999994, which vanishes next to 500,000.
  square = 4_000_000_000_000
  expect nearest(500_000, 1_000_000, square + 1, 1) == 500_000
  expect nearest(500_000, 1_000_000, square, 1) == 500_001
  expect nearest(500_000, -1_000_000, square, 1) == 500_000
  expect nearest(500_000, -1_000_000, square - 1, 1) == 499_999
}

// Roads whose lengths are whole numbers put many corners exactly on a half.
test "any road has the sites that the model measures" (seed: Int) {
  var rng = random.new(seed)
  (dx, dy) = each((1, 0), (0, -1), (3, 4), (-12, 5), (rng.between(-20, 20), rng.between(1, 20)))
  (a, scale) = (at(rng.between(400, 600), rng.between(400, 600)), rng.between(1, 20))
  b = at(a.x + scale * dx, a.y + scale * dy)
  options = LotOptions { frontage: rng.between(6, 20), setback: rng.between(2, 7) }
  found = Verge.of(Segment { a, b }, options)
  expect (found?.parts else 0) == lot_model.parts_of(a, b, options)

  verge = found else return
  for part in 0..verge.parts {
    (is_odd, depth) = (rng.chance(0.5), rng.between(2, 40))
    site = lot_model.site_of(a, b, part, if is_odd { 1 } else { -1 }, depth, options)
    expect verge.door(part) == site.door and verge.corners(part, is_odd, depth) == site.corners
  }
}

test "the longest road has room for its sums, with the most parts and the deepest sites" {
  verge = verge_of(at(0, 0), at(999_999, 999_999), LotOptions { frontage: 6, setback: 2 })
  expect verge.parts == 235_701 and verge.door(235_700) == at(999_995, 999_995)
  expect verge.corners(235_700, true, 1_999_997) is some([_, _, far, _])
    and far == at(2_414_210, -414_216)
  expect verge.corners(0, true, Int.max_value()) is none
}
