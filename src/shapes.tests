import random
import /tests/lot_model { random_site }
import /tests/model { at }

fn square(x: Int, y: Int, side: Int) -> Shape {
  [at(x, y), at(x + side, y), at(x + side, y + side), at(x, y + side)]
}

test "shapes touch at a corner, along an edge, or one inside the other" {
  expect touch(square(0, 0, 10), each(square(10, 10, 5), square(10, 2, 5), square(2, 2, 5)))
  expect not touch(square(0, 0, 10), square(11, 0, 10))
}

test "a line that's exactly the distance away isn't near" {
  line = each(
    Segment { a: at(-50, 15), b: at(50, 15) },
    Segment { a: at(5, 15), b: at(5, 50) },
    Segment { a: at(40, 40), b: at(13, 14) },
    Segment { a: at(9, 17), b: at(17, 11) },
  )

  expect not is_near(square(0, 0, 10), line, 5) and is_near(square(0, 0, 10), line, 6)
}

test "a line is near if it's inside a shape, or crosses it far from any corner" {
  expect is_near(square(0, 0, 100), Segment { a: at(40, 50), b: at(each(60, 500), 50) }, 1)
  expect is_near(square(0, 0, 100), Segment { a: at(-500, 50), b: at(500, 50) }, 1)
}

test "any two sites touch just if the model says so" (seed: Int) {
  var rng = random.new(seed)
  for _ in 0..50 {
    (s, t) = (random_site(edit rng, at(50, 50)), random_site(edit rng, at(50, 50)))
    expect touch(s, t) == lot_model.overlap(s, t)
  }
}

test "any line is near a site just if the model says so" (seed: Int) {
  var rng = random.new(seed)
  for _ in 0..50 {
    (shape, distance) = (random_site(edit rng, at(50, 50)), rng.between(1, 6))
    (a, b) = (at(rng.between(30, 70), rng.between(30, 70)), at(rng.below(100), rng.below(100)))
    if a == b { continue }
    expect is_near(shape, Segment { a, b }, distance)
      == lot_model.are_closer(shape, [a, b], distance)
  }
}
