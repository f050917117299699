import /tests/model { at }

// Returns where a stretch of 100 ends, if it sets out at about this angle.
fn stretch_end(style: Style, from: Point, degrees: F64) -> Point {
  vector.step(from, style.align(from, vector.heading(degrees), 100.0), 100.0)
}

test stretch_end {
  :grid(0.0), at(0, 0), 44.0             => at(100, 0)
  :grid(0.0), at(0, 0), 46.0             => at(0, 100)
  :grid(0.0), at(0, 0), 200.0            => at(-100, 0)
  :grid(30.0), at(0, 0), -50.0           => at(50, -87)
  :radial(at(0, 0)), at(0, 0), 30.0      => at(87, 50)
  :radial(at(0, 0)), at(300, 400), 30.0  => at(360, 480)
  :radial(at(0, 0)), at(300, 400), 200.0 => at(240, 320)
  :radial(at(0, 0)), at(100, 0), 80.0    => at(50, 87)
  :radial(at(0, 0)), at(10, 0), 90.0     => at(-90, 0)  // The ring is too small to hold a stretch.
}

test "a ring keeps its distance from the center, apart from rounding to a whole point" {
  style = Style.radial(at(0, 0))
  var point = at(500, 0), heading = vector.heading(each(90.0, -90.0))
  for _ in 0..32 {
    radius = vector.of(point).length()
    heading = style.align(point, heading, 100.0)
    point = vector.step(point, heading, 100.0)
    expect (vector.of(point).length() - radius).abs() <= 0.5.sqrt()
  }
}
