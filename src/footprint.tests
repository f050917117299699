import random
import /tests/lot_model { random_site }
import /tests/maps { drawn, random_land }
import /tests/model { at }

test "a shape touches a cell that's inside it, or whose corner is on its edge" {
  land = drawn(["....", ".~..", "....", "...."])
  around = [at(0, 0), at(39, 0), at(39, 39), at(0, 39)]
  expect Footprint.of(around, land, 25)?.has_water == true

  // The water's corner is at (19.5, 19.5).
  grazing = [at(15, 24), at(24, 15), at(30, 21), at(21, 30)]
  expect Footprint.of(grazing, land, 25)?.has_water == true
  clear = [at(15, 25), at(25, 15), at(30, 21), at(21, 30)]
  expect Footprint.of(clear, land, 25)?.has_water == false
}

test "a tilt is as steep as its steepest direction" {
  shape = [at(0, 0), at(9, 0), at(9, 9), at(0, 9)]
  expect Footprint.of(shape, drawn(["/"]), 50)?.is_too_steep == false
  expect Footprint.of(shape, drawn(["/"]), 49)?.is_too_steep == true
}

test "any site's footprint has the cells that the model finds" (seed: Int) {
  var rng = random.new(seed)
  cell_size = each(1, 2, 7)
  (land, limit) = (random_land(edit rng, 42 / cell_size, cell_size, 0.2), rng.below(40))
  shape = random_site(edit rng, at(21, 21))
  found = Footprint.of(shape, land, limit)
  expect (found is none) == shape.any(corner => not (0 <= corner.x < 42 and 0 <= corner.y < 42))

  Footprint { has_water, is_too_steep, density } = found else return
  cells = lot_model.cells_under(shape, land)
  expect has_water == cells.any(cell => cell.ground == :water)
  expect is_too_steep == cells.any(cell => lot_model.is_steeper(cell, limit))
  expect cells.map(cell => cell.density).max() == density
}
