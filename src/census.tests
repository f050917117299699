import ./land { Cell }
import /tests/model { at }

fn with_one_cell(column: Int, row: Int, cell: Cell) -> Land {
  Land.new(60, 60, 5, (x, y) => if (x, y) == (column, row) { cell } else { Cell {} })
}

fn eastward_pull(column: Int, cell: Cell) -> F64 {
  Census.new(with_one_cell(column, 30, cell), 5, 50, 150)
    .pull(at(150, 150), vector.heading(0.0), 10.0)
}

test "nearer and denser people pull harder, up to the highest density" {
  expect eastward_pull(35, Cell { density: 20 }) > eastward_pull(55, Cell { density: 20 }) > 0.0
  expect eastward_pull(35, Cell { density: 20 }) > eastward_pull(35, Cell { density: 5 }) > 0.0
  expect eastward_pull(35, Cell { density: 900 }) == eastward_pull(35, Cell { density: 50 })
}

test "people don't pull from behind, from out of sight, from the water, or if too sparse" {
  expect eastward_pull(20, Cell { density: 20 }) == 0.0
  expect Census.new(with_one_cell(55, 30, Cell { density: 20 }), 5, 50, 80)
      .pull(at(150, 150), vector.heading(0.0), 10.0)
    == 0.0
  expect eastward_pull(35, Cell { density: 20, ground: :water }) == 0.0
  expect eastward_pull(35, Cell { density: 4 }) == 0.0
}

test "a village of one cell is on some line of sight, wherever it is" (column: u8, row: u8) {
  land = with_one_cell(column % 58 + 2, row % 60, Cell { density: 1 })
  census = Census.new(land, 1, 50, 600)
  headings = List.filled_by(24, i => vector.heading(7.0 + F64(i) * degrees_between_looks))
  expect headings.any(heading => census.pull(at(0, 0), heading, 10.0) > 0.0)
}
