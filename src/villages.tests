import ./land { Cell }

// Draws a map of 10-unit cells, where a digit is a density and ~ is water with people on it.
// Returns the density of each village. With blocks of 5 units, a square is 4 cells wide.
fn villages_on(rows: [Str]) -> List<Int> {
  land = Land.new(rows[0].size, rows.size, 10, (column, row) => {
    if rows[row][column] == '~' { return Cell { density: 50, ground: :water } }
    Cell { density: Int(rows[row][column].to_digit(10) else 0) }
  })

  find_villages(land, Options { block_size: 5, min_density: 2 }).map(village => village.density)
}

test "a village is a group of cells in one square, and is known by its densest" {
  expect villages_on(["2.5.", "2.2.", "222."]) == [5]
  expect villages_on(["2.5.", ".3.."]) == [2, 5, 3]
  expect villages_on([each("4~3.", "413.")]) == [4, 3]
  expect villages_on(["23456789"]) == [5, 9]
  expect villages_on(["2", "3", "4", "5", "6"]) == [5, 6]
}
