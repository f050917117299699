// Grows a town of tens of thousands of blocks, among lakes and cliffs, and checks its totals. To
// time another size, give the number of cells on a side.

import random
import streets { Cell, Land, Options, Point, Style }

fn main() -> u8 {
  side = if Env.args().first() is some(word) {
    word.to_int() else panic("not a number")
  } else {
    500
  }

  land = Land.new(side, side, 20, (column, row) => {
    wave = (F64(column) / 23.0).sin() * (F64(row) / 31.0).sin()
    Cell {
      density: 60,
      ground: if wave > 0.8 { :water } else if wave < -0.9 { :slope(40) } else { :slope(2) },
    }
  })

  start = Point { x: 10, y: 10 }
  for style in [Style.grid(17.0), :radial(Point { x: side * 10, y: side * 10 })] {
    var rng = random.new(1)
    began = Clock.monotonic()
    town = streets.grow(land, start, edit rng, Options { style })
    Console.print(
      "{town.roads.size} roads and {town.blocks.size} blocks in {Clock.monotonic() - began}"
    )

    covered = town.blocks.sum(block => block.area) / F64(land.width * land.height)
    if town.blocks.size != town.roads.size - town.junctions.size + 1 or not (0.9 < covered <= 1.0) {
      Log.line("the blocks don't fit the roads, or don't fill the map")
      return 1
    }
  }

  0
}
