# streets

A Stet package that grows a plausible town. You give it a map of people, water and slopes, a grid or
radial style, and random numbers. Main roads extend toward people and sprout side streets, and each
proposed stretch snaps, bends, shortens or bridges to fit. You get a connected road graph, the
blocks that it encloses, and the reason that each rejected proposal failed.

## Using it
Add it with `stet add PATH/TO/streets my/streets`, and then:

```stet
import my/streets { Cell, Land, Limits, Options, Point }
import random

fn main() {
  // This map has 100 by 100 cells of 20 meters, with a river and a ridge.
  land = Land.new(100, 100, 20, (column, row) => {
    if 60 <= column < 66 { return Cell { ground: :water } }
    Cell { density: 60, ground: :slope(if row < 10 { 30 } else { 2 }) }
  })

  var rng = random.new(7)
  options = Options { style: :grid(15.0), limits: Limits { max_grade: 10, longest_bridge: 150 } }
  town = streets.grow(land, Point { x: 800, y: 1000 }, edit rng, options)

  Console.print("{town.roads.size} roads enclose {town.blocks.size} blocks")
  for road in town.roads.filter(road => road.is_bridge()) {
    Console.print("a bridge from {town.junctions[road.from]} to {town.junctions[road.to]}")
  }

  for each in town.rejected.first_items(3) {
    Console.print("no road toward {each.proposal.toward}: {each.reason.explanation}")
  }
}
```

The demo draws a town in a valley, as `grid` or `radial`, from any seed:

    stet build demo/main.stet -o tmp/demo
    tmp/demo radial 1 > tmp/town.svg

### The land
Lengths are whole numbers in any unit, and a map can be up to 1,000,000 on a side. Each cell has a
`density` of people and a `ground`, which is `:water`, `:slope(percent)`, or `:tilt(x, y)`. A tilt
is the percent that the ground rises along each axis, so roads can follow a hillside that they can't
climb. `grow` fails only if the starting point is off the map or in water.

### The options
The defaults suit meters, and people per hectare.

| Option | Default | Meaning |
|-|-|-|
| `style` | `:grid(0.0)` | A grid turned by some degrees, or `:radial(center)` |
| `limits.max_grade` | 12 | The steepest slope of a road, in percent |
| `limits.longest_bridge` | 300 | The most water under one road |
| `limits.longest_side_bridge` | 0 | The same for side streets, which are held to both |
| `block_size` | 80 | The length of a proposed stretch |
| `main_spacing` | 8 | About how many blocks lie between main roads |
| `min_density` | 1 | Ground with fewer people counts as empty |
| `urban_density` | 50 | With fewer people than this, streets thin out |
| `max_junctions` | none | Growth stops at this many junctions |

### The town
| Field | What's in it |
|-|-|
| `junctions` | Points. The first is the start, and the other fields refer to them by position |
| `roads` | Straight roads: `from`, `to`, `kind` (`:main` or `:side`) and the length of `water` under each |
| `blocks` | Polygons: an `outline`, any `holes`, and an `area` |
| `accepted` | Each proposal that was built, where it ended, and how it was adjusted |
| `rejected` | Each other proposal, and its `reason`. src/reason.stet lists them |

A town of 25,000 blocks takes about half a second. One of 1.6 million takes 30 seconds and 1.3 GB.

## What's proved
These hold for every town that `grow` returns. src/rules.stet states them.
- Two roads have no point in common, except a junction that's an end of both.
- Every junction, and so every road, is connected to the starting point.
- No two junctions coincide, and each has whole-number coordinates on the map.
- No junction is in a water cell, and no road's measured slope or water is over `max_grade` or
  `longest_bridge`. That includes the halves of a road that was later split. Looking up a cell and
  measuring a road are only tested, against a slow model.

## What's only tested
- That any roads grow at all, and that they follow the style, reach people and are adjusted well.
- The blocks, the lists of proposals and their reasons, a road's `water`, `longest_side_bridge` and
  `max_junctions`.
- That `grow` finishes without a panic. A number that's outside its type's range, such as a negative
  density, is checked at run time, and panics where you make it.
