# streets

A Stet package that grows a plausible town. You give it a map of people, water and slopes, a grid or
radial style, and random numbers. Main roads extend toward people and sprout side streets, and each
proposed stretch snaps, bends, shortens or bridges to fit. You get a connected road graph, the
blocks that it encloses, and the reason that each rejected proposal failed. A second step lays out
house lots, with street addresses.

## Using it
Add it with `stet add PATH/TO/streets my/streets`, and then:

```stet
import my/streets { Cell, Land, Limits, Options, Point }
import random

fn main() {
  // This map has 100 by 100 cells of 20 meters, with a river and a ridge.
  land = Land.new(100, 100, 20, (column, row) => {
    if 60 <= column < 66 { return Cell { ground: :water } }
    Cell { density: 60, ground: :slope(if row < 10 { 30 } else { 2 }) }
  })

  var rng = random.new(7)
  options = Options { style: :grid(15.0), limits: Limits { max_grade: 10, longest_bridge: 150 } }
  town = streets.grow(land, Point { x: 800, y: 1000 }, edit rng, options)

  Console.print("{town.roads.size} roads enclose {town.blocks.size} blocks")
  for road in town.roads.filter(road => road.is_bridge()) {
    Console.print("a bridge from {town.junctions[road.from]} to {town.junctions[road.to]}")
  }

  for each in town.rejected.first_items(3) {
    Console.print("no road to {each.first_end}: {each.reason.explanation}")
  }

  layout = streets.lay_out(land, town)
  if layout.lot_at(0, 12) is some(lot) {
    // The door is at (137, 819).
    Console.print("deliver to number {lot.number}, street {lot.street}, at {lot.door}")
  }
}
```

The demo draws a town and its lots in a valley, as `grid` or `radial`, from any seed:

    stet build demo/main.stet -o tmp/demo
    tmp/demo radial 1 > tmp/town.svg

### The land
Lengths are whole numbers in any unit, and a map can be up to 1,000,000 on a side. Each cell has a
`density` of people and a `ground`, which is `:water`, `:slope(percent)`, or `:tilt(x, y)`. A tilt
is the percent that the ground rises along each axis, so roads can follow a hillside that they can't
climb. `grow` fails only if the starting point is off the map or in water.

A country road bends, bridges rivers and follows hillsides on its way to a village. If that doesn't
get it there, a detour goes round the obstacle. So if a strip of open ground two blocks wide leads
from any junction to within two blocks of the middle of a village's densest cell, the town has a
junction within three blocks of it, unless the town is full. Open ground is dry, and within the
slope limit whichever way it's crossed. A narrower way, or one that needs a new bridge or a tilted
hillside, isn't promised.

A country road ends once eight stretches in a row have each left it no nearer to its village than it
had already been, counting where it set out. What it built stays. A detour isn't held to this, since
it may have to lead away. So a village may go without a road if it has no such strip, and the only
way to it is a longer wander, such as along a shore to a place that can be bridged.

A village gets up to two country roads: one from the nearest main road, and then one from the
nearest junction. If the second is rejected as `too_steep` or `too_much_water`, the villages that
are left in the same plot get none, and so add nothing to `rejected`. Plots are squares one block
wide, counted from (0, 0). Those villages still get a detour if a wide enough strip leads to them.

### The options
The defaults suit meters, and people per hectare.

| Option | Default | Meaning |
|-|-|-|
| `style` | `:grid(0.0)` | A grid turned by some degrees, or `:radial(center)` |
| `limits.max_grade` | 12 | The steepest slope of a road, in percent |
| `limits.longest_bridge` | 300 | The most water under one road |
| `limits.longest_side_bridge` | 0 | The same for side streets, which are held to both |
| `block_size` | 80 | The length of a proposed stretch |
| `main_spacing` | 8 | About how many blocks lie between main roads |
| `min_density` | 1 | Ground with fewer people counts as empty |
| `urban_density` | 50 | With fewer people than this, streets thin out |
| `max_junctions` | none | Growth stops at this many junctions |

A bridge limit is for all the water under a stretch, added up. Make it somewhat more than the width
of a river that you want crossed, since a road seldom meets a river squarely.

### The town
| Field | What's in it |
|-|-|
| `junctions` | Points. The first is the start, and the other fields refer to them by position |
| `roads` | Straight roads: `from`, `to`, `kind` (`:main` or `:side`) and the length of `water` under each |
| `blocks` | Polygons: an `outline`, any `holes`, and an `area` |
| `accepted` | Each proposal that was built, where it ended, and how it was adjusted |
| `rejected` | Each other proposal, its `reason`, its `first_end` and any `split_road`. src/reason.stet lists the reasons |

A stretch is marked `bent` or `shortened` if it took that change to get it built, unless a snap then
brought it back to the line of its proposal, or left it no shorter than proposed. A snap alone gives
it neither mark.

A rejection's `first_end` is the point where its first try ended, after any snap. If it would have
split an old road there, `split_road` has that road's two junctions. The reason is true of the line
from the proposal's junction to `first_end`, or of a half of that road, as the town stood at the
time. A proposal that's refused before any try (`no_people`, `already_served` or `town_full`) gives
the point that it was proposed toward, and no road.

A town of 25,000 blocks takes about half a second. One of 1.6 million takes 30 seconds and 1.4 GB.
Villages with no way to them cost one search of the ground around them, which for 5 million blocks
of open country takes 16 seconds and 1.5 GB.

### Streets and lots
`lay_out(land, town, options)` takes a grown town, or one that you draw as
`Town { junctions, roads }`, with `blocks` if you like. It fails only if a junction is off the map,
a road has no length, or a road or a block names a missing junction.

Two roads of one kind join up at a junction if the way through turns by 45 degrees or less, the
straightest pair first. A street is a whole chain of them. Each road but a bridge is cut into equal
parts, with a site on either side that stops 1 short of the part's ends. Part k of a street has the
numbers 2k − 1 and 2k. Heading toward greater x, the odd ones have the lesser y.

| `LotOptions` | Default | Meaning |
|-|-|-|
| `frontage` | 16 | The least length of a part. At least 6 |
| `depth` | 24 | How far a site runs back. At least 4 |
| `setback` | 6 | The gap from a road to its sites, and from each of its ends to its parts. At least 2 |
| `max_grade` | 25 | The steepest ground that a lot may touch, in any direction |
| `min_density` | 1 | A lot has to touch a cell with this many people |
| `by_the_hundred` | false | Whether a street's numbers begin a new hundred at each corner |

With `LotOptions { by_the_hundred: true }`, a number tells a driver how many corners to pass, so 301
is the first house after the second one. A street is cut into sections at each junction that has
three or more roads, of any kind or length. Sections count from 1 in the street's direction, and a
ring's begin and end where it does. Part k of section s has the numbers 100s + 2k − 1 and 100s + 2k,
and a section with no sites, such as a lone bridge, still uses up its hundred. Only the numbers
change, and `refused` and `lot_at` use the new ones. Number 12 in the example becomes 204.

A section of more than 50 parts runs past its hundred. No address is ever shared, so a later section
whose first number is already used carries on from the last one. Sections of 60, 4 and 4 parts have
101 to 220, 221 to 228, and 301 to 308.

Sites are tried street by street, in number order. One is refused for the first of these that
applies: `off_map`, `in_water`, `too_steep`, `no_people`, `near_road` (less than the setback minus 1
from any road) and `taken` (by an earlier lot). It's tried again at half the depth, and if that
fails too, it's reported with the first reason and its number stays unused.

| `Layout` | What's in it |
|-|-|
| `streets` | Each street's `roads`, and the `junctions` that it passes, in driving order |
| `lots` | Each lot's `street`, `number`, `road`, `door`, `corners`, greatest `density` and any `block` |
| `refused` | Each other site's `street`, `number` and `reason` |
| `lot_at(street, number)` | The lot at an address, or none |

A town of 60,000 blocks has a million sites, and takes about 1.5 seconds. One of a million blocks
takes 22 seconds and 3 GB. Each site is compared with all the roads that pass close by, so a drawn
town is slower where thousands crowd together: 1,000 roads at one junction take half a second, and
4,000 take 7.

## What's proved
These hold for every call of `grow`. src/rules.stet, src/measures.stet, src/obstacles.stet and
src/outlines.stet define their terms.

**The land**
- A map keeps each cell's density and ground as they were given, and gives back the density of the
  cell that a point is in. `Land.new` is only proved for a `cell_at` that has no effects.

**The roads**
- Two roads have no point in common, except a junction that's an end of both.
- Every junction, and so every road, is connected to the starting point.
- No two junctions coincide, each has whole-number coordinates in a dry cell of the map, and there
  are no more than `max_junctions`.
- No road touches ground that's steeper along it than `max_grade`, or has more water under it than
  `longest_bridge`, or for a side street, `longest_side_bridge`. A road's `water` is that length,
  rounded up. This is about every point of a road, and includes the halves of one that was split.
- No road passes from one dry cell to another through a corner where two water cells touch. A road
  that isn't a bridge has both ends on one bank, linked by dry cells that lie side by side.

**The proposals**
- Each proposal is in `accepted` or in `rejected`, once and in order. There are at least four, and
  each accepted one adds one or two roads. Growth doesn't stop while a proposal is waiting.
- A proposal is only rejected for a reason that was true of its first try, and it lists where that
  try ended and any road that it would have split. That no bridge, bend or shortening would have
  saved it is only tested. So are where a stretch aims and snaps to, the lengths and angles behind
  `too_short` and `sharp_angle`, and the people and roads seen for `no_people` and `already_served`.
- A stretch is marked `bridged` just if it crossed water, and `snapped` just if it ended at an old
  junction or split an old road. It's only marked `bent` if it ends off the line of its proposal,
  and `shortened` if it's shorter than proposed, and either only if something stopped its first try.

**The blocks**
- Each outline and hole is a loop of real roads that passes no junction twice. Outlines turn one
  way and holes the other, and a block's `area` is its outline's less its holes'.
- No side of a road belongs to two blocks.

**Ending and panics**
- `grow` always ends. The proof doesn't say how soon.
- Given enough memory, it can only panic at the first two checks below. That takes the standard
  library's sort on trust.

These hold for every call of `lay_out`, on a grown town or a drawn one. src/gaps.stet and
src/covering.stet define touching, for every point of a lot and its edges. src/numbering.stet
defines a street's numbers.

**The streets and lots**
- `lay_out` fails just if the town has one of the faults above. It always ends, and given enough
  memory it can't panic. That takes the standard library's sorts on trust.
- Every road is in exactly one street, once, and a street's roads lead from each of its junctions
  to the next. Which roads are joined is only tested.
- No lot touches another lot, a road, water or ground that's too steep, and each is on the map.
- Each street has as many sites as its roads' lengths allow, counting none for a bridge. They're
  numbered from 1, or by the hundred as described above. Which road a site is beside, and which of
  those numbers it gets, are only tested.
- Each of a street's numbers is a lot or is refused, once, and no other address is listed.
- Lots are in order of their addresses, no two share one, and `lot_at` finds the one that's asked
  for, if it exists.
- A site is only refused if something stood against it at both depths, and its reason was true at
  the full depth. This is proved just for the step that tries one site. It's only tested that
  `lay_out` gives that step your options and the right corners, and that what's found to touch a
  site or be too near really does. So the proofs alone don't promise that a good site becomes a lot.

`stet add` counts 2 guards and 8 loops that only these proofs rule out, and 3 calls of `panic`, of
which one is proved unreachable. A program that imports the package proves its guards again, which
takes about a minute the first time.

## What's checked at run time
- Positions are worked out in floats, and the prover can't follow sin and cos. One that strayed
  millions of units off the map, or wasn't a number, would panic.
- There have to be as many blocks as the roads close loops, by Euler's formula, or `grow` panics.
- A number that's outside its type's range, such as a negative density, panics where you make it.

No input is known to fail the first two.

## What's only tested
- That roads grow wherever they should, sprout others, follow the style and reach people.
  tests/villages.tests checks that every village on open ground gets a road.
- That a country road ends after eight stretches that get it no nearer, and no sooner without cause.
  tests/referee.tests judges each one in random towns, beside shores, cliffs and hillsides.
- That a detour is found wherever there's a wide enough strip, and isn't much longer than the
  shortest way. tests/strips.tests tries winding strips and scattered obstacles at many scales.
- That a town stays the same if every density, in the map and the options, is multiplied by the same
  power of two.
- That time grows in step with the map's area, at any `main_spacing`. test/scaling.stet times five
  kinds of region, and two of them at five spacings.
- That villages with no way to them cost little time and few proposals, however finely they're
  drawn. test/cut_off.stet times four kinds of barrier.
- How far a stretch is bent or shortened, and that the smallest change that works is made.
  tests/referee.tests judges the reason or the adjustments of every proposal in many random towns.
- That the blocks don't overlap, and cover all of the ground that the roads enclose.
- Which roads join, and the order and direction of streets. Where each site is, and which number it
  has. The last step of that, rounding to the nearest whole number, is proved exact.
- That a lot keeps the setback minus 1 from every road and touches enough people, that a refusal
  gives the first reason that applies, and each lot's road, door, density and block.
  tests/layouts.tests compares whole layouts with a slow model's, for drawn and grown towns.
- That numbering by the hundred changes nothing but the numbers. Those tests lay out each town both
  ways.
- That laying out lots takes time in step with the town. test/lot_scaling.stet times four kinds,
  with both numberings.
