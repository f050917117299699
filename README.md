# streets

This Stet package grows plausible towns that never existed, for city games and delivery simulators.
You give it a map of people, water and slopes, a grid or radial style, and random numbers. It gives
you a connected network of roads, the blocks that they enclose, and the reason for each road that it
couldn't build. A second step lays out house lots along the roads, with street addresses.

## An example
Add the package with `stet add PATH/TO/streets my/streets`. This program then grows a town, lays out
its lots, and looks up an address.

```stet
import my/streets { Cell, Land, Limits, Options, Point }
import random

fn main() {
  // This map has 100 by 100 cells of 20 meters, with a river and a ridge.
  land = Land.new(100, 100, 20, (column, row) => {
    if 60 <= column < 66 { return Cell { ground: :water } }
    Cell { density: 60, ground: :slope(if row < 10 { 30 } else { 2 }) }
  })

  var rng = random.new(7)
  options = Options { style: :grid(15.0), limits: Limits { max_grade: 10, longest_bridge: 150 } }
  town = streets.grow(land, Point { x: 800, y: 1000 }, edit rng, options)

  Console.print("{town.roads.size} roads enclose {town.blocks.size} blocks")
  for road in town.roads.filter(road => road.is_bridge()) {
    Console.print("a bridge from {town.junctions[road.from]} to {town.junctions[road.to]}")
  }

  for each in town.rejected.first_items(3) {
    Console.print("no road to {each.first_end}: {each.reason.explanation}")
  }

  layout = streets.lay_out(land, town)
  if layout.lot_at(0, 12) is some(lot) {
    Console.print("deliver to number {lot.number}, street {lot.street}, at {lot.door}")
  }
}
```

It prints this, every time:

```text
1478 roads enclose 696 blocks
a bridge from Point { x: 1185, y: 1105 } to Point { x: 1320, y: 1142 }
a bridge from Point { x: 1167, y: 204 } to Point { x: 1326, y: 220 }
a bridge from Point { x: 1192, y: 462 } to Point { x: 1327, y: 499 }
a bridge from Point { x: 1198, y: 1782 } to Point { x: 1326, y: 1873 }
no road to Point { x: -35, y: 744 }: it would leave the map
no road to Point { x: 1087, y: 251 }: another main road already runs the same way nearby
no road to Point { x: 1115, y: 441 }: another main road already runs the same way nearby
deliver to number 12, street 0, at Point { x: 137, y: 819 }
```

To see a picture, run the demo from the package's folder. It draws a town and its lots in a valley,
as `grid` or `radial`, from any seed:

    stet build demo/main.stet -o tmp/demo
    tmp/demo radial 1 > tmp/town.svg

## Growing a town
`grow(land, start, edit rng, options)` sends main roads out from the starting point toward people,
and they sprout side streets. It fails only if the starting point is off the map or in water. The
same map, start, options and random numbers always give the same town.

Roads grow a *stretch* at a time. A stretch is one straight piece of road from a junction, and is
first *proposed* about `block_size` long. As a distance, "a block" means that length. To fit, a
stretch may be bent, shortened, made a bridge, or *snapped*, which is to end on a junction or a road
that's close by. If none of those helps, or the road isn't needed, its proposal is rejected.

### The land
A map is a grid of square cells. Lengths are whole numbers in any unit, and a map can be up to
1,000,000 on a side. Each cell has a `density` of people and a `ground`, which is `:water`,
`:slope(percent)`, or `:tilt(x, y)`. A tilt is the percent that the ground rises along each axis, so
roads can follow a hillside that they can't climb.

### The options
The defaults suit meters, and people per hectare.

| Option | Default | Meaning |
|-|-|-|
| `style` | `:grid(0.0)` | A grid turned by some degrees, or `:radial(center)` |
| `limits.max_grade` | 12 | The steepest slope of a road, in percent |
| `limits.longest_bridge` | 300 | The most water under one road |
| `limits.longest_side_bridge` | 0 | The same for side streets, which are held to both |
| `block_size` | 80 | The length of a proposed stretch |
| `main_spacing` | 8 | About how many blocks lie between main roads |
| `min_density` | 1 | Ground with fewer people counts as empty |
| `urban_density` | 50 | With fewer people than this, streets thin out |
| `max_junctions` | none | Growth stops at this many junctions |

A bridge limit is for all the water under a stretch, added up. Make it somewhat more than the width
of a river that you want crossed, since a road seldom meets a river squarely.

### The town
`grow` returns a `Town`, which has five lists.

| Field | What's in it |
|-|-|
| `junctions` | Points. The first is the start, and the other fields refer to them by position |
| `roads` | Straight roads: `from`, `to`, `kind` (`:main` or `:side`) and the length of `water` under each |
| `blocks` | Polygons: an `outline`, any `holes`, and an `area` |
| `accepted` | Each proposal that was built, where it ended, and how it was adjusted |
| `rejected` | Each other proposal, its `reason`, its `first_end` and any `split_road`. src/reason.stet lists the reasons |

A stretch is marked `bent` or `shortened` if it took that change to get it built, unless a snap then
brought it back to the line of its proposal, or left it no shorter than proposed. A snap alone gives
it neither mark.

A rejection's `first_end` is the point where its first try ended, after any snap. If it would have
split an old road there, `split_road` has that road's two junctions. The reason is true of the line
from the proposal's junction to `first_end`, or of a half of that road, as the town stood at the
time. A proposal that's refused before any try (`no_people`, `already_served` or `town_full`) gives
the point that it was proposed toward, and no road.

### Villages and country roads
Once the town has stopped spreading, roads set out for the people whom it missed.

A *village* is a group of populated cells that lie side by side, and distances to it are to the
middle of its densest cell. A wide group counts as a village in each square of eight blocks that
it's in.

A *country road* is a main road that heads straight for a village. It bends, bridges rivers and
follows hillsides on its way. The villages take turns, densest first, and each gets up to two
country roads while it has no streets within three blocks. The first is from the nearest main road,
and the second from the nearest junction.

A country road ends once eight stretches in a row have each left it no nearer to its village than it
had already been, counting where it set out. What it built stays, so it may end at a shore or a
cliff.

A *plot* is a square one block wide, counted from (0, 0). If a stretch of a village's second road is
rejected as `too_steep` or `too_much_water`, the villages that are left in its plot get no country
roads, and so add nothing to `rejected`.

A *detour* is a main road that goes round an obstacle, over ground that's dry and within the slope
limit whichever way it's crossed. Such ground is called open. After all the country roads, each
village that still has no junction within three blocks gets a detour if one can be found, even if
it had no country road. A detour may have to lead away, so its stretches don't count toward the
eight.

So if a strip of open ground two blocks wide leads from any junction to within two blocks of a
village, the town has a junction within three blocks of it, unless the town is full. A narrower way,
or one that needs a new bridge or a tilted hillside, isn't promised. A village may go without a road
if the only way to it is a long wander, such as along a shore to a place that can be bridged, and
`Town` doesn't list the villages that were left out.

## Laying out lots
`lay_out(land, town, options)` takes a grown town, or one that you draw as
`Town { junctions, roads }`, with `blocks` if you like. It fails only if a junction is off the map,
a road has no length, or a road or a block names a missing junction.

Two roads of one kind join up at a junction if the way through turns by 45 degrees or less, the
straightest pair first. A *street* is a whole chain of them. Each road but a bridge is cut into
equal *parts*. On either side of a part is a *site*, a rectangle that stops 1 short of the part's
ends, and a site that's fit to build on becomes a *lot*.

Sites are tried street by street, in number order. One is refused for the first of these that
applies: `off_map`, `in_water`, `too_steep`, `no_people`, `near_road` (less than the setback minus 1
from any road) and `taken` (by an earlier lot). It's tried again at half the depth, and if that
fails too, it's reported with the first reason and its number stays unused.

The options are a `LotOptions`, and the result is a `Layout`.

| `LotOptions` | Default | Meaning |
|-|-|-|
| `frontage` | 16 | The least length of a part. At least 6 |
| `depth` | 24 | How far a site runs back. At least 4 |
| `setback` | 6 | The gap from a road to its sites, and from each of its ends to its parts. At least 2 |
| `max_grade` | 25 | The steepest ground that a lot may touch, in any direction |
| `min_density` | 1 | A lot has to touch a cell with this many people |
| `by_the_hundred` | false | Whether a street's numbers begin a new hundred at each corner |

| `Layout` | What's in it |
|-|-|
| `streets` | Each street's `roads`, and the `junctions` that it passes, in driving order |
| `lots` | Each lot's `street`, `number`, `road`, `door`, `corners`, greatest `density` and any `block` |
| `refused` | Each other site's `street`, `number` and `reason` |
| `lot_at(street, number)` | The lot at an address, or none |

### House numbers
Part k of a street has the numbers 2k − 1 and 2k. On a street that heads toward greater x, the odd
ones have the lesser y.

With `LotOptions { by_the_hundred: true }`, a number tells a driver how many corners to pass, so 301
is the first house after the second one. A street is cut into sections at each junction that has
three or more roads, of any kind or length. Sections count from 1 in the street's direction, and a
ring's begin and end where it does. Part k of section s has the numbers 100s + 2k − 1 and 100s + 2k,
and a section with no sites, such as a lone bridge, still uses up its hundred. Only the numbers
change, and `refused` and `lot_at` use the new ones. Number 12 in the example becomes 204.

A section of more than 50 parts runs past its hundred. No address is ever shared, so a later section
whose first number is already used carries on from the last one. Sections of 60, 4 and 4 parts have
101 to 220, 221 to 228, and 301 to 308.

## How long it takes
Time grows about in step with the size of the town.

| Request | Time | Memory |
|-|-|-|
| Growing a town of 25,000 blocks | Half a second | |
| Growing a town of 1.6 million blocks | 30 seconds | 1.4 GB |
| Laying out a town of 60,000 blocks, which has a million sites | 1.5 seconds | |
| Laying out a town of a million blocks | 22 seconds | 3 GB |

These requests are slower:
- **Villages with no way to them** cost one search of the ground around them. For 5 million blocks
  of open country, that takes 16 seconds and 1.5 GB.
- **The longest bridge limits** are slow around a huge lake. A city 80 km wide around a lake of 53
  km takes 15 seconds with the defaults, 44 with a `longest_bridge` of 2,000,000, and 109 with
  `longest_side_bridge` at that too.
- **Very deep lots** are slow. A town of 280,000 sites, on a grid turned by 30 degrees, takes 0.6
  seconds with the default `depth`, 6 with 1,000 and 30 with 3,000. On cells of 1, a town of 45,000
  sites takes 50 seconds with 1,000.
- **Crowded roads** slow a drawn town, since each site is compared with all those that pass close
  by. With 1,000 roads at one junction it takes half a second, and with 4,000 it takes 7.

A program that imports the package proves its guards again, which takes about a minute the first
time.

## What's proved
The compiler proves that these hold for every call of `grow`. src/rules.stet, src/measures.stet,
src/obstacles.stet, src/proposals.stet and src/outlines.stet define their terms.

**The land**
- A map keeps each cell's density and ground as they were given, and gives back the density of the
  cell that a point is in. `Land.new` is only proved for a `cell_at` that has no effects.

**The roads**
- Two roads have no point in common, except a junction that's an end of both.
- Every junction, and so every road, is connected to the starting point.
- No two junctions coincide, each has whole-number coordinates in a dry cell of the map, and there
  are no more than `max_junctions`.
- No road touches ground that's steeper along it than `max_grade`, or has more water under it than
  `longest_bridge`, or for a side street, `longest_side_bridge`. A road's `water` is that length,
  rounded up. This is about every point of a road, and includes the halves of one that was split.
- No road passes from one dry cell to another through a corner where two water cells touch. A road
  that isn't a bridge has both ends on one bank, linked by dry cells that lie side by side.

**The proposals**
- Each proposal is in `accepted` or in `rejected`, once and in order. There are at least four, and
  each accepted one adds one or two roads. Growth doesn't stop while a proposal is waiting.
- A proposal is only rejected for a reason that was true of its first try, and it lists where that
  try ended and any road that it would have split. That no bridge, bend or shortening would have
  saved it is only tested. So are where a stretch aims and snaps to, the lengths and angles behind
  `too_short` and `sharp_angle`, and the people and roads seen for `no_people` and `already_served`.
- A stretch is marked `bridged` just if it crossed water, and `snapped` just if it ended at an old
  junction or split an old road. It's only marked `bent` if it ends off the line of its proposal,
  and `shortened` if it's shorter than proposed, and either only if something stopped its first try.

**The blocks**
- Each outline and hole is a loop of real roads that passes no junction twice. Outlines turn one
  way and holes the other, and a block's `area` is its outline's less its holes'.
- No side of a road belongs to two blocks.

**Ending and panics**
- `grow` always ends. The proof doesn't say how soon.
- Given enough memory, it can only panic at the first two checks below. That takes the standard
  library's sort on trust.

These hold for every call of `lay_out`, on a grown town or a drawn one. src/gaps.stet and
src/covering.stet define touching, for every point of a lot and its edges. src/numbering.stet
defines a street's numbers.

**The streets and lots**
- `lay_out` fails just if the town has one of the faults above. It always ends, and given enough
  memory it can't panic. That takes the standard library's sorts on trust.
- Every road is in exactly one street, once, and a street's roads lead from each of its junctions
  to the next. Which roads are joined is only tested.
- No lot touches another lot, a road, water or ground that's too steep, and each is on the map.
- Each street has as many sites as its roads' lengths allow, counting none for a bridge. They're
  numbered from 1, or by the hundred as described above. Which road a site is beside, and which of
  those numbers it gets, are only tested.
- Each of a street's numbers is a lot or is refused, once, and no other address is listed.
- Lots are in order of their addresses, no two share one, and `lot_at` finds the one that's asked
  for, if it exists.
- A site is only refused if something stood against it at both depths, and its reason was true at
  the full depth. This is proved just for the step that tries one site. It's only tested that
  `lay_out` gives that step your options and the right corners, and that what's found to touch a
  site or be too near really does. So the proofs alone don't promise that a good site becomes a lot.

`stet add` counts 2 guards and 8 loops that only these proofs rule out, and 3 calls of `panic`, of
which one is proved unreachable.

## What's checked at run time
- Positions are worked out in floats, and the prover can't follow sin and cos. One that strayed
  millions of units off the map, or wasn't a number, would panic.
- There have to be as many blocks as the roads close loops, by Euler's formula, or `grow` panics.
- A number that's outside its type's range, such as a negative density, panics where you make it.

No input is known to fail the first two.

## What's only tested
**Growing a town**
- Roads grow wherever they should, sprout others, follow the style and reach people.
  tests/villages.tests checks that every village on open ground gets a road.
- A country road ends after eight stretches that get it no nearer, and no sooner without cause.
  tests/referee.tests judges each one in random towns, beside shores, cliffs and hillsides.
- Villages take their turns, and plots are given up, as described above.
- A detour is found wherever there's a wide enough strip, and isn't much longer than the shortest
  way. tests/strips.tests tries winding strips and scattered obstacles at many scales.
- A stretch is bent or shortened by the right amount, and the smallest change that works is made.
  tests/referee.tests judges the reason or the adjustments of every proposal in many random towns.
- The blocks don't overlap, and cover all of the ground that the roads enclose.
- A town stays the same if every density, in the map and the options, is multiplied by the same
  power of two.

**Laying out lots**
- The right roads join, and streets have the right order and direction. Each site has the right
  place and number. The last step of placing one, rounding to whole numbers, is proved exact.
- A lot keeps the setback minus 1 from every road, touches enough people, and has the right road,
  door, density and block. A refusal gives the first reason that applies. tests/layouts.tests
  compares whole layouts with those of the slow model in tests/lot_model.tests, for drawn and grown
  towns.
- Numbering by the hundred changes nothing but the numbers. Those tests lay out each town both ways.

**Time**
- Growing takes time in step with the map's area, at any `main_spacing`. test/scaling.stet times
  five kinds of region, and two of them at five spacings.
- Villages with no way to them cost little time and few proposals, however finely they're drawn.
  test/cut_off.stet times four kinds of barrier.
- Laying out lots takes time in step with the town. test/lot_scaling.stet times four kinds, with
  both numberings.
