# Reviews

## 2027-01-07, at 0149848
One bug, in how long `grow` takes. No wrong answer or panic was found.

### What was tried
- 1,600 drawn and grown towns (225,000 sites) against a separately written model of both tickets,
  with both numberings, crossing and repeated roads, ties, overlapping blocks and units of 1 to
  3,000. Every street, lot and refusal matched, as did the ticket's case 7.
- Rule 11 on 24,000 maps with cells 2 to 20 blocks wide, which is coarser than most of the tests'.
  No village on open ground was missed.
- Pictures of a grid town, a radial one, a hillside and a country road. The demo with odd arguments.
- Times on eleven kinds of map, changing the size, the cells or one option at a time.

### Bugs
**1. With a large `main_spacing`, a country of hamlets takes minutes to grow.** The map is the large
`hamlets` of test/scaling.stet, and 1000 is a natural way to ask for main roads that don't branch.

```stet
var people = random.new(5), rng = random.new(1)
land = Land.new(2000, 2000, 100, (_, _) => Cell { density: if people.chance(0.01) { 20 } else { 0 } })
town = streets.grow(land, Point { x: 10, y: 10 }, edit rng, Options { main_spacing: 1000 })
```

It should take about 2 seconds, as it does with the default spacing: the town is smaller, and
README.md says that time grows in step with the map's area. It took 135 seconds of CPU time, or
about 60 times as long as a map with a quarter of the area.

| Cells on a side | `main_spacing` | Roads | Seconds |
|-|-|-|-|
| 2000 | 8 | 439,261 | 2.1 |
| 2000 | 100 | 390,484 | 3.4 |
| 2000 | 300 | 387,711 | 18 |
| 2000 | 1000 | 383,179 | 135 |
| 1000 | 1000 | 96,288 | 2.2 |
| 4000 | 8 | 1,746,547 | 11 |
| 4000 | 1000 | | stopped after 560 |

### For the owner to decide
- **After a long section, a number by the hundred misleads a driver** (NOTES.md's open question).
  Draw a street through x = 20, 1020, 1100 and 1180, with turnings at 1020 and 1100. Number 201 is
  176 units before the first corner, and the first house after it is 223, where the ticket says 201.
  Grown towns have this too, since a country road uses up numbers on empty ground: at the end of one
  about 4 km long, lots in sections 1 to 4 had numbers from 546 to 572.
- **A village gets no road if the only place to bridge is off the straight way.** README.md doesn't
  promise one. Two settlements 2,800 apart faced each other across a river 500 wide, which narrowed
  to 100 about 600 to one side. With the default options, none of ten seeds reached the far one. A
  pass half a block wide was missed by two seeds of ten, and wider ones by none. Nothing in `Town`
  lists the villages that were left out.
- **The longest bridge limits are slow around a huge lake.** A city of 4000 by 4000 cells of 20, with
  a lake 53 km wide in the middle, takes 15 seconds with the defaults. It takes 44 with a
  `longest_bridge` of 2,000,000, and 109 with `longest_side_bridge` at that too.

## 2027-01-07, second review, at d908bb6
Three more bugs, all in `grow`, and no panic. The code hasn't changed, so the bug above is still open.

### What was tried
- 36,000 maps of ragged coasts, winding ridges and rolling hills, with cells no wider than a block,
  blocks of 1 to 3,000, and radial centers on and off the map. A separately written search found no
  strip to any of the 100,000 villages that were left out, so rule 11 held.
- `bent` and `shortened` on stretches that also snap, which tests/referee.tests doesn't judge.
- Where a country road goes when it meets a shore, a cliff or a hillside at a slant.
- Times on terraces, parallel valleys, scattered steep cells, an island in a city and far shores,
  with cells of 1 to 10,000, and for deep lots.
- README.md's example from another project, by slow/importer.sh. It runs and is proved.

### Bugs
**1. A country road can pass its village and run on for tens of kilometers, to nowhere.** Here a
small town lies under a hillside, with one village on it at (1010, 1810), 1.4 km from the start.

```stet
land = Land.new(2000, 100, 20, (column, row) => {
  if (column, row) == (50, 90) { return Cell { density: 50 } }
  if row >= 50 { return Cell { ground: :tilt(0, 40) } }
  Cell { density: if column < 20 and row >= 20 { 60 } else { 0 } }
})

var rng = random.new(3)
town = streets.grow(land, Point { x: 200, y: 700 }, edit rng)
```

The road should reach the village, or stop when it can get no nearer. SPEC.md says that main roads
extend toward people, and NOTES.md that a country road "heads straight there, so it may end at a
shore or a cliff". It runs away from everybody for 39 km, to the map's edge at (39961, 1450). Of the
town's 586 roads, 481 begin past x = 2000, though nobody lives past 1020. Without the village, no
junction is past 435.

| Ground from row 50 on | Of seeds 1 to 100 |
|-|-|
| As above | 85 go over 10 km past the village, and 35 to the edge. None reaches it |
| The same, but level in columns 0 to 9 and from row 85 on | All reach it, but 26 also go over 10 km past |
| Water | 84 go over 2 km past it along the shore, and the worst 4.8 km |
| `:slope(30)` | 86 go over 2 km past it along the cliff |

**2. A stretch can be marked `bent` when it's straight, or `shortened` when it's longer.** Rule 8
says that the adjustments are true ones.

```stet
land = Land.new(30, 30, 20, (column, row) => {
  if 11 <= column <= 12 and 16 <= row <= 17 { Cell { ground: :water } } else { Cell { density: 60 } }
})

var rng = random.new(1)
town = streets.grow(land, Point { x: 100, y: 100 }, edit rng)
```

`town.accepted[70]` is proposed from (260, 340) toward (260, 420), and ends at a junction at exactly
(260, 420). It should be just `snapped`, but it's `[bent, snapped]`.

For the other, begin with `var rng = random.new(1689)`, make a cell water if `rng.chance(0.1)` in
place of the pond, and grow with the same `rng`. `town.accepted[110]` is proposed 80 long, from
(386, 360) toward (386, 280). It's built 91 long, to (394, 269), and is `[shortened, snapped]`.
Both are rare: 33 of about 6,000 seeds gave one or the other.

**3. A finely drawn far shore takes minutes.** The map is 8 km wide, in cells of 2 m, with people
dotted over it and a river that's too wide to bridge.

```stet
var people = random.new(5), rng = random.new(1)
land = Land.new(4000, 4000, 2, (column, _) => {
  if 1000 <= column < 1200 { return Cell { ground: :water } }
  Cell { density: if people.chance(0.1) { 60 } else { 0 } }
})

town = streets.grow(land, Point { x: 10, y: 10 }, edit rng, Options { block_size: 200 })
```

It should take a few seconds. README.md says that villages with no way to them cost one search, of
16 seconds for 5 million blocks, and this map has 1,600. It took 167 seconds of CPU time, and listed
1,787,304 rejected proposals for a town of 336 roads.

| Map | Seconds, with blocks of 200 | With the default of 80 |
|-|-|-|
| As above | 167 | 73 |
| People in 3% of the cells | 66 | 27 |
| People in every dry cell | 0.4 | 0.4 |
| A river 50 cells wide, which is bridged | 1.6 | 1.5 |

### For the owner to decide
- **Mending bug 1 changes towns that an earlier ticket left alone.** That one said "A village with no
  way to it is left as it is today", but it also called a road to nowhere a fault.
- **Very deep lots are slow.** A grown town of 280,000 sites, on a grid turned by 30 degrees, is laid
  out in 0.6 seconds with the default `depth`, 6 with 1,000, and 30 with 3,000. On cells of 1, a town
  of 45,000 sites takes 50 seconds with 1,000. None of those deep sites becomes a lot, so it's an
  unlikely request.
