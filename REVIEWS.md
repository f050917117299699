# Reviews

## 2027-01-07, at 0149848
One bug, in how long `grow` takes. No wrong answer or panic was found.

### What was tried
- 1,600 drawn and grown towns (225,000 sites) against a separately written model of both tickets,
  with both numberings, crossing and repeated roads, ties, overlapping blocks and units of 1 to
  3,000. Every street, lot and refusal matched, as did the ticket's case 7.
- Rule 11 on 24,000 maps with cells 2 to 20 blocks wide, which is coarser than most of the tests'.
  No village on open ground was missed.
- Pictures of a grid town, a radial one, a hillside and a country road. The demo with odd arguments.
- Times on eleven kinds of map, changing the size, the cells or one option at a time.

### Bugs
**1. With a large `main_spacing`, a country of hamlets takes minutes to grow.** The map is the large
`hamlets` of test/scaling.stet, and 1000 is a natural way to ask for main roads that don't branch.

```stet
var people = random.new(5), rng = random.new(1)
land = Land.new(2000, 2000, 100, (_, _) => Cell { density: if people.chance(0.01) { 20 } else { 0 } })
town = streets.grow(land, Point { x: 10, y: 10 }, edit rng, Options { main_spacing: 1000 })
```

It should take about 2 seconds, as it does with the default spacing: the town is smaller, and
README.md says that time grows in step with the map's area. It took 135 seconds of CPU time, or
about 60 times as long as a map with a quarter of the area.

| Cells on a side | `main_spacing` | Roads | Seconds |
|-|-|-|-|
| 2000 | 8 | 439,261 | 2.1 |
| 2000 | 100 | 390,484 | 3.4 |
| 2000 | 300 | 387,711 | 18 |
| 2000 | 1000 | 383,179 | 135 |
| 1000 | 1000 | 96,288 | 2.2 |
| 4000 | 8 | 1,746,547 | 11 |
| 4000 | 1000 | | stopped after 560 |

### For the owner to decide
- **After a long section, a number by the hundred misleads a driver** (NOTES.md's open question).
  Draw a street through x = 20, 1020, 1100 and 1180, with turnings at 1020 and 1100. Number 201 is
  176 units before the first corner, and the first house after it is 223, where the ticket says 201.
  Grown towns have this too, since a country road uses up numbers on empty ground: at the end of one
  about 4 km long, lots in sections 1 to 4 had numbers from 546 to 572.
- **A village gets no road if the only place to bridge is off the straight way.** README.md doesn't
  promise one. Two settlements 2,800 apart faced each other across a river 500 wide, which narrowed
  to 100 about 600 to one side. With the default options, none of ten seeds reached the far one. A
  pass half a block wide was missed by two seeds of ten, and wider ones by none. Nothing in `Town`
  lists the villages that were left out.
- **The longest bridge limits are slow around a huge lake.** A city of 4000 by 4000 cells of 20, with
  a lake 53 km wide in the middle, takes 15 seconds with the defaults. It takes 44 with a
  `longest_bridge` of 2,000,000, and 109 with `longest_side_bridge` at that too.
