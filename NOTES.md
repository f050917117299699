# Notes

## Open questions about the spec
- **Should a country road find a way around an obstacle?** Here it only bends. With the defaults, a
  steep hill 200 meters wide cuts off a village behind it about one time in six, and one of 800
  meters two times in three. The alternative is to search the map for a route.

## Rules that must always hold
1. Roads meet only at a junction that they share. They never cross, touch or overlap elsewhere.
2. I can drive from the starting point to every road.
3. No road is steeper than my slope limit.
4. No road crosses more water than my longest bridge, and no junction stands in water, so bridges
   can't be chained to get around the limit.
5. Junctions have whole-number coordinates on my map, and no two are in the same place.
6. Each piece of ground that the roads enclose is in exactly one block.
7. Every proposal is either built, or reported with the reason that it failed.
8. The reasons and adjustments that I'm told are true ones.
9. Growth comes to an end, on any map and with any options.
10. A road never gets from one bank to the other without being a bridge.

## Other rules that a user would notice
- The same map, start, options and random numbers give the same town.
- A stretch's slope is the steepest in any dry cell that it touches, and not its average.
- A point stands for the unit square around it. A road that touches only the corner of a steep cell
  counts as crossing it.
- A stretch that would pass from one dry cell to another, through a corner where two water cells
  touch, is refused as `too_much_water`, even if it's a bridge elsewhere. It tries the usual
  adjustments. One that grazes the corner of a single water cell is dry.
- A bridge's deck is level, but the banks under its ends have to meet the slope limit.
- A stretch snaps to a road or a junction within 0.4 of a block. It's rejected if it would be
  shorter than that, or meet another road at less than 35 degrees.
- A new junction on an old road is rounded to whole numbers, so that road may bend slightly.
- A stretch that the ground refuses tries a bridge, then bends of up to 60 degrees, and then three
  quarters and half of its length. At the map's edge it's only shortened.
- A rejected proposal's reason is what stopped its first try, before any bridge, bend or shortening.
- A stretch that would split an old road answers for that road's halves too, so it may be rejected
  as too steep, too wet or blocked because one of them would be.
- A side street that's left out by chance, where people are sparse, is never proposed, so it isn't
  among the rejected.
- Main roads branch only where the density is at least a fifth of `urban_density`.
- A village is a group of populated cells that lie side by side. A wide one counts as a village in
  each square of eight blocks that it's in. So a dense spot in thinly populated country is a village
  only if it's the densest in its square.
- When the town stops growing, a country road sets out for each village whose densest cell has no
  streets within three blocks, densest first. On level, dry ground it gets that near, unless the
  town is full. Elsewhere it may end at a shore or a cliff.
- A block is any ground that roads enclose, so it may be farmland, or the river between two bridges.
  Dead ends aren't part of its outline.
