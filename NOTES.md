# Notes

## Rules that must always hold
Of a grown town:
1. Roads meet only at a junction that they share. They never cross, touch or overlap elsewhere.
2. I can drive from the starting point to every road.
3. No road is steeper than my slope limit.
4. Only a bridge gets from one bank to the other, and no road crosses more water than my longest
   bridge. No junction stands in water, so bridges can't be chained to get around the limit.
5. Junctions have whole-number coordinates on my map, and no two are in the same place.
6. Each piece of ground that the roads enclose is in exactly one block.
7. Every proposal is either built, or reported with the reason that it failed. Every reason and
   adjustment that I'm told is true of what's listed with it.
8. Growth comes to an end, on any map and with any options.
9. If a strip of open ground two blocks wide leads from any junction to within two blocks of a
   village's densest cell, the finished town has a junction within three blocks of that cell,
   unless it's full. Open ground is dry, and within the slope limit whichever way it's crossed.
10. A country road ends after eight stretches in a row that get it no nearer to its village, at any
    `block_size`. The stretches of a detour don't count.

Of any town, grown or drawn by hand:

11. No lot touches another lot, a road or water.
12. Every road is in exactly one street, and no two lots share an address.
13. Every site is a lot, or is reported with a true reason.

## Other rules that a user would notice
### The ground
- A point stands for the unit square around it, and a road or a site touches a cell even if it only
  meets its corner.
- A stretch's slope is the steepest in any dry cell that it touches, and not its average. So a
  bridge's deck is level, but the banks under its ends have to meet the slope limit.
- A stretch that would pass from one dry cell to another, through a corner where two water cells
  touch, is refused as `too_much_water`, even if it's a bridge elsewhere. One that grazes the corner
  of a single water cell is dry.

### Growth
- A stretch snaps to a road or a junction within 0.4 of a block. It's rejected if it would be
  shorter than that, or meet another road at less than 35 degrees.
- A new junction on an old road is rounded to whole numbers, so that road may bend slightly. The
  stretch that splits it is rejected if either half would be too steep, too wet or blocked.
- A stretch that the ground refuses tries a bridge if water stopped it, then bends of up to 60
  degrees, and then three quarters and half of its length. At the map's edge it's only shortened.
- A rejection's `split_road` has that road's `from` and then its `to`. A later stretch may split the
  road, so the finished town needn't have one between those two junctions.
- A side street that's left out by chance, where people are sparse, is never proposed, so it isn't
  among the rejected.
- Main roads branch only where the density is at least a fifth of `urban_density`.
- A block is any ground that roads enclose, so it may be farmland, or the river between two bridges.
  Dead ends aren't part of its outline.

### Detours
- A detour leaves from the junction that's about the nearest over open ground.
- A detour goes into its village, unless that's much further than stopping within three blocks. A
  road that goes on toward the village from its end is held to rule 10.

### Streets and lots
- Where pairs of roads at a junction are equally straight, the pair with the earliest road joins
  first, and then the one with the earlier partner.
- Streets are ordered by their earliest road, and run the way that it does. A ring begins with it.
- A site's corners and door are worked out exactly, and then rounded to the nearest whole numbers,
  halves up. The rounded shape is the one that's judged, edges included.
- A lot's corners begin with the front one that the street comes to first, and then the other.
- A lot is in the first block that has its middle, even if blocks overlap or one's edge cuts the
  lot. A block may turn either way, and its holes aren't part of it.
- A least density of 0 allows lots where nobody lives.
- By the hundred, a street that passes the same junction of three or more roads twice begins a
  section each time. Two roads between the same junctions count as two.

### Towns that are drawn by hand
- Roads only join at a junction that both name. Two junctions in one place are still two, and a road
  between them has no length.
- A road is a bridge if its `water` is more than 0, whatever the map has under it.
- If a town has several faults, the error is for the first among its junctions, then its roads, and
  then its blocks. A junction that's off the map is one even if nothing names it.
