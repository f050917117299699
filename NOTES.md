# Notes

## Open questions about the spec
- **With a `block_size` of 1, may a town on open ground change?** The ticket says that such towns
  keep their roads, and also that a country road which gets no nearer soon ends. A stretch of 1 is
  too short to turn gently, so there a road can miss its village and run on, even on a plain. Here
  it ends after eight stretches like any other, which changed 20 of 1,339 random towns with blocks
  of 1. None changed with larger blocks.

## Rules that must always hold
1. Roads meet only at a junction that they share. They never cross, touch or overlap elsewhere.
2. I can drive from the starting point to every road.
3. No road is steeper than my slope limit.
4. No road crosses more water than my longest bridge, and no junction stands in water, so bridges
   can't be chained to get around the limit.
5. Junctions have whole-number coordinates on my map, and no two are in the same place.
6. Each piece of ground that the roads enclose is in exactly one block.
7. Every proposal is either built, or reported with the reason that it failed.
8. Every reason and adjustment that I'm told is true of what's listed with it.
9. Growth comes to an end, on any map and with any options.
10. A road never gets from one bank to the other without being a bridge.
11. If a strip of open ground two blocks wide leads from any junction to within two blocks of a
    village's densest cell, the finished town has a junction within three blocks of that cell,
    unless it's full. Open ground is dry, and within the slope limit whichever way it's crossed.
12. No lot touches another lot, a road or water.
13. Every road is in exactly one street, and no two lots share an address.
14. Every site is a lot, or is reported with a true reason.
15. A country road that gets no nearer to its village soon ends.

Rules 1 to 11 and 15 are about a grown town. Rules 12 to 14 hold for one that's drawn by hand too.

## Other rules that a user would notice
- The same map, start, options and random numbers give the same town.
- A stretch's slope is the steepest in any dry cell that it touches, and not its average.
- A point stands for the unit square around it. A road that touches only the corner of a steep cell
  counts as crossing it.
- A stretch that would pass from one dry cell to another, through a corner where two water cells
  touch, is refused as `too_much_water`, even if it's a bridge elsewhere. It tries the usual
  adjustments. One that grazes the corner of a single water cell is dry.
- A bridge's deck is level, but the banks under its ends have to meet the slope limit.
- A stretch snaps to a road or a junction within 0.4 of a block. It's rejected if it would be
  shorter than that, or meet another road at less than 35 degrees.
- A new junction on an old road is rounded to whole numbers, so that road may bend slightly.
- A stretch that the ground refuses tries a bridge, then bends of up to 60 degrees, and then three
  quarters and half of its length. At the map's edge it's only shortened.
- A rejected proposal's reason is what stopped its first try, before any bridge, bend or shortening.
- A stretch that would split an old road answers for that road's halves too, so it may be rejected
  as too steep, too wet or blocked because one of them would be.
- A rejection's `split_road` has that road's `from` and then its `to`. A later stretch may split the
  road, so the finished town needn't have one between those two junctions.
- A side street that's left out by chance, where people are sparse, is never proposed, so it isn't
  among the rejected.
- Main roads branch only where the density is at least a fifth of `urban_density`.
- A village is a group of populated cells that lie side by side. A wide one counts as a village in
  each square of eight blocks that it's in. So a dense spot in thinly populated country is a village
  only if it's the densest in its square.
- A village's distance is to the middle of its densest cell.
- When the town stops growing, a country road sets out for each village whose densest cell has no
  streets within three blocks, densest first, unless its plot has been given up. It heads straight
  there, so it may end at a shore or a cliff.
- After all of those, each village that still has no junction within three blocks gets a detour, if
  there's a way. It's ordinary main road, from the junction that's about the nearest over open
  ground, and it doesn't stray far beyond the shortest way. The road that stopped short stays.
- A detour goes into its village, unless that's much further than stopping within three blocks.
- A road that goes on toward its village from the end of a detour is a country road again, so it
  ends after eight stretches that get it no nearer than it has been.
- A block is any ground that roads enclose, so it may be farmland, or the river between two bridges.
  Dead ends aren't part of its outline.
- Where pairs of roads at a junction are equally straight, the pair with the earliest road joins
  first, and then the one with the earlier partner.
- Streets are ordered by their earliest road, and run the way that it does. A ring begins with it.
- A site's corners and door are worked out exactly, and then rounded to the nearest whole numbers,
  halves up. The rounded shape is the one that's judged, edges included.
- A site touches a cell as a road does, so a corner is enough.
- A lot's corners begin with the front one that the street comes to first, and then the other.
- Roads of a hand-drawn town only join at a junction that both name. Two junctions in one place are
  still two, and a road between them has no length.
- A hand-drawn road is a bridge if its `water` is more than 0, whatever the map has under it.
- A hand-drawn block may turn either way. A lot in one of its holes isn't in it.
- A lot is in the first block that has its middle, even if blocks overlap or one's edge cuts the lot.
- If a town has several faults, the error is for the first among its junctions, then its roads, and
  then its blocks. A junction that's off the map is one even if nothing names it.
- A least density of 0 allows lots where nobody lives.
- Numbering by the hundred changes only the numbers, and a site's number doesn't depend on which
  sites are refused.
- A section whose first number is already used, by an earlier one of more than 50 parts, carries on
  from the last number that was used.
- A street that passes the same junction of three or more roads twice begins a section each time.
  Two hand-drawn roads between the same junctions count as two.
