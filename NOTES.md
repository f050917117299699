# Notes

## Open questions about the spec
- **What is a stretch's slope?** The spec supplies "slopes", not heights. Here each cell has either
  one steepness, or a tilt that is gentler across the hill than up it. A stretch's slope is the
  steepest that it meets in any dry cell that it touches, and not its average.
- **Is the bridge limit for each river, or for the whole stretch?** Here it's for all the water
  under a stretch, added up, which is the stricter reading.

## Rules that must always hold
1. Roads meet only at a junction that they share. They never cross, touch or overlap elsewhere.
2. I can drive from the starting point to every road.
3. No road is steeper than my slope limit.
4. No road crosses more water than my longest bridge, and no junction stands in water, so bridges
   can't be chained to get around the limit.
5. Junctions have whole-number coordinates on my map, and no two are in the same place.
6. Each piece of ground that the roads enclose is in exactly one block.
7. Every proposal is either built, or reported with the reason that it failed.
