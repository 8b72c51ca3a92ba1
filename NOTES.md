# Notes

## Open questions about the spec
- **What does the hand lift when a seam had set in only some places?** The spec says that stripes
  peel apart "exactly where" the lower one had set. Here that's decided for each column of cells.
  Two stripes that are stuck anywhere come away together, and gape wherever the lower one had set.
- **How many interruptions fit in an afternoon?** Each stripe is captioned with one moment, and the
  first is her hopeful pour. That leaves eight, of which a hurry marks two. An afternoon that needs
  more is refused, so that no memory is dropped silently.

## Rules that must always hold
1. A cell that has set keeps its color, and its place.
2. Stripes peel apart exactly where the lower one had set before the next was poured.
3. Every flaw comes from the batter, the heat and the water. An undisturbed afternoon gives nine
   level stripes, and a caption names only the flaws that are in the cells.
4. No batter appears or vanishes: the hand peels off just what she ladled in.
5. The peeling runs the day backward, from the top stripe to her first pour, and each stripe is
   captioned with the moment that marked it.
6. Every moment that I supply gets a stripe, in my own words, or I'm told why it can't.
7. The same afternoon and seed always give the same pictures.
