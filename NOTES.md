# Notes

## Rules that must always hold
1. A cell that has set keeps its color, and its place.
2. Stripes peel apart exactly where the lower one had set before the next was poured.
3. Every flaw comes from the batter, the heat and the water. An undisturbed afternoon gives nine
   level stripes, and a caption names only the flaws that are in the cells.
4. No batter appears or vanishes: the hand peels off just what she ladled in.
5. The peeling runs the day backward, from the top stripe to her first pour, and each stripe is
   captioned with the moment that marked it.
6. Every moment that I supply gets a stripe, in my own words, or I'm told why it can't.
7. The same afternoon and seed always give the same pictures.
8. Saving never overwrites or removes a file that isn't one of this program's pictures.
9. She stays at the window for just as long as I wrote.

## Other rules that a user would notice
- Lines can be in any order, and ties keep theirs. Blank lines and those that start with # are
  skipped. A line can end in LF, CR, both, or one of Unicode's line separators. A file named `-` is
  standard input.
- A moment before `begin` or after `arrive` is refused, and so is a second of either.
- Without `begin`, she starts twenty minutes before the first interruption, or two hours before
  `arrive` if that's earlier. With no lines at all, she starts at 2:00.
- An afternoon that needs more than eight stripes after the first is refused.
- She pours a ladle at each moment's time. If she's still busy with the stripe before, which takes
  five to ten minutes to set, or longer if it's marbled, the moment waits its turn, and its caption
  has the later time.
- A hurry pours on a stripe that's three and a half minutes old. Both stripes get its caption.
- A lingering starts once the ladle is empty, 24 seconds after it tips. One minute is too short for
  the lid to drip, and the drips of two minutes sometimes heal.
- A number after `linger` or `linger for` that's alone or has a unit of time, as in `45min` or
  `1 hour`, is refused unless it's written like `45m`. Any other number is part of my words.
- Before each pour she blots the water and straightens the tin, so the next stripe fills any pits or
  slant. Knocks tip the tin one way on odd stripes and the other way on even ones. After two in a row,
  the second stripe can run out before it reaches the wall.
- Her own small events go in the longest lulls, or last if no lull has room. My moments come first,
  even if the child must then wait for the cake.
- The child comes no sooner than twenty minutes after the last stripe is done, when the cake has cooled.
- Stripes that are stuck anywhere lift together, and gape wherever the lower one had set.
- A piece that's bending out of a pit may pass in front of the rim. One that's free hangs clear of
  the cake, flaps and all. The hand holds it by its right-hand tip.
- A long caption is set in smaller type to fit the packet, however small. A long line with emoji,
  or in another alphabet, may be squeezed or stretched too. The printed captions are whole, with
  control characters replaced.
- Saving replaces its own `afternoon.svg` and numbered frames, and removes those that follow on from
  an earlier, longer run, up to the first number that's missing. It touches nothing else there.
- A link, a folder or an unreadable file with a picture's name is refused like anyone else's file, and
  so is a folder that can't be listed. On a disk that ignores capitals, `Frame-001.svg` is such a name.
