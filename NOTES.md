# Notes

## Open questions
- Must a `wait` leave a ladle for a later moment that won't use it? The ticket's words say so, but in
  its fifth case the 3:45 wait leaves just one for a 4:00 bump and a 4:01 linger. For now the words
  hold, unless the ladle would be left over for her own events. Then the earliest such wait has it, if
  that changes no other moment's ladles.
- A ladle takes 24 seconds to empty, and she can't knock the tin or go to the window until it has.
  What if it tips in the last 24 seconds of a bump's or a linger's minute? For now the moment begins
  with that ladle, and keeps its minute in the captions and on the clock in its frame, though the
  knock or the lingering starts up to 23 seconds into the next. So do later lines of that minute.
- Is an arrival at 4:27 early, if the cake is cool at 4:27 and a half? For now it isn't: the child
  comes in that minute, as the cake gets cool, and has the first line.

## Rules that must always hold
1. A cell that has set keeps its color, and its place.
2. Stripes peel apart exactly where the lower one had set before the next was poured.
3. Every flaw comes from the batter, the heat and the water. An undisturbed afternoon gives nine
   level stripes, and a caption names only the flaws that are in the cells.
4. No batter appears or vanishes: the hand peels off just what she ladled in.
5. The peeling runs the day backward, from the top stripe to her first pour, and each stripe is
   captioned with its moments. However crowded the afternoon, the printed times never go forward.
6. Every moment that I supply, the arrival too, happens in the minute that I wrote, and is printed
   exactly once, with that time and my words.
7. The same afternoon and seed always give the same pictures.
8. Saving never overwrites or removes a file that isn't one of this program's pictures.
9. She stays at the window for just as long as I wrote, unless a later line of mine calls her away.

## Other rules that a user would notice
- Lines can be in any order, and ties keep theirs. Blank lines and those that start with # are
  skipped. A line can end in LF, CR, both, or one of Unicode's line separators. A file named `-` is
  standard input.
- A moment before `begin` or after `arrive` is refused, and so is a second of either.
- Without `begin`, she starts twenty minutes before the first interruption, or two hours before
  `arrive` if that's earlier. With no lines at all, she starts at 2:00.
- An afternoon with more than 24 moments besides `begin` and `arrive` is refused as "too many".
- A moment happens as early in its minute as it can. In a tie, `begin` is first and `arrive` last.
- A `wait`, `linger` or `bump` starts a stripe if a ladle is left and she's free within its minute:
  the cake has set, and she's back from the window. A `wait` must also leave a ladle for each later
  linger and bump, and two for each later hurry, unless one would be left over, as above. Otherwise
  the moment joins the newest stripe.
- A hurry pours one ladle on a stripe that's still wet. Otherwise it pours two, the first three and a
  half minutes ahead, or as soon after as she's free. A `wait` that can't have a ladle may join that
  first one. She pours a last ladle at the hurry's time. If she can pour none in its minute, it joins.
- Any moment but a `wait` calls her from the window, and so does the arrival. A hurry calls her at its
  own time. Going from one lingering straight to the next, she neither wipes the lid nor puts out the
  flame.
- A lingering starts once the ladle is empty, 24 seconds after it tips. One minute is too short for
  the lid to drip, and the drips of two minutes sometimes heal.
- A number after `linger` or `linger for` that's alone or has a unit of time, as in `45min` or
  `1 hour`, is refused unless it's written like `45m`. Any other number is part of my words.
- Before each pour she blots the water and straightens the tin, so the next stripe fills any pits or
  slant. Knocks tip the tin one way on odd stripes and the other way on even ones. After two in a row,
  the second stripe can run out before it reaches the wall.
- Her own small events take the ladles that mine leave, in the longest lulls, or last if no lull has
  room. One is put off if it would make my `wait`, `linger` or `bump` join a stripe, even by making
  the cake slower to set, or if a hurry would catch it wet.
- She puts out the flame when the ninth stripe has set and she's back from the window. The cake then
  cools for twenty minutes, whatever else happens.
- An arrival in a minute before the cake is cool joins the newest stripe, and the first line is "The
  cake is cool at last." Without `arrive`, the child comes once it's cool and my last moment is over.
- A hurry belongs to its upper stripe.
- A caption names each kind of flaw once: marbling, pits, slant, and "The two won't part." A stripe
  that's marbled both ways names the one above. A hollow is a pit only if a drip made it. Ends
  that curls alone have left uneven aren't a slant. A stripe can be stuck and have no other flaw, as
  in "Level, and not a mark on it. The two won't part."
- Every moment has a frame at its own time, held for four seconds. A bump's or a linger's words don't
  appear while she's pouring.
- The child is in the kitchen from the arrival on. A bus is drawn only for a hurry or an arrival with
  the whole word "bus", in any capitals.
- The two pictures of the cake cooling show her by the window, unless the child has come. That isn't a
  lingering.
- A lifted piece shows each of its moments once, latest first. The last picture lists them all, under
  the first printed line.
- Stripes that are stuck anywhere lift together, and gape wherever the lower one had set.
- A piece that's bending out of a pit may pass in front of the rim. One that's free hangs clear of
  the cake, flaps and all. The hand holds it by its right-hand tip.
- A long caption is set in smaller type to fit the packet, however small. A long line with emoji,
  or in another alphabet, may be squeezed or stretched too. The printed captions are whole, with
  control characters replaced.
- Saving replaces its own `afternoon.svg` and numbered frames, and removes those that follow on from
  an earlier, longer run, up to the first number that's missing. It touches nothing else there.
- A link, a folder or an unreadable file with a picture's name is refused like anyone else's file, and
  so is a folder that can't be listed. On a disk that ignores capitals, `Frame-001.svg` is such a name.
