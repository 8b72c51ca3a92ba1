# Notes

## Rules that must always hold
1. A cell that has set keeps its color, and its place.
2. Stripes peel apart exactly where the lower one had set before the next was poured.
3. Every flaw comes from the batter, the heat and the water. An undisturbed afternoon gives nine
   level stripes, and a caption names only the flaws that are in the cells. No stripe is called
   slanted unless it has a `bump` among its moments.
4. No batter appears or vanishes: the hand peels off just what she ladled in.
5. The peeling runs the day backward, from the top stripe to her first pour, and each stripe is
   captioned with its moments. However crowded the afternoon, the printed times never go forward.
6. Every moment that I supply, the arrival too, happens in the minute that I wrote, and is printed
   exactly once, with that time and my words.
7. She stays at the window for just as long as I wrote, unless a later line of mine calls her away.
   She never lingers the usual ten minutes when my words give minutes or hours in figures, by the
   rule in README.md.
8. The same afternoon and seed always give the same pictures. Saving them again leaves every file in
   the folder with the same contents.
9. Saving never overwrites or removes a file that isn't one of this program's pictures, or its
   captions. After a save that succeeds, every frame under a name that the command writes is that
   run's, and `captions.txt` has that run's seed and just the captions that it printed.

## Other rules that a user would notice

### Reading my lines
- Lines can be in any order. Ties keep theirs, except that `begin` is first and `arrive` last.
- Blank lines and those that start with # are skipped. A line can end in LF, CR, both, or one of
  Unicode's line separators.
- A moment before `begin` or after `arrive` is refused, and so is a second of either.
- Without `begin`, she starts twenty minutes before the first interruption, or two hours before
  `arrive` if that's earlier. With no lines at all, she starts at 2:00.
- A number straight after `linger` or `linger for` that's alone or has a unit of time, as in `45min`,
  `45-minute` or `30 seconds`, is refused unless it's written like `45m`. Further on, only minutes and
  hours are refused. Digits, spaces and letters of any script count for that, and so do signs such as
  ² and ⑩.

### Sharing the ladles
- A moment happens as early in its minute as it can. A `wait`, `linger` or `bump` can start a stripe
  if she's free at any second of that minute.
- A `wait` that starts a stripe must leave a ladle for each later linger and bump, and two for each
  later hurry. But a ladle that would then be left over for her own events goes to the earliest `wait`
  that had to leave one, if that changes no other moment's ladles.
- When a hurry pours two ladles, the first is three and a half minutes ahead, or as soon after as she's
  free. A `wait` that can't have a ladle may join that first one. A hurry belongs to its upper stripe,
  and if she can pour none in its minute, it joins the newest.
- Her own small events take the ladles that mine leave, in the longest lulls, or last if no lull has
  room. One is put off if it would make my `wait`, `linger` or `bump` join a stripe, even by making
  the cake slower to set, or if a hurry would catch it wet.

### The window, the knocks and the child
- A hurry calls her from the window at its own time, and not ahead of it. Going from one lingering
  straight to the next, she neither wipes the lid nor puts out the flame.
- She can't knock the tin or go to the window until the ladle is empty, 24 seconds after it tips. If it
  tips in the last 24 seconds of a bump's or a linger's minute, the moment begins with that ladle, and
  keeps its minute in the captions and on the clock in its frame, though the knock or the lingering
  starts up to 23 seconds into the next. So do later lines of that minute.
- The lid goes on dry as the ladle empties. One minute at the window is too short for it to drip if it
  starts just then, as it does when it starts its own stripe, and she doesn't go straight on to another
  lingering. If it starts later, the lid already holds the steam since she last wiped it, so one minute
  can pit a stripe that hasn't set, as with `2:00 begin` and `2:02 linger 1m`. The drips of two minutes
  sometimes heal.
- Before each pour she blots the water and straightens the tin, so the next stripe fills any pits or
  slant. Knocks tip the tin one way on odd stripes and the other way on even ones. After two in a row,
  the second stripe can run out before it reaches the wall.
- She puts out the flame when the ninth stripe has set and she's back from the window. The cake's
  twenty minutes of cooling start then, whatever else happens.
- An arrival is early only in a minute before the one in which the cake gets cool, and then the first
  line is "The cake is cool at last." In that minute itself, the child comes as it gets cool, and has
  the first line. Without `arrive`, the child comes once it's cool and my last moment is over.

### The captions
- A caption names each kind of flaw once: marbling, pits, slant, and "The two won't part." A stripe
  that's marbled both ways names the one above. A hollow is a pit only if a drip made it. An
  uneven stripe with none of the first three is "Barely rippled." A stripe can be stuck and have no
  other flaw, as in "Level, and not a mark on it. The two won't part."
- In what's printed, and so in `captions.txt`, U+FFFD replaces each control character, direction
  embedding or override (U+202A to U+202E), isolate (U+2066 to U+2069), and private character from
  U+10FE80 to U+10FEFF. The direction marks U+200E, U+200F and U+061C are kept.

### The pictures
- Every moment has a frame at its own time, held for four seconds. A bump's or a linger's words don't
  appear while she's pouring.
- The child is in the kitchen from the arrival on. A bus is drawn only for a hurry or an arrival with
  the whole word "bus", in any capitals.
- The two pictures of the cake cooling show her by the window, unless the child has come. That isn't a
  lingering.
- A lifted piece shows each of its moments once, latest first. The last picture lists them all, under
  the first printed line.
- Stripes that are stuck anywhere lift together, and gape wherever the lower one had set.
- A piece that's bending out of a pit may pass in front of the rim. One that's free hangs clear of
  the cake, flaps and all. The hand holds it by its right-hand tip.
- A long caption is set in smaller type to fit the packet, however small. A long line with emoji,
  or in another alphabet, may be squeezed or stretched too. The printed captions are whole.

### The folder
- The command never writes `frame-000.svg`, `frame-0100.svg` or a number too large for 64 bits, so its
  pictures stay under those names, though anyone else's file there is refused.
- `captions.txt` is UTF-8, with a line feed after each line. Its seed is a plain whole number, as in
  `seed 7` or `seed -7`. It's this program's only if its first two lines are just as a run with some
  seed writes them, so one that I made with `> captions.txt` is refused.
- The captions are saved after the pictures, and nothing is printed until all is saved. A run that fails
  partway can leave the old captions beside some new pictures, until the next run succeeds.
- A link, a folder or an unreadable file with the name of a picture or the captions is refused like
  anyone else's file, and so is a folder that can't be listed. On a disk that ignores capitals,
  `Frame-001.svg` and `Captions.txt` are such names.
