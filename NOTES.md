# Notes

## Open questions
- Should `linger a 45-minute wait` be refused? It gives minutes in figures (rule 11), but the owner's one
  simple rule allows only spaces between the figure and its unit. For now that rule decides, so these
  are words, and she lingers for ten minutes. `linger 45-minute wait` is refused, as it starts with them.

## Rules that must always hold
1. A cell that has set keeps its color, and its place.
2. Stripes peel apart exactly where the lower one had set before the next was poured.
3. Every flaw comes from the batter, the heat and the water. An undisturbed afternoon gives nine
   level stripes, and a caption names only the flaws that are in the cells.
4. No batter appears or vanishes: the hand peels off just what she ladled in.
5. The peeling runs the day backward, from the top stripe to her first pour, and each stripe is
   captioned with its moments. However crowded the afternoon, the printed times never go forward.
6. Every moment that I supply, the arrival too, happens in the minute that I wrote, and is printed
   exactly once, with that time and my words.
7. The same afternoon and seed always give the same pictures. Saving them again leaves every file in
   the folder with the same contents.
8. Saving never overwrites or removes a file that isn't one of this program's pictures, or its captions.
9. She stays at the window for just as long as I wrote, unless a later line of mine calls her away.
10. After a run with `--out` that succeeds, `captions.txt` has that run's seed, and just the captions
    that it printed.
11. She never lingers the usual ten minutes when my words for it give minutes or hours in figures, by
    the rule in README.md.
12. After a save that succeeds, every frame under a name that the command writes is that run's, and
    nobody else's file has changed.
13. No stripe is called slanted unless it was knocked, that is, unless it has a `bump` among its moments.

## Other rules that a user would notice
- Lines can be in any order, and ties keep theirs. Blank lines and those that start with # are
  skipped. A line can end in LF, CR, both, or one of Unicode's line separators. A file named `-` is
  standard input.
- A moment before `begin` or after `arrive` is refused, and so is a second of either.
- Without `begin`, she starts twenty minutes before the first interruption, or two hours before
  `arrive` if that's earlier. With no lines at all, she starts at 2:00.
- An afternoon with more than 24 moments besides `begin` and `arrive` is refused as "too many".
- A moment happens as early in its minute as it can. In a tie, `begin` is first and `arrive` last.
- A `wait`, `linger` or `bump` starts a stripe if a ladle is left and she's free within its minute:
  the cake has set, and she's back from the window. A `wait` must also leave a ladle for each later
  linger and bump, and two for each later hurry. Otherwise the moment joins the newest stripe.
- A ladle that would be left over for her own events goes to the earliest `wait` that had to leave
  one, if that changes no other moment's ladles.
- A hurry pours one ladle on a stripe that's still wet. Otherwise it pours two, the first three and a
  half minutes ahead, or as soon after as she's free. A `wait` that can't have a ladle may join that
  first one. She pours a last ladle at the hurry's time. If she can pour none in its minute, it joins.
- Any moment but a `wait` calls her from the window, and so does the arrival. A hurry calls her at its
  own time. Going from one lingering straight to the next, she neither wipes the lid nor puts out the
  flame.
- She can't knock the tin or go to the window until the ladle is empty. If it tips in the last 24
  seconds of a bump's or a linger's minute, the moment begins with that ladle, and keeps its minute in
  the captions and on the clock in its frame, though the knock or the lingering starts up to 23 seconds
  into the next. So do later lines of that minute.
- A lingering can't start until the ladle is empty, 24 seconds after it tips, when the lid goes on dry.
  One minute at the window is too short for the lid to drip if it starts just then, as it does when it
  starts its own stripe, and she doesn't go straight on to another lingering. If it starts later, the lid
  already holds the steam since she last wiped it, so one minute can pit a stripe that hasn't set, as
  with `2:00 begin` and `2:02 linger 1m`. The drips of two minutes sometimes heal.
- A number straight after `linger` or `linger for` that's alone or has a unit of time, as in `45min` or
  `30 seconds`, is refused unless it's written like `45m`. Further on, only minutes and hours are
  refused. Digits, spaces and letters of any script count for that, and so do signs such as ² and ⑩.
- Before each pour she blots the water and straightens the tin, so the next stripe fills any pits or
  slant. Knocks tip the tin one way on odd stripes and the other way on even ones. After two in a row,
  the second stripe can run out before it reaches the wall.
- Her own small events take the ladles that mine leave, in the longest lulls, or last if no lull has
  room. One is put off if it would make my `wait`, `linger` or `bump` join a stripe, even by making
  the cake slower to set, or if a hurry would catch it wet.
- She puts out the flame when the ninth stripe has set and she's back from the window. The cake then
  cools for twenty minutes, whatever else happens.
- An arrival in a minute before the cake is cool joins the newest stripe, and the first line is "The
  cake is cool at last." Without `arrive`, the child comes once it's cool and my last moment is over.
- An arrival in the minute that the cake gets cool isn't early. The child comes as it gets cool, and
  has the first line.
- A hurry belongs to its upper stripe.
- A caption names each kind of flaw once: marbling, pits, slant, and "The two won't part." A stripe
  that's marbled both ways names the one above. A hollow is a pit only if a drip made it. An
  uneven stripe with none of the first three is "Barely rippled." A stripe can be stuck and have no
  other flaw, as in "Level, and not a mark on it. The two won't part."
- Every moment has a frame at its own time, held for four seconds. A bump's or a linger's words don't
  appear while she's pouring.
- The child is in the kitchen from the arrival on. A bus is drawn only for a hurry or an arrival with
  the whole word "bus", in any capitals.
- The two pictures of the cake cooling show her by the window, unless the child has come. That isn't a
  lingering.
- A lifted piece shows each of its moments once, latest first. The last picture lists them all, under
  the first printed line.
- Stripes that are stuck anywhere lift together, and gape wherever the lower one had set.
- A piece that's bending out of a pit may pass in front of the rim. One that's free hangs clear of
  the cake, flaps and all. The hand holds it by its right-hand tip.
- A long caption is set in smaller type to fit the packet, however small. A long line with emoji,
  or in another alphabet, may be squeezed or stretched too. The printed captions are whole.
- In what's printed, and so in `captions.txt`, U+FFFD replaces each control character, direction
  embedding or override (U+202A to U+202E), isolate (U+2066 to U+2069), and private character from
  U+10FE80 to U+10FEFF. The direction marks U+200E, U+200F and U+061C are printed and saved as I wrote them.
- Saving replaces its own `afternoon.svg`, `captions.txt` and numbered frames, and removes all of its
  own frames that are numbered above this run's last. It touches nothing else there. It never writes
  `frame-000.svg`, `frame-0100.svg` or a number too large for 64 bits, so its pictures stay under those
  names, though anyone else's file there is refused.
- `captions.txt` is UTF-8, with a line feed after each line. It has the title and the seed, an empty
  line, and then what's printed. The seed is a plain whole number, as in `seed 7` or `seed -7`.
- A `captions.txt` is this program's if its first two lines are just as a run with some seed writes them.
  Any other, such as one that I wrote or made with `> captions.txt`, is named, nothing is changed, and the
  exit code is 3.
- The captions are saved after the pictures, and nothing is printed until all is saved. A run that fails
  partway can leave the old captions beside some new pictures, until the next run succeeds.
- A link, a folder or an unreadable file with the name of a picture or the captions is refused like
  anyone else's file, and so is a folder that can't be listed. On a disk that ignores capitals,
  `Frame-001.svg` and `Captions.txt` are such names.
