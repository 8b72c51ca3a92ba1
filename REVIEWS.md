# Reviews

## 2027-01-07, of 0e9413b
Two small bugs. Neither loses data, and neither is in the saving of `captions.txt`.

### What I tried
- About 4,000 generated afternoons through the built program, with `--out`. None panicked. In the
  1,900 with up to 24 moments, each was printed once at its time, the times ran backward, and
  `captions.txt` had the seed and what was printed. In the rest I read the cake's surface from the SVG.
- Odd times, lengths and seeds, control characters, 220 KB of words, and the slowest day (21 s).
- Pictures in a browser: 24 moments in seven minutes, nine stripes stuck, eight knocks, Arabic and emoji.
- Folders reached by a link or `..`, a hard-linked `captions.txt`, the captions given back as the
  afternoon or written over by the shell, a save that fails partway, and two runs at once.

### Bugs, worst first
1. **A length with a fraction is ignored without a word.**

       2:00 begin
       4:00 linger 1/2 hour Rain.

   It should be refused with exit code 1, as `0.5 hour` is. NOTES.md says that a number with a unit of
   time "is refused unless it's written like `45m`", and rule 9 keeps her at the window for as long as
   I wrote. The program exits with 0, she lingers for ten minutes, and the caption is "1/2 hour Rain."
   The child comes at 4:30, and not at 4:50 as with `30m`. The same happens with `1 1/2 hours`,
   `1½ hours`, `1,5h`, and `40–45m` with an en dash, though `1.5 hours` and `40-45m` are refused.

2. **A stripe is called slanted when it doesn't slope, and the tin was never knocked.** With the
   default seed:

       2:00 begin
       2:01 hurry
       2:02 linger
       2:08 hurry
       2:15 linger
       2:21 hurry

   No. 3 shouldn't be given a slant. A caption names only the flaws that are in the cells (rule 3), and
   NOTES.md says "Ends that curls alone have left uneven aren't a slant." Here there were drips too,
   but no knock. The program prints "Set on a slant, 5 mm higher on the left."
   In `frame-046.svg` the top is flat but for its pits, or even rises a little
   to the right, for 60 of its 72 mm. Then it drops by one step, just past the last curl. README.md's
   proved rule permits this, since it compares only the two ends. It's rare: I saw it twice with no
   `bump` at all.

### For the owner to decide
I saw each of these. The first five are gaps that README.md or NOTES.md names.
- **Edits are lost without warning.** A note added to the end of `captions.txt`, or a word changed in a
  frame, is gone after the next run, which exits with 0.
- **A deleted frame strands the older ones.** Save the default afternoon, delete `frame-100.svg`, and
  save one of 87 frames there (`2:00 begin`, and a `hurry` each minute from 2:01 to 2:08). It exits with
  0, and frames 101 to 151 of the old cake stay beside the new captions.
- **A failed run leaves the wrong seed on record.** With seed 1 saved, I ran seed 2 under a file size
  limit that stopped `afternoon.svg`. It exited with 3, leaving seed 2's frames and seed 1's captions.
- **The program's own captions can block it.** If their line ends are changed to CR LF, or the shell
  empties them, as `--out a > a/captions.txt` does, every run exits with 3 until the file is moved.
- **A length that isn't recognized means ten minutes,** as in `linger about 45m`, `linger (45m)`,
  `linger 1:30` and `linger 40 to 45 minutes`.
- **Two runs at once can mix a folder.** With seeds 1 and 2 started together, 2 tries of 25 left files
  that weren't those of the seed in `captions.txt`. Both runs exited with 0.
- **An evening can't run past midnight.** `11:30pm hurry` and then `12:10am bump` are taken the other way
  round, as a day of 24 hours, with no warning. With `11:30pm begin`, a later `12:30am` is refused as
  "earlier than begin". Neither page says so.
- **A last ladle in a hurry leaves no mark if the cake has set.** An earlier ticket asked for that one
  ladle, but README.md and NOTES.md both say that such a hurry pours two.

## 2027-01-07, second review, of ac59e19
One small bug, which loses no data. The code is as it was for the first review, so its findings stand.

### What I tried
- 1,200 generated afternoons, heavy with knocks and short lingerings on wet stripes. I compared each
  frame's clock, words, pose, bus and child with my lines, and the flaws with the drawn surface.
- About 190 long days with close moments after long lulls. None panicked, and the slowest took 6 s.
- For twelve afternoons, an arrival in each of the 24 minutes from when the cake could be cool.
- The default film in a browser, every quarter second. It shows all 151 frames in order, one at a time.
- Runs killed at eight points of a save. Each time, the next run left just what a fresh folder gets.
- Options joined, repeated or after `--`. An afternoon from a link or a pipe, a pipe named
  `captions.txt`, names that aren't UTF-8, file modes, and a full standard output.
- Markup, U+FFFF, joiners and direction marks in my words, and a first pour that falls before midnight.
  I had no fonts for Chinese, Thai or Tamil, so I saw only that their boxes fit.

### Bugs
1. **One minute at the window can pit a stripe.** With the default seed:

       2:00 begin
       2:02 linger 1m

   No. 1 should have no pits, since NOTES.md says "One minute is too short for the lid to drip". The
   program draws drops in frames 010 and 011, and prints "Drips from the lid left 2 pits." It's pitted
   with 29 of the seeds from 1 to 40. With `2:10 linger 1m`, which starts its own stripe, none of them
   gives a pit. The pits are really in the cells, so the owner may prefer to narrow that sentence.

### For the owner to decide
I saw each of these, and neither README.md nor NOTES.md clearly rules any out.
- **A 3 mm slope can be called "Barely rippled."** Take `2:00 begin`, `2:15 bump`, `2:33 wait` and
  `2:35 bump`. In `frame-038.svg`, No. 3 dips in the middle and then climbs 3 mm to the right wall. Its
  ends differ by only 1.5 mm, so no slant is named. This is the other side of the first review's second
  bug: README.md says that only the ends are compared. About one of my afternoons in 70 had such a stripe.
- **Writing down the arrival can make the cake late for it.** With just `2:00 begin`, the child peels a
  cool cake at 3:33. Add `3:35 arrive Mei.`, and her own stripes are poured later, so Mei has to wait, and
  the first line is "3:36 pm  The cake is cool at last." The delay was at most two minutes.
- **A direction mark is printed as �.** Hebrew or Arabic that's pasted in may have an invisible U+200F.
  It's replaced in what's printed, and so in `captions.txt`, but the pictures keep it. NOTES.md says
  only that control characters are replaced.
- **A form feed or a vertical tab doesn't end a line.** With one between `2:10 wait One.` and
  `2:20 hurry Two.`, the hurry becomes part of the wait's words, and the exit code is 0. NOTES.md allows
  "one of Unicode's line separators", and Unicode breaks lines at these two as well.
