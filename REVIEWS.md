# Reviews

## 2027-01-07, of 0e9413b
Two small bugs. Neither loses data, and neither is in the saving of `captions.txt`.

### What I tried
- About 4,000 generated afternoons through the built program, with `--out`. None panicked. In the
  1,900 with up to 24 moments, each was printed once at its time, the times ran backward, and
  `captions.txt` had the seed and what was printed. In the rest I read the cake's surface from the SVG.
- Odd times, lengths and seeds, control characters, 220 KB of words, and the slowest day (21 s).
- Pictures in a browser: 24 moments in seven minutes, nine stripes stuck, eight knocks, Arabic and emoji.
- Folders reached by a link or `..`, a hard-linked `captions.txt`, the captions given back as the
  afternoon or written over by the shell, a save that fails partway, and two runs at once.

### Bugs, worst first
1. **A length with a fraction is ignored without a word.**

       2:00 begin
       4:00 linger 1/2 hour Rain.

   It should be refused with exit code 1, as `0.5 hour` is. NOTES.md says that a number with a unit of
   time "is refused unless it's written like `45m`", and rule 9 keeps her at the window for as long as
   I wrote. The program exits with 0, she lingers for ten minutes, and the caption is "1/2 hour Rain."
   The child comes at 4:30, and not at 4:50 as with `30m`. The same happens with `1 1/2 hours`,
   `1½ hours`, `1,5h`, and `40–45m` with an en dash, though `1.5 hours` and `40-45m` are refused.

2. **A stripe is called slanted when it doesn't slope, and the tin was never knocked.** With the
   default seed:

       2:00 begin
       2:01 hurry
       2:02 linger
       2:08 hurry
       2:15 linger
       2:21 hurry

   No. 3 shouldn't be given a slant. A caption names only the flaws that are in the cells (rule 3), and
   NOTES.md says "Ends that curls alone have left uneven aren't a slant." Here there were drips too,
   but no knock. The program prints "Set on a slant, 5 mm higher on the left."
   In `frame-046.svg` the top is flat but for its pits, or even rises a little
   to the right, for 60 of its 72 mm. Then it drops by one step, just past the last curl. README.md's
   proved rule permits this, since it compares only the two ends. It's rare: I saw it twice with no
   `bump` at all.

### For the owner to decide
I saw each of these. The first five are gaps that README.md or NOTES.md names.
- **Edits are lost without warning.** A note added to the end of `captions.txt`, or a word changed in a
  frame, is gone after the next run, which exits with 0.
- **A deleted frame strands the older ones.** Save the default afternoon, delete `frame-100.svg`, and
  save one of 87 frames there (`2:00 begin`, and a `hurry` each minute from 2:01 to 2:08). It exits with
  0, and frames 101 to 151 of the old cake stay beside the new captions.
- **A failed run leaves the wrong seed on record.** With seed 1 saved, I ran seed 2 under a file size
  limit that stopped `afternoon.svg`. It exited with 3, leaving seed 2's frames and seed 1's captions.
- **The program's own captions can block it.** If their line ends are changed to CR LF, or the shell
  empties them, as `--out a > a/captions.txt` does, every run exits with 3 until the file is moved.
- **A length that isn't recognized means ten minutes,** as in `linger about 45m`, `linger (45m)`,
  `linger 1:30` and `linger 40 to 45 minutes`.
- **Two runs at once can mix a folder.** With seeds 1 and 2 started together, 2 tries of 25 left files
  that weren't those of the seed in `captions.txt`. Both runs exited with 0.
- **An evening can't run past midnight.** `11:30pm hurry` and then `12:10am bump` are taken the other way
  round, as a day of 24 hours, with no warning. With `11:30pm begin`, a later `12:30am` is refused as
  "earlier than begin". Neither page says so.
- **A last ladle in a hurry leaves no mark if the cake has set.** An earlier ticket asked for that one
  ladle, but README.md and NOTES.md both say that such a hurry pours two.
