# Reviews

## 2027-01-08, at 191aa1e
**No bug found.** I read the code and its claims, and drove the built program in a terminal:
- The ticket's cases 1 to 5. Corrections while running with a key held down, at an hour's start, in
  mid-hour and at 07:00. Moving, deleting and undoing orders. Blanking a saved map, and getting it back.
- 700 random keys in each of 40 random towns, at two screen sizes. Nothing panicked, and each plan, saved
  and reopened, gave the same report.
- Files that were empty, cut short, doubled, nested, out of range, of the older form or with clashing
  orders. Also links, a missing folder, an odd name, a pipe, and a file deleted or replaced while open.
- The full grid with six plows and the heaviest storm. 200 corrections at 06:45 took 7 seconds in all.

### For the owner to decide
Each of these could hurt a user, but is documented or could fairly be wanted. All start from the sample.

1. **Correcting an hour that has begun moves plows and snow, which the ticket says a correction doesn't.**
   This is the open question in NOTES.md. At 02:30, set the hour from 02:00 to 9 cm: the snow that fell
   goes from 13.5 to 16.5 cm, and plows 1 and 2 jump to other streets. The notice is easy to miss, since
   the next key clears it. At 02:00, type `04` from the hour from 01:00: the homes cut off go from 169 to
   24, and no notice is left on the screen. Undoing such a change gives no notice at all.
2. **"Lanes iced in" leaves out iced lanes that are also snowed in, so a worse night can show fewer.**
   Remove all three plows and press `e`: it says 28. Add 1 cm to the hour from 06:00: it says 0, though
   Dover St, 4th-5th still has 21 mm of ice, and 8 mm stops a car. That matches the map, which draws such
   a lane as snowed in. The homes and the bus aren't affected. README.md now says what's counted.
3. **`u` can't always undo an evening change to the storm in the night,** though the ticket and README.md
   say "at any time". Set the first hour to 9 cm, mark a hill, wind to 02:00 and press `u`. It's refused,
   because the hill would have to be undone first. An evening order is stuck in the same way.
4. **Saving overwrites a file that has changed since it was opened, with no warning.** Open one file in
   two terminals. Change the storm in the first and save, and then add a plow in the second and save. The
   storm change is gone from the file, and `q` in the first quits without asking.
5. **Ctrl-C drops unsaved changes without asking,** as NOTES.md says. Those now include a night's orders
   and corrections.
