# Reviews
The owner has since had points 1, 4, 6, 7 and 9 changed, and left the rest as they are. The figures below
are from before that.

## 2027-01-08, at 191aa1e
**No bug found.** I read the code and its claims, and drove the built program in a terminal:
- The ticket's cases 1 to 5. Corrections while running with a key held down, at an hour's start, in
  mid-hour and at 07:00. Moving, deleting and undoing orders. Blanking a saved map, and getting it back.
- 700 random keys in each of 40 random towns, at two screen sizes. Nothing panicked, and each plan, saved
  and reopened, gave the same report.
- Files that were empty, cut short, doubled, nested, out of range, of the older form or with clashing
  orders. Also links, a missing folder, an odd name, a pipe, and a file deleted or replaced while open.
- The full grid with six plows and the heaviest storm. 200 corrections at 06:45 took 7 seconds in all.

### For the owner to decide
Each of these could hurt a user, but is documented or could fairly be wanted. All start from the sample.

1. **Correcting an hour that has begun moves plows and snow, which the ticket says a correction doesn't.**
   This is the open question in NOTES.md. At 02:30, set the hour from 02:00 to 9 cm: the snow that fell
   goes from 13.5 to 16.5 cm, and plows 1 and 2 jump to other streets. The notice is easy to miss, since
   the next key clears it. At 02:00, type `04` from the hour from 01:00: the homes cut off go from 169 to
   24, and no notice is left on the screen. Undoing such a change gives no notice at all.
2. **"Lanes iced in" leaves out iced lanes that are also snowed in, so a worse night can show fewer.**
   Remove all three plows and press `e`: it says 28. Add 1 cm to the hour from 06:00: it says 0, though
   Dover St, 4th-5th still has 21 mm of ice, and 8 mm stops a car. That matches the map, which draws such
   a lane as snowed in. The homes and the bus aren't affected. README.md now says what's counted.
3. **`u` can't always undo an evening change to the storm in the night,** though the ticket and README.md
   say "at any time". Set the first hour to 9 cm, mark a hill, wind to 02:00 and press `u`. It's refused,
   because the hill would have to be undone first. An evening order is stuck in the same way.
4. **Saving overwrites a file that has changed since it was opened, with no warning.** Open one file in
   two terminals. Change the storm in the first and save, and then add a plow in the second and save. The
   storm change is gone from the file, and `q` in the first quits without asking.
5. **Ctrl-C drops unsaved changes without asking,** as NOTES.md says. Those now include a night's orders
   and corrections.

## 2027-01-08, second review, at 0b793a2
**No bug found.** I read the code, and drove the built program where the first review hadn't:
- 200 random towns with one-way streets, missing depots and up to 100 timed orders, some at the night's
  first and last tick. A separate simulator, written for this review, gave the same homes, bus verdict,
  salt and distances for each plow. Then 200 random keys in each, all undone, saved the original plan.
- Resizing from 1 by 1 to 500 by 150, with the help, the list or the quit question open. The fullest
  report at 80 by 24, with six plows and a last run. No color, pasted text, invalid UTF-8, other
  terminals' key codes, and SIGTERM, SIGHUP and SIGINT while running.
- A start set in the past, a call-in moved past its own end, and two depots at one junction. A file with
  a byte order mark and CRLF, and a private file, which stayed private when saved.
- 4,800 timed orders on the full grid. Winding back the whole night took 0.1 s, and 30 undos took 1 s.

### For the owner to decide
These follow the rules in NOTES.md, but could mislead a foreman. The five above are still open.

6. **A priority 1 lane can go unplowed all night while nearer ones are plowed again and again,** since
   among equals a plow takes the nearest, however deep the others are. In the sample, give every street
   priority 1 with the pen and press `e`. 14 lanes never get a pass while others get six, by my
   simulator's count, and 7th Ave from Cedar to Fir is snowed in. With the sample's own priorities and
   5 cm in every hour, six lanes of main road never get one.
7. **A timed order can leave a district with no plow, and nothing warns of it.** In the sample at 02:00,
   send plow 2 to district A. There's no warning then or after `r`, and the homes cut off go from 56 to
   124. The same change in the evening says "District B has streets but no plow." Nor is there a warning
   when a slip in the night sends a plow or a street to the unused district C.
8. **One passable block of main road counts as reaching it, even if it's blocked at both ends.** Blank
   the sample's map. Draw Alder St from 1st to 4th as a main road, with depot A at 1st, 5 homes on 2nd-3rd
   and the other two blocks in district B. Put plow 2's start off to 07:00 and press `e`. Both outer
   blocks are iced in on both sides, and the report says "5 of 5 homes can reach a main road."
9. **Keys still edit the plan while the terminal is too small to show it.** Put the pen down with `x` as
   the last edit, shrink the terminal to 70 by 20 and press the arrows. Streets are erased unseen, behind
   "Make the terminal at least 80 by 24, or press q to quit."
