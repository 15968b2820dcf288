# Notes

## Rules that must always hold
1. A plow heads for the highest-priority uncleared lane in its district that it can legally reach, and
   that no other plow is heading for or plowing. Among equals it takes the one that has had the fewest
   passes tonight, and then the one that's fewest blocks away. On the way it plows every uncleared lane
   of its district that it enters, of any priority, unless another plow is heading for or plowing it.
2. A pass clears only the lane traveled, and a raised blade clears nothing. Snow never goes away by
   itself: it's plowed, or packed into ice that only salt melts.
3. Total distance is exactly the plowing distance plus the travel with the blade raised.
4. No plow sets out before its start time, leaves the streets, jumps, or drives the wrong way.
5. No plow plows without salt, and salt comes only from a depot. A plow that runs low goes back and fills
   up, if it can legally reach a depot.
6. A plow that can reach its own depot never loses the way to it by going for salt or being called in.
7. The report says that a home can reach a main road exactly when a car could drive there.
8. The report says that the bus can run exactly when both sides of every street marked as a bus route
   are passable, and a passable round takes them all in.
9. The night on the screen is exactly what a fresh run of the plan gives at that time, however it was
   reached: by running, skipping, winding, giving orders, changing them, correcting the forecast or undoing.
10. An order changes nothing before its time.
11. A correction to the forecast changes nothing on the streets before the hour that it's for. It never
    moves, starts or pauses the clock, and never adds, changes or removes an order.
12. Saving never replaces contents that this run hasn't read or written, unless the foreman says so.
13. At night, before 07:00, there's a warning whenever the orders in force leave a district with streets
    and no plow. A plow counts whatever its start time.

## Other rules that a user would notice
**The town**
- The map is 9 by 7 junctions, 400 m apart. A block of street has up to 9 homes. There are up to six
  plows, so that it all fits the screen.
- A one-way street still has two sides to clear, and both run its way.
- Marking a main road, a bus route or a hill doesn't change a street's priority. A new street is in
  district A at priority 3, and one that's erased and redrawn keeps only its district and priority.
- An edit inside a block applies to its four sides. `+` and `-` change each one's homes by one.
- Depots can share a junction, where the map shows the first by letter.
- `=`, `,` and `.` work as `+`, `<` and `>` do. On the map, Delete and Backspace erase as `x` does.

**Warnings**
- The first problem is shown in place of the legend, taking districts by letter. Notices, and the lines
  for the pen and the list, come before any warning. Only plows with no depot at all stop the night from
  starting.
- The evening's warnings go by the evening's orders, but a district that a timed order sends a plow to
  counts as having one. Its legal ways are judged from the depot that its own plows would start from.
- The evening's last two warnings are of a bus route with no round even on bare streets, and then of a
  district that the timed orders leave with no plow until morning, with the time when that last stretch
  begins. Orders at the same time are judged together.

**The night**
- The forecast is exactly what falls, up to 10 cm in an hour. Nothing is random.
- Once the night begins, an edit to the town or to the number of plows is refused and changes nothing.
  The pen goes down only if the last edit was a district or a priority. At 07:00 new orders, corrections
  and the pen are refused too, and a refused digit doesn't move on to the next hour.
- An hour has begun once the clock is past its start. So at exactly 03:00, a correction to the hour from
  03:00 moves no plow and no snow.
- A notice says when a correction or `u` has changed the snow of an hour that has begun, even `u` at 07:00.
  It stays through the storm panel's arrows and digits, and names the earliest such hour changed since it
  appeared. Any other key clears it, even `u`, and any other notice replaces it.
- Undoing one of the evening's orders in the night works the night out again from 21:00.
- A lane is uncleared from 2.5 cm of snow, or from 2 mm of ice with no salt working on it.
- Traffic packs the snow above 3 cm into a fifth as much ice. It's heaviest on main roads, then on bus
  routes, and in the evening and the morning rush.
- The blade takes all the loose snow and no ice. Each pass also spreads salt, which for 40 minutes
  stops packing and melts ice, 4 mm in all.

**Timed orders**
- An order sets one thing for one street or plow, and leaves the evening's orders alone. It's carried out
  before anything moves at its time, and a plow obeys at its next junction. One given at 21:00, once the
  night has begun, is a timed order too.
- Times are kept to the 15-second tick, and shown to the minute, as the clock is.
- Changing the same thing again at the same time replaces the order, and the new one counts as given
  last. Setting it to what it was just before that time leaves none. An order that comes to change
  nothing, because it was moved or an earlier one changed, is kept.
- The list is by time, and then in the order given, which a move doesn't alter. A move stays within
  21:00 to 06:45, so Right does nothing from 06:45 on. It's refused if another order sets the same thing
  at that time.
- The list takes the map's place and holds the clock. Besides its own keys, only `u`, `w`, `?` and `q`
  work while it's open.
- Erasing a street, blanking the map or removing a plow removes the timed orders of what's gone. A new
  plow has none.

**Plows**
- A plow starts at its evening district's depot, or at the first depot if that district has none.
- A legal route keeps to its side, obeys one-way streets, and turns round only at a dead end or a depot.
  It may go through any district and any depth of snow.
- A pass on the way to another lane is an ordinary one, and the panels show the plow as plowing, with the
  goal that it's heading for. On the way to a depot the blade stays up.
- The route takes no account of what could be plowed along it. So on a one-way street a plow may drive
  the cleared side, beside one that isn't.
- A plow enters a one-way trap that has work in it. The evening warns of that.
- With nothing to do, a plow waits where it is. One that needs a depot and can't reach one is stranded.
- Plows choose in the fleet's order. A tie between lanes goes to east-west streets first, and then to
  the one farthest north, and then west. A tie between routes is settled the same way, by their first lanes.
- A plow goes 12 km/h plowing and 24 km/h with the blade raised, and a fifth slower on a hill.
- When a pass ends, the lane is cleared and the pass is counted, whichever plow made it and whatever the
  lane's district or priority was then. One that's unfinished at 07:00 counts as plowing distance, but
  leaves its lane as it was.
- A plow carries 1,500 kg of salt, and a pass takes 50 kg, or 100 kg on a hill. Below 100 kg it goes to a
  depot, and fills up in about seven minutes. Depots never run out.
- A plow's own depot is the one that plows of its present district start from. For salt, or when it's
  called in, it takes the nearest depot that's its own or has a legal way to its own. Only if it can
  reach none of those does it take the nearest of any.
- Putting off the start of a plow that's already out calls it in to a depot until then. While the night
  runs, a start is put off to the next quarter hour at least. Otherwise it moves by 15 minutes, within
  21:00 to 07:00.

**The report**
- Cars and the bus are stopped by 10 cm of snow or 8 mm of ice, and on a hill by 6 cm or 4 mm.
- A car may pull out onto either side of its street, and has to reach a passable lane of a main road.
  So homes on a main road that's blocked on both sides are cut off.
- A round is a closed legal drive, which a bus could repeat, along at least one side of every marked
  street. It may use unmarked streets, and a lane more than once. It turns as a car does, so a street
  that's snowed in doesn't make a dead end to turn at.
- Blocked bus lanes are reported first. Only if there are none does it say "Bus: no way round".
- The driving that "cleared nothing" is the distance with the blade raised, to the nearest percent. A pass
  on bare ice is plowing.
- "Last run" is the report as it stood when `r` was last pressed at 07:00.

**A terminal that's too small**
- Only `q`, Ctrl-C and the answer to an open question work. Other keys do nothing, even Ctrl-Z, and the
  clock is held until there's room again.
- The help and any notice are hidden until there's room. `q` closes the help and quits as usual.

**Saving**
- Only the plan is saved, and only when asked. `q` asks about unsaved changes, and Ctrl-C doesn't.
- A save asks first if the file's bytes differ from what this run last read or wrote, even if they hold
  the same plan, or if a file has appeared where there was none. `o` overwrites whatever it holds by then.
  Any other key leaves the plan unsaved, so `q` asks. A deleted file is just written again.
- A save waits for one that another run has under way.
- A file that isn't a valid plan is refused, and left as it is. That includes one with a timed order
  that's for a missing street or plow, is before 21:00 or from 07:00 on, or shares its time with another
  for the same thing.
