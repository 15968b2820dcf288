# Plows Before the School Bus

A snow-clearing simulator for the terminal. You're a small town's road foreman. Draw the streets,
mark the hills and bus routes, enter the storm, and give out districts, priorities, depots and start
times. Then watch the plows work from 21:00 to 07:00, and change their orders as the night runs. The
morning report shows which homes can reach a main road, and how much driving cleared nothing.

    stet build
    tmp/main                # keeps the plan in town.json
    tmp/main hillside.json  # or in a file of your choice

It needs a terminal of at least 80 by 24, and in a smaller one it holds the clock and takes only `q`,
Ctrl-C and the answer to a question. If the file isn't there yet, you start with a sample town.
Press Enter to run the night, or `e` to skip to the report, and then `r` to plan again. The sample's
plan leaves 40 of 259 homes cut off, and the same three plows can get everyone out.

An order that you give in the night is kept in the plan with the clock's time, and every later run
carries it out then. The evening's orders stay as they were. So you can repeat your best night, save it,
and read the drivers their orders from the list. If the orders leave a district with streets and no plow,
the line below the map says so: in the night while it lasts, and in the evening if it lasts until morning.

Until 07:00 you can also correct the forecast, running or paused. That changes the plan's own storm, and
isn't a timed order. The night goes on from where it stands, unless the hour has already begun. Then the
night is worked out again up to the clock's time, so plows and snow may change, and a notice says so.
`u` undoes a change to the storm at any time, even one from the evening, and gives the same notice.

If the file has changed since this run last read or wrote it, or has appeared where there was none,
saving asks first. `o` overwrites it, and any other key leaves the plan unsaved. A file that has been
deleted is written again.

| Where | Keys |
|-|-|
| Anywhere | Tab moves between the map, the storm and the plows. `v` changes what the map shows. `t` lists the timed orders, `u` undoes, `w` saves, `?` lists the keys, and `q` quits. |
| Map | The arrows move. `s` draws a street and `x` erases it. `m`, `b`, `h` and `o` mark a main road, a bus route, a hill and one-way traffic. `+` and `-` add or remove a home, `1` to `3` set its priority, and `A` to `D` its district. At a junction, `A` to `D` place a depot. Space puts the pen down, which repeats the last edit as you move. `N` blanks the map. |
| Storm | Left and Right choose an hour. Up and Down change its snow by half a centimeter, and a digit sets it in centimeters and moves on. They work in the night too, until 07:00. |
| Plows | Up and Down choose one. Left and Right move its start time, `A` to `D` set its district, and `+` and `-` add or remove one. |
| Night | Enter runs or pauses, `<` and `>` set the speed, `e` skips to the morning, and `r` goes back to the evening. `[` and `]` wind the clock to the previous or next quarter hour, and pause. `]` also begins the night, and `[` works from the report, where it's too late for new orders. |
| Timed orders | Up and Down choose one, Left and Right move it to the previous or next quarter hour, and `x` deletes it. The clock is held until `t` or Esc closes the list, and of the other keys only `u`, `w`, `?` and `q` work. |

## What's proved
These hold for any town, storm and orders. A lane is one side of one block of street, and a plow is on
duty from its start time. NOTES.md gives the depths at which a lane is uncleared or blocked.

**The night**
- It runs by the plan that's on the screen. In each 15-second tick the weather acts, each plow takes
  one turn by its own district and start time, and nothing else happens. Between ticks only the orders
  change.
- However it was reached, by running, skipping, winding, giving orders, changing them, correcting the
  forecast or undoing, the night is exactly what a fresh run of the plan gives at that time.
- A lane changes only by the weather, and by a pass along it. A pass has the blade down from one end
  of the lane to the other, and uses up salt. A plow gets salt only in a depot.
- A plow that's parked stays in its yard until its start time. A lane that's unsalted and has no pass
  under way keeps all that falls on it, as snow or ice, until a plow of its district is on duty.
- Weather and traffic never make an uncleared lane count as cleared. A blocked lane always counts as
  uncleared, unless salt is working on its ice.

**Timed orders**
- An order changes nothing before its time, and at its time no plow or snow has yet moved because of it.
  Giving one moves no plow, no snow and no clock. No other change to the plan moves the clock either.
- At any time, each district, priority and start is as its latest order up to then set it, or as in the
  evening if there's none. Plows start from their evening district's depot.
- An order that's added to the plan holds at its time. It leaves the evening's orders alone, and removes
  no timed order but one for the same thing at the same time. That an order you give in the night is
  added, with the clock's time, is only tested.
- When a file is opened, a check finds any order that's for a missing street or plow, and any two that
  set the same thing at the same time. It objects to no others. You can't make such orders by editing a
  street, blanking the map, removing a plow, moving or deleting an order, or giving one for a street or
  plow that's there.
- At night, before 07:00, there's a warning exactly when some street's district has no plow by the orders
  in force. Its words, and that it's shown, are only tested.

**Corrections to the forecast**
- A correction sets the chosen hour's snow and nothing else in the plan, so it adds, changes and removes
  no order. At 07:00 it leaves the plan as it was. It never moves, starts or pauses the clock.
- It changes nothing on the streets before the hour that it's for: up to that hour's start, every plow
  and lane is as it would have been. So making one for an hour that hasn't begun moves no plow and no snow.
  One for an hour that has begun may move both.
- A change to the plan that alters the snow of an hour that has begun, by a correction or by undoing, sets
  the notice that the night was worked out again, from that hour or an earlier one. Exactly which hour it
  names, and how long it stays on the screen, are only tested.

**Plows**
- At a junction, a plow that's on duty and isn't due for salt turns onto a legal route to an uncleared
  lane of its district. No such lane that it could legally reach has a higher priority, or has the same
  priority and has had fewer passes, or is equal in both and fewer blocks away. It waits only if it can
  reach none.
- A lane's count of passes starts at zero, and goes up by one exactly when a pass along it ends.
- The lanes left out of that choice are exactly those that other plows are heading for or plowing, and
  no two plows ever have the same one.
- On that route it lowers the blade exactly where the next lane is an uncleared one of its district, of
  any priority, that no other plow is heading for or plowing. It's still heading for the lane it chose.
- In mid-block a plow keeps its task, and keeps moving. It begins a pass only on duty, in its own
  district, and with the salt for it.
- A plow that's off duty or below 100 kg of salt takes a shortest legal way, with its blade up, to a depot
  that's its own or has a legal way to its own. If it can reach none of those, any depot will do, and
  it's stranded only if it can reach none at all.
- A plow that's short of salt takes at most 2.5 minutes for each block of that way, counting the one that
  it's on, and 7.5 minutes to fill up, unless the night ends or its district changes first.
- A plow that can reach its own depot never loses the way to it by going for salt or being called in.
- A plow is always on a street or in a depot. It turns only into a lane that starts where it stands,
  and never against one-way traffic. It may take any other street that it can enter, and may turn
  back along a two-way street exactly at a depot, or where there's no other to enter.
- Each meter driven is counted once, as plowing or with the blade raised, and the total is exactly
  their sum, for each plow and for the fleet.

**The report**
- It lists a street's homes as cut off exactly when no legal route over passable lanes leads from it to
  a main road. The number of homes cut off is the sum over those streets, and the rest can get out.
- The bus can run exactly when both sides of every street marked as a bus route are passable, and
  there's a round: a closed legal drive over passable lanes, along a side of each of those streets.
- A lane is passable below the depths in NOTES.md. The count of blocked bus lanes and the salt spread
  are exact, and the share of driving with the blade raised is right to the nearest percent.
- "Lanes iced in" counts exactly the lanes that are blocked by ice alone. A lane that's also snowed in
  isn't counted, however thick its ice.

**Editing**
- In the evening, a step in a start time is a quarter hour, within 21:00 to 07:00, and
  moves only the selected plow's. In the night, the pen holds only a district or a priority.

**Saving**
- One function writes files. Unless it's told to overwrite, it replaces only the contents that the run
  remembers, or no file at all, and then the run remembers what was written. That a run starts by
  remembering what it read, and that only `o` tells it to overwrite, are only tested.

## Where the proofs stop
- They're about calls that return. Running the night, making its report and checking a plan are proved
  to end. Indexes, ranges and arithmetic are proved safe in `keys`, `app`, `plan` and `spot`. Elsewhere
  some are only checked as it runs, so nothing proves that the whole program never panics.
- They end at the report's figures. The screen, and which key does what, are outside them.
- The total time to refill is proved for a run with no pauses for timed orders. The program pauses for
  them after every tick, and there what's proved is that each tick brings the plow a tick nearer to
  being full.
- They take a few short definitions as given, such as how streets and lanes are numbered, which orders
  belong to a lane, and how heavy the traffic is.
- A plow chooses afresh at each junction, so nothing says that a given lane is ever cleared.
- Runs of this program take turns to save. Another program's write could still be lost, if it came in the
  instant between the last look at the file and its replacement.

## What's only tested
- Those definitions, the plows' exact speeds, which depot a district without one starts from,
  and which of two equally good lanes or routes is taken. Whole nights in random towns are compared
  with a plain model, which has its own rules of the road, and checked against a ruler.
- That the plows clear all that they can reach once a light snow has stopped, and that a plan with no
  warning shuts no plow out of a lane of its district, while its orders stay the same.
- That the screen shows the report's figures, and the rest of what it draws.
- The keys, undo, the evening's warnings, loading, and a terminal that's too small.
- The rest of saving, with two runs on one file, even at the same moment.
- Which quarter hour the clock or an order moves to, the order of the list, that a needless order isn't
  kept, and which timed orders are left when one is moved or deleted, or a street or a plow goes.

## Where things are
The rules are in src/, and know nothing of the screen: `town` and `roads` (legal routes), `surface`
(snow, ice and salt), `dispatch` and `plow` (one truck), `orders` and `plan`, `night`, `timeline` (timed
orders and winding), `bus` (its round) and `report`. `app` is the state of the interface, `keys` changes
it, and `view` draws it. The `_rules` files define the terms of the claims, the `_proofs` files hold
lemmas, and `atlas.tests` and `model.tests` are the plain model. NOTES.md has the simulation's numbers.
