# Plows Before the School Bus

This is a snow-clearing simulator for the terminal. You're a small town's road foreman. You draw the
streets, enter the storm, and give out districts, priorities, depots and start times. Then you watch the
plows work from 21:00 to 07:00, and change their orders as the night runs. The morning report shows which
homes can reach a main road, whether the school bus can run, and how much driving cleared nothing.

## Running it
You need a terminal of at least 80 by 24.

    stet build
    tmp/main

The plan is kept in town.json, unless you name another file, as in `tmp/main hillside.json`. If the file
isn't there yet, you start with a sample town. Try this on it:

1. Press `e` to skip to the morning. The report has 40 of the 259 homes cut off, and the bus blocked.
2. Press `r` to go back to the evening, and Tab twice to reach the plows.
3. Press Down to choose plow 2, and `+` to add another like it. District B now has two plows.
4. Press `e` again. Only 12 homes are cut off, and the school bus can run.

To watch that night, press `r` and then Enter. `w` saves the plan, and `q` quits.

## Keys
| Where | Keys |
|-|-|
| Anywhere | Tab moves between the map, the storm and the plows. `v` changes what the map shows. `t` lists the timed orders, `u` undoes, `w` saves, `?` lists the keys, and `q` quits. |
| Map | The arrows move. `s` draws a street and `x` erases it. `m`, `b`, `h` and `o` mark a main road, a bus route, a hill and one-way traffic. `+` and `-` add or remove a home, `1` to `3` set the street's priority, with 1 first, and `A` to `D` set its district. At a junction, `A` to `D` place a depot. Space puts the pen down, which repeats the last edit as you move. `N` blanks the map. |
| Storm | Left and Right choose an hour. Up and Down change its snow by half a centimeter, and a digit sets it in centimeters and moves on. |
| Plows | Up and Down choose one. Left and Right move its start time, `A` to `D` set its district, and `+` and `-` add or remove one. |
| Night | Enter runs or pauses, `<` and `>` set the speed, `e` skips to the morning, and `r` goes back to the evening. `[` and `]` wind the clock to the previous or next quarter hour, and pause. `]` also begins the night, and `[` works from the report. |
| Timed orders | Up and Down choose one, Left and Right move it to the previous or next quarter hour, and `x` deletes it. `t` or Esc closes the list. |

## Changing the plan in the night
A district, a priority or a start time that you change in the night becomes a timed order. It's kept in
the plan with the clock's time, and every later run carries it out then. So you can repeat your best
night, and read the drivers their orders from the list.

You can also correct the forecast, which changes the plan's own storm. If that hour has already begun,
the night is worked out again up to the clock's time.

`u` undoes your changes one at a time, latest first. In the night it stops at an edit to the town or to
the number of plows. To undo that, or a change to the storm from before it, press `r` first.

## Reading the report
A lane is one side of one block of street. Any passable block of main road counts as reached, even one
that's blocked at both ends. "Lanes iced in" leaves out a lane that's also snowed in, so a worse night
can show fewer.

## What's proved
The three rules of SPEC.md are proved for any town, storm and orders.

1. At each junction, a plow that's on duty and isn't due for salt heads for the highest-priority
   uncleared lane in its district that it can legally reach, apart from those that another plow is
   heading for or plowing. It waits only if there's none.
2. Each pass clears only the lane traveled. Nothing else changes a lane but weather, traffic and salt.
3. Total distance is exactly the plowing distance plus the travel with the blade raised, for each plow
   and for the fleet.

These are proved too.

- Plows keep to the streets and the rules of the road, wait for their start times, and never choose the
  same lane. Among lanes of equal priority, they take one that has had the fewest passes.
- A plow needs salt to plow, and takes a legal way to a depot when it runs low, if there is one.
- However you reached it, the night is exactly what a fresh run of the plan gives at that time.
- A timed order changes nothing before its time, and then holds until another changes the same thing.
  A correction changes nothing on the streets before its hour. Neither one moves the clock.
- The report counts a home as cut off exactly when no legal drive over passable lanes leads from it to a
  main road. It says that the bus can run exactly when both sides of every marked street are passable,
  and one legal round trip over passable lanes takes those streets in.
- Unless a save is told to overwrite, it replaces only the contents that the run remembers.

`stet prove --list-claims` lists these in full, with the smaller ones.

## Where the proofs stop
- They end at the report's figures. The screen, and which key does what, are outside them.
- They're about calls that return. Running the night and making its report are proved to end, but
  nothing proves that the whole program never panics.
- They take a few short definitions as given, such as how lanes are numbered and how heavy the traffic is.
- A plow chooses afresh at each junction, so nothing says that a given lane is ever cleared.
- The total time that a plow takes to refill is proved only for a run with no pauses for timed orders.
  The program pauses for them after every 15-second tick, and there each tick is proved to bring the
  plow a tick nearer to being full.
- Another program's write could be lost, if it came in the instant before a save replaced the file.

## What's only tested
- Whole nights in random towns are compared with a plain model. That checks those definitions, the
  plows' speeds, which depot a district without one starts from, and how ties are settled.
- Tests check that the plows clear all that they can reach once a light snow has stopped, and that a plan
  with no warning shuts no plow out of a lane of its district, while its orders stay the same.
- Tests press the keys and read the screen. They cover undo, winding, giving and moving timed orders, the
  warnings and notices that are shown, and a terminal that's too small.
- Tests open and save files, even from two runs at once. They check that a run remembers what it read,
  and overwrites a changed file only when you say so.

## Where things are
NOTES.md has the finer rules and the simulation's figures. The code is in src/.

| Job | Modules |
|-|-|
| The plan | `grid`, `town`, `storm`, `orders`, `plan`, `plan_file` and `sample` |
| The night | `roads` (legal routes), `surface` (snow, ice and salt), `dispatch`, `plow`, `night` and `timeline` (timed orders and winding) |
| Judging them | `advice` (warnings), `bus` and `report` |
| The interface | `app` and its parts hold the state, `keys` changes it, and `view` draws it |

The `_rules` files define the terms of the claims, and the `_proofs` files hold lemmas. Tests are filed by
subject. They share the helpers in sketch.tests and screen.tests, and the plain model in atlas.tests and
model.tests. To check a change, run `stet prove --thorough` and then `stet test --thorough --scripts`.
