# Plows Before the School Bus

A snow-clearing simulator for the terminal. You're a small town's road foreman. Draw the streets,
mark the hills and bus routes, enter the storm, and give out districts, priorities, depots and start
times. Then watch the plows work from 21:00 to 07:00, and change their orders as the night runs. The
morning report shows which homes can reach a main road, and how much driving cleared nothing.

    stet build
    tmp/main                # keeps the plan in town.json
    tmp/main hillside.json  # or in a file of your choice

It needs a terminal of at least 80 by 24. If the file isn't there yet, you start with a sample town.
Press Enter to run the night, or `e` to skip to the report, and then `r` to plan again. The sample's
plan leaves 107 of 259 homes cut off, and the same three plows can get everyone out.

| Where | Keys |
|-|-|
| Anywhere | Tab moves between the map, the storm and the plows. `v` changes what the map shows. `u` undoes, `w` saves, `?` lists the keys, and `q` quits. |
| Map | The arrows move. `s` draws a street and `x` erases it. `m`, `b`, `h` and `o` mark a main road, a bus route, a hill and one-way traffic. `+` and `-` set its homes, `1` to `3` its priority, and `A` to `D` its district. At a junction, `A` to `D` place a depot. Space puts the pen down, which repeats the last edit as you move. `N` blanks the map. |
| Storm | Left and Right choose an hour. Up, Down or a digit sets its snow in centimeters. |
| Plows | Up and Down choose one. Left and Right move its start time, `A` to `D` set its district, and `+` and `-` add or remove one. |
| Night | Enter runs or pauses, `<` and `>` set the speed, `e` skips to the morning, and `r` goes back to the evening. |

## What's proved
For any town and any state of the snow:
- At a junction, a plow that's on duty and isn't due for salt turns onto a legal route to an uncleared
  lane of its district, and no such lane that it could legally reach has a higher priority. Lanes
  that other plows have taken are left out. It waits only if it can reach none.
- Driving changes no lane but the one traveled, and that one only at the end of a pass with the blade
  down, which uses up salt. A plow gets salt only in a depot.
- Each meter driven is counted once, as plowing or with the blade raised, and the total is exactly
  their sum, for each plow and for the fleet.
- From a street, a plow turns only into a lane that starts where it stands, and never against one-way
  traffic.
- Weather and traffic never make snow vanish from an unsalted lane, or make an uncleared lane count
  as cleared. A blocked lane always counts as uncleared, unless salt is working on its ice.
- The report lists a street's homes as cut off exactly when no legal route over passable lanes leads
  from it to a main road.

## What's only tested
- The loop that runs the night, which gives each plow its district, its start time and the lanes that
  the others have taken. Whole nights in random towns are checked against a ruler and plainer searches.
- What the proofs take as given: the grid's geometry, where U-turns are allowed, when a plow is due for
  salt, and the depths that block a lane.
- That a plow takes the nearest of equal lanes, and the report's counts of homes, bus lanes and salt.
- The screen, the keys, and saving and loading. Indexes and arithmetic that aren't proved safe are
  checked as the program runs.

## Where things are
The rules are in src/, and know nothing of the screen: `town` and `roads` (legal routes), `surface`
(snow, ice and salt), `dispatch` and `plow` (one truck), `night` and `report`. `app` is the state of the
interface, `keys` changes it, and `view` draws it. NOTES.md has the simulation's numbers.
