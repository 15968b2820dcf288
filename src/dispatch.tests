import ./grid { link_of }
import ./orders { Duty }
import ./plan { Plan }
import ./sample
import ./screen { Screen }
import ./sketch { at, backward, east, forward, snow_everywhere, south, strip }
import ./storm
import ./town { Street }

// The lane that a plow of district A chooses from the west end of the strip.
fn choice(drawn: Town, roster: Roster, surfaces: Surfaces, taken: [Lane] = []) -> Lane? {
  work = Work { roster, surfaces, district: :a, taken }
  (try route_to_work(Roads(drawn), [forward(east(0, 0))], work)).last()
}

test "a far lane of high priority comes before a near one of low priority" {
  var roster = Roster {}
  expect choice(strip(4), roster, snow_everywhere(50)) == forward(east(0, 0))
  roster.duties[east(2, 0)].priority = 2
  expect choice(strip(4), roster, snow_everywhere(50)) == forward(east(2, 0))
  roster.duties[east(3, 0)].priority = 1
  expect choice(strip(4), roster, snow_everywhere(50)) == forward(east(3, 0))
}

test "fewer passes come before nearness, and priority before both" {
  var roster = Roster {}, surfaces = snow_everywhere(50)
  for column in 0..2 { surfaces[forward(east(column, 0))].passes = 2000 }
  expect choice(strip(4), roster, surfaces) == forward(east(2, 0))
  roster.duties[east(1, 0)].priority = 2
  expect choice(strip(4), roster, surfaces) == backward(east(1, 0))
  expect choice(strip(4), roster, surfaces, [backward(east(1, 0))]) == forward(east(1, 0))
}

test "a plow drives through another district, but takes no work there" {
  var roster = Roster {}
  roster.duties[east(0, 0)] = Duty { district: :b, priority: 1 }
  expect choice(strip(2), roster, snow_everywhere(50)) == forward(east(1, 0))
  expect choice(strip(1), roster, snow_everywhere(50)) is none
}

test "a lane that can't legally be reached doesn't hold up the rest" {
  var drawn = strip(2), roster = Roster {}
  drawn.streets[east(1, 0)] = Street { one_way: :backward }
  roster.duties[east(1, 0)].priority = 1
  expect choice(drawn, roster, snow_everywhere(50)) == forward(east(0, 0))
}

test "a lane that another plow has taken is passed over" {
  expect choice(strip(1), Roster {}, snow_everywhere(50), [forward(east(0, 0))])
    == backward(east(0, 0))
}

test "a dusting isn't work" {
  expect choice(strip(2), Roster {}, snow_everywhere(24)) is none
  expect choice(strip(2), Roster {}, snow_everywhere(25)) is not none
}

test "salt is fetched from the nearest depot" {
  var drawn = strip(4)
  drawn.depots[2] = at(3, 0)
  expect route_to_depot(Roads(drawn), [forward(east(1, 0))], :a)
    == [forward(east(1, 0)), forward(east(2, 0))]
}

test "a depot with no way back is only for its own plows, and those that can reach no better" {
  var drawn = strip(4)
  drawn.streets[south(3, 0)] = Street {}
  drawn.streets[east(3, 0)] = Street { one_way: :forward }
  drawn.depots[1] = at(4, 0)

  // District C has no depot, so its plows start from A.
  (district, from, depot) = each(
    (District.a, east(2, 0), at(0, 0)),
    (District.b, east(2, 0), at(4, 0)),
    (District.c, east(2, 0), at(0, 0)),
    (District.a, east(3, 0), at(4, 0)),
  )

  route = route_to_depot(Roads(drawn), [forward(from)], district) else panic("there's a way")
  expect route.last().map(lane => drawn.end_of(lane)) == depot
}

// Found by watching the plows all night.
fn lanes_never_plowed(made: Plan) -> List<Lane> {
  var run = sketch.run_to(made, 0), plowed = Set<Lane>()
  for time in 1..=storm.morning {
    run.go_to(time)
    for truck in run.night.plows {
      if truck.task is :plowing(_) and truck.place is :along(lane, 400) { plowed.add(lane) }
    }
  }

  lanes_where(lane => made.town.has_lane(lane) and not plowed.has(lane))
}

test "in a heavy storm, every lane of main road gets a pass" {
  var made = sample.plan()
  made.storm.rates = [50; 10]
  expect lanes_never_plowed(made).filter(lane => made.town.streets[link_of(lane)]?.is_main == true)
    == []

  var screen = Screen(made)
  screen.press("e")
  for text in ["137 homes cut off", "Bus: 10 lanes", "21,850 kg"] { expect screen.shows(text) }
}

test "with every street at priority 1, every lane gets a pass and everyone gets out" {
  var made = sample.plan()
  for edit duty in made.roster.duties { duty.priority = 1 }
  expect lanes_never_plowed(made) == []

  var screen = Screen(made)
  screen.press("e")
  for text in [" 0 homes cut off", "school bus can run", "21,050 kg"] { expect screen.shows(text) }
}
