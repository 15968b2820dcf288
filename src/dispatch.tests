import ./orders { Duty }
import ./sketch { at, backward, east, forward, snow_everywhere, south, strip }
import ./town { Street }

// The lane that a plow of district A chooses from the west end of the strip.
fn choice(drawn: Town, roster: Roster, surfaces: Surfaces, taken: [Lane] = []) -> Lane? {
  work = Work { roster, surfaces, district: :a, taken }
  (try route_to_work(Roads(drawn), [forward(east(0, 0))], work)).last()
}

test "a far lane of high priority comes before a near one of low priority" {
  var roster = Roster {}
  expect choice(strip(4), roster, snow_everywhere(50)) == forward(east(0, 0))
  roster.duties[east(2, 0)].priority = 2
  expect choice(strip(4), roster, snow_everywhere(50)) == forward(east(2, 0))
  roster.duties[east(3, 0)].priority = 1
  expect choice(strip(4), roster, snow_everywhere(50)) == forward(east(3, 0))
}

test "fewer passes come before nearness, and priority before both" {
  var roster = Roster {}, surfaces = snow_everywhere(50)
  for column in 0..2 { surfaces[forward(east(column, 0))].passes = 2000 }
  expect choice(strip(4), roster, surfaces) == forward(east(2, 0))
  roster.duties[east(1, 0)].priority = 2
  expect choice(strip(4), roster, surfaces) == backward(east(1, 0))
  expect choice(strip(4), roster, surfaces, [backward(east(1, 0))]) == forward(east(1, 0))
}

test "a plow drives through another district, but takes no work there" {
  var roster = Roster {}
  roster.duties[east(0, 0)] = Duty { district: :b, priority: 1 }
  expect choice(strip(2), roster, snow_everywhere(50)) == forward(east(1, 0))
  expect choice(strip(1), roster, snow_everywhere(50)) is none
}

test "a lane that can't legally be reached doesn't hold up the rest" {
  var drawn = strip(2), roster = Roster {}
  drawn.streets[east(1, 0)] = Street { one_way: :backward }
  roster.duties[east(1, 0)].priority = 1
  expect choice(drawn, roster, snow_everywhere(50)) == forward(east(0, 0))
}

test "a lane that another plow has taken is passed over" {
  expect choice(strip(1), Roster {}, snow_everywhere(50), [forward(east(0, 0))])
    == backward(east(0, 0))
}

test "a dusting isn't work" {
  expect choice(strip(2), Roster {}, snow_everywhere(24)) is none
  expect choice(strip(2), Roster {}, snow_everywhere(25)) is not none
}

test "salt is fetched from the nearest depot" {
  var drawn = strip(4)
  drawn.depots[2] = at(3, 0)
  expect route_to_depot(Roads(drawn), [forward(east(1, 0))], :a)
    == [forward(east(1, 0)), forward(east(2, 0))]
}

test "a depot with no way back is only for its own plows, and those that can reach no better" {
  var drawn = strip(4)
  drawn.streets[south(3, 0)] = Street {}
  drawn.streets[east(3, 0)] = Street { one_way: :forward }
  drawn.depots[1] = at(4, 0)

  // District C has no depot, so its plows start from A.
  (district, from, depot) = each(
    (District.a, east(2, 0), at(0, 0)),
    (District.b, east(2, 0), at(4, 0)),
    (District.c, east(2, 0), at(0, 0)),
    (District.a, east(3, 0), at(4, 0)),
  )

  route = route_to_depot(Roads(drawn), [forward(from)], district) else panic("there's a way")
  expect route.last().map(lane => drawn.end_of(lane)) == depot
}
