import random
import ./atlas { Atlas }
import ./orders { Crew, TimedOrder }
import ./sample
import ./screen { Screen, right }
import ./sketch { alder_street, at, east, night_at, random_village }

expect warning(sample.plan()) is none and warning(Plan {}) is none

test "a district with streets and no plow is warned of" {
  var made = alder_street(blocks: 2)
  made.roster.duties[east(1, 0)].district = :c
  expect warning(made) == "District C has streets but no plow."
}

test "a street that plows or cars have no legal way to or from is warned of" {
  (column, change, text) = each<(Int, plan.Edit, Str)>(
    (3, :draw, "District A's plows have no legal way to Alder St, 4th-5th."),
    (1, :one_way(:forward), "A plow on Alder St, 1st-2nd has no legal way back to a depot."),
    (1, :homes(1), "Even with no snow, homes can't reach a main road from Alder St, 2nd-3rd."),
  )

  var made = alder_street(blocks: 2)
  made.apply(east(column, 0), change)
  expect warning(made) == text
}

test "the bus's warning comes after the others" {
  var made = alder_street(blocks: 2)
  made.town.streets[east(3, 0)] = town.Street { is_bus_route: true, homes: 1 }
  made.roster.duties[east(3, 0)].district = :b
  made.apply(east(0, 0), :bus_route(true))
  made.toggle_depot(:b, at(3, 0))
  expect warning(made) == "District B has streets but no plow."
  made.roster.crews.push(Crew { district: :b })
  expect warning(made) == "Even with no snow, homes can't reach a main road from Alder St, 4th-5th."
  made.apply(east(3, 0), :homes(0))
  expect warning(made) == "Even with no snow, the bus has no way round its route."
  made.apply(east(2, 0), :draw)
  expect warning(made) is none
}

test "only a timed order that sends a plow to a district lifts the evening's warning" {
  var made = alder_street(blocks: 2)
  made.roster.duties[east(1, 0)].district = :c
  made.give(TimedOrder { time: 0, order: :street_district(east(1, 0), :a) })
  made.give(TimedOrder { time: 0, order: :plow_district(0, :b) })
  expect warning(made) == "District C has streets but no plow."
  made.give(TimedOrder { time: 60, order: :plow_district(0, :c) })
  expect warning(made) == "District A has streets but no plow from 21:00."
  made.give(TimedOrder { time: 120, order: :plow_district(0, :a) })
  expect warning(made) is none

  made.apply(east(3, 0), :draw)
  made.roster.duties[east(3, 0)].district = :c
  expect warning(made) == "District C's plows have no legal way to Alder St, 4th-5th."
}

test "a warning is shown until it's dealt with" {
  var screen = Screen(Plan {})
  screen.press(right + "s")
  expect screen.shows("There's no depot")
  screen.press(right + "A")
  expect screen.shows("no plow")
  screen.press("\t\t+")
  expect screen.shows("═ main road")
}

test "a street that plows can't get back to after they fill up is warned of" {
  var made = sample.plan()
  made.apply(east(0, 3), :one_way(:forward))
  expect warning(made)
    == "A plow that fills up at depot B has no legal way back to Dover St, 1st-2nd."
}

test "a plan with no warning never shuts a plow out of a lane of its district" {
  var rng = random.new(1), sound_plans = 0
  for _ in 0..500 {
    made = random_village(edit rng)
    if warning(made) is not none { continue }
    sound_plans += 1

    run = night_at(made, storm.morning)
    model = Atlas(made.town)
    for index, truck in run.plows {
      reached = model.distances(model.exits(truck.place))
      for lane, _ in model.sides {
        if made.roster.duty(lane).district == made.roster.crews[index].district {
          expect reached.has(lane) and truck.task != :stranded
        }
      }
    }
  }

  // Warning of everything isn't a way to pass.
  expect sound_plans >= 40
}
