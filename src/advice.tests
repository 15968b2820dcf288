import random
import ./atlas { Atlas }
import ./orders { Crew, Order, TimedOrder }
import ./sample
import ./screen { Screen, down, escape, hours_on, left, right, to_plow_3, up }
import ./sketch { alder_street, at, east, night_at, random_village }
import ./storm { clock_text, morning }

expect warning(sample.plan()) is none and warning(Plan {}) is none

test "a district with streets and no plow is warned of" {
  var made = alder_street(blocks: 2)
  made.roster.duties[east(1, 0)].district = :c
  expect warning(made) == "District C has streets but no plow."
}

test "a street that plows or cars have no legal way to or from is warned of" {
  (column, change, text) = each<(Int, plan.Edit, Str)>(
    (3, :draw, "District A's plows have no legal way to Alder St, 4th-5th."),
    (1, :one_way(:forward), "A plow on Alder St, 1st-2nd has no legal way back to a depot."),
    (1, :homes(1), "Even with no snow, homes can't reach a main road from Alder St, 2nd-3rd."),
  )

  var made = alder_street(blocks: 2)
  made.apply(east(column, 0), change)
  expect warning(made) == text
}

test "the bus's warning comes after the others" {
  var made = alder_street(blocks: 2)
  made.town.streets[east(3, 0)] = town.Street { is_bus_route: true, homes: 1 }
  made.roster.duties[east(3, 0)].district = :b
  made.apply(east(0, 0), :bus_route(true))
  made.toggle_depot(:b, at(3, 0))
  expect warning(made) == "District B has streets but no plow."
  made.roster.crews.push(Crew { district: :b })
  expect warning(made) == "Even with no snow, homes can't reach a main road from Alder St, 4th-5th."
  made.apply(east(3, 0), :homes(0))
  expect warning(made) == "Even with no snow, the bus has no way round its route."
  made.apply(east(2, 0), :draw)
  expect warning(made) is none
}

test "only a timed order that sends a plow to a district lifts the evening's warning" {
  var made = alder_street(blocks: 2)
  made.roster.duties[east(1, 0)].district = :c
  made.give(TimedOrder { time: 0, order: :street_district(east(1, 0), :a) })
  made.give(TimedOrder { time: 0, order: :plow_district(0, :b) })
  expect warning(made) == "District C has streets but no plow."
  made.give(TimedOrder { time: 60, order: :plow_district(0, :c) })
  expect warning(made) == "District A has streets but no plow from 21:00."
  made.give(TimedOrder { time: 120, order: :plow_district(0, :a) })
  expect warning(made) is none

  made.apply(east(3, 0), :draw)
  made.roster.duties[east(3, 0)].district = :c
  expect warning(made) == "District C's plows have no legal way to Alder St, 4th-5th."
}

test "a warning is shown until it's dealt with" {
  var screen = Screen(Plan {})
  screen.press(right + "s")
  expect screen.shows("There's no depot")
  screen.press(right + "A")
  expect screen.shows("no plow")
  screen.press("\t\t+")
  expect screen.shows("═ main road")
}

test "a street that plows can't get back to after they fill up is warned of" {
  var made = sample.plan()
  made.apply(east(0, 3), :one_way(:forward))
  expect warning(made)
    == "A plow that fills up at depot B has no legal way back to Dover St, 1st-2nd."
}

test "a plan with no warning never shuts a plow out of a lane of its district" {
  var rng = random.new(1), sound_plans = 0
  for _ in 0..500 {
    made = random_village(edit rng)
    if warning(made) is not none { continue }
    sound_plans += 1

    run = night_at(made, morning)
    model = Atlas(made.town)
    for index, truck in run.plows {
      reached = model.distances(model.exits(truck.place))
      for lane, _ in model.sides {
        if made.roster.duty(lane).district == made.roster.crews[index].district {
          expect reached.has(lane) and truck.task != :stranded
        }
      }
    }
  }

  // Warning of everything isn't a way to pass.
  expect sound_plans >= 40
}

// The line below the map, or none if that's the legend.
fn Screen.status(edit self) -> Text? {
  line = copy @frame().text().lines()[21].trim()
  if line.ends_with("▲ depot") or line.ends_with("× cut off") { none } else { line }
}

const b_has_no_plow = "District B has streets but no plow."

test "sending away a district's only plow is warned of, that night and in the evening" {
  var screen = Screen()
  screen.press(hours_on(5) + "\t\t" + down + "A")
  expect screen.status() == b_has_no_plow
  screen.press("[")
  expect screen.shows("01:45") and screen.status() is none
  screen.press("]")
  expect screen.shows("02:00") and screen.status() == b_has_no_plow
  screen.press("]".repeat(19))
  expect screen.shows("06:45") and screen.status() == b_has_no_plow
  screen.press("]")
  expect screen.shows("124 homes cut off") and screen.status() is none
  screen.press("r")
  expect screen.status() == "District B has streets but no plow from 02:00."
}

test "a gap that ends before morning is warned of only while it lasts" {
  var screen = Screen()
  screen.press(hours_on(5) + left + "C")
  expect screen.status() == "District C has streets but no plow."
  screen.press(hours_on(1) + to_plow_3 + "C")
  expect screen.status() is none
  screen.press("r")
  expect screen.status() is none
  screen.press("t" + down + "xt")
  expect screen.status() == "District C has streets but no plow from 02:00."
}

test "notices, and the lines for the pen and the list, come before the night's warning" {
  (keys, text) = each(("x", "can change now"), (" ", "Pen down"), ("t", "Every run carries"))
  var screen = Screen()
  screen.press(hours_on(5) + left + "C" + keys)
  expect screen.shows(text) and not screen.shows("no plow")
  screen.press(escape)
  expect screen.status() == "District C has streets but no plow."
}

test "the evening's other warnings come first, down to the last of them" {
  var made = alder_street()
  made.apply(east(1, 0), :erase)
  for column in [0, 2] { made.apply(east(column, 0), :bus_route(true)) }
  made.roster.duties[east(2, 0)].district = :b
  made.toggle_depot(:b, at(3, 0))
  made.roster.crews.push(Crew { district: :b })
  var screen = Screen(made)
  screen.press("]\t\tBr")
  expect screen.status() == "Even with no snow, the bus has no way round its route."
  screen.press("\t" + left.repeat(7) + up.repeat(6) + "b")
  expect screen.status() == "District A has streets but no plow from 21:15."
}

// Alder St, where nothing can be wrong but the districts. Many of its orders share a time.
fn random_districts(edit rng: random.Rng) -> Plan {
  var made = alder_street()
  made.roster.crews = List.filled_by(rng.between(1, 4), _ => sketch.random_crew(edit rng))
  for column in 0..4 {
    crew = made.roster.crews[rng.below(made.roster.crews.size)]
    made.roster.duties[east(column, 0)].district = if rng.chance(0.8) {
      crew.district
    } else {
      sketch.random_duty(edit rng).district
    }
  }

  for _ in 0..rng.below(10) {
    time = if rng.chance(0.5) { rng.below(morning) } else { [0, 1, 1200, 2399][rng.below(4)] }
    (index, district) = (rng.below(made.roster.crews.size), sketch.random_duty(edit rng).district)
    order: Order = match rng.below(5) {
      0 | 1 => :street_district(east(rng.below(3), 0), district)
      2 | 3 => :plow_district(index, district)
      else => :plow_start(index, morning)
    }

    made.give(TimedOrder { time, order })
  }

  made
}

// The districts that have streets and no plow at this time, found without carrying out any order.
fn without_plow(made: Plan, time: Int) -> List<District> {
  given = made.timed_orders.filter(timed => timed.time <= time).sorted_by(timed => -timed.time)
  of_streets = List.filled_by(3, column => east(column, 0)).map(link => {
    given
        .filter_map(timed => if timed.order is :street_district(on, to) and on == link {
          to
        } else {
          none
        })
        .first()
      else made.roster.duties[link].district
  })

  of_plows = List.filled_by(made.roster.crews.size, index => {
    given
        .filter_map(timed => if timed.order is :plow_district(of, to) and of == index {
          to
        } else {
          none
        })
        .first()
      else made.roster.crews[index].district
  })

  District.all.filter(district => of_streets.has(district) and not of_plows.has(district))
}

fn plain_warning(districts: [District]) -> Text? {
  "District {(try districts.first()).letter} has streets but no plow."
}

test "whatever the orders, the night warns exactly while a district has no plow" (seed: u32) {
  var rng = random.new(seed), screen = Screen(random_districts(edit rng))
  made = copy screen.app.plan
  screen.press("\r")
  var now = 0
  for time in made.timed_orders.flat_map(timed => [max(timed.time - 1, 0), timed.time]).sorted()
      + [2399] {
    screen.app.advance(time - now)
    now = time
    expect screen.status() == plain_warning(without_plow(made, now))
  }

  screen.app.advance(1)
  expect screen.status() is none
}

test "whatever the orders, the evening warns of a gap that lasts until morning" (seed: u32) {
  var rng = random.new(seed), screen = Screen(random_districts(edit rng))
  made = copy screen.app.plan
  never_served = without_plow(made, -1).filter(district => {
    not made.timed_orders.any(timed => timed.order is :plow_district(_, to) and to == district)
  })

  if never_served.is_empty() and without_plow(made, morning).first() is some(district) {
    var from = morning
    while from > 0 and without_plow(made, from - 1).has(district) { from -= 1 }
    expect screen.status()
      == "District {district.letter} has streets but no plow from {clock_text(from)}."
  } else {
    expect screen.status() == plain_warning(never_served)
  }
}
