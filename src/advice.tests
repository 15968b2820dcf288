import ./orders { Crew, Orders }
import ./sample
import ./screen { Screen, right }
import ./sketch { east, strip }

fn plan_with(link: Int, changes: [plan.Edit]) -> Plan {
  var made = Plan { town: strip(2), orders: Orders { crews: [Crew {}] } }
  for change in changes { made.apply(link, change) }
  made
}

expect warning(sample.plan()) is none and warning(Plan {}) is none
expect warning(plan_with(east(1, 0), [:district(:c)])) == "District C has streets but no plow."

expect warning(plan_with(east(3, 0), [:draw]))
  == "District A's plows have no legal way to Alder St, 4th-5th."

expect warning(plan_with(east(1, 0), [:one_way(:forward)]))
  == "A plow on Alder St, 1st-2nd has no legal way back to a depot."

expect warning(plan_with(east(1, 0), [:homes(1)]))
  == "Even with no snow, homes can't reach a main road from Alder St, 2nd-3rd."

test "a warning is shown until it's dealt with" {
  var screen = Screen(Plan {})
  screen.press(right + "s")
  expect screen.shows("There's no depot")
  screen.press(right + "A")
  expect screen.shows("no plow")
  screen.press("\t\t+")
  expect screen.shows("═ main road")
}

test "a street that plows can't get back to after they fill up is warned of" {
  var made = sample.plan()
  made.apply(east(0, 3), :one_way(:forward))
  expect warning(made)
    == "A plow that fills up at depot B has no legal way back to Dover St, 1st-2nd."
}
