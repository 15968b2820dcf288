// The foreman's own cases for a district that an order in the night leaves with no plow.
import ./orders { Crew }
import ./screen { Screen, down, hours_on, left, up }
import ./sketch

// The line below the map, or none if that's the legend.
fn Screen.status(edit self) -> Text? {
  line = copy @frame().text().lines()[21].trim()
  if line.ends_with("▲ depot") or line.ends_with("× cut off") { none } else { line }
}

const b_has_no_plow = "District B has streets but no plow."

test "sending away a district's only plow is warned of, that night and in the evening" {
  var screen = Screen()
  screen.press(hours_on(5) + "\t\t" + down + "A")
  expect screen.status() == b_has_no_plow
  screen.press("[")
  expect screen.shows("01:45") and screen.status() is none
  screen.press("]")
  expect screen.shows("02:00") and screen.status() == b_has_no_plow
  screen.press("]".repeat(19))
  expect screen.shows("06:45") and screen.status() == b_has_no_plow
  screen.press("]")
  expect screen.shows("124 homes cut off") and screen.status() is none
  screen.press("r")
  expect screen.status() == "District B has streets but no plow from 02:00."
}

test "a gap that ends before morning is warned of only while it lasts" {
  var screen = Screen()
  screen.press(hours_on(5) + left + "C")
  expect screen.status() == "District C has streets but no plow."
  screen.press(hours_on(1) + "\t\t" + down + down + "C")
  expect screen.status() is none
  screen.press("r")
  expect screen.status() is none
  screen.press("t" + down + "xt")
  expect screen.status() == "District C has streets but no plow from 02:00."
}

test "notices, and the lines for the pen and the list, come before the night's warning" {
  (keys, text) = each(("x", "can change now"), (" ", "Pen down"), ("t", "Every run carries"))
  var screen = Screen()
  screen.press(hours_on(5) + left + "C" + keys)
  expect screen.shows(text) and not screen.shows("no plow")
  screen.press("\x1b")
  expect screen.status() == "District C has streets but no plow."
}

test "the evening's other warnings come first, down to the last of them" {
  var made = sketch.alder_street()
  made.apply(sketch.east(1, 0), :erase)
  for column in [0, 2] { made.apply(sketch.east(column, 0), :bus_route(true)) }
  made.apply(sketch.east(2, 0), :district(:b))
  made.toggle_depot(:b, sketch.at(3, 0))
  made.orders.crews.push(Crew { district: :b })
  var screen = Screen(made)
  screen.press("]\t\tBr")
  expect screen.status() == "Even with no snow, the bus has no way round its route."
  screen.press("\t" + left.repeat(7) + up.repeat(6) + "b")
  expect screen.status() == "District A has streets but no plow from 21:15."
}
