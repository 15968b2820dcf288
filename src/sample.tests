import ./report { Report }
import ./screen { Screen, down, hours_on, sample_report }
import ./sketch { night_at }

test "every home could get out before the storm" {
  expect Report(night_at(plan(), 0)).homes_cut_off == 0
}

test "the sample's own plan leaves homes cut off and the bus stuck" {
  var screen = Screen()
  screen.press(hours_on(5))
  expect screen.shows("133 homes cut off")
  screen.press("e")
  for text in sample_report { expect screen.shows(text) }
}

test "README.md's example: a second plow in district B lets the bus run" {
  var screen = Screen()
  screen.press("e")
  expect screen.shows(" 40 homes cut off") and screen.shows("bus blocked")
  screen.press("r\t\t" + down + "+")
  expect screen.shows("2 B 23:00") and screen.shows("4 B 23:00")
  screen.press("e")
  expect screen.shows(" 12 homes cut off") and screen.shows("The school bus can run.")
}

test "the same three plows can get everyone out" {
  var made = plan()
  made.toggle_depot(:a, Junction { column: 2, row: 3 })
  made.toggle_depot(:b, Junction { column: 6, row: 3 })
  for edit crew in made.roster.crews { crew.start = ticks_per_hour }
  made.roster.crews[2].district = :b
  for edit duty in made.roster.duties { duty.priority = 2 }

  outcome = Report(night_at(made, storm.morning))
  expect outcome.homes_cut_off == 0 and outcome.bus_lanes_blocked == 0
  expect outcome.percent_raised() < Report(night_at(plan(), storm.morning)).percent_raised()
}
