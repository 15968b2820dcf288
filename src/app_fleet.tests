import ./screen { Screen, down, left, right, up }

test "plows are added, ordered about and removed" {
  var screen = Screen(Plan {})
  screen.press("\t\t-B" + left + down)
  expect screen.shows("No plows") and screen.app.plan == Plan {}

  screen.press("+" + left + "+C" + right.repeat(3))
  expect screen.shows("1 A 21:00") and screen.shows("2 C 21:45")
  screen.press(up + "-")
  expect screen.shows("1 C 21:45") and screen.app.plan.roster.crews.size == 1

  screen.press("+".repeat(6))
  expect screen.shows("only holds 6") and screen.app.plan.roster.crews.size == 6
}

test "= adds a plow as + does" {
  var screen = Screen()
  screen.press("\t\t=")
  expect screen.shows("4 A 23:00")
}

test "putting off a plow that's out calls it in until the next quarter hour" {
  var screen = Screen()
  screen.press("\r")
  screen.app.advance(5 * 240 + 1)
  screen.press("\t\t" + right)
  expect screen.shows("1 A 02:15")
}

test "a plow can't be added to a night that began with none" {
  var screen = Screen()
  screen.press("\t\t---\r+")
  expect screen.shows("No plows") and screen.shows("can change now")
}

test "a refused + leaves the same plow selected for the next order" {
  var screen = Screen()
  screen.press("\r\t\t+D")
  expect screen.app.roster().crews.map(crew => crew.district) == [:d, :b, :a]
}
