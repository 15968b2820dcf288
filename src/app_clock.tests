import ./screen { Screen }

test "Enter starts and pauses the night, which runs at the chosen speed" {
  var screen = Screen()
  screen.press("\r")
  screen.wait(10)
  expect screen.shows("21:05 speed 2")
  screen.press(">>>>>")
  screen.wait(10)
  screen.press("\r")
  screen.wait(10)
  expect screen.shows("21:45 paused")
}

test ". and , change the speed as > and < do" {
  var screen = Screen()
  screen.press("\r.")
  expect screen.shows("speed 4")
  screen.press(",,")
  expect screen.shows("speed 1 ")
}

test "[ and ] wind to the nearest quarter hour that way, and pause" {
  (ticks, key, clock) = each(
    (0, "[", "21:00"),
    (59, "]", "21:15"),
    (60, "]", "21:30"),
    (60, "[", "21:00"),
    (61, "[", "21:15"),
  )

  var screen = Screen()
  screen.press("\r")
  screen.app.advance(ticks)
  screen.press(key)
  screen.wait(5)
  expect screen.shows("{clock} paused")
}

test "in the evening [ does nothing, and ] begins the night" {
  var screen = Screen()
  before = copy screen.app
  screen.press("[")
  expect screen.app == before
  screen.press("]")
  expect screen.shows("21:15 paused") and screen.app.layer is :snow
}

test "winding stops at the report, and goes back from it" {
  var screen = Screen()
  screen.press("]".repeat(45))
  expect screen.shows("07:00 morning") and screen.shows("219 of 259 homes")
  screen.press("[")
  expect screen.shows("06:45 paused") and not screen.shows("Morning report")
  screen.press("\r")
  screen.wait(30)
  expect screen.shows("219 of 259 homes") and not screen.shows("Last run")
}

test "the night doesn't start without a depot" {
  var screen = Screen()
  screen.press("N" + each("\r", "]"))
  expect screen.shows("need a depot") and screen.app.night() is none
}
