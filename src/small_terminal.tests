// What the keys and the clock do while the terminal is too small to show the town.
import ./sample
import ./screen { Screen, left }

fn Screen.resize(edit self, size: (Int, Int)) {
  @session.resize(size)
  _ = @frame()
}

test "the pen erases nothing unseen, and nothing is saved" {
  var screen = Screen()
  screen.press("x ")
  (cursor, before) = (screen.app.cursor, screen.frame().text())
  screen.resize((70, 20))
  screen.press(left.repeat(6) + "w")
  expect screen.shows("Make the terminal at least 80 by 24")
  screen.resize((80, 24))
  expect screen.app.plan == sample.plan() and screen.app.cursor == cursor
  expect screen.shows("Pen down: erase") and screen.frame().text() == before
}

test "a running night goes on from the time at which it was shrunk" {
  var screen = Screen()
  screen.press("\r")
  screen.wait(10)
  screen.resize((70, 20))
  screen.wait(50)
  screen.resize((80, 24))
  expect screen.shows("21:05 speed 2")
  screen.wait(10)
  expect screen.shows("21:10 speed 2")
}
