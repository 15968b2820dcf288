// What the keys and the clock do while the terminal is too small to show the town.
import random
import ./sample
import ./screen { Screen, all_keys, escape, left }

fn Screen.resize(edit self, size: (Int, Int)) {
  @session.resize(size)
  _ = @frame()
}

test "the pen erases nothing unseen, and nothing is saved" {
  var screen = Screen()
  screen.press("x ")
  (cursor, before) = (screen.app.cursor, screen.frame().text())
  screen.resize((70, 20))
  screen.press(left.repeat(6) + "w")
  expect screen.shows("Make the terminal at least 80 by 24")
  screen.resize((80, 24))
  expect screen.app.plan == sample.plan() and screen.app.cursor == cursor
  expect screen.shows("Pen down: erase") and screen.frame().text() == before
}

test "a running night goes on from the time at which it was shrunk" {
  var screen = Screen()
  screen.press("\r")
  screen.wait(10)
  screen.resize((70, 20))
  screen.wait(50)
  screen.resize((80, 24))
  expect screen.shows("21:05 speed 2")
  screen.wait(10)
  expect screen.shows("21:10 speed 2")
}

test "in any state and at any size that's too small, no key but q changes anything" (seed: u32) {
  var rng = random.new(seed), screen = Screen()
  screen.press_at_random(edit rng, rng.below(12))
  screen.press(each("", "\r", "?", "w"))
  (before, drawn) = (copy screen.app, screen.frame().text())

  // The first key arrives before anything has been drawn at the new size.
  (columns, rows) = if rng.chance(0.5) { (79, 60) } else { (200, 23) }
  screen.session.resize(
    if rng.chance(0.5) { (columns, rows) } else { (rng.below(columns), rng.below(rows)) }
  )
  for key in all_keys {
    screen.press(key)
    screen.wait(1)
    expect screen.app == before
  }

  screen.resize((80, 24))
  expect screen.frame().text() == drawn and not screen.session.has_quit()
}

test "q works at any size, even with the help open, and so does the answer to its question" {
  var screen = Screen()
  is_changed = each(false, true)
  screen.press((if is_changed { "N" } else { "" }) + each("", "?"))
  screen.resize(each((70, 20), (1, 1), (0, 0)))
  screen.press("q")
  if is_changed {
    expect screen.app.dialog == :unsaved_changes and not screen.session.has_quit()
    screen.press(escape)
    expect screen.app.dialog is none
    answer = each("y", "n")
    screen.press("q" + answer)
    expect screen.app.is_saved() == (answer == "y")
  }

  expect screen.session.has_quit()
}

test "the help, which no key would close, makes way for the request for room" {
  var screen = Screen()
  screen.press("?")
  screen.resize((70, 20))
  expect screen.shows("at least 80 by 24") and not screen.shows("any key closes it")
}
