import random
import ./sample
import ./screen { Screen, all_keys, hours_on, left, right, sample_report }
import ./sketch { night_at, random_plan }

test "u undoes every change, even a cleared map" {
  var screen = Screen()
  screen.press(right + "h1N")
  expect screen.app.plan.town.streets.all(slot => slot is none)
  screen.press("uuu")
  expect screen.app.plan == sample.plan()
  screen.press("u")
  expect screen.shows("nothing to undo")
}

test "undoing one of the evening's orders in the night works it out again from the start" {
  var screen = Screen()
  screen.press("\t\tBeu")
  for text in sample_report { expect screen.shows(text) }
}

test "an order that's undone in the night is taken back from the plows too" {
  var screen = Screen()
  screen.press("\r" + right + "3D\t\tC" + "uuu")
  expect screen.app.plan == sample.plan() and screen.app.night()?.roster == sample.plan().roster
}

test "u undoes a change to the storm after its snow has fallen, even one from the evening" {
  var screen = Screen()
  (keys, time) = each((hours_on(5), 5 * 240), ("e", 10 * 240))
  screen.press(each("", "\r") + "\t9" + keys + "u")
  expect screen.app.is_saved() and screen.app.night() == night_at(sample.plan(), time)
}

test "in the night, u can't reach a change to the storm behind an edit to the town" {
  var screen = Screen()
  screen.press("\t9\t\t" + right + "h" + hours_on(5) + "u")
  for text in ["02:00 paused", "can change now", "main hill", "of 29.0 cm"] {
    expect screen.shows(text)
  }

  screen.press("ru")
  expect not screen.shows("main hill") and screen.shows("29.0 cm expected")
  screen.press("u")
  expect screen.shows("20.5 cm expected")
}

test "streets, depots and the number of plows are fixed for the night" {
  var screen = Screen()
  screen.press(right + "h" + left + "\r")
  before = copy screen.app.plan
  screen.press(each(right + "x", right + "m", "A", "N", "\t\t+", "\t\t-", "u"))
  expect screen.app.plan == before and screen.shows("and the forecast can change now. r goes back.")
}

test "at 07:00 new orders are refused, with a notice of how to go back" {
  var screen = Screen()
  screen.press(right + "1e\t" + each("2", "D", " ", "\t\tD", "\t\t" + left, "\t\t" + right))
  expect screen.app.plan == sample.plan() and not screen.app.is_pen_down
  expect screen.shows("1 A 23:00") and screen.shows("[ winds the clock back, and r goes back")
}

test "a key that's refused in the night changes nothing" (seed: u32) {
  var rng = random.new(seed), made = random_plan(edit rng)
  made.roster.crews.truncate(rng.below(max_plows))
  var screen = Screen(made)
  screen.press_at_random(edit rng, 6)
  screen.press(each("\r", "e\t"))
  screen.press_at_random(edit rng, 6)

  before = copy screen.app
  for key in all_keys {
    screen.app = before
    screen.press(key)
    if screen.has_said("r goes back") {
      expect App { ..screen.app, notice: before.notice } == before
    }
  }
}
