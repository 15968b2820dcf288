import ./orders { TimedOrder }
import ./sample
import ./screen { Screen, down, left, right, up }

fn Screen.has_chosen(edit self, text: Str) -> Bool { ui.highlighted_text(@frame()).contains(text) }

test "the list says when it's empty, and holds the clock until it's closed" {
  var screen = Screen()
  expect not screen.shows("timed order")
  screen.press("\rt" + each("", "\r", "]", "e", "r"))
  screen.wait(10)
  expect screen.shows("No timed orders") and screen.shows("21:00 paused")
  screen.press(each("t", "\x1b"))
  screen.wait(10)
  expect not screen.shows("Timed orders") and screen.shows("21:05 speed 2")
}

test "orders are listed by time, and then as given, and marked once they're carried out" {
  var screen = Screen()
  screen.press("]]\t\tC\t" + up + "2[D\t\t" + left + "t")
  expect screen.listed() == [
    "21:15 5th Ave, Cedar-Dover to district D ✓ done",
    "21:15 Plow 1 starts at 22:45 ✓ done",
    "21:30 Plow 1 to district C",
    "21:30 5th Ave, Cedar-Dover to priority 2",
  ]

  screen.press("trt")
  expect screen.shows("4 timed orders") and screen.listed().size == 4 and not screen.shows("✓")
}

test "a long list scrolls to keep the chosen order in view" {
  var made = sample.plan()
  for minute in 0..60 {
    made.give(TimedOrder { time: 4 * minute, order: :plow_start(0, minute) })
  }

  var screen = Screen(made)
  screen.press("t" + up)
  for minute in 0..60 {
    expect screen.has_chosen("21:{minute.zero_pad(2)} Plow 1") and not screen.shows("…")
    screen.press(down)
  }

  expect screen.has_chosen("21:59 Plow 1") and not screen.shows("21:00 Plow 1")
  screen.press(up.repeat(59))
  expect screen.has_chosen("21:00 Plow 1")
}
