import ./orders { TimedOrder }
import ./sample
import ./screen { Screen, down, escape, left, right, up }
import ./town { District }

fn Screen.has_chosen(edit self, text: Str) -> Bool { ui.highlighted_text(@frame()).contains(text) }

test "the list says when it's empty, and holds the clock until it's closed" {
  var screen = Screen()
  expect not screen.shows("timed order")
  screen.press("\rt" + each("", "\r", "]", "e", "r"))
  screen.wait(10)
  expect screen.shows("No timed orders") and screen.shows("21:00 paused")
  screen.press(each("t", escape))
  screen.wait(10)
  expect not screen.shows("Timed orders") and screen.shows("21:05 speed 2")
}

test "orders are listed by time, and then as given, and marked once they're carried out" {
  var screen = Screen()
  screen.press("]]\t\tC\t" + up + "2[D\t\t" + left + "t")
  expect screen.listed() == [
    "21:15 5th Ave, Cedar-Dover to district D ✓ done",
    "21:15 Plow 1 starts at 22:45 ✓ done",
    "21:30 Plow 1 to district C",
    "21:30 5th Ave, Cedar-Dover to priority 2",
  ]

  screen.press("trt")
  expect screen.shows("4 timed orders") and screen.listed().size == 4 and not screen.shows("✓")
}

test "a long list scrolls to keep the chosen order in view" {
  var made = sample.plan()
  for minute in 0..60 {
    made.give(TimedOrder { time: 4 * minute, order: :plow_start(0, minute) })
  }

  var screen = Screen(made)
  screen.press("t" + up)
  for minute in 0..60 {
    expect screen.has_chosen("21:{minute.zero_pad(2)} Plow 1") and not screen.shows("…")
    screen.press(down)
  }

  expect screen.has_chosen("21:59 Plow 1") and not screen.shows("21:00 Plow 1")
  screen.press(up.repeat(59))
  expect screen.has_chosen("21:00 Plow 1")
}

// The sample's list, in the evening. Each of these sends a plow to a district at some tick.
fn list_of(given: [(Int, Int, District)]) -> Screen {
  var made = sample.plan()
  for (time, index, district) in given {
    made.give(TimedOrder { time, order: :plow_district(index, district) })
  }

  var screen = Screen(made)
  screen.press("t")
  screen
}

test "an order moves to the nearest quarter hour that way, within 21:00 to 06:45" {
  (from, key, to) = each(
    (0, left, 0),
    (1, left, 0),
    (61, left, 60),
    (60, right, 120),
    (2339, right, 2340),
    (2340, right, 2340),
    (2360, right, 2360),
    (2360, left, 2340),
  )

  var screen = list_of([(from, 0, :b)])
  screen.press(key)
  expect screen.app.plan.timed_orders[0].time == to and screen.app.is_saved() == (from == to)
}

test "an order stays chosen as it's moved past another, and as that's undone" {
  var screen = list_of([(60, 0, :c), (120, 1, :d)])
  screen.press(right)
  expect screen.listed() == ["21:30 Plow 1 to district C", "21:30 Plow 2 to district D"]
  screen.press(right)
  expect screen.listed() == ["21:30 Plow 2 to district D", "21:45 Plow 1 to district C"]
  expect screen.has_chosen("21:45 Plow 1")
  screen.press("u")
  expect screen.has_chosen("21:30 Plow 1")
}

test "a move onto another order for the same thing is refused" {
  var screen = list_of([(60, 0, :c), (120, 0, :d)])
  screen.press(each(right, down + left))
  expect screen.shows("Not moved") and screen.app.is_saved()
  screen.press("u")
  expect screen.shows("nothing to undo")
}

test "x deletes the chosen order, and u brings it back, in the list or out of it" {
  var screen = list_of([(120, 0, :c), (60, 1, :d)])
  screen.press(down + "x")
  expect screen.listed() == ["21:15 Plow 2 to district D"] and screen.has_chosen("Plow 2")
  screen.press("xx" + left + right + up + down)
  expect screen.shows("No timed orders")
  screen.press("utu")
  expect screen.app.is_saved()
}
