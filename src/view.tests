import random
import ./sample
import ./screen { Screen, down, left, right, up }
import ./sketch

test "the map shows streets, their marks, homes and depots" {
  var screen = Screen()
  for text in ["A▲════", "═══[  ]═══", "─b──", "─^──", "─←──", "⌂8"] { expect screen.shows(text) }
}

test "v shows each street's district and priority" {
  var screen = Screen()
  screen.press("v")
  expect screen.shows("A▲ A1") and screen.shows("B3")
}

test "the cursor moves by half blocks, and stops at the edge" {
  var screen = Screen()
  screen.press(right)
  expect screen.shows("Dover St, 5th-6th") and screen.shows("[════]")
  screen.press(left + down)
  expect screen.shows("5th Ave, Dover-Elm")
  screen.press((left + up).repeat(20))
  expect screen.shows("Alder St at 1st Ave") and screen.shows("[· ]")
}

test "the map grows with the terminal, and asks for room if there isn't enough" {
  var large = Screen(size: (100, 30))
  var narrow = Screen(size: (79, 24))
  var short = Screen(size: (80, 23))
  expect large.shows("A▲══════  ═")
  expect narrow.shows("at least 80 by 24") and short.shows("at least 80 by 24")
}

test "a screen of any size can be drawn" (columns: u8, rows: u8) {
  var screen = Screen(size: (Int(columns), Int(rows)))
  expect screen.frame().rows == rows
}

test "the panels follow the storm, each plow and each side of a street" {
  var screen = Screen()
  screen.press("\r" + right)
  screen.app.advance(2 * 240)
  expect screen.shows("2.0 cm of 20.5 cm fell") and screen.shows("3 A 03:00 100% off duty")
  expect screen.shows("→ 2.0 cm") and screen.shows("← 2.0 cm")

  // The main road has 2.5 cm twelve minutes later, and the first pass takes two more.
  screen.app.advance(14 * 4)
  screen.press("\t\t")
  expect screen.shows("1 A 23:00  96% plowing") and screen.shows("Plow 1, 1450 kg of salt")
  expect screen.shows("→ Dover St, 2nd-3rd")
}

test "a plow that's clearing a lane on its way is shown as plowing, with the goal beyond" {
  var made = sketch.alder_street(snow: 30)
  made.roster.duties[sketch.east(2, 0)].priority = 1
  var screen = Screen(made)
  screen.press("\r\t\t")
  screen.app.advance(200)  // That's when 2.5 cm has fallen.
  expect screen.shows("1 A 21:00 100% plowing") and screen.shows("Goal, at priority 1")
  expect screen.shows("→ Alder St, 3rd-4th")
}

test "the help fits the screen, and holds the night still" {
  var screen = Screen()
  screen.press("\r?")
  screen.wait(10)
  expect screen.shows("save, quit") and not screen.shows("…") and screen.shows("21:00")
  screen.press("x")
  expect not screen.shows("save, quit") and not screen.shows("can change now")
}

test "the help and the hints give the keys for winding and for the list" {
  (keys, winding, list) = each(
    ("", "] wind", "t list"),
    ("]", "[] wind", "t list"),
    ("e", "[ wind back", "t list"),
    ("?", "wind the clock", "list the timed orders"),
  )

  var screen = Screen()
  screen.press(keys)
  expect screen.shows(winding) and screen.shows(list) and not screen.shows("…")
}

test "the help and the hints say that the forecast can be corrected in the night" {
  var screen = Screen()
  screen.press("]\t")
  expect screen.shows("↑↓ or 0-9 correct the forecast  u undo") and not screen.shows("…")
  screen.press("e\t\t")
  expect screen.shows("←→ hour  u undo") and not screen.shows("correct")
  screen.press("?")
  expect screen.shows("its snow in cm, at night too")
}

test "no keys break the screen, or part a night from its plan" (seed: u32) {
  var rng = random.new(seed)
  var screen = Screen(if rng.chance(0.5) { sample.plan() } else { sketch.random_plan(edit rng) })
  for _ in 0..40 {
    screen.press_at_random(edit rng, 1)
    screen.wait(1)
    expect not screen.shows("…")
    if screen.app.night() is some(night) {
      expect night == sketch.night_at(screen.app.plan, night.now)
    }
  }
}

test "a junction offers a depot only in the evening" {
  var screen = Screen()
  expect screen.shows("depot here")
  screen.press("\r")
  expect not screen.shows("depot here")
}
