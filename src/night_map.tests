import ./orders { Crew, Roster }
import ./plan { Plan }
import ./screen { Screen }
import ./sketch { at, east, south, town_of }
import ./town { Street }

// The screen some ticks after a plow sets out at 22:00 into 10 cm of snow.
fn screen_after(link: Link, ticks: Size) -> Screen {
  var made = Plan { town: town_of([link]), roster: Roster { crews: [Crew { start: 240 }] } }
  made.town.streets[link] = Street { homes: 3, is_hill: true }
  made.town.depots[0] = at(0, 0)
  made.storm.rates[0] = 90

  var screen = Screen(made)
  screen.press("\r")
  screen.app.advance(240 + ticks)
  screen
}

test "a plow going east clears the south side, and then the north side coming back" {
  var waiting = screen_after(east(0, 0), 0), going = screen_after(east(0, 0), 5)
  expect waiting.shows("A1████") and waiting.shows("×3")
  expect going.shows("A▲██1█")

  var turned = screen_after(east(0, 0), 10), back = screen_after(east(0, 0), 20)
  expect turned.shows("A▲▀▀▀▀1") and back.shows("A1────")
}

test "a plow going south clears the west side" {
  var screen = screen_after(south(0, 0), 10)
  expect screen.shows("\n ▕█×3")
}
