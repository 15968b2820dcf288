import ./orders { Duty }
import ./plan { Plan }
import ./sample
import ./screen { Screen, backspace, delete, down, left, right, sample_report, up }
import ./sketch { at, east, south }

// The cursor starts at this junction.
const column = 4
const row = 3

fn streets_drawn(screen: Screen) -> Int {
  screen.app.plan.town.streets.count(slot => slot is not none)
}

test "a street is drawn, marked and erased" {
  var screen = Screen(Plan {})
  screen.press(right + "smbho+++-")
  expect screen.app.plan.town.streets[east(column, row)]
    == Street { is_main: true, is_bus_route: true, is_hill: true, one_way: :forward, homes: 2 }
  expect screen.shows("⌂2 main bus hill one-way")

  screen.press("mbhoo---")
  expect screen.app.plan.town.streets[east(column, row)] == Street {}
  screen.press("x")
  expect screen.app.plan == Plan {}
}

test "a street that's erased and redrawn keeps its district and priority, and loses its marks" {
  var screen = Screen()
  screen.press(right + "xs")
  expect screen.shows("District B, priority 1") and screen.app.streets() == [Street {}]
  screen.press("mq")
  expect screen.app.plan == sample.plan() and screen.session.has_quit()
}

test "= adds a home as + does, and Delete and Backspace erase as x does" {
  var screen = Screen()
  screen.press(right + "=")
  for key in [delete, backspace] {
    expect screen.shows("⌂1 main")
    screen.press(key)
    expect screen.shows("No street")
    screen.press("u")
  }
}

test "an edit that has nothing to apply to says why" {
  var screen = Screen(Plan {})
  screen.press("s")
  expect screen.shows("This is a junction")
  screen.press(right + each("h", "1", "B"))
  expect screen.shows("There's no street here") and screen.app.plan == Plan {}
}

test "the pen repeats the last edit until it's lifted" {
  var screen = Screen(Plan {})
  screen.press(" " + right.repeat(4) + down.repeat(2))
  expect screen.shows("Pen down: street")
  screen.press(" " + down.repeat(2))
  expect streets_drawn(screen) == 3

  screen.press(up.repeat(3) + "1 " + up + left)
  expect screen.app.plan.roster.duties.count(duty => duty.priority == 1) == 2
}

test "an edit inside a block applies to its four sides" {
  var screen = Screen(Plan {})
  screen.press(right + down + "sC2")
  expect streets_drawn(screen) == 4 and screen.shows("C2")
  expect screen.app.plan.roster.duties[south(column + 1, row)] == Duty { district: :c, priority: 2 }
}

test "a district's letter at a junction places its depot" {
  var screen = Screen()
  screen.press("A")
  expect screen.app.plan.town.depots[0] == at(column, row) and screen.shows("Depot A")
}

test "two depots can share a junction" {
  var screen = Screen()
  screen.press("AB")
  expect screen.shows("Depot A, B") and screen.shows("[A▲]")
  screen.press("e")
  for text in [" 56 homes cut off", "Cut off: 11 streets", "all 138.90  144.96", "19,550 kg"] {
    expect screen.shows(text)
  }
}

test "u undoes every change, even a cleared map" {
  var screen = Screen()
  screen.press(right + "h1N")
  expect streets_drawn(screen) == 0
  screen.press("uuu")
  expect screen.app.plan == sample.plan()
  screen.press("u")
  expect screen.shows("nothing to undo")
}

test "plows are added, ordered about and removed" {
  var screen = Screen(Plan {})
  screen.press("\t\t-B" + left + down)
  expect screen.shows("No plows") and screen.app.plan == Plan {}

  screen.press("+" + left + "+C" + right.repeat(3))
  expect screen.shows("1 A 21:00") and screen.shows("2 C 21:45")
  screen.press(up + "-")
  expect screen.shows("1 C 21:45") and screen.app.plan.roster.crews.size == 1

  screen.press("+".repeat(6))
  expect screen.shows("only holds 6") and screen.app.plan.roster.crews.size == 6
}

test "= adds a plow as + does" {
  var screen = Screen()
  screen.press("\t\t=")
  expect screen.shows("4 A 23:00")
}

test "Enter starts and pauses the night, which runs at the chosen speed" {
  var screen = Screen()
  screen.press("\r")
  screen.wait(10)
  expect screen.shows("21:05 speed 2")
  screen.press(">>>>>")
  screen.wait(10)
  screen.press("\r")
  screen.wait(10)
  expect screen.shows("21:45 paused")
}

test ". and , change the speed as > and < do" {
  var screen = Screen()
  screen.press("\r.")
  expect screen.shows("speed 4")
  screen.press(",,")
  expect screen.shows("speed 1 ")
}

test "[ and ] wind to the nearest quarter hour that way, and pause" {
  (ticks, key, clock) = each(
    (0, "[", "21:00"),
    (59, "]", "21:15"),
    (60, "]", "21:30"),
    (60, "[", "21:00"),
    (61, "[", "21:15"),
  )

  var screen = Screen()
  screen.press("\r")
  screen.app.advance(ticks)
  screen.press(key)
  screen.wait(5)
  expect screen.shows("{clock} paused")
}

test "in the evening [ does nothing, and ] begins the night" {
  var screen = Screen()
  before = copy screen.app
  screen.press("[")
  expect screen.app == before
  screen.press("]")
  expect screen.shows("21:15 paused") and screen.app.layer is :snow
}

test "winding stops at the report, and goes back from it" {
  var screen = Screen()
  screen.press("]".repeat(45))
  expect screen.shows("07:00 morning") and screen.shows("219 of 259 homes")
  screen.press("[")
  expect screen.shows("06:45 paused") and not screen.shows("Morning report")
  screen.press("\r")
  screen.wait(30)
  expect screen.shows("219 of 259 homes") and not screen.shows("Last run")
}

test "the night doesn't start without a depot" {
  var screen = Screen()
  screen.press("N" + each("\r", "]"))
  expect screen.shows("need a depot") and screen.app.night() is none
}

test "undoing one of the evening's orders in the night works it out again from the start" {
  var screen = Screen()
  screen.press("\t\tBeu")
  for text in sample_report { expect screen.shows(text) }
}

test "an order that's undone in the night is taken back from the plows too" {
  var screen = Screen()
  screen.press("\r" + right + "3D\t\tC" + "uuu")
  expect screen.app.plan == sample.plan() and screen.app.night()?.roster == sample.plan().roster
}

test "streets, depots and the number of plows are fixed for the night" {
  var screen = Screen()
  screen.press(right + "h" + left + "\r")
  before = copy screen.app.plan
  screen.press(each(right + "x", right + "m", "A", "N", "\t\t+", "\t\t-", "u"))
  expect screen.app.plan == before and screen.shows("and the forecast can change now. r goes back.")
}

test "putting off a plow that's out calls it in until the next quarter hour" {
  var screen = Screen()
  screen.press("\r")
  screen.app.advance(5 * 240 + 1)
  screen.press("\t\t" + right)
  expect screen.shows("1 A 02:15")
}

test "a plow can't be added to a night that began with none" {
  var screen = Screen()
  screen.press("\t\t---\r+")
  expect screen.shows("No plows") and screen.shows("can change now")
}

test "a refused + leaves the same plow selected for the next order" {
  var screen = Screen()
  screen.press("\r\t\t+D")
  expect screen.app.roster().crews.map(crew => crew.district) == [:d, :b, :a]
}

test "a refused x doesn't turn the pen into an eraser" {
  var screen = Screen()
  before = streets_drawn(screen)
  screen.press("\r" + right + "1 xr" + right.repeat(4))
  expect streets_drawn(screen) == before
}

test "at 07:00 new orders are refused, with a notice of how to go back" {
  var screen = Screen()
  screen.press(right + "1e\t" + each("2", "D", " ", "\t\tD", "\t\t" + left, "\t\t" + right))
  expect screen.app.plan == sample.plan() and not screen.app.is_pen_down
  expect screen.shows("1 A 23:00") and screen.shows("[ winds the clock back, and r goes back")
}

test "+ inside a block adds a home to each of its sides" {
  var screen = Screen()
  screen.press(right + down)
  expect screen.app.streets().map(street => street.homes) == [0, 0, 8, 8]
  screen.press("+")
  expect screen.app.streets().map(street => street.homes) == [1, 1, 9, 9]
}
