import random
import ./orders { Duty }
import ./sample
import ./screen { Screen, backspace, delete, down, left, right, up }
import ./sketch { at, east, random_plan, south }

// The cursor starts at this junction.
const column = 4
const row = 3

fn streets_drawn(screen: Screen) -> Int {
  screen.app.plan.town.streets.count(slot => slot is not none)
}

test "a street is drawn, marked and erased" {
  var screen = Screen(Plan {})
  screen.press(right + "smbho+++-")
  expect screen.app.plan.town.streets[east(column, row)]
    == Street { is_main: true, is_bus_route: true, is_hill: true, one_way: :forward, homes: 2 }
  expect screen.shows("⌂2 main bus hill one-way")

  screen.press("mbhoo---")
  expect screen.app.plan.town.streets[east(column, row)] == Street {}
  screen.press("x")
  expect screen.app.plan == Plan {}
}

test "a street that's erased and redrawn keeps its district and priority, and loses its marks" {
  var screen = Screen()
  screen.press(right + "xs")
  expect screen.shows("District B, priority 1") and screen.app.streets() == [Street {}]
  screen.press("mq")
  expect screen.app.plan == sample.plan() and screen.session.has_quit()
}

test "= adds a home as + does, and Delete and Backspace erase as x does" {
  var screen = Screen()
  screen.press(right + "=")
  for key in [delete, backspace] {
    expect screen.shows("⌂1 main")
    screen.press(key)
    expect screen.shows("No street")
    screen.press("u")
  }
}

test "an edit that has nothing to apply to says why" {
  var screen = Screen(Plan {})
  screen.press("s")
  expect screen.shows("This is a junction")
  screen.press(right + each("h", "1", "B"))
  expect screen.shows("There's no street here") and screen.app.plan == Plan {}
}

test "the pen repeats the last edit until it's lifted" {
  var screen = Screen(Plan {})
  screen.press(" " + right.repeat(4) + down.repeat(2))
  expect screen.shows("Pen down: street")
  screen.press(" " + down.repeat(2))
  expect streets_drawn(screen) == 3

  screen.press(up.repeat(3) + "1 " + up + left)
  expect screen.app.plan.roster.duties.count(duty => duty.priority == 1) == 2
}

test "an edit inside a block applies to its four sides" {
  var screen = Screen(Plan {})
  screen.press(right + down + "sC2")
  expect streets_drawn(screen) == 4 and screen.shows("C2")
  expect screen.app.plan.roster.duties[south(column + 1, row)] == Duty { district: :c, priority: 2 }
}

test "a district's letter at a junction places its depot" {
  var screen = Screen()
  screen.press("A")
  expect screen.app.plan.town.depots[0] == at(column, row) and screen.shows("Depot A")
}

test "two depots can share a junction" {
  var screen = Screen()
  screen.press("AB")
  expect screen.shows("Depot A, B") and screen.shows("[A▲]")
  screen.press("e")
  for text in [" 56 homes cut off", "Cut off: 11 streets", "all 138.90  144.96", "19,550 kg"] {
    expect screen.shows(text)
  }
}

test "a refused x doesn't turn the pen into an eraser" {
  var screen = Screen()
  before = streets_drawn(screen)
  screen.press("\r" + right + "1 xr" + right.repeat(4))
  expect streets_drawn(screen) == before
}

test "+ inside a block adds a home to each of its sides" {
  var screen = Screen()
  screen.press(right + down)
  expect screen.app.streets().map(street => street.homes) == [0, 0, 8, 8]
  screen.press("+")
  expect screen.app.streets().map(street => street.homes) == [1, 1, 9, 9]
}

test "+ and - change each street at the cursor by one home, and nothing else" (seed: u32) {
  var rng = random.new(seed), expected = random_plan(edit rng), screen = Screen(expected)
  for _ in 0..20 {
    (key, by) = if rng.chance(0.5) { ("+", 1) } else { ("-", -1) }
    screen.app.cursor = Spot { x: rng.between(0, 16), y: rng.between(0, 12) }
    screen.press(key)
    for link in screen.app.cursor.links() {
      edit street = expected.town.streets[link] else continue
      street.homes = (street.homes + by).clamp(0, 9)
    }

    expect screen.app.plan == expected
  }
}
