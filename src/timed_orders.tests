// Giving orders in the night, and repeating them on later runs, played key by key.
import random
import ./orders { Crew, Duty }
import ./sample
import ./screen { Screen, down, escape, hours_on, left, right, to_plow_3, up }
import ./sketch { alder_street, at, east, night_at, south }

// From where the cursor starts to Cedar St, 6th-7th.
const to_cedar_street = up.repeat(2) + right.repeat(3)

test "orders given in the night act at once, and are kept apart from the evening's" {
  var screen = Screen()
  screen.press("\r")
  screen.app.advance(7)
  screen.press(right + "3Dvv")
  expect screen.shows("District D, priority 3") and screen.shows("[ D3 ]")
  screen.press("\t\tC" + left)
  roster = copy screen.app.roster()
  expect roster.duties[east(4, 3)] == Duty { district: :d, priority: 3 }
  expect screen.shows("1 C 22:45") and screen.app.night()?.roster == roster
  expect screen.app.plan.timed_orders.map(timed => timed.time) == [7, 7, 7, 7]

  screen.press("r")
  expect screen.shows("Evening") and screen.app.plan.roster == sample.plan().roster
  expect screen.shows("1 A 23:00") and screen.shows("[ B1 ]") and not screen.app.is_saved()

  screen.press("\r")
  screen.app.advance(6)
  expect screen.app.roster() == sample.plan().roster
  screen.app.advance(1)
  expect screen.app.roster() == roster
}

test "in the night, an order inside a block is for each side that has a street" {
  var screen = Screen()
  screen.press("\r" + right.repeat(5) + down + "D")
  expect screen.app.plan.timed_orders.map(timed => timed.order)
    == [:street_district(east(6, 3), :d), :street_district(south(6, 3), :d)]
  screen.press("u")
  expect screen.app.is_saved()
}

// At the report, after plow 3 was sent to district B at 05:00.
fn best_night() -> Screen {
  var screen = Screen()
  screen.press(hours_on(8) + to_plow_3 + "Be")
  screen
}

fn Screen.shows_best_report(edit self) -> Bool {
  [" 32 homes cut off", "The school bus can run", "all 138.56  148.80"].all(text => @shows(text))
}

test "a night with an order in it can be repeated" {
  var screen = best_night()
  expect screen.shows_best_report()
  screen.press("\t\t\tA")
  expect screen.shows("The night is over") and screen.shows("3 B 03:00")
  screen.press("r")
  expect screen.shows("3 A 03:00") and screen.frame().text().lines()[0].ends_with("1 timed order")
  expect screen.read_list() == ["05:00 Plow 3 to district B"]
  screen.press("e")
  expect screen.shows_best_report()
}

test "winding back shows the night as it was, and keeps the later orders" {
  var screen = best_night()
  screen.press("[[[[")
  expect screen.shows("06:00 paused") and screen.shows(" 40 homes cut off")
  screen.press("[[[[")
  expect screen.shows("05:00 paused") and screen.shows(" 62 homes cut off")
  expect screen.shows("3 B 03:00")
  screen.press("[")
  expect screen.shows("3 A 03:00")
  screen.press("e")
  expect screen.shows_best_report()
}

test "the report follows an order that's moved, deleted and brought back" {
  var screen = best_night()
  screen.press("t" + left.repeat(4))
  expect screen.shows("04:00 Plow 3 to district B")
  expect screen.shows(" 28 homes cut off") and screen.shows("Salt spread: 18,650 kg")
  screen.press("x")
  expect screen.shows(" 40 homes cut off")
  screen.press("u")
  expect screen.shows(" 28 homes cut off")
}

test "a plow keeps its order when its number changes" {
  var screen = best_night()
  screen.press("r\t\t" + up + up + "-")
  expect screen.read_list() == ["05:00 Plow 2 to district B"]
  screen.press("e")
  expect screen.shows(" 85 homes cut off")
}

test "a plow's order goes and comes back with it" {
  var screen = best_night()
  screen.press("r\t\t-")
  expect screen.read_list() == []
  screen.press("u")
  expect screen.shows("3 A 03:00") and screen.read_list() == ["05:00 Plow 3 to district B"]
}

test "a start that's put off in the night calls the plow in on every run" {
  var screen = Screen()
  screen.press(hours_on(4) + "\t\t" + right.repeat(4))
  expect screen.read_list() == ["01:00 Plow 1 starts at 02:00"]
  for _ in 0..2 {
    screen.press("]]")
    expect screen.shows("01:30") and screen.shows("1 A 02:00 100% off duty")
    expect screen.app.night() is some(night) and night.plows[0].place == :yard(at(4, 6))
    screen.press("e")
    expect screen.shows("1    50.75   48.80")
    screen.press("r" + hours_on(2) + "]")
    expect screen.shows("1 A 23:00  96% plowing")
    screen.press("]".repeat(7))
  }
}

test "a street's district and priority are separate orders" {
  var screen = Screen()
  screen.press(hours_on(7) + to_cedar_street + "1e")
  expect screen.shows(" 32 homes cut off") and screen.shows("Bus: 5 lanes")
  screen.press("[".repeat(20))
  expect screen.shows("02:00 paused") and screen.shows("District B, priority 3")
  screen.press("A")
  expect screen.read_list()
    == ["02:00 Cedar St, 6th-7th to district A", "04:00 Cedar St, 6th-7th to priority 1"]
  screen.press("e")
  expect screen.shows("Bus: 1 lane") and screen.shows("all 135.82  157.60")
  screen.press("\t")
  expect screen.shows("District A, priority 1") and screen.shows(" 32 homes cut off")
  screen.press("rx")
  expect screen.read_list() == []
}

test "an order is replaced, and then taken back, by others at the same time" {
  var screen = Screen()
  screen.press(hours_on(7) + to_cedar_street + "12")
  expect screen.read_list() == ["04:00 Cedar St, 6th-7th to priority 2"]
  screen.press("3e")
  expect screen.read_list() == [] and screen.shows(" 40 homes cut off")
}

test "an order that comes to change nothing is kept" {
  var screen = Screen()
  screen.press(hours_on(5) + to_plow_3 + "B" + hours_on(1) + "Atxt")
  expect screen.read_list() == ["03:00 Plow 3 to district A"]
  screen.press("e")
  expect screen.shows(" 40 homes cut off")
  screen.press("r")
  expect screen.shows("1 timed order")
}

test "one plow serves two districts in turn, from the first one's depot" {
  var made = alder_street(snow: 30, crews: [Crew { start: 240 }])
  for column in 0..3 { made.apply(east(column, 0), :homes(5)) }
  made.apply(east(0, 0), :main_road(true))
  made.roster.duties[east(2, 0)].district = :b
  made.toggle_depot(:b, at(3, 0))

  var screen = Screen(made)
  expect screen.shows("District B has streets but no plow.")
  screen.press(hours_on(2) + "\t\tBr")
  expect screen.shows("District A has streets but no plow from 23:00.")
  screen.press("]")
  expect screen.app.night() is some(night) and night.plows[0].place == :yard(at(0, 0))
  screen.press("e")
  expect screen.shows("all   2.40    1.60") and screen.shows("Salt spread: 300 kg")
}

test "whatever is done with the clock and the plan, the night is a fresh run's" (seed: u32) {
  // Each of these is typed from the map.
  clock_moves: List<Text> = ["]", "]]]]]", "[", "[[[", "e[", "e", "\r", "r]", "u", "uu"]
  street_moves: List<Text> = ["1", "3", "A", "B", left, down, "rx]"]
  plow_moves: List<Text> = ["\t\tB", "\t\tA" + down, "\t\t" + right, "r\t\t-]"]
  list_moves: List<Text> = ["t{left}t", "t{down}{right}t", "t{down}xt", "tut"]
  storm_moves: List<Text> = ["\t09", "\t" + up, "\t" + left + down]
  moves = clock_moves + street_moves + plow_moves + list_moves + storm_moves

  var rng = random.new(seed), screen = Screen()
  screen.press(to_cedar_street)
  for _ in 0..20 {
    screen.press(escape + moves[rng.below(moves.size)])
    screen.wait(1)
    expect screen.app.plan.flaw() is none
    if screen.app.night() is some(night) { expect night == night_at(screen.app.plan, night.now) }
  }

  screen.press("r" + "u".repeat(20))
  expect screen.app.plan == sample.plan()
}
