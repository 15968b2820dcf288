import random
import ./orders { Crew }
import ./plan { Plan }
import ./screen { Screen, down, left, right, sample_report, up }
import ./sketch { alder_street, at, east, random_plan }
import ./town { District, Street }

test "the report appears when the night ends, and its distances add up" {
  var screen = Screen()
  screen.press("\r>>>")
  screen.wait(150)
  expect screen.shows("07:00 morning")
  for text in sample_report { expect screen.shows(text) }
}

test "the list of streets that are cut off leads the cursor to each" {
  var screen = Screen()
  screen.press("e")
  expect screen.shows("Cut off: 9 streets") and screen.shows("×3 Alder St, 7th-8th")
  screen.press(down + up)
  expect ui.highlighted_text(screen.frame()).contains("×5 8th Ave, Fir-Grove")
  screen.press("\t")
  expect screen.shows("8th Ave, Fir-Grove") and screen.shows("District B, priority 3")
}

test "a second run is compared with the first" {
  var screen = Screen()
  screen.press("e")
  expect not screen.shows("Last run")
  screen.press("r\t\t+++e")
  expect screen.shows("Last run: 219 homes, 54%") and screen.shows("Cut off")
}

test "the last run is the one that stood when r was last pressed at 07:00" {
  var screen = Screen()
  screen.press("er\t\t---e")
  expect screen.shows("Last run: 219 homes, 54%")
  screen.press("[re")
  expect screen.shows("Last run: 219 homes, 54%")
  screen.press("re")
  expect screen.shows("Last run: 0 homes, 0%")
}

test "a passable block of main road counts as reached, though it's blocked at both ends" {
  var screen = Screen()
  screen.press("N" + left.repeat(8) + up.repeat(6) + "A")
  for marks in ["B", "+++++", "B"] { screen.press(right + "sm" + marks + right) }
  screen.press("\t\t" + down + right.repeat(32))
  expect screen.shows("2 B 07:00")
  screen.press("e")
  expect screen.shows_words("Lanes iced in: 4") and screen.shows_words("5 of 5 homes can reach")
}

test "a lane that's snowed in as well doesn't count as iced in" {
  (correction, lanes) = each(("", 28), ("2", 0))
  var screen = Screen()
  screen.press("\t" + right.repeat(9) + correction + "\t---e")
  expect screen.shows("259 homes cut off") and screen.shows_words("Lanes iced in: {lanes}")
}

test "an empty town has a report too" {
  var screen = Screen(Plan {})
  screen.press("e" + down)
  expect screen.shows("0 of 0 homes") and screen.shows("No bus route")
}

// Whether these words are on a line of the screen, with any spaces between them.
fn Screen.shows_words(edit self, words: Str) -> Bool {
  @frame().text().lines().any(line => " {line.words().list().join(" ")} ".contains(" {words} "))
}

fn km(meters: Int) -> Text { (F64(meters) / 1000.0).to_fixed(2) }

test "the screen shows the report's own figures, in any town" (seed: u32) {
  var rng = random.new(seed), screen = Screen(random_plan(edit rng))
  screen.press("e")
  night = copy (screen.app.night() else panic("a random plan has a depot"))
  made = Report(night)
  expect screen.shows_words("{made.homes - made.homes_cut_off} of {made.homes} homes")
  expect screen.shows_words("{made.homes_cut_off.with_noun("home", "homes")} cut off")
  expect screen.shows_words("all {km(made.plowing)} {km(made.raised)} {km(made.total)}")
  expect screen.shows_words("Salt spread: {made.salt_spread.with_commas()} kg")
  expect screen.shows_words("Lanes iced in: {made.lanes_iced}")
  for index, truck in night.plows {
    driven = truck.odometer
    expect screen.shows_words(
      "{index + 1} {km(driven.plowing)} {km(driven.raised)} {km(driven.total)}"
    )
  }
}

test "the title and the report agree on the bus" {
  (is_bus_route, rate, title, verdict) = each(
    (true, 0, "bus can run", "The school bus can run."),
    (true, 100, "bus blocked", "Bus: 2 lanes blocked"),
    (false, 100, "0 homes cut off", "No bus route is marked."),
  )

  var made = alder_street(blocks: 1, snow: rate, crews: [])
  made.town.streets[east(0, 0)] = Street { is_bus_route, is_hill: true }
  var screen = Screen(made)
  screen.press("e")
  expect screen.frame().text().lines()[0].trim().ends_with(title) and screen.shows(verdict)
}

// The two ends of Alder St are bus routes, and the block between them isn't.
fn split_bus_route() -> Plan {
  var made = alder_street()
  for link in [east(0, 0), east(2, 0)] { made.apply(link, :bus_route(true)) }
  made
}

test "the bus needs the unmarked block between two marked ones to be plowed" {
  (district, title, verdict) = each(
    (District.b, "bus blocked", "Bus: no way round"),
    (District.a, "bus can run", "The school bus can run."),
  )

  var made = split_bus_route()
  made.roster.duties[east(1, 0)].district = district
  made.storm.rates = [30; 10]
  var screen = Screen(made)
  expect screen.shows(if district is :a { "═ main road" } else { "B has streets but no plow" })
  screen.press("e")
  expect screen.shows(verdict) and screen.frame().text().lines()[0].trim().ends_with(title)
}

test "a bus route in two parts that don't join is warned of, and can't be run" {
  var made = split_bus_route()
  made.apply(east(1, 0), :erase)
  made.roster.duties[east(2, 0)].district = :b
  made.toggle_depot(:b, at(3, 0))
  made.roster.crews.push(Crew { district: :b })
  var screen = Screen(made)
  expect screen.shows("Even with no snow, the bus has no way round its route.")
  screen.press("e")
  expect screen.shows("Bus: no way round") and screen.shows("bus blocked")
}

test "a plow that can't get back for salt is shown as stranded" {
  var made = alder_street(blocks: 2)
  made.town.streets[east(0, 0)] = Street { one_way: :forward }
  made.town.streets[east(2, 0)] = Street {}
  made.storm.rates = [100; 10]
  var screen = Screen(made)
  screen.press("e\t")
  expect screen.shows_words("1 A 21:00 3% stranded")
}
