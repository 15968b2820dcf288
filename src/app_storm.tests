import random
import ./model { Model }
import ./screen { Screen, down, escape, hours_on, left, to_hour_from, to_plow_3, up }
import ./sketch { alder_street, at, night_at }

test "a forecast is typed an hour at a time, and adjusted with the arrows" {
  var screen = Screen(Plan {})
  screen.press("\t309" + left + up.repeat(5) + left + down + left + down)
  expect screen.app.plan.storm.rates == [25, 0, 100, 0, 0, 0, 0, 0, 0, 0]
  expect screen.shows("12.5 cm") and screen.shows("2.5 cm from 21:00")
}

// At 02:00, just after the last two hours were corrected to 3 cm and 2 cm.
fn longer_storm() -> Screen {
  var screen = Screen()
  screen.press(hours_on(5) + to_hour_from(5) + "32")
  screen
}

test "the night goes on from where it stands, with the corrected storm" {
  var before = Screen(), screen = longer_storm()
  before.press(hours_on(5))
  expect before.shows("133 homes cut off") and before.shows("12.0 cm of 20.5 cm fell")
  expect screen.shows("133 homes cut off") and screen.shows("12.0 cm of 23.5 cm fell")
  expect screen.shows("02:00 paused") and screen.read_list() == []
}

test "a correction is an unsaved change to the plan, and holds on every run" {
  var screen = longer_storm()
  screen.press("q")
  expect screen.shows("before you quit")
  screen.press(escape)
  for _ in 0..2 {
    screen.press("e")
    for text in [" 98 homes cut off", "Bus: 8 lanes", "19,550 kg"] { expect screen.shows(text) }
    screen.press("r")
    expect screen.shows("23.5 cm expected") and not screen.shows("timed order")
  }
}

test "u takes back one correction at a time" {
  (keys, total, homes) = each(("u", "22.5", 80), ("uu", "20.5", 40))
  var screen = longer_storm()
  screen.press(keys)
  expect screen.shows("02:00 paused") and screen.shows("12.0 cm of {total} cm fell")
  screen.press("e")
  expect screen.shows(" {homes} homes cut off")
}

test "a correction after winding back keeps the later orders" {
  var screen = Screen()
  screen.press(hours_on(8) + to_plow_3 + "B\t" + "[".repeat(8))
  expect screen.shows("123 homes cut off")
  screen.press(to_hour_from(3) + "0")
  expect screen.shows("03:00 paused") and screen.shows("123 homes cut off")
  expect screen.read_list() == ["05:00 Plow 3 to district B"]
  screen.press("e")
  for text in [" 0 homes cut off", "school bus can run", "18,550 kg"] { expect screen.shows(text) }
}

test "Up corrects an hour by half a centimeter, and at 07:00 corrections are refused" {
  var screen = Screen()
  screen.press(hours_on(5) + to_hour_from(4) + up)
  expect screen.shows("2.0 cm from 04:00")
  screen.press("e")
  expect screen.shows("Bus: 2 lanes") and screen.shows("18,900 kg")

  report = screen.frame().text()
  screen.press("\t\t" + each(up, down, "9", "2"))
  expect screen.shows("The night is over") and screen.shows("2.0 cm from 04:00")
  screen.press("\t\t")
  expect screen.frame().text() == report
}

test "snow that wasn't forecast falls in its hour, and is plowed" {
  var screen = Screen(alder_street())
  screen.press(hours_on(2) + to_hour_from(1) + "3" + hours_on(2))
  night = copy screen.app.night() else panic("the night has begun")
  expect screen.shows("01:00 paused") and night.surfaces == sketch.snow_everywhere(0)
  expect night.plows[0].place == :yard(at(0, 0)) and night.plows[0].odometer.total == 0
  screen.press("e")
  expect screen.shows("all   2.40    0.00") and screen.shows("Salt spread: 300 kg")
}

test "the storm's keys work as in the evening, and neither start nor pause the clock" {
  (keys, at_once, later) =
    each(("]", "21:15 paused", "21:15 paused"), ("]\r", "21:15 speed 2", "21:20 speed 2"))

  var screen = Screen(alder_street())
  screen.press(keys + to_hour_from(22))
  expect not screen.shows("██")
  screen.press("309" + left + up.repeat(5) + left + down + left + down)
  expect screen.app.plan.storm.rates == [0, 25, 0, 100, 0, 0, 0, 0, 0, 0]
  expect screen.shows("▆▆  ██") and screen.shows("0.0 cm of 12.5 cm fell") and screen.shows(at_once)
  screen.wait(10)
  expect screen.shows(later)
}

test "correcting an hour that has begun gives the night that a fresh run would" {
  var screen = Screen(), fresh = Screen()
  correction = to_hour_from(each(21, 1, 2)) + "9"
  screen.press(hours_on(5) + "]" + correction)
  fresh.press(correction + hours_on(5) + "]")
  expect screen.shows("02:15 paused") and screen.app.night() == fresh.app.night()
}

test "in any town, a correction leaves the orders, the clock and the earlier hours alone" (
  seed: u32,
) {
  var rng = random.new(seed), made = sketch.random_plan(edit rng)
  sketch.add_random_orders(edit made, edit rng, 30)
  (now, hour) = (rng.below(2400), rng.below(10))
  var screen = Screen(made)
  screen.press("\r")
  screen.app.advance(now)
  in_force = copy screen.app.roster()
  screen.press(to_hour_from(21 + hour) + "{rng.below(10)}")
  expect screen.app.night()?.now == now and screen.app.roster() == in_force
  expect screen.app.plan.timed_orders == made.timed_orders

  screen.press("[".repeat(now.ceil_div(60)) + hours_on(hour))
  night = screen.app.night() else panic("the night has begun")
  uncorrected = night_at(made, 240 * hour)
  expect night.plows == uncorrected.plows and night.surfaces == uncorrected.surfaces
}

test "a night whose coming hours keep being corrected agrees with a model that just goes on" {
  var rng = random.new(each(0..4)), made = sketch.random_village(edit rng)
  sketch.add_random_orders(edit made, edit rng, 30)
  var screen = Screen(made), model = Model(made)
  screen.press("\r")
  for hours_done in 0..10 {
    (hour, centimeters) = (rng.between(hours_done, 9), rng.below(10))
    screen.press(to_hour_from(21 + hour) + "{centimeters}" + left.repeat(9) + "\t\t")
    model.plan.storm.rates[hour] = 10 * centimeters

    screen.app.advance(240)
    for _ in 0..240 { model.tick() }
    night = screen.app.night() else panic("the night has begun")
    expect night.plows.map(truck => truck.place) == model.trucks.map(truck => truck.place)
    for lane, lying in night.surfaces { expect lying == model.lying(lane) }
  }
}
