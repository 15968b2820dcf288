import random
import ./plan { Plan }
import ./screen { Screen, down, hours_on, left, right, to_hour_from, up }
import ./sketch { alder_street }

test "a key that a notice suggests does what the notice says" (seed: u32) {
  var rng = random.new(seed), screen = Screen(Plan {})
  for _ in 0..100 {
    screen.press_at_random(edit rng, 1)
    if screen.has_said("put the pen down") {
      screen.press(" ")
      expect screen.app.is_pen_down
    } else if screen.has_said("Press s to draw") {
      screen.press("s")
      expect not screen.app.streets().is_empty()
    }
  }
}

test "a notice doesn't suggest a key that would be of no use" {
  (keys, text, bad_advice) = each(
    (" B", "Pen down: district B", "put the pen down"),
    ("\r" + right + "1", "no street here", "Press s"),
  )

  var screen = Screen(Plan {})
  screen.press(keys)
  expect screen.shows(text) and not screen.shows(bad_advice)
}

fn reworked_from(clock: Str) -> Text {
  "The night was worked out again from {clock}, as that hour had begun."
}

test "a notice says when a correction has changed snow that already fell" {
  // The sample has 3 cm in the hour from 02:00.
  (ticks_past, key, has_notice) = each((0, "9", false), (1, "9", true), (1, "3", false))
  var screen = Screen()
  screen.press(hours_on(5))
  screen.app.advance(ticks_past)
  screen.press(to_hour_from(2) + key)
  expect screen.shows(reworked_from("02:00")) == has_notice
}

test "the notice outlasts the next hour's digit, until another key clears it" {
  var screen = Screen()
  screen.press(hours_on(5) + to_hour_from(1))
  expect screen.shows("133 homes cut off")
  screen.press("04")
  expect screen.shows(" 24 homes cut off") and screen.shows(reworked_from("01:00"))
  screen.press("\t")
  expect not screen.shows("worked out again")
}

test "undoing a change to an hour that has begun gives the notice, even at 07:00" {
  var screen = Screen()
  screen.press("\t99" + hours_on(2))
  expect screen.shows("259 homes cut off")
  is_morning = each(false, true)
  screen.press(if is_morning { "eu" } else { "u" })
  expect screen.shows(reworked_from("22:00")) and (is_morning or screen.shows(" 40 homes cut off"))
}

test "another notice replaces it for good" {
  var screen = Screen()
  screen.press("\t9e\t\tu" + left)
  expect screen.shows(reworked_from("21:00"))
  screen.press("3")
  expect screen.shows("The night is over")
  screen.press(right)
  expect not screen.shows("The night is over") and not screen.shows("worked out again")
}

test "whichever key changes snow that has fallen, the notice names its earliest hour" (seed: u32) {
  storm_keys: List<Text> = [left, left, left, right, up, down, "0", "3", "9"]
  other_keys: List<Text> = ["u", "u", "u", "]", "[", "e", "r", "\r", "\t", "t", "?", "v", "x"]
  var rng = random.new(seed), screen = Screen(alder_street()), earliest: Int? = none
  screen.press("\t{rng.below(10)}{rng.below(10)}" + "]".repeat(rng.below(41)))
  for _ in 0..60 {
    keys = if rng.chance(0.65) { storm_keys } else { other_keys }
    key = keys[rng.below(keys.size)]
    before = copy screen.app
    screen.press(key)

    // Of the storm's keys, only those that are refused at 07:00 have a notice of their own.
    is_on_storm = before.focus is :forecast and not before.is_list_open and before.dialog is none
    is_refused = before.is_morning() and key != left and key != right
    if not (is_on_storm and storm_keys.has(key)) or is_refused { earliest = none }
    for hour, rate in before.plan.storm.rates {
      if rate != screen.app.plan.storm.rates[hour] and 240 * hour < (before.night()?.now else 0) {
        earliest = min(hour, earliest else hour)
      }
    }

    screen.wait(rng.below(2))
    if earliest is some(hour) {
      expect screen.shows(reworked_from("{((21 + hour) % 24).zero_pad(2)}:00"))
    } else {
      expect not screen.shows("worked out again")
    }
  }
}
