import random
import ./screen { Screen, all_keys }
import ./sketch { random_plan }

test "a key that's refused in the night changes nothing" (seed: u32) {
  var rng = random.new(seed), made = random_plan(edit rng)
  made.roster.crews.truncate(rng.below(max_plows))
  var screen = Screen(made)
  screen.press_at_random(edit rng, 6)
  screen.press(each("\r", "e\t"))
  screen.press_at_random(edit rng, 6)

  before = copy screen.app
  for key in all_keys {
    screen.app = before
    screen.press(key)
    if screen.has_said("r goes back") {
      expect App { ..screen.app, notice: before.notice } == before
    }
  }
}

test "+ and - change each street at the cursor by one home, and nothing else" (seed: u32) {
  var rng = random.new(seed), expected = random_plan(edit rng), screen = Screen(expected)
  for _ in 0..20 {
    (key, by) = if rng.chance(0.5) { ("+", 1) } else { ("-", -1) }
    screen.app.cursor = Spot { x: rng.between(0, 16), y: rng.between(0, 12) }
    screen.press(key)
    for link in screen.app.cursor.links() {
      edit street = expected.town.streets[link] else continue
      street.homes = (street.homes + by).clamp(0, 9)
    }

    expect screen.app.plan == expected
  }
}
