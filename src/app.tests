import random
import ./screen { Screen, all_keys }
import ./sketch { random_plan }

test "a key that's refused in the night changes nothing" (seed: u32) {
  var rng = random.new(seed), made = random_plan(edit rng)
  made.orders.crews.truncate(rng.below(max_plows))
  var screen = Screen(made)
  screen.press_at_random(edit rng, 6)
  screen.press("\r")
  screen.press_at_random(edit rng, 6)

  before = copy screen.app
  for key in all_keys {
    screen.app = before
    screen.press(key)
    if screen.app.notice.contains("can change now") {
      expect App { ..screen.app, notice: before.notice } == before
    }
  }
}
