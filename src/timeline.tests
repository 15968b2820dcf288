import random
import ./orders { TimedOrder }
import ./sample
import ./sketch { add_random_orders, night_at, random_crew, random_plan, run_to }
import ./storm { morning }

test "an order at 21:00 is in force at once, but its plow starts from the evening's depot" {
  var made = sample.plan()
  made.timed_orders = [TimedOrder { time: 0, order: :plow_district(0, :b) }]
  night = night_at(made, 0)
  expect night.roster.crews[0].district == :b and night.plows[0].place == :yard(sketch.at(0, 3))
}

test "however the clock and the plan change, the night is a fresh run's" (seed: u32) {
  var rng = random.new(seed), made = random_plan(edit rng), run = run_to(made, 0), time = 0
  for _ in 0..6 {
    match rng.below(5) {
      0 => made.roster.crews[0] = random_crew(edit rng)
      1 => _ = made.timed_orders.pop()
      2 => made.storm.rates[rng.below(storm.hour_count)] = rng.between(0, storm.max_rate)
      else => add_random_orders(edit made, edit rng, 5)
    }

    expect run.follow(made) and run.night == night_at(made, time)
    time = rng.between(0, morning)
    run.go_to(time)
    expect run.night == night_at(made, time)
  }
}

test "an order changes nothing before its time, and at its time nothing has moved" (seed: u32) {
  var rng = random.new(seed), made = random_plan(edit rng)
  add_random_orders(edit made, edit rng, 30)
  with_order = copy made
  time = (made.timed_orders.pop() else return).time
  if time > 0 {
    expect night_at(with_order, time - 1) == night_at(made, time - 1)
  }

  (ordered, left_alone) = (night_at(with_order, time), night_at(made, time))
  expect ordered.plows == left_alone.plows and ordered.surfaces == left_alone.surfaces
}
