// The night's clock, and the snow that's expected in each of its hours.

// The night runs from 21:00 until the school bus leaves at 07:00, in ticks of 15 seconds.
const first_hour = 21
pub const hour_count = 10
pub const ticks_per_minute = 4
pub const quarter_hour = 15 * ticks_per_minute
pub const ticks_per_hour = 60 * ticks_per_minute
pub const morning = hour_count * ticks_per_hour

pub type Tick = Int where 0 <= it <= morning
pub type Hour = Int where 0 <= it < hour_count
pub type Way = earlier | later

// Millimeters of snow in an hour.
pub const max_rate = 100
pub type Rate = Int where 0 <= it <= max_rate

// Depths are counted in units so fine that a millimeter an hour is exactly one unit a tick. That
// way no snow is lost to rounding.
pub const millimeter = ticks_per_hour

pub data Storm { rates: [Rate; hour_count] = [0; hour_count] }

pub fn hour_of(now: Tick) -> Hour {
  require now < morning

  now / ticks_per_hour
}

// The depth that has fallen by this time.
pub fn Storm.fallen_by(self, now: Tick) -> Int {
  var depth = 0
  for hour, rate in @rates {
    depth += rate * (now - hour * ticks_per_hour).clamp(0, ticks_per_hour)
  }

  depth
}

// Each tick adds its own hour's rate.
pub proof fn falls_evenly(storm: Storm, now: Tick) {
  require now < morning
  claim storm.fallen_by(now + 1) == storm.fallen_by(now) + storm.rates[now / ticks_per_hour]
}

// The earliest hour in which the two storms' snow differs.
pub fn Storm.first_difference(self, other: Storm) -> Hour? {
  for hour, rate in @rates {
    if other.rates[hour] != rate { return hour }
  }

  none
}

// The nearest quarter hour before or after this time, unless that's outside the night.
pub fn adjacent_quarter(time: Tick, way: Way) -> Tick? {
  quarters = match way {
    :earlier => time.ceil_div(quarter_hour) - 1
    :later => time / quarter_hour + 1
  }

  Tick.of(quarters * quarter_hour)
}

pub fn clock_text(now: Tick) -> Text {
  minutes = now / ticks_per_minute
  "{((first_hour + minutes / 60) % 24).zero_pad(2)}:{(minutes % 60).zero_pad(2)}"
}

// Rounds down, so a depth that's shown at a limit has really reached it.
pub fn depth_text(depth: Int) -> Text {
  millimeters = depth / millimeter
  "{millimeters / 10}.{millimeters % 10} cm"
}

expect clock_text(0) == "21:00" and clock_text(morning) == "07:00"
expect clock_text(3 * ticks_per_hour + 5 * ticks_per_minute) == "00:05"
expect depth_text(100 * millimeter - 1) == "9.9 cm"

test "snow falls evenly through each hour" {
  storm = Storm { rates: [10, 30, 0, 0, 0, 0, 0, 0, 0, 5] }
  expect storm.fallen_by(0) == 0
  expect storm.fallen_by(ticks_per_hour + ticks_per_hour / 2) == 25 * millimeter
  expect storm.fallen_by(morning) == 45 * millimeter
}
