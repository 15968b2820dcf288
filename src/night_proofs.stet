// Why a tick depends on no hour of the forecast but its own. None of this is built.
part of night

// Whether two nights are the same, apart from their forecasts.
pub spec fn Night.looks_like(self, other: Night) -> Bool {
  other.roads == @roads
    and other.roster == @roster
    and other.plows == @plows
    and other.surfaces == @surfaces
    and other.now == @now
}

// Whether `next` has the very plows and lanes that a tick's code makes of this night.
pub spec fn Night.ticks_exactly_to(self, next: Night) -> Bool {
  @after_turns(@plows.size) is some(moved)
    and next.plows == moved.plows
    and next.surfaces == moved.surfaces
}

// The night partway through a tick, after the weather and the turns of its first `count` plows.
pub spec fn Night.after_turns(self, count: Size) -> Night? {
  if count == 0 { @after_weather() } else { (try @after_turns(count - 1)).after_turn(count - 1) }
}

// To a proof, these two are none if the call wouldn't return.
fn Night.after_weather(self) -> Night? {
  var next = copy self
  next.weather()
  next
}

fn Night.after_turn(self, index: Size) -> Night? {
  var next = copy self
  next.move_plow(index)
  next
}

pub proof fn turns_ignore_other_hours(one: Night, other: Night, count: Size) {
  require one.looks_like(other) and one.now < morning and count <= one.plows.size
  require one.storm.rates[one.now / storm.ticks_per_hour]
    == other.storm.rates[one.now / storm.ticks_per_hour]
  claim if one.after_turns(count) is some(first) and other.after_turns(count) is some(second) {
    first.looks_like(second) and first.plows.size == one.plows.size
  }

  if count == 0 { return }
  turns_ignore_other_hours(one, other, count - 1)
  first = one.after_turns(count - 1) else return
  second = other.after_turns(count - 1) else return
  turn_ignores_storm(first, second, count - 1)
}

proof fn turn_ignores_storm(one: Night, other: Night, index: Size) {
  require one.looks_like(other) and index < one.plows.size
  claim if one.after_turn(index) is some(first) and other.after_turn(index) is some(second) {
    first.looks_like(second)
  }
}
