import random
import ./atlas { Atlas }
import ./sketch { at, backward, east, forward, random_town, south, strip, town_of }

fn exits(town: Town, from: Lane) -> List<Int> {
  List.filled_by(lane_count, lane => lane).filter(to => town.may_follow(from, to))
}

test "at a crossroads a driver may go any way but back" {
  town = town_of([east(0, 1), east(1, 1), south(1, 0), south(1, 1)])
  expect exits(town, forward(east(0, 1)))
    == [forward(east(1, 1)), backward(south(1, 0)), forward(south(1, 1))]
}

test "a driver may turn round at a dead end or a depot" {
  var town = strip(2)
  expect exits(town, forward(east(1, 0))) == [backward(east(1, 0))]
  expect exits(town, forward(east(0, 0))) == [forward(east(1, 0))]

  town.depots[3] = at(1, 0)
  expect exits(town, forward(east(0, 0))) == [backward(east(0, 0)), forward(east(1, 0))]
}

test "both sides of a one-way street run its way" {
  var town = strip(2)
  town.streets[east(1, 0)] = Street { one_way: :forward }
  expect exits(town, forward(east(0, 0))) == [forward(east(1, 0)), backward(east(1, 0))]
  expect exits(town, backward(east(1, 0))).is_empty()
}

test "a street that can't be entered makes a dead end" {
  var town = strip(2)
  town.streets[east(1, 0)] = Street { one_way: :backward }
  expect exits(town, forward(east(0, 0))) == [backward(east(0, 0))]
}

fn check_turns(town: Town) {
  model = Atlas(town)
  for lane, side in model.sides {
    expect town.start_of(lane) == side.from and town.end_of(lane) == side.to
    expect exits(town, lane) == model.turns(lane)
  }
}

test "the turns at every kind of junction agree with the model's" {
  arms = [east(0, 1), east(1, 1), south(1, 0), south(1, 1)]
  kinds: [Street?; 4] = [
    none,
    Street {},
    Street { one_way: :forward },
    Street { one_way: :backward },
  ]
  for shape in 0..kinds.size.pow(arms.size) {
    var town = Town {}
    for index, link in arms {
      town.streets[link] = kinds[shape / kinds.size.pow(index) % kinds.size]
    }

    check_turns(town)
    town.depots[shape % district_count] = at(1, 1)
    check_turns(town)
  }
}

test "the turns in any town agree with the model's" (seed: u32) {
  var rng = random.new(seed)
  check_turns(random_town(edit rng))
}
