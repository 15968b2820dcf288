import ./sketch { at, backward, east, forward, south, strip, town_of }

fn exits(town: Town, from: Lane) -> List<Int> {
  List.filled_by(lane_count, lane => lane).filter(to => town.may_follow(from, to))
}

test "at a crossroads a driver may go any way but back" {
  town = town_of([east(0, 1), east(1, 1), south(1, 0), south(1, 1)])
  expect exits(town, forward(east(0, 1)))
    == [forward(east(1, 1)), backward(south(1, 0)), forward(south(1, 1))]
}

test "a driver may turn round at a dead end or a depot" {
  var town = strip(2)
  expect exits(town, forward(east(1, 0))) == [backward(east(1, 0))]
  expect exits(town, forward(east(0, 0))) == [forward(east(1, 0))]

  town.depots[3] = at(1, 0)
  expect exits(town, forward(east(0, 0))) == [backward(east(0, 0)), forward(east(1, 0))]
}

test "both sides of a one-way street run its way" {
  var town = strip(2)
  town.streets[east(1, 0)] = Street { one_way: :forward }
  expect exits(town, forward(east(0, 0))) == [forward(east(1, 0)), backward(east(1, 0))]
  expect exits(town, backward(east(1, 0))).is_empty()
}

test "a street that can't be entered makes a dead end" {
  var town = strip(2)
  town.streets[east(1, 0)] = Street { one_way: :backward }
  expect exits(town, forward(east(0, 0))) == [backward(east(0, 0))]
}
