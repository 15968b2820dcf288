import random
import ./sketch { backward, east, forward, random_town, south, strip, town_of }

test "a route takes the fewest blocks" {
  ladder = town_of([east(0, 0), east(1, 0), east(2, 0), south(1, 0), east(1, 1), south(2, 0)])
  found = Roads(ladder).search([forward(east(0, 0))], all_lanes)
  expect found.route_to(forward(east(2, 0)))
    == [forward(east(0, 0)), forward(east(1, 0)), forward(east(2, 0))]
}

test "the other side of the street is reached by turning at the dead end" {
  found = Roads(strip(2)).search([forward(east(0, 0))], all_lanes)
  expect found.route_to(backward(east(0, 0)))
    == [forward(east(0, 0)), forward(east(1, 0)), backward(east(1, 0)), backward(east(0, 0))]
}

test "a closed lane cuts off what lies beyond it" {
  var open = all_lanes
  open[forward(east(1, 0))] = false
  found = Roads(strip(3)).search([forward(east(0, 0))], open)
  expect lanes_where(lane => found.reaches(lane)) == [forward(east(0, 0))]
}

test "the search agrees with widening a set one block at a time" (seed: u16, start: Lane) {
  var rng = random.new(seed)
  drawn = random_town(edit rng)
  found = Roads(drawn).search([start], all_lanes)

  var seen = Set.of([start]), edge: List<Lane> = [start], blocks = 0
  while not edge.is_empty() {
    for lane in edge { expect found.route_to(lane).size == blocks + 1 }
    edge = lanes_where(to => not seen.has(to) and edge.any(from => drawn.may_follow(from, to)))
    seen.extend(edge)
    blocks += 1
  }

  expect lanes_where(lane => found.reaches(lane)).size == seen.size
}
