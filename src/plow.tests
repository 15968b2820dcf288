import ./orders { Duty, Roster }
import ./sketch { at, backward, east, forward, snow_everywhere, strip }
import ./storm { millimeter }
import ./town { Street }

// One plow in a town where the snow has stopped.
type Scene { roads: Roads, roster: Roster, surfaces: Surfaces, plow: Plow }

fn scene_in(drawn: Town, salt: Salt = hopper_size) -> Scene {
  plow = Plow { place: :yard(at(0, 0)), salt }
  Scene { roads: Roads(drawn), roster: Roster {}, surfaces: snow_everywhere(50), plow }
}

fn Scene.run(edit self, ticks: Int, is_on_duty: Bool = true) {
  for _ in 0..ticks {
    work = Work { roster: @roster, surfaces: @surfaces, district: :a, taken: [] }
    @plow.decide(@roads, is_on_duty, work)
    @plow.drive(@roads.town, edit @surfaces)
  }
}

fn Scene.cleared(self) -> List<Lane> { lanes_where(lane => @surfaces[lane].snow == 0) }

test "a pass clears one side of the street, when it ends" {
  var scene = scene_in(strip(1))
  scene.run(7)
  expect scene.cleared().is_empty()
  scene.run(1)
  expect scene.cleared() == [forward(east(0, 0))]
  scene.run(20)
  expect scene.cleared() == [forward(east(0, 0)), backward(east(0, 0))]
  expect scene.plow.task == :waiting and scene.plow.odometer.total == 800
}

test "a lane on the way gets an ordinary pass, and is held along with the goal" {
  var drawn = strip(2)
  drawn.streets[east(0, 0)] = Street { is_hill: true }
  var scene = scene_in(drawn)
  scene.roster.duties[east(1, 0)].priority = 1
  scene.run(9)
  expect scene.cleared().is_empty() and scene.plow.goal() == forward(east(1, 0))
  expect scene.plow.held_lanes() == [forward(east(1, 0)), forward(east(0, 0))]
  scene.run(1)
  expect scene.cleared() == [forward(east(0, 0))] and scene.plow.salt_spread == 100
  expect scene.plow.odometer.plowing == 400 and scene.plow.odometer.raised == 0
}

test "a plow that runs low on the way gives up its goal, and raises its blade" {
  var scene = scene_in(strip(3), salt: 100)
  scene.roster.duties[east(2, 0)].priority = 1
  scene.run(8 + 5 * 4)
  expect scene.cleared() == [forward(east(0, 0))]
  expect scene.plow.task == :returning and scene.plow.held_lanes().is_empty()
}

test "the blade is raised over a dusting, on the way to a lane that needs it" {
  var scene = scene_in(strip(3))
  scene.roster.duties[east(2, 0)].priority = 1
  for column in 0..2 {
    scene.surfaces[forward(east(column, 0))].snow = 24 * millimeter
  }

  scene.run(4 + 4 + 8)
  expect scene.cleared() == [forward(east(2, 0))]
  expect scene.plow.odometer.raised == 800 and scene.plow.odometer.plowing == 400
}

test "a hill takes longer, and twice the salt" {
  var drawn = strip(1)
  drawn.streets[east(0, 0)] = Street { is_hill: true }
  var scene = scene_in(drawn)
  scene.run(9)
  expect scene.cleared().is_empty()
  scene.run(1)
  expect scene.plow.salt == hopper_size - 100 and scene.plow.salt_spread == 100
}

test "a plow that runs low returns, fills right up and carries on" {
  var scene = scene_in(strip(1), salt: 100)
  scene.run(8 + 1)
  expect scene.plow.task == :returning
  scene.run(3 + 29)
  expect scene.plow.place == :yard(at(0, 0)) and scene.plow.salt == hopper_size
  expect scene.cleared() == [forward(east(0, 0))]
  scene.run(4 + 8)
  expect scene.cleared().size == 2 and scene.plow.odometer.raised == 800
}

test "a plow that's taken off duty finishes its pass and goes in" {
  var scene = scene_in(strip(1))
  scene.run(3)
  scene.run(20, is_on_duty: false)
  expect scene.cleared() == [forward(east(0, 0))]
  expect scene.plow.task == :off_duty and scene.plow.place == :yard(at(0, 0))
}

test "a plow in a one-way trap is stranded, and doesn't break the law to get out" {
  var drawn = strip(2)
  drawn.streets[east(0, 0)] = Street { one_way: :forward }
  var scene = scene_in(drawn, salt: 150)
  scene.run(100)
  expect scene.plow.task == :stranded and scene.plow.odometer.total == 800
}

test "a pass that's under way is finished, though the lane goes to another district" {
  var scene = scene_in(strip(1))
  scene.run(3)
  scene.roster.duties[east(0, 0)].district = :b
  scene.run(20)
  expect scene.cleared() == [forward(east(0, 0))] and scene.plow.odometer.total == 400
}

test "the blade stays up on a lane that becomes urgent in mid-block" {
  var scene = scene_in(strip(2))
  scene.roster.duties[east(1, 0)].priority = 2
  scene.roster.duties[east(0, 0)].district = :b
  scene.run(2)
  scene.roster.duties[east(0, 0)] = Duty { district: :a, priority: 1 }
  scene.run(2)
  expect scene.cleared().is_empty() and scene.plow.odometer.raised == 400
}

test "a plow that's off duty or short of salt passes uncleared lanes with its blade up" {
  (salt, is_on_duty) = each((hopper_size, false), (99, true), (0, false))
  var scene = scene_in(strip(3))
  scene.plow = Plow { place: :yard(at(3, 0)), salt }
  scene.run(3 * 4 + 1, is_on_duty)
  expect scene.cleared().is_empty() and scene.plow.odometer.raised == 1200
  expect scene.plow.place == :yard(at(0, 0))
}
