fn after_minutes(take surface: Surface, minutes: Int, snowfall: Rate, packing: Size) -> Surface {
  for _ in 0..minutes * ticks_per_minute { surface = surface.weathered(snowfall, packing) }
  surface
}

fn ice_of(millimeters: Size) -> Surface {
  Surface { packed: millimeters * millimeter * snow_per_ice }
}

test "light snow isn't packed, however busy the road" {
  expect after_minutes(Surface {}, 60, 30, 40) == Surface { snow: 30 * millimeter }
}

test "traffic packs neglected snow into ice" {
  later = after_minutes(Surface { snow: 80 * millimeter }, 60, 0, 20)
  expect later.snow == 60 * millimeter and later.ice() == 4 * millimeter
}

test "main roads and the morning rush pack the most" {
  expect traffic(Street { is_main: true }, 0) > traffic(Street { is_bus_route: true }, 0)
  expect traffic(Street { is_bus_route: true }, 0) > traffic(Street {}, 0)
  expect traffic(Street {}, 9) > traffic(Street {}, 5)
}

test "thick ice takes more than one dose of salt" {
  salted = ice_of(10).plowed()
  expect salted.blockage(Street {}) == :ice
  expect not after_minutes(salted, 39, 0, 20).is_uncleared()

  spent = after_minutes(salted, 40, 0, 20)
  expect spent == Surface { ..ice_of(6), passes: 1 }
    and spent.is_uncleared()
    and spent.blockage(Street {}) is none
}

test "a hill is blocked sooner than a level street" {
  level = Street {}
  hill = Street { is_hill: true }
  expect Surface { snow: 100 * millimeter - 1 }.blockage(level) is none
  expect Surface { snow: 100 * millimeter }.blockage(level) == :snow
  expect Surface { snow: 60 * millimeter - 1 }.blockage(hill) is none
  expect Surface { snow: 60 * millimeter }.blockage(hill) == :snow
  expect ice_of(7).blockage(level) is none and ice_of(8).blockage(level) == :ice
  expect ice_of(3).blockage(hill) is none and ice_of(4).blockage(hill) == :ice
}
