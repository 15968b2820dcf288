// What lies on one lane, and what snowfall, traffic, salt and the blade do to it.
import ./grid { lane_count }
import ./storm { Hour, Rate, hour_count, millimeter, ticks_per_minute }
import ./town { Street }

// Traffic packs snow into a fifth of its depth of ice.
const snow_per_ice = 5

// A lane needs a plow at these depths.
const snow_to_plow = 25 * millimeter
const ice_to_salt = 2 * millimeter

// Snow is neglected above this depth, and traffic starts to pack it.
const neglected_snow = 30 * millimeter

// A dose of salt works for 40 minutes, and melts 4 mm of ice in that time.
const salt_ticks = 40 * ticks_per_minute
const melt_per_tick = 6 * snow_per_ice

// How busy the roads are in each hour. They're quiet after midnight, until the commuters set out.
const traffic_by_hour: [u8; hour_count] = [4, 3, 2, 1, 1, 1, 1, 2, 4, 7]

pub data Surface {
  snow: Size = 0,
  // The ice, measured as the depth of snow that it was made from.
  packed: Size = 0,
  // How many more ticks the salt will work for.
  salt: Size = 0,
  // How many passes have ended here tonight.
  passes: Size = 0,
}

pub type Surfaces = [Surface; lane_count]

pub fn Surface.ice(self) -> Size {
  claim result == @packed / 5

  @packed / snow_per_ice
}

// All the snow on the lane, loose or packed.
pub spec fn Surface.depth(self) -> Int { @snow + @packed }

// The depth of snow that a street's traffic can pack in one tick.
pub fn traffic(street: Street, hour: Hour) -> Size {
  weight = if street.is_main { 6 } else if street.is_bus_route { 4 } else { 3 }
  weight * Int(traffic_by_hour[hour])
}

// Whether the lane needs a plow. Ice that has salt working on it doesn't.
pub fn Surface.is_uncleared(self) -> Bool {
  claim result == (@snow >= 25 * millimeter or (@ice() >= 2 * millimeter and @salt == 0))

  @snow >= snow_to_plow or (@ice() >= ice_to_salt and @salt == 0)
}

pub type Blockage = snow | ice

// Why a car or a bus can't drive here, if it can't. A hill stops them sooner.
pub fn Surface.blockage(self, street: Street) -> Blockage? {
  claim (result == :snow) == (@snow >= (if street.is_hill { 60 } else { 100 }) * millimeter)
  claim (result is none)
    == (result != :snow and @ice() < (if street.is_hill { 4 } else { 8 }) * millimeter)

  // Plows never regard a blocked lane as done, unless their salt is still working on its ice.
  claim if result is not none { @is_uncleared() or (result == :ice and @salt > 0) }

  (snow_limit, ice_limit) = if street.is_hill { (60, 4) } else { (100, 8) }
  if @snow >= snow_limit * millimeter { return :snow }
  if @ice() >= ice_limit * millimeter { return :ice }
  none
}

// Traffic packs only the snow above 3 cm, and salt stops that and melts a tenth of a millimeter of
// ice a minute.
pub spec fn Surface.weathers_to(self, next: Surface, snowfall: Int, packing: Int) -> Bool {
  newly_packed = if @salt > 0 {
    0
  } else {
    min(packing, max(@snow + snowfall - 30 * millimeter, 0))
  }

  melted = if @salt > 0 { min(@packed, 5 * millimeter / (10 * ticks_per_minute)) } else { 0 }
  next.snow == @snow + snowfall - newly_packed
    and next.packed == @packed + newly_packed - melted
    and next.salt == max(@salt - 1, 0)
    and next.passes == @passes
}

// The surface one tick later.
pub fn Surface.weathered(self, snowfall: Rate, packing: Size) -> Surface {
  claim @weathers_to(result, snowfall, packing)

  // Without salt, all that falls stays on the lane, and ice only grows.
  claim if @salt == 0 {
    result.snow + result.packed == @snow + @packed + snowfall and result.packed >= @packed
  }

  // Salt melts ice and keeps more from forming, but it's no use against loose snow.
  claim if @salt > 0 { result.snow == @snow + snowfall and result.packed <= @packed }

  // No lane gets salt from the weather, or stops needing a plow by being left alone.
  claim result.salt == max(@salt - 1, 0)
  claim if @is_uncleared() { result.is_uncleared() }

  snow = @snow + snowfall
  if @salt > 0 {
    return Surface { ..self, snow, packed: max(@packed - melt_per_tick, 0), salt: @salt - 1 }
  }

  newly_packed = min(packing, max(snow - neglected_snow, 0))
  Surface { ..self, snow: snow - newly_packed, packed: @packed + newly_packed }
}

// The surface after a pass. The blade takes the loose snow and rides over the ice.
pub fn Surface.plowed(self) -> Surface {
  claim result.snow == 0 and result.packed == @packed and not result.is_uncleared()
  claim result.salt == 40 * ticks_per_minute
  claim result.passes == @passes + 1

  Surface { packed: @packed, salt: salt_ticks, passes: @passes + 1 }
}
