// How far a plow has driven, in meters.

pub type Odometer {
  pub readonly total: Size = 0,
  pub readonly plowing: Size = 0,
  pub readonly raised: Size = 0,
}
  claim @total == @plowing + @raised

pub fn Odometer.new() -> Odometer { Odometer {} }

pub fn Odometer.record(edit self, meters: Size, is_blade_down: Bool) {
  @total += meters
  if is_blade_down { @plowing += meters } else { @raised += meters }
}
