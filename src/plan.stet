// All that the foreman enters, which settles how the whole night goes.
must only panic explicitly

part plan_rules

import json { Json }
import ./grid { Direction, Junction, Link }
import ./orders { Order, OrderTime, Roster, Slot, TimedOrder }
import ./storm { Storm, Tick }
import ./town { District, Homes, Street, Town }

pub data Plan {
  town: Town = Town {},
  storm: Storm = Storm {},
  // The evening's roster, which holds until a timed order changes it.
  roster: Roster = Roster {},
  // These are in the order that they were given, whatever their times.
  timed_orders: List<TimedOrder> = [],
}

pub Plan is Json {
  is_saved = true
  roster as "orders"
}

// What can be wrong with the timed orders in a file, beyond what their types rule out.
pub table Flaw    | message: LogLine {
  missing_subject | "a timed order is for a street or a plow that isn't there"
  shared_slot     | "two timed orders set the same thing at the same time"
}

pub fn Plan.flaw(self) -> Flaw? {
  claim (result is none) == @is_sound()

  if not @timed_orders.all(timed => @has_subject_of(timed.order)) { return :missing_subject }

  var slots = Set<Slot>()
  for index, timed in @timed_orders {
    invariant every slot: Slot {
      slots.has(slot) == any seen in @timed_orders[..index] { seen.slot() == slot }
    }

    if slots.has(timed.slot()) { return :shared_slot }
    slots.add(timed.slot())
  }

  none
}

// Whether the street or the plow that the order is for is there.
fn Plan.has_subject_of(self, order: Order) -> Bool {
  match order {
    :street_district(link, _) | :street_priority(link, _) => @town.streets[link] is not none
    :plow_district(index, _) | :plow_start(index, _) => index < @roster.crews.size
  }
}

pub fn Plan.due_at(self, time: Tick) -> List<Order> {
  @timed_orders.filter(timed => timed.time == time).map(timed => timed.order)
}

// By time, and then in the order given.
pub fn Plan.listed_orders(self) -> List<TimedOrder> { @timed_orders.sorted_by(timed => timed.time) }

// The plan with no timed orders.
pub fn Plan.evening(self) -> Plan { Plan { ..self, timed_orders: [] } }

// The plan without the orders that come after this time.
pub fn Plan.until(self, time: Int) -> Plan {
  Plan { ..self, timed_orders: @timed_orders.filter(timed => timed.time <= time) }
}

// Keeps an order, in place of any for the same thing at the same time. One that sets the thing to
// what it was just before that time leaves none.
pub fn Plan.give(edit self, given: TimedOrder) {
  // The evening's plan and the earlier orders are left as they were.
  claim identical(self, Plan { ..old self, timed_orders: @timed_orders })
  claim @timed_orders.filter(timed => timed.time <= given.time - 1)
    == (old @timed_orders).filter(timed => timed.time <= given.time - 1)

  claim if (old self).is_sound() and (old self).has_subject_of(given.order) { @is_sound() }

  // The order holds at its time, whether or not it had to be kept, and no other order is lost.
  claim @is_in_force(given.order, given.time)
  claim every timed in old @timed_orders {
    timed.slot() == given.slot() or @timed_orders.has(timed)
  }

  is_needed = not @holds_before(given.time, given.order)
  if is_needed and @timed_orders.has(given) { return }

  proof earlier_orders_stay(@timed_orders, given)
  @timed_orders.retain(timed => timed.slot() != given.slot())
  prove if (old self).is_sound() { @is_sound() }
  proof stays_in_force(old self, self, given)
  if is_needed { @timed_orders.push(given) }
}

// Whether the thing that the order sets is as it says, just before this time.
fn Plan.holds_before(self, time: Tick, order: Order) -> Bool {
  claim if result { @is_in_force(order, time - 1) }

  earlier =
    @timed_orders.filter(timed => timed.time < time and timed.order.subject() == order.subject())
  latest = earlier.max_by(timed => timed.time) else return @roster.satisfies(order)
  latest.order == order
}

pub fn Plan.delete(edit self, unwanted: TimedOrder) {
  claim if (old self).is_sound() { @is_sound() }

  @timed_orders.retain(timed => timed != unwanted)
}

// Returns false, and changes nothing, if an order already sets the same thing at that time.
pub fn Plan.reschedule(edit self, chosen: TimedOrder, time: OrderTime) -> Bool {
  claim if (old self).is_sound() { @is_sound() }

  moved = TimedOrder { ..chosen, time }
  if @timed_orders.any(timed => timed.slot() == moved.slot()) { return false }

  @timed_orders = @timed_orders.map(timed => if timed == chosen { moved } else { timed })
  true
}

// A change to one block of street. Its district and priority are set by an Order instead.
pub type Edit =
  | draw
  | erase
  | main_road(Bool)
  | bus_route(Bool)
  | hill(Bool)
  | one_way(Direction?)
  | homes(Homes)

// Only `draw` does anything where there's no street, and it leaves one that's there as it is.
pub fn Plan.apply(edit self, link: Link, change: Edit) {
  claim if (old self).is_sound() { @is_sound() }

  edit street = @town.streets[link] else {
    if change is :draw { @town.streets[link] = Street {} }
    return
  }

  match change {
    :draw => {}
    :erase => {
      @town.streets[link] = none
      @timed_orders.retain(timed => timed.order.street() != link)
    }
    :main_road(is_on) => street.is_main = is_on
    :bus_route(is_on) => street.is_bus_route = is_on
    :hill(is_on) => street.is_hill = is_on
    :one_way(way) => street.one_way = way
    :homes(count) => street.homes = count
  }
}

// Moves the district's depot to this junction, or removes it if it's there already.
pub fn Plan.toggle_depot(edit self, district: District, junction: Junction) {
  edit depot = @town.depots[Int(district)]
  depot = if depot == junction { none } else { junction }
}

// Keeps the storm, and the plows with their timed orders.
pub fn Plan.clear_map(edit self) {
  claim if (old self).is_sound() { @is_sound() }

  @town = Town {}
  @roster = Roster { crews: @roster.crews }
  @timed_orders.retain(timed => timed.order.street() is none)
}

// The other plows keep their timed orders, under their new numbers.
pub fn Plan.remove_plow(edit self, index: Size) {
  require index < @roster.crews.size
  claim if (old self).is_sound() { @is_sound() }

  _ = @roster.crews.remove(index)
  @timed_orders = @timed_orders.filter_map(timed => {
    TimedOrder { ..timed, order: try timed.order.without_plow(index) }
  })
}

test "marks need a street, and drawing over one keeps them" {
  var made = Plan {}
  made.apply(0, :hill(true))
  expect made == Plan {}

  for change in [Edit.draw, :hill(true), :homes(4), :draw] { made.apply(0, change) }
  expect made.town.streets[0] == Street { is_hill: true, homes: 4 }
  made.apply(0, :erase)
  expect made == Plan {}
}

test "a depot is placed, moved and removed" {
  var made = Plan {}
  (here, there) = (Junction { column: 1, row: 1 }, Junction { column: 2, row: 5 })
  made.toggle_depot(:b, here)
  made.toggle_depot(:b, there)
  expect made.town.depots == [none, there, none, none]
  made.toggle_depot(:b, there)
  expect made == Plan {}
}
