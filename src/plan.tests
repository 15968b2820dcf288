import ./orders { Priority }
import ./sample
import ./screen { Screen, down, right }
import ./sketch { east }

// The street just east of where the cursor starts, and another.
const dover_street = east(4, 3)
const cedar_street = east(5, 2)

const given: List<Order> = [
  :plow_start(2, 600),
  :street_priority(dover_street, 2),
  :plow_district(0, :c),
  :street_district(cedar_street, :a),
  :plow_start(1, 900),
  :street_district(dover_street, :d),
  :plow_district(2, :b),
]

fn busy_plan() -> Plan {
  Plan { ..sample.plan(), timed_orders: given.map(order => TimedOrder { time: 500, order }) }
}

// The timed orders that one edit leaves. Undo has to bring back the rest.
fn left_after(keys: Str) -> List<Order> {
  var screen = Screen(busy_plan())
  screen.press(keys)
  expect screen.app.plan.flaw() is none
  left = screen.app.plan.timed_orders.map(timed => timed.order)
  screen.press("u")
  expect screen.app.plan == busy_plan()
  left
}

test "erasing a street removes its timed orders" {
  expect left_after(right + "x") == [given[0], given[2], given[3], given[4], given[6]]
}

test "blanking the map leaves only the plows' timed orders" {
  expect left_after("N") == [given[0], given[2], given[4], given[6]]
}

test "removing a plow removes its timed orders, and the others keep theirs" {
  expect left_after("\t\t" + down + "-")
    == [:plow_start(1, 600), given[1], given[2], given[3], given[5], :plow_district(1, :b)]
}

test "a new plow has no timed orders" { expect left_after("\t\t+") == given }

fn priority_at(time: Int, priority: Priority) -> TimedOrder {
  TimedOrder { time, order: :street_priority(cedar_street, priority) }
}

// Cedar St starts in district B, at priority 3.
fn kept_of(all: [TimedOrder]) -> List<TimedOrder> {
  var made = sample.plan()
  for timed in all { made.give(timed) }
  made.timed_orders
}

test "an order replaces one for the same thing at the same time, and no other" {
  district = TimedOrder { time: 9, order: :street_district(cedar_street, :a) }
  expect kept_of([priority_at(9, 1), district, priority_at(10, 3), priority_at(9, 2)])
    == [district, priority_at(10, 3), priority_at(9, 2)]
  expect kept_of([priority_at(9, 1), district, priority_at(9, 1)]) == [priority_at(9, 1), district]
}

test "setting a thing to what it was just before that time leaves no order" {
  expect kept_of([priority_at(0, 1), priority_at(0, 3)]) == []

  // It's the latest earlier order that counts, and not the one that was given last.
  earlier: List<TimedOrder> = [priority_at(8, 1), priority_at(5, 2)]
  expect kept_of(earlier + [priority_at(9, 3), priority_at(9, 1)]) == earlier
  expect kept_of(earlier + [priority_at(9, each(2, 3))]).size == 3
}
