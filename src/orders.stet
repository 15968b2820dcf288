// What the foreman decides, and can still change while the night runs.
import ./grid { Lane, Link, link_count, link_of }
import ./storm { Tick, morning }
import ./town { District }

// Priority 1 is the highest.
pub type Priority = Int where 1 <= it <= 3

// Who clears a street, and how soon.
pub data Duty { district: District = :a, priority: Priority = 3 }

// Where one plow works, and from when.
pub data Crew { district: District = :a, start: Tick = 0 }

// The fleet has to fit beside the map.
pub const max_plows = 6
pub type Crews = List<Crew> where it.size <= max_plows

// How every street and plow stands at one time. Each Order changes one thing in it.
pub data Roster { duties: [Duty; link_count] = [Duty {}; link_count], crews: Crews = [] }

pub fn Roster.duty(self, lane: Lane) -> Duty { @duties[link_of(lane)] }

// An order sets one thing, for one street or for the plow at one position in the fleet.
pub type Order =
  | street_district(Link, District)
  | street_priority(Link, Priority)
  | plow_district(Size, District)
  | plow_start(Size, Tick)

// Whether the thing that the order sets is already as it says.
pub fn Roster.satisfies(self, order: Order) -> Bool {
  match order {
    :street_district(link, district) => @duties[link].district == district
    :street_priority(link, priority) => @duties[link].priority == priority
    :plow_district(index, district) => @crews.get(index)?.district == district
    :plow_start(index, start) => @crews.get(index)?.start == start
  }
}

pub fn Roster.carry_out(edit self, order: Order) {
  // An order sets its one thing, and leaves every other alone.
  claim @crews.size == old @crews.size
  claim every other: Order {
    @satisfies(other)
      == if other.subject() == order.subject() {
        other == order
      } else {
        (old self).satisfies(other)
      }
  }

  match order {
    :street_district(link, district) => @duties[link].district = district
    :street_priority(link, priority) => @duties[link].priority = priority
    :plow_district(index, district) => @crews[index].district = district
    :plow_start(index, start) => @crews[index].start = start
  }
}

pub fn Roster.carry_out_all(edit self, due: [Order]) {
  for order in due { @carry_out(order) }
}

// The thing that an order sets.
pub type Subject =
  | street_district(Link)
  | street_priority(Link)
  | plow_district(Size)
  | plow_start(Size)

pub fn Order.subject(self) -> Subject {
  match self {
    :street_district(link, _) => :street_district(link)
    :street_priority(link, _) => :street_priority(link)
    :plow_district(index, _) => :plow_district(index)
    :plow_start(index, _) => :plow_start(index)
  }
}

pub fn Order.street(self) -> Link? {
  if self is :street_district(link, _) | :street_priority(link, _) { link } else { none }
}

pub fn Order.plow(self) -> Size? {
  if self is :plow_district(index, _) | :plow_start(index, _) { index } else { none }
}

// The order as it reads once a plow has left the fleet, or none if it was for that plow.
pub fn Order.without_plow(self, removed: Size) -> Order? {
  match self {
    :plow_district(index, district) if index > removed => :plow_district(index - 1, district)
    :plow_start(index, start) if index > removed => :plow_start(index - 1, start)
    else => if @plow() == removed { none } else { self }
  }
}

// At 07:00 it's too late for an order.
pub type OrderTime = Int where 0 <= it < morning

// An order that's carried out as the clock reaches its time, before anything moves.
pub data TimedOrder { time: OrderTime, order: Order }

// A plan has at most one order in each slot.
pub data Slot { time: OrderTime, subject: Subject }

pub fn TimedOrder.slot(self) -> Slot { Slot { time: @time, subject: @order.subject() } }
