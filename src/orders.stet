// What the foreman decides, and can still change while the night runs.
import ./grid { Lane, link_count, link_of }
import ./storm { Tick }
import ./town { District }

// Priority 1 is the highest.
pub type Priority = Int where 1 <= it <= 3

// Who clears a street, and how soon.
pub data Duty { district: District = :a, priority: Priority = 3 }

// The orders for one plow.
pub data Crew { district: District = :a, start: Tick = 0 }

// The fleet has to fit beside the map.
pub const max_plows = 6
pub type Crews = List<Crew> where it.size <= max_plows

pub data Orders { duties: [Duty; link_count] = [Duty {}; link_count], crews: Crews = [] }

pub fn Orders.duty(self, lane: Lane) -> Duty { @duties[link_of(lane)] }
