// All that the foreman enters before the night begins.
import ./grid { Junction }
import ./orders { Orders }
import ./storm { Storm }
import ./town { District, Town }

pub data Plan { town: Town = Town {}, storm: Storm = Storm {}, orders: Orders = Orders {} }

// Where a district's plows start: at its own depot, or else at the town's first.
pub fn Plan.base(self, district: District) -> Junction? {
  @town.depots[Int(district)] else @town.depots.filter_map(depot => depot).first()
}
