// One night's storm, from the evening until the school bus leaves.
part night_proofs, night_rules

import ./dispatch { Work }
import ./grid { Lane, lane_count, link_of }
import ./orders { Order, Roster }
import ./plan { Plan }
import ./plow { Plow }
import ./roads { Roads, all_lanes, goal_of, is_legal }
import ./storm { Storm, Tick, morning }
import ./surface { Blockage, Surface, Surfaces }

// The streets, depots, forecast and number of plows are fixed. The roster can still change. For a
// corrected forecast, the timeline runs a new Night up to the same time.
pub type Night {
  pub readonly roads: Roads,
  pub readonly storm: Storm,
  pub readonly roster: Roster,
  pub readonly plows: List<Plow>,
  pub readonly surfaces: Surfaces = [Surface {}; lane_count],
  pub readonly now: Tick = 0,
}
  claim @plows.size == @roster.crews.size
  claim every truck in @plows { truck.place.is_in(@roads.town) }

  // No two plows are heading for or plowing the same lane.
  claim every index, truck in @plows {
    every other, rival in @plows {
      other == index or every lane: Lane { not (truck.holds(lane) and rival.holds(lane)) }
    }
  }

// Returns none if there are plows, but no depot for them to start from.
pub fn Night.begin(plan: Plan) -> Night? {
  claim (result is none)
    == (plan.roster.crews.size > 0 and every depot in plan.town.depots { depot is none })
  claim if result is some(night) {
    night.roads.town == plan.town
      and night.storm == plan.storm
      and night.roster == plan.roster
      and night.now == 0
      and (every lying in night.surfaces {
        lying == Surface { snow: 0, packed: 0, salt: 0, passes: 0 }
      })
      and every index, truck in night.plows {
        truck.place is :yard(depot)
          and depot == plan.town.base(plan.roster.crews[index].district)
          and truck.task is :off_duty
          and truck.salt == 1500
          and truck.odometer.total == 0
      }
  }

  // Neither the roads nor the plows depend on the forecast.
  claim if result is some(night) {
    night.roads == Roads(plan.town)
      and every truck in night.plows { truck.place is :yard(depot) and truck == Plow(depot) }
  }

  var plows = List<Plow>()
  for crew in plan.roster.crews { plows.push(Plow(try plan.town.base(crew.district))) }
  Night { roads: Roads(plan.town), storm: plan.storm, roster: plan.roster, plows }
}

pub fn Night.is_over(self) -> Bool { @now == morning }

pub fn Night.blockage(self, lane: Lane) -> Blockage? {
  claim if @roads.town.streets[link_of(lane)] is some(street) {
    result == @surfaces[lane].blockage(street)
  } else {
    result is none
  }

  @surfaces[lane].blockage(try @roads.town.streets[link_of(lane)])
}

pub fn Night.carry_out(edit self, due: [Order]) {
  claim identical(self, Night { ..old self, roster: @roster })
  claim roster_after(old @roster, due) == @roster

  // Each thing is as one of these orders sets it, or else as it was.
  claim every order: Order {
    if @roster.satisfies(order) {
      due.has(order)
        or ((old @roster).satisfies(order)
          and every other in due { other.subject() != order.subject() })
    }
  }

  @roster.carry_out_all(due)
}

// Runs the night on by some ticks, or as many as are left.
pub fn Night.advance(edit self, ticks: Size) {
  claim terminates
  claim @now == min(old @now + ticks, morning)
  claim (old self).becomes(self, @now - old @now)

  // The rules allow a choice between equally good routes, but a tick always makes the same one.
  claim if @now == old @now + 1 { (old self).ticks_exactly_to(self) }

  // No plow leaves its yard before its start time.
  claim (old self).keeps_parked(self)

  // Nothing clears a lane until a plow of its district is on duty. All that falls is still there.
  claim (old self).keeps_snow(self)

  // A plow that needs salt has filled right up, given a legal way to a fit depot and the time.
  claim every index, truck in old @plows {
    if truck.needs_salt()
        and truck.could_refill(@roads.town, @roster.crews[index].district, @now - old @now) {
      @plows[index].salt_taken() >= truck.salt_spread + 1500
    }
  }

  count = min(ticks, morning - @now)
  for done in 0..count {
    invariant @now == old @now + done and (old self).becomes(self, done)
    invariant every index, truck in old @plows {
      if truck.needs_salt()
          and truck.could_refill(@roads.town, @roster.crews[index].district, count) {
        @plows[index].salt_taken() >= truck.salt_spread + 1500
          or (@plows[index].salt_spread == truck.salt_spread
            and @plows[index].needs_salt()
            and @plows[index].could_refill(
              @roads.town,
              @roster.crews[index].district,
              count - done,
            ))
      }
    }

    @tick()
  }
}

fn Night.tick(edit self) {
  require @now < morning
  claim (old self).ticks_to(self)
  claim (old self).ticks_exactly_to(self)
  claim (old self).keeps_parked(self)
  claim (old self).keeps_snow(self)
  claim every index, truck in old @plows {
    truck.nears_refill(@plows[index], @roads.town, @roster.crews[index].district)
  }

  // A lane changes only by the weather, and by a pass along it that ends in this tick.
  claim every lane: Lane {
    any lying: Surface {
      (old self).weathers_lane_to(lane, lying)
        and @surfaces[lane] == if (old self).sees_pass(self, lane) { lying.plowed() } else { lying }
    }
  }

  proof storm.falls_evenly(@storm, @now)
  @weather()
  spec weathered = self
  for index in 0..@plows.size {
    invariant weathered.moves_plows(self, index)
    invariant identical((old self).after_turns(index), some(self))
    invariant every other in 0..index {
      weathered.plows[other].nears_refill(@plows[other], @roads.town, @roster.crews[other].district)
    }

    invariant every other in index..@plows.size { @plows[other] == weathered.plows[other] }

    // No turn moves a parked plow before its start.
    invariant every other, truck in weathered.plows {
      if truck.is_parked() and @roster.crews[other].start > @now { @plows[other] == truck }
    }

    // No turn touches a lane whose district has no plow on duty.
    invariant every lane: Lane {
      if weathered.is_untended(lane, @now + 1) {
        @is_untended(lane, @now + 1) and @surfaces[lane] == weathered.surfaces[lane]
      }
    }

    // The lanes that have changed are those whose passes have ended so far.
    invariant every lane: Lane {
      @surfaces[lane]
        == if weathered.sees_pass(self, lane) {
          weathered.surfaces[lane].plowed()
        } else {
          weathered.surfaces[lane]
        }
    }

    @move_plow(index)
  }

  @now += 1
}

fn Night.weather(edit self) {
  claim (old self).weathers_to(self)

  hour = storm.hour_of(@now)
  for lane, edit lying in @surfaces {
    street = @roads.town.streets[link_of(lane)] else continue
    lying = lying.weathered(@storm.rates[hour], surface.traffic(street, hour))
  }
}

fn Night.move_plow(edit self, index: Size) {
  claim (old self).moves_plow(self, index)
  claim (old self).nears_refill(self, index)
  claim (old self).keeps_way_home(self, index)
  claim (old self).plows_on_the_way(self, index)
  claim (old self).takes_fewest_passes(self, index)

  crew = @roster.crews[index]
  taken = @held_by_others(index)
  work = Work { roster: @roster, surfaces: @surfaces, district: crew.district, taken }

  // `work` borrows the surfaces, which driving changes. The proof needs them as they were.
  spec offered = work
  @plows[index].decide(@roads, @now >= crew.start, work)
  @plows[index].drive(@roads.town, edit @surfaces)
  proof plow.turn_is_sound((old @plows)[index], @plows[index], @roads, @now >= crew.start, offered)
}

fn Night.held_by_others(self, index: Size) -> List<Lane> {
  claim every lane: Lane { result.has(lane) == @is_held_by_another(index, lane) }

  var lanes = List<Lane>()
  for other, truck in @plows {
    if other != index { lanes.append(truck.held_lanes()) }
  }

  lanes
}
