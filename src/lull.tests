// The rules would all be kept by centers that never lent anything. So this checks that, once things
// have had time to settle, nothing useful is left undone. It uses none of the centers' code.
import ./audit { all_drives, is_service, no_way, rank_of, strength }
import ./plan { District, Engine, Plan, Station }
import ./simulation { History, Place }

data Lull { plan: read Plan, drives: [List<Int>], places: List<Place?> }

// Nothing happens to the plan from long before `start` until `end`. Chains are tried up to the
// plan's limit, or `most_moves` if that's fewer.
pub fn check_lull(plan: Plan, history: History, start: Int, end: Int, most_moves: Int = 99) {
  expect not history.moves.any(move => start <= move.left < end)
  places: List<Place?> = plan.engines.map(engine => {
    move = history.moves.last_where(move => move.engine == engine and move.left < start)
      else return Place.station(engine.home)
    if is_service(move) and try move.arrived >= end { none } else { move.to }
  })

  drives = all_drives(plan)
  lull = Lull { plan, drives, places }

  for gap in plan.districts {
    if gap.rank is not none and strength(plan, gap, places) < gap.need.count {
      spare = plan.engines.filter(engine => lull.can_lend(engine, gap))
      expect not lull.has_chain(lull, gap, spare, min(most_moves, plan.longest_chain))
    }
  }

  for engine in plan.engines {
    some(:station(station)) = places[engine.index] else continue
    if station != engine.home { expect not lull.relying_on(engine, station).is_empty() }
    for fire in plan.fires.filter(fire => fire.end >= end) {
      if fire.need.kinds.has(engine.kind) and lull.drives[station.index][fire.near.index] < no_way {
        expect history.joined[fire.index].count(time => time < start) == fire.need.count
      }
    }
  }
}

fn serves(district: District, engine: Engine, station: Station) -> Bool {
  district.stations.has(station) and district.need.kinds.has(engine.kind)
}

fn Lull.relying_on(self, engine: Engine, station: Station) -> List<District> {
  @plan.districts.filter(
    district => district.rank is not none
      and serves(district, engine, station)
      and strength(@plan, district, @places) <= district.need.count
  )
}

fn Lull.can_lend(self, engine: Engine, gap: District) -> Bool {
  some(:station(station)) = @places[engine.index] else return false
  relying = @relying_on(engine, station)
  relying.all(district => rank_of(district) > rank_of(gap))
    and (station == engine.home or not relying.is_empty())
}

// Drives every chain that begins with one of these engines, to see if the gap ends up with more
// than it had at the start. Each later move is made by an engine that the one before has just
// freed, by adding to a district that relied on it. Only an engine at home is held for a relief.
fn Lull.has_chain(self, start: Lull, gap: District, free: [Engine], moves: Int) -> Bool {
  if moves == 0 { return false }
  for engine in free {
    some(:station(from)) = @places[engine.index] else panic("a free engine is in a station")
    for station in @plan.stations {
      if station == from or @drives[engine.home.index][station.index] > @plan.longest_move {
        continue
      }

      var next = copy self
      next.places[engine.index] = none
      next.send_spare_crews_home()
      held = @plan.engines.filter(
        other => next.places[other.index] == Place.station(other.home)
          and not next.can_lend(other, gap)
      )
      next.places[engine.index] = :station(station)
      if strength(@plan, gap, next.places) > strength(@plan, gap, start.places) { return true }
      freed = held.filter(
        other => next.can_lend(other, gap)
          and start.relying_on(other, other.home).any(
            district => rank_of(district) <= rank_of(gap)
              and serves(district, engine, station)
              and not serves(district, engine, from)
          )
      )
      if next.has_chain(start, gap, freed, moves - 1) { return true }
    }
  }

  false
}

fn Lull.send_spare_crews_home(edit self) {
  for index in 0..@places.size {
    engine = @plan.engines[index]
    some(:station(station)) = @places[index] else continue
    if station != engine.home and @relying_on(engine, station).is_empty() { @places[index] = none }
  }
}
