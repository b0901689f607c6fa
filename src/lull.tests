// The rules would all be kept by centers that never lent anything. So this checks that, once things
// have had time to settle, nothing useful is left undone. It uses none of the centers' code.
import ./audit { all_drives, no_way, strength }
import ./plan { District, Engine, Plan, Station }
import ./simulation { History, Place }

data Lull { plan: Plan, drives: List<List<Int>>, places: List<Place?> }

// Every fire burns until at least `end`, and nothing has happened to the plan since long before
// `start`.
pub fn check_lull(plan: Plan, history: History, start: Int, end: Int) {
  expect not history.moves.any(move => start <= move.left < end)
  places: List<Place?> = plan.engines.map(
    engine => history.moves.last_where(move => move.engine == engine and move.left < start)?.to
      else Place.station(engine.home)
  )
  lull = Lull { plan, drives: all_drives(plan), places }

  for district in plan.districts {
    if district.is_required and strength(plan, district, places) < district.need.count {
      expect not lull.has_chain([district], [])
    }
  }

  for engine in plan.engines {
    some(:station(station)) = places[engine.index] else continue
    if station != engine.home { expect not lull.relying_on(engine, station).is_empty() }
    for fire in plan.fires {
      if fire.need.kinds.has(engine.kind) and lull.drives[station.index][fire.near.index] < no_way {
        expect history.joined[fire.index].count(time => time < start) == fire.need.count
      }
    }
  }
}

fn serves(district: District, engine: Engine, station: Station) -> Bool {
  district.stations.has(station) and district.need.kinds.has(engine.kind)
}

fn Lull.relying_on(self, engine: Engine, station: Station) -> List<District> {
  @plan.districts.filter(
    district => district.is_required
      and serves(district, engine, station)
      and strength(@plan, district, @places) <= district.need.count
  )
}

// Tries every chain that could bring these districts one more engine, at any station.
fn Lull.has_chain(self, districts: [District], moved: [Engine]) -> Bool {
  if moved.size >= @plan.longest_chain { return false }
  for engine in @plan.engines {
    home = engine.home
    if moved.has(engine) or @places[engine.index] != Place.station(home) { continue }
    would_help = @plan.stations.any(
      station => @drives[home.index][station.index] <= @plan.longest_move
        and districts.all(
          district => serves(district, engine, station) and not serves(district, engine, home)
        )
    )
    if not would_help { continue }
    relying = @relying_on(engine, home)
    if relying.is_empty() or @has_chain(relying, moved + [engine]) { return true }
  }

  false
}
