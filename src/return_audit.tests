// Checks that no engine is lent for a job that a spare crew's return would do, by README.md's words
// and with none of the centers' code.
import ./audit { rank_of, strength }
import ./messages { Cover, Promise }
import ./network { Faults }
import ./plan { Engine, Plan, lowest_rank }
import ./simulation { History, Place }

// At the end of the minute, no crew is left that the lent engine would have made spare by staying,
// and whose return would have done its job.
pub fn check_loans(plan: Plan, history: History, faults: Faults) {
  // A center always knows what stands in its own stations. If it's sure to hear every bulletin at
  // once, it also knows what stood in the others' a minute ago.
  hears_all = faults.loss == 0 and faults.delay == 1 and plan.outages.is_empty()
  for loan in history.moves {
    :ordered(Promise { stay, job: :cover(cover), .. }) = loan.reason else continue
    center = stay.station.center
    places: List<Place?> = plan.engines.map(engine => {
      if engine == loan.engine { return loan.from }
      place = place_at(history, engine, loan.left)
      is_heard = hears_all and place == place_at(history, engine, loan.left - 1)
      if is_heard or is_in(center, place) { place } else { none }
    })

    for crew in plan.engines {
      if crew != loan.engine
          and is_in(center, places[crew.index])
          and is_spare(plan, crew, places) {
        expect not would_do_job(plan, crew, places, cover)
      }
    }
  }
}

// Where the engine counted at the end of this minute.
fn place_at(history: History, engine: Engine, minute: Int) -> Place? {
  move = history.moves.last_where(move => move.engine == engine and move.left <= minute)
    else return Place.station(engine.home)
  if try move.confirmed <= minute { move.to } else { none }
}

fn is_in(center: Size, place: Place?) -> Bool {
  place is some(:station(station)) and station.center == center
}

fn can_leave(plan: Plan, engine: Engine, places: [Place?], rank: Int) -> Bool {
  some(:station(station)) = places[engine.index] else return false
  plan.districts.all(
    district => rank_of(district) > rank
      or not (district.stations.has(station) and district.need.kinds.has(engine.kind))
      or strength(plan, district, places) > district.need.count
  )
}

fn is_spare(plan: Plan, crew: Engine, places: [Place?]) -> Bool {
  places[crew.index] != Place.station(crew.home) and can_leave(plan, crew, places, lowest_rank)
}

// Drives the crew home, and then each that this frees in turn.
fn would_do_job(plan: Plan, crew: Engine, before: [Place?], cover: Cover) -> Bool {
  var after = copy before
  after[crew.index] = :station(crew.home)
  gap = plan.districts[cover.gap]
  if strength(plan, gap, after) > strength(plan, gap, before) { return true }
  if cover.relieves is some(held)
      and can_leave(plan, held, after, cover.rank)
      and not can_leave(plan, held, before, cover.rank) {
    return true
  }

  plan.engines.any(
    next => is_spare(plan, next, after)
      and not is_spare(plan, next, before)
      and would_do_job(plan, next, after, cover)
  )
}
