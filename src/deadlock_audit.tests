// Checks which crews are forced home, by README.md's definition of a deadlock and with none of the
// centers' code.
import ./audit { strength }
import ./messages { Promise }
import ./plan { District, Engine, Plan }
import ./simulation { History, Move, Place }

pub fn is_forced(move: Move) -> Bool {
  move.reason is :ordered(Promise { job: :forced_return, .. })
}

// News of other centers is never fresh, so all that can be asked over any links is that the crew
// was deadlocked at some minute of its stay.
pub fn check_forced_returns(plan: Plan, history: History) {
  for move in history.moves.filter(is_forced) {
    since = history.moves.last_where(
      other => other.engine == move.engine and other.left < move.left
    )?.confirmed else panic("a crew that's forced home has come from somewhere")
    expect deadlocks(plan, history)[since..move.left].any(crews => crews.has(move.engine))
  }
}

// Over perfect links, the centers can tell of a deadlock in the next minute. So a crew is only
// forced home if it was deadlocked a minute ago, and then it is, unless the deadlock has just
// changed.
pub fn check_timing(plan: Plan, history: History) {
  by_minute = deadlocks(plan, history)
  for move in history.moves.filter(is_forced) { expect by_minute[move.left - 1].has(move.engine) }
  for now in 1..history.minutes {
    expect by_minute[now].is_empty()
      or by_minute[now] != by_minute[now - 1]
      or are_covering_together(plan, history, by_minute[now], now)
  }
}

// Deadlocked crews stay while a district needs one or another of them, in place of an engine that's
// out.
fn are_covering_together(plan: Plan, history: History, crews: [Engine], now: Int) -> Bool {
  places: List<Place?> = plan.engines.map(engine => {
    if crews.has(engine) { return none }
    move = history.moves.last_where(move => move.engine == engine and move.left <= now)
      else return Place.station(engine.home)
    if try move.confirmed <= now { move.to } else { none }
  })

  plan.districts.any(
    district => district.rank is not none
      and strength(plan, district, places) < district.need.count
      and crews.count(crew => is_standing_in(district, crew, history, now)) > 1
      and plan.engines.any(
        engine => is_own(district, engine) and not is_home(engine, places) and not crews.has(engine)
      )
  )
}

fn is_standing_in(district: District, crew: Engine, history: History, now: Int) -> Bool {
  place = history.moves.last_where(move => move.engine == crew and move.left <= now)?.to
  place is some(:station(station))
    and district.stations.has(station)
    and district.need.kinds.has(crew.kind)
}

// The crews that are deadlocked at the end of each minute.
fn deadlocks(plan: Plan, history: History) -> List<List<Engine>> {
  var places: List<Place?> = plan.engines.map(engine => Place.station(engine.home))
  var by_minute = List<List<Engine>>(), crews = List<Engine>()
  for now in 0..history.minutes {
    for move in history.moves {
      if move.confirmed != now and move.left != now { continue }
      places[move.engine.index] = if move.left == now { none } else { move.to }
      crews = deadlocked(plan, places)
    }

    by_minute.push(crews)
  }

  by_minute
}

// Begins with all of the borrowed crews that can't be spared, and strikes out those that don't fit.
fn deadlocked(plan: Plan, places: [Place?]) -> List<Engine> {
  var crews = plan.engines.filter(
    engine => not is_home(engine, places) and not relying_on(plan, engine, places).is_empty()
  )
  loop {
    kept = crews.filter(
      crew => relying_on(plan, crew, places).all(
        district => plan.engines.all(
          engine => not is_own(district, engine) or is_home(engine, places) or crews.has(engine)
        )
      )
    )
    if kept == crews { return kept }
    crews = kept
  }
}

fn is_home(engine: Engine, places: [Place?]) -> Bool {
  places[engine.index] == Place.station(engine.home)
}

fn is_own(district: District, engine: Engine) -> Bool {
  district.need.kinds.has(engine.kind) and district.stations.has(engine.home)
}

fn relying_on(plan: Plan, engine: Engine, places: [Place?]) -> List<District> {
  plan.districts.filter(
    district => district.rank is not none
      and district.need.kinds.has(engine.kind)
      and district.stations.any(station => places[engine.index] == Place.station(station))
      and strength(plan, district, places) <= district.need.count
  )
}
