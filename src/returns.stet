// Finds the spare crew whose return would do a loan's job. If the loan were made and kept that crew
// away, two crews could end up in each other's stations, or several in a ring.
import ./chains { Shift }
import ./forecast { Changes, Forecast }
import ./messages { Purpose }
import ./plan { Engine, lowest_rank }
import ./roster { Stay }
import ./situation { Situation }

// The job is done this many minutes after the crew sets off for home, once each of those that it
// `frees` has gone home in turn.
pub data Return { crew: Stay, frees: List<Engine> = [], minutes: Int }

// Of these crews, the one that would do the job by the fewest returns, and then the soonest. It may
// take some of the other `spare` ones too.
pub fn find(situation: Situation, crews: [Stay], spare: [Stay], purpose: Purpose) -> Return? {
  claim if result is some(found) { crews.has(found.crew) }
  claim every crew in crews {
    if situation.plan.districts.get(purpose.gap) is some(gap) and way_home(crew).adds_to(gap) {
      result is not none
    }
  }

  if crews.is_empty() { return none }
  gap = situation.plan.districts[purpose.gap]
  direct = crews.filter(crew => way_home(crew).adds_to(gap))
  if direct.min_by(crew => minutes_home(situation, crew)) is some(crew) {
    return Return { crew, minutes: minutes_home(situation, crew) }
  }

  // The others could also go in place of a crew that's needed, so they're left out at first.
  var forecast = Forecast.new(situation)
  trial = try (search(edit forecast, crews, [], purpose)
    else if spare.size > 1 { search(edit forecast, crews, spare, purpose) } else { none })
  Return { crew: crews[trial.first], frees: trial.frees, minutes: trial.minutes }
}

// In how many minutes the job would be done, if a return will take the place of this engine's loan
// once those on the road have come.
pub fn foresee(situation: Situation, lent: Stay, purpose: Purpose) -> Int? {
  kept = kept_by(situation, lent)
  found = try find(situation, kept, [], purpose)

  // An engine that can be lent before the crew is spare doesn't wait for it.
  holding_crew = situation.relying_on(found.crew, lowest_rank)
  holding_lent = situation.relying_on(lent, purpose.rank)
  if holding_lent.is_empty() and not holding_crew.is_empty() { return none }
  arrivals = (holding_crew + holding_lent).flat_map(district => situation.due_in(district))
  max(0, arrivals.map(inbound => inbound.due - situation.now).max() else 0) + found.minutes
}

// The crews that will be spare once those on the road have come, unless this engine is lent.
// They're in its districts that will have just one engine to spare.
pub fn kept_by(situation: Situation, lent: Stay) -> List<Stay> {
  bulletin = situation.news.current(lent.station.center, situation.now) else return []
  if bulletin.due_soon.is_empty() or bulletin.borrowed.is_empty() { return [] }
  var forecast = Forecast.new(situation)
  unchanged = Changes {}
  tight = forecast.districts_of(lent).filter(index => {
    district = situation.plan.districts[index]
    bulletin.borrowed.any((_, crew) => district.is_served_by(crew.stay.engine, crew.stay.station))
      and forecast.surplus(index, unchanged) == 1
  })

  forecast.spare_crews(tight, unchanged).filter(crew => crew != lent)
}

// Whether the gap will still be short once the engines on the road have come.
pub fn is_still_wanted(situation: Situation, purpose: Purpose) -> Bool {
  var forecast = Forecast.new(situation)
  forecast.surplus(purpose.gap, Changes {}) < 0
}

// A chain of returns that's being tried out. It begins with the crew at position `first`.
data Trial { first: Size, frees: List<Engine>, last: Stay, minutes: Int, changes: Changes }

// Lengthens every chain by one return at a time. Wide districts could free the same crews in a
// great many orders, so of the chains of one length, only the quickest to end with each crew is
// kept.
fn search(edit forecast: Forecast, crews: [Stay], others: [Stay], purpose: Purpose) -> Trial? {
  situation = forecast.situation
  var trials = List.filled_by(crews.size, first => Trial {
    first,
    frees: [],
    last: crews[first],
    minutes: minutes_home(situation, crews[first]),
    changes: forecast.send_home(Changes {}, crews[first], others),
  })

  while not trials.is_empty() {
    var longer = List<Trial>(), tried = Set<Engine>()
    for trial in trials.sorted_by(trial => trial.minutes) {
      gaining = forecast.gaining_from(trial.last)
      if gaining.has(purpose.gap) or frees_held(edit forecast, gaining, trial.changes, purpose) {
        return trial
      }

      for crew in forecast.spare_crews(gaining, trial.changes) {
        if tried.has(crew.engine) { continue }
        tried.add(crew.engine)
        longer.push(Trial {
          first: trial.first,
          frees: trial.frees + [crew.engine],
          last: crew,
          minutes: trial.minutes + 1 + minutes_home(situation, crew),  // one is to confirm the last
          changes: forecast.send_home(trial.changes, crew, []),
        })
      }
    }

    trials = longer
  }

  none
}

// Whether one of these districts was holding an engine for the chain, which can now go.
fn frees_held(
  edit forecast: Forecast,
  gaining: [Size],
  changes: Changes,
  purpose: Purpose,
) -> Bool {
  purpose.held.any(
    engine => gaining.any(
      index => forecast.situation.plan.districts[index].ranks_as_high_as(purpose.rank)
        and forecast.stay_in(index, engine) is some(held)
        and forecast.can_spare(held, purpose.rank, changes)
    )
  )
}

fn way_home(crew: Stay) -> Shift {
  Shift { engine: crew.engine, from: crew.station, to: crew.engine.home }
}

fn minutes_home(situation: Situation, crew: Stay) -> Int {
  situation.times.between(crew.station, crew.engine.home)
}
