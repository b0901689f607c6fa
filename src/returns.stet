// Sends a spare crew home in place of a loan, if its return would do the loan's job. If the loan
// were made and kept that crew away, two crews could end up in each other's stations, or several in
// a ring.
import ./agenda { Agenda }
import ./chains { Shift }
import ./forecast { Changes, Forecast, holding_meanwhile, minutes_until_arrivals }
import ./messages { Job, Promise, Purpose, Request }
import ./news { News }
import ./plan { Engine, lowest_rank }
import ./roster { Roster, Stay }
import ./situation { Situation }

// Whether lending this engine would keep a spare crew from going home to this gap.
pub spec fn keeps_crew_from(situation: Situation, gap: Size, lent: Stay) -> Bool {
  any _, crew in situation.roster.standing {
    situation.plan.districts.get(gap) is some(district)
      and district.is_served_by(crew.engine, crew.engine.home)
      and not district.is_served_by(crew.engine, crew.station)
      and situation.roster.can_spare(crew)
      and situation.roster.is_kept_by(crew, lent)
  }
}

// A loan that would keep a spare crew isn't made, if that crew's return would do its job. This is
// only decided as the engine would leave, so a chain goes on as usual until then, and it's that
// crew which goes home, and not another that could have been spared in its place.
pub fn instead_of(situation: Situation, agenda: Agenda, loan: Request) -> Promise? {
  claim if result is some(promise) {
    promise.job is :go_home and situation.roster.can_spare(promise.stay)
  }

  claim if loan.job is :cover(cover) and keeps_crew_from(situation, cover.gap, loan.stay) {
    result is not none
  }

  purpose = try loan.purpose()
  roster = situation.roster
  spare = roster.spare_crews()
  leaving = spare + agenda.accepted
    .map(other => other.stay)
    .filter(
      stay => roster.holds(stay) and not spare.has(stay) and not agenda.awaits_relief(stay.engine)
    )
  kept = spare.filter(crew => is_kept_now(roster, crew, loan.stay, leaving))
  found = try find(situation, kept, spare, purpose)
  Promise {
    ..situation.promise(found.crew, :go_home),
    instead_of: Frozen.of(loan),
    frees: found.frees,
  }
}

// Whether lending this engine now would leave one of its districts relying on the crew, once the
// others that are leaving had gone too. This decides an order, so it goes by the roster alone.
fn is_kept_now(roster: Roster, crew: Stay, lent: Stay, leaving: [Stay]) -> Bool {
  claim if roster.is_kept_by(crew, lent) { result }

  crew != lent and roster.districts.any(district => {
    others = leaving.count(
      other => other != lent
        and other != crew
        and district.is_served_by(other.engine, other.station)
    )
    district.is_served_by(lent.engine, lent.station)
      and district.is_served_by(crew.engine, crew.station)
      and roster.engines_for(district) - 1 - others <= district.need.count
  })
}

// The crews that will be spare once those on the road have come, unless this engine is lent.
// They're in its districts that will have just one engine to spare. This only guides a request,
// which may be for another center's engine, so it goes by the forecast.
pub fn kept_after_arrivals(situation: Situation, lent: Stay) -> List<Stay> {
  bulletin = situation.news.current(lent.station.center, situation.now) else return []
  if bulletin.due_soon.is_empty() or bulletin.borrowed.is_empty() { return [] }
  var forecast = Forecast.new(situation)
  unchanged = Changes {}
  tight = forecast.districts_of(lent).filter(index => {
    district = situation.plan.districts[index]
    bulletin.borrowed.any((_, crew) => district.is_served_by(crew.stay.engine, crew.stay.station))
      and forecast.surplus(index, unchanged) == 1
  })

  forecast.future_spare_crews(tight, unchanged).filter(crew => crew != lent)
}

// In how many minutes the job would be done, if a return will take the place of this engine's loan
// once those on the road have come.
pub fn foresee(situation: Situation, lent: Stay, purpose: Purpose) -> Int? {
  found = try find(situation, kept_after_arrivals(situation, lent), [], purpose)

  // An engine that can be lent before the crew is spare doesn't wait for it.
  holding_crew = holding_meanwhile(situation, found.crew, lowest_rank)
  holding_lent = holding_meanwhile(situation, lent, purpose.rank)
  if holding_lent.is_empty() and not holding_crew.is_empty() { return none }
  minutes_until_arrivals(situation, holding_crew + holding_lent) + found.minutes
}

// The chains of returns that have reached our stations in this minute, and are to free another
// crew.
pub type ReturnChains { just_ended: List<Promise> }

pub fn ReturnChains.empty() -> ReturnChains { ReturnChains { just_ended: [] } }

pub fn ReturnChains.note_arrival(edit self, news: News, stay: Stay, now: Int) {
  if news.latest_promise(stay.engine, now) is some(promise)
      and promise.stay.trip + 1 == stay.trip
      and not promise.frees.is_empty() {
    @just_ended.push(promise)
  }
}

// A chain that can't go on at once is dropped.
pub fn ReturnChains.end_minute(edit self) { @just_ended.clear() }

// A chain that has begun goes on, by the crew that was chosen for it. That one leaves before any
// other, unless the `rival` order is for a fire or a higher gap. We take the chain on trust, since
// we may have heard less, and would then lend again the relief that was sent back.
pub fn ReturnChains.next_return(self, situation: Situation, rival: Job?) -> Promise? {
  claim if result is some(promise) {
    promise.job is :go_home and situation.roster.can_spare(promise.stay)
  }

  (ended, crew, _) = try @just_ended
    .filter_map(ended => {
      crew = try situation.roster.standing.get(ended.frees[0])
      purpose = ended.instead_of?.value.purpose() else panic("such a return replaces a loan")
      is_first = rival is not some(job) or (job is :cover(cover) and cover.rank >= purpose.rank)
      if is_first
          and not crew.is_at_home()
          and situation.roster.can_spare(crew)
          and is_still_wanted(situation, purpose) {
        (ended, crew, purpose.rank)
      } else {
        none
      }
    })
    .min_by(((_, _, rank)) => rank)
  Promise {
    ..situation.promise(crew, :go_home),
    instead_of: ended.instead_of,
    frees: ended.frees[1..],
  }
}

// Whether the gap will still be short once the engines on the road have come.
fn is_still_wanted(situation: Situation, purpose: Purpose) -> Bool {
  var forecast = Forecast.new(situation)
  forecast.surplus(purpose.gap, Changes {}) < 0
}

// The job is done this many minutes after the crew sets off for home, once each of those that it
// `frees` has gone home in turn.
data Return { crew: Stay, frees: List<Engine> = [], minutes: Int }

// Of these crews, the one that would do the job by the fewest returns, and then the soonest. It may
// take some of the other `spare` ones too.
fn find(situation: Situation, crews: [Stay], spare: [Stay], purpose: Purpose) -> Return? {
  claim if result is some(found) { crews.has(found.crew) }
  claim every crew in crews {
    if situation.plan.districts.get(purpose.gap) is some(gap) and way_home(crew).adds_to(gap) {
      result is not none
    }
  }

  if crews.is_empty() { return none }
  gap = situation.plan.districts[purpose.gap]
  direct = crews.filter(crew => way_home(crew).adds_to(gap))
  if direct.min_by(crew => minutes_home(situation, crew)) is some(crew) {
    return Return { crew, minutes: minutes_home(situation, crew) }
  }

  // The others could also go in place of a crew that's needed, so they're left out at first.
  var forecast = Forecast.new(situation)
  trial = try (search(edit forecast, crews, [], purpose)
    else if spare.size > 1 { search(edit forecast, crews, spare, purpose) } else { none })
  Return { crew: crews[trial.first], frees: trial.frees, minutes: trial.minutes }
}

// A chain of returns that's being tried out. It begins with the crew at position `first`.
data Trial { first: Size, frees: List<Engine>, last: Stay, minutes: Int, changes: Changes }

// Lengthens every chain by one return at a time. Wide districts could free the same crews in a
// great many orders, so of the chains of one length, only the quickest to end with each crew is
// kept.
fn search(edit forecast: Forecast, crews: [Stay], others: [Stay], purpose: Purpose) -> Trial? {
  situation = forecast.situation
  var trials = List.filled_by(crews.size, first => Trial {
    first,
    frees: [],
    last: crews[first],
    minutes: minutes_home(situation, crews[first]),
    changes: forecast.send_home(Changes {}, crews[first], others),
  })

  while not trials.is_empty() {
    var longer = List<Trial>(), tried = Set<Engine>()
    for trial in trials.sorted_by(trial => trial.minutes) {
      gaining = forecast.gaining_from(trial.last)
      if gaining.has(purpose.gap) or frees_held(edit forecast, gaining, trial.changes, purpose) {
        return trial
      }

      for crew in forecast.future_spare_crews(gaining, trial.changes) {
        if tried.has(crew.engine) { continue }
        tried.add(crew.engine)
        longer.push(Trial {
          first: trial.first,
          frees: trial.frees + [crew.engine],
          last: crew,
          minutes: trial.minutes + 1 + minutes_home(situation, crew),  // one is to confirm the last
          changes: forecast.send_home(trial.changes, crew, []),
        })
      }
    }

    trials = longer
  }

  none
}

// Whether one of these districts was holding an engine for the chain, which can now go.
fn frees_held(
  edit forecast: Forecast,
  gaining: [Size],
  changes: Changes,
  purpose: Purpose,
) -> Bool {
  purpose.held.any(
    engine => gaining.any(
      index => forecast.situation.plan.districts[index].ranks_as_high_as(purpose.rank)
        and forecast.stay_in(index, engine) is some(held)
        and forecast.will_be_spare(held, purpose.rank, changes)
    )
  )
}

fn way_home(crew: Stay) -> Shift {
  Shift { engine: crew.engine, from: crew.station, to: crew.engine.home }
}

fn minutes_home(situation: Situation, crew: Stay) -> Int {
  situation.times.between(crew.station, crew.engine.home)
}
