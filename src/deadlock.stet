// Finds borrowed crews that are only waiting for each other, and so would wait for ever. Each
// center publishes what its `borrowed_crews` wait for, and forces home any that the bulletins show
// to be deadlocked. The districts that they leave short then wait for their own engines.
import ./messages { Borrowed, Promise, Share, Sighting, Sightings }
import ./news { News }
import ./plan { District, Engine, Plan, lowest_rank }
import ./roster { Roster, Stay }
import ./situation { Situation }

// At some minute, all of these crews stood where they were seen, and waited only for each other.
pub spec fn is_deadlock(crews: Sightings) -> Bool {
  every _, one in crews {
    (every engine in one.crew.waits_for { crews.has(engine) })
      and every _, other in crews { one.crew.since <= other.sent }
  }
}

// Whether to force this crew home. The bulletins must show the deadlock, and nothing that has
// happened here since may have ended it, apart from sending its other crews home. A fire may have
// taken an engine in this very minute.
pub fn is_deadlocked(situation: Situation, stay: Stay) -> Bool {
  // Each engine that the crew may be covering for stands at home, or is in the deadlock too, or
  // we've already sent it home from one.
  claim if result {
    situation.roster.holds(stay)
      and find_without_our_shares(situation.news, stay.engine, situation.now) is some(crews)
      and is_deadlock(crews)
      and every district in situation.roster.districts {
        every engine in situation.roster.own_engines {
          if situation.roster.relies_on(stay, district)
              and district.is_served_by(engine, engine.home) {
            situation.roster.standing.get(engine)?.station == engine.home
              or crews.has(engine)
              or is_on_forced_return(situation, engine)
          }
        }
      }
  }

  Situation { roster, news, now, .. } = situation
  crews = find_without_our_shares(news, stay.engine, now) else return false
  ours =
    crews.values().map(seen => seen.crew.stay).filter(other => other.station.center == news.center)
  if not (ours.has(stay) and roster.holds(stay)) { return false }
  if not ours.all(other => is_still_in(situation, other, crews)) { return false }
  prove is_still_in(situation, stay, crews)
  not are_kept_by_share(situation, ours)
}

// Whether this crew of ours still waits only for the others in its deadlock, or has been sent home
// from it.
fn is_still_in(situation: Situation, stay: Stay, crews: Sightings) -> Bool {
  claim if result and situation.roster.holds(stay) {
    every engine in waits_for(situation.roster, stay) {
      crews.has(engine) or is_on_forced_return(situation, engine)
    }
  }

  if not situation.roster.holds(stay) { return is_on_forced_return(situation, stay.engine) }
  waits_for(situation.roster, stay)
    .all(awaited => crews.has(awaited) or is_on_forced_return(situation, awaited))
}

// No crew stays behind to cover for such an engine. That would split its own deadlock, and the gaps
// of those that had gone could borrow a new one.
fn is_on_forced_return(situation: Situation, engine: Engine) -> Bool {
  situation.promises.get(engine)?.job == :forced_return
}

// Whether these crews of ours now have a share, in place of an engine that's out and in no
// deadlock. Only some could then go home, and the gaps that they left would borrow them again.
fn are_kept_by_share(situation: Situation, crews: [Stay]) -> Bool {
  Situation { roster, news, now, .. } = situation
  standing = crews.filter(stay => roster.holds(stay))
  roster.districts.any(
    district => share_of(roster, district, standing) is some(share)
      and share.waits_for.any(
        engine => not crews.any(stay => stay.engine == engine) and find(news, engine, now) is none
      )
  )
}

// The district's share, if it has several of these borrowed crews and can't do without them all.
fn share_of(roster: Roster, district: District, borrowed: [Stay]) -> Share? {
  crews = borrowed.filter_map(stay => if district.is_served_by(stay.engine, stay.station) {
    stay.engine
  } else {
    none
  })

  if crews.size < 2 { return none }
  spare = roster.engines_for(district) - district.need.count
  if spare >= crews.size { return none }
  Share { crews, spare, waits_for: roster.away_from([district]) }
}

// The engines that aren't standing at home, though a district of theirs relies on this one.
fn waits_for(roster: Roster, stay: Stay) -> List<Engine> {
  claim every district in roster.districts {
    every engine in roster.own_engines {
      if roster.relies_on(stay, district) and district.is_served_by(engine, engine.home) {
        roster.standing.get(engine)?.station == engine.home or result.has(engine)
      }
    }
  }

  roster.away_from(roster.districts.filter(district => roster.relies_on(stay, district)))
}

// What our bulletin says of each borrowed crew. By the time that we publish, any that could be
// spared has gone.
pub fn borrowed_crews(situation: Situation) -> Map<Engine, Borrowed> {
  Situation { roster, news, now, .. } = situation
  if not situation.has_roster_changed and news.current(news.center, now) is some(last) {
    return last.borrowed
  }

  var crews = Map<Engine, Borrowed>()
  borrowed = roster.standing.filter_map((_, stay) => if stay.is_at_home() { none } else { stay })
  for stay in borrowed {
    engine = stay.engine
    var crew = Borrowed {
      stay,
      waits_for: waits_for(roster, stay),
      since: now,
      shares: shares_with(roster, stay, borrowed),
    }

    if news.current(news.center, now)?.borrowed.get(engine) is some(before)
        and before.stay == stay
        and before.waits_for == crew.waits_for {
      crew.since = before.since
    }

    crews[engine] = crew
  }

  crews
}

// The shares that this crew is part of. A district that can spare nobody relies on each of its
// crews, so their `waits_for` already speaks for it.
fn shares_with(roster: Roster, stay: Stay, borrowed: [Stay]) -> List<Share> {
  roster.districts_at(stay.station)
    .filter_map(district => share_of(roster, district, borrowed))
    .filter(share => share.spare > 0 and share.crews.has(stay.engine))
}

// This crew and all that it waits for, directly or along a chain, if the bulletins show that
// they're deadlocked.
fn find(news: News, engine: Engine, now: Int) -> Sightings? {
  gather(engine, next => sighting(news, next, now))
}

// The shares in our own bulletin are a minute old, so this leaves them for `are_kept_by_share` to
// work out from the roster.
fn find_without_our_shares(news: News, engine: Engine, now: Int) -> Sightings? {
  gather(engine, next => {
    var seen = try sighting(news, next, now)
    if seen.crew.stay.station.center == news.center { seen.crew.shares = [] }
    seen
  })
}

// Follows whatever each crew waits for, by itself or by a share. An engine that's at a fire or on
// the road is in no bulletin, which ends the search.
fn gather(engine: Engine, look_up: fn(Engine) -> Sighting?) -> Sightings? {
  claim if result is some(crews) { crews.has(engine) and is_deadlock(crews) }

  var crews = Sightings(), pending: List<Engine> = [engine]
  while pending.pop() is some(next) {
    invariant crews.has(engine) or pending.has(engine)
    invariant every _, seen in crews {
      every awaited in seen.crew.waits_for { crews.has(awaited) or pending.has(awaited) }
    }

    if crews.has(next) { continue }
    seen = try look_up(next)
    pending.extend(seen.crew.waits_for)
    crews[next] = seen
    pending.append(awaited_by_shares(crews, crews[next].crew))
  }

  // Bulletins of different ages can show a ring that never was.
  were_together = crews.all((_, one) => crews.all((_, other) => one.crew.since <= other.sent))
  if were_together { crews } else { none }
}

// The engines that this crew's shares wait for, if more of their crews are among these than can be
// spared. Every center must allow for those, or some would send their crews home while the rest
// stayed.
fn awaited_by_shares(crews: Sightings, crew: Borrowed) -> List<Engine> {
  crew.shares
    .filter(share => share.crews.count(other => crews.has(other)) > share.spare)
    .flat_map(share => share.waits_for)
}

fn sighting(news: News, engine: Engine, now: Int) -> Sighting? {
  latest_sighting(news, engine, now) else passed_on(news, engine, now)
}

// A center that's out of touch may have sent its engines to a fire since, so it doesn't count.
fn latest_sighting(news: News, engine: Engine, now: Int) -> Sighting? {
  var latest: Sighting? = none
  for center in 0..news.center_count() {
    bulletin = news.current(center, now) else continue
    crew = bulletin.borrowed.get(engine) else continue
    if latest is some(seen) and seen.sent > bulletin.sent { continue }
    latest = Sighting { crew, sent: bulletin.sent }
  }

  latest
}

// Two centers of a deadlock may be cut off from each other, while a third can see it all. Once that
// one has sent its crew home, it tells them what it sees, so that they send theirs too.
fn passed_on(news: News, engine: Engine, now: Int) -> Sighting? {
  for center in 0..news.center_count() {
    seen = news.current(center, now)?.passed_on.get(engine) else continue
    if news.current(seen.crew.stay.station.center, now) is none { return seen }
  }

  none
}

// A district that a forced return has left short waits for its own engines, unless they turn out to
// be covering for one that's out. A crew that it borrowed would only be deadlocked in its turn, and
// its drive could keep the rest of the deadlock from being seen.
pub type WaitingDistricts { crews_awaited: Map<Size, Sightings> }

pub fn WaitingDistricts.empty() -> WaitingDistricts { WaitingDistricts { crews_awaited: Map() } }

pub fn WaitingDistricts.has(self, district: District) -> Bool { @crews_awaited.has(district.index) }

// Call this while the crew is still on the roster.
pub fn WaitingDistricts.note_forced_return(edit self, roster: Roster, crew: Stay) {
  for district in roster.relying_on(crew, lowest_rank, []) {
    @crews_awaited[district.index] = Sightings()
  }
}

// Forgets the districts that have stopped waiting, and looks again at the crews that the rest
// await.
pub fn WaitingDistricts.update(edit self, plan: Plan, roster: Roster, news: News, now: Int) {
  if @crews_awaited.is_empty() { return }
  @crews_awaited = Map.of_pairs(@crews_awaited.filter_map((index, _) => {
    district = plan.districts[index]
    if roster.is_covered(district) { return none }
    (index, try crews_coming_home(news, roster.away_from([district]), now))
  }))
}

// The crews that are left of the deadlocks that we've begun to end, to be passed on.
pub fn WaitingDistricts.sightings(self) -> Sightings {
  Map.of_pairs(
    @crews_awaited.values().flat_map(crews => crews.map((engine, seen) => (engine, seen)))
  )
}

// The borrowed crews that these engines are among or wait for, directly or along a chain, if none
// of that leads to an engine that's out. They'll then all come home with no more help.
fn crews_coming_home(news: News, engines: [Engine], now: Int) -> Sightings? {
  var crews = Sightings(), pending = copy engines
  while pending.pop() is some(next) {
    if crews.has(next) { continue }
    promise = news.latest_promise(next, now)
    if latest_sighting(news, next, now) is some(seen)
        and (promise is not some(sent) or sent.stay.trip < seen.crew.stay.trip) {
      crews[next] = seen
      pending.append(seen.crew.waits_for + awaited_by_shares(crews, seen.crew))
    } else if is_out(news, try promise, now) {
      return none
    }
  }

  crews
}

// One that was last sent to a center that's out of touch may be anywhere by now.
fn is_out(news: News, latest: Promise, now: Int) -> Bool {
  match latest.job {
    :fire(_) | :service(_) => true
    :cover(cover) => news.current(cover.station.center, now) is none
    :go_home | :forced_return => false
  }
}
