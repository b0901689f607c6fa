// Finds borrowed crews that are only waiting for each other, and so would wait for ever.
import ./messages { Borrowed, Promise, Sighting, Sightings }
import ./news { News }
import ./plan { Engine }

// At some minute, all of these crews stood where they were seen, and waited only for each other.
pub spec fn is_deadlock(crews: Sightings) -> Bool {
  every _, one in crews {
    (every engine in one.crew.waits_for { crews.has(engine) })
      and every _, other in crews { one.crew.since <= other.sent }
  }
}

// This crew and all that it waits for, directly or along a chain, if the bulletins show that
// they're deadlocked. An engine that's at a fire or on the road is in no bulletin, which ends the
// search. A center that's `judging` its own crews knows better than its bulletin what they share.
pub fn find(news: News, engine: Engine, now: Int, judging: Size? = none) -> Sightings? {
  claim if result is some(crews) { crews.has(engine) and is_deadlock(crews) }

  var crews = Sightings(), pending: List<Engine> = [engine]
  while pending.pop() is some(next) {
    invariant crews.has(engine) or pending.has(engine)
    invariant every _, seen in crews {
      every awaited in seen.crew.waits_for { crews.has(awaited) or pending.has(awaited) }
    }

    if crews.has(next) { continue }
    seen = try (latest_sighting(news, next, now) else passed_on(news, next, now))
    pending.extend(seen.crew.waits_for)
    crews[next] = seen
    if seen.crew.stay.station.center != judging {
      pending.append(awaited_together(crews, seen.crew))
    }
  }

  // Bulletins of different ages can show a ring that never was.
  were_together = crews.all((_, one) => crews.all((_, other) => one.crew.since <= other.sent))
  if were_together { crews } else { none }
}

// The borrowed crews that these engines are among or wait for, directly or along a chain, if none
// of that leads to an engine that's out. They'll then all come home with no more help.
pub fn unwinding(news: News, engines: [Engine], now: Int) -> Sightings? {
  var crews = Sightings(), pending = copy engines
  while pending.pop() is some(next) {
    if crews.has(next) { continue }
    promise = news.latest_promise(next, now)
    if latest_sighting(news, next, now) is some(seen)
        and (promise is not some(sent) or sent.stay.trip < seen.crew.stay.trip) {
      crews[next] = seen
      pending.append(seen.crew.waits_for + awaited_together(crews, seen.crew))
    } else if is_out(news, try promise, now) {
      return none
    }
  }

  crews
}

// One that was last sent to a center that's out of touch may be anywhere by now.
fn is_out(news: News, latest: Promise, now: Int) -> Bool {
  match latest.job {
    :fire(_) | :service(_) => true
    :cover(cover) => news.current(cover.station.center, now) is none
    :go_home | :stand_down => false
  }
}

// The engines that this crew covers for along with others of these, though for none by itself.
// Every center must allow for those, or some would send their crews home while the rest stayed.
fn awaited_together(crews: Sightings, crew: Borrowed) -> List<Engine> {
  crew.shares
    .filter(share => share.crews.count(other => crews.has(other)) > share.spare)
    .flat_map(share => share.waits_for)
}

// A center that's out of touch may have sent its engines to a fire since, so it doesn't count.
fn latest_sighting(news: News, engine: Engine, now: Int) -> Sighting? {
  var latest: Sighting? = none
  for center in 0..news.center_count() {
    bulletin = news.current(center, now) else continue
    crew = bulletin.borrowed.get(engine) else continue
    if latest is some(seen) and seen.sent > bulletin.sent { continue }
    latest = Sighting { crew, sent: bulletin.sent }
  }

  latest
}

// Two centers of a deadlock may be cut off from each other, while a third can see it all. Once that
// one has sent its crew home, it tells them what it sees, so that they send theirs too.
fn passed_on(news: News, engine: Engine, now: Int) -> Sighting? {
  for center in 0..news.center_count() {
    seen = news.current(center, now)?.passed_on.get(engine) else continue
    if news.current(seen.crew.stay.station.center, now) is none { return seen }
  }

  none
}
