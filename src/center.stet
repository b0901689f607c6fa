// The rules that each dispatch center follows. A center knows the map, its own roster and what it
// has heard, and nothing else. Each minute, pass it what has come by `receive`. Then call `decide`,
// `next_order` until there are no more, and `publish`.
import ./agenda { Agenda }
import ./messages { Bulletin, Job, Message, Promise, Request }
import ./news { News }
import ./plan { Engine, Plan }
import ./roster { Roster, Stay, keeps_cover }
import ./situation { Situation }
import ./travel { TravelTimes }

pub type Center {
  index: Size,
  plan: Frozen<Plan>,
  times: Frozen<TravelTimes>,
  pub readonly roster: Roster,
  news: News,
  agenda: Agenda = Agenda.empty(),
  last_change: Int = -1,
  is_at_standstill: Bool = false,
  promises: Map<Engine, Promise> = Map(),  // the last that we made of each engine, until it's back
}
  claim every district in @plan.districts {
    @roster.required.has(district) == (district.center == @index and district.is_required)
  }

  // Nothing else sends an engine away, or makes a promise.
  claim every method except [next_order] {
    (every engine, _ in (old @roster).standing { @roster.standing.has(engine) })
      and (every engine, promise in @promises { (old @promises).get(engine) == promise })
  }

  // Nothing else adds an engine to the roster.
  claim every method except [receive] {
    every engine, stay in @roster.standing { (old @roster).standing.get(engine) == stay }
  }

pub fn Center.new(index: Size, plan: Frozen<Plan>, times: Frozen<TravelTimes>) -> Center {
  claim result.roster.standing.is_empty()

  Center {
    index,
    plan,
    times,
    roster: Roster.new(plan.districts, index),
    news: News.new(index, plan.names.centers.size),
  }
}

pub fn Center.receive(edit self, message: Message, now: Int) {
  // An engine only begins to count when its crew's report of that arrival comes in.
  claim every engine, stay in @roster.standing {
    (old @roster).standing.get(engine) == stay
      or (message is :arrived(reported) and reported == stay)
  }

  match message {
    :bulletin(bulletin) => @news.hear(bulletin, now)
    :arrived(stay) => if @roster.confirm(stay) {
      _ = @promises.swap_remove(stay.engine)
      @last_change = now
    }
    :on_the_way(inbound) => @news.note_inbound(inbound)
    :fire_started(fire) => @news.fire_started(fire)
    :fire_ended(fire) => @news.fire_ended(fire)
  }
}

pub fn Center.decide(edit self, now: Int) {
  // We choose among our own engines by our last offers, which lack any that we've just confirmed.
  if @last_change == now {
    for offer in @situation(now).offers_of_arrivals() { @news.add_own_offer(offer) }
  }

  @agenda = Agenda.new(@situation(now))
  @is_at_standstill = @situation(now).is_at_standstill(@last_change)
}

fn Center.situation(self, now: Int) -> Situation {
  Situation { plan: @plan.value, times: @times.value, roster: @roster, news: @news, now }
}

// Promises one engine, which leaves at once. This is the only way that an engine leaves.
pub fn Center.next_order(edit self, now: Int) -> Promise? {
  claim if result is some(promise) {
    (old @roster).holds(promise.stay) and not @roster.standing.has(promise.stay.engine)
  }

  claim if result is some(promise) and promise.job is :cover(_) | :go_home {
    keeps_cover(old @roster, @roster)
  }

  claim if result is some(promise) and promise.job is :cover(_) { promise.stay.is_at_home() }

  // A return is only forced at a standstill, and only if it couldn't have been an ordinary one.
  claim if result is some(promise) and promise.job is :stand_down {
    old @is_at_standstill
      and not promise.stay.is_at_home()
      and not keeps_cover(old @roster, @roster)
  }

  // No borrowed engine is kept that could be spared, and none at all at a standstill.
  claim if result is none {
    every _, stay in @roster.standing {
      stay.is_at_home() or not (@is_at_standstill or @roster.can_spare(stay))
    }
  }

  promise = try (@next_grant(now) else @next_return(now))
  @roster.release(promise.stay)
  @last_change = now
  @agenda.leave_out(promise.stay)
  @promises[promise.stay.engine] = promise
  promise
}

// The roster may be able to spare an engine only because another, which is held, hasn't left yet.
fn Center.next_grant(self, now: Int) -> Promise? {
  request = try @agenda.accepted.first_where(
    request => @may_send(request.stay, request.job)
      and not @agenda.awaits_relief(request.stay.engine)
  )
  @promise(request.stay, request.job, request.asked, now)
}

// A borrowed engine goes home as soon as it can be spared, which may free the one that relieved it.
fn Center.next_return(self, now: Int) -> Promise? {
  for _, stay in @roster.standing {
    if stay.is_at_home() { continue }
    for job in [Job.go_home, :stand_down] {
      if @may_send(stay, job) { return @promise(stay, job, none, now) }
    }
  }

  none
}

fn Center.may_send(self, stay: Stay, job: Job) -> Bool {
  match job {
    :fire(_) => @roster.holds(stay)
    :cover(_) => stay.is_at_home() and @roster.can_spare(stay)
    :go_home => @roster.can_spare(stay)
    :stand_down => @is_at_standstill and @roster.holds(stay)
  }
}

fn Center.promise(self, stay: Stay, job: Job, asked: Int?, now: Int) -> Promise {
  Promise { stay, job, asked, left: now, due: now + @minutes_to(stay, job) }
}

fn Center.minutes_to(self, stay: Stay, job: Job) -> Int {
  drives = match job {
    :fire(fire) => @times.to_fire(@plan.fires[fire])
    :cover(cover) => @times.to_station(cover.station)
    :go_home | :stand_down => @times.to_station(stay.engine.home)
  }

  drives.get(stay.station) else panic("an engine is only sent where it can drive")
}

// Returns this minute's bulletin for the other centers.
pub fn Center.publish(edit self, now: Int) -> Frozen<Bulletin> {
  claim result.promises == @promises.values()

  bulletin = Frozen.of(Bulletin {
    center: @index,
    sent: now,
    last_change: @last_change,
    offers: @agenda.offers(@situation(now)),
    requests: @agenda.requests,
    promises: @promises.values(),
  })

  @news.hear(bulletin, now)
  bulletin
}

pub fn Center.knows_of_requests(self, now: Int) -> Bool {
  not @news.own_requests().is_empty() or not @news.requests_from_others(now).is_empty()
}
