// The rules that each dispatch center follows. A center knows the map, its own roster and what it
// has heard, and nothing else. Each minute, pass it what has come by `receive`. Then call `decide`,
// `next_order` until there are no more, and `publish`.
import ./agenda { Agenda, Situation }
import ./messages { Bulletin, Job, Message, Promise, Request }
import ./news { News }
import ./plan { Engine, Plan }
import ./roster { Roster, Stay }
import ./travel { TravelTimes }

pub type Center {
  index: Size,
  plan: Frozen<Plan>,
  times: Frozen<TravelTimes>,
  pub readonly roster: Roster,
  news: News,
  agenda: Agenda = Agenda.empty(),
  promises: Map<Engine, Promise> = Map(),  // the last that we made of each engine, until it's back
}

pub fn Center.new(index: Size, plan: Frozen<Plan>, times: Frozen<TravelTimes>) -> Center {
  claim result.roster.standing.is_empty()

  Center {
    index,
    plan,
    times,
    roster: Roster.new(plan.districts, index),
    news: News.new(index, plan.names.centers.size),
  }
}

pub fn Center.receive(edit self, message: Message, now: Int) {
  match message {
    :bulletin(bulletin) => @news.hear(bulletin, now)
    :arrived(stay) => if @roster.confirm(stay) { _ = @promises.swap_remove(stay.engine) }
    :fire_started(fire) => @news.fire_started(fire)
    :fire_ended(fire) => @news.fire_ended(fire)
  }
}

pub fn Center.decide(edit self, now: Int) { @agenda = Agenda.new(@situation(now)) }

fn Center.situation(self, now: Int) -> Situation {
  Situation { plan: @plan.value, times: @times.value, roster: @roster, news: @news, now }
}

// Promises one engine, which leaves at once. This is the only way that an engine leaves.
pub fn Center.next_order(edit self, now: Int) -> Promise? {
  claim if result is some(promise) {
    (old @roster).holds(promise.stay) and not @roster.standing.has(promise.stay.engine)
  }

  request = try @agenda.accepted.first_where(request => @roster.holds(request.stay))
  due = now + @minutes_to(request.stay, request.job)
  promise = Promise { stay: request.stay, job: request.job, asked: request.asked, left: now, due }
  @roster.release(promise.stay)
  @promises[promise.stay.engine] = promise
  promise
}

fn Center.minutes_to(self, stay: Stay, job: Job) -> Int {
  drives = match job {
    :fire(fire) => @times.to_fire(@plan.fires[fire])
  }

  drives.get(stay.station) else panic("an engine is only sent where it can drive")
}

// Returns this minute's bulletin for the other centers.
pub fn Center.publish(edit self, now: Int) -> Frozen<Bulletin> {
  bulletin = Frozen.of(Bulletin {
    center: @index,
    sent: now,
    offers: @agenda.offers(@situation(now)),
    requests: @agenda.requests,
    promises: @promises.values(),
  })

  @news.hear(bulletin, now)
  bulletin
}

pub fn Center.knows_of_requests(self, now: Int) -> Bool {
  not @news.own_requests().is_empty() or not @news.requests_from_others(now).is_empty()
}
