// The rules that each dispatch center follows. A center knows the map, its own roster and what it
// has heard, and nothing else. Each minute, pass it what has come by `receive`. Then take the
// orders for services from `next_order`, call `decide`, take the rest of its orders, and `publish`.
import ./agenda { Agenda }
import ./bookings { Bookings }
import ./deadlock
import ./messages { Borrowed, Bulletin, Job, Message, Offers, Promise, Request, Share, Sightings }
import ./news { News }
import ./plan { District, Engine, Plan, Rank, lowest_rank }
import ./returns
import ./roster { Roster, Stay, keeps_cover }
import ./situation { Situation }
import ./travel { TravelTimes }

pub type Center {
  index: Size,
  plan: Frozen<Plan>,
  times: Frozen<TravelTimes>,
  pub readonly bookings: Frozen<Bookings>,
  engines: List<Engine>,  // those whose home is one of our stations
  ranks: List<Rank>,      // those that the plan uses
  pub readonly roster: Roster,
  news: News,
  agenda: Agenda = Agenda.empty(),
  // The districts that a forced return has left short, and the crews that each still waits for.
  unwinding: Map<Size, Sightings> = Map(),
  // the returns that ended this minute, and are to free another crew
  handed_on: List<Promise> = [],
  last_arrival: Int = -1,
  last_departure: Int = -1,
  offered_on: List<Int?>? = none,          // the news behind our last offers, if we were idle
  promises: Map<Engine, Promise> = Map(),  // the last that we made of each engine, until it's back
}
  claim every district in @plan.districts {
    @roster.districts.has(district) == (district.center == @index and district.rank is not none)
  }

  claim every engine in @plan.engines {
    if engine.home.center == @index { @engines.has(engine) }
  }

  // Nothing else sends an engine away, or makes a promise.
  claim every method except [next_order] {
    (every engine, _ in (old @roster).standing { @roster.standing.has(engine) })
      and (every engine, promise in @promises { (old @promises).get(engine) == promise })
  }

  // Nothing else adds an engine to the roster.
  claim every method except [receive] {
    every engine, stay in @roster.standing { (old @roster).standing.get(engine) == stay }
  }

pub fn Center.new(
  index: Size,
  plan: Frozen<Plan>,
  times: Frozen<TravelTimes>,
  bookings: Frozen<Bookings>,
) -> Center {
  claim result.roster.standing.is_empty()

  Center {
    index,
    plan,
    times,
    bookings,
    engines: plan.engines.filter(engine => engine.home.center == index),
    ranks: plan.ranks(),
    roster: Roster.new(plan.districts, index),
    news: News.new(index, plan.names.centers.size),
  }
}

pub fn Center.receive(edit self, message: Message, now: Int) {
  // An engine only begins to count when its crew's report of that arrival comes in.
  claim every engine, stay in @roster.standing {
    (old @roster).standing.get(engine) == stay
      or (message is :arrived(reported) and reported == stay)
  }

  match message {
    :bulletin(bulletin) => @news.hear(bulletin, now)
    :arrived(stay) => if @roster.confirm(stay) {
      _ = @promises.swap_remove(stay.engine)
      @last_arrival = now
      @news.note_arrival(stay)
      if @news.latest_promise(stay.engine, now) is some(promise)
          and promise.stay.trip + 1 == stay.trip
          and not promise.frees.is_empty() {
        @handed_on.push(promise)
      }
    }
    :on_the_way(inbound) => if not @roster.has_confirmed(inbound.stay.engine, inbound.stay.trip) {
      @news.note_inbound(inbound)
    }
    :fire_started(fire) => @news.fire_started(fire)
    :fire_ended(fire) => @news.fire_ended(fire)
  }
}

pub fn Center.decide(edit self, now: Int) {
  // We choose among our own engines by our last offers, which lack any that we've just confirmed.
  if @last_arrival == now {
    for rank in @ranks {
      for offer in @situation(now).offers_of_arrivals(rank) { @news.add_own_offer(offer, rank) }
    }
  }

  // Without ranks, no crew is ever lent on.
  if @ranks.size > 1 { @news.list_lendable(@roster.standing.values(), now) }

  // Setbacks are only kept for our own gaps, and only while they're open.
  @news.setbacks.retain(
    gap => @plan.districts[gap].center == @index and not @roster.is_covered(@plan.districts[gap])
  )
  if not @unwinding.is_empty() { @unwinding = @still_unwinding(now) }
  @agenda = Agenda.new(@situation(now), @ranks)
}

// A district that a forced return has left short waits for its own engines, unless they turn out to
// be covering for one that's out. A crew that it borrowed would only be deadlocked in its turn, and
// its drive could keep the rest of the deadlock from being seen.
fn Center.still_unwinding(self, now: Int) -> Map<Size, Sightings> {
  Map.of_pairs(@unwinding.filter_map((index, _) => {
    district = @plan.districts[index]
    if @roster.is_covered(district) { return none }
    (index, try deadlock.unwinding(@news, @away_from([district]), now))
  }))
}

fn Center.situation(self, now: Int) -> Situation {
  Situation {
    plan: @plan.value,
    times: @times.value,
    roster: @roster,
    news: @news,
    unwinding: @unwinding,
    promises: @promises,
    now,
  }
}

// Services are seen to before we decide anything, so that we borrow for their gaps in that minute.
pub type Orders = for_services | all

// Promises one engine, which leaves at once. This is the only way that an engine leaves.
pub fn Center.next_order(edit self, now: Int, orders: Orders = :all) -> Promise? {
  claim if result is some(promise) {
    (old @roster).holds(promise.stay) and not @roster.standing.has(promise.stay.engine)
  }

  claim if result is some(promise) and promise.job is :cover(cover) {
    keeps_cover(old @roster, @roster, cover.rank)
  }

  claim if result is some(promise) and promise.job is :go_home {
    keeps_cover(old @roster, @roster, lowest_rank)
  }

  claim if result is some(promise) and promise.job is :fire(fire) {
    not promise.stay.turned_back_by.has(fire)
  }

  // A crew only gives cover within reach of its home, and is only lent on if it can't be spared.
  claim if result is some(promise) and promise.job is :cover(cover) {
    @times.is_in_reach(promise.stay.engine, cover.station)
      and (promise.stay.is_at_home() or not keeps_cover(old @roster, @roster, lowest_rank))
  }

  // No loan keeps a borrowed crew that could have been spared, and whose home is in the gap.
  claim if result is some(promise) and promise.job is :cover(cover) {
    every _, crew in @roster.standing {
      if @plan.districts.get(cover.gap) is some(gap)
          and gap.is_served_by(crew.engine, crew.engine.home)
          and not gap.is_served_by(crew.engine, crew.station)
          and (old @roster).can_spare(crew) {
        @roster.can_spare(crew)
      }
    }
  }

  // A return is only forced in a deadlock, and only if it couldn't have been an ordinary one.
  claim if result is some(promise) and promise.job is :stand_down {
    (old self).is_deadlocked(promise.stay, now)
      and not promise.stay.is_at_home()
      and not keeps_cover(old @roster, @roster, lowest_rank)
  }

  // A service is the engine's next booking, and is done at its home, in full, once it's due.
  claim if result is some(promise) and promise.job is :service(service) {
    promise.stay.is_at_home()
      and @bookings.queues[promise.stay.engine.index].get(promise.stay.services) == service
      and service.due <= now
      and promise.due == now + service.minutes
  }

  // While a service could begin, there's an order to give, and it's for a service.
  claim every _, stay in (old @roster).standing {
    if stay.is_at_home()
        and @bookings.queues[stay.engine.index].get(stay.services) is some(service)
        and service.due <= now {
      result is some(promise) and promise.job is :service(_)
    }
  }

  // Nor does a fire or a gap get any engine while a crew that's due could be sent home.
  claim every _, stay in (old @roster).standing {
    if @bookings.due_for(stay, now) is not none and (old @roster).can_spare(stay) {
      result is some(promise) and promise.job is :service(_) | :go_home
    }
  }

  // No borrowed engine is kept that could be spared, or that's seen to be deadlocked.
  claim if result is none and orders is :all {
    every _, stay in @roster.standing {
      stay.is_at_home() or not (@is_deadlocked(stay, now) or @roster.can_spare(stay))
    }
  }

  promise = try match orders {
    :for_services => @next_for_service(now)
    :all => @next_for_service(now) else @next_grant(now) else @next_return(now)
  }

  if orders is :for_services { @news.note_own_promise(promise) }
  if promise.job is :stand_down {
    for district in @roster.relying_on(promise.stay, lowest_rank, []) {
      @unwinding[district.index] = Sightings()
    }
  }

  @roster.release(promise.stay)
  @last_departure = now
  @agenda.leave_out(@roster, promise.stay)
  @promises[promise.stay.engine] = promise
  if promise.instead_of is not none { @decide_again(now) }
  promise
}

// The rest of the agenda counted on a loan that a return has replaced. A lower district may have
// asked for cover because of it.
fn Center.decide_again(edit self, now: Int) {
  for _, promise in @promises {
    if promise.left == now { @news.note_own_promise(promise) }
  }

  @agenda = Agenda.new(@situation(now), @ranks)
}

// A crew that's due is called home, unless a district relies on it. That's judged once our own
// engines have gone in, since it may have to cover for them.
fn Center.next_for_service(self, now: Int) -> Promise? {
  claim if result is some(promise) {
    @roster.holds(promise.stay) and match promise.job {
      :service(service) => promise.stay.is_at_home()
        and @bookings.due_for(promise.stay, now) == service
        and promise.due == now + service.minutes
      :go_home => @roster.can_spare(promise.stay)
      else => false
    }
  }

  claim every _, stay in @roster.standing {
    if @bookings.due_for(stay, now) is not none {
      if stay.is_at_home() {
        result is some(promise) and promise.job is :service(_)
      } else {
        result is not none or not @roster.can_spare(stay)
      }
    }
  }

  (stay, service) = try @roster.standing
    .filter_map((_, stay) => (stay, try @bookings.due_for(stay, now)))
    .filter(((stay, _)) => stay.is_at_home() or @roster.can_spare(stay))
    .min_by(((stay, service)) => (not stay.is_at_home(), service.due, service.index))
  if stay.is_at_home() {
    @promise(stay, :service(service), service.due, now)
  } else {
    @promise(stay, :go_home, none, now)
  }
}

// The roster may be able to spare an engine only because another, which is held, hasn't left yet.
fn Center.next_grant(self, now: Int) -> Promise? {
  claim if result is some(promise) {
    promise.job is :fire(_) | :cover(_) | :go_home and @may_send(promise.stay, promise.job, now)
  }

  claim if result is some(promise) and promise.job is :cover(cover) {
    not @keeps_crew_from(cover.gap, promise.stay)
  }

  next = @agenda.accepted.first_where(
    request => @may_send(request.stay, request.job, now)
      and not @agenda.awaits_relief(request.stay.engine)
  )
  if @next_in_chain(next?.job, now) is some(promise) { return promise }
  request = try next
  @return_instead(request, now) else @promise(request.stay, request.job, request.asked, now)
}

// Whether lending this engine would keep a spare crew from going home to this gap.
spec fn Center.keeps_crew_from(self, gap: Size, lent: Stay) -> Bool {
  any _, crew in @roster.standing {
    @plan.districts.get(gap) is some(district)
      and district.is_served_by(crew.engine, crew.engine.home)
      and not district.is_served_by(crew.engine, crew.station)
      and @roster.can_spare(crew)
      and @roster.is_kept_by(crew, lent)
  }
}

// A loan that would keep a spare crew isn't made, if that crew's return would do its job. This is
// only decided as the engine would leave, so a chain goes on as usual until then, and it's that
// crew which goes home, and not another that could have been spared in its place.
fn Center.return_instead(self, request: Request, now: Int) -> Promise? {
  claim if result is some(promise) { promise.job is :go_home and @roster.can_spare(promise.stay) }
  claim if request.job is :cover(cover) and @keeps_crew_from(cover.gap, request.stay) {
    result is not none
  }

  purpose = try request.purpose()
  spare = @roster.spare_crews()
  leaving = spare + @agenda.accepted
    .map(other => other.stay)
    .filter(
      stay => @roster.holds(stay) and not spare.has(stay) and not @agenda.awaits_relief(stay.engine)
    )
  kept = spare.filter(crew => @roster.would_keep(request.stay, crew, leaving))
  found = try returns.find(@situation(now), kept, spare, purpose)
  Promise {
    ..@promise(found.crew, :go_home, none, now),
    instead_of: Frozen.of(request),
    frees: found.frees,
  }
}

// A chain of returns that has begun goes on, by the crew that was chosen for it. That one leaves
// before any other, unless the `rival` order is for a fire or a higher gap. We take the chain on
// trust, since we may have heard less, and would then lend again the relief that was sent back.
fn Center.next_in_chain(self, rival: Job?, now: Int) -> Promise? {
  claim if result is some(promise) { promise.job is :go_home and @roster.can_spare(promise.stay) }

  (ended, crew, _) = try @handed_on
    .filter_map(ended => {
      crew = try @roster.standing.get(ended.frees[0])
      purpose = ended.instead_of?.value.purpose() else panic("such a return replaces a loan")
      is_first = rival is not some(job) or (job is :cover(cover) and cover.rank >= purpose.rank)
      if is_first
          and not crew.is_at_home()
          and @roster.can_spare(crew)
          and returns.is_still_wanted(@situation(now), purpose) {
        (ended, crew, purpose.rank)
      } else {
        none
      }
    })
    .min_by(((_, _, rank)) => rank)
  Promise {
    ..@promise(crew, :go_home, none, now),
    instead_of: ended.instead_of,
    frees: ended.frees[1..],
  }
}

// A borrowed engine goes home as soon as it can be spared, which may free the one that relieved it.
fn Center.next_return(self, now: Int) -> Promise? {
  for job in [Job.go_home, :stand_down] {
    for _, stay in @roster.standing {
      if not stay.is_at_home() and @may_send(stay, job, now) {
        return @promise(stay, job, none, now)
      }
    }
  }

  none
}

fn Center.may_send(self, stay: Stay, job: Job, now: Int) -> Bool {
  match job {
    :fire(fire) => @roster.holds(stay) and not stay.turned_back_by.has(fire)
    :cover(cover) =>
      @roster.can_lend(stay, cover.rank) and @times.is_in_reach(stay.engine, cover.station)
    :go_home => @roster.can_spare(stay)
    :stand_down => @is_deadlocked(stay, now)
    :service(_) => false  // nobody can ask for one
  }
}

// The bulletins must show the deadlock, and nothing that has happened here since may have ended it,
// apart from sending its other crews home. A fire may have taken an engine in this very minute.
fn Center.is_deadlocked(self, stay: Stay, now: Int) -> Bool {
  // Each engine that the crew may be covering for stands at home, or is in the deadlock too, or
  // we've already sent it home from one.
  claim if result {
    @roster.holds(stay)
      and deadlock.find(@news, stay.engine, now, @index) is some(crews)
      and deadlock.is_deadlock(crews)
      and every district in @roster.districts {
        every engine in @plan.engines {
          if @roster.relies_on(stay, district)
              and engine.home.center == @index
              and district.is_served_by(engine, engine.home) {
            @roster.standing.get(engine)?.station == engine.home
              or crews.has(engine)
              or @is_on_forced_return(engine)
          }
        }
      }
  }

  crews = deadlock.find(@news, stay.engine, now, @index) else return false
  ours = crews.values().map(seen => seen.crew.stay).filter(other => other.station.center == @index)
  if @are_covering_together(ours, now) { return false }
  ours.has(stay) and @roster.holds(stay) and ours.all(other => if @roster.holds(other) {
    @waits_for(other).all(awaited => crews.has(awaited) or @is_on_forced_return(awaited))
  } else {
    @promises.get(other.engine)?.job == :stand_down
  })
}

// No crew stays behind to cover for such an engine. That would split its own deadlock, and the gaps
// of those that had gone could borrow a new one.
fn Center.is_on_forced_return(self, engine: Engine) -> Bool {
  @promises.get(engine)?.job == :stand_down
}

// Whether a district needs one or another of these crews, in place of an engine that's out and in
// no deadlock. Only some could then go home, and the gaps that they left would borrow them again.
fn Center.are_covering_together(self, crews: [Stay], now: Int) -> Bool {
  @roster.districts.any(district => {
    among =
      crews.count(stay => @roster.holds(stay) and district.is_served_by(stay.engine, stay.station))
    among > 1
      and @roster.engines_for(district) - among < district.need.count
      and @away_from([district]).any(
        engine => not crews.any(stay => stay.engine == engine)
          and deadlock.find(@news, engine, now) is none
      )
  })
}

// The engines that aren't standing at home, though a district of theirs relies on this one.
fn Center.waits_for(self, stay: Stay) -> List<Engine> {
  @away_from(@roster.districts.filter(district => @roster.relies_on(stay, district)))
}

// The districts in which this crew gives cover together with others of these.
fn Center.shares(self, stay: Stay, borrowed: [Stay]) -> List<Share> {
  @roster.districts_at(stay.station).filter_map(district => {
    crews = borrowed.filter_map(other => if district.is_served_by(other.engine, other.station) {
      other.engine
    } else {
      none
    })

    if crews.size < 2 or not crews.has(stay.engine) { return none }
    spare = @roster.engines_for(district) - district.need.count
    if 0 < spare < crews.size {
      Share { crews, spare, waits_for: @away_from([district]) }
    } else {
      none
    }
  })
}

fn Center.away_from(self, districts: [District]) -> List<Engine> {
  @engines.filter(
    engine => districts.any(district => district.is_served_by(engine, engine.home))
      and @roster.standing.get(engine)?.station != engine.home
  )
}

// By the time that we publish, any borrowed crew that could be spared has gone.
fn Center.borrowed_crews(self, now: Int) -> Map<Engine, Borrowed> {
  if not @has_roster_changed(now) and @news.current(@index, now) is some(last) {
    return last.borrowed
  }

  var crews = Map<Engine, Borrowed>()
  borrowed = @roster.standing.filter_map((_, stay) => if stay.is_at_home() { none } else { stay })
  for stay in borrowed {
    engine = stay.engine
    var crew = Borrowed {
      stay,
      waits_for: @waits_for(stay),
      since: now,
      shares: @shares(stay, borrowed),
    }

    if @news.current(@index, now)?.borrowed.get(engine) is some(before)
        and before.stay == stay
        and before.waits_for == crew.waits_for {
      crew.since = before.since
    }

    crews[engine] = crew
  }

  crews
}

fn Center.promise(self, stay: Stay, job: Job, asked: Int?, now: Int) -> Promise {
  Promise { stay, job, asked, left: now, due: now + @minutes_to(stay, job) }
}

fn Center.minutes_to(self, stay: Stay, job: Job) -> Int {
  match job {
    :fire(fire) => @times.to_fire(@plan.fires[fire]).get(stay.station)
      else panic("an engine is only sent where it can drive")
    :cover(cover) => @times.between(stay.station, cover.station)
    :go_home | :stand_down => @times.between(stay.station, stay.engine.home)
    :service(service) => service.minutes
  }
}

fn Center.has_roster_changed(self, now: Int) -> Bool { max(@last_arrival, @last_departure) >= now }

// An idle center's offers depend only on its roster, which hasn't changed, and on the offers that
// it has heard.
fn Center.is_idle(self, now: Int) -> Bool {
  not @has_roster_changed(now)
    and @agenda.requests.is_empty()
    and @agenda.accepted.is_empty()
    and @news.own_requests().is_empty()
    and @situation(now).due_soon().is_empty()
}

// Returns our offers, and the minute since which they've been the same. In a city they take a long
// search, so it's only made again if something that it depends on has changed. `heard` says which
// offers we've heard, and is none unless we're idle.
fn Center.offers(self, now: Int, heard: List<Int?>?) -> (Frozen<[Offers; 4]>, Int) {
  last = if heard is none { none } else { @news.current(@index, now) }
  if last is some(bulletin) and heard == @offered_on {
    return (bulletin.offers, bulletin.offers_since)
  }

  var offers = [Offers(), Offers(), Offers(), Offers()]
  for rank in @ranks { offers[rank] = @agenda.offers(@situation(now), rank) }
  if last is some(bulletin) and bulletin.offers.value == offers {
    return (bulletin.offers, bulletin.offers_since)
  }

  (Frozen.of(offers), now)
}

// Returns this minute's bulletin for the other centers.
pub fn Center.publish(edit self, now: Int) -> Frozen<Bulletin> {
  claim result.promises == @promises.values()

  heard: List<Int?>? = if @is_idle(now) { @news.offers_since(now) } else { none }
  (offers, offers_since) = @offers(now, heard)
  @offered_on = heard
  bulletin = Frozen.of(Bulletin {
    center: @index,
    sent: now,
    offers,
    offers_since,
    borrowed: @borrowed_crews(now),
    passed_on: Map.of_pairs(
      @unwinding.values().flat_map(crews => crews.map((engine, seen) => (engine, seen)))
    ),
    requests: @agenda.requests,
    promises: @promises.values(),
    due_soon: @situation(now).due_soon(),
  })

  @handed_on.clear()
  @news.hear(bulletin, now)
  bulletin
}

pub fn Center.knows_of_requests(self, now: Int) -> Bool {
  not @news.own_requests().is_empty() or not @news.requests_from_others(now).is_empty()
}
