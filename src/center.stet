// The rules that each dispatch center follows. A center knows the map, its own roster and what it
// has heard, and nothing else. Each minute, pass it what has come by `receive`. Then take the
// orders for services from `next_order`, call `decide`, take the rest of its orders, and `publish`.
import ./agenda { Agenda }
import ./bookings { Bookings }
import ./deadlock { WaitingDistricts }
import ./messages { Bulletin, Job, Message, Promise }
import ./news { News }
import ./offer_cache { OfferCache }
import ./plan { Engine, Plan, Rank, lowest_rank }
import ./returns { ReturnChains }
import ./roster { Roster, Stay, keeps_cover }
import ./situation { Situation }
import ./travel { TravelTimes }

pub type Center {
  index: Size,
  plan: Frozen<Plan>,
  times: Frozen<TravelTimes>,
  pub readonly bookings: Frozen<Bookings>,
  ranks: List<Rank>,  // those that the plan uses
  pub readonly roster: Roster,
  news: News,
  agenda: Agenda = Agenda.empty(),
  waiting: WaitingDistricts = WaitingDistricts.empty(),
  return_chains: ReturnChains = ReturnChains.empty(),
  last_arrival: Int = -1,
  last_departure: Int = -1,
  offer_cache: OfferCache = OfferCache.empty(),
  promises: Map<Engine, Promise> = Map(),  // the last that we made of each engine, until it's back
}
  claim every district in @plan.districts {
    @roster.districts.has(district) == (district.center == @index and district.rank is not none)
  }

  claim every engine in @plan.engines {
    if engine.home.center == @index { @roster.own_engines.has(engine) }
  }

  // Nothing else sends an engine away, or makes a promise.
  claim every method except [next_order] {
    (every engine, _ in (old @roster).standing { @roster.standing.has(engine) })
      and (every engine, promise in @promises { (old @promises).get(engine) == promise })
  }

  // Nothing else adds an engine to the roster.
  claim every method except [receive] {
    every engine, stay in @roster.standing { (old @roster).standing.get(engine) == stay }
  }

pub fn Center.new(
  index: Size,
  plan: Frozen<Plan>,
  times: Frozen<TravelTimes>,
  bookings: Frozen<Bookings>,
) -> Center {
  claim result.roster.standing.is_empty()

  Center {
    index,
    plan,
    times,
    bookings,
    ranks: plan.ranks(),
    roster: Roster.new(plan.value, index),
    news: News.new(index, plan.names.centers.size),
  }
}

pub fn Center.receive(edit self, message: Message, now: Int) {
  // An engine only begins to count when its crew's report of that arrival comes in.
  claim every engine, stay in @roster.standing {
    (old @roster).standing.get(engine) == stay
      or (message is :arrived(reported) and reported == stay)
  }

  match message {
    :bulletin(bulletin) => @news.hear(bulletin, now)
    :arrived(stay) => if @roster.confirm(stay) {
      _ = @promises.swap_remove(stay.engine)
      @last_arrival = now
      @news.note_arrival(stay)
      @return_chains.note_arrival(@news, stay, now)
    }
    :on_the_way(inbound) => if not @roster.has_confirmed(inbound.stay.engine, inbound.stay.trip) {
      @news.note_inbound(inbound)
    }
    :fire_started(fire) => @news.fire_started(fire)
    :fire_ended(fire) => @news.fire_ended(fire)
  }
}

pub fn Center.decide(edit self, now: Int) {
  // We choose among our own engines by our last offers, which lack any that we've just confirmed.
  if @last_arrival == now {
    for rank in @ranks {
      for offer in @situation(now).offers_of_arrivals(rank) { @news.add_own_offer(offer, rank) }
    }
  }

  // Without ranks, no crew is ever lent on.
  if @ranks.size > 1 { @news.list_lendable(@roster.standing.values(), now) }

  // Setbacks are only kept for our own gaps, and only while they're open.
  @news.setbacks.retain(
    gap => @plan.districts[gap].center == @index and not @roster.is_covered(@plan.districts[gap])
  )
  @waiting.update(@plan.value, @roster, @news, now)
  @agenda = Agenda.new(@situation(now), @ranks)
}

// Makes the agenda again, in the light of the orders that we've given in this minute.
fn Center.decide_again(edit self, now: Int) {
  for _, promise in @promises {
    if promise.left == now { @news.note_own_promise(promise) }
  }

  @agenda = Agenda.new(@situation(now), @ranks)
}

fn Center.situation(self, now: Int) -> Situation {
  Situation {
    plan: @plan.value,
    times: @times.value,
    roster: @roster,
    news: @news,
    waiting: @waiting,
    promises: @promises,
    has_roster_changed: max(@last_arrival, @last_departure) >= now,
    now,
  }
}

// Services are seen to before we decide anything, so that we borrow for their gaps in that minute.
pub type Orders = for_services | all

// Promises one engine, which leaves at once. This is the only way that an engine leaves.
pub fn Center.next_order(edit self, now: Int, orders: Orders = :all) -> Promise? {
  claim if result is some(promise) {
    (old @roster).holds(promise.stay) and not @roster.standing.has(promise.stay.engine)
  }

  claim if result is some(promise) and promise.job is :cover(cover) {
    keeps_cover(old @roster, @roster, cover.rank)
  }

  claim if result is some(promise) and promise.job is :go_home {
    keeps_cover(old @roster, @roster, lowest_rank)
  }

  claim if result is some(promise) and promise.job is :fire(fire) {
    not promise.stay.turned_back_by.has(fire)
  }

  // A crew only gives cover within reach of its home, and is only lent on if it can't be spared.
  claim if result is some(promise) and promise.job is :cover(cover) {
    @times.is_in_reach(promise.stay.engine, cover.station)
      and (promise.stay.is_at_home() or not keeps_cover(old @roster, @roster, lowest_rank))
  }

  // No loan keeps a borrowed crew that could have been spared, and whose home is in the gap.
  claim if result is some(promise) and promise.job is :cover(cover) {
    every _, crew in @roster.standing {
      if @plan.districts.get(cover.gap) is some(gap)
          and gap.is_served_by(crew.engine, crew.engine.home)
          and not gap.is_served_by(crew.engine, crew.station)
          and (old @roster).can_spare(crew) {
        @roster.can_spare(crew)
      }
    }
  }

  // A return is only forced in a deadlock, and only if it couldn't have been an ordinary one.
  claim if result is some(promise) and promise.job is :forced_return {
    deadlock.is_deadlocked((old self).situation(now), promise.stay)
      and not promise.stay.is_at_home()
      and not keeps_cover(old @roster, @roster, lowest_rank)
  }

  // A service is the engine's next booking, and is done at its home, in full, once it's due.
  claim if result is some(promise) and promise.job is :service(service) {
    promise.stay.is_at_home()
      and @bookings.queues[promise.stay.engine.index].get(promise.stay.services) == service
      and service.due <= now
      and promise.due == now + service.minutes
  }

  // While a service could begin, there's an order to give, and it's for a service.
  claim every _, stay in (old @roster).standing {
    if stay.is_at_home()
        and @bookings.queues[stay.engine.index].get(stay.services) is some(service)
        and service.due <= now {
      result is some(promise) and promise.job is :service(_)
    }
  }

  // Nor does a fire or a gap get any engine while a crew that's due could be sent home.
  claim every _, stay in (old @roster).standing {
    if @bookings.due_for(stay, now) is not none and (old @roster).can_spare(stay) {
      result is some(promise) and promise.job is :service(_) | :go_home
    }
  }

  // No borrowed engine is kept that could be spared, or that's seen to be deadlocked.
  claim if result is none and orders is :all {
    every _, stay in @roster.standing {
      stay.is_at_home()
        or not (deadlock.is_deadlocked(@situation(now), stay) or @roster.can_spare(stay))
    }
  }

  promise = try match orders {
    :for_services => @next_for_service(now)
    :all => @next_for_service(now) else @next_for_request(now) else @next_return(now)
  }

  if orders is :for_services { @news.note_own_promise(promise) }
  if promise.job is :forced_return { @waiting.note_forced_return(@roster, promise.stay) }
  @roster.release(promise.stay)
  @last_departure = now
  @agenda.leave_out(@roster, promise.stay)
  @promises[promise.stay.engine] = promise

  // The agenda counted on the loan that this replaces, and a lower district may have asked for
  // cover because of it.
  if promise.instead_of is not none { @decide_again(now) }
  promise
}

// A crew that's due is called home, unless a district relies on it. That's judged once our own
// engines have gone in, since it may have to cover for them.
fn Center.next_for_service(self, now: Int) -> Promise? {
  claim if result is some(promise) {
    @roster.holds(promise.stay) and match promise.job {
      :service(service) => promise.stay.is_at_home()
        and @bookings.due_for(promise.stay, now) == service
        and promise.due == now + service.minutes
      :go_home => @roster.can_spare(promise.stay)
      else => false
    }
  }

  claim every _, stay in @roster.standing {
    if @bookings.due_for(stay, now) is not none {
      if stay.is_at_home() {
        result is some(promise) and promise.job is :service(_)
      } else {
        result is not none or not @roster.can_spare(stay)
      }
    }
  }

  (stay, service) = try @roster.standing
    .filter_map((_, stay) => (stay, try @bookings.due_for(stay, now)))
    .filter(((stay, _)) => stay.is_at_home() or @roster.can_spare(stay))
    .min_by(((stay, service)) => (not stay.is_at_home(), service.due, service.index))
  if stay.is_at_home() {
    @situation(now).promise(stay, :service(service), service.due)
  } else {
    @situation(now).promise(stay, :go_home)
  }
}

// Meets a request, by the engine that was asked for or by a return that does its job. The roster
// may be able to spare an engine only because another, which is held, hasn't left yet.
fn Center.next_for_request(self, now: Int) -> Promise? {
  claim if result is some(promise) {
    @roster.holds(promise.stay)
      and promise.job is :fire(_) | :cover(_) | :go_home
      and @may_send(promise.stay, promise.job, now)
  }

  claim if result is some(promise) and promise.job is :cover(cover) {
    not returns.keeps_crew_from(@situation(now), cover.gap, promise.stay)
  }

  next = @agenda.accepted.first_where(
    request => @may_send(request.stay, request.job, now)
      and not @agenda.awaits_relief(request.stay.engine)
  )
  situation = @situation(now)
  if @return_chains.next_return(situation, next?.job) is some(promise) { return promise }
  request = try next
  returns.instead_of(situation, @agenda, request)
    else situation.promise(request.stay, request.job, request.asked)
}

// A borrowed engine goes home as soon as it can be spared, which may free the one that relieved it.
fn Center.next_return(self, now: Int) -> Promise? {
  claim if result is some(promise) { @roster.holds(promise.stay) }

  for job in [Job.go_home, :forced_return] {
    for _, stay in @roster.standing {
      if not stay.is_at_home() and @may_send(stay, job, now) {
        return @situation(now).promise(stay, job)
      }
    }
  }

  none
}

fn Center.may_send(self, stay: Stay, job: Job, now: Int) -> Bool {
  match job {
    :fire(fire) => @roster.holds(stay) and not stay.turned_back_by.has(fire)
    :cover(cover) =>
      @roster.can_lend(stay, cover.rank) and @times.is_in_reach(stay.engine, cover.station)
    :go_home => @roster.can_spare(stay)
    :forced_return => deadlock.is_deadlocked(@situation(now), stay)
    :service(_) => false  // nobody can ask for one
  }
}

// Returns this minute's bulletin for the other centers.
pub fn Center.publish(edit self, now: Int) -> Frozen<Bulletin> {
  claim result.promises == @promises.values()

  @offer_cache = @offer_cache.renewed(@situation(now), @agenda, @ranks)
  situation = @situation(now)
  bulletin = Frozen.of(Bulletin {
    center: @index,
    sent: now,
    offers: @offer_cache.offers,
    offers_since: @offer_cache.since,
    borrowed: deadlock.borrowed_crews(situation),
    passed_on: @waiting.sightings(),
    requests: @agenda.requests,
    promises: @promises.values(),
    due_soon: situation.due_soon(),
  })

  @return_chains.end_minute()
  @news.hear(bulletin, now)
  bulletin
}

pub fn Center.knows_of_requests(self, now: Int) -> Bool {
  not @news.own_requests().is_empty() or not @news.requests_from_others(now).is_empty()
}
