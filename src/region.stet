// All of the centers and crews, without the network between them. A center gives its orders by the
// station's bell, so they're never lost.
import ./bookings { Bookings }
import ./center { Center, Orders }
import ./crew { Crew, Progress }
import ./messages { Bulletin, Message, Promise }
import ./plan { District, Engine, Plan, lowest_rank, required_rank }
import ./roster { keeps_cover }
import ./travel { TravelTimes }

pub type Region {
  pub readonly centers: List<Center>,
  pub readonly crews: Map<Engine, Crew>,
  pub readonly districts: ProofOnly<List<District>>,  // all of the plan's
}
  claim every engine, crew in @crews { crew.engine == engine }

  // Each required or ranked district is looked after by the center that the plan names.
  claim every index, center in @centers {
    every district in @districts {
      center.roster.districts.has(district)
        == (district.center == index and district.rank is not none)
    }
  }

  // A center only counts an engine that really stands in one of its stations.
  claim every index, center in @centers {
    every engine, stay in center.roster.standing {
      stay.station.center == index and @crews.get(engine) is some(crew) and crew.stay() == stay
    }
  }

  // A center has confirmed every stay that has ended, so a late report of one can't mislead it.
  claim every engine, crew in @crews {
    every trip, station in crew.stops {
      (crew.activity is :parked and trip == crew.stops.size - 1)
        or (station.center < @centers.size
          and @centers[station.center].roster.has_confirmed(engine, trip))
    }
  }

pub proof fn no_engine_is_counted_twice(region: Region, engine: Engine, one: Size, other: Size) {
  require one < region.centers.size, other < region.centers.size, one != other

  claim not (region.centers[one].roster.standing.has(engine)
    and region.centers[other].roster.standing.has(engine))
}

// Only an engine that's counted can cover a district, or be promised to anything.
pub proof fn no_engine_counts_while_in_service(region: Region, engine: Engine, center: Size) {
  require center < region.centers.size
  require region.crews.get(engine)?.activity is some(:in_service(_))

  claim not region.centers[center].roster.standing.has(engine)
}

// Every crew is at home, and has yet to report.
pub fn Region.new(plan: Frozen<Plan>, times: Frozen<TravelTimes>) -> Region {
  claim result.districts == plan.districts and result.centers.size == plan.names.centers.size

  bookings = Frozen.of(Bookings.new(plan.value))
  Region {
    centers: List.filled_by(
      plan.names.centers.size,
      index => Center.new(index, plan, times, bookings),
    ),
    crews: Map.of(plan.engines, engine => (engine, Crew.new(engine))),
    districts: proof_only(plan.districts),
  }
}

// The claims hold for any messages, in any order and however often they're repeated, as long as
// each report of an arrival was true when it was sent.
pub fn Region.deliver(edit self, to: Size, message: Message, now: Int) {
  require if message is :arrived(stay) {
    stay.station.center == to and @crews.get(stay.engine) is some(crew) and crew.has_made(stay)
  }

  @centers[to].receive(message, now)
}

pub fn Region.decide(edit self, center: Size, now: Int) { @centers[center].decide(now) }

pub fn Region.next_order(edit self, center: Size, now: Int, orders: Orders) -> Promise? {
  // A promise is only made of an engine that's idle. It's then on that job, and no center can offer
  // or promise it again until its crew has parked and reported.
  claim if result is some(promise) {
    (old @crews).get(promise.stay.engine)?.activity == :parked
      and @crews.get(promise.stay.engine) is some(crew)
      and crew.is_carrying_out(promise)
      and every each in @centers { not each.roster.standing.has(promise.stay.engine) }
  }

  // No engine is sent to a fire that has turned it back.
  claim if result is some(promise) and promise.job is :fire(fire) {
    @crews.get(promise.stay.engine) is some(crew) and not crew.turned_back_by.has(fire)
  }

  // No loan leaves short a district of the plan that's required or ranks as high as the move, in
  // any center, or takes an engine from one that's short already. No ordinary return does that to
  // a district of any rank.
  claim if result is some(promise) and promise.job is :cover(_) | :go_home {
    every district in @districts {
      if district.rank is some(rank)
          and (promise.job is not :cover(cover) or rank == required_rank or rank <= cover.rank)
          and district.center < @centers.size {
        @centers[district.center].roster.strength(district)
          >= min((old @centers)[district.center].roster.strength(district), district.need.count)
      }
    }
  }

  // A borrowed crew is only lent on if a district relies on it. By the claim above, every such
  // district ranks below the move, so without ranks an engine is only lent from its home.
  claim if result is some(promise) and promise.job is :cover(_) {
    (old @crews).get(promise.stay.engine) is some(crew)
      and (crew.stops.last() == crew.engine.home
        or not keeps_cover((old @centers)[center].roster, @centers[center].roster, lowest_rank))
  }

  // A service only begins with the crew really at home. It's the first booking that the crew hasn't
  // had, it's due, and it keeps the engine for as long as was booked.
  claim if result is some(promise) and promise.job is :service(service) {
    @crews.get(promise.stay.engine) is some(crew)
      and crew.stops.last() == crew.engine.home
      and @centers[center].bookings.queues[crew.engine.index].get(crew.services) == service
      and service.due <= now
      and crew.activity == :in_service(now + service.minutes)
  }

  promise = try @centers[center].next_order(now, orders)
  @crews[promise.stay.engine].set_off(promise)
  promise
}

pub fn Region.publish(edit self, center: Size, now: Int) -> Frozen<Bulletin> {
  @centers[center].publish(now)
}

pub fn Region.advance(
  edit self,
  engine: Engine,
  now: Int,
  plan: Plan,
  times: TravelTimes,
  joined: [List<Int>],
) -> Progress? {
  @crews[engine].advance(now, plan.fires, joined, times)
}
