// Where an engine really is, which a center only learns when the crew reports.
import ./messages { Errand, Inbound, Promise }
import ./plan { Engine, Fire, Station }
import ./roster { Stay }
import ./travel { TravelTimes }

pub type Activity =
  | parked
  | to_station(station: Station, due: Int, errand: Errand)
  | to_fire(fire: Size, due: Int)
  | at_fire(fire: Size)
  | in_service(until: Int)

pub type Crew {
  pub readonly engine: Engine,
  pub readonly stops: List<Station>,  // where each trip has ended, by the trip's number
  pub readonly services: Size = 0,    // how many it has finished
  pub readonly turned_back_by: List<Size> = [],
  pub readonly activity: Activity = :parked,
}

pub fn Crew.new(engine: Engine) -> Crew { Crew { engine, stops: [engine.home] } }

// The stay that the crew is in the middle of, unless it's out.
pub fn Crew.stay(self) -> Stay? {
  if @activity is not :parked { return none }
  station = try @stops.last()
  Stay {
    engine: @engine,
    station,
    trip: @stops.size - 1,
    services: @services,
    turned_back_by: @turned_back_by,
  }
}

// Whether this is the crew's current stay or an earlier one.
pub fn Crew.has_made(self, stay: Stay) -> Bool {
  @stops.get(stay.trip) == stay.station
    and (stay.trip < @stops.size - 1
      or (stay.services == @services
        and (@activity is not :parked or stay.turned_back_by == @turned_back_by)))
}

pub spec fn Crew.is_carrying_out(self, promise: Promise) -> Bool {
  match @activity {
    :to_fire(fire, _) => promise.job == :fire(fire)
    :to_station(station, _, _) => promise.station() == station
    :in_service(until) => promise.job is :service(_) and until == promise.due
    :parked | :at_fire(_) => false
  }
}

pub fn Crew.inbound(self) -> Inbound? {
  next = Stay {
    engine: @engine,
    station: @engine.home,
    trip: @stops.size,
    services: @services,
    turned_back_by: @turned_back_by,
  }

  match @activity {
    :to_station(station, due, errand) => Inbound { stay: Stay { ..next, station }, due, errand }
    :in_service(due) => Inbound {
      stay: Stay { ..next, services: @services + 1 },
      due,
      errand: :other,
    }
    :parked | :to_fire(_, _) | :at_fire(_) => none
  }
}

pub fn Crew.set_off(edit self, promise: Promise) {
  proved require @stay() == promise.stay
  claim @turned_back_by == old @turned_back_by

  @activity = match promise.job {
    :fire(fire) => :to_fire(fire, promise.due)
    :cover(cover) => :to_station(cover.station, promise.due, :cover)
    :go_home | :forced_return => :to_station(@engine.home, promise.due, promise.job.errand())
    :service(_) => :in_service(promise.due)
  }
}

pub type Progress =
  | parked
  | joined(fire: Size)
  | turned_back(fire: Size)  // the fire was out, or had all the engines that it needed
  | released(fire: Size)

// The station that the crew last stood in, and goes back to after a fire.
pub fn Crew.base(self) -> Station { @stops.last() else panic("a crew begins at its home") }

// Lives through one minute. `joined` has an entry for each engine that has joined each fire.
pub fn Crew.advance(
  edit self,
  now: Int,
  fires: [Fire],
  joined: [List<Int>],
  times: TravelTimes,
) -> Progress? {
  // A crew only leaves a station on a promise, and only parks once it has driven to where it was
  // sent, or its service is over.
  claim if old @activity is :parked { self == old self }
  claim if result == :parked {
    @activity is :parked and match old @activity {
      :to_station(station, due, _) => now >= due and @stops == old @stops + [station]
      :in_service(until) => now >= until and @stops == old @stops + [@engine.home]
      else => false
    }
  } else {
    @stops == old @stops and (@activity is :parked) == (old @activity is :parked)
  }

  // A service is counted as done when its time is up, and is neither cut short nor drawn out.
  claim if old @activity is :in_service(until) {
    if now >= until {
      result == :parked and @services == old @services + 1
    } else {
      self == old self
    }
  } else {
    @services == old @services and @activity is not :in_service(_)
  }

  // It remembers each fire that has turned it back.
  claim @turned_back_by
    == if result is some(:turned_back(fire)) {
      old @turned_back_by + [fire]
    } else {
      old @turned_back_by
    }

  match @activity {
    :to_station(station, due, _) if now >= due => {
      @stops.push(station)
      @activity = :parked
      :parked
    }
    :in_service(until) if now >= until => {
      @services += 1
      @stops.push(@engine.home)
      @activity = :parked
      :parked
    }
    :to_fire(fire, due) if now >= due => {
      if now < fires[fire].end and joined[fire].size < fires[fire].need.count {
        @activity = :at_fire(fire)
        return :joined(fire)
      }

      @turned_back_by.push(fire)
      @leave_fire(fires[fire], times, now)
      :turned_back(fire)
    }
    :at_fire(fire) if now >= fires[fire].end => {
      @leave_fire(fires[fire], times, now)
      :released(fire)
    }
    else => none
  }
}

fn Crew.leave_fire(edit self, fire: Fire, times: TravelTimes, now: Int) {
  base = @base()
  @activity = :to_station(base, now + times.to_fire(fire)[base], :other)
}
