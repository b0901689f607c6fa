// Where an engine really is, which a center only learns when the crew reports.
import ./messages { Inbound, Promise }
import ./plan { Engine, Fire, Station }
import ./roster { Stay }
import ./travel { TravelTimes }

pub type Activity =
  | parked
  | to_station(station: Station, due: Int, is_cover: Bool)
  | to_fire(fire: Size, due: Int)
  | at_fire(fire: Size)

pub type Crew {
  pub readonly engine: Engine,
  pub readonly stops: List<Station>,  // where each trip has ended, by the trip's number
  pub readonly activity: Activity = :parked,
}

pub fn Crew.new(engine: Engine) -> Crew { Crew { engine, stops: [engine.home] } }

// The stay that the crew is in the middle of, unless it's out.
pub fn Crew.stay(self) -> Stay? {
  if @activity is not :parked { return none }
  station = try @stops.last()
  Stay { engine: @engine, station, trip: @stops.size - 1 }
}

// Whether this is the crew's current stay or an earlier one.
pub fn Crew.has_made(self, stay: Stay) -> Bool { @stops.get(stay.trip) == stay.station }

pub spec fn Crew.is_carrying_out(self, promise: Promise) -> Bool {
  match @activity {
    :to_fire(fire, _) => promise.job == :fire(fire)
    :to_station(station, _, _) => promise.station() == station
    :parked | :at_fire(_) => false
  }
}

pub fn Crew.inbound(self) -> Inbound? {
  :to_station(station, due, is_cover) = @activity else return none
  Inbound { stay: Stay { engine: @engine, station, trip: @stops.size }, due, is_cover }
}

pub fn Crew.set_off(edit self, promise: Promise) {
  proved require @stay() == promise.stay

  @activity = match promise.job {
    :fire(fire) => :to_fire(fire, promise.due)
    :cover(cover) => :to_station(cover.station, promise.due, is_cover: true)
    :go_home | :stand_down => :to_station(@engine.home, promise.due, is_cover: false)
  }
}

pub type Progress =
  | parked
  | joined(fire: Size)
  | turned_back(fire: Size)  // the fire was out, or had all the engines that it needed
  | released(fire: Size)

// The station that the crew last stood in, and goes back to after a fire.
pub fn Crew.base(self) -> Station { @stops.last() else panic("a crew begins at its home") }

// Lives through one minute. `joined` has an entry for each engine that has joined each fire.
pub fn Crew.advance(
  edit self,
  now: Int,
  fires: [Fire],
  joined: [List<Int>],
  times: TravelTimes,
) -> Progress? {
  // A crew only leaves a station on a promise, and only parks once it has driven to where it was
  // sent.
  claim if old @activity is :parked { self == old self }
  claim if result == :parked {
    old @activity is :to_station(station, due, _)
      and now >= due
      and @stops == old @stops + [station]
      and @activity is :parked
  } else {
    @stops == old @stops and (@activity is :parked) == (old @activity is :parked)
  }

  match @activity {
    :to_station(station, due, _) if now >= due => {
      @stops.push(station)
      @activity = :parked
      :parked
    }
    :to_fire(fire, due) if now >= due => {
      if now < fires[fire].end and joined[fire].size < fires[fire].need.count {
        @activity = :at_fire(fire)
        return :joined(fire)
      }

      @leave_fire(fires[fire], times, now)
      :turned_back(fire)
    }
    :at_fire(fire) if now >= fires[fire].end => {
      @leave_fire(fires[fire], times, now)
      :released(fire)
    }
    else => none
  }
}

fn Crew.leave_fire(edit self, fire: Fire, times: TravelTimes, now: Int) {
  base = @base()
  @activity = :to_station(base, now + times.to_fire(fire)[base], is_cover: false)
}
