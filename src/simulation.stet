// Runs a plan minute by minute, and records what happens.
import ./center { Orders }
import ./crew { Progress }
import ./gaps { Gaps }
import ./messages { Message, Promise }
import ./network { Faults, Network, Traffic }
import ./plan { Engine, Outage, Plan, Station }
import ./region { Region }
import ./roster { Stay }
import ./travel { TravelTimes }

// A run that hasn't settled this many minutes after the last fire, service and outage is stopped.
pub const overtime = 7 * 24 * 60

pub type Place = station(Station) | fire(Size)
pub type Reason = ordered(Promise) | released | turned_back

pub data Move {
  engine: Engine,
  from: Place,
  to: Place,
  reason: Reason,
  left: Int,
  arrived: Int? = none,
  confirmed: Int? = none,  // when the station's center heard of the arrival
}

pub fn Move.is_homeward(self) -> Bool { @to == :station(@engine.home) }

pub data History {
  moves: List<Move> = [],
  gaps: List<Gaps>,         // when each district was uncovered
  joined: List<List<Int>>,  // when each fire's engines joined it
  traffic: Traffic = Traffic {},
  minutes: Int = 0,          // how many were simulated, counting minute 0
  is_settled: Bool = false,  // whether it ended with every crew at home and confirmed
}

data Envelope { to: Size, message: Message }

type Simulation {
  plan: Frozen<Plan>,
  times: Frozen<TravelTimes>,
  region: Region,
  network: Network<Envelope>,
  last_job: Int,  // the minute at which the last fire or service ends, unless one begins late
  latest_moves: Map<Engine, Size> = Map(),  // positions in the history's moves
  history: History,
}

pub fn run(plan: Plan, faults: Faults, seed: Int) -> History {
  // Every minute of the run is recorded for every district.
  claim result.gaps.size == plan.districts.size
  claim every gaps in result.gaps { gaps.was_uncovered.size == result.minutes }

  last_outage = plan.outages.map(outage => Int(outage.end)).max() else 0
  var simulation = Simulation.new(plan, faults, seed)
  loop {
    now = simulation.history.minutes
    simulation.step(now)
    if simulation.is_over(now) or now >= max(simulation.last_job, last_outage) + overtime { break }
  }

  History {
    ..simulation.history,
    traffic: simulation.network.traffic,
    is_settled: simulation.is_everyone_home(),
  }
}

// Before minute 0, every crew has reported, and the centers have swapped bulletins until their
// offers have settled. That takes a minute for each move of a chain.
fn Simulation.new(entered: Plan, faults: Faults, seed: Int) -> Simulation {
  plan = Frozen.of(entered)
  times = Frozen.of(TravelTimes.new(entered))
  var region = Region.new(plan, times)
  start = -max(1, entered.most_moves())
  for engine in plan.engines {
    stay = Stay { engine, station: engine.home, trip: 0 }
    region.deliver(engine.home.center, :arrived(stay), start)
  }

  for now in start..0 {
    for from in 0..region.centers.size {
      region.decide(from, now)
      bulletin = region.publish(from, now)
      for to in 0..region.centers.size { region.deliver(to, :bulletin(bulletin), now) }
    }
  }

  history = History { gaps: plan.districts.map(_ => Gaps.new()), joined: plan.fires.map(_ => []) }
  ends = plan.fires.map(fire => Int(fire.end))
    + plan.services.map(service => service.due + service.minutes)
  Simulation {
    plan,
    times,
    region,
    network: network.new(faults, seed),
    last_job: ends.max() else 0,
    history,
  }
}

fn Simulation.step(edit self, now: Int) {
  proved require @has_recorded(now)
  claim @has_recorded(now + 1) and @history.minutes == now + 1

  // A district is uncovered in this minute just if it ends with its center counting too few
  // engines.
  claim every at, district in @plan.districts {
    @history.gaps[at].was_uncovered
      == (old @history).gaps[at].was_uncovered
        + [@region.centers[district.center].roster.strength(district) < district.need.count]
  }

  for fire in @plan.fires {
    if now == fire.start {
      @region.deliver(fire.near.center, :fire_started(fire.index), now)
    }

    if now == fire.end {
      @region.deliver(fire.near.center, :fire_ended(fire.index), now)
    }
  }

  for envelope in @network.deliver(now) { @region.deliver(envelope.to, envelope.message, now) }
  for index in 0..@plan.engines.size { @run_crew(@plan.engines[index], now) }
  for center in 0..@region.centers.size { @run_center(center, now) }
  @record_gaps(now)
  @history.minutes = now + 1
}

fn Simulation.run_crew(edit self, engine: Engine, now: Int) {
  latest = @latest_moves.get(engine) else return
  if @region.advance(engine, now, @plan.value, @times.value, @history.joined) is some(progress) {
    @record_progress(engine, latest, progress, now)
  }

  if @region.crews[engine].inbound() is some(inbound) {
    @network.send(Envelope { to: inbound.stay.station.center, message: :on_the_way(inbound) }, now)
  }

  // A crew radios its arrival every minute, until its center answers by the station's bell.
  if @region.crews[engine].stay() is some(stay) and @history.moves[latest].confirmed is none {
    if @region.centers[stay.station.center].roster.holds(stay) {
      @history.moves[latest].confirmed = now
    } else {
      @network.send(Envelope { to: stay.station.center, message: :arrived(stay) }, now)
    }
  }
}

fn Simulation.record_progress(
  edit self,
  engine: Engine,
  latest: Size,
  progress: Progress,
  now: Int,
) {
  if progress is not :released(_) { @history.moves[latest].arrived = now }
  base = Place.station(@region.crews[engine].base())
  match progress {
    :parked => {}
    :joined(fire) => @history.joined[fire].push(now)
    :turned_back(fire) =>
      @record_move(Move { engine, from: :fire(fire), to: base, reason: :turned_back, left: now })
    :released(fire) =>
      @record_move(Move { engine, from: :fire(fire), to: base, reason: :released, left: now })
  }
}

fn Simulation.record_move(edit self, move: Move) {
  @latest_moves[move.engine] = @history.moves.size
  @history.moves.push(move)
}

fn Simulation.give_orders(edit self, center: Size, now: Int, orders: Orders) {
  while @region.next_order(center, now, orders) is some(promise) {
    if promise.job is :service(_) { @last_job = max(@last_job, promise.due) }
    to: Place = match promise.job {
      :fire(fire) => :fire(fire)
      else => :station(promise.station() else panic("any other job ends in a station"))
    }

    @record_move(Move {
      engine: promise.stay.engine,
      from: :station(promise.stay.station),
      to,
      reason: :ordered(promise),
      left: now,
    })
  }
}

fn Simulation.run_center(edit self, center: Size, now: Int) {
  @give_orders(center, now, :for_services)
  @region.decide(center, now)
  @give_orders(center, now, :all)

  bulletin = @region.publish(center, now)
  outages = @plan.outages.filter(outage => outage.start <= now < outage.end)
  for to in 0..@region.centers.size {
    if to == center { continue }
    is_link_down = outages.any(outage => cuts(outage, center, to) or cuts(outage, to, center))
    @network.send(Envelope { to, message: :bulletin(bulletin) }, now, is_link_down)
  }
}

fn cuts(outage: Outage, one: Size, other: Size) -> Bool {
  outage.center == one and (outage.other is none or outage.other == other)
}

fn Simulation.record_gaps(edit self, now: Int) {
  proved require @has_recorded(now)

  for at, district in @plan.districts {
    is_covered = @region.centers[district.center].roster.is_covered(district)
    @history.gaps[at].record(now, not is_covered)
  }
}

spec fn Simulation.has_recorded(self, minutes: Int) -> Bool {
  @history.gaps.size == @plan.districts.size
    and every gaps in @history.gaps { gaps.was_uncovered.size == minutes }
}

// By the end of a minute, no engine that stands at home is due for a service. So none is left to
// do.
fn Simulation.is_over(self, now: Int) -> Bool {
  now >= @last_job and @is_everyone_home() and not @has_requests(now)
}

fn Simulation.is_everyone_home(self) -> Bool {
  @plan.engines.all(engine => {
    roster = @region.centers[engine.home.center].roster
    roster.standing.get(engine) is some(stay) and stay.is_at_home()
  })
}

// Whether a request is left anywhere, which could send a crew out again.
fn Simulation.has_requests(self, now: Int) -> Bool {
  @region.centers.any(center => center.knows_of_requests(now))
    or @network.carries_any(
      envelope => envelope.message is :bulletin(bulletin) and not bulletin.requests.is_empty()
    )
}
