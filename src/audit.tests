// Checks a run's moves against the rules in NOTES.md, slowly, and with none of the centers' code.
import ./messages { Promise }
import ./plan { District, Engine, Plan, Service, Station }
import ./simulation { History, Move, Place }

pub fn check_history(plan: Plan, history: History) {
  check_itineraries(plan, history)
  check_cover(plan, history)
  check_chains(plan, history)
  check_fires(plan, history)
  check_nearest(plan, history)
  check_queue(plan, history)
  check_services(plan, history)
  check_ending(plan, history)
}

// A run that stopped too soon would leave minutes out of the gaps.
fn check_ending(plan: Plan, history: History) {
  expect plan.fires.all(fire => fire.end < history.minutes)
  expect history.moves.all(move => (move.confirmed else move.left) < history.minutes)
}

pub const no_way = 1 << 40

// The quickest drive between each two stations, by Floyd and Warshall's algorithm.
pub fn all_drives(plan: Plan) -> List<List<Int>> {
  count = plan.stations.size
  var drives =
    List.filled_by(count, a => List.filled_by(count, b => if a == b { 0 } else { no_way }))
  for road in plan.roads {
    (a, b) = (road.from.index, road.to.index)
    drives[a][b] = min(drives[a][b], road.minutes)
    drives[b][a] = drives[a][b]
  }

  for via in 0..count {
    for a in 0..count {
      for b in 0..count {
        drives[a][b] = min(drives[a][b], drives[a][via] + drives[via][b])
      }
    }
  }

  drives
}

// The nearest station to a place, and how far past it the place is.
fn locate(plan: Plan, place: Place) -> (Int, Int) {
  match place {
    :station(station) => (station.index, 0)
    :fire(fire) => (plan.fires[fire].near.index, plan.fires[fire].distance)
  }
}

// Each engine makes one move at a time, from where the last one ended, and ends up at home.
fn check_itineraries(plan: Plan, history: History) {
  drives = all_drives(plan)
  for engine in plan.engines {
    home = Place.station(engine.home)
    var place = home, free_at = 0
    for move in history.moves.filter(move => move.engine == engine) {
      expect move.from == place and move.left >= free_at
      (from, from_past) = locate(plan, move.from)
      (to, to_past) = locate(plan, move.to)
      drive = if is_service(move) {
        next_booking(plan, history, engine, move.left)?.minutes else panic("it wasn't booked")
      } else {
        from_past + drives[from][to] + to_past
      }

      expect move.arrived == move.left + drive
      if is_loan(move) { expect drives[engine.home.index][to] <= plan.longest_move }

      place = move.to
      free_at = move.left + drive
      if place is :station(_) {
        confirmed = move.confirmed else panic("an arrival was never confirmed")
        expect confirmed > free_at
        free_at = confirmed
      }
    }

    expect place == home
  }
}

pub fn is_loan(move: Move) -> Bool {
  move.reason is :ordered(promise) and promise.job is :cover(_)
}

pub fn is_service(move: Move) -> Bool {
  move.reason is :ordered(promise) and promise.job is :service(_)
}

fn bookings_of(plan: Plan, engine: Engine) -> List<Service> {
  plan.services
    .filter(service => service.engine == engine)
    .sorted_by(service => (service.due, service.index))
}

// The first of the engine's bookings that hadn't begun before this minute.
fn next_booking(plan: Plan, history: History, engine: Engine, minute: Int) -> Service? {
  begun =
    history.moves.count(move => move.engine == engine and is_service(move) and move.left < minute)
  bookings_of(plan, engine).get(begun)
}

fn is_due(plan: Plan, history: History, engine: Engine, minute: Int) -> Bool {
  next_booking(plan, history, engine, minute) is some(service) and service.due <= minute
}

// Every booking is done once, in the first minute from the due one in which its engine counts at
// home. `check_itineraries` sees that it's done in full, with no other move meanwhile.
fn check_services(plan: Plan, history: History) {
  for engine in plan.engines {
    home = Place.station(engine.home)
    moves = history.moves.filter(move => move.engine == engine)
    expect moves.filter(is_service).map(asked)
      == bookings_of(plan, engine).map(service => Int(service.due))

    var counted_since = 0
    for move in moves {
      if is_service(move) {
        expect move.from == home
          and move.to == home
          and move.left == max(asked(move), counted_since)
      } else if move.from == home {
        expect not is_due(plan, history, engine, move.left)
      }

      counted_since = move.confirmed else move.left
    }
  }
}

// Required districts are 0, and those with no rank are 4.
pub fn rank_of(district: District) -> Int { district.rank.map(rank => Int(rank)) else 4 }

fn must_keep_cover(move: Move, district: District) -> Bool {
  :ordered(promise) = move.reason else return false
  match promise.job {
    :cover(cover) => rank_of(district) <= cover.rank
    :go_home => rank_of(district) < 4
    :fire(_) | :forced_return | :service(_) => false
  }
}

// `places` has the station where each engine counts, if any.
pub fn strength(plan: Plan, district: District, places: [Place?]) -> Int {
  plan.engines.count(
    engine => district.need.kinds.has(engine.kind)
      and district.stations.any(station => places[engine.index] == Place.station(station))
  )
}

// Replays the confirmations and departures. No loan or return costs a district an engine that it
// needs, and the gaps are the minutes that end with too few.
fn check_cover(plan: Plan, history: History) {
  var places: List<Place?> = plan.engines.map(engine => Place.station(engine.home))
  for now in 0..history.minutes {
    for move in history.moves {
      if move.confirmed == now { places[move.engine.index] = move.to }
    }

    for move in history.moves.filter(move => move.left == now) {
      before = plan.districts.map(district => strength(plan, district, places))
      places[move.engine.index] = none
      is_kept_from_service = move.to is :fire(_) and is_due(plan, history, move.engine, now)
      if is_kept_from_service or (is_loan(move) and move.from != :station(move.engine.home)) {
        // A crew that could have been spared isn't lent on, or sent to a fire when it's due.
        expect plan.districts.any(
          district => district.rank is not none
            and strength(plan, district, places) < min(before[district.index], district.need.count)
        )
      }

      for district in plan.districts {
        after = strength(plan, district, places)
        if must_keep_cover(move, district) and after < before[district.index] {
          expect after >= district.need.count
        }
      }
    }

    for district in plan.districts {
      is_short = strength(plan, district, places) < district.need.count
      gaps = history.gaps[district.index].periods.count(gap => gap.start <= now < gap.end)
      expect gaps == if is_short { 1 } else { 0 }
    }
  }
}

// Each loan is for a real gap or frees another engine, and is of use where it's sent. No more
// engines shift for one gap than the plan allows.
fn check_chains(plan: Plan, history: History) {
  for move in history.moves {
    :ordered(Promise { job: :cover(cover), .. }) = move.reason else continue
    heads_chain = meets_gap(plan, history, move)
    expect heads_chain or cover.relieves is not none
    expect chain_length(plan, history, move) + (if heads_chain { 0 } else { 1 })
      <= plan.longest_chain

    district = plan.districts[cover.district]
    expect district.need.kinds.has(move.engine.kind)
    expect if cover.relieves is none {
      rank_of(district) == cover.rank
    } else {
      rank_of(district) <= cover.rank
    }

    expect district.stations.has(cover.station)
      and not district.stations.any(station => move.from == :station(station))
    if cover.relieves is some(held) {
      expect district.stations.has(held.home) and district.need.kinds.has(held.kind)
    }
  }
}

fn asked(move: Move) -> Int {
  :ordered(Promise { asked: some(minute), .. }) = move.reason else panic("it was asked for")
  minute
}

fn rank_of_loan(loan: Move) -> Int {
  :ordered(Promise { job: :cover(cover), .. }) = loan.reason else panic("a loan gives cover")
  cover.rank
}

// Whether a district of the loan's rank, which it adds to, was uncovered while it was being asked
// for.
fn meets_gap(plan: Plan, history: History, loan: Move) -> Bool {
  plan.districts.any(
    district => rank_of(district) == rank_of_loan(loan)
      and district.need.kinds.has(loan.engine.kind)
      and district.stations.any(station => loan.to == :station(station))
      and history.gaps[district.index].periods.any(
        gap => gap.start <= loan.left and asked(loan) < gap.end
      )
  )
}

// Counts a loan, the relief that was sent for it while it waited, that one's relief, and so on. A
// relief that also met a gap heads a chain of its own, so the count stops there. One of
// another rank was sent for a chain that had to give the engine up.
fn chain_length(plan: Plan, history: History, loan: Move) -> Int {
  reliefs = history.moves.filter(
    move => move.reason is :ordered(Promise { job: :cover(cover), .. })
      and cover.relieves == loan.engine
      and cover.rank == rank_of_loan(loan)
      and asked(loan) <= asked(move)
      and move.left < loan.left
  )
  lengths = reliefs.map(relief => if meets_gap(plan, history, relief) {
    1
  } else {
    chain_length(plan, history, relief)
  })

  1 + (lengths.max() else 0)
}

fn was_turned_back(history: History, engine: Engine, fire: Size, minute: Int) -> Bool {
  history.moves.any(
    move => move.engine == engine
      and move.from == :fire(fire)
      and move.reason is :turned_back
      and move.left < minute
  )
}

// A fire is only sent its own types, and no engine twice. It keeps the first to come, up to its
// need, until it's out.
fn check_fires(plan: Plan, history: History) {
  for fire in plan.fires {
    sent = history.moves.filter(move => move.to == :fire(fire.index))
    expect sent.all(move => fire.need.kinds.has(move.engine.kind) and move.left >= fire.start)
    expect Set.of(sent.map(move => move.engine)).size == sent.size
    in_time = sent.filter_map(move => move.arrived).filter(time => time < fire.end).sorted()
    expect history.joined[fire.index] == in_time.first_items(fire.need.count)
    released =
      history.moves.filter(move => move.from == :fire(fire.index) and move.reason is :released)
    expect released.size == history.joined[fire.index].size
    expect released.all(move => move.left == fire.end)
  }
}

// A center may have stale news of others' engines, but not of its own. So when it asks for an
// engine for a fire, any nearer one of its own that would do is going to a fire too, or has been
// turned back by this one.
fn check_nearest(plan: Plan, history: History) {
  drives = all_drives(plan)
  for move in history.moves {
    (:station(from), :fire(index)) = (move.from, move.to) else continue
    fire = plan.fires[index]
    to_fire = drives[fire.near.index]
    for engine in plan.engines {
      station = left_by_fires(plan, history, engine, asked(move)) else continue
      if was_turned_back(history, engine, index, asked(move)) { continue }
      if station.center == fire.near.center and fire.need.kinds.has(engine.kind) {
        expect to_fire[station.index] >= to_fire[from.index]
      }
    }
  }
}

// No fire gets an engine while one that's ahead of it is short, and could use that engine or a
// nearer one. With several centers, the moves don't show which requests stood, so this only judges
// one.
fn check_queue(plan: Plan, history: History) {
  if plan.names.centers.size > 1 { return }
  drives = all_drives(plan)
  for move in history.moves {
    (:station(from), :fire(index)) = (move.from, move.to) else continue
    for ahead in plan.fires {
      if (ahead.start, ahead.index) >= (plan.fires[index].start, index) { continue }
      if ahead.end <= move.left or not ahead.need.kinds.has(move.engine.kind) { continue }
      drive = drives[ahead.near.index]
      if drive[from.index] == no_way { continue }
      sent = history.moves.filter(other => other.to == :fire(ahead.index))
      expect sent.count(other => other.left <= move.left) == ahead.need.count
      expect sent.all(
        other => other.left < move.left or drive[locate(plan, other.from).0] <= drive[from.index]
      )
    }
  }
}

// The station where this engine counted in this minute, unless a fire or a service then drew it.
fn left_by_fires(plan: Plan, history: History, engine: Engine, minute: Int) -> Station? {
  is_drawn = is_due(plan, history, engine, minute)
  latest = history.moves.last_where(
    move => move.engine == engine
      and (move.left < minute
        or (move.left == minute and (move.to is :fire(_) or (is_drawn and move.is_homeward()))))
  ) else return engine.home
  :station(station) = latest.to else return none
  if try latest.confirmed <= minute { station } else { none }
}

// Each minute, each center sends each other one a bulletin. This counts those that meet an outage.
pub fn bulletins_cut(plan: Plan, minutes: Int) -> Int {
  var cut = Set<(Int, Int, Int)>()
  for outage in plan.outages {
    for other in 0..plan.names.centers.size {
      if other == outage.center or (outage.other is some(named) and named != other) { continue }
      for minute in outage.start..min(outage.end, minutes) {
        cut.add((minute, outage.center, other))
        cut.add((minute, other, outage.center))
      }
    }
  }

  cut.size
}
