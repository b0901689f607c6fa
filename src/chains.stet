// What the links of a chain ask of each other. A link that moves first can take an engine from a
// district that a later one relies on, or bring one to it, so no link can be judged alone.
import ./plan { District, Engine, Station }

// One link: an engine's drive to give cover. If it stays within every district that
// relies on it, its arrival usually `frees_relief`, which then goes home.
pub data Shift { engine: Engine, from: Station, to: Station, frees_relief: Bool = false }

pub fn Shift.enters(self, district: District) -> Bool { district.is_served_by(@engine, @to) }

pub fn Shift.leaves(self, district: District) -> Bool { district.is_served_by(@engine, @from) }

pub fn Shift.adds_to(self, district: District) -> Bool {
  @enters(district) and not @leaves(district)
}

// A district must gain this many engines before a link can move. If that's negative, it can afford
// to lose some.
pub data Demand {
  district: Size,
  gain: Int,
  has_borrowed: Bool,
  next: Arrival = :just_in_time,
  needs_next: Bool = false,  // whether the next link must come to it, even if it needn't gain
}

// When the next link would arrive, for the one that makes a demand.
pub type Arrival =
  | just_in_time  // each engine that it frees leaves the district at once, up to that one
  | earlier
  | gone_again  // it will have been sent home by then

pub fn Demand.must_gain(self) -> Bool { @gain > 0 }

// The districts that won't let an engine go without a relief.
pub fn dependents(demands: [Demand]) -> List<Size> {
  demands.filter_map(demand => if demand.must_gain() { demand.district } else { none })
}

fn Demand.gains_from(self, shift: Shift, district: District) -> Int {
  if shift.enters(district) and @next != :gone_again { 1 } else { 0 }
}

// What the district must gain before this shift, for the demand to be met after it.
fn Demand.before(self, shift: Shift, district: District) -> Demand {
  leaves = shift.leaves(district)
  next: Arrival = match @next {
    :just_in_time => if leaves and shift.enters(district) { :just_in_time } else { :earlier }
    :earlier | :gone_again => if shift.frees_relief { :gone_again } else { :earlier }
  }

  gain = @gain - @gains_from(shift, district)
  Demand { ..self, gain: if leaves { gain + 1 } else { gain }, next, needs_next: false }
}

// A district with a borrowed crew can't keep an engine in hand while this shift is made elsewhere,
// since that crew would be sent home.
fn Demand.allows(self, shift: Shift, district: District) -> Bool {
  if @needs_next and not shift.enters(district) { return false }
  not @has_borrowed or @gain <= @gains_from(shift, district)
}

// The links that are waiting for the rest of their chain, and all that they demand of it.
pub data Ahead {
  engines: List<Engine> = [],  // with the one for the gap first
  demands: List<Demand> = [],
  began: Int? = none,  // when that one was asked for, if it has been
}

pub fn Ahead.is_older_than(self, other: Ahead) -> Bool {
  (some(began), some(other_began)) = (@began, other.began) else return false
  (began, @engines[0].index) < (other_began, other.engines[0].index)
}

// Adds an engine's own demands to those of the links that are waiting for it.
pub fn Ahead.demanding(self, demands: [Demand]) -> Ahead {
  Ahead { ..self, demands: @demands + demands }
}

// Whether this can be the next link.
pub fn Ahead.allows(self, shift: Shift, districts: [District]) -> Bool {
  not @engines.has(shift.engine)
    and @demands.all(demand => demand.allows(shift, districts[demand.district]))
}

// What's left for the links behind this one to do.
pub fn Ahead.past(self, shift: Shift, districts: [District]) -> Ahead {
  Ahead {
    engines: @engines + [shift.engine],
    demands: @demands.map(demand => demand.before(shift, districts[demand.district])),
    began: @began,
  }
}

// Whether these links would finish the chain. Each is the relief of the one before.
pub fn Ahead.is_met_by(self, shifts: [Shift], districts: [District]) -> Bool {
  // No engine that's ahead is needed again, and each district ends up with what it demanded.
  claim if result {
    every shift in shifts { not @engines.has(shift.engine) }
  }

  claim if result {
    every demand in @demands {
      shifts.count(shift => shift.enters(districts[demand.district]))
        >= demand.gain + shifts.count(shift => shift.leaves(districts[demand.district]))
    }
  }

  not shifts.any(shift => @engines.has(shift.engine)) and @demands.all(demand => {
    district = districts[demand.district]
    var left = demand
    for at, shift in shifts {
      invariant left.gain + shifts[..at].count(done => done.enters(district))
        >= demand.gain + shifts[..at].count(done => done.leaves(district))

      if not left.allows(shift, district) { return false }
      left = left.before(shift, district)
    }

    left.gain <= 0
  })
}

// Whether some type and some station would suit every district that still has to gain an engine.
pub fn Ahead.could_be_met_by_one(self, districts: [District]) -> Bool {
  unmet = dependents(@demands)
  first = districts[unmet.first() else return true]
  @demands.all(demand => demand.gain <= 1)
    and first.need.kinds.any(kind => unmet.all(index => districts[index].need.kinds.has(kind)))
    and first.stations.any(station => unmet.all(index => districts[index].stations.has(station)))
}
