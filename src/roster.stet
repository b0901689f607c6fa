// One center's record of the engines that stand in its stations. Only these count as cover, and
// only these can be given an order.
import ./plan { District, Engine, Plan, Rank, Station, lowest_rank }

// An engine's time in a station. Its trips are numbered, and `trip` is the one that brought it
// there, or 0 for where it began. Its crew also says how many `services` it has had, so that any
// center can tell when the next is due, and which fires have turned it back.
pub data Stay {
  engine: Engine,
  station: Station,
  trip: Size,
  services: Size = 0,
  turned_back_by: List<Size> = [],
}

pub fn Stay.is_at_home(self) -> Bool { @station == @engine.home }

pub type Roster {
  pub readonly districts: List<District>,    // those that are required or ranked
  by_station: Map<Station, List<District>>,  // the same, under each of their stations
  pub readonly own_engines: List<Engine>,    // those whose home is one of its stations
  pub readonly standing: Map<Engine, Stay> = Map(),
  pub readonly latest_trips: Map<Engine, Size> = Map(),  // remembered after the engine has left
}
  claim every engine, stay in @standing {
    stay.engine == engine and @latest_trips.get(engine) == stay.trip
  }

pub spec fn Roster.strength(self, district: District) -> Int {
  @standing.values().count(
    stay => district.stations.has(stay.station) and district.need.kinds.has(stay.engine.kind)
  )
}

// No district of this rank or higher has been left short, and none that was already short has lost
// an engine.
pub spec fn keeps_cover(before: Roster, after: Roster, rank: Rank) -> Bool {
  every district in before.districts {
    if district.rank is some(own) and own <= rank {
      after.strength(district) >= min(before.strength(district), district.need.count)
    }
  }
}

// The crew shares a district with the lent engine, which can't do without both.
pub spec fn Roster.is_kept_by(self, crew: Stay, lent: Stay) -> Bool {
  crew != lent and any district in @districts {
    district.is_served_by(lent.engine, lent.station)
      and district.is_served_by(crew.engine, crew.station)
      and @strength(district) - 1 <= district.need.count
  }
}

pub fn Roster.new(plan: Plan, center: Size) -> Roster {
  claim result.standing.is_empty() and result.latest_trips.is_empty()
  claim every district in plan.districts {
    result.districts.has(district) == (district.center == center and district.rank is not none)
  }

  ours = plan.districts.filter(district => district.center == center and district.rank is not none)
  Roster {
    by_station: index_by_station(ours),
    districts: ours,
    own_engines: plan.engines.filter(engine => engine.home.center == center),
  }
}

fn index_by_station(districts: [District]) -> Map<Station, List<District>> {
  var index = Map<Station, List<District>>()
  for district in districts {
    for station in Set.of(district.stations) { index.get_or_insert(station, []).push(district) }
  }

  index
}

pub fn Roster.districts_at(self, station: Station) -> [District] {
  @by_station.get(station) else []
}

pub fn Roster.engines_for(self, district: District) -> Int {
  claim result == @strength(district)

  @standing.count((_, stay) => district.is_served_by(stay.engine, stay.station))
}

// This is asked of every district in every minute, so it stops counting once it has enough.
pub fn Roster.is_covered(self, district: District) -> Bool {
  claim result == (@strength(district) >= district.need.count)

  var missing: Int = district.need.count
  for _, stay in @standing {
    if missing <= 0 { return true }
    if district.is_served_by(stay.engine, stay.station) { missing -= 1 }
  }

  missing <= 0
}

// These districts' own engines that aren't standing at home.
pub fn Roster.away_from(self, districts: [District]) -> List<Engine> {
  @own_engines.filter(
    engine => districts.any(district => district.is_served_by(engine, engine.home))
      and @standing.get(engine)?.station != engine.home
  )
}

pub fn Roster.holds(self, stay: Stay) -> Bool { @standing.get(stay.engine) == stay }

// Whether this trip of the engine, or a later one, is known to have ended here.
pub fn Roster.has_confirmed(self, engine: Engine, trip: Size) -> Bool {
  @latest_trips.get(engine) is some(latest) and latest >= trip
}

// Takes a crew's report that it has arrived, and returns whether that was news. A repeated or late
// report is ignored, since the engine may have left again.
pub fn Roster.confirm(edit self, stay: Stay) -> Bool {
  claim result == not (old self).has_confirmed(stay.engine, stay.trip)
  claim if result { @holds(stay) } else { identical(self, old self) }

  if @has_confirmed(stay.engine, stay.trip) { return false }
  @latest_trips[stay.engine] = stay.trip
  @standing[stay.engine] = stay
  true
}

pub fn Roster.relies_on(self, stay: Stay, district: District) -> Bool {
  district.is_served_by(stay.engine, stay.station) and @engines_for(district) <= district.need.count
}

// The districts of this rank or higher that would rely on the engine, once some others had gone.
pub fn Roster.relying_on(self, stay: Stay, rank: Rank, gone: [Stay]) -> List<District> {
  @districts_at(stay.station).filter(
    district => district.ranks_as_high_as(rank)
      and district.is_served_by(stay.engine, stay.station)
      and @engines_for(district)
          - gone.count(other => district.is_served_by(other.engine, other.station))
        <= district.need.count
  )
}

// Whether only districts below this rank, if any, rely on the engine.
pub fn Roster.can_spare_for(self, stay: Stay, rank: Rank) -> Bool {
  @holds(stay)
    and not @districts.any(
      district => district.ranks_as_high_as(rank) and @relies_on(stay, district)
    )
}

pub fn Roster.can_spare(self, stay: Stay) -> Bool { @can_spare_for(stay, lowest_rank) }

// The borrowed crews that could be spared, though perhaps not all together.
pub fn Roster.spare_crews(self) -> List<Stay> {
  claim every crew in result { @can_spare(crew) }
  claim every _, stay in @standing {
    if not stay.is_at_home() and @can_spare(stay) { result.has(stay) }
  }

  @standing.filter_map((_, stay) => if not stay.is_at_home() and @can_spare(stay) {
    stay
  } else {
    none
  })
}

// A borrowed crew that can be spared altogether isn't lent on, since it goes home first.
pub fn Roster.can_lend(self, stay: Stay, rank: Rank) -> Bool {
  @can_spare_for(stay, rank) and (stay.is_at_home() or not @can_spare(stay))
}

// Lets an engine go, whether or not a district relies on it.
pub fn Roster.release(edit self, stay: Stay) {
  proved require @holds(stay)
  claim not @standing.has(stay.engine)

  // `can_spare_for` is exact: it allows every departure that keeps the cover, and no other.
  claim every rank: Rank {
    (old self).can_spare_for(stay, rank) == keeps_cover(old self, self, rank)
  }

  claim every _, crew in @standing {
    if (old self).can_spare(crew) and not (old self).is_kept_by(crew, stay) { @can_spare(crew) }
  }

  _ = @standing.swap_remove(stay.engine)
}
