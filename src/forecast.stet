// Where the engines will stand, in any center, once those on the road have come. It only looks at
// the districts that it's asked about, and remembers them, since a search asks over and over.
import ./messages { Inbound }
import ./plan { District, Engine, Rank, Station, lowest_rank, required_rank }
import ./roster { Stay }
import ./situation { Situation }

pub type Forecast {
  pub readonly situation: Situation,
  sent: Map<Engine, Stay>,  // by us, which the other centers' bulletins may not show yet
  by_district: Map<Size, List<Stay>> = Map(),
  by_place: Map<(Station, Size), List<Size>> = Map(),  // the districts that count a type there
}

// Crews that are supposed to have gone home, and what each district would gain or lose by that.
pub data Changes { gone: List<Engine> = [], gains: Map<Size, Int> = Map() }

pub fn Forecast.new(situation: Situation) -> Forecast {
  sent = situation.promises.filter_map((engine, promise) => {
    if promise.due < situation.now or promise.job is :service(_) { return none }
    (engine, try promise.inbound()?.stay)
  })

  Forecast { situation, sent: Map.of_pairs(sent) }
}

// The required and ranked districts that count this engine.
pub fn Forecast.districts_of(edit self, stay: Stay) -> List<Size> {
  situation = @situation
  @by_place.get_or_insert_by(
    (stay.station, stay.engine.kind),
    () => districts_counting(situation, stay).map(district => district.index),
  )
}

// Those that this crew's return would add to.
pub fn Forecast.gaining_from(edit self, crew: Stay) -> List<Size> {
  leaving = @districts_of(crew)
  @districts_of(at_home(crew)).filter(index => not leaving.has(index))
}

fn at_home(crew: Stay) -> Stay { Stay { ..crew, station: crew.engine.home } }

fn Forecast.look_at(edit self, index: Size) {
  if @by_district.has(index) { return }
  district = @situation.plan.districts[index]
  heard = heard_standing_in(@situation, district)
    + heard_due_in(@situation, district).map(inbound => inbound.stay)
  @by_district[index] = heard.filter(stay => not @sent.has(stay.engine))
    + @sent.values().filter(stay => district.is_served_by(stay.engine, stay.station))
}

pub fn Forecast.stay_in(edit self, district: Size, engine: Engine) -> Stay? {
  @look_at(district)
  @by_district[district].first_where(stay => stay.engine == engine)
}

// How many more engines the district would have than it needs.
pub fn Forecast.surplus(edit self, district: Size, changes: Changes) -> Int {
  @look_at(district)
  @by_district[district].size
    + (changes.gains.get(district) else 0)
    - @situation.plan.districts[district].need.count
}

// Whether no district of this rank or higher will rely on the engine.
pub fn Forecast.will_be_spare(edit self, stay: Stay, rank: Rank, changes: Changes) -> Bool {
  @districts_of(stay).all(
    index => not @situation.plan.districts[index].ranks_as_high_as(rank)
      or @surplus(index, changes) > 0
  )
}

// The borrowed crews in these districts that will be spare, though perhaps not all together.
pub fn Forecast.future_spare_crews(edit self, districts: [Size], changes: Changes) -> List<Stay> {
  var crews = List<Stay>()
  for index in districts {
    if @surplus(index, changes) <= 0 { continue }
    for stay in @by_district[index] {
      if not (stay.is_at_home() or changes.gone.has(stay.engine)) { crews.push_unique(stay) }
    }
  }

  crews.filter(crew => @will_be_spare(crew, lowest_rank, changes))
}

// Supposes that the first crew goes home, and with it each of the others that can still be spared.
pub fn Forecast.send_home(
  edit self,
  take changes: Changes,
  first: Stay,
  others: [Stay],
) -> Changes {
  var leaving = List<Stay>()
  for crew in [first] + others {
    if leaving.has(crew) or (crew != first and not @will_be_spare(crew, lowest_rank, changes)) {
      continue
    }

    leaving.push(crew)
    changes.gone.push(crew.engine)
    for index in @districts_of(crew) { changes.gains.get_or_insert(index, 0) -= 1 }
  }

  for crew in leaving {
    for index in @districts_of(at_home(crew)) { changes.gains.increment(index) }
  }

  changes
}

// The districts of this rank or higher, in any center, that hold the engine back until those on the
// road have come.
pub fn holding_meanwhile(situation: Situation, stay: Stay, rank: Rank) -> List<District> {
  districts_counting(situation, stay).filter(
    district => district.ranks_as_high_as(rank)
      and heard_standing_in(situation, district).count(other => other != stay) < district.need.count
  )
}

// How long it will be until the engines that are due soon in these districts have all come.
pub fn minutes_until_arrivals(situation: Situation, districts: [District]) -> Int {
  arrivals = districts.flat_map(district => heard_due_in(situation, district))
  max(0, arrivals.map(inbound => inbound.due - situation.now).max() else 0)
}

fn districts_counting(situation: Situation, stay: Stay) -> List<District> {
  situation.plan.districts.filter(
    district => district.center == stay.station.center
      and district.rank is not none
      and district.is_served_by(stay.engine, stay.station)
  )
}

// The engines that count for a district. Another center's are those of its last bulletin.
fn heard_standing_in(situation: Situation, district: District) -> List<Stay> {
  Situation { roster, news, now, .. } = situation
  if district.center == news.center {
    return roster.standing.filter_map(
      (_, stay) => if district.is_served_by(stay.engine, stay.station) { stay } else { none }
    )
  }

  Set.of(district.stations)
    .keys()
    .flat_map(station => news.offers_at(station, required_rank, now).map(offer => offer.stay))
    .filter(
      stay => district.is_served_by(stay.engine, stay.station) and not situation.has_ended(stay)
    )
}

// Likewise, those that are due there soon.
fn heard_due_in(situation: Situation, district: District) -> List<Inbound> {
  all: List<Inbound> = if district.center == situation.news.center {
    situation.due_soon()
  } else {
    situation.news.current(district.center, situation.now)?.due_soon else []
  }

  all.filter(inbound => district.is_served_by(inbound.stay.engine, inbound.stay.station))
}
