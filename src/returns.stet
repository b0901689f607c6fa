// Finds the spare crew whose return would do a loan's job. If the loan were made and kept that crew
// away, two crews could end up in each other's stations, or several in a ring.
import ./chains { Shift }
import ./messages { Purpose }
import ./plan { District, Engine, Rank, lowest_rank }
import ./roster { Stay }
import ./situation { Situation }

// The job is done this many minutes after the crew sets off for home, once each of those that it
// `frees` has gone home in turn.
pub data Return { crew: Stay, frees: List<Engine> = [], minutes: Int }

// Of these crews, the one whose return would do the job soonest. The other `spare` ones go home
// too, if they still can.
pub fn find(situation: Situation, crews: [Stay], spare: [Stay], purpose: Purpose) -> Return? {
  claim if result is some(found) { crews.has(found.crew) }
  claim every crew in crews {
    if situation.plan.districts.get(purpose.gap) is some(gap) and way_home(crew).adds_to(gap) {
      result is not none
    }
  }

  if crews.is_empty() { return none }
  forecast = Forecast.new(situation)
  crews
    .filter_map(crew => {
      // It may take the other spare crews too, though they could also go in place of one it frees.
      var tried = Set<Engine>(), tried_with_others = Set<Engine>()
      forecast.follow(purpose, crew, [], edit tried)
        else forecast.follow(purpose, crew, spare, edit tried_with_others)
    })
    .min_by(found => found.minutes)
}

// In how many minutes the job would be done, if a return will take the place of this engine's loan
// once those on the road have come.
pub fn foresee(situation: Situation, lent: Stay, purpose: Purpose) -> Int? {
  bulletin = try situation.news.current(lent.station.center, situation.now)
  if bulletin.due_soon.is_empty() { return none }

  // The loan would keep a crew in a district that will have just one engine to spare.
  forecast = Forecast.new(situation)
  tight = situation.districts_of(lent).filter(
    district => bulletin.borrowed.any(
      (_, crew) => district.is_served_by(crew.stay.engine, crew.stay.station)
    ) and forecast.serving(district).size == district.need.count + 1
  )
  kept = forecast.spare_crews(tight).filter(crew => crew != lent)
  found = try find(situation, kept, kept, purpose)

  // An engine that can be lent before the crew is spare doesn't wait for it.
  holding_crew = situation.relying_on(found.crew, lowest_rank)
  holding_lent = situation.relying_on(lent, purpose.rank)
  if holding_lent.is_empty() and not holding_crew.is_empty() { return none }
  arrivals = (holding_crew + holding_lent).flat_map(district => situation.due_in(district))
  max(0, arrivals.map(inbound => inbound.due - situation.now).max() else 0) + found.minutes
}

// Whether the gap will still be short once the engines on the road have come.
pub fn is_still_wanted(situation: Situation, purpose: Purpose) -> Bool {
  gap = situation.plan.districts[purpose.gap]
  Forecast.new(situation).serving(gap).size < gap.need.count
}

// Where the engines will stand once those on the road have come, as far as we've heard. Those that
// we've `moved`, really or in thought, may be somewhere else in the bulletins.
data Forecast { situation: Situation, moved: Map<Engine, Stay> }

fn Forecast.new(situation: Situation) -> Forecast {
  moved = situation.promises.filter_map((engine, promise) => {
    if promise.due < situation.now or promise.job is :service(_) { return none }
    (engine, try promise.inbound()?.stay)
  })

  Forecast { situation, moved: Map.of_pairs(moved) }
}

// How this crew's return would do the job, with any that follow from it. No crew is `tried`
// twice, since overlapping districts could free the same ones in a great many orders.
fn Forecast.follow(
  self,
  purpose: Purpose,
  crew: Stay,
  spare: [Stay],
  edit tried: Set<Engine>,
) -> Return? {
  claim if result is some(found) { found.crew == crew }
  claim if @situation.plan.districts.get(purpose.gap) is some(gap) and way_home(crew).adds_to(gap) {
    result is not none
  }

  tried.add(crew.engine)
  home = way_home(crew)
  drive = @situation.times.between(home.from, home.to)
  if home.adds_to(@situation.plan.districts[purpose.gap]) { return Return { crew, minutes: drive } }

  next = @after_returns(crew, spare)
  gaining = @situation.districts_of(at_home(crew)).filter(district => home.adds_to(district))
  if gaining.any(district => next.frees_held(purpose, district)) {
    return Return { crew, minutes: drive }
  }

  freed = next.spare_crews(gaining)
  rests = freed.filter_map(other => {
    if tried.has(other.engine) { return none }
    next.follow(purpose, other, if spare.is_empty() { spare } else { freed }, edit tried)
  })

  // An arrival takes a minute to confirm.
  rest = try rests.min_by(rest => rest.minutes)
  Return { crew, frees: [rest.crew.engine] + rest.frees, minutes: drive + 1 + rest.minutes }
}

fn way_home(crew: Stay) -> Shift {
  Shift { engine: crew.engine, from: crew.station, to: crew.engine.home }
}

fn at_home(crew: Stay) -> Stay { Stay { ..crew, station: crew.engine.home } }

// Sends the first crew home, and then each of the others that can still be spared.
fn Forecast.after_returns(self, first: Stay, others: [Stay]) -> Forecast {
  var leaving: List<Stay> = [first]
  for crew in others {
    if not leaving.has(crew) and @can_spare(crew, lowest_rank, leaving) { leaving.push(crew) }
  }

  var next = copy self
  for crew in leaving { next.moved[crew.engine] = at_home(crew) }
  next
}

// Whether an engine that this district has been holding for the chain can now go.
fn Forecast.frees_held(self, purpose: Purpose, district: District) -> Bool {
  district.ranks_as_high_as(purpose.rank)
    and @serving(district)
      .any(stay => purpose.held.has(stay.engine) and @can_spare(stay, purpose.rank))
}

fn Forecast.spare_crews(self, districts: [District]) -> List<Stay> {
  districts
    .flat_map(district => @serving(district))
    .filter(stay => not stay.is_at_home() and @can_spare(stay, lowest_rank))
}

// Whether no district of this rank or higher would rely on the engine, once some others had gone.
fn Forecast.can_spare(self, stay: Stay, rank: Rank, gone: [Stay] = []) -> Bool {
  @situation.districts_of(stay).all(
    district => not district.ranks_as_high_as(rank)
      or @serving(district).count(other => not gone.has(other)) > district.need.count
  )
}

fn Forecast.serving(self, district: District) -> List<Stay> {
  heard =
    @situation.standing_in(district) + @situation.due_in(district).map(inbound => inbound.stay)
  heard.filter(stay => not @moved.has(stay.engine))
    + @moved.values().filter(stay => district.is_served_by(stay.engine, stay.station))
}
