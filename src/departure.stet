// What it would take for one of our engines to leave and give cover. It can go if its districts can
// do without it, and otherwise it needs a relief. `answer` has that rule, and its exceptions
// follow.
import ./agenda { Agenda }
import ./chains { Ahead, Demand, dependents }
import ./messages { Chain, Inbound, Terms }
import ./plan { District, Rank, lowest_rank }
import ./roster { Stay }
import ./search { Choice, Search }
import ./situation { Situation }

pub type Departure {
  situation: read Situation,
  agenda: read Agenda,
  stay: read Stay,
  rank: Rank,
  ahead: read Ahead,
  demands: List<Demand>,  // of each of its districts that ranks as high as the move
}

pub fn Departure.new(
  situation: Situation,
  agenda: Agenda,
  stay: Stay,
  rank: Rank,
  ahead: Ahead,
) -> Departure {
  var demands = List<Demand>()
  for district in situation.roster.districts_at(stay.station) {
    if district.ranks_as_high_as(rank) and district.is_served_by(stay.engine, stay.station) {
      demands.push(demand_of(situation, agenda, district, rank, ahead))
    }
  }

  Departure { situation, agenda, stay, rank, ahead, demands }
}

// What the district must gain before one of its engines can go, once the others that we've accepted
// have gone. An engine that we've only asked for adds nothing here, since it may itself be waiting
// for this one.
fn demand_of(
  situation: Situation,
  agenda: Agenda,
  district: District,
  rank: Rank,
  ahead: Ahead,
) -> Demand {
  staying = agenda.outlook.tally(district)
  held = agenda.still_counted_in(district, rank, ahead)

  // A crew that's forced home frees the one that covered for it. If it freed another engine for a
  // loan, the deadlock could form again around that one.
  forced = if staying.borrowed > 0 { situation.forced_returns_to(district) } else { 0 }
  Demand {
    district: district.index,
    // A district that's short already asks for the rest itself.
    gain: min(1, district.need.count + 1 + forced - staying.engines - held),
    has_borrowed: staying.borrowed > 0,
  }
}

pub type Answer = not_now | without_relief | with_relief(relief: Choice, district: Size)

// Whether we can agree to the loan, if any relief may take this many moves.
pub fn Departure.answer(self, most_moves: Int) -> Answer {
  claim if result is :with_relief(relief, _) { relief.reliefs.size < most_moves }

  if not @stay.is_at_home() {
    return if @can_lend_on() { :without_relief } else { :not_now }
  }

  if not @needs_relief() {
    return @relieved_by(@relief_worth_keeping(most_moves) else return :without_relief)
  }

  relief = @search(@demands_on_relief(), most_moves).best() else return :not_now
  if @would_waste(relief) { :not_now } else { @relieved_by(relief) }
}

// The same rule, as an offer to whoever may want the engine.
pub fn Departure.terms(self, arriving: [Inbound]) -> Terms {
  if not @stay.is_at_home() and not @can_lend_on() { return :fires_only }
  if not @needs_relief() {
    return :available(
      [Chain { wait: @situation.minutes_until_spare(@stay, @rank, arriving) }],
      [],
      [],
    )
  }

  // Whoever wants the engine may have too few moves left for the quickest chain.
  demands = @demands_on_relief()
  var search = @search(demands, @agenda.longest_chain - 1), chains = List<Chain>()
  while search.best() is some(relief) {
    chains.push(relief.as_relief())
    search.most_moves = relief.moves() - 1
  }

  if chains.is_empty() { return :fires_only }
  for_any_rank = Departure.new(@situation, @agenda, @stay, lowest_rank, @ahead)
  :available(chains, demands, dependents(for_any_rank.demands))
}

fn Departure.needs_relief(self) -> Bool { @demands.any(demand => demand.must_gain()) }

// A borrowed crew takes no relief, so it's lent on at once or not at all.
fn Departure.can_lend_on(self) -> Bool {
  not @needs_relief() and @situation.roster.can_lend(@stay, @rank)
}

fn Departure.district(self, index: Size) -> read District { @situation.plan.districts[index] }

fn Departure.search(self, demands: [Demand], most_moves: Int) -> Search {
  Search.for_relief(@situation, @agenda, @stay, @rank, demands, @ahead, most_moves)
}

// The relief is said to cover the first district that it adds to, and by choice one that needs it.
fn Departure.relieved_by(self, take relief: Choice) -> Answer {
  district = (dependents(@demands) + @demands.map(demand => demand.district)).first_where(
    index => relief.shift.adds_to(@district(index))
  ) else panic("a relief adds to one of the held engine's districts")
  :with_relief(relief, district)
}

// The exceptions below all keep a relief from coming only to be sent home as spare.

// An engine that needs a relief can't also count on an arrival that would make a borrowed crew
// spare, unless the relief comes to that district too. Whichever came first would be sent home.
fn Departure.demands_on_relief(self) -> List<Demand> {
  roster = @situation.roster
  @demands.map(demand => Demand {
    ..demand,
    needs_next: not demand.must_gain()
      and demand.has_borrowed
      and roster.relies_on(@stay, @district(demand.district))
      and @agenda.outlook.will_have_spare_crew(roster, @district(demand.district)),
  })
}

// An engine that needs no relief keeps one that it has asked for, if it can't go yet and is
// counting on several others that don't arrive together. The first of those might be sent home.
fn Departure.relief_worth_keeping(self, most_moves: Int) -> Choice? {
  roster = @situation.roster
  if roster.can_spare_for(@stay, @rank) { return none }
  unsure = @demands.filter(
    demand => demand.has_borrowed or roster.relies_on(@stay, @district(demand.district))
  )
  is_one_enough = @situation.due_soon().any(
    inbound => unsure.all(
      demand => @district(demand.district).is_served_by(inbound.stay.engine, inbound.stay.station)
    )
  )
  if is_one_enough { none } else { @search(@demands, most_moves).best_renewal() }
}

// If a new relief would be wasted now, the request is left for a later minute.
fn Departure.would_waste(self, relief: Choice) -> Bool {
  relief.asked is none and (@is_too_early(relief) or @waits_on_higher_chain())
}

// Whether the engine is counting on another that's due in a district, and its relief would be there
// sooner without helping that district. The relief would then be spare, unless it filled a gap.
fn Departure.is_too_early(self, relief: Choice) -> Bool {
  Situation { roster, now, .. } = @situation
  shift = relief.shift
  if roster.districts_at(shift.to)
      .any(district => shift.enters(district) and not roster.is_covered(district)) {
    return false
  }

  @demands.any(demand => {
    district = @district(demand.district)
    not demand.must_gain()
      and not shift.enters(district)
      and roster.relies_on(@stay, district)
      and not @situation.due_soon().any(
        inbound => inbound.due - now <= relief.minutes
          and district.is_served_by(inbound.stay.engine, inbound.stay.station)
      )
  })
}

// Whether a district only needs this engine's relief once another has gone to a higher gap, and
// that one is still waiting for its own. Whichever relief came first would be spare. The higher
// chain may be what made the lower gap, so it would be spoiled each time that it was begun.
fn Departure.waits_on_higher_chain(self) -> Bool {
  roster = @situation.roster
  dependents(@demands).any(index => {
    district = @district(index)
    not roster.relies_on(@stay, district)
      and @agenda.accepted.any(
        held => held.job is :cover(cover)
          and cover.rank < @rank
          and district.is_served_by(held.stay.engine, held.stay.station)
          and not roster.can_spare_for(held.stay, cover.rank)
      )
  })
}
