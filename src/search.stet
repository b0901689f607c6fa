// Finds the engine that could reach a district soonest, from what the centers have offered. For a
// gap, gap_search.stet sets up the search.
import ./agenda { Agenda }
import ./chains { Ahead, Demand, Shift, dependents }
import ./messages { Chain, Cover, Offer, Request, Terms }
import ./plan { District, Engine, Rank, Station, lowest_rank }
import ./roster { Stay }
import ./situation { Situation }
import ./travel { Approach }

// Every chain of up to this many moves is found. Each move more would multiply the work by the
// number of engines within a drive of a station.
pub const sure_moves = 4

const ready: List<Chain> = [Chain { wait: 0 }]

pub data Search {
  situation: Situation,
  agenda: read Agenda,
  // The engine must serve these districts: the gap's, or those that rely on the held engine.
  districts: List<Size>,
  held: Engine?,
  rank: Rank,
  ahead: Ahead,
  most_moves: Int,
  // For how many links in turn we may look past the chains on offer, if those don't suit.
  depth: Int,
  is_trial: Bool = false,  // whether we're doing that, for an engine that we haven't chosen yet
  ruled_out: List<Stay> = [],
}

pub fn Search.for_relief(
  situation: Situation,
  agenda: Agenda,
  held: Stay,
  rank: Rank,
  demands: [Demand],
  ahead: Ahead,
  most_moves: Int,
) -> Search {
  Search {
    situation,
    agenda,
    districts: dependents(demands),
    held: held.engine,
    rank,
    ahead: ahead.demanding(demands),
    most_moves,
    depth: sure_moves - 2,
  }
}

// An engine that could make this shift, and arrive in some minutes. If we've asked for that
// already, `asked` says when.
pub data Choice {
  stay: Stay,
  shift: Shift,
  minutes: Int,
  reliefs: List<Shift>,
  asked: Int?,
  ahead: Ahead,  // what its reliefs must do
}

pub fn Choice.moves(self) -> Int { @reliefs.size + 1 }

// The chain that frees the engine which this one relieves.
pub fn Choice.as_relief(self) -> Chain { Chain { wait: @minutes, reliefs: [@shift] + @reliefs } }

// Whether an engine must add to all of the districts, or may leave some to the links behind it.
type Help = full | partial

// An earlier request stands if it can. Otherwise this is the engine that would be there soonest.
pub fn Search.best(self) -> Choice? {
  claim if result is some(choice) { choice.reliefs.size < @most_moves }

  if @most_moves < 1 { return none }
  var best = @best_renewal()
  if best is not none or @is_hopeless() { return best }

  @consider_full_help(edit best)
  if best is none and @districts.size > 1 and @most_moves > 1 {
    for at, district in @districts {
      @consider_new(edit best, district, :partial, @districts[..at])
    }
  }

  best
}

// The engine that would be there soonest, if it beats this choice.
pub fn Search.better_than(self, choice: Choice) -> Choice? {
  var best: Choice? = choice
  @consider_full_help(edit best)
  if best == choice { none } else { best }
}

// Whether one move is left, and no engine could do all that's demanded of it. In a city, nearly
// every trial is of this kind.
fn Search.is_hopeless(self) -> Bool {
  @is_trial and @most_moves == 1 and not @ahead.could_be_met_by_one(@situation.plan.districts)
}

// The best of our earlier requests that can be renewed.
pub fn Search.best_renewal(self) -> Choice? {
  claim if result is some(choice) { choice.reliefs.size < @most_moves }

  var best: Choice? = none
  for request in @situation.news.own_requests() { @consider_again(edit best, request) }
  best
}

pub fn Search.renew(self, request: Request) -> Choice? {
  claim if result is some(choice) { choice.reliefs.size < @most_moves }

  var best: Choice? = none
  @consider_again(edit best, request)
  best
}

fn Search.district(self, index: Size) -> read District { @situation.plan.districts[index] }

fn shift_of(stay: Stay, to: Station) -> Shift {
  Shift { engine: stay.engine, from: stay.station, to }
}

fn Search.help_of(self, shift: Shift) -> Help? {
  match @districts.count(index => shift.adds_to(@district(index))) {
    0 => none
    count if count == @districts.size => :full
    else => :partial
  }
}

fn Search.consider_again(self, edit best: Choice?, request: Request) {
  claim best == old best or (best is some(choice) and choice.reliefs.size < @most_moves)

  :cover(cover) = request.job else return
  stay = request.stay
  if request.yields_to(@rank) { return }
  if @help_of(shift_of(stay, cover.station)) is none and not @is_under_way(stay, cover) { return }
  if @situation.news.request_for(stay)?.job != request.job { return }
  offer = @situation.offer_of(stay, @rank) else return
  drive = @situation.times.between(stay.station, cover.station)
  @consider(edit best, offer, cover.station, drive, request.asked)
}

// Whether this relief is being held for our engine. The links behind it can give a district an
// engine in hand for a while, so that the relief seems of no use until the next one moves.
fn Search.is_under_way(self, stay: Stay, cover: Cover) -> Bool {
  @held is some(held)
    and cover.relieves == held
    and @situation.offer_of(stay, @rank)?.terms is some(:held_for(agreed))
    and agreed.relieves == held
}

// Looks at the engines that would add to all of the districts, and so to the smallest.
fn Search.consider_full_help(self, edit best: Choice?) {
  claim best == old best or (best is some(choice) and choice.reliefs.size < @most_moves)

  smallest = @districts.min_by(index => @district(index).stations.size)
    else panic("a search is for a district")
  @consider_new(edit best, smallest, :full)
  @consider_borrowed(edit best, smallest)
}

// One drive can lead into several districts, so this skips those into any that we've `tried`.
fn Search.consider_new(self, edit best: Choice?, district: Size, help: Help, tried: [Size] = []) {
  claim best == old best or (best is some(choice) and choice.reliefs.size < @most_moves)

  for Approach { from, to, minutes } in @situation.times.to_district(district) {
    if best is some(choice) and choice.minutes < minutes { continue }
    if tried.any(other => @district(other).is_entered(from, to)) { continue }
    for offer in @situation.news.offers_at(from, @rank, @situation.now) {
      if offer.stay.is_at_home() and @is_candidate(offer, to, help) {
        @consider(edit best, offer, to, minutes, none)
      }
    }
  }
}

// Looks at the crews that could be lent on, wherever they stand. Their homes must be in reach.
fn Search.consider_borrowed(self, edit best: Choice?, district: Size) {
  claim best == old best or (best is some(choice) and choice.reliefs.size < @most_moves)

  if @situation.news.lendable.is_empty() or @rank == lowest_rank { return }
  for to in @district(district).stations {
    @consider_crews_of(edit best, to, to)
    for home, _ in @situation.times.to_station(to) { @consider_crews_of(edit best, home, to) }
  }
}

fn Search.consider_crews_of(self, edit best: Choice?, home: Station, to: Station) {
  claim best == old best or (best is some(choice) and choice.reliefs.size < @most_moves)

  stays = @situation.news.lendable.get(home) else return
  for stay in stays {
    offer = @situation.offer_of(stay, @rank) else continue
    if @is_candidate(offer, to, :full) {
      @consider(edit best, offer, to, @situation.times.between(stay.station, to), none)
    }
  }
}

// An engine that we've asked for may be on its way somewhere else already, which is only worth the
// risk if that's for a lower gap.
fn Search.is_candidate(self, offer: Offer, to: Station, help: Help) -> Bool {
  @is_short_enough(offer.terms, help)
    and @help_of(shift_of(offer.stay, to)) == help
    and (@situation.news.request_for(offer.stay) is not some(request) or request.yields_to(@rank))
}

// This rules out most offers cheaply. An engine that only helps in part needs a link behind it.
fn Search.is_short_enough(self, terms: Terms, help: Help) -> Bool {
  match terms {
    :available(chains, _, _) => chains.last() is some(shortest)
      and shortest.reliefs.size < @most_moves
      and (help == :full or not shortest.reliefs.is_empty())
    :held_for(_) => true
    :fires_only => false
  }
}

// Keeps the better of `best` and this engine's coming to this station.
fn Search.consider(
  self,
  edit best: Choice?,
  offer: Offer,
  station: Station,
  drive: Int,
  asked: Int?,
) {
  claim best == old best or (best is some(choice) and choice.reliefs.size < @most_moves)

  stay = offer.stay
  var shift = shift_of(stay, station)
  offered: [Chain] = match offer.terms {
    :available(chains, _, _) => chains
    // This holds even if we've dropped the request. Otherwise the centers along a chain could each
    // keep dropping theirs, just as the next one agreed to it.
    :held_for(cover) if cover.station == station and @can_trust(shift, cover) => ready
    :held_for(_) | :fires_only => return
  }

  for chain in offered {
    if not @would_win(best, chain, station, drive) { continue }
    if @situation.has_ended(stay) or @agenda.is_spoken_for(stay) { return }
    districts = @situation.plan.districts
    if offer.terms is :available(_, demands, _) {
      if not @ahead.allows(shift, districts) { return }
      shift.frees_relief = demands.all(
        demand => not demand.must_gain() or shift.enters(districts[demand.district])
      ) and not @keeps_relief(offer, chain, station)
    }

    ahead = @ahead.past(shift, districts)
    found = @suitable(chain, offer, ahead) else continue
    if @would_win(best, found, station, drive) and not @ruled_out.has(stay) {
      minutes = found.wait + drive
      best = Choice { stay, shift, minutes, reliefs: found.reliefs, asked, ahead }
    }
  }
}

// Whether the engine's own relief will still be needed once it has come to this station. That's so
// in a lower district that it leaves, or in one that our held engine leaves as it arrives.
fn Search.keeps_relief(self, offer: Offer, chain: Chain, station: Station) -> Bool {
  :available(_, _, relying) = offer.terms else return false
  shift = shift_of(offer.stay, station)
  keepers = relying.filter(
    index => not shift.enters(@district(index))
      or (@held is some(held) and @district(index).is_served_by(held, held.home))
  )
  if keepers.is_empty() { return false }
  found = @suitable(chain, offer, @ahead.past(shift, @situation.plan.districts)) else return false
  found.reliefs.first() is some(relief) and keepers.any(index => relief.enters(@district(index)))
}

// A held engine's chain isn't on offer, so we only count on it for what it was chosen to do, or
// where it would finish our chain by itself. What it was chosen for says nothing of a chain that
// we're only trying out, whose links ahead may need more.
fn Search.can_trust(self, shift: Shift, cover: Cover) -> Bool {
  (cover.relieves == @held and not @is_trial)
    or @ahead.is_met_by([shift], @situation.plan.districts)
}

// The soonest wins. On a tie, a relief comes to the held engine's own station.
fn Search.would_win(self, best: Choice?, chain: Chain, station: Station, drive: Int) -> Bool {
  moves = chain.reliefs.size + 1
  moves <= @most_moves
    and (best is not some(other)
      or (chain.wait + drive, station != @held?.home, moves)
        < (other.minutes, other.shift.to != @held?.home, other.moves()))
}

// The chain that was offered, if it suits the links ahead. Its center couldn't know of those, so if
// it doesn't, we look for the one that it would choose if we asked.
fn Search.suitable(self, chain: Chain, offer: Offer, ahead: Ahead) -> Chain? {
  :available(_, demands, _) = offer.terms else return chain
  if ahead.is_met_by(chain.reliefs, @situation.plan.districts) { return chain }

  // A spare engine takes no relief, and only the chains that we must be sure of are worth the work.
  most_moves = min(@most_moves - 1, @depth)
  if not (1 <= chain.reliefs.size <= most_moves) { return none }
  search = Search.for_relief(@situation, @agenda, offer.stay, @rank, demands, ahead, most_moves)
  Search { ..search, depth: most_moves - 1, is_trial: true }.best()
    .map(relief => relief.as_relief())
}
