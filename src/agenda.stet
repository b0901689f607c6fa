// Decides what a center asks for in one minute, and which requests it means to grant. This only
// proposes: center.stet decides whether an engine may go.
import ./chains { Ahead }
import ./departure { Departure }
import ./gap_search
import ./messages { Cover, Inbound, Job, Offer, Offers, Request, Terms }
import ./outlook { Outlook }
import ./plan { District, Engine, Fire, Rank, required_rank }
import ./roster { Roster, Stay }
import ./search { Choice }
import ./situation { Situation }

pub type Agenda {
  // A center asks for its own engines just as it does for others'.
  pub readonly requests: List<Request> = [],
  // These are in order of urgency, and no two are for one engine.
  pub readonly accepted: List<Request> = [],
  pub readonly outlook: Outlook = Outlook.empty(),
  pub readonly longest_chain: Size = 0,
}
  claim every request in @accepted { request.job is :fire(_) | :cover(_) }
  claim every request in @requests {
    if request.job is :cover(cover) { keeps_chain_short(cover, @accepted, @longest_chain) }
  }

// A request for a gap allows no more moves than the limit. A relief allows one fewer than the
// request that it serves, and none allows fewer than one. So no chain outgrows the limit. A
// relief also has the rank of the request that it serves.
spec fn keeps_chain_short(cover: Cover, accepted: [Request], longest_chain: Int) -> Bool {
  cover.moves >= 1 and match cover.relieves {
    none => cover.moves <= longest_chain
    some(held) => any served in accepted {
      served.stay.engine == held
        and served.job is :cover(head)
        and head.moves == cover.moves + 1
        and head.rank == cover.rank
    }
  }
}

pub fn Agenda.empty() -> Agenda { Agenda {} }

// Fires come first, and then the gaps of each rank in turn: our own, and then other centers'.
pub fn Agenda.new(situation: Situation, ranks: [Rank]) -> Agenda {
  claim result.longest_chain <= situation.plan.longest_chain

  arriving = situation.due_soon().map(inbound => inbound.stay)
  var agenda = Agenda {
    outlook: Outlook.new(situation.roster, situation.roster.standing.values() + arriving),
    // A ring of requests lasts until it has used up its moves, so a huge limit is cut down.
    longest_chain: situation.plan.most_moves(),
  }

  agenda.renew_for_fires(situation)
  for fire, _ in situation.news.fires { agenda.ask_for_fire(situation, situation.plan.fires[fire]) }

  incoming = situation.news.requests_from_others(situation.now)
  for request in agenda.requests + incoming {
    if request.job is :fire(_) and agenda.is_free(situation, request.stay) {
      agenda.accept(situation, request)
    }
  }

  // A chain that has begun keeps its engine from others of its rank.
  queue = incoming.sorted_by(request => not situation.was_holding(request))
  for rank in ranks {
    agenda.renew_for_gaps(situation, rank)
    for district in situation.roster.districts {
      if district.rank == rank { agenda.ask_for_cover(situation, district, rank) }
    }

    for request in queue {
      if request.is_for_rank(rank) { agenda.consider_loan(situation, request) }
    }
  }

  agenda
}

fn Agenda.is_free(self, situation: Situation, stay: Stay) -> Bool {
  situation.roster.holds(stay) and not @accepted.any(request => request.stay == stay)
}

fn Agenda.accept(edit self, situation: Situation, request: Request) {
  proved require request.job is :fire(_) | :cover(_)

  @leave_out(situation.roster, request.stay)
  @accepted.push(request)
}

// Stops counting on an engine that's leaving.
pub fn Agenda.leave_out(edit self, roster: Roster, leaving: Stay) {
  @outlook.leave_out(roster, leaving)
}

// Whether we've asked for a relief for this engine, and nobody has promised one yet.
pub fn Agenda.awaits_relief(self, engine: Engine) -> Bool {
  @requests.any(request => request.job is :cover(cover) and cover.relieves == engine)
}

// Whether the district would be short even if every request were granted. An engine that's held
// doesn't leave until its chain has made up for it.
//
// A chain that has begun isn't dropped because a higher gap's engine would come here too. That
// engine may depend on this chain's reliefs, and then the two would take turns for ever.
fn Agenda.is_short(self, situation: Situation, district: District, begun: Rank? = none) -> Bool {
  if situation.waiting.has(district) { return false }  // its own engines are coming
  asked_for = @requests.count(
    request => holds(request, district)
      or (brings(request, district) and (begun is not some(rank) or request.is_for_rank(rank)))
  )
  missing = district.need.count - @outlook.tally(district).engines - asked_for
  missing > 0 and missing > @leaving_later(situation, district)
}

// How many engines the district will lose to higher gaps, once reliefs that are on the road have
// come. It doesn't borrow for those yet, since a crew that came before they'd left would be spare.
fn Agenda.leaving_later(self, situation: Situation, district: District) -> Int {
  var leaving_now = List<Stay>(), held = 0, holders = List<District>()
  for request in @accepted {
    stay = request.stay
    if @awaits_relief(stay.engine) { continue }
    :cover(cover) = request.job else {
      leaving_now.push(stay)
      continue
    }

    relying = situation.roster.relying_on(stay, cover.rank, leaving_now)
    if relying.is_empty() {
      leaving_now.push(stay)
    } else if district.is_served_by(stay.engine, stay.station)
        and not district.ranks_as_high_as(cover.rank) {
      held += 1
      holders.append(relying)
    }
  }

  if held == 0 { return 0 }
  replaced = situation.due_soon().count(inbound => {
    Stay { engine, station, .. } = inbound.stay
    district.is_served_by(engine, station)
      and holders.any(holder => holder.is_served_by(engine, station))
  })

  max(0, held - replaced)
}

// How many of the district's held engines a chain of this rank can still count on. One that's
// waiting for a relief counts, unless a higher or older chain needs it to go unreplaced. If two
// chains each gave way to the other, neither would ever move.
pub fn Agenda.still_counted_in(self, district: District, rank: Rank, ahead: Ahead) -> Int {
  @requests.count(
    request => holds(request, district)
      and (brings(request, district)
        or (request.is_for_rank(rank) and not request.ahead.is_older_than(ahead)))
  )
}

fn brings(request: Request, district: District) -> Bool {
  request.job is :cover(cover) and district.is_served_by(request.stay.engine, cover.station)
}

// Whether this asks for the relief of an engine that stands in the district.
fn holds(request: Request, district: District) -> Bool {
  request.job is :cover(cover)
    and cover.relieves is some(held)
    and district.is_served_by(held, held.home)
}

fn Agenda.has_asked_for(self, engine: Engine) -> Bool {
  @requests.any(request => request.stay.engine == engine)
}

// How many more engines we should ask for, for one of our fires.
fn Agenda.missing_at(self, situation: Situation, fire: Size) -> Int {
  promised = situation.news.fires.get(fire) else return 0
  asked_for = @requests.count(request => request.job == :fire(fire))
  situation.plan.fires[fire].need.count - promised.size - asked_for
}

// An earlier request stands for as long as its engine is on offer, since that engine may be on its
// way already. So these come before any fire's new requests.
fn Agenda.renew_for_fires(edit self, situation: Situation) {
  for request in situation.news.own_requests() {
    :fire(fire) = request.job else continue
    if @missing_at(situation, fire) > 0
        and situation.offer_of(request.stay, required_rank) is not none {
      @requests.push(request)
    }
  }
}

// Asks for the nearest engines of the right types, but for none that this fire has turned back.
fn Agenda.ask_for_fire(edit self, situation: Situation, fire: Fire) {
  var missing = @missing_at(situation, fire.index)
  job = Job.fire(fire.index)
  for station, _ in situation.times.to_fire(fire) {
    for offer in situation.news.offers_at(station, required_rank, situation.now) {
      if missing <= 0 { return }
      engine = offer.stay.engine
      if fire.need.kinds.has(engine.kind)
          and not offer.stay.turned_back_by.has(fire.index)
          and not @has_asked_for(engine)
          and not situation.has_ended(offer.stay) {
        @requests.push(Request { stay: offer.stay, job, asked: situation.now })
        missing -= 1
      }
    }
  }
}

// A gap that's pausing between chains still takes an engine that needs no relief.
fn Agenda.moves_for(self, situation: Situation, gap: District) -> Int {
  claim result <= @longest_chain

  if situation.news.setbacks.is_paused(gap.index, situation.now) {
    min(1, @longest_chain)
  } else {
    @longest_chain
  }
}

// The oldest requests come first. A newer one that would serve the same district may need an engine
// from the older one's chain, and if it could displace it, the two would take turns for ever.
fn Agenda.renew_for_gaps(edit self, situation: Situation, rank: Rank) {
  for request in situation.news.own_requests() {
    :cover(cover) = request.job else continue
    district = situation.plan.districts[cover.district]
    if cover.rank != rank or cover.relieves is not none { continue }

    begun: Rank? = if situation.was_holding(request) { rank } else { none }
    if not @is_short(situation, district, begun) { continue }
    moves = @moves_for(situation, district)
    choice =
      gap_search.choose(situation, self, district, rank, moves, renewing: request) else continue
    @ask(situation, choice, Cover { ..cover, station: choice.shift.to, moves })
  }
}

fn Agenda.ask_for_cover(edit self, situation: Situation, district: District, rank: Rank) {
  moves = @moves_for(situation, district)
  while @is_short(situation, district) {
    choice = gap_search.choose(situation, self, district, rank, moves) else return
    cover = Cover {
      station: choice.shift.to,
      district: district.index,
      relieves: none,
      gap: district.index,
      rank,
      moves,
    }

    @ask(situation, choice, cover)
  }
}

pub fn Agenda.is_spoken_for(self, stay: Stay) -> Bool {
  @has_asked_for(stay.engine) or @accepted.any(request => request.stay == stay)
}

fn Agenda.ask(edit self, situation: Situation, choice: Choice, cover: Cover) {
  proved require keeps_chain_short(cover, @accepted, @longest_chain)

  asked = choice.asked else situation.now
  ahead = Ahead { ..choice.ahead, began: choice.ahead.began else asked }
  request = Request { stay: choice.stay, job: :cover(cover), asked, ahead }
  @requests.push(request)
  @consider_loan(situation, request)
}

// Accepts a request for one of our engines to give cover, if we'll be able to do without it. When
// that takes a relief, we ask for one, and so the chain grows by a link. Each link may use one move
// fewer, so requests that chase each other in a ring die out.
fn Agenda.consider_loan(edit self, situation: Situation, request: Request) {
  :cover(cover) = request.job else return
  stay = request.stay
  if not @is_free(situation, stay) { return }
  moves = cover.moves - 1
  answer = Departure.new(situation, self, stay, cover.rank, request.ahead).answer(moves)
  if answer is :not_now { return }

  @accept(situation, request)
  if answer is :with_relief(relief, district) {
    station = relief.shift.to
    @ask(situation, relief, Cover { ..cover, station, district, relieves: stay.engine, moves })
  }
}

// What to tell the centers about each engine that's still here.
pub fn Agenda.offers(self, situation: Situation, rank: Rank) -> Offers {
  agenda = @without_gaps_below(situation, rank)
  arriving = situation.due_soon()
  var offers = Offers()
  offers.reserve(situation.roster.standing.size)
  for _, stay in situation.roster.standing {
    offer = Offer { stay, terms: agenda.terms(situation, stay, rank, arriving) }

    // Most stations have one engine, and a first `push` would make room for several.
    if edit offers.get(stay.station) is some(here) {
      here.push(offer)
    } else {
      offers[stay.station] = [offer]
    }
  }

  offers
}

// Whatever we've asked for or held for lower gaps would be given up to one of this rank.
fn Agenda.without_gaps_below(self, situation: Situation, rank: Rank) -> Agenda {
  var outlook = @outlook
  for request in @accepted {
    if request.yields_to(rank) and situation.roster.holds(request.stay) {
      outlook.add(situation.roster, request.stay)
    }
  }

  Agenda {
    requests: @requests.filter(request => not request.yields_to(rank)),
    accepted: @accepted.filter(request => not request.yields_to(rank)),
    outlook,
    longest_chain: @longest_chain,
  }
}

fn Agenda.terms(self, situation: Situation, stay: Stay, rank: Rank, arriving: [Inbound]) -> Terms {
  if @accepted.first_where(request => request.stay == stay)?.job is some(:cover(cover)) {
    return if cover.rank == rank { :held_for(cover) } else { :fires_only }
  }

  ahead = Ahead { engines: [stay.engine] }
  Departure.new(situation, self, stay, rank, ahead).terms(arriving)
}
