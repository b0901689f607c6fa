// What the centers tell each other. Each minute, a center sends every other one a bulletin with all
// of its current offers, requests and promises. A newer bulletin replaces an older one, so the next
// minute makes up for a lost one, a repeat changes nothing, and a request is withdrawn by leaving
// it out.
import ./chains { Ahead, Demand, Shift }
import ./plan { Engine, Rank, Service, Station }
import ./roster { Stay }

// An engine is wanted at this station, either to fill a gap in this district, or so that the engine
// that it `relieves` can leave without making one.
pub data Cover {
  station: Station,
  district: Size,
  relieves: Engine?,
  gap: Size,   // the district at the head of the chain
  rank: Rank,  // that district's
  moves: Int,  // the most moves that this may take, counting those of any reliefs behind it
}

pub type Job =
  | fire(Size)
  | cover(Cover)
  | go_home
  | forced_return  // go home even though it leaves a gap, to end a deadlock
  | service(Service)

// A way to free an engine, so that it could leave in `wait` minutes. Its own relief is listed
// first, and moves last.
pub data Chain { wait: Int, reliefs: List<Shift> = [] }

// On what terms an engine can be had for cover of some rank. Any engine that's on offer can be had
// for a fire.
pub type Terms =
  // The quickest chain, and then each that's slower but shorter. If it needs a relief, any other
  // chain would have to meet these demands, and these districts of any rank rely on it.
  | available(List<Chain>, List<Demand>, relying: List<Size>)
  | held_for(Cover)  // it's waiting for its relief, and isn't promised yet
  | fires_only

pub data Offer { stay: Stay, terms: Terms }

// One for each engine that stands in a center's stations.
pub type Offers = Map<Station, List<Offer>>

// A request names a stay and not just an engine, so it can only be granted once.
pub data Request { stay: Stay, job: Job, asked: Int, ahead: Ahead = Ahead {} }

// Whether its engine is given up to a gap of this rank.
pub fn Request.yields_to(self, rank: Rank) -> Bool { @job is :cover(cover) and cover.rank > rank }

pub fn Request.is_for_rank(self, rank: Rank) -> Bool {
  @job is :cover(cover) and cover.rank == rank
}

// What a loan is for: to add an engine to this gap, or to free one that its chain is holding.
pub data Purpose { gap: Size, rank: Rank, held: List<Engine> = [] }

pub fn Request.purpose(self) -> Purpose? {
  :cover(cover) = @job else return none
  held = @ahead.engines.filter(engine => engine != @stay.engine)
  Purpose { gap: cover.gap, rank: cover.rank, held }
}

// A center's word that it has sent an engine, and that crew's order. It's never taken back.
pub data Promise {
  stay: Stay,
  job: Job,
  asked: Int?,
  left: Int,
  due: Int,
  instead_of: Frozen<Request>? = none,  // the loan whose job this return does
  frees: List<Engine> = [],             // the crews that must then go home in turn, to finish it
}

// Whether this return was sent in place of the loan. A request's details change as it's renewed.
pub fn Promise.replaces(self, request: Request) -> Bool {
  @instead_of is some(loan)
    and loan.stay == request.stay
    and loan.asked == request.asked
    and loan.value.purpose()?.gap == request.purpose()?.gap
}

// The station where the promised trip ends, unless it's to a fire.
pub fn Promise.station(self) -> Station? {
  match @job {
    :fire(_) => none
    :cover(cover) => cover.station
    :go_home | :forced_return | :service(_) => @stay.engine.home
  }
}

pub fn Promise.inbound(self) -> Inbound? {
  stay = Stay {
    ..@stay,
    station: try @station(),
    trip: @stay.trip + 1,
    services: if @job is :service(_) { @stay.services + 1 } else { @stay.services },
  }

  Inbound { stay, due: @due, errand: @job.errand() }
}

// Why an engine is coming to a station.
pub type Errand = cover | forced_return | other

pub fn Job.errand(self) -> Errand {
  match self {
    :cover(_) => :cover
    :forced_return => :forced_return
    :fire(_) | :go_home | :service(_) => :other
  }
}

// A stay that will begin when an engine on the road arrives, or its service ends.
pub data Inbound { stay: Stay, due: Int, errand: Errand }

// A borrowed crew that can't be spared. The districts that rely on it have lacked just
// these of their own engines since this minute.
pub data Borrowed { stay: Stay, waits_for: List<Engine>, since: Int, shares: List<Share> = [] }

// Several borrowed crews that cover one district together. It could do without no more than `spare`
// of them, while it waits for these of its own engines.
pub data Share { crews: List<Engine>, spare: Int, waits_for: List<Engine> }

// A borrowed crew, as a bulletin that was sent at this minute shows it.
pub data Sighting { crew: Borrowed, sent: Int }

pub type Sightings = Map<Engine, Sighting>

pub data Bulletin {
  center: Size,
  sent: Int,
  offers: Frozen<[Offers; 4]>,  // by rank, for each that the plan uses
  offers_since: Int,            // each bulletin from this minute on has had the same ones
  borrowed: Map<Engine, Borrowed>,
  passed_on: Sightings,  // the crews that are left of a deadlock that we've begun to end
  requests: List<Request>,
  promises: List<Promise>,
  due_soon: List<Inbound> = [],  // the engines on the road that we're counting on
}

pub fn Bulletin.drop_offers_of(edit self, stay: Stay) {
  @offers.edit_value(by_rank => {
    for edit offers in by_rank {
      if edit offers.get(stay.station) is some(here) { here.retain(offer => offer.stay != stay) }
    }
  })
}

// Everything that can reach a center.
pub type Message =
  | bulletin(Frozen<Bulletin>)
  | arrived(Stay)        // from a crew, by radio
  | on_the_way(Inbound)  // likewise
  | fire_started(Size)
  | fire_ended(Size)
