// What one center has heard from all of them, itself included.
import ./messages { Bulletin, Inbound, Offer, Promise, Request }
import ./plan { Engine, Rank, Station, required_rank }
import ./roster { Stay }
import ./setbacks { Setbacks }

// A center that has been silent for more minutes than this is out of touch. Its offers and requests
// lapse, so that others are tried.
const patience = 10

data Heard { bulletin: Frozen<Bulletin>, minute: Int }

pub type News {
  pub readonly center: Size,
  latest: List<Heard?>,
  // our burning fires, oldest first, and who's promised to each
  pub readonly fires: Map<Size, Set<Engine>> = Map(),
  // the latest trip of each engine to one of our stations, which may have ended
  pub readonly inbound: Map<Engine, Inbound> = Map(),
  // the crews that could be lent on, by their homes, since those decide where they can go
  pub readonly lendable: Map<Station, List<Stay>> = Map(),
  pub setbacks: Setbacks = Setbacks.new(),
}

pub fn News.new(center: Size, center_count: Size) -> News {
  News { center, latest: List.filled(center_count, none) }
}

pub fn News.center_count(self) -> Size { @latest.size }

pub fn News.fire_started(edit self, fire: Size) { @fires[fire] = Set() }

pub fn News.fire_ended(edit self, ended: Size) { @fires.retain((fire, _) => fire != ended) }

pub fn News.hear(edit self, bulletin: Frozen<Bulletin>, now: Int) {
  last_sent = @latest[bulletin.center]?.bulletin.sent else Int.min_value()
  if last_sent >= bulletin.sent { return }
  for promise in bulletin.promises {
    if promise.left <= last_sent { continue }  // it was in that one too
    @setbacks.note(promise)
    @note_promise(promise)
  }

  @latest[bulletin.center] = Heard { bulletin, minute: now }
}

fn News.note_promise(edit self, promise: Promise) {
  engine = promise.stay.engine
  if promise.job is :fire(fire) and edit @fires.get(fire) is some(engines) { engines.add(engine) }
  if promise.station()?.center == @center and promise.inbound() is some(inbound) {
    @note_inbound(inbound)
  }

  // A request that has been answered by a return isn't renewed.
  if promise.instead_of is not none and edit @latest[@center] is some(ours) {
    ours.bulletin.edit_value(
      bulletin => bulletin.requests.retain(request => not promise.replaces(request))
    )
  }
}

// Brings our copy of our last bulletin up to date with a promise that we've made since. If it
// replaces a loan, that engine's offer is out of date too.
pub fn News.note_own_promise(edit self, promise: Promise) {
  @note_promise(promise)
  edit heard = @latest[@center] else return
  heard.bulletin.edit_value(bulletin => {
    bulletin.promises.push(promise)
    bulletin.drop_offers_of(promise.stay)
    if promise.instead_of is some(loan) { bulletin.drop_offers_of(loan.stay) }
  })
}

// Adds to our copy of our last bulletin. The others hear of it in the next one.
pub fn News.add_own_offer(edit self, offer: Offer, rank: Rank) {
  edit heard = @latest[@center] else return
  heard.bulletin.edit_value(
    bulletin => bulletin.offers.edit_value(
      by_rank => by_rank[rank].get_or_insert(offer.stay.station, []).push(offer)
    )
  )
}

// Lists the borrowed crews that are on offer to required districts, which includes any that are on
// offer to lower ones. Our own may have come since our last bulletin.
pub fn News.list_lendable(edit self, ours: [Stay], now: Int) {
  var stays = ours.filter(stay => not stay.is_at_home())
  for center in 0..@latest.size {
    if center != @center and @current(center, now) is some(bulletin) {
      for _, crew in bulletin.borrowed { stays.push(crew.stay) }
    }
  }

  stays.retain(
    stay => @offers_at(stay.station, required_rank, now)
      .any(offer => offer.stay == stay and offer.terms is not :fires_only)
  )
  @lendable = stays.group_by(stay => stay.engine.home)
}

pub fn News.note_inbound(edit self, inbound: Inbound) {
  if @inbound.get(inbound.stay.engine) is some(known) and known.stay.trip >= inbound.stay.trip {
    return
  }

  @inbound[inbound.stay.engine] = inbound
}

pub fn News.note_arrival(edit self, stay: Stay) {
  if @inbound.get(stay.engine)?.stay.trip == stay.trip { _ = @inbound.swap_remove(stay.engine) }
}

// The center's latest bulletin, unless it's out of touch.
pub fn News.current(self, center: Size, now: Int) -> read Bulletin? {
  heard = try @latest[center]
  if now - heard.minute > patience { return none }
  heard.bulletin.value
}

// This stays the same for as long as all of the offers do.
pub fn News.offers_since(self, now: Int) -> List<Int?> {
  List.filled_by(@latest.size, center => @current(center, now)?.offers_since)
}

pub fn News.offers_at(self, station: Station, rank: Rank, now: Int) -> [Offer] {
  bulletin = @current(station.center, now) else return []
  bulletin.offers.value[rank].get(station) else []
}

// The last trip that any center in touch is known to have sent this engine on.
pub fn News.latest_promise(self, engine: Engine, now: Int) -> Promise? {
  var promises = List<Promise>()
  for center in 0..@latest.size {
    bulletin = @current(center, now) else continue
    promises.append(bulletin.promises.filter(promise => promise.stay.engine == engine))
  }

  promises.max_by(promise => promise.stay.trip)
}

pub fn News.own_requests(self) -> [Request] {
  heard = @latest[@center] else return []
  heard.bulletin.requests
}

// If a fire and a gap both asked for the engine, this is the fire's request.
pub fn News.request_for(self, stay: Stay) -> read Request? {
  @own_requests().first_where(request => request.stay == stay)
}

// What the other centers are asking of ours, apart from what we've answered by a return.
pub fn News.requests_from_others(self, now: Int) -> List<Request> {
  var requests = List<Request>()
  for center in 0..@latest.size {
    if center != @center and @current(center, now) is some(bulletin) {
      requests.append(bulletin.requests.filter(request => request.stay.station.center == @center))
    }
  }

  if @current(@center, now) is some(ours) {
    requests.retain(request => not ours.promises.any(promise => promise.replaces(request)))
  }

  requests
}
