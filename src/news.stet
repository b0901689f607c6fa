// What one center has heard from all of them, itself included.
import ./messages { Bulletin, Offer, Request }
import ./plan { Engine, Station }

// A center that has been silent for more minutes than this is out of touch. Its offers and requests
// lapse, so that others are tried.
const patience = 10

data Heard { bulletin: Frozen<Bulletin>, minute: Int }

pub type News {
  center: Size,
  latest: List<Heard?>,
  // our burning fires, and who's promised to each
  pub readonly fires: Map<Size, Set<Engine>> = Map(),
}

pub fn News.new(center: Size, center_count: Size) -> News {
  News { center, latest: List.filled(center_count, none) }
}

pub fn News.fire_started(edit self, fire: Size) { @fires[fire] = Set() }

pub fn News.fire_ended(edit self, fire: Size) { _ = @fires.swap_remove(fire) }

pub fn News.hear(edit self, bulletin: Frozen<Bulletin>, now: Int) {
  if @latest[bulletin.center] is some(heard) and heard.bulletin.sent >= bulletin.sent { return }
  for promise in bulletin.promises {
    match promise.job {
      :fire(fire) => if edit @fires.get(fire) is some(engines) { engines.add(promise.stay.engine) }
    }
  }

  @latest[bulletin.center] = Heard { bulletin, minute: now }
}

// The center's latest bulletin, unless it's out of touch.
pub fn News.current(self, center: Size, now: Int) -> read Bulletin? {
  heard = try @latest[center]
  if now - heard.minute > patience { return none }
  heard.bulletin.value
}

pub fn News.offers_at(self, station: Station, now: Int) -> [Offer] {
  bulletin = @current(station.center, now) else return []
  bulletin.offers.get(station) else []
}

pub fn News.own_requests(self) -> [Request] {
  heard = @latest[@center] else return []
  heard.bulletin.requests
}

// What the other centers are asking of ours.
pub fn News.requests_from_others(self, now: Int) -> List<Request> {
  var requests = List<Request>()
  for center in 0..@latest.size {
    if center != @center and @current(center, now) is some(bulletin) {
      requests.append(bulletin.requests.filter(request => request.stay.station.center == @center))
    }
  }

  requests
}
