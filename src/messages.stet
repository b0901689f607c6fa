// What the centers tell each other. Each minute, a center sends every other one a bulletin with all
// of its current offers, requests and promises. A newer bulletin replaces an older one, so the next
// minute makes up for a lost one, a repeat changes nothing, and a request is withdrawn by leaving
// it out.
import ./plan { Station }
import ./roster { Stay }

// What an engine is wanted for.
pub type Job = fire(Size)

pub data Offer { stay: Stay }

// A request names a stay and not just an engine, so it can only be granted once.
pub data Request { stay: Stay, job: Job, asked: Int }

// A center's word that it has sent an engine, and that crew's order. It's never taken back.
pub data Promise { stay: Stay, job: Job, asked: Int?, left: Int, due: Int }

pub data Bulletin {
  center: Size,
  sent: Int,
  offers: Map<Station, List<Offer>>,  // one for each engine that stands in the center's stations
  requests: List<Request>,
  promises: List<Promise>,
}

// Everything that can reach a center.
pub type Message =
  | bulletin(Frozen<Bulletin>)
  | arrived(Stay)  // from a crew, by radio
  | fire_started(Size)
  | fire_ended(Size)
