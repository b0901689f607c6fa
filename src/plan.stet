// What the planners enter. Each `index` is a position in one of the Plan's lists.

// A time or a duration in a plan. The limit, of nearly two years, keeps sums of them small.
pub type Minutes = Int where 0 <= it <= 1_000_000

pub data Station { index: Size, center: Size }
pub data Engine { index: Size, kind: Size, home: Station }

// A number of engines, each of which may be of any of these types.
pub data Need { count: Size, kinds: List<Size> }

// How much a district matters. The lower the number, the higher the rank.
pub type Rank = Int where 0 <= it <= 3

pub const required_rank: Rank = 0
pub const lowest_rank: Rank = 3

// A district is covered while its need is met by the engines at its stations, which all belong to
// its center.
pub data District {
  index: Size,
  center: Size,
  need: Need,
  stations: List<Station>,
  rank: Rank?,  // one with no rank is only reported on
}

// Whether it keeps the engines that it relies on from a move of this rank, until they're relieved.
pub fn District.ranks_as_high_as(self, rank: Rank) -> Bool { @rank is some(own) and own <= rank }

pub fn District.is_served_by(self, engine: Engine, station: Station) -> Bool {
  @stations.has(station) and @need.kinds.has(engine.kind)
}

pub fn District.is_entered(self, from: Station, to: Station) -> Bool {
  @stations.has(to) and not @stations.has(from)
}

pub data Road { from: Station, to: Station, minutes: Minutes }

// A fire is `distance` minutes past the station `near`, whose center finds engines for it. It burns
// from `start` up to, but not including, `end`.
pub data Fire {
  index: Size,
  need: Need,
  near: Station,
  distance: Minutes,
  start: Minutes,
  end: Minutes,
}

// An engine's booking in the workshop at its home, for some minutes.
pub data Service { index: Size, engine: Engine, due: Minutes, minutes: Minutes }

// Cuts the link between two centers, or all of one center's links if there's no `other`.
pub data Outage { center: Size, other: Size?, start: Minutes, end: Minutes }

pub data Names {
  kinds: List<Text> = [],
  centers: List<Text> = [],
  stations: List<Text> = [],
  engines: List<Text> = [],
  districts: List<Text> = [],
  fires: List<Text> = [],
}

pub data Plan {
  names: Names = Names {},
  stations: List<Station> = [],
  engines: List<Engine> = [],
  districts: List<District> = [],
  roads: List<Road> = [],
  fires: List<Fire> = [],
  services: List<Service> = [],
  outages: List<Outage> = [],
  longest_move: Minutes = 30,  // the furthest from its home that a crew gives cover
  longest_chain: Size = 3,     // the most engines that shift to fill one gap
}

// The ranks that the plan uses, from the highest. The required one is always among them.
pub fn Plan.ranks(self) -> List<Rank> {
  all: List<Rank> = [required_rank, 1, 2, 3]
  all.filter(rank => rank == required_rank or @districts.any(district => district.rank == rank))
}

// No chain can use more engines than there are, whatever the limit.
pub fn Plan.most_moves(self) -> Size { min(@longest_chain, @engines.size) }
