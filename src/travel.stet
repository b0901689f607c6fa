// Driving times by the quickest roads, which are the same in both directions.
import graph
import ./plan { Engine, Fire, Plan, Station }

// The minutes to drive from each of some stations, with the nearest first.
pub type Drives = Map<Station, Int>

// A drive into a district from outside it, that's short enough to give cover.
pub data Approach { from: Station, to: Station, minutes: Int }

pub type TravelTimes {
  by_station: List<Drives>,
  onward: List<Drives>,  // up to twice the longest move, as far as a crew can be lent on
  by_district: List<List<Approach>>,
  by_fire: List<Drives>,
}

pub fn TravelTimes.new(plan: Plan) -> TravelTimes {
  claim every drives in result.by_station {
    every _, minutes in drives { minutes <= plan.longest_move }
  }

  onward = plan.stations.map(
    station => drives_to(plan, station, 0)
      .filter((_, minutes) => 0 < minutes <= 2 * plan.longest_move)
  )
  by_station = onward.map(drives => drives.filter((_, minutes) => minutes <= plan.longest_move))
  by_district = plan.districts.map(
    district => district.stations.flat_map(
      to => by_station[to.index]
        .map((from, minutes) => Approach { from, to, minutes })
        .filter(approach => not district.stations.has(approach.from))
    )
  )
  by_fire = plan.fires.map(fire => drives_to(plan, fire.near, fire.distance))
  TravelTimes { by_station, onward, by_district, by_fire }
}

pub fn TravelTimes.to_district(self, district: Size) -> [Approach] { @by_district[district] }

// The other stations that are near enough to give this one cover.
pub fn TravelTimes.to_station(self, station: Station) -> read Drives { @by_station[station.index] }

// Whether the station is near enough to the engine's home for it to give cover there.
pub fn TravelTimes.is_in_reach(self, engine: Engine, station: Station) -> Bool {
  station == engine.home or @to_station(station).has(engine.home)
}

// The drive between two stations that are both in reach of one engine.
pub fn TravelTimes.between(self, from: Station, to: Station) -> Int { @onward[to.index][from] }

// Every station that has a way to this fire.
pub fn TravelTimes.to_fire(self, fire: Fire) -> read Drives { @by_fire[fire.index] }

fn drives_to(plan: Plan, goal: Station, minutes_past: Int) -> Drives {
  edges = plan.roads.map(road => (Int(road.from.index), Int(road.to.index)))
  network = graph.Network.undirected(plan.stations.size, edges)
    else panic("a road joins two of the plan's stations")

  // allow(slow-guard): it checks a list of one station
  paths = network.shortest_paths([goal.index], plan.roads.map(road => u32(road.minutes)))
  drives =
    plan.stations.filter_map(station => (station, try paths.cost(station.index) + minutes_past))
  Map.of_pairs(drives.sorted_by(((_, minutes)) => minutes))
}
