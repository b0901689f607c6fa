// Driving times by the quickest roads, which are the same in both directions.
import graph
import ./plan { Fire, Plan, Station }

// The minutes to drive from each of some stations, with the nearest first.
pub type Drives = Map<Station, Int>

// A drive into a district from outside it, that's short enough to give cover.
pub data Approach { from: Station, to: Station, minutes: Int }

pub type TravelTimes {
  by_station: List<Drives>,
  by_district: List<List<Approach>>,
  by_fire: List<Drives>,
}

pub fn TravelTimes.new(plan: Plan) -> TravelTimes {
  by_station = plan.stations.map(
    station => drives_to(plan, station, 0).filter((_, minutes) => 0 < minutes <= plan.longest_move)
  )
  by_district = plan.districts.map(
    district => district.stations.flat_map(
      to => by_station[to.index]
        .map((from, minutes) => Approach { from, to, minutes })
        .filter(approach => not district.stations.has(approach.from))
    )
  )
  by_fire = plan.fires.map(fire => drives_to(plan, fire.near, fire.distance))
  TravelTimes { by_station, by_district, by_fire }
}

pub fn TravelTimes.to_district(self, district: Size) -> [Approach] { @by_district[district] }

// The other stations that are near enough to give this one cover.
pub fn TravelTimes.to_station(self, station: Station) -> read Drives { @by_station[station.index] }

// Every station that has a way to this fire.
pub fn TravelTimes.to_fire(self, fire: Fire) -> read Drives { @by_fire[fire.index] }

fn drives_to(plan: Plan, goal: Station, minutes_past: Int) -> Drives {
  edges = plan.roads.map(road => (Int(road.from.index), Int(road.to.index)))
  network = graph.Network.undirected(plan.stations.size, edges)
    else panic("a road joins two of the plan's stations")

  // allow(slow-guard): it checks a list of one station
  paths = network.shortest_paths([goal.index], plan.roads.map(road => u32(road.minutes)))
  drives =
    plan.stations.filter_map(station => (station, try paths.cost(station.index) + minutes_past))
  Map.of_pairs(drives.sorted_by(((_, minutes)) => minutes))
}
