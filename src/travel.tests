import ./plan_file

const county: Str = """
  type pumper
  center Valley
  station A in Valley
  station B in Valley
  station C in Valley
  station D in Valley
  station Island in Valley
  road A to C takes 25
  road C to B takes 10
  road A to B takes 10
  road C to D takes 1
  longest-move 20
  fire Ridge needs 1 pumper at 5 past D from 0 to 9
  """

fn listed(drives: Drives) -> List<(Int, Int)> {
  drives.map((station, minutes) => (Int(station.index), minutes))
}

test "cover comes by the quickest roads, from no further than the longest move" {
  parsed = plan_file.parse(county)
  times = TravelTimes.new(parsed)
  expect listed(times.to_station(parsed.stations[0])) == [(1, 10), (2, 20)]
  expect times.to_station(parsed.stations[4]).is_empty()
}

test "a fire can be reached from any distance, but only by road" {
  parsed = plan_file.parse(county)
  expect listed(TravelTimes.new(parsed).to_fire(parsed.fires[0]))
    == [(3, 5), (2, 6), (1, 16), (0, 26)]
}

test "an engine's reach is its home and the longest move, but it may be lent on across twice that" {
  parsed = plan_file.parse("{county}\nengine B1 pumper at B\nlongest-move 10")
  times = TravelTimes.new(parsed)
  expect parsed.stations.map(station => times.is_in_reach(parsed.engines[0], station))
    == [true, true, true, false, false]
  expect times.between(parsed.stations[0], parsed.stations[2]) == 20
}
