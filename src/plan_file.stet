// Reads a plan's text, which has one statement on each line. README.md describes them.
import ./plan {
  District, Engine, Fire, Minutes, Need, Outage, Plan, Rank, Road, Service, Station, required_rank,
}

pub data InvalidPlan { line_number: Int, message: Text }

data Problem { message: Text }

// How each statement is written, for the message about one that's malformed.
const forms: List<Text> = [
  "type NAME",
  "center NAME",
  "station NAME in CENTER",
  "road STATION to STATION takes MINUTES",
  "engine NAME TYPE at STATION",
  "district NAME needs|wants COUNT TYPE,... at STATION,...",
  "fire NAME needs COUNT TYPE,... at MINUTES past STATION from MINUTE to MINUTE",
  "service ENGINE at MINUTE takes MINUTES",
  "outage CENTER [CENTER] from MINUTE to MINUTE",
  "longest-move MINUTES",
  "longest-chain MOVES",
]

pub fn parse(text: Str) -> Plan {
  var plan = Plan {}, district_lines = List<Int>()
  for index, line in text.trim_prefix("\u{feff}").lines() {
    (statement, _) = line.cut('#')
    add_statement(edit plan, statement.words().list()) catch problem {
      fail InvalidPlan { line_number: index + 1, message: problem.message }
    }

    if district_lines.size < plan.districts.size { district_lines.push(index + 1) }
  }

  // A loan to such a district could never be unwound.
  for district in plan.districts {
    at_home = plan.engines.count(engine => district.is_served_by(engine, engine.home))
    if district.rank is not none and at_home < district.need.count {
      fail InvalidPlan {
        line_number: district_lines[district.index],
        message: "{plan.names.districts[district.index]} is uncovered with every engine at home",
      }
    }
  }

  plan
}

fn add_statement(edit plan: Plan, words: [Str]) {
  match words {
    [] => {}
    ["type", name] => _ = declare(edit plan.names.kinds, "type", name)
    ["center", name] => _ = declare(edit plan.names.centers, "center", name)
    ["station", name, "in", center] => plan.stations.push(Station {
      index: declare(edit plan.names.stations, "station", name),
      center: look_up(plan.names.centers, "center", center),
    })
    ["road", from, "to", to, "takes", minutes] => plan.roads.push(Road {
      from: read_station(plan, from),
      to: read_station(plan, to),
      minutes: read_number(minutes, least: 1),
    })
    ["engine", name, kind, "at", home] => plan.engines.push(Engine {
      index: declare(edit plan.names.engines, "engine", name),
      kind: look_up(plan.names.kinds, "type", kind),
      home: read_station(plan, home),
    })
    ["district", name, "needs", count, kinds, "at", stations] =>
      add_district(edit plan, name, read_need(plan, count, kinds), stations, required_rank)
    ["district", name, "wants", count, kinds, "at", stations] =>
      add_district(edit plan, name, read_need(plan, count, kinds), stations, none)
    ["district", name, "wants", count, kinds, "at", stations, "rank", ..] =>
      add_district(edit plan, name, read_need(plan, count, kinds), stations, read_rank(words[8..]))
    ["district", _, "needs", _, _, "at", _, "rank", ..] => fail Problem {
      message: "only a 'wants' district can have a rank",
    }
    ["fire", name, "needs", count, kinds, "at", distance, "past", near, "from", from, "to", to] => {
      (start, end) = read_period(from, to)
      plan.fires.push(Fire {
        index: declare(edit plan.names.fires, "fire", name),
        need: read_need(plan, count, kinds),
        near: read_station(plan, near),
        distance: read_number(distance, least: 1),
        start,
        end,
      })
    }
    ["service", engine, "at", due, "takes", minutes] => plan.services.push(Service {
      index: plan.services.size,
      engine: plan.engines[look_up(plan.names.engines, "engine", engine)],
      due: read_number(due, least: 0),
      minutes: read_number(minutes, least: 1),
    })
    ["outage", center, "from", from, "to", to] => add_outage(edit plan, center, none, from, to)
    ["outage", center, other, "from", from, "to", to] =>
      add_outage(edit plan, center, other, from, to)
    ["longest-move", minutes] => plan.longest_move = read_number(minutes, least: 0)
    ["longest-chain", moves] => plan.longest_chain = read_number(moves, least: 0)
    [keyword, ..] => {
      form = forms.first_where(form => form.starts_with("{keyword} "))
        else fail Problem { message: "no statement begins with '{keyword}'" }
      fail Problem { message: "expected '{form}'" }
    }
  }
}

fn add_district(edit plan: Plan, name: Str, take need: Need, station_names: Str, rank: Rank?) {
  stations = station_names.split(',').map(station => read_station(plan, station))
  center = stations[0].center
  if stations.any(station => station.center != center) {
    fail Problem { message: "a district's stations must all be in one center" }
  }

  index = declare(edit plan.names.districts, "district", name)
  plan.districts.push(District { index, center, need, stations, rank })
}

fn add_outage(edit plan: Plan, center_name: Str, other_name: Str?, from: Str, to: Str) {
  center = look_up(plan.names.centers, "center", center_name)
  other = other_name.map(name => look_up(plan.names.centers, "center", name))
  if other == center {
    fail Problem { message: "a link joins two different centers" }
  }

  (start, end) = read_period(from, to)
  plan.outages.push(Outage { center, other, start, end })
}

// Adds a new name to the list, and returns its position.
fn declare(edit names: List<Text>, noun: Str, name: Str) -> Size {
  if name.has(',') { fail Problem { message: "a name can't have a comma in it" } }
  if names.has(name) {
    fail Problem { message: "{noun} '{name}' is declared twice" }
  }

  names.push(name)
  names.size - 1
}

fn look_up(names: [Text], noun: Str, name: Str) -> Size {
  names.find(name) else fail Problem { message: "no {noun} '{name}' is declared above" }
}

fn read_station(plan: Plan, name: Str) -> Station {
  plan.stations[look_up(plan.names.stations, "station", name)]
}

fn read_need(plan: Plan, count: Str, kinds: Str) -> Need {
  Need {
    count: read_number(count, least: 1),
    kinds: kinds.split(',').map(kind => look_up(plan.names.kinds, "type", kind)),
  }
}

fn read_rank(words: [Str]) -> Rank {
  match words {
    ["1"] => 1
    ["2"] => 2
    ["3"] => 3
    else => fail Problem { message: "expected 'rank 1', 'rank 2' or 'rank 3'" }
  }
}

fn read_period(from: Str, to: Str) -> (Minutes, Minutes) {
  start = read_number(from, least: 0)
  end = read_number(to, least: 0)
  if end <= start { fail Problem { message: "it must end after it starts" } }
  (start, end)
}

fn read_number(word: Str, least: Int) -> Minutes {
  if word.to_int() is some(number) and number >= least and Minutes.of(number) is some(minutes) {
    return minutes
  }

  fail Problem { message: "'{word}' isn't a whole number from {least} to 1000000" }
}
