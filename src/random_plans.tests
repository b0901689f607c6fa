// Makes small, crowded plans, in which fires compete for few engines.
import random
import ./network { Faults }
import ./plan { Engine, Minutes, Outage, Plan, Rank, Service, required_rank }
import ./plan_file

pub fn faults(edit rng: random.Rng) -> Faults {
  Faults { loss: 20 * rng.below(5), repeats: rng.below(60), delay: 1 + rng.below(3) * 7 }
}

pub fn plan_text(edit rng: random.Rng) -> Text {
  center_count = rng.between(1, 4)
  station_count = rng.between(2, 8)
  var lines: List<Text> = ["type t0", "type t1"]
  lines.push("longest-move {rng.between(8, 25)}")
  lines.push("longest-chain {rng.between(1, 6)}")
  for center in 0..center_count { lines.push("center c{center}") }

  // The types of each station's engines. Station n is in center n % center_count.
  var garages = List<List<Int>>()
  for station in 0..station_count {
    lines.push("station s{station} in c{station % center_count}")
    kinds = List.filled_by(one_of(edit rng, [0, 1, 1, 1, 1, 2]), _ => rng.below(4) / 3)
    for at, kind in kinds { lines.push("engine e{station}-{at} t{kind} at s{station}") }
    garages.push(kinds)
    for _ in 0..min(station, one_of(edit rng, [0, 1, 1, 1, 2, 2])) {
      lines.push("road s{station} to s{rng.below(station)} takes {rng.between(1, 15)}")
    }
  }

  for district in 0..station_count + 2 {
    first = district % station_count
    second = first + center_count
    stations: List<Int> = if second < station_count and rng.chance(0.3) {
      [first, second]
    } else {
      [first]
    }

    kinds: List<Int> = if rng.chance(0.6) { [0, 1] } else { [rng.below(2)] }
    at_home = stations.sum(station => garages[station].count(kind => kinds.has(kind)))
    need = if at_home == 0 { "wants 1" } else { "needs {min(at_home, 1 + rng.below(4) / 3)}" }
    lines.push("district d{district} {need} {listed("t", kinds)} at {listed("s", stations)}")
  }

  for fire in 0..rng.between(1, 8) {
    need = "{one_of(edit rng, [1, 1, 1, 2, 4])} {if rng.chance(0.7) { "t0,t1" } else { "t{rng.below(2)}" }}"
    place = "{rng.between(1, 20)} past s{rng.below(station_count)}"
    lines.push("fire f{fire} needs {need} at {place} {period(edit rng)}")
  }

  for _ in 0..rng.below(3) {
    lines.push("outage c{rng.below(center_count)} {period(edit rng)}")
  }

  lines.join("\n")
}

// Adds what `plan_text` never makes: districts with no rank, and single links that are down.
pub fn varied_plan(edit rng: random.Rng) -> Plan {
  var plan = plan_file.parse(plan_text(edit rng))
  for edit district in plan.districts {
    if rng.chance(0.15) { district.rank = none }
  }

  for center in 0..plan.names.centers.size {
    for other in 0..plan.names.centers.size {
      if other == center or rng.chance(0.7) { continue }
      start = rng.below(200)
      plan.outages.push(Outage { center, other, start, end: start + rng.between(1, 100) })
    }
  }

  plan.longest_chain = one_of(edit rng, [0, 1, 2, 2, 3, 3, 4, 8])
  plan
}

// A valley whose stations only reach the next, with a town at its foot that has the spare engines.
// So a gap at its head takes a long chain, and there's a choice of them. A fire burns there from
// minute 20 to 300.
pub fn valley_plan(edit rng: random.Rng) -> Plan {
  center_count = rng.between(1, 3)
  foot = rng.between(1, 3)
  var lines: List<Text> = ["type t0", "type t1", "type t2", "longest-move 15"]
  for center in 0..center_count { lines.push("center c{center}") }
  for station in 0..foot + 7 {
    is_in_town = station > foot
    kind = if is_in_town { rng.below(3) } else { 0 }
    lines.push("station s{station} in c{rng.below(center_count)}")
    lines.push("engine e{station} t{kind} at s{station}")
    if not is_in_town {
      lines.push("district d{station} needs 1 t0 at s{station}")
      if station > 0 { lines.push("road s{station} to s{station - 1} takes 15") }
      continue
    }

    if rng.chance(0.5) {
      lines.push("district d{station} needs 1 t{kind},t{(kind + 1) % 3} at s{station}")
    }

    minutes = one_of(edit rng, [1, 2, 3, 12])
    lines.push("road s{station} to s{rng.between(foot, station - 1)} takes {minutes}")
  }

  lines.push("fire f needs 1 t0 at 5 past s0 from 20 to 300")
  plan_file.parse(lines.join("\n"))
}

// Many fires break out within a few minutes, and burn until minute 500. Each district has a station
// to itself and there are no chains, so an engine that's needed once is needed until then. Fires
// need pumpers, and `spare_kind` is the type of the engines that no district holds back.
pub fn rush_plan(edit rng: random.Rng, spare_kind: Str) -> Plan {
  center_count = rng.between(2, 3)
  var lines: List<Text> = ["type pumper", "type light", "longest-chain 1"]
  for center in 0..center_count { lines.push("center c{center}") }
  for station in 0..16 {
    lines.push("station s{station} in c{rng.below(center_count)}")
    if rng.chance(0.4) {
      lines.push("engine e{station} pumper at s{station}")
      lines.push("district d{station} needs 1 pumper,light at s{station}")
    } else {
      lines.push("engine e{station} {spare_kind} at s{station}")
    }

    if station > 0 {
      lines.push("road s{station} to s{rng.below(station)} takes {rng.between(1, 10)}")
    }
  }

  for fire in 0..6 {
    place = "5 past s{rng.below(16)}"
    need = "{rng.between(1, 2)} pumper"
    lines.push("fire f{fire} needs {need} at {place} from {rng.below(6)} to 500")
  }

  plan_file.parse(lines.join("\n"))
}

// A row of stations with two spare engines at its far end, so that chains cross several centers.
// One fire burns until minute 500. The other's crews come home, which makes offers come and go.
pub fn row_plan(edit rng: random.Rng) -> Plan {
  center_count = rng.between(3, 5)
  centers = List.filled_by(rng.between(4, 7), _ => rng.below(center_count))
  var lines: List<Text> = ["type t", "longest-move 15", "longest-chain {rng.between(3, 8)}"]
  for center in 0..center_count { lines.push("center c{center}") }
  for station, center in centers {
    lines.push("station s{station} in c{center}")
    lines.push("engine e{station} t at s{station}")
    lines.push("district d{station} needs 1 t at s{station}")
    if station == 0 { continue }
    lines.push("road s{station} to s{station - 1} takes {rng.between(6, 15)}")
    other = rng.below(station)
    if centers[other] == center {
      lines.push("district w{station} needs {rng.between(1, 2)} t at s{other},s{station}")
    }
  }

  for spare in 0..2 { lines.push("engine spare{spare} t at s{centers.size - 1}") }
  lines.push("fire long needs 1 t at 5 past s{rng.below(2)} from {rng.below(40)} to 500")
  place = "{rng.between(1, 20)} past s{rng.below(centers.size)}"
  lines.push("fire brief needs {rng.between(1, 3)} t at {place} from {rng.below(40)} to 100")
  plan_file.parse(lines.join("\n"))
}

// A row of stations with one engine that may be spare. It shares a district with a station nearer
// the fire, which may not take that station's relief. The fire burns until minute 300.
pub fn overlap_plan(edit rng: random.Rng) -> Plan {
  centers = List.filled_by(rng.between(5, 6), station => min(station, one_of(edit rng, [0, 1, 1])))
  spare = rng.between(2, centers.size - 1)
  var lines: List<Text> = ["type t0", "type t1", "center c0", "center c1"]
  for station, center in centers {
    kind = rng.below(3) / 2
    lines.push("station s{station} in c{center}")
    lines.push("engine e{station} t{kind} at s{station}")
    if station == 0 { continue }
    lines.push("road s{station} to s{station - 1} takes {rng.between(4, 12)}")
    other = rng.below(station)
    if station != spare {
      lines.push("district d{station} needs 1 t0,t1 at s{station}")
    } else if centers[other] == center {
      lines.push("district wide needs 1 t{kind} at s{other},s{station}")
    }
  }

  lines.push("district d0 needs 1 t0,t1 at s0")
  lines.push("longest-move 13\nlongest-chain 6")
  lines.push("fire f needs 1 t0,t1 at 5 past s0 from 20 to 300")
  plan_file.parse(lines.join("\n"))
}

// A row of towns, each with a district and an engine, and some with several stations. The spare
// engine is at its far end. A fire burns in the first town until minute 300.
pub fn towns_plan(edit rng: random.Rng) -> Plan {
  var lines: List<Text> = ["type t", "longest-move 15", "longest-chain {rng.between(2, 5)}"]
  for center in 0..3 { lines.push("center c{center}") }
  var count = 0
  for town in 0..rng.between(2, 4) {
    center = rng.below(3)
    var stations = List.filled_by(rng.between(1, 3), offset => count + offset)
    for station in stations {
      lines.push("station s{station} in c{center}")
      if station > 0 {
        lines.push("road s{station} to s{station - 1} takes {rng.between(3, 12)}")
      }
    }

    count += stations.size
    rng.shuffle(edit stations)
    lines.push("engine e{town} t at s{one_of(edit rng, stations)}")
    lines.push("district d{town} needs 1 t at {listed("s", stations)}")
  }

  lines.push("station depot in c0\nroad depot to s{count - 1} takes 10\nengine spare t at depot")
  lines.push("fire f needs 1 t at 5 past s0 from 20 to 300")
  plan_file.parse(lines.join("\n"))
}

// A county whose districts overlap and take different types, with a spare engine or two. Its fires
// begin by minute 60. One or two burn until minute 500, and the rest are out by 120.
pub fn county_plan(edit rng: random.Rng) -> Plan {
  center_count = rng.between(1, 3)
  centers = List.filled_by(rng.between(4, 8), _ => rng.below(center_count))
  var lines: List<Text> = ["type t0", "type t1", "longest-move {rng.between(10, 16)}"]
  lines.push("longest-chain {one_of(edit rng, [2, 3, 3, 4, 4, 4, 6])}")
  for center in 0..center_count { lines.push("center c{center}") }

  var garages = List<List<Int>>()
  for station, center in centers {
    lines.push("station s{station} in c{center}")
    kinds = List.filled_by(one_of(edit rng, [0, 1, 1, 1, 1, 1, 1, 2]), _ => rng.below(3) / 2)
    for at, kind in kinds { lines.push("engine e{station}-{at} t{kind} at s{station}") }
    garages.push(kinds)
    if station == 0 { continue }
    lines.push("road s{station} to s{station - 1} takes {rng.between(3, 12)}")
    if rng.chance(0.2) {
      lines.push("road s{station} to s{rng.below(station)} takes 10")
    }
  }

  for district in 0..centers.size + rng.between(1, 3) {
    is_wide = district >= centers.size
    first = if is_wide { rng.below(centers.size) } else { district }
    stations = List
      .filled_by(centers.size, station => Int(station))
      .filter(other => other == first or (is_wide and centers[other] == centers[first]))
      .filter(other => other == first or rng.chance(0.5))
    kinds: List<Int> = if rng.chance(if is_wide { 0.3 } else { 0.8 }) {
      [0, 1]
    } else {
      [rng.below(3) / 2]
    }

    at_home = stations.sum(station => garages[station].count(kind => kinds.has(kind)))
    if at_home == 0 or rng.chance(0.2) { continue }
    need = if is_wide { max(1, at_home - rng.below(2)) } else { 1 }
    lines.push("district d{district} needs {need} {listed("t", kinds)} at {listed("s", stations)}")
  }

  for fire in 0..rng.between(1, 4) {
    start = rng.below(60)
    end = if fire == 0 or (fire == 3 and rng.chance(0.5)) { 500 } else { rng.between(61, 120) }
    need =
      "{one_of(edit rng, [1, 1, 1, 2])} {if rng.chance(0.7) { "t0,t1" } else { "t{rng.below(2)}" }}"
    place = "5 past s{rng.below(centers.size)}"
    lines.push("fire f{fire} needs {need} at {place} from {start} to {end}")
  }

  plan_file.parse(lines.join("\n"))
}

// Every station has one engine, of one of three types, and several wide districts have few or none
// to spare. The fires often begin together. Two may burn until minute 500, and a third until 80.
pub fn tangled_plan(edit rng: random.Rng) -> Plan {
  center_count = rng.between(1, 4)
  centers = List.filled_by(rng.between(6, 11), _ => rng.below(center_count))
  var lines: List<Text> = ["type t0", "type t1", "type t2", "longest-move {rng.between(10, 16)}"]
  lines.push("longest-chain {rng.between(3, 5)}")
  for center in 0..center_count { lines.push("center c{center}") }
  kinds = centers.map(_ => rng.below(5) % 3)
  for station, center in centers {
    lines.push("station s{station} in c{center}")
    lines.push("engine e{station} t{kinds[station]} at s{station}")
    if station > 0 {
      other = max(0, station - 1 - rng.below(2))
      lines.push("road s{station} to s{other} takes {rng.between(4, 12)}")
    }

    if rng.chance(0.8) {
      taken = listed("t", [kinds[station], rng.below(3), rng.below(3)])
      lines.push("district d{station} needs 1 {taken} at s{station}")
    }
  }

  for wide in 0..rng.between(2, 5) {
    first = rng.below(centers.size)
    stations = List
      .filled_by(centers.size, station => Int(station))
      .filter(other => other == first or (centers[other] == centers[first] and rng.chance(0.5)))
    taken = [kinds[first], rng.below(3)]
    need = max(1, stations.count(station => taken.has(kinds[station])) - rng.below(2))
    lines.push("district w{wide} needs {need} {listed("t", taken)} at {listed("s", stations)}")
  }

  for fire in 0..rng.between(1, 3) {
    place = "5 past s{rng.below(centers.size)}"
    start = 10 + rng.below(2) * rng.below(30)
    end = if fire == 2 { 80 } else { 500 }
    lines.push("fire f{fire} needs 1 t0,t1,t2 at {place} from {start} to {end}")
  }

  plan_file.parse(lines.join("\n"))
}

// A row of stations, many with two or three engines and few to spare, so that one often stands
// beside a borrowed crew. Its fires begin by minute 150, and are out by 270 or else burn until 800.
pub fn garage_plan(edit rng: random.Rng) -> Plan {
  center_count = one_of(edit rng, [1, 1, 2, 3, 4])
  centers = List.filled_by(rng.between(3, 10), _ => rng.below(center_count))
  var lines: List<Text> = ["type t0", "type t1", "longest-move {rng.between(10, 25)}"]
  lines.push("longest-chain {rng.between(2, 4)}")
  for center in 0..center_count { lines.push("center c{center}") }

  kind_count = one_of(edit rng, [1, 1, 2])
  var garages = List<List<Int>>()
  for station, center in centers {
    lines.push("station s{station} in c{center}")
    kinds = List.filled_by(one_of(edit rng, [1, 1, 1, 2, 2, 2, 3]), _ => rng.below(kind_count))
    for at, kind in kinds { lines.push("engine e{station}-{at} t{kind} at s{station}") }
    garages.push(kinds)
    if station == 0 { continue }
    other = max(0, station - rng.between(1, 2))
    lines.push("road s{station} to s{other} takes {rng.between(3, 12)}")
  }

  for district in 0..centers.size + one_of(edit rng, [0, 0, 1, 2, 4]) {
    is_wide = district >= centers.size
    first = if is_wide { rng.below(centers.size) } else { district }
    stations = List
      .filled_by(centers.size, station => Int(station))
      .filter(
        other => other == first
          or (is_wide and centers[other] == centers[first] and rng.chance(0.4))
      )
    kinds: List<Int> = if rng.chance(0.7) { [0, 1] } else { [garages[first][0]] }
    at_home = stations.sum(station => garages[station].count(kind => kinds.has(kind)))
    need = max(1, at_home - rng.below(4) / 3)
    lines.push("district d{district} needs {need} {listed("t", kinds)} at {listed("s", stations)}")
  }

  for fire in 0..rng.between(1, 6) {
    start = rng.below(150)
    end = if rng.chance(0.3) { 800 } else { start + rng.between(10, 120) }
    place = "{rng.between(3, 20)} past s{rng.below(centers.size)}"
    need = one_of(edit rng, [1, 1, 1, 2, 3])
    lines.push("fire f{fire} needs {need} t0,t1 at {place} from {start} to {end}")
  }

  var plan = plan_file.parse(lines.join("\n"))
  if rng.chance(0.7) {
    for edit district in plan.districts { district.rank = Rank.of(rng.below(4)) }
  }

  plan
}

// A grid of one-station districts with few spare engines, so that gaps of many ranks compete. Its
// fires begin by minute 120, and burn for up to two hours.
fn grid_plan(edit rng: random.Rng) -> Plan {
  (width, center_count) = (rng.between(3, 5), rng.between(1, 4))
  var lines: List<Text> = ["type t", "longest-move {rng.between(10, 20)}"]
  lines.push("longest-chain {rng.between(1, 4)}")
  for center in 0..center_count { lines.push("center c{center}") }
  for station in 0..width * 3 {
    lines.push("station s{station} in c{rng.below(center_count)}")
    lines.push("engine e{station} t at s{station}")
    if rng.chance(0.9) { lines.push("district d{station} needs 1 t at s{station}") }
    if station % width > 0 {
      lines.push("road s{station} to s{station - 1} takes {rng.between(6, 14)}")
    }

    if station >= width {
      lines.push("road s{station} to s{station - width} takes {rng.between(6, 14)}")
    }
  }

  for fire in 0..rng.between(2, 5) {
    place = "5 past s{rng.below(width * 3)}"
    lines.push("fire f{fire} needs {rng.between(1, 3)} t at {place} {period(edit rng)}")
  }

  plan_file.parse(lines.join("\n"))
}

// One of the kinds of plan above, in which some or all of the districts have been given ranks. Its
// fires are out by minute 240, or else burn until 500.
pub fn ranked_plan(edit rng: random.Rng) -> Plan {
  var plan = match rng.below(7) {
    0 => plan_file.parse(plan_text(edit rng))
    1 => row_plan(edit rng)
    2 | 3 => county_plan(edit rng)
    4 | 5 => tangled_plan(edit rng)
    else => grid_plan(edit rng)
  }

  for edit fire in plan.fires {
    if fire.end < 500 and rng.chance(0.3) { fire.end = 500 }
  }

  share = F64(one_of(edit rng, [2, 5, 8, 10])) / 10.0
  for edit district in plan.districts {
    if district.rank is not none and rng.chance(share) {
      district.rank = Rank.of(one_of(edit rng, [1, 1, 2, 2, 3, 3, 4]))
    }
  }

  plan
}

// Several centers, whose links fail just after a fire's requests have got through, so that their
// promises go unheard. The fires burn until minute 500, and some links are down for as long.
pub fn cut_off_plan(edit rng: random.Rng) -> Plan {
  var plan = grid_plan(edit rng)
  for edit fire in plan.fires {
    fire.end = 500
    fire.need.count += rng.below(2)
    for other in 0..plan.names.centers.size {
      if other == fire.near.center or rng.chance(0.3) { continue }
      start = fire.start + one_of(edit rng, [1, 1, 1, 14, 15])
      end = one_of(edit rng, [start + 100, 500])
      plan.outages.push(Outage { center: fire.near.center, other, start, end })
    }
  }

  plan
}

pub fn book(edit plan: Plan, engine: Engine, due: Minutes, minutes: Minutes) {
  plan.services.push(Service { index: plan.services.size, engine, due, minutes })
}

// One of the kinds of plan above, with or without ranks, and with services that are due by minute
// 150. Many are due together, or as a fire begins. They take up to 40 minutes, or else 600.
pub fn serviced_plan(edit rng: random.Rng) -> Plan {
  var plan = ranked_plan(edit rng)
  if rng.chance(0.5) {
    for edit district in plan.districts { district.rank = district.rank.map(_ => required_rank) }
  }

  for _ in 0..min(plan.engines.size, rng.between(1, 8)) {
    engine = plan.engines[rng.below(plan.engines.size)]
    due = one_of(edit rng, [rng.below(150), 50 * rng.below(4), plan.fires[0].start])
    book(edit plan, engine, due, if rng.chance(0.2) { 600 } else { rng.between(1, 40) })
  }

  plan
}

// A plan that's much like this one. Plans that are drawn from nothing seldom reach a rare state,
// but the neighbors of one that does often reach others like it. Its fires, services and outages
// are over by minute 540, or else last from before then until 1000 or later.
pub fn neighbor_of(text: Str, edit rng: random.Rng) -> Plan {
  original = plan_file.parse(text)
  loop {
    var lines = List<Text>()
    for line in text.lines() {
      lines.push(if rng.chance(0.12) { altered(line, original, edit rng) } else { line })
    }

    var plan = plan_file.parse(lines.join("\n")) catch _ { continue }
    for edit fire in plan.fires {
      if fire.end > 540 { fire.end = 1000 }
    }

    for edit outage in plan.outages {
      if outage.end > 540 { outage.end = 1000 }
    }

    if rng.chance(0.3) {
      engine = plan.engines[rng.below(plan.engines.size)]
      book(edit plan, engine, rng.below(250), rng.between(1, 80))
    }

    if rng.chance(0.2) {
      (center, other) = (rng.below(plan.names.centers.size), rng.below(plan.names.centers.size))
      start = rng.below(300)
      end = one_of(edit rng, [start + 30, 1000])
      if center != other { plan.outages.push(Outage { center, other, start, end }) }
    }

    return plan
  }
}

// The result may not be a valid line of the plan.
fn altered(line: Str, plan: Plan, edit rng: random.Rng) -> Text {
  center = plan.names.centers[rng.below(plan.names.centers.size)]
  match line.words().list() {
    ["station", name, ..] => "station {name} in {center}"
    ["road", from, _, to, ..] => "road {from} to {to} takes {rng.between(2, 20)}"
    ["engine", name, kind, _, home] => "{line}\nengine {name}-twin {kind} at {home}"
    ["district", name, _, count, kinds, _, stations, ..] => {
      rank = rng.below(4)
      need = "{count} {kinds} at {stations}"
      if rank == 0 {
        "district {name} needs {need}"
      } else {
        "district {name} wants {need} rank {rank}"
      }
    }
    ["fire", ..] => {
      start = rng.below(250)
      end = one_of(edit rng, [start + rng.between(1, 200), 1000])
      "{line.cut_text(" from ").0} from {start} to {end}"
    }
    else => line
  }
}

fn listed(prefix: Str, numbers: [Int]) -> Text {
  numbers.map(number => "{prefix}{number}").join(",")
}

fn period(edit rng: random.Rng) -> Text {
  start = rng.below(120)
  "from {start} to {start + rng.between(1, 120)}"
}

fn one_of(edit rng: random.Rng, numbers: [Int]) -> Int { numbers[rng.below(numbers.size)] }
