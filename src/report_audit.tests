// Reads the report as a planner would, and checks each line against the run's moves. It uses none
// of the code that records the gaps or prints them.
import ./audit { is_loan, rank_of, strength }
import ./plan { District, Plan }
import ./simulation { History, Move, Place }

pub fn check_report(plan: Plan, history: History, report: Str) {
  [moves, crews, fires, districts, summary] =
    report.split_text("\n\n").list() else panic("a report has five parts")
  expect rows(moves) == history.moves.map(move => move_row(plan, move))
  expect rows(crews) == loan_rows(plan, history.moves)
  expect rows(fires) == fire_rows(plan, history.moves)

  var district_rows = List<Text>(), in_all = Map.of_pairs([(0, 0)])
  for district in plan.districts {
    minutes = uncovered_minutes(plan, history, district)
    district_rows.push(district_row(plan, district, minutes))
    if district.rank is some(rank) { in_all.get_or_insert(rank, 0) += minutes.size }
  }

  expect rows(districts) == district_rows

  lines = summary.replace(",", "").lines().map(line => copy line)
  for at, rank in in_all.keys().sorted() {
    label = ["Required", "Rank 1", "Rank 2", "Rank 3"][rank]
    unit = if in_all[rank] == 1 { "minute" } else { "minutes" }
    expect lines[at] == "{label} districts were uncovered for {in_all[rank]} {unit} in all."
  }

  [messages, ending] = lines[in_all.size..] else panic("two lines follow the totals")
  traffic = history.traffic
  expect messages
    == "Messages: {traffic.sent} sent {traffic.lost} lost {traffic.repeated} repeated."
  expect ending.contains(" at minute {history.minutes - 1} ")
}

// A table's lines below its title and headings, with one space between words.
fn rows(section: Str) -> List<Text> {
  lines = section.lines()
  lines[min(2, lines.size)..].map(line => line.words().list().join(" "))
}

fn shown(minute: Int?) -> Text { minute.map(known => "{known}") else "-" }

fn name(plan: Plan, place: Place) -> Text {
  match place {
    :station(station) => plan.names.stations[station.index]
    :fire(fire) => plan.names.fires[fire] + " fire"
  }
}

fn route(plan: Plan, move: Move) -> Text {
  "{plan.names.engines[move.engine.index]} {name(plan, move.from)} {name(plan, move.to)}"
}

fn move_row(plan: Plan, move: Move) -> Text {
  times = "{move.left} {shown(move.arrived)} {shown(move.confirmed)}"
  :ordered(promise) = move.reason else {
    remark = if move.reason is :turned_back { ", not needed" } else { "" }
    return "{route(plan, move)} - {times} return{remark}"
  }

  purpose: Text = match promise.job {
    :fire(_) => "fight the fire"
    :cover(cover) => "cover {plan.names.districts[cover.district]}"
      + (cover.relieves.map(engine => ", to free {plan.names.engines[engine.index]}") else "")
    :go_home => "return"
    :forced_return => "return, to end a deadlock"
    :service(_) => "service"
  }

  "{route(plan, move)} {shown(promise.asked)} {times} {purpose}"
}

fn loan_rows(plan: Plan, moves: [Move]) -> List<Text> {
  moves.filter(move => is_loan(move) and move.from == :station(move.engine.home)).map(loan => {
    later = moves.filter(move => move.engine == loan.engine and move.left > loan.left)
    back = later.first_where(move => move.to == loan.from)?.confirmed
    onward = later[..later.find_where(move => move.to == loan.from) else later.size].filter(is_loan)
      .map(move => ",{name(plan, move.to)}")
    away = back.map(minute => "{minute - loan.left}") else "still away"
    "{route(plan, loan)}{onward.join("")} {loan.left} {shown(back)} {away}"
  })
}

fn fire_rows(plan: Plan, moves: [Move]) -> List<Text> {
  plan.fires.map(fire => {
    in_time = moves
      .filter(move => move.to == :fire(fire.index))
      .filter_map(move => move.arrived)
      .filter(minute => minute < fire.end)
      .sorted()
    kept = in_time.first_items(fire.need.count)
    engines = "{kept.size} of {fire.need.count} {shown(kept.min())} {shown(kept.max())}"
    "{plan.names.fires[fire.index]} {fire.start}-{fire.end} {engines}"
  })
}

// Each minute that ends with too few engines confirmed in the district's stations.
fn uncovered_minutes(plan: Plan, history: History, district: District) -> List<Int> {
  var places: List<Place?> = plan.engines.map(engine => Place.station(engine.home))
  var minutes = List<Int>()
  for now in 0..history.minutes {
    for move in history.moves {
      if move.left == now { places[move.engine.index] = none }
      if move.confirmed == now { places[move.engine.index] = move.to }
    }

    if strength(plan, district, places) < district.need.count { minutes.push(now) }
  }

  minutes
}

fn district_row(plan: Plan, district: District, minutes: [Int]) -> Text {
  all = Set.of(minutes)
  starts = minutes.filter(minute => not all.has(minute - 1))
  lasts = minutes.filter(minute => not all.has(minute + 1))
  periods = List.filled_by(starts.size, at => "{starts[at]}-{lasts[at] + 1}")
  [
    plan.names.districts[district.index],
    plan.names.centers[district.center],
    ["yes", "rank 1", "rank 2", "rank 3", "no"][rank_of(district)],
    "{minutes.size}",
    if periods.is_empty() { "-" } else { periods.join(", ") },
  ].join(" ")
}
