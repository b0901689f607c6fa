import random
import ./audit
import ./deadlock_audit
import ./lull
import ./plan_file
import ./random_plans
import ./report
import ./report_audit
import ./return_audit

// Three stations in a row, ten minutes apart, each with a center and an engine of its own.
const row: Str = """
  type pumper
  center West
  center Middle
  center East
  station A in West
  station B in Middle
  station C in East
  road A to B takes 10
  road B to C takes 10
  engine A1 pumper at A
  engine B1 pumper at B
  engine C1 pumper at C
  district Aton needs 1 pumper at A
  district Bton needs 1 pumper at B
  district Cton needs 1 pumper at C

  """

data Outcome { moves: List<Text>, gaps: List<Text>, is_settled: Bool = true }

fn Place.name(self, parsed: Plan) -> Text {
  match self {
    :station(station) => parsed.names.stations[station.index]
    :fire(fire) => parsed.names.fires[fire]
  }
}

// Runs a plan that must end with every crew at home, and checks its moves and its report.
fn audited_run(parsed: Plan, faults: Faults, seed: Int) -> History {
  history = run(parsed, faults, seed)
  expect history.is_settled
  audit.check_history(parsed, history)
  deadlock_audit.check_forced_returns(parsed, history)
  return_audit.check_loans(parsed, history, faults)
  report_audit.check_report(parsed, history, report.render(parsed, history))
  history
}

// Runs the row with these lines added. A move is shown with when it began and when it ended.
fn outcome(lines: [Str], faults: Faults = Faults {}) -> Outcome {
  parsed = plan_file.parse(row + lines.join("\n"))
  history = run(parsed, faults, 1)
  if history.is_settled { audit.check_history(parsed, history) }
  deadlock_audit.check_forced_returns(parsed, history)
  report_audit.check_report(parsed, history, report.render(parsed, history))
  moves = history.moves.map(move => {
    route = "{move.from.name(parsed)}>{move.to.name(parsed)}"
    "{parsed.names.engines[move.engine.index]} {route} {move.left}-{move.arrived else -1}"
  })

  gaps = parsed.districts.flat_map(
    district => history.gaps[district.index].periods.map(
      gap => "{parsed.names.districts[district.index]} {gap.start}-{gap.end}"
    )
  )
  Outcome { moves, gaps, is_settled: history.is_settled }
}

test "with no fire, nothing moves" { expect outcome([]) == Outcome { moves: [], gaps: [] } }

test "a fire draws the nearest engines, and their districts wait for a confirmed return" {
  expect outcome(["fire F needs 2 pumper at 5 past A from 0 to 100"]) == Outcome {
    moves: ["A1 A>F 0-5", "B1 B>F 1-16", "A1 F>A 100-105", "B1 F>B 100-115"],
    gaps: ["Aton 0-106", "Bton 1-116"],
  }
}

test "an engine that finds the fire out turns back" {
  expect outcome(["fire F needs 1 pumper at 5 past A from 0 to 5"]).moves
    == ["A1 A>F 0-5", "A1 F>A 5-10"]
}

test "a fire draws an engine that was confirmed in that very minute" {
  moves = outcome([
    "fire F needs 1 pumper at 5 past A from 0 to 20",
    "fire G needs 1 pumper at 5 past A from 26 to 40",
  ]).moves
  expect moves == ["A1 A>F 0-5", "A1 F>A 20-25", "A1 A>G 26-31", "A1 G>A 40-45"]
}

test "a fire goes round a link that's down" {
  moves = outcome([
    "fire F needs 2 pumper at 5 past A from 0 to 100",
    "outage Middle West from 0 to 50",
  ]).moves
  expect moves == ["A1 A>F 0-5", "C1 C>F 11-36", "A1 F>A 100-105", "C1 F>C 100-125"]
}

test "an outage between two centers leaves their other links alone" {
  outage = each("outage West Middle from 0 to 50", "outage Middle West from 0 to 50")
  moves = outcome([outage, "fire F needs 2 pumper at 5 past C from 0 to 20"]).moves
  expect moves[..2] == ["C1 C>F 0-5", "B1 B>F 1-16"]
  other_way = outcome([outage, "fire F needs 3 pumper at 5 past C from 20 to 99"]).moves
  expect other_way[..3] == ["C1 C>F 20-25", "A1 A>F 21-46", "B1 B>F 21-36"]
}

test "a crew's radio works through its center's outage" {
  lines = ["fire F needs 1 pumper at 5 past A from 0 to 20", "outage West from 0 to 500"]
  expect outcome(lines).gaps == ["Aton 0-26"]
}

test "when a promise is lost, a second engine comes, and is turned back" {
  moves =
    outcome(["fire F needs 2 pumper at 5 past A from 0 to 100", "outage Middle from 1 to 50"]).moves

  // West last hears from Middle at minute 1, and gives up at 12.
  expect moves[..4] == ["A1 A>F 0-5", "B1 B>F 1-16", "C1 C>F 13-38", "C1 F>C 38-63"]
}

test "when a promise is only late, the second request is withdrawn" {
  moves = outcome([
    "fire F needs 2 pumper at 5 past A from 0 to 100",
    "outage Middle from 1 to 13",
    "outage East West from 12 to 20",
  ]).moves
  expect moves == ["A1 A>F 0-5", "B1 B>F 1-16", "A1 F>A 100-105", "B1 F>B 100-115"]
}

// F and G ask for B1 and C1. Then H takes B1, so F has to ask again before C1's promise is heard.
test "a fire doesn't take over the engine that has been asked for another" {
  moves = outcome([
    "station D in East",
    "road C to D takes 10",
    "engine D1 pumper at D",
    "district Dton needs 1 pumper at D",
    "fire F needs 2 pumper at 5 past A from 10 to 100",
    "fire G needs 1 pumper at 5 past A from 10 to 100",
    "fire H needs 1 pumper at 5 past B from 10 to 100",
  ]).moves
  expect moves[..4] == ["A1 A>F 10-15", "B1 B>H 10-15", "C1 C>G 11-36", "D1 D>F 12-47"]
}

test "an engine whose arrival is never heard never counts" {
  expect outcome(["fire F needs 1 pumper at 5 past A from 0 to 20"], Faults { loss: 100 })
    == Outcome {
      moves: ["A1 A>F 0-5", "A1 F>A 20-25"],
      gaps: ["Aton 0-{21 + overtime}"],
      is_settled: false,
    }
}

const fire_at_a: Str = "fire F needs 1 pumper at 5 past A from 0 to 100"

test "a spare engine covers an empty station, and goes home once the crew is confirmed back" {
  expect outcome([fire_at_a, "engine B2 pumper at B"]) == Outcome {
    moves: ["A1 A>F 0-5", "B1 B>A 1-11", "A1 F>A 100-105", "B1 A>B 106-116"],
    gaps: ["Aton 0-12"],
  }
}

test "a center keeps its last engine" { expect outcome([fire_at_a]).gaps == ["Aton 0-106"] }

test "a district that isn't required gives up its engine, and doesn't ask for one" {
  lines = [
    "station D in East",
    "road A to D takes 7",
    "engine D1 pumper at D",
    "district Park wants 1 pumper at D",
  ]
  expect outcome([fire_at_a] + lines).gaps == ["Aton 0-9", "Park 1-114"]
}

test "a spare engine of the wrong type isn't sent" {
  expect outcome([fire_at_a, "type ladder", "engine L ladder at B"]).gaps == ["Aton 0-106"]
}

test "two centers that ask at once for one spare engine don't both get it" {
  fire_at_c = "fire G needs 1 pumper at 5 past C from 0 to 50"
  expect outcome([fire_at_a, fire_at_c, "engine B2 pumper at B"]).gaps == ["Aton 0-12", "Cton 0-56"]
}

test "a covering engine answers the next fire, and then takes up its cover again" {
  second = "fire G needs 1 pumper at 2 past A from 40 to 60"
  expect outcome([fire_at_a, second, "engine B2 pumper at B"]).moves[2..4]
    == ["B1 A>G 40-42", "B1 G>A 60-62"]
}

// B2 is confirmed at A in minute 12, and is spare by then.
test "a borrowed crew isn't sent home while its center's fire is waiting for it" {
  moves = outcome([
    "type brush",
    "engine B2 brush at B",
    "district Scrub needs 1 pumper,brush at A",
    "fire F needs 1 pumper at 1 past A from 0 to 5",
    "fire G needs 1 brush at 2 past A from 5 to 100",
  ]).moves
  expect moves.first_where(move => move.contains(">G")) == "B2 A>G 12-14"
}

test "nobody is borrowed for a station whose own crew is nearly back" {
  moves = outcome([
    "fire F needs 2 pumper at 5 past B from 0 to 100",
    "engine C2 pumper at C",
    "outage East from 0 to 100",  // so its offer comes just as the crews radio that they have left
  ]).moves
  expect moves.all(move => move.contains("F"))
}

// The only spare engine is at C, which is too far from A.
const far_spare: List<Text> = [
  "fire F needs 1 pumper at 5 past A from 10 to 100",
  "engine C2 pumper at C",
  "longest-move 15",
]

test "a chain starts at its far end, and unwinds from its near end" {
  expect outcome(far_spare) == Outcome {
    moves: [
      "A1 A>F 10-15", "C1 C>B 12-22", "B1 B>A 23-33",
      "A1 F>A 100-105", "B1 A>B 106-116", "C1 B>C 117-127",
    ],
    gaps: ["Aton 10-34"],
  }
}

test "one drive is preferred to a chain that's no quicker" {
  expect outcome(far_spare + ["longest-move 20"]).moves[1] == "C1 C>A 11-31"
}

test "no chain is longer than the plan allows" {
  expect outcome(far_spare + ["longest-chain 2"]).gaps == ["Aton 10-34"]
  expect outcome(far_spare + ["longest-chain 1"]).gaps == ["Aton 10-106"]
  expect outcome(far_spare + ["engine B2 pumper at B", "longest-chain 0"]).gaps == ["Aton 10-106"]
}

// West asks for D1 on an offer that's a minute old, and by then a fire has taken the ladder.
test "a chain doesn't outgrow the limit when a spare engine turns out to need a relief" {
  lines = far_spare + [
    "type ladder",
    "station D in Middle",
    "road A to D takes 12",
    "road D to C takes 12",
    "engine D1 pumper at D",
    "engine L ladder at D",
    "district Dton needs 1 pumper,ladder at D",
    "fire G needs 1 ladder at 1 past D from 11 to 100",
  ]
  expect outcome(lines + ["longest-chain 2"]).moves[2..4] == ["C1 C>D 12-24", "D1 D>A 25-37"]
  expect outcome(lines + ["longest-chain 1"]).gaps == ["Aton 10-106"]
}

test "a chain frees a scarce type by relieving it with a common one" {
  lines = [
    "type brush",
    "station D in East",
    "station E in East",
    "road A to D takes 8",
    "road D to E takes 4",
    "engine A2 brush at A",
    "engine D1 brush at D",
    "engine E1 pumper at E",
    "district Scrub needs 1 brush at A",
    "district Dton needs 1 brush,pumper at D",
    "fire F needs 1 brush at 5 past A from 10 to 100",
  ]
  expect outcome(lines).moves[..3] == ["A2 A>F 10-15", "E1 E>D 11-15", "D1 D>A 16-24"]
  expect outcome(lines).gaps == ["Scrub 10-25"]
}

test "an engine that's waiting for its relief can still go to a fire" {
  moves = outcome(far_spare + ["fire G needs 1 pumper at 1 past B from 15 to 200"]).moves
  expect moves[..3] == ["A1 A>F 10-15", "C1 C>B 12-22", "B1 B>G 15-16"]
  expect not moves.any(move => move.contains("B>A"))
}

test "a relief that's no longer wanted goes home, and the engine it came for stays" {
  moves = outcome(["fire F needs 1 pumper at 1 past A from 10 to 14"] + far_spare[1..]).moves
  expect moves == ["A1 A>F 10-11", "C1 C>B 12-22", "A1 F>A 14-15", "C1 B>C 23-33"]
}

fn check_random_run(seed: Int) {
  var rng = random.new(seed)
  parsed = plan_file.parse(random_plans.plan_text(edit rng))
  _ = audited_run(parsed, random_plans.faults(edit rng), seed)
}

test "any plan keeps the rules, and brings every crew home, over bad links" (seed: Int) {
  check_random_run(seed)
}

fn check_varied_run(seed: Int) {
  var rng = random.new(seed)
  parsed = random_plans.varied_plan(edit rng)
  _ = audited_run(parsed, random_plans.faults(edit rng), seed)
}

test "the rules hold with single links down, and districts that only want cover" (seed: Int) {
  check_varied_run(seed)
}

// A generated test tries too few plans to meet the rarer cases.
test "the rules hold on two thousand such plans" {
  set_time_limit(120s)
  for seed in 0..2000 { check_varied_run(seed) }
}

test "over perfect links, the only messages lost are those that an outage cuts" (seed: Int) {
  var rng = random.new(seed)
  parsed = random_plans.varied_plan(edit rng)
  history = audited_run(parsed, Faults {}, seed)
  expect history.traffic.lost == audit.bulletins_cut(parsed, history.minutes)
}

test "while outages hide promises, no engine goes twice to one fire, and the rules hold" {
  set_time_limit(120s)
  faults = each(Faults {}, Faults { loss: 20, repeats: 10, delay: 2 })
  for seed in 0..200 {
    var rng = random.new(seed)
    _ = audited_run(random_plans.cut_off_plan(edit rng), faults, seed)
  }
}

test "while no message is lost, no fire or gap is sent more engines than it needs" {
  spare_kind = each("light", "pumper")
  for seed in 0..200 {
    var rng = random.new(seed)
    parsed = random_plans.rush_plan(edit rng, spare_kind)
    history = run(parsed, Faults { repeats: 20, delay: rng.between(1, 4) }, seed)
    while_burning = history.moves.filter(move => move.left < 500)
    expect while_burning.all(move => move.reason is not :turned_back)

    // A fire may ask for an engine that a gap has asked for. The gap then asks for another at once,
    // and can get both.
    if spare_kind == "light" {
      expect while_burning.all(move => move.to is :fire(_) or audit.is_loan(move))
    }
  }
}

// Each move, with its times counted from `start`.
fn moves_from(parsed: Plan, start: Int) -> List<(Engine, Place, Int)> {
  var shifted = copy parsed
  for edit fire in shifted.fires {
    fire.start += start
    fire.end += start
  }

  run(shifted, Faults {}, 1).moves.map(move => (move.engine, move.to, move.left - start))
}

test "over perfect links, the same fires get the same moves whenever they begin" {
  for seed in 0..200 {
    var rng = random.new(seed)
    parsed = random_plans.row_plan(edit rng)
    expect moves_from(parsed, 0) == moves_from(parsed, 50)
  }
}

// The island's engine is always about to come out of the workshop, so the offers never rest, and no
// center can reuse its last ones.
test "over perfect links, a center that reuses its offers makes the moves that fresh ones would" {
  set_time_limit(120s)
  for seed in 0..300 {
    var rng = random.new(seed)
    parsed = random_plans.serviced_plan(edit rng)
    if parsed.outages.any(outage => outage.other is none) { continue }
    var busy = copy parsed
    home = Station { index: parsed.stations.size, center: parsed.names.centers.size }
    island = Engine { index: parsed.engines.size, kind: 0, home }
    busy.names.centers.push("Island")
    busy.stations.push(home)
    busy.engines.push(island)
    for _ in 0..100 { random_plans.book(edit busy, island, 0, 5) }
    expect moves_from(busy, 0).filter(move => move.0 != island) == moves_from(parsed, 0)
  }
}

test "a random plan in which a fire once waited on an old offer" { check_varied_run(100226) }

test "random plans that once ended in deadlock" {
  check_random_run(each(429, 5490, 12227, 17852, 19817, 25579, 28271, 28901))
}

// Once its relief has gone home, D1 is Scrub's only engine, so it can never be spared for the drive
// back from E to D.
const deadlock: List<Text> = [
  "type brush",
  "station D in East",
  "station E in East",
  "station X in West",
  "road X to D takes 25",
  "road D to E takes 10",
  "engine D1 brush at D",
  "engine E1 pumper at E",
  "engine X1 brush at X",
  "district Scrub needs 1 brush at D,E",
  "district Eton needs 1 brush,pumper at E",
  "fire F needs 1 pumper at 5 past E from 10 to 100",
]

test "a crew that could never be spared goes home once the engine it covered for is back" {
  expect outcome(deadlock) == Outcome {
    moves: [
      "E1 E>F 10-15", "X1 X>D 11-36", "D1 D>E 37-47", "X1 D>X 48-73", "E1 F>E 100-105",
      "D1 E>D 107-117",
    ],
    gaps: ["Scrub 107-118", "Eton 10-48"],
  }
}

// Each of these fires has a crew leaving or being confirmed in East, as the deadlock forms.
test "other fires in the same center don't delay the end of a deadlock" {
  fires = List.filled_by(20, number => {
    start = 95 + number
    "engine L{number} ladder at C\nfire G{number} needs 1 ladder at 1 past C from {start} to {start + 5}"
  })

  expect outcome(deadlock + ["type ladder"] + fires).moves.has("D1 E>D 107-117")
}

test "a center with no part in a deadlock doesn't delay its end" {
  outages = ["outage East West from 110 to 500", "outage East Middle from 100 to 400"]
  expect outcome(deadlock + outages).moves.last() == "D1 E>D 107-117"
}

test "a crew isn't forced home in the minute that a fire takes the engine it covered for" {
  moves = outcome(deadlock + ["fire G needs 1 pumper at 5 past E from 107 to 200"]).moves
  expect moves[5..] == ["E1 E>G 107-112", "E1 G>E 200-205", "D1 E>D 207-217"]
}

// G1 is deadlocked in the same way, and at the same minute. Wide relies on neither until one has
// left.
test "a crew isn't forced home once another's return has left it covering for an engine at a fire" {
  lines = [
    "station G in East\nstation H in East\nstation K in East\nstation Y in West",
    "road Y to G takes 25\nroad G to H takes 10",
    "engine G1 brush at G\nengine H1 pumper at H\nengine K1 brush at K\nengine Y1 brush at Y",
    "district Heath needs 1 brush at G,H",
    "district Hton needs 1 brush,pumper at H",
    "district Wide needs 1 brush at E,H,K",
    "fire Twin needs 1 pumper at 5 past H from 10 to 100",
    "fire Long needs 1 brush at 5 past K from 60 to 400",
  ]
  result = outcome(deadlock + lines)
  expect result.moves.count(move => move.ends_with(" 107-117")) == 1
  expect not result.gaps.any(gap => gap.starts_with("Wide"))
}

test "a deadlock ends among many centers, over links that lose or delay nearly everything" {
  set_time_limit(120s)
  centers = List.filled_by(20, number => "center c{number}")
  long_fire = deadlock.map(line => line.replace("to 100", "to 2000"))
  result = outcome(long_fire + centers, each(Faults { loss: 95 }, Faults { delay: 400 }))
  expect result.is_settled and result.moves.last() is some(move) and move.starts_with("D1 E>D")
}

// Returns how many crews were forced home over perfect links.
fn check_deadlocks(seed: Int) -> Int {
  var rng = random.new(seed)
  parsed = random_plans.county_plan(edit rng)
  history = run(parsed, Faults {}, seed)
  deadlock_audit.check_timing(parsed, history)
  forced = history.moves.count(deadlock_audit.is_forced)
  if forced > 0 { _ = audited_run(parsed, random_plans.faults(edit rng), seed) }
  forced
}

test "over perfect links, crews are forced home a minute after they're deadlocked, and only then" {
  set_time_limit(120s)
  for seed in 0..2000 { _ = check_deadlocks(seed) }
}

// In the first two they stand in one center, and in the rest in two.
test "crews that wait for each other all go home" {
  expect check_deadlocks(each(1306, 10590, 1028, 2414, 3895, 6756, 46793)) >= 2
}

fn check_long_fires(seed: Int) {
  var rng = random.new(seed)
  var parsed = plan_file.parse(random_plans.plan_text(edit rng))
  for edit fire in parsed.fires { fire.end += 800 }
  history = run(parsed, Faults { loss: 10, repeats: 10, delay: 2 }, seed)
  expect history.is_settled
  lull.check_lull(parsed, history, 700, 800)
}

test "while fires burn on, every gap that a chain could fill gets filled" (seed: Int) {
  check_long_fires(seed)
}

test "a gap is filled if any chain within the limit could fill it, whatever the limit" {
  for seed in 0..200 {
    var rng = random.new(seed)
    var parsed = random_plans.valley_plan(edit rng)
    for limit in 1..=6 {
      parsed.longest_chain = limit
      lull.check_lull(parsed, run(parsed, Faults {}, seed), 200, 300)
    }
  }
}

test "a gap is filled if a chain could fill it, wherever its reliefs would stand" {
  for seed in 0..300 {
    var rng = random.new(seed)
    parsed = random_plans.towns_plan(edit rng)
    lull.check_lull(parsed, audited_run(parsed, Faults {}, seed), 200, 300)
  }
}

// The links are perfect, since a lost or late message would break a cycle by luck.
fn check_row(seed: Int) {
  var rng = random.new(seed)
  parsed = random_plans.row_plan(edit rng)
  lull.check_lull(parsed, run(parsed, Faults {}, seed), 400, 500)
}

test "centers settle on a chain, and finish it" {
  set_time_limit(120s)
  for seed in 0..2000 { check_row(seed) }
}

test "a chain doesn't count on its own held engine as a relief" { check_row(26235) }

test "a chain that can't be finished isn't begun, and doesn't hide one that can" {
  set_time_limit(120s)
  for seed in 0..2000 {
    var rng = random.new(seed)
    parsed = random_plans.overlap_plan(edit rng)
    lull.check_lull(parsed, run(parsed, Faults {}, seed), 200, 300)
  }
}

fn check_overlaps(seed: Int, is_tangled: Bool, faults: Faults) {
  var rng = random.new(seed)
  parsed = if is_tangled {
    random_plans.tangled_plan(edit rng)
  } else {
    random_plans.county_plan(edit rng)
  }

  lull.check_lull(parsed, audited_run(parsed, faults, seed), 400, 500, most_moves: 4)
}

test "where districts overlap and take different types, no gap is left that four moves could fill" {
  set_time_limit(120s)
  is_tangled = each(false, true)
  faults = each(Faults {}, Faults { loss: 20, repeats: 10, delay: 3 })
  for seed in 0..400 { check_overlaps(seed, is_tangled, faults) }
}

test "a chain isn't dropped because its own first link is now a borrowed crew" {
  check_overlaps(44141, true, Faults {})
}

test "a chain can pass along a district, with each link relieved within it" {
  check_overlaps(13631, true, Faults {})
}

test "a request that's still in the post at the end doesn't make a crew count as away" {
  lines = ["type brush", "engine B brush at B", "fire F needs 1 brush at 5 past A from 0 to 20"]
  expect outcome(lines, Faults { delay: 1_000_000 }) == Outcome { moves: [], gaps: [] }
}

test "the run waits for a request that's still in the post, since it sends a crew out" {
  lines = ["type brush", "engine B brush at B", "fire F needs 1 brush at 5 past A from 0 to 1"]
  parsed = plan_file.parse(row + lines.join("\n"))
  histories = List.filled_by(20, seed => audited_run(parsed, Faults { delay: 6 }, seed))
  expect histories.any(history => history.moves.first() is some(move) and move.left > 1)
}

test "a run is stopped a week after the last fire or outage, whichever is later" {
  for outage_end in [10, 500] {
    lines = [fire_at_a, "outage West from 0 to {outage_end}"]
    expect outcome(lines, Faults { loss: 100 }).gaps == ["Aton 0-{max(100, outage_end) + 10_081}"]
  }
}

// The report's audit checks that B1 is shown as still away.
test "a crew that's still giving cover when the run is stopped isn't back" {
  lines = ["fire F needs 1 pumper at 20000 past A from 0 to 10", "engine B2 pumper at B"]
  expect outcome(lines)
    == Outcome { moves: ["A1 A>F 0--1", "B1 B>A 1-11"], gaps: ["Aton 0-12"], is_settled: false }
}

// East can ask for H1 for Outskirts, or G1 for Eton. Asking for either spoils the offer of the
// other.
const shuttle: Str = """
  type pumper
  center North
  center South
  center Middle
  center Coast
  center East
  center West
  station A in North
  station C in Middle
  station D in Coast
  station E in East
  station F in West
  station G in South
  station H in Middle
  station I in Coast
  station J in East
  road A to C takes 15
  road C to D takes 7
  road D to E takes 12
  road C to F takes 12
  road E to G takes 8
  road G to H takes 7
  road H to I takes 7
  road H to J takes 5
  engine A1 pumper at A
  engine C1 pumper at C
  engine E1 pumper at E
  engine F1 pumper at F
  engine G1 pumper at G
  engine H1 pumper at H
  engine I1 pumper at I
  engine I2 pumper at I
  district Wide needs 2 pumper at C,H
  district Eton needs 1 pumper at E
  district Gton needs 1 pumper at G
  district Iton needs 1 pumper at I
  district Outskirts needs 1 pumper at J,E
  longest-move 9
  fire Brief needs 2 pumper at 13 past A from 19 to 116
  fire Long needs 2 pumper at 5 past D from 51 to 400
  """

test "a chain is finished though it spoils the offer of another" {
  parsed = plan_file.parse(shuttle)
  lull.check_lull(parsed, audited_run(parsed, Faults {}, 1), 300, 400)
}

const unfilled: Str = embed "../examples/unfilled.plan"

test "a gap is filled though its quickest chain can't be finished" {
  history = audited_run(plan_file.parse(unfilled), Faults {}, 1)
  [gap] = history.gaps[0].periods else panic("Aton is uncovered once")
  expect gap.start == 20 and gap.end <= 90
}

fn check_ranked_run(seed: Int, is_perfect: Bool) {
  var rng = random.new(seed)
  parsed = random_plans.ranked_plan(edit rng)
  faults = if is_perfect { Faults {} } else { Faults { loss: 20, repeats: 10, delay: 3 } }
  history = audited_run(parsed, faults, seed)
  lull.check_lull(parsed, history, 420, 500, most_moves: 4)
  if is_perfect and parsed.outages.is_empty() { deadlock_audit.check_timing(parsed, history) }
}

test "with ranks, the rules hold, nobody drives to and fro, and no gap is left that could be filled" {
  set_time_limit(120s)
  is_perfect = each(false, true)
  for seed in 0..500 { check_ranked_run(seed, is_perfect) }
}

test "any plan with ranks keeps the rules, and brings every crew home, over bad links" (seed: Int) {
  var rng = random.new(seed)
  parsed = random_plans.ranked_plan(edit rng)
  _ = audited_run(parsed, random_plans.faults(edit rng), seed)
}

test "districts that all have one rank get the moves that required ones would" {
  for seed in 0..300 {
    var rng = random.new(seed)
    parsed = random_plans.county_plan(edit rng)
    var ranked = copy parsed
    for edit district in ranked.districts { district.rank = 2 }
    expect moves_from(ranked, 0) == moves_from(parsed, 0)
  }
}

test "an engine is given up to a higher chain as its relief for a lower one sets off" {
  check_ranked_run(each(84402, 150545), true)
}

// The higher gap's chain is only short enough while the lower one's reliefs are on the road.
test "a chain that has begun isn't dropped for a higher one that would also fill its gap" {
  check_ranked_run(40925, true)
}

// If one stayed behind, its district would borrow in a ring again, and so on for ever.
test "with ranks, a crew doesn't stay behind to cover for another that's being forced home" {
  check_ranked_run(469049, true)
  expect check_garages(12903, true) >= 2
}

test "a chain keeps its relief, when the engines that could replace it would come at different times" {
  check_ranked_run(430114, true)
}

fn check_serviced_run(seed: Int, is_perfect: Bool) {
  var rng = random.new(seed)
  parsed = random_plans.serviced_plan(edit rng)
  faults = if is_perfect { Faults {} } else { Faults { loss: 20, repeats: 10, delay: 3 } }
  history = audited_run(parsed, faults, seed)
  lull.check_lull(parsed, history, 470, 500, most_moves: 4)
  if is_perfect and parsed.outages.is_empty() { deadlock_audit.check_timing(parsed, history) }
}

test "with services, the rules hold, nobody drives to and fro, and no gap is left that could be filled" {
  set_time_limit(120s)
  is_perfect = each(false, true)
  for seed in 0..300 { check_serviced_run(seed, is_perfect) }
}

test "every service of any plan is done, and the rules are kept, over bad links" (seed: Int) {
  var rng = random.new(seed)
  parsed = random_plans.serviced_plan(edit rng)
  _ = audited_run(parsed, random_plans.faults(edit rng), seed)
}

test "nothing is borrowed for services that are no longer than the longest move, over bad links" {
  for seed in 0..200 {
    var rng = random.new(seed)
    var parsed = random_plans.serviced_plan(edit rng)
    parsed.fires = []
    for edit service in parsed.services {
      service.minutes = min(service.minutes, parsed.longest_move)
    }

    expect audited_run(parsed, random_plans.faults(edit rng), seed).moves.all(audit.is_service)
  }
}

// Returns how many crews were forced home.
fn check_garages(seed: Int, is_perfect: Bool) -> Int {
  var rng = random.new(seed)
  parsed = random_plans.garage_plan(edit rng)
  faults = if is_perfect { Faults {} } else { Faults { loss: 20, repeats: 10, delay: 3 } }
  history = audited_run(parsed, faults, seed)
  lull.check_lull(parsed, history, 700, 800, most_moves: 4)
  if is_perfect { deadlock_audit.check_timing(parsed, history) }
  history.moves.count(deadlock_audit.is_forced)
}

test "where stations have several engines, none is lent in place of a return, and gaps are filled" {
  set_time_limit(120s)
  is_perfect = each(false, true)
  for seed in 0..400 { _ = check_garages(seed, is_perfect) }
}

test "a lower district doesn't borrow in place of an engine whose loan a return has replaced" {
  _ = check_garages(5638, true)
}

test "a return is found, though the crew that it frees could also have gone without it" {
  _ = check_garages(each(31934, 120956), true)
}

test "crews that wait for each other in three or four centers all go home" {
  expect check_garages(each(3808, 3849, 8768), true) >= 3
}

test "no deadlock forms where it takes several crews' returns together to do a loan's job" {
  expect check_garages(each(8297, 9380), true) == 0
}

// Adds services, and perhaps cuts one link until the fires are out.
fn check_troubled_garages(seed: Int) {
  var rng = random.new(seed)
  var parsed = random_plans.garage_plan(edit rng)
  for _ in 0..rng.below(4) {
    engine = parsed.engines[rng.below(parsed.engines.size)]
    random_plans.book(edit parsed, engine, rng.below(200), rng.between(1, 90))
  }

  if parsed.names.centers.size > 1 and rng.chance(0.3) {
    start = rng.below(250)
    end = if rng.chance(0.5) { 800 } else { 300 }
    parsed.outages.push(Outage { center: 0, other: 1, start, end })
  }

  faults = if seed % 3 == 0 { Faults { loss: 20, repeats: 10, delay: 3 } } else { Faults {} }
  expect not audited_run(parsed, faults, seed).moves.any(move => 700 <= move.left < 800)
}

test "with services and outages too, no engine is lent in place of a return, and crews come to rest" {
  set_time_limit(120s)
  for seed in 0..300 { check_troubled_garages(seed) }
}

test "a return is found, though wide districts only allow its chain in some orders" {
  check_troubled_garages(each(603959, 625772, 693816))
}
