import random
import ./audit
import ./plan_file
import ./random_plans
import ./runs { Run, audited_run, example, perfect, plan_of, poor, stopped_run }
import ./sample_plans { on_row, row_with }

test "with no fire, nothing moves" {
  quiet = on_row([])
  expect quiet.trips() == [] and quiet.gaps() == []
}

test "a fire draws the nearest engines, and their districts wait for a confirmed return" {
  result = on_row(["fire F needs 2 pumper at 5 past A from 0 to 100"])
  expect result.trips() == ["A1 A>F 0-5", "B1 B>F 1-16", "A1 F>A 100-105", "B1 F>B 100-115"]
  expect result.gaps() == ["Aton 0-106", "Bton 1-116"]
}

test "an engine that finds the fire out turns back" {
  expect on_row(["fire F needs 1 pumper at 5 past A from 0 to 5"]).trips()
    == ["A1 A>F 0-5", "A1 F>A 5-10"]
}

test "a fire draws an engine that was confirmed in that very minute" {
  moves = on_row([
    "fire F needs 1 pumper at 5 past A from 0 to 20",
    "fire G needs 1 pumper at 5 past A from 26 to 40",
  ]).trips()
  expect moves == ["A1 A>F 0-5", "A1 F>A 20-25", "A1 A>G 26-31", "A1 G>A 40-45"]
}

test "a fire goes round a link that's down" {
  moves = on_row([
    "fire F needs 2 pumper at 5 past A from 0 to 100",
    "outage Middle West from 0 to 50",
  ]).trips()
  expect moves == ["A1 A>F 0-5", "C1 C>F 11-36", "A1 F>A 100-105", "C1 F>C 100-125"]
}

test "an outage between two centers leaves their other links alone" {
  outage = each("outage West Middle from 0 to 50", "outage Middle West from 0 to 50")
  moves = on_row([outage, "fire F needs 2 pumper at 5 past C from 0 to 20"]).trips()
  expect moves[..2] == ["C1 C>F 0-5", "B1 B>F 1-16"]
  other_way = on_row([outage, "fire F needs 3 pumper at 5 past C from 20 to 99"]).trips()
  expect other_way[..3] == ["C1 C>F 20-25", "A1 A>F 21-46", "B1 B>F 21-36"]
}

test "a crew's radio works through its center's outage" {
  lines = ["fire F needs 1 pumper at 5 past A from 0 to 20", "outage West from 0 to 500"]
  expect on_row(lines).gaps() == ["Aton 0-26"]
}

test "when a promise is lost, a second engine comes, and is turned back" {
  moves = on_row(["fire F needs 2 pumper at 5 past A from 0 to 100", "outage Middle from 1 to 50"])
    .trips()

  // West last hears from Middle at minute 1, and gives up at 12.
  expect moves[..4] == ["A1 A>F 0-5", "B1 B>F 1-16", "C1 C>F 13-38", "C1 F>C 38-63"]
}

test "when a promise is only late, the second request is withdrawn" {
  moves = on_row([
    "fire F needs 2 pumper at 5 past A from 0 to 100",
    "outage Middle from 1 to 13",
    "outage East West from 12 to 20",
  ]).trips()
  expect moves == ["A1 A>F 0-5", "B1 B>F 1-16", "A1 F>A 100-105", "B1 F>B 100-115"]
}

// F and G ask for B1 and C1. Then H takes B1, so F has to ask again before C1's promise is heard.
test "a fire doesn't take over the engine that has been asked for another" {
  moves = on_row([
    "station D in East",
    "road C to D takes 10",
    "engine D1 pumper at D",
    "district Dton needs 1 pumper at D",
    "fire F needs 2 pumper at 5 past A from 10 to 100",
    "fire G needs 1 pumper at 5 past A from 10 to 100",
    "fire H needs 1 pumper at 5 past B from 10 to 100",
  ]).trips()
  expect moves[..4] == ["A1 A>F 10-15", "B1 B>H 10-15", "C1 C>G 11-36", "D1 D>F 12-47"]
}

test "an engine whose arrival is never heard never counts" {
  lost =
    stopped_run(row_with(["fire F needs 1 pumper at 5 past A from 0 to 20"]), Faults { loss: 100 })
  expect lost.trips() == ["A1 A>F 0-5", "A1 F>A 20-25"]
  expect lost.gaps() == ["Aton 0-{21 + overtime}"]
}

const fire_at_a: Str = "fire F needs 1 pumper at 5 past A from 0 to 100"

test "a spare engine covers an empty station, and goes home once the crew is confirmed back" {
  result = on_row([fire_at_a, "engine B2 pumper at B"])
  expect result.trips() == ["A1 A>F 0-5", "B1 B>A 1-11", "A1 F>A 100-105", "B1 A>B 106-116"]
  expect result.gaps() == ["Aton 0-12"]
}

test "a center keeps its last engine" { expect on_row([fire_at_a]).gaps() == ["Aton 0-106"] }

test "a district that isn't required gives up its engine, and doesn't ask for one" {
  lines = [
    "station D in East",
    "road A to D takes 7",
    "engine D1 pumper at D",
    "district Park wants 1 pumper at D",
  ]
  expect on_row([fire_at_a] + lines).gaps() == ["Aton 0-9", "Park 1-114"]
}

test "a spare engine of the wrong type isn't sent" {
  expect on_row([fire_at_a, "type ladder", "engine L ladder at B"]).gaps() == ["Aton 0-106"]
}

test "two centers that ask at once for one spare engine don't both get it" {
  fire_at_c = "fire G needs 1 pumper at 5 past C from 0 to 50"
  expect on_row([fire_at_a, fire_at_c, "engine B2 pumper at B"]).gaps()
    == ["Aton 0-12", "Cton 0-56"]
}

test "a covering engine answers the next fire, and then takes up its cover again" {
  second = "fire G needs 1 pumper at 2 past A from 40 to 60"
  expect on_row([fire_at_a, second, "engine B2 pumper at B"]).trips()[2..4]
    == ["B1 A>G 40-42", "B1 G>A 60-62"]
}

// B2 is confirmed at A in minute 12, and is spare by then.
test "a borrowed crew isn't sent home while its center's fire is waiting for it" {
  moves = on_row([
    "type brush",
    "engine B2 brush at B",
    "district Scrub needs 1 pumper,brush at A",
    "fire F needs 1 pumper at 1 past A from 0 to 5",
    "fire G needs 1 brush at 2 past A from 5 to 100",
  ]).trips()
  expect moves.first_where(move => move.contains(">G")) == "B2 A>G 12-14"
}

test "nobody is borrowed for a station whose own crew is nearly back" {
  moves = on_row([
    "fire F needs 2 pumper at 5 past B from 0 to 100",
    "engine C2 pumper at C",
    "outage East from 0 to 100",  // so its offer comes just as the crews radio that they have left
  ]).trips()
  expect moves.all(move => move.contains("F"))
}

// The only spare engine is at C, which is too far from A.
const far_spare: List<Text> = [
  "fire F needs 1 pumper at 5 past A from 10 to 100",
  "engine C2 pumper at C",
  "longest-move 15",
]

test "a chain starts at its far end, and unwinds from its near end" {
  result = on_row(far_spare)
  expect result.trips() == [
    "A1 A>F 10-15", "C1 C>B 12-22", "B1 B>A 23-33",
    "A1 F>A 100-105", "B1 A>B 106-116", "C1 B>C 117-127",
  ]
  expect result.gaps() == ["Aton 10-34"]
}

test "one drive is preferred to a chain that's no quicker" {
  expect on_row(far_spare + ["longest-move 20"]).trips()[1] == "C1 C>A 11-31"
}

test "no chain is longer than the plan allows" {
  expect on_row(far_spare + ["longest-chain 2"]).gaps() == ["Aton 10-34"]
  expect on_row(far_spare + ["longest-chain 1"]).gaps() == ["Aton 10-106"]
  expect on_row(far_spare + ["engine B2 pumper at B", "longest-chain 0"]).gaps() == ["Aton 10-106"]
}

// West asks for D1 on an offer that's a minute old, and by then a fire has taken the ladder.
test "a chain doesn't outgrow the limit when a spare engine turns out to need a relief" {
  lines = far_spare + [
    "type ladder",
    "station D in Middle",
    "road A to D takes 12",
    "road D to C takes 12",
    "engine D1 pumper at D",
    "engine L ladder at D",
    "district Dton needs 1 pumper,ladder at D",
    "fire G needs 1 ladder at 1 past D from 11 to 100",
  ]
  expect on_row(lines + ["longest-chain 2"]).trips()[2..4] == ["C1 C>D 12-24", "D1 D>A 25-37"]
  expect on_row(lines + ["longest-chain 1"]).gaps() == ["Aton 10-106"]
}

test "a chain frees a scarce type by relieving it with a common one" {
  lines = [
    "type brush",
    "station D in East",
    "station E in East",
    "road A to D takes 8",
    "road D to E takes 4",
    "engine A2 brush at A",
    "engine D1 brush at D",
    "engine E1 pumper at E",
    "district Scrub needs 1 brush at A",
    "district Dton needs 1 brush,pumper at D",
    "fire F needs 1 brush at 5 past A from 10 to 100",
  ]
  expect on_row(lines).trips()[..3] == ["A2 A>F 10-15", "E1 E>D 11-15", "D1 D>A 16-24"]
  expect on_row(lines).gaps() == ["Scrub 10-25"]
}

test "an engine that's waiting for its relief can still go to a fire" {
  moves = on_row(far_spare + ["fire G needs 1 pumper at 1 past B from 15 to 200"]).trips()
  expect moves[..3] == ["A1 A>F 10-15", "C1 C>B 12-22", "B1 B>G 15-16"]
  expect not moves.any(move => move.contains("B>A"))
}

test "a relief that's no longer wanted goes home, and the engine it came for stays" {
  moves = on_row(["fire F needs 1 pumper at 1 past A from 10 to 14"] + far_spare[1..]).trips()
  expect moves == ["A1 A>F 10-11", "C1 C>B 12-22", "A1 F>A 14-15", "C1 B>C 23-33"]
}

fn check_random_run(seed: Int) {
  var rng = random.new(seed)
  parsed = plan_file.parse(random_plans.plan_text(edit rng))
  _ = audited_run(parsed, random_plans.faults(edit rng), seed)
}

test "any plan keeps the rules, and brings every crew home, over bad links" (seed: Int) {
  check_random_run(seed)
}

fn check_varied_run(seed: Int) {
  var rng = random.new(seed)
  parsed = random_plans.varied_plan(edit rng)
  _ = audited_run(parsed, random_plans.faults(edit rng), seed)
}

test "the rules hold with single links down, and districts that only want cover" (seed: Int) {
  check_varied_run(seed)
}

// A generated test tries too few plans to meet the rarer cases.
test "the rules hold on two thousand such plans" {
  set_time_limit(120s)
  for seed in 0..2000 { check_varied_run(seed) }
}

test "over perfect links, the only messages lost are those that an outage cuts" (seed: Int) {
  var rng = random.new(seed)
  parsed = random_plans.varied_plan(edit rng)
  history = audited_run(parsed, perfect, seed).history
  expect history.traffic.lost == audit.bulletins_cut(parsed, history.minutes)
}

test "while outages hide promises, no engine goes twice to one fire, and the rules hold" {
  set_time_limit(120s)
  faults = each(Faults {}, Faults { loss: 20, repeats: 10, delay: 2 })
  for seed in 0..200 {
    var rng = random.new(seed)
    _ = audited_run(random_plans.cut_off_plan(edit rng), faults, seed)
  }
}

test "while no message is lost, no fire or gap is sent more engines than it needs" {
  spare_kind = each("light", "pumper")
  for seed in 0..200 {
    var rng = random.new(seed)
    parsed = random_plans.rush_plan(edit rng, spare_kind)
    history = audited_run(parsed, Faults { repeats: 20, delay: rng.between(1, 4) }, seed).history
    while_burning = history.moves.filter(move => move.left < 500)
    expect while_burning.all(move => move.reason is not :turned_back)

    // A fire may ask for an engine that a gap has asked for. The gap then asks for another at once,
    // and can get both.
    if spare_kind == "light" {
      expect while_burning.all(move => move.to is :fire(_) or audit.is_loan(move))
    }
  }
}

// Each move, with its times counted from `start`.
fn moves_from(parsed: Plan, start: Int) -> List<(Engine, Place, Int)> {
  var shifted = copy parsed
  for edit fire in shifted.fires {
    fire.start += start
    fire.end += start
  }

  audited_run(shifted).history.moves.map(move => (move.engine, move.to, move.left - start))
}

test "over perfect links, the same fires get the same moves whenever they begin" {
  for seed in 0..200 {
    var rng = random.new(seed)
    parsed = random_plans.row_plan(edit rng)
    expect moves_from(parsed, 0) == moves_from(parsed, 50)
  }
}

// The island's engine is always about to come out of the workshop, so the offers never rest, and no
// center can reuse its last ones.
test "over perfect links, a center that reuses its offers makes the moves that fresh ones would" {
  set_time_limit(120s)
  for seed in 0..300 {
    var rng = random.new(seed)
    parsed = random_plans.serviced_plan(edit rng)
    if parsed.outages.any(outage => outage.other is none) { continue }
    var busy = copy parsed
    home = Station { index: parsed.stations.size, center: parsed.names.centers.size }
    island = Engine { index: parsed.engines.size, kind: 0, home }
    busy.names.centers.push("Island")
    busy.names.stations.push("Quay")
    busy.names.engines.push("Ferry")
    busy.stations.push(home)
    busy.engines.push(island)
    for _ in 0..100 { random_plans.book(edit busy, island, 0, 5) }
    expect moves_from(busy, 0).filter(move => move.0 != island) == moves_from(parsed, 0)
  }
}

// Once its relief has gone home, D1 is Scrub's only engine, so it can never be spared for the drive
// back from E to D.
const deadlock: List<Text> = [
  "type brush",
  "station D in East",
  "station E in East",
  "station X in West",
  "road X to D takes 25",
  "road D to E takes 10",
  "engine D1 brush at D",
  "engine E1 pumper at E",
  "engine X1 brush at X",
  "district Scrub needs 1 brush at D,E",
  "district Eton needs 1 brush,pumper at E",
  "fire F needs 1 pumper at 5 past E from 10 to 100",
]

test "a crew that could never be spared goes home once the engine it covered for is back" {
  result = on_row(deadlock)
  expect result.trips() == [
    "E1 E>F 10-15", "X1 X>D 11-36", "D1 D>E 37-47", "X1 D>X 48-73", "E1 F>E 100-105",
    "D1 E>D 107-117",
  ]
  expect result.gaps() == ["Scrub 107-118", "Eton 10-48"]
}

// Each of these fires has a crew leaving or being confirmed in East, as the deadlock forms.
test "other fires in the same center don't delay the end of a deadlock" {
  fires = List.filled_by(20, number => {
    start = 95 + number
    "engine L{number} ladder at C\nfire G{number} needs 1 ladder at 1 past C from {start} to {start + 5}"
  })

  expect on_row(deadlock + ["type ladder"] + fires).trips().has("D1 E>D 107-117")
}

test "a center with no part in a deadlock doesn't delay its end" {
  outages = ["outage East West from 110 to 500", "outage East Middle from 100 to 400"]
  expect on_row(deadlock + outages).trips().last() == "D1 E>D 107-117"
}

test "a crew isn't forced home in the minute that a fire takes the engine it covered for" {
  moves = on_row(deadlock + ["fire G needs 1 pumper at 5 past E from 107 to 200"]).trips()
  expect moves[5..] == ["E1 E>G 107-112", "E1 G>E 200-205", "D1 E>D 207-217"]
}

// G1 is deadlocked in the same way, and at the same minute. Wide relies on neither until one has
// left.
test "a crew isn't forced home once another's return has left it covering for an engine at a fire" {
  lines = [
    "station G in East\nstation H in East\nstation K in East\nstation Y in West",
    "road Y to G takes 25\nroad G to H takes 10",
    "engine G1 brush at G\nengine H1 pumper at H\nengine K1 brush at K\nengine Y1 brush at Y",
    "district Heath needs 1 brush at G,H",
    "district Hton needs 1 brush,pumper at H",
    "district Wide needs 1 brush at E,H,K",
    "fire Twin needs 1 pumper at 5 past H from 10 to 100",
    "fire Long needs 1 brush at 5 past K from 60 to 400",
  ]
  result = on_row(deadlock + lines)
  expect result.trips().count(move => move.ends_with(" 107-117")) == 1
  expect not result.gaps().any(gap => gap.starts_with("Wide"))
}

test "a deadlock ends among many centers, over links that lose or delay nearly everything" {
  set_time_limit(120s)
  centers = List.filled_by(20, number => "center c{number}")
  long_fire = deadlock.map(line => line.replace("to 100", "to 2000"))
  result = on_row(long_fire + centers, each(Faults { loss: 95 }, Faults { delay: 400 }))
  expect result.trips().last() is some(move) and move.starts_with("D1 E>D")
}

// Returns how many crews were forced home over perfect links.
fn check_deadlocks(seed: Int) -> Int {
  var rng = random.new(seed)
  parsed = random_plans.county_plan(edit rng)
  forced = audited_run(parsed, perfect, seed).forced_returns()
  if forced > 0 { _ = audited_run(parsed, random_plans.faults(edit rng), seed) }
  forced
}

test "over perfect links, crews are forced home a minute after they're deadlocked, and only then" {
  set_time_limit(120s)
  for seed in 0..2000 { _ = check_deadlocks(seed) }
}

fn check_long_fires(seed: Int) {
  var rng = random.new(seed)
  var parsed = plan_file.parse(random_plans.plan_text(edit rng))
  for edit fire in parsed.fires { fire.end += 800 }
  audited_run(parsed, Faults { loss: 10, repeats: 10, delay: 2 }, seed).check_lull(700, 800)
}

test "while fires burn on, every gap that a chain could fill gets filled" (seed: Int) {
  check_long_fires(seed)
}

test "a gap is filled if any chain within the limit could fill it, whatever the limit" {
  for seed in 0..200 {
    var rng = random.new(seed)
    var parsed = random_plans.valley_plan(edit rng)
    for limit in 1..=6 {
      parsed.longest_chain = limit
      audited_run(parsed, perfect, seed).check_lull(200, 300)
    }
  }
}

test "a gap is filled if a chain could fill it, wherever its reliefs would stand" {
  for seed in 0..300 {
    var rng = random.new(seed)
    parsed = random_plans.towns_plan(edit rng)
    audited_run(parsed, perfect, seed).check_lull(200, 300)
  }
}

// The links are perfect, since a lost or late message would break a cycle by luck.
fn check_row(seed: Int) {
  var rng = random.new(seed)
  parsed = random_plans.row_plan(edit rng)
  audited_run(parsed, perfect, seed).check_lull(400, 500)
}

test "centers settle on a chain, and finish it" {
  set_time_limit(120s)
  for seed in 0..2000 { check_row(seed) }
}

test "a chain that can't be finished isn't begun, and doesn't hide one that can" {
  set_time_limit(120s)
  for seed in 0..2000 {
    var rng = random.new(seed)
    parsed = random_plans.overlap_plan(edit rng)
    audited_run(parsed, perfect, seed).check_lull(200, 300)
  }
}

// The kinds of plan whose districts overlap, so that only chains of up to four moves are sure to be
// found, and the minutes in which each has a lull.
table Crowded | lull_start: Int | lull_end: Int {
  county      | 400             | 500
  tangled     | 400             | 500
  ranked      | 420             | 500
  serviced    | 470             | 500
  garage      | 700             | 800
}

fn check_crowded(kind: Crowded, seed: Int, faults: Faults) -> Run {
  var rng = random.new(seed)
  parsed = match kind {
    :county => random_plans.county_plan(edit rng)
    :tangled => random_plans.tangled_plan(edit rng)
    :ranked => random_plans.ranked_plan(edit rng)
    :serviced => random_plans.serviced_plan(edit rng)
    :garage => random_plans.garage_plan(edit rng)
  }

  result = audited_run(parsed, faults, seed)
  result.check_lull(kind.lull_start, kind.lull_end, most_moves: 4)
  result
}

test "where districts overlap and take different types, no gap is left that four moves could fill" {
  set_time_limit(120s)
  kind = each(Crowded.county, :tangled)
  faults = each(perfect, poor)
  for seed in 0..400 { _ = check_crowded(kind, seed, faults) }
}

test "a request that's still in the post at the end doesn't make a crew count as away" {
  lines = ["type brush", "engine B brush at B", "fire F needs 1 brush at 5 past A from 0 to 20"]
  result = on_row(lines, Faults { delay: 1_000_000 })
  expect result.trips() == [] and result.gaps() == []
}

test "the run waits for a request that's still in the post, since it sends a crew out" {
  lines = ["type brush", "engine B brush at B", "fire F needs 1 brush at 5 past A from 0 to 1"]
  parsed = row_with(lines)
  histories = List.filled_by(20, seed => audited_run(parsed, Faults { delay: 6 }, seed).history)
  expect histories.any(history => history.moves.first() is some(move) and move.left > 1)
}

test "a run is stopped a week after the last fire or outage, whichever is later" {
  for outage_end in [10, 500] {
    lines = [fire_at_a, "outage West from 0 to {outage_end}"]
    expect stopped_run(row_with(lines), Faults { loss: 100 }).gaps()
      == ["Aton 0-{max(100, outage_end) + 10_081}"]
  }
}

// The report's audit checks that B1 is shown as still away.
test "a crew that's still giving cover when the run is stopped isn't back" {
  lines = ["fire F needs 1 pumper at 20000 past A from 0 to 10", "engine B2 pumper at B"]
  stopped = stopped_run(row_with(lines))
  expect stopped.trips() == ["A1 A>F 0--1", "B1 B>A 1-11"] and stopped.gaps() == ["Aton 0-12"]
}

// East can ask for H1 for Outskirts, or G1 for Eton. Asking for either spoils the offer of the
// other.
const shuttle: Str = """
  type pumper
  center North
  center South
  center Middle
  center Coast
  center East
  center West
  station A in North
  station C in Middle
  station D in Coast
  station E in East
  station F in West
  station G in South
  station H in Middle
  station I in Coast
  station J in East
  road A to C takes 15
  road C to D takes 7
  road D to E takes 12
  road C to F takes 12
  road E to G takes 8
  road G to H takes 7
  road H to I takes 7
  road H to J takes 5
  engine A1 pumper at A
  engine C1 pumper at C
  engine E1 pumper at E
  engine F1 pumper at F
  engine G1 pumper at G
  engine H1 pumper at H
  engine I1 pumper at I
  engine I2 pumper at I
  district Wide needs 2 pumper at C,H
  district Eton needs 1 pumper at E
  district Gton needs 1 pumper at G
  district Iton needs 1 pumper at I
  district Outskirts needs 1 pumper at J,E
  longest-move 9
  fire Brief needs 2 pumper at 13 past A from 19 to 116
  fire Long needs 2 pumper at 5 past D from 51 to 400
  """

test "a chain is finished though it spoils the offer of another" {
  example([shuttle]).check_lull(300, 400)
}

const unfilled: Str = embed "../examples/unfilled.plan"

test "a gap is filled though its quickest chain can't be finished" {
  history = example([unfilled]).history
  [gap] = history.gaps[0].periods else panic("Aton is uncovered once")
  expect gap.start == 20 and gap.end <= 90
}

test "with ranks, the rules hold, nobody drives to and fro, and no gap is left that could be filled" {
  set_time_limit(120s)
  faults = each(poor, perfect)
  for seed in 0..500 { _ = check_crowded(:ranked, seed, faults) }
}

test "any plan with ranks keeps the rules, and brings every crew home, over bad links" (seed: Int) {
  var rng = random.new(seed)
  parsed = random_plans.ranked_plan(edit rng)
  _ = audited_run(parsed, random_plans.faults(edit rng), seed)
}

test "districts that all have one rank get the moves that required ones would" {
  for seed in 0..300 {
    var rng = random.new(seed)
    parsed = random_plans.county_plan(edit rng)
    var ranked = copy parsed
    for edit district in ranked.districts { district.rank = 2 }
    expect moves_from(ranked, 0) == moves_from(parsed, 0)
  }
}

test "with services, the rules hold, nobody drives to and fro, and no gap is left that could be filled" {
  set_time_limit(120s)
  faults = each(poor, perfect)
  for seed in 0..300 { _ = check_crowded(:serviced, seed, faults) }
}

test "every service of any plan is done, and the rules are kept, over bad links" (seed: Int) {
  var rng = random.new(seed)
  parsed = random_plans.serviced_plan(edit rng)
  _ = audited_run(parsed, random_plans.faults(edit rng), seed)
}

test "nothing is borrowed for services that are no longer than the longest move, over bad links" {
  for seed in 0..200 {
    var rng = random.new(seed)
    var parsed = random_plans.serviced_plan(edit rng)
    parsed.fires = []
    for edit service in parsed.services {
      service.minutes = min(service.minutes, parsed.longest_move)
    }

    expect audited_run(parsed, random_plans.faults(edit rng), seed).history.moves
      .all(audit.is_service)
  }
}

test "where stations have several engines, none is lent in place of a return, and gaps are filled" {
  set_time_limit(120s)
  faults = each(poor, perfect)
  for seed in 0..400 { _ = check_crowded(:garage, seed, faults) }
}

// Adds services, and perhaps cuts one link until the fires are out.
fn check_troubled_garages(seed: Int) {
  var rng = random.new(seed)
  var parsed = random_plans.garage_plan(edit rng)
  for _ in 0..rng.below(4) {
    engine = parsed.engines[rng.below(parsed.engines.size)]
    random_plans.book(edit parsed, engine, rng.below(200), rng.between(1, 90))
  }

  if parsed.names.centers.size > 1 and rng.chance(0.3) {
    start = rng.below(250)
    end = if rng.chance(0.5) { 800 } else { 300 }
    parsed.outages.push(Outage { center: 0, other: 1, start, end })
  }

  faults = if seed % 3 == 0 { poor } else { perfect }
  expect audited_run(parsed, faults, seed).is_at_rest(700, 800)
}

test "with services and outages too, no engine is lent in place of a return, and crews come to rest" {
  set_time_limit(120s)
  for seed in 0..300 { check_troubled_garages(seed) }
}
