// Worked examples of whole runs: which engines go to fires, which give cover, and when a run ends.
import ./runs { audited_run, stopped_run }
import ./sample_plans { on_row, row_with }

test "with no fire, nothing moves" {
  quiet = on_row([])
  expect quiet.trips() == [] and quiet.gaps() == []
}

test "a fire draws the nearest engines, and their districts wait for a confirmed return" {
  result = on_row(["fire F needs 2 pumper at 5 past A from 0 to 100"])
  expect result.trips() == ["A1 A>F 0-5", "B1 B>F 1-16", "A1 F>A 100-105", "B1 F>B 100-115"]
  expect result.gaps() == ["Aton 0-106", "Bton 1-116"]
}

test "an engine that finds the fire out turns back" {
  expect on_row(["fire F needs 1 pumper at 5 past A from 0 to 5"]).trips()
    == ["A1 A>F 0-5", "A1 F>A 5-10"]
}

test "a fire draws an engine that was confirmed in that very minute" {
  moves = on_row([
    "fire F needs 1 pumper at 5 past A from 0 to 20",
    "fire G needs 1 pumper at 5 past A from 26 to 40",
  ]).trips()
  expect moves == ["A1 A>F 0-5", "A1 F>A 20-25", "A1 A>G 26-31", "A1 G>A 40-45"]
}

test "a fire goes round a link that's down" {
  moves = on_row([
    "fire F needs 2 pumper at 5 past A from 0 to 100",
    "outage Middle West from 0 to 50",
  ]).trips()
  expect moves == ["A1 A>F 0-5", "C1 C>F 11-36", "A1 F>A 100-105", "C1 F>C 100-125"]
}

test "an outage between two centers leaves their other links alone" {
  outage = each("outage West Middle from 0 to 50", "outage Middle West from 0 to 50")
  moves = on_row([outage, "fire F needs 2 pumper at 5 past C from 0 to 20"]).trips()
  expect moves[..2] == ["C1 C>F 0-5", "B1 B>F 1-16"]
  other_way = on_row([outage, "fire F needs 3 pumper at 5 past C from 20 to 99"]).trips()
  expect other_way[..3] == ["C1 C>F 20-25", "A1 A>F 21-46", "B1 B>F 21-36"]
}

test "a crew's radio works through its center's outage" {
  lines = ["fire F needs 1 pumper at 5 past A from 0 to 20", "outage West from 0 to 500"]
  expect on_row(lines).gaps() == ["Aton 0-26"]
}

test "when a promise is lost, a second engine comes, and is turned back" {
  moves = on_row(["fire F needs 2 pumper at 5 past A from 0 to 100", "outage Middle from 1 to 50"])
    .trips()

  // West last hears from Middle at minute 1, and gives up at 12.
  expect moves[..4] == ["A1 A>F 0-5", "B1 B>F 1-16", "C1 C>F 13-38", "C1 F>C 38-63"]
}

test "when a promise is only late, the second request is withdrawn" {
  moves = on_row([
    "fire F needs 2 pumper at 5 past A from 0 to 100",
    "outage Middle from 1 to 13",
    "outage East West from 12 to 20",
  ]).trips()
  expect moves == ["A1 A>F 0-5", "B1 B>F 1-16", "A1 F>A 100-105", "B1 F>B 100-115"]
}

// F and G ask for B1 and C1. Then H takes B1, so F has to ask again before C1's promise is heard.
test "a fire doesn't take over the engine that has been asked for another" {
  moves = on_row([
    "station D in East",
    "road C to D takes 10",
    "engine D1 pumper at D",
    "district Dton needs 1 pumper at D",
    "fire F needs 2 pumper at 5 past A from 10 to 100",
    "fire G needs 1 pumper at 5 past A from 10 to 100",
    "fire H needs 1 pumper at 5 past B from 10 to 100",
  ]).trips()
  expect moves[..4] == ["A1 A>F 10-15", "B1 B>H 10-15", "C1 C>G 11-36", "D1 D>F 12-47"]
}

test "an engine whose arrival is never heard never counts" {
  lost =
    stopped_run(row_with(["fire F needs 1 pumper at 5 past A from 0 to 20"]), Faults { loss: 100 })
  expect lost.trips() == ["A1 A>F 0-5", "A1 F>A 20-25"]
  expect lost.gaps() == ["Aton 0-{21 + overtime}"]
}

const fire_at_a: Str = "fire F needs 1 pumper at 5 past A from 0 to 100"

test "a spare engine covers an empty station, and goes home once the crew is confirmed back" {
  result = on_row([fire_at_a, "engine B2 pumper at B"])
  expect result.trips() == ["A1 A>F 0-5", "B1 B>A 1-11", "A1 F>A 100-105", "B1 A>B 106-116"]
  expect result.gaps() == ["Aton 0-12"]
}

test "a center keeps its last engine" { expect on_row([fire_at_a]).gaps() == ["Aton 0-106"] }

test "a district that isn't required gives up its engine, and doesn't ask for one" {
  lines = [
    "station D in East",
    "road A to D takes 7",
    "engine D1 pumper at D",
    "district Park wants 1 pumper at D",
  ]
  expect on_row([fire_at_a] + lines).gaps() == ["Aton 0-9", "Park 1-114"]
}

test "a spare engine of the wrong type isn't sent" {
  expect on_row([fire_at_a, "type ladder", "engine L ladder at B"]).gaps() == ["Aton 0-106"]
}

test "two centers that ask at once for one spare engine don't both get it" {
  fire_at_c = "fire G needs 1 pumper at 5 past C from 0 to 50"
  expect on_row([fire_at_a, fire_at_c, "engine B2 pumper at B"]).gaps()
    == ["Aton 0-12", "Cton 0-56"]
}

test "a covering engine answers the next fire, and then takes up its cover again" {
  second = "fire G needs 1 pumper at 2 past A from 40 to 60"
  expect on_row([fire_at_a, second, "engine B2 pumper at B"]).trips()[2..4]
    == ["B1 A>G 40-42", "B1 G>A 60-62"]
}

// B2 is confirmed at A in minute 12, and is spare by then.
test "a borrowed crew isn't sent home while its center's fire is waiting for it" {
  moves = on_row([
    "type brush",
    "engine B2 brush at B",
    "district Scrub needs 1 pumper,brush at A",
    "fire F needs 1 pumper at 1 past A from 0 to 5",
    "fire G needs 1 brush at 2 past A from 5 to 100",
  ]).trips()
  expect moves.first_where(move => move.contains(">G")) == "B2 A>G 12-14"
}

test "nobody is borrowed for a station whose own crew is nearly back" {
  moves = on_row([
    "fire F needs 2 pumper at 5 past B from 0 to 100",
    "engine C2 pumper at C",
    "outage East from 0 to 100",  // so its offer comes just as the crews radio that they have left
  ]).trips()
  expect moves.all(move => move.contains("F"))
}

// The only spare engine is at C, which is too far from A.
const far_spare: List<Text> = [
  "fire F needs 1 pumper at 5 past A from 10 to 100",
  "engine C2 pumper at C",
  "longest-move 15",
]

test "a chain starts at its far end, and unwinds from its near end" {
  result = on_row(far_spare)
  expect result.trips() == [
    "A1 A>F 10-15", "C1 C>B 12-22", "B1 B>A 23-33",
    "A1 F>A 100-105", "B1 A>B 106-116", "C1 B>C 117-127",
  ]
  expect result.gaps() == ["Aton 10-34"]
}

test "one drive is preferred to a chain that's no quicker" {
  expect on_row(far_spare + ["longest-move 20"]).trips()[1] == "C1 C>A 11-31"
}

test "no chain is longer than the plan allows" {
  expect on_row(far_spare + ["longest-chain 2"]).gaps() == ["Aton 10-34"]
  expect on_row(far_spare + ["longest-chain 1"]).gaps() == ["Aton 10-106"]
  expect on_row(far_spare + ["engine B2 pumper at B", "longest-chain 0"]).gaps() == ["Aton 10-106"]
}

// West asks for D1 on an offer that's a minute old, and by then a fire has taken the ladder.
test "a chain doesn't outgrow the limit when a spare engine turns out to need a relief" {
  lines = far_spare + [
    "type ladder",
    "station D in Middle",
    "road A to D takes 12",
    "road D to C takes 12",
    "engine D1 pumper at D",
    "engine L ladder at D",
    "district Dton needs 1 pumper,ladder at D",
    "fire G needs 1 ladder at 1 past D from 11 to 100",
  ]
  expect on_row(lines + ["longest-chain 2"]).trips()[2..4] == ["C1 C>D 12-24", "D1 D>A 25-37"]
  expect on_row(lines + ["longest-chain 1"]).gaps() == ["Aton 10-106"]
}

test "a chain frees a scarce type by relieving it with a common one" {
  lines = [
    "type brush",
    "station D in East",
    "station E in East",
    "road A to D takes 8",
    "road D to E takes 4",
    "engine A2 brush at A",
    "engine D1 brush at D",
    "engine E1 pumper at E",
    "district Scrub needs 1 brush at A",
    "district Dton needs 1 brush,pumper at D",
    "fire F needs 1 brush at 5 past A from 10 to 100",
  ]
  expect on_row(lines).trips()[..3] == ["A2 A>F 10-15", "E1 E>D 11-15", "D1 D>A 16-24"]
  expect on_row(lines).gaps() == ["Scrub 10-25"]
}

test "an engine that's waiting for its relief can still go to a fire" {
  moves = on_row(far_spare + ["fire G needs 1 pumper at 1 past B from 15 to 200"]).trips()
  expect moves[..3] == ["A1 A>F 10-15", "C1 C>B 12-22", "B1 B>G 15-16"]
  expect not moves.any(move => move.contains("B>A"))
}

test "a relief that's no longer wanted goes home, and the engine it came for stays" {
  moves = on_row(["fire F needs 1 pumper at 1 past A from 10 to 14"] + far_spare[1..]).trips()
  expect moves == ["A1 A>F 10-11", "C1 C>B 12-22", "A1 F>A 14-15", "C1 B>C 23-33"]
}

test "a request that's still in the post at the end doesn't make a crew count as away" {
  lines = ["type brush", "engine B brush at B", "fire F needs 1 brush at 5 past A from 0 to 20"]
  result = on_row(lines, Faults { delay: 1_000_000 })
  expect result.trips() == [] and result.gaps() == []
}

test "the run waits for a request that's still in the post, since it sends a crew out" {
  lines = ["type brush", "engine B brush at B", "fire F needs 1 brush at 5 past A from 0 to 1"]
  parsed = row_with(lines)
  histories = List.filled_by(20, seed => audited_run(parsed, Faults { delay: 6 }, seed).history)
  expect histories.any(history => history.moves.first() is some(move) and move.left > 1)
}

test "a run is stopped a week after the last fire or outage, whichever is later" {
  for outage_end in [10, 500] {
    lines = [fire_at_a, "outage West from 0 to {outage_end}"]
    expect stopped_run(row_with(lines), Faults { loss: 100 }).gaps()
      == ["Aton 0-{max(100, outage_end) + 10_081}"]
  }
}

// The report's audit checks that B1 is shown as still away.
test "a crew that's still giving cover when the run is stopped isn't back" {
  lines = ["fire F needs 1 pumper at 20000 past A from 0 to 10", "engine B2 pumper at B"]
  stopped = stopped_run(row_with(lines))
  expect stopped.trips() == ["A1 A>F 0--1", "B1 B>A 1-11"] and stopped.gaps() == ["Aton 0-12"]
}
