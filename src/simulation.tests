import ./plan_file

// Three stations in a row, ten minutes apart, each with a center and an engine of its own.
const row: Str = """
  type pumper
  center West
  center Middle
  center East
  station A in West
  station B in Middle
  station C in East
  road A to B takes 10
  road B to C takes 10
  engine A1 pumper at A
  engine B1 pumper at B
  engine C1 pumper at C
  district Aton needs 1 pumper at A
  district Bton needs 1 pumper at B
  district Cton needs 1 pumper at C

  """

data Outcome { moves: List<Text>, gaps: List<Text>, is_settled: Bool = true }

fn Place.name(self, parsed: Plan) -> Text {
  match self {
    :station(station) => parsed.names.stations[station.index]
    :fire(fire) => parsed.names.fires[fire]
  }
}

// Runs the row with these lines added. A move is shown with when it began and when it ended.
fn outcome(lines: [Str], faults: Faults = Faults {}) -> Outcome {
  parsed = plan_file.parse(row + lines.join("\n"))
  history = run(parsed, faults, 1)
  moves = history.moves.map(move => {
    route = "{move.from.name(parsed)}>{move.to.name(parsed)}"
    "{parsed.names.engines[move.engine.index]} {route} {move.left}-{move.arrived else -1}"
  })

  gaps = parsed.districts.flat_map(
    district => history.gaps[district.index].map(
      gap => "{parsed.names.districts[district.index]} {gap.start}-{gap.end}"
    )
  )
  Outcome { moves, gaps, is_settled: history.is_settled }
}

test "with no fire, nothing moves" { expect outcome([]) == Outcome { moves: [], gaps: [] } }

test "a fire draws the nearest engines, and their districts wait for a confirmed return" {
  expect outcome(["fire F needs 2 pumper at 5 past A from 0 to 100"]) == Outcome {
    moves: ["A1 A>F 0-5", "B1 B>F 1-16", "A1 F>A 100-105", "B1 F>B 100-115"],
    gaps: ["Aton 0-106", "Bton 1-116"],
  }
}

test "an engine that finds the fire out turns back" {
  expect outcome(["fire F needs 1 pumper at 5 past A from 0 to 5"]).moves
    == ["A1 A>F 0-5", "A1 F>A 5-10"]
}

test "a fire goes round a link that's down" {
  moves = outcome([
    "fire F needs 2 pumper at 5 past A from 0 to 100",
    "outage Middle West from 0 to 50",
  ]).moves
  expect moves == ["A1 A>F 0-5", "C1 C>F 11-36", "A1 F>A 100-105", "C1 F>C 100-125"]
}

test "when a promise is lost, a second engine comes, and is turned back" {
  moves =
    outcome(["fire F needs 2 pumper at 5 past A from 0 to 100", "outage Middle from 1 to 50"]).moves

  // West last hears from Middle at minute 1, and gives up at 12.
  expect moves[..4] == ["A1 A>F 0-5", "B1 B>F 1-16", "C1 C>F 13-38", "C1 F>C 38-63"]
}

test "an engine whose arrival is never heard never counts" {
  expect outcome(["fire F needs 1 pumper at 5 past A from 0 to 20"], Faults { loss: 100 })
    == Outcome {
      moves: ["A1 A>F 0-5", "A1 F>A 20-25"],
      gaps: ["Aton 0-{21 + overtime}"],
      is_settled: false,
    }
}
