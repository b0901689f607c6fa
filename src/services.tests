// When a service begins, what becomes of a crew that's due while it's on loan, and when a run ends.
import ./audit
import ./network { Faults }
import ./plan_file
import ./simulation { overtime }

// Only brush engines go to fires here, unless a test says otherwise. B1 is spare.
fn valley() -> Text {
  """
    type pumper
    type brush
    center North
    center South
    station A in North
    station B in {each("North", "South")}
    road A to B takes 10
    engine A1 brush at A
    engine B1 pumper at B
    district Aton needs 1 pumper,brush at A
    longest-move 15
    """
}

// Each move from minute 50 on, as "engine>where left". A service is shown as going to "service".
fn moves(lines: [Str]) -> List<Text> {
  plan = plan_file.parse(valley() + "\n" + lines.join("\n"))
  history = simulation.run(plan, Faults {}, 1)
  expect history.is_settled
  audit.check_history(plan, history)
  history.moves.filter(move => move.left >= 50).map(move => {
    to: Text = match move.to {
      :station(_) if move.from == move.to => "service"
      :station(station) => plan.names.stations[station.index]
      :fire(fire) => plan.names.fires[fire]
    }

    "{plan.names.engines[move.engine.index]}>{to} {move.left}"
  })
}

// B1 covers Aton until A1 is confirmed back, at minute 106.
const long_fire: Str = "fire F needs 1 brush at 5 past A from 10 to 100"

test "a crew that's due stays on loan while a required or ranked district relies on it" {
  expect moves([long_fire, "service B1 at 50 takes 30"])
    == ["A1>A 100", "B1>B 106", "B1>service 117"]
  expect moves([
    "station C in North\nengine C1 brush at C\nroad C to A takes 99",
    "district Wide wants 2 pumper,brush at A,C rank 3",
    long_fire,
    "service C1 at 60 takes 140",
    "service B1 at 50 takes 30",
  ]) == ["C1>service 60", "A1>A 100", "B1>B 201", "B1>service 212"]
}

test "a crew that can be spared is called home ahead of a fire, once it's due and no sooner" {
  fire = "fire G needs 1 pumper at 5 past A from 106 to 125"
  expect moves([long_fire, fire, "service B1 at 106 takes 30"])
    == ["A1>A 100", "B1>B 106", "B1>service 117"]
  expect moves([long_fire, fire, "service B1 at 107 takes 30"])
    == ["A1>A 100", "B1>G 106", "B1>A 125", "B1>B 131", "B1>service 142"]
}

test "a crew that's kept though it's due still answers a fire" {
  fire = "fire G needs 1 pumper at 5 past A from 60 to 70"
  expect moves([long_fire, fire, "service B1 at 50 takes 30"])
    == ["B1>G 60", "B1>A 70", "A1>A 100", "B1>B 106", "B1>service 117"]
}

test "a crew that's due stays, if the engine it covers for goes straight in for its own service" {
  expect moves([long_fire, "service B1 at 50 takes 30", "service A1 at 60 takes 30"])
    == ["A1>A 100", "A1>service 106", "B1>B 137", "B1>service 148"]
}

test "a crew that's been serviced isn't called home for that service again" {
  expect moves([
    "service B1 at 0 takes 5",
    long_fire,
    "fire G needs 1 pumper at 5 past A from 106 to 125",
  ]) == ["A1>A 100", "B1>G 106", "B1>A 125", "B1>B 131"]
}

test "a center begins its services as they're due, and on a tie in the plan's order" {
  expect moves(["engine A2 brush at A", "service A2 at 50 takes 5", "service A1 at 50 takes 5"])
    == ["A2>service 50", "A1>service 50"]
}

test "a run waits for a service that's due late, or that begins late and takes over a week" {
  expect moves(["service B1 at 20000 takes 5"]) == ["B1>service 20000"]
  expect moves([
    "service B1 at 0 takes 11000",
    "service B1 at 0 takes 11000",
    "service B1 at 0 takes 1",
  ]) == ["B1>service 11001", "B1>service 22002"]
}

test "an engine whose crew is never heard doesn't count again, and the run stops a week later" {
  plan = plan_file.parse(valley() + "\nservice A1 at 0 takes 10\nservice A1 at 0 takes 5")
  history = simulation.run(plan, Faults { loss: 100 }, 1)
  expect not history.is_settled and history.moves.size == 1
  expect history.minutes == 11 + overtime and history.gaps[0].minutes() == history.minutes
}
