// When a service begins, what becomes of a crew that's due while it's on loan, and when a run ends.
import ./network { Faults }
import ./runs { example, plan_of, stopped_run }
import ./simulation { overtime }

// Only brush engines go to fires here, unless a test says otherwise. B1 is spare.
fn valley() -> Text {
  """
    type pumper
    type brush
    center North
    center South
    station A in North
    station B in {each("North", "South")}
    road A to B takes 10
    engine A1 brush at A
    engine B1 pumper at B
    district Aton needs 1 pumper,brush at A
    longest-move 15
    """
}

// Runs the valley with these lines added, and returns what sets off from minute 50 on.
fn in_valley(lines: [Str]) -> List<Text> {
  example([valley(), lines.join("\n")]).between(50).departures()
}

// B1 covers Aton until A1 is confirmed back, at minute 106.
const long_fire: Str = "fire F needs 1 brush at 5 past A from 10 to 100"

test "a crew that's due stays on loan while a required or ranked district relies on it" {
  expect in_valley([long_fire, "service B1 at 50 takes 30"])
    == ["A1 F>A 100", "B1 A>B 106", "B1 service 117"]
  expect in_valley([
    "station C in North\nengine C1 brush at C\nroad C to A takes 99",
    "district Wide wants 2 pumper,brush at A,C rank 3",
    long_fire,
    "service C1 at 60 takes 140",
    "service B1 at 50 takes 30",
  ]) == ["C1 service 60", "A1 F>A 100", "B1 A>B 201", "B1 service 212"]
}

test "a crew that can be spared is called home ahead of a fire, once it's due and no sooner" {
  fire = "fire G needs 1 pumper at 5 past A from 106 to 125"
  expect in_valley([long_fire, fire, "service B1 at 106 takes 30"])
    == ["A1 F>A 100", "B1 A>B 106", "B1 service 117"]
  expect in_valley([long_fire, fire, "service B1 at 107 takes 30"])
    == ["A1 F>A 100", "B1 A>G 106", "B1 G>A 125", "B1 A>B 131", "B1 service 142"]
}

test "a crew that's kept though it's due still answers a fire" {
  fire = "fire G needs 1 pumper at 5 past A from 60 to 70"
  expect in_valley([long_fire, fire, "service B1 at 50 takes 30"])
    == ["B1 A>G 60", "B1 G>A 70", "A1 F>A 100", "B1 A>B 106", "B1 service 117"]
}

test "a crew that's due stays, if the engine it covers for goes straight in for its own service" {
  expect in_valley([long_fire, "service B1 at 50 takes 30", "service A1 at 60 takes 30"])
    == ["A1 F>A 100", "A1 service 106", "B1 A>B 137", "B1 service 148"]
}

test "a crew that's been serviced isn't called home for that service again" {
  expect in_valley([
    "service B1 at 0 takes 5",
    long_fire,
    "fire G needs 1 pumper at 5 past A from 106 to 125",
  ]) == ["A1 F>A 100", "B1 A>G 106", "B1 G>A 125", "B1 A>B 131"]
}

test "a center begins its services as they're due, and on a tie in the plan's order" {
  expect in_valley(["engine A2 brush at A", "service A2 at 50 takes 5", "service A1 at 50 takes 5"])
    == ["A2 service 50", "A1 service 50"]
}

test "a run waits for a service that's due late, or that begins late and takes over a week" {
  expect in_valley(["service B1 at 20000 takes 5"]) == ["B1 service 20000"]
  expect in_valley([
    "service B1 at 0 takes 11000",
    "service B1 at 0 takes 11000",
    "service B1 at 0 takes 1",
  ]) == ["B1 service 11001", "B1 service 22002"]
}

test "an engine whose crew is never heard doesn't count again, and the run stops a week later" {
  plan = plan_of([valley(), "service A1 at 0 takes 10", "service A1 at 0 takes 5"])
  history = stopped_run(plan, Faults { loss: 100 }).history
  expect history.moves.size == 1
  expect history.minutes == 11 + overtime and history.gaps[0].minutes() == history.minutes
}
