// When a spare crew goes home in place of a loan, and when the loan is made.
import ./audit
import ./network { Faults }
import ./plan_file
import ./simulation

// The moves from one station to another in minutes 50 to 199, as "engine from>to left".
fn shifts(lines: [Str]) -> List<Text> {
  plan = plan_file.parse(lines.join("\n"))
  history = simulation.run(plan, Faults {}, 1)
  expect history.is_settled
  audit.check_history(plan, history)
  history.moves.filter_map(move => {
    (:station(from), :station(to)) = (move.from, move.to) else return none
    if from == to or not (50 <= move.left < 200) { return none }
    route = "{plan.names.stations[from.index]}>{plan.names.stations[to.index]}"
    "{plan.names.engines[move.engine.index]} {route} {move.left}"
  })
}

// B1 covers Aton until A1 is confirmed back, at minute 66.
fn row(b_center: Str, c_center: Str) -> Text {
  """
    type pumper
    type brush
    center West
    center East
    station A in West
    station B in {b_center}
    station C in {c_center}
    road A to B takes 10
    road B to C takes 10
    engine A1 pumper at A
    engine A2 pumper at A
    engine B1 pumper at B
    engine C1 pumper at C
    district Aton needs 2 pumper at A
    fire F needs 1 pumper at 5 past A from 10 to 60
    """
}

fn any_row() -> Text { row(each("West", "East"), each("West", "East")) }

test "no engine is lent as a relief, if a spare crew's return would free the held one" {
  plan = """
    engine B2 pumper at B
    district Bton needs 1 pumper at B
    district Cton needs 1 pumper at C
    longest-move 10
    fire G needs 1 pumper at 5 past C from 30 to 200
    """
  expect shifts([any_row(), plan]) == ["B1 A>B 66", "B2 B>C 77"]
}
