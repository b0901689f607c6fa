// When a spare crew goes home in place of a loan, and when the loan is made.
import ./runs { example }

// These plans have made their first loans by minute 50, and their long fires burn until 200.
fn later_shifts(lines: [Str]) -> List<Text> {
  example(lines).between(50, 200).shifts().departures()
}

// B1 covers Aton until A1 is confirmed back, at minute 66.
fn row(b_center: Str, c_center: Str) -> Text {
  """
    type pumper
    type brush
    center West
    center East
    station A in West
    station B in {b_center}
    station C in {c_center}
    road A to B takes 10
    road B to C takes 10
    engine A1 pumper at A
    engine A2 pumper at A
    engine B1 pumper at B
    engine C1 pumper at C
    district Aton needs 2 pumper at A
    fire F needs 1 pumper at 5 past A from 10 to 60
    """
}

fn any_row() -> Text { row(each("West", "East"), each("West", "East")) }

test "no engine is lent as a relief, if a spare crew's return would free the held one" {
  plan = """
    engine B2 pumper at B
    district Bton needs 1 pumper at B
    district Cton needs 1 pumper at C
    longest-move 10
    fire G needs 1 pumper at 5 past C from 30 to 200
    """
  expect later_shifts([any_row(), plan]) == ["B1 A>B 66", "B2 B>C 77"]
}

// Bton is uncovered while B1 is away, and C1 can't leave to cover it.
const bton_waits: Str = """
  district Bton wants 1 pumper at B rank 1
  district Cton needs 1 pumper at C
  """

// C1 covers Bton, and is home at minute 88 if B1 leaves at 66.
const ring: Str = """
  district Bton wants 1 pumper at B rank 1
  district Cton wants 1 pumper at C rank 2
  """

// S1 is this many minutes from a station, and is in the workshop until some minute.
fn spare_near(station: Str, minutes: Int, until: Int) -> Text {
  """
    station S in West
    road S to {station} takes {minutes}
    engine S1 pumper at S
    service S1 at 0 takes {until}
    """
}

// A2 is of no use to Bton, so it's asked to free C1.
test "no engine is lent as a relief, if a spare crew's return would fill the chain's gap" {
  plan = any_row().replace("A2 pumper", "A2 brush").replace("2 pumper", "2 pumper,brush")
  expect later_shifts([plan, bton_waits.replace("needs 1 pumper", "needs 1 pumper,brush")])
    == ["B1 A>B 66"]
}

test "of two crews that could be spared, the one whose return does the job goes home" {
  plan = """
    engine A3 pumper at A
    station X in West
    road X to A takes {each(5, 15)}
    engine X1 pumper at X
    fire G needs 1 pumper at 5 past A from 10 to 200
    """
  expect later_shifts([any_row().replace("needs 2", "needs 3"), bton_waits, plan]) == ["B1 A>B 66"]
}

// Either could go with A3, but not both. It takes both to free C1.
test "no engine is lent if that would keep one of two spare crews" {
  plan = """
    engine A3 pumper at A
    engine B2 pumper at B
    fire G needs 1 pumper at 5 past A from 10 to 60
    """
  expect later_shifts([
    any_row().replace("needs 2", "needs 3"),
    ring.replace("1 pumper at B", "2 pumper at B"),
    plan,
  ]) == ["B1 A>B 66", "B2 A>B 66", "C1 B>C 77"]
}

// Aton can do without two engines. If Bton and Dton each had one of its own, B1 would have to stay.
test "no engine is lent if it and another loan would keep a spare crew between them" {
  plan = """
    station D in West
    road A to D takes 10
    engine A3 pumper at A
    engine A4 pumper at A
    engine D1 brush at D
    district Dton wants 1 pumper,brush at D rank 2
    longest-chain 1
    service A4 at 0 takes 65
    fire G needs 1 brush at 5 past D from 30 to 200
    """
  moves = later_shifts([row("West", "West").replace("needs 2", "needs 3"), bton_waits, plan])
  expect moves.size == 2 and moves[0] == "B1 A>B 66" and moves[1].ends_with(" A>D 66")
}

// Bton's gap opens two minutes before B1 is spare.
test "an engine that can leave before the crew is spare doesn't wait for it" {
  plan = """
    engine B2 brush at B
    district Bton needs 1 pumper,brush at B
    district Cton needs 1 pumper at C
    fire G needs 1 brush at 5 past B from 64 to 200
    """
  lower = row("West", "West").replace("needs 2 pumper at A", "wants 2 pumper at A rank 1")
  expect later_shifts([lower, plan])[0] == "A2 A>B 64"
}

test "a loan that keeps no crew is made, though a return will do its job too" {
  plan = "engine A3 pumper at A\nservice A3 at 0 takes 65\nlongest-chain 1"
  expect later_shifts([row("West", "West"), ring, plan])[..2] == ["A2 A>C 66", "B1 A>B 66"]
}

// A1 stays at its fire. Bton's chain is S1 and then A2, and S1 is as spare as B1 when it comes.
test "a chain ends with a return, if its relief leaves that crew spare" {
  plan = row("West", "West").replace("to 60", "to 200")
  expect later_shifts([plan, bton_waits, spare_near("A", 10, 60), "longest-move 10"])
    == ["S1 S>A 62", "B1 A>B 73"]
}

// East's request for A2 is still in the post as B1 leaves.
test "no relief is sent for an engine whose loan a return has replaced" {
  expect later_shifts([row("East", "East"), bton_waits, spare_near("A", 10, 64), "longest-move 10"])
    == ["B1 A>B 66"]
}

test "a district borrows as usual, if a fire or a service spoils the return" {
  spoiler = each("fire G needs 1 pumper at 5 past B from 77 to 200", "service B1 at 70 takes 200")
  expect later_shifts([row("West", "West"), ring, spare_near("C", 25, 78), spoiler])
    == ["B1 A>B 66", "S1 S>C 79"]
}

test "a district whose return is spoiled can ask again for the engine that stayed, with a relief" {
  lines = [row("East", "East"), ring, spare_near("A", 25, 64), "service B1 at 70 takes 200"]
  expect later_shifts(lines) == ["B1 A>B 66", "S1 S>A 68", "A2 A>C 94"]
}

test "a ring can form if a center hasn't heard of one of its crews, and is then forced home" {
  expect later_shifts([row("East", "West"), ring, "outage West East from 15 to 70"])
    == ["A2 A>C 66", "B1 A>B 88", "A2 C>A 88", "C1 B>C 88"]
}

// X1 and C1 both cover Bton, so B1's return frees either. Only C1's would fill Cton.
test "a chain of returns goes on by the crew that will finish its job" {
  plan = """
    station X in West
    road X to B takes 5
    engine X1 pumper at X
    engine B2 brush at B
    district Bton wants 2 pumper,brush at B rank 1
    district Cton wants 1 pumper at C rank 2
    fire G needs 1 brush at 5 past B from {each(0, 30)} to 200
    """
  expect later_shifts([any_row(), plan]) == ["B1 A>B 66", "C1 B>C 77"]
}

// Once B1 is back, Bton can do without either C1 or B2, and only B2 is of use to Dton.
fn rival_gap(rank: Int) -> Text {
  """
    station D in West
    road B to D takes 25
    engine B2 brush at B
    engine D1 brush at D
    district Bton wants 2 pumper,brush at B rank 1
    district Cton wants 1 pumper at C rank 2
    district Dton wants 1 brush at D rank {rank}
    fire G needs 1 brush at 5 past D from 70 to 200
    """
}

test "a chain of returns gives way to a higher gap's loan, and to no other" {
  rank = each(1, 2, 3)
  next = if rank == 1 { "B2 B>D 77" } else { "C1 B>C 77" }
  expect later_shifts([any_row(), rival_gap(rank)]) == ["B1 A>B 66", next]
}

test "a chain of returns gives way to any loan, once its own gap has been filled" {
  expect later_shifts([row("West", "West"), rival_gap(3), spare_near("C", 5, 68)])
    == ["B1 A>B 66", "S1 S>C 69", "B2 B>D 77"]
}

// Cton asks for A2 at minute 62, and S1 is on offer from 63. The returns would bring C1 at about
// 87, so it's only once they've begun that Cton turns to an S1 that's slower.
test "a district that's waiting for a return takes any engine that would come sooner" {
  (minutes, left) = each((5, 63), (21, 63), (23, 66))
  expect later_shifts([row("West", "West"), ring, spare_near("C", minutes, 62)])
    .has("S1 S>C {left}")
}

test "a district that's waiting for a return takes no engine that would come later" {
  expect later_shifts([any_row(), bton_waits, spare_near("B", 15, 62), "longest-move 15"])
    == ["B1 A>B 66"]
}

// Cton's gap opens at minute 64. A2 could be there in 13 minutes, but the returns would take 22.
test "an engine that would be replaced is as far away as the return that replaces it" {
  plan = """
    engine C2 brush at C
    district Bton wants 1 pumper at B rank 1
    district Cton wants 1 pumper,brush at C rank 2
    road A to C takes 12
    fire G needs 1 brush at 5 past C from 64 to 200
    """
  expect later_shifts([row("West", "West"), plan, spare_near("C", 18, 55)])[0] == "S1 S>C 64"
}
