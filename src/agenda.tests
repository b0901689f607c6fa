// Who gets an engine when several want it, and when a center would rather wait than borrow.
import ./runs { example, shifts }
import ./sample_plans { hub }

// In these tests the hub's B is nearer than its A, and an engine can come from further.
const nearer_b: Str = "road S to B takes 5\nlongest-move 30"

const aton: Str = "district Aton needs 1 pumper,brush at A"
const bton: Str = "district Bton needs 1 pumper,brush at B"
const two_fires: Str = """
  fire F needs 1 brush at 5 past A from 10 to 100
  fire G needs 1 brush at 5 past B from 10 to 100
  """

test "a center sees to its own gaps in the plan's order, whichever is nearer" {
  stations = hub("North", "North", "North")
  expect shifts([stations, nearer_b, aton, bton, two_fires])[0] == "S1 S>A 10"
  expect shifts([stations, nearer_b, bton, aton, two_fires])[0] == "S1 S>B 10"
}

test "a center asks another for its gaps' engines in the plan's order" {
  stations = hub("North", "North", "South")
  expect shifts([stations, nearer_b, aton, bton, two_fires])[0] == "S1 S>A 11"
  expect shifts([stations, nearer_b, bton, aton, two_fires])[0] == "S1 S>B 11"
}

// North asks for S1 at minute 10, and hasn't heard the answer when it needs another engine at 11.
const second_spare: Str = """
  station T in South
  road T to S takes 15
  engine T1 pumper at T
  """

test "a new gap doesn't take over the engine that has been asked for another" {
  fires = two_fires.replace("past A from 10", "past A from 11")
  expect shifts([hub("North", "North", "South"), nearer_b, second_spare, aton, bton, fires])[..2]
    == ["S1 S>B 11", "T1 T>A 12"]
}

test "a center sees to its own gap before another center's" {
  fires = two_fires.replace("past A from 10", "past A from 11")
  expect shifts([hub("North", "South", "North"), nearer_b, bton, aton, fires])[0] == "S1 S>A 11"
}

test "another center's fire comes before a center's own gap" {
  fires = """
    fire F needs 1 brush at 5 past A from 11 to 100
    fire G needs 1 pumper at 5 past B from 10 to 200
    """
  expect shifts([hub("North", "South", "North"), nearer_b, aton, bton, fires]) == []
}

// Nothing is on offer until minute 101, when A1 is this many minutes from home.
fn shifts_with_crew_away(minutes: Int) -> List<Text> {
  shifts([
    hub("North", "North", "South"),
    nearer_b,
    aton,
    bton,
    "longest-move 15",
    "outage South from 0 to 100",
    "fire F needs 1 brush at {minutes + 1} past A from 20 to 100",
  ])
}

test "a center waits for an engine that's due within the longest move, and no longer" {
  expect shifts_with_crew_away(15) == []
  expect shifts_with_crew_away(16) == ["S1 S>A 102", "S1 A>S 118"]
  expect shifts_with_crew_away(60) == ["S1 S>A 102", "S1 A>S 162"]
}

// M1 can reach A or B once R1 has relieved it. Each station has a center of its own.
const fork: Str = """
  type pumper
  type brush
  type light
  center CA
  center CB
  center CM
  center CR
  station A in CA
  station B in CB
  station M in CM
  station R in CR
  road A to M takes 10
  road B to M takes 10
  road R to M takes 10
  engine A1 brush at A
  engine B1 brush at B
  engine M1 pumper at M
  engine R1 light at R
  district Aton needs 1 pumper,brush at A
  district Bton needs 1 pumper,brush at B
  district Mton needs 1 pumper,light at M
  """

// The second request is made a minute after the first, before its center has heard of the hold.
test "a chain that has begun keeps its engine, whichever center asks next" {
  (first, second) = each(("A", "B"), ("B", "A"))
  moves = shifts([
    fork,
    "fire F needs 1 brush at 20 past {first} from 10 to 100",
    "fire G needs 1 brush at 20 past {second} from 11 to 100",
  ])
  expect moves[..2] == ["R1 R>M 12", "M1 M>{first} 23"]
}

test "a center that finds an engine held for another turns to its next choice" {
  moves = shifts([
    fork,
    "station X in CR",
    "road X to B takes 25",
    "engine X1 pumper at X",
    "fire F needs 1 brush at 20 past A from 10 to 100",
    "fire G needs 1 brush at 20 past B from 11 to 100",
  ])
  expect moves[..3] == ["R1 R>M 12", "X1 X>B 13", "M1 M>A 23"]
}

// C1 is spare until the fire takes B1. Offers that relied on it then come to rely on each other,
// and the requests follow them round and round.
const ring: Str = """
  type pumper
  center One
  center Two
  center Three
  center Four
  station A in One
  station B in Three
  station C in Three
  station D in One
  station E in Four
  station Spur in Two
  road A to Spur takes 11
  road Spur to E takes 5
  road D to B takes 8
  road D to E takes 11
  road C to E takes 7
  engine A1 pumper at A
  engine S1 pumper at Spur
  engine S2 pumper at Spur
  engine B1 pumper at B
  engine E1 pumper at E
  engine D1 pumper at D
  engine C1 pumper at C
  district Aton needs 1 pumper at A
  district Spurton needs 2 pumper at Spur
  district Bton needs 1 pumper at B
  district Eton needs 1 pumper at E
  district Dton needs 1 pumper at D
  district Wide needs 1 pumper at C,B
  longest-move 15
  fire F needs 1 pumper at 40 past B from 170 to 300
  """

test "requests that chase each other die out, however long a chain may be" {
  expect example([ring, "longest-chain {each(7, 1000, 1_000_000)}"]).history.minutes == 342
}

// Five stations in a row, each within reach of the next. Only E1 is spare.
fn row(centers: [Str]) -> Text {
  var lines: List<Text> = ["type pumper", "center West", "center East", "longest-move 10"]
  for at, name in ["A", "B", "C", "D", "E"] {
    lines.push("station {name} in {centers[at]}")
    lines.push("engine {name}1 pumper at {name}")
  }

  for pair in ["A to B", "B to C", "C to D", "D to E"] { lines.push("road {pair} takes 10") }
  for name in ["A", "B", "C"] { lines.push("district {name}ton needs 1 pumper at {name}") }
  lines.push("longest-chain 4")
  lines.push("fire F needs 1 pumper at 20 past A from 10 to 300")
  lines.join("\n")
}

fn routes(lines: [Str]) -> List<Text> { example(lines).shifts().routes() }

const along_and_back: List<Text> = [
  "E1 E>D", "D1 D>C", "C1 C>B", "B1 B>A", "B1 A>B", "C1 B>C", "D1 C>D", "E1 D>E",
]

// B1 is held while D1 moves, and Wide must go on counting on B1 or its relief.
test "a chain can pass through one district twice" {
  centers = ["West", "East", each("West", "East"), "East", each("West", "East")]
  expect routes([row(centers), "district Wide needs 2 pumper at B,D"]) == along_and_back
}

// A fire takes A1 at minute 10. The other stations belong to another center.
const gap_at_a: Str = """
  type pumper
  type brush
  type ladder
  center West
  center East
  station A in West
  station B in East
  station C in East
  station D in East
  engine A1 ladder at A
  fire F needs 1 ladder at 20 past A from 10 to 300
  """

const aton_takes_pumpers: Str = "district Aton needs 1 ladder,pumper at A"

test "a gap gets the engine that can be there soonest, even by a chain" {
  plan = """
    road A to B takes 3
    road B to C takes 3
    engine B1 pumper at B
    engine C1 brush at C
    engine D1 pumper at D
    district Bton needs 1 pumper,brush at B
    """
  expect routes([gap_at_a, aton_takes_pumpers, plan, "road A to D takes 7"])[..2]
    == ["C1 C>B", "B1 B>A"]
  expect routes([gap_at_a, aton_takes_pumpers, plan, "road A to D takes 6"])[0] == "D1 D>A"
}

test "a gap in the first minute gets the soonest engine too" {
  plan = """
    road A to B takes 3
    road B to C takes 3
    road A to D takes 30
    engine B1 pumper at B
    engine C1 brush at C
    engine D1 pumper at D
    district Bton needs 1 pumper,brush at B
    """
  expect shifts([gap_at_a.replace("from 10", "from 0"), aton_takes_pumpers, plan])[..2]
    == ["C1 C>B 1", "B1 B>A 5"]
}

// The quickest way to free C1 takes two more moves, E1 to D and D1 to C. With B1's, that's four.
test "a quick chain that's too long doesn't hide a slower one that's short enough" {
  plan = """
    station E in East
    station Far in East
    road A to B takes 15
    road B to C takes 15
    road C to D takes 3
    road D to E takes 3
    road C to Far takes 12
    engine B1 pumper at B
    engine C1 pumper at C
    engine D1 pumper at D
    engine E1 brush at E
    engine F1 pumper at Far
    district Bton needs 1 pumper at B
    district Cton needs 1 pumper at C
    district Dton needs 1 pumper,brush at D
    longest-move 15
    """
  expect routes([gap_at_a, aton_takes_pumpers, plan, "longest-chain 3"]).first_items(3)
    == ["F1 Far>C", "C1 C>B", "B1 B>A"]
  expect routes([gap_at_a, aton_takes_pumpers, plan, "longest-chain 4"]).first_items(4)
    == ["E1 E>D", "D1 D>C", "C1 C>B", "B1 B>A"]
}

test "an engine that must wait for another's return is that much further away" {
  plan = """
    road A to B takes 3
    engine B1 pumper at B
    engine B2 brush at B
    engine D1 pumper at D
    district Bton needs 1 pumper,brush at B
    fire G needs 1 brush at 12 past B from 0 to 5
    """

  // B2 turns back at minute 12, and is home at 24.
  later_gap = gap_at_a.replace("from 10", "from 15")
  expect routes([later_gap, aton_takes_pumpers, plan, "road A to D takes 8"])[0] == "D1 D>A"
  expect routes([later_gap, aton_takes_pumpers, plan, "road A to D takes 20"])[0] == "B1 B>A"
}

// P1 is confirmed back from its own fire at minute 10, just as the gap opens.
test "a gap gets an engine that was confirmed in that very minute" {
  plan = """
    station Annex in West
    road A to Annex takes 2
    road A to B takes 25
    engine P1 pumper at Annex
    engine B1 pumper at B
    fire G needs 1 pumper at 4 past Annex from 0 to 5
    """
  expect shifts([gap_at_a, aton_takes_pumpers, plan])[0] == "P1 Annex>A 10"
}

// B1 covers Annex, and P1 is confirmed back there at minute 30, just as Aton's gap opens.
test "an engine that's just back frees the crew that covered for it, before it's lent itself" {
  plan = """
    station Annex in West
    road A to Annex takes 2
    road Annex to B takes 5
    engine P1 brush at Annex
    engine B1 pumper at B
    district Outskirts needs 1 pumper,brush at Annex
    district Aton needs 1 ladder,brush at A
    fire G needs 1 brush at 4 past Annex from 0 to 25
    """
  expect shifts([gap_at_a.replace("from 10", "from 30"), plan])[..2]
    == ["B1 B>Annex 1", "B1 Annex>B 30"]
}

test "a district with two stations is covered at whichever can be reached sooner" {
  plan = """
    station Annex in West
    road A to B takes 9
    road Annex to B takes 4
    engine B1 pumper at B
    district Aton needs 1 ladder,pumper at A,Annex
    """
  expect routes([gap_at_a, plan]) == ["B1 B>Annex", "B1 Annex>B"]
}

test "a relief must stand in for the engine in every district that relies on it" {
  plan = """
    road A to B takes 20
    road B to C takes 20
    engine B1 pumper at B
    engine C1 brush at C
    district Bton needs 1 pumper,brush at B
    district Towers needs 1 pumper at B
    """
  expect shifts([gap_at_a, aton_takes_pumpers, plan]) == []
}

test "all the engines that a center lacks are asked for at once" {
  plan = """
    road A to B takes 5
    engine B1 pumper at B
    engine B2 pumper at B
    """
  one_district = "engine A2 ladder at A\ndistrict Aton needs 2 ladder,pumper at A"
  both_out = gap_at_a.replace("needs 1 ladder", "needs 2 ladder")
  expect shifts([both_out, plan, one_district])[..2] == ["B1 B>A 11", "B2 B>A 11"]

  two_districts = """
    station Annex in West
    road Annex to A takes 1
    engine A2 ladder at Annex
    district Aton needs 1 ladder,pumper at A
    district Outskirts needs 1 ladder,pumper at Annex
    """
  expect shifts([both_out, plan, two_districts])[..2] == ["B1 B>A 11", "B2 B>Annex 11"]
}

// Either engine at B looks spare, but the second needs C1 to relieve it, which makes a chain of
// two.
test "two loans from one district in one minute don't get round the longest chain" {
  plan = """
    type pumper
    type ladder
    center West
    station A in West
    station B in West
    station C in West
    road A to B takes 10
    road B to C takes 10
    engine A1 ladder at A
    engine A2 ladder at A
    engine B1 pumper at B
    engine B2 pumper at B
    engine C1 pumper at C
    district Aton needs 2 ladder,pumper at A
    district Bton needs 1 pumper at B
    longest-move 10
    fire F needs 2 ladder at 20 past A from 10 to 300
    """
  expect shifts([plan, "longest-chain 2"])[..3] == ["B1 B>A 10", "C1 C>B 10", "B2 B>A 21"]
  expect routes([plan, "longest-chain 1"]) == ["B1 B>A", "B1 A>B"]
}

// C1 can only be relieved by D1, a brush engine, and then Wide would rely on E1. If E1 were sent
// anyway, it would drive to and fro for as long as the fire burned.
test "a chain isn't begun with an engine that one of its later links relies on" {
  plan = """
    type pumper
    type brush
    center West
    center Middle
    center East
    station A in West
    station B in West
    station C in East
    station D in Middle
    station E in East
    road A to B takes 6
    road B to C takes 8
    road C to D takes 7
    road D to E takes 8
    engine A1 pumper at A
    engine B1 pumper at B
    engine C1 pumper at C
    engine D1 brush at D
    engine E1 pumper at E
    district Aton needs 1 pumper at A
    district Bton needs 1 pumper at B
    district Cton needs 1 pumper,brush at C
    district Dton needs 1 pumper,brush at D
    district Wide needs 1 pumper at C,E
    longest-move 8
    longest-chain 4
    fire F needs 1 pumper at 5 past A from 10 to 300
    """
  expect shifts([plan]) == []
}

// The second fire's crews come home one by one, so the offers along the row come and go. Once a
// request has been dropped, each center drops its own just as the next one agrees to it.
test "a chain isn't begun again and again after its offers have wavered" {
  plan = """
    type pumper
    center One
    center Two
    center Three
    center Four
    station A in One
    station B in Two
    station C in Three
    station D in Three
    station E in Four
    road A to B takes 8
    road B to C takes 15
    road C to D takes 11
    road D to E takes 14
    engine A1 pumper at A
    engine B1 pumper at B
    engine C1 pumper at C
    engine D1 pumper at D
    engine E1 pumper at E
    engine E2 pumper at E
    district Aton needs 1 pumper at A
    district Bton needs 1 pumper at B
    district Dton needs 1 pumper at D
    district Cton needs 1 pumper at C
    district Eton needs 1 pumper at E
    longest-move 15
    longest-chain 5
    fire F needs 1 pumper at 18 past A from 41 to 900
    fire G needs 2 pumper at 10 past A from 52 to 152
    """
  expect routes([plan])[4..8] == ["E2 E>D", "D1 D>C", "C1 C>B", "B1 B>A"]
}

// M1 can go to Annex, or begin a chain that brings B1 to A. The offer of B1 comes after M1's, and
// is spoiled once M1 is held for Annex.
test "a center doesn't keep switching between two chains that need the same engine" {
  plan = """
    type pumper
    type ladder
    center West
    center Middle
    center East
    station A in West
    station Annex in West
    station B in West
    station C in Middle
    station M in East
    station S in Middle
    road A to B takes 10
    road B to C takes 10
    road C to M takes 8
    road Annex to M takes 11
    road S to M takes 9
    engine A1 ladder at A
    engine B1 pumper at B
    engine C1 pumper at C
    engine M1 pumper at M
    engine S1 pumper at S
    district Aton needs 1 ladder,pumper at A
    district Wide needs 1 ladder,pumper at A,Annex
    district Bton needs 1 pumper at B
    district Cton needs 1 pumper at C
    district Mton needs 1 pumper at M
    longest-move 11
    longest-chain 4
    fire F needs 1 ladder at 5 past A from 50 to 900
    fire G needs 1 pumper at 1 past S from 10 to 100
    """
  expect routes([plan])[..2] == ["S1 S>M", "M1 M>Annex"]
}

// Once B1 is held, Towers relies on D1. E1 is on offer to relieve it, but only if D1 relieves E1.
test "an engine that needs a relief doesn't leave before one is promised" {
  plan = """
    type pumper
    type brush
    center West
    center East
    station A in East
    station B in West
    station C in West
    station D in West
    station E in East
    road A to B takes 10
    road B to C takes 10
    road C to D takes 10
    road D to E takes 10
    engine A1 pumper at A
    engine B1 pumper at B
    engine C1 brush at C
    engine D1 pumper at D
    engine E1 pumper at E
    district Aton needs 1 pumper at A
    district Bton needs 1 pumper,brush at B
    district Cton needs 1 pumper,brush at C
    district Eton needs 1 pumper at E
    district Towers needs 1 pumper at B,D
    longest-move 10
    longest-chain 5
    fire F needs 1 pumper at 5 past A from 10 to 100
    """
  expect shifts([plan]) == []
}
