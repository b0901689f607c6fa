// Who gets an engine when districts are ranked.
import ./deadlock_audit
import ./runs { example, shifts }
import ./sample_plans { hub }

// A district of this rank, where 0 is required and 4 is none, that's named after its station.
fn district(station: Str, rank: Int) -> Text {
  verb = if rank == 0 { "needs" } else { "wants" }
  ending = if 1 <= rank <= 3 { " rank {rank}" } else { "" }
  "district {station}ton {verb} 1 pumper,brush at {station}{ending}"
}

// Other runs with an outage are spared the audit of when deadlocks end, but these can meet it.
fn shifts_in_outage(lines: [Str]) -> List<Text> {
  run = example(lines)
  deadlock_audit.check_timing(run.plan, run.history)
  run.shifts().departures()
}

fn fire(station: Str, start: Int, end: Int) -> Text {
  "fire {station}{start} needs 1 brush at 5 past {station} from {start} to {end}"
}

test "a gap takes the engine of a lower district, and of no other" {
  (gap, other) = (each(0..=4), each(0..=4))
  moves = shifts([
    hub("North", "North", "North"),
    district("A", gap),
    district("B", 0),
    district("S", other),
    fire("A", 10, 100),
  ])
  expect moves == if gap < other { ["S1 S>A 10", "S1 A>S 106"] } else { [] }
}

test "another center's gap comes before a center's own only if it's higher" {
  (own, other) = (each(0..=3), each(0..=3))
  moves = shifts([
    hub("North", "South", "North"),
    district("A", own),
    district("B", other),
    fire("A", 11, 100),
    fire("B", 10, 100),
  ])
  expect moves[0] == if other < own { "S1 S>B 11" } else { "S1 S>A 11" }
}

// South doesn't hear North's requests until minute 15.
test "an engine that's only asked for is given up to a higher gap" {
  moves = shifts_in_outage([
    hub("North", "North", "South"),
    district("A", 2),
    district("B", 1),
    fire("A", 10, 100),
    fire("B", 12, 100),
    "outage North from 10 to 14",
  ])
  expect moves[0] == "S1 S>B 15"
}

test "the soonest engine wins, though it leaves a lower district and another is spare" {
  spare = "station T in North\nroad T to A takes 11\nengine T1 pumper at T"
  moves = shifts([
    hub("North", "North", "North"),
    spare,
    district("A", 0),
    district("S", 1),
    fire("A", 10, 100),
  ])
  expect moves[0] == "S1 S>A 10"
}

// T1 relieves S1 for Aton, since Ston is required. It has Aton's rank, so Tton has to be lower.
test "a relief has the rank of the gap, and not of the district that it stands in" {
  rank = each(1, 2, 3)
  moves = shifts([
    hub("North", "North", "North"),
    "station T in South\nroad T to S takes 10\nengine T1 pumper at T",
    district("A", 2),
    district("B", 0),
    district("S", 0),
    district("T", rank),
    fire("A", 10, 100),
  ])
  expect moves.first_items(2) == if rank == 3 { ["T1 T>S 11", "S1 S>A 22"] } else { [] }
}

test "a crew stays while a ranked district relies on it, though it came for another" {
  moves = shifts([
    hub("North", "North", "North"),
    district("A", 0),
    "district Wide wants 2 pumper,brush at A,B rank 3",
    fire("A", 10, 100),
    fire("B", 50, 200),
  ])
  expect moves == ["S1 S>A 10", "S1 A>S 206"]
}

test "a crew that only its own ranked district relies on is deadlocked, and goes home" {
  moves = shifts([
    hub("North", "North", "North"),
    district("A", 0),
    "district Wide wants 1 pumper at A,S rank 3",
    fire("A", 10, 100),
  ])
  expect moves == ["S1 S>A 10", "S1 A>S 107"]
}

// Ston holds S1 until the ladder L1 is confirmed at minute 22. Only pumpers will do for Yard.
fn held_in_yard(yard: Str) -> List<Text> {
  shifts([
    hub("North", "North", "North"),
    """
      type ladder
      station L in South
      station Y in North
      station P in North
      road L to S takes 10
      road P to Y takes 2
      engine L1 ladder at L
      engine P1 pumper at P
      district Ston needs 1 pumper,ladder at S
      """,
    district("A", 0),
    district("B", 0),
    fire("A", 10, 100),
    yard,
  ])
}

test "a lower district doesn't borrow until its held engine leaves" {
  expect held_in_yard("district Yard wants 1 pumper at S,Y rank 1")[..4]
    == ["L1 L>S 11", "S1 S>A 22", "P1 P>Y 22", "S1 A>S 106"]
}

test "a lower district doesn't borrow if the relief will stand in it" {
  expect held_in_yard("district Yard wants 1 pumper,ladder at S,Y rank 1")[..3]
    == ["L1 L>S 11", "S1 S>A 22", "S1 A>S 106"]
}

test "a lower district borrows for a gap of its own while its other engine is held" {
  yard = """
    engine Y1 brush at Y
    district Yard wants 2 {each("pumper,brush", "pumper,brush,ladder")} at S,Y rank 1
    """
  expect held_in_yard("{yard}\n{fire("Y", 15, 100)}")[..3]
    == ["L1 L>S 11", "P1 P>Y 15", "S1 S>A 22"]
}

test "a borrowed crew is lent on to a higher gap, and to no other" {
  (first, second) = (each(0..=3), each(0..=4))
  moves = shifts([
    hub(each("North", "South"), "North", "South"),
    district("A", first),
    district("B", second),
    fire("A", 10, 200),
    fire("B", 50, 200),
  ])
  expect moves.map(move => copy move.cut_last(' ').0)
    == if second < first { ["S1 S>A", "S1 A>B", "S1 B>S"] } else { ["S1 S>A", "S1 A>S"] }
}

// S1 covers Aton from minute 21, and would take 20 minutes from there to B.
fn with_s1_at_a(lines: [Str]) -> List<Text> {
  shifts([
    hub("North", "North", "North"),
    district("A", 2),
    district("B", 0),
    fire("A", 10, 200),
    lines.join("\n"),
  ])
}

test "a crew that's lent on competes on how soon it would arrive" {
  minutes = each(9, 11)
  moves = with_s1_at_a([
    "longest-move 30",
    "station T in North\nroad T to B takes {10 + minutes}\nengine T1 pumper at T",
    fire("B", 50, 100),
  ])
  expect moves[1] == if minutes == 9 { "T1 T>B 50" } else { "S1 A>B 50" }
}

test "a crew that's lent on can be a relief, however long its drive" {
  moves = with_s1_at_a([
    "station C in North\nroad C to B takes 15\nengine C1 brush at C",
    district("C", 1),
    fire("C", 50, 100),
  ])
  expect moves[1..3] == ["S1 A>B 50", "B1 B>C 71"]
}

// A1 is confirmed back at minute 56, just as Bton's gap opens.
test "a crew that can be spared goes home before it's lent again" {
  moves = shifts([
    hub("North", "North", "North"),
    district("A", 2),
    district("B", 0),
    fire("A", 10, 50),
    fire("B", 56, 200),
  ])
  expect moves[..3] == ["S1 S>A 10", "S1 A>S 56", "S1 S>B 67"]
}

test "a crew on the road isn't diverted, but is lent on in the minute that it's confirmed" {
  expect with_s1_at_a([fire("B", 11, 100)])[..2] == ["S1 S>A 10", "S1 A>B 21"]
}

// S1 comes to R for Wide, and then P1 can come to Q for Low. Each now covers for the other, but
// Wide needs one of them until F1 is back. If just one went home, it would be borrowed again at
// once.
test "crews that wait for each other stay, while between them they cover for an engine at a fire" {
  plan = """
    type pumper
    center V
    station F in V
    station P in V
    station Q in V
    station R in V
    station S in V
    road P to Q takes 4
    road R to S takes 4
    engine F1 pumper at F
    engine P1 pumper at P
    engine S1 pumper at S
    district Wide needs 1 pumper at F,Q,R
    district High needs 1 pumper at P,R
    district Low wants 1 pumper at Q,S rank 2
    fire Ridge needs 1 pumper at 5 past F from 10 to 200
    """
  expect shifts([plan]) == ["S1 S>R 10", "P1 P>Q 15", "S1 R>S 206", "P1 Q>P 206"]
}

// S1 takes 30 minutes from A to B, and the chain from E takes 36. North gives up on South at minute
// 62, so only the crew's radio tells it that S1 is coming.
test "nothing is borrowed in place of a crew that's lent on, though its promise is lost" {
  row = """
    station C in North
    station D in North
    station E in North
    road B to C takes 12
    road C to D takes 12
    road D to E takes 12
    engine C1 pumper at C
    engine D1 pumper at D
    engine E1 pumper at E
    outage South from 51 to 150
    """
  moves = shifts_in_outage([
    hub("South", "North", "South").replace("takes 10", "takes 15"),
    row,
    district("A", 2),
    district("B", 0),
    district("C", 0),
    district("D", 0),
    fire("A", 10, 200),
    fire("B", 50, 200),
  ])
  expect moves == ["S1 S>A 10", "S1 A>B 51", "S1 B>S 206"]
}
