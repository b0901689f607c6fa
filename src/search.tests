// Chains whose links share a district. In each plan, a fire takes A1 and leaves Aton uncovered.
import ./runs { example }

// The loans that are made. No gap that a chain could fill may be left at minute 200.
fn chain(lines: [Str]) -> List<Text> {
  run = example(lines)
  run.check_lull(200, 300)
  run.loans().routes()
}

// Each station only reaches the next. B and D are in one center, and the others may be anywhere.
fn row() -> Text {
  """
    type pumper
    type brush
    type ladder
    center West
    center East
    station A in {each("West", "East")}
    station B in West
    station C in {each("West", "East")}
    station D in West
    road A to B takes 10
    road B to C takes 10
    road C to D takes 10
    engine A1 ladder at A
    engine B1 pumper at B
    district Aton needs 1 ladder,pumper at A
    district Bton needs 1 pumper,brush at B
    longest-move 10
    longest-chain 4
    fire F needs 1 ladder at 5 past A from 10 to 300
    """
}

const brush_at_c: Str = """
  engine C1 brush at C
  district Cton needs 1 pumper,brush at C
  """

// X1 is the quickest relief for C1, but then Towers would rely on B1.
test "a link takes a slower relief, if its quickest would take an engine that's needed ahead" {
  plan = """
    station X in West
    station E in East
    road C to X takes 3
    road C to E takes 10
    engine X1 pumper at X
    district Towers needs 1 pumper at B,X
    engine E1 pumper at E
    """
  expect chain([row(), brush_at_c, plan]) == ["E1 E>C", "C1 C>B", "B1 B>A"]
}

// The same, but it's the third link whose relief would spoil the first.
test "a chain of four moves is found, though the quickest differs only in its last" {
  plan = """
    station X in West
    station E in East
    road D to X takes 3
    road D to E takes 10
    engine D1 brush at D
    engine X1 pumper at X
    engine E1 brush at E
    district Dton needs 1 pumper,brush at D
    district Towers needs 1 pumper at B,X
    """
  expect chain([row(), brush_at_c, plan]) == ["E1 E>D", "D1 D>C", "C1 C>B", "B1 B>A"]
}

// S1 could be at Annex in 8 minutes, and so could C1 at B, once P1 has relieved it.
test "on a tie, the held engine's own station wins even if its chain is longer" {
  plan = """
    station Annex in West
    station S in East
    station P in East
    road S to Annex takes 8
    road P to C takes 3
    road B to C takes 5
    engine S1 pumper at S
    engine P1 ladder at P
    engine C1 brush at C
    district Cton needs 1 brush,ladder at C
    district Bton needs 1 pumper,brush at Annex,B
    """
  stations = row().replace("district Bton needs 1 pumper,brush at B", "")
  expect chain([stations, plan]) == ["P1 P>C", "C1 C>B", "B1 B>A"]
}

test "a relief can come from within a district, if it's relieved there in turn" {
  plan = """
    station Annex in West
    road Annex to B takes 10
    road Annex to D takes 10
    engine X1 pumper at Annex
    engine D1 pumper at D
    district Wide needs 2 pumper at B,Annex
    """
  expect chain([row(), plan]) == ["D1 D>Annex", "X1 Annex>B", "B1 B>A"]
}

// C1 is no use to Towers, but the pumper that relieves D1 stands in it.
test "a link behind the relief can make up for the held engine in another district" {
  plan = """
    station E in East
    road D to E takes 10
    engine D1 brush at D
    engine E1 pumper at E
    district Dton needs 1 pumper,brush at D
    district Towers needs 1 pumper at B,D
    """
  expect chain([row(), brush_at_c, plan]) == ["E1 E>D", "D1 D>C", "C1 C>B", "B1 B>A"]
}

// Z1 covers Towers for G1. It would be sent home once E1 stood there, and then B1 couldn't leave.
test "a chain isn't begun if its first link would send home a crew that its last one needs" {
  plan = """
    station E in East
    station G in West
    station Z in East
    road D to E takes 10
    road G to Z takes 3
    engine D1 brush at D
    engine E1 pumper at E
    engine G1 pumper at G
    engine Z1 pumper at Z
    district Dton needs 1 pumper,brush at D
    district Towers needs 2 pumper at B,D,G
    fire Early needs 1 pumper at 5 past G from 0 to 300
    """
  expect chain([row(), brush_at_c, plan]) == ["Z1 Z>G"]
}

// Only Towers relies on E1. Once E1 stood at D, its relief R1 would be spare, and would go home
// long before B1 could leave.
test "a chain isn't begun if a link would send home its own relief, which a later one needs" {
  plan = """
    station E in West
    station R in East
    road D to E takes 10
    road E to R takes 3
    engine D1 brush at D
    engine E1 pumper at E
    engine R1 pumper at R
    district Dton needs 1 pumper,brush at D
    district Towers needs 2 pumper at B,D,E
    longest-chain 5
    """
  expect chain([row(), brush_at_c, plan]) == []
}

// E1 is back in Towers before B1 leaves it.
test "an engine can move within a district while another of its engines is held" {
  plan = """
    station E in West
    road D to E takes 10
    engine D1 brush at D
    engine E1 pumper at E
    district Dton needs 1 pumper,brush at D
    district Towers needs 1 pumper at B,D,E
    """
  expect chain([row(), brush_at_c, plan]) == ["E1 E>D", "D1 D>C", "C1 C>B", "B1 B>A"]
}

// If the spare R1 stood in for D1, it would be sent home before C1 had reached B.
test "a chain isn't begun if it needs a spare crew to be kept waiting" {
  plan = """
    engine D1 pumper at D
    district Towers needs 1 pumper at B,D
    station R in East
    road R to D takes 10
    engine R1 pumper at R
    """
  expect chain([row(), brush_at_c, plan]) == []
}

// Aton's chain is Y1 to B and B1 to A, and Zton's is X1 to W and W1 to Z. Each takes the engine
// that lets the other's held engine go, so only one can be finished.
test "of two chains that would spoil each other, one is finished" {
  plan = """
    station X in West
    station Y in North
    station W in North
    station Z in {each("West", "East", "North")}
    road Y to B takes 10
    road X to W takes 10
    road W to Z takes 10
    engine X1 pumper at X
    engine Y1 brush at Y
    engine W1 brush at W
    engine Z1 ladder at Z
    district Towers needs 1 pumper at B,X
    district Scrub needs 1 brush at W,Y
    district Wton needs 1 pumper,brush at W
    district Zton needs 1 ladder,brush at Z
    fire G needs 1 ladder at 5 past Z from {each(9, 10, 11)} to 300
    """
  expect chain([row(), "center North", plan]).map(loan => copy loan.cut(' ').0).sorted() is [
    "B1", "Y1",
  ] | ["W1", "X1"]
}

// C1 is only a relief for B1 because it adds to Near. While E1 is on its way to D, Near has an
// engine in hand, but D1 is about to take that away again.
test "a chain isn't dropped when its first link lets a district do without its last" {
  plan = """
    type pumper
    center West
    center East
    station A in {each("West", "East")}
    station B in West
    station C in West
    station D in West
    station E in {each("West", "East")}
    road A to B takes 10
    road B to C takes 10
    road C to D takes 10
    road D to E takes 10
    engine A1 pumper at A
    engine B1 pumper at B
    engine C1 pumper at C
    engine D1 pumper at D
    engine E1 pumper at E
    district Aton needs 1 pumper at A
    district Bton wants 1 pumper at B {each("rank 1", "")}
    district Cton needs 1 pumper at C
    district Dton needs 1 pumper at D
    district Wide needs 2 pumper at B,C
    district Near needs 2 pumper at B,D
    longest-move 10
    longest-chain 4
    fire F needs 1 pumper at 5 past A from 10 to 300
    """
  expect chain([plan]) == ["E1 E>D", "D1 D>C", "C1 C>B", "B1 B>A"]
}

// C1 is no use to Towers, so E1 has to make up for B1 there. D1 only moves within Towers.
const along_towers: Str = """
  station E in East
  road D to E takes 10
  engine C1 brush at C
  engine D1 pumper at D
  engine E1 pumper at E
  district Cton needs 1 pumper,brush at C
  district Towers needs 2 pumper at B,C,D
  """

test "a chain can count on a relief that only a lower district keeps from going home" {
  stations = row().replace("station C in East", "station C in West")
  expect chain([stations, along_towers, "district Dton wants 1 pumper at D rank 3"])
    == ["E1 E>D", "D1 D>C", "C1 C>B", "B1 B>A"]
  expect chain([stations, along_towers, "district Dton wants 1 pumper at D"]) == []
}

// E1 comes to B, which lets D1 move along Towers. C1 leaves Towers as D1 arrives, so E1 stays. It's
// then there for Bton, to which C1 adds nothing.
test "a chain can count on a relief that its next link keeps from going home" {
  plan = """
    type pumper
    type brush
    center V
    station A in V
    station B in V
    station C in V
    station D in V
    station X in V
    station E in V
    road A to B takes 10
    road B to E takes 10
    road X to C takes 10
    road C to D takes 10
    engine A1 pumper at A
    engine B1 pumper at B
    engine C1 pumper at C
    engine D1 brush at D
    engine E1 brush at E
    district Aton {each("wants 1 pumper at A rank 1", "needs 1 pumper at A")}
    district Bton needs 1 pumper,brush at B
    district Cton needs 1 pumper,brush at C
    district Pumps needs 1 pumper at B,X
    district Towers needs 3 pumper,brush at B,C,D,X
    longest-move 10
    longest-chain 4
    fire F needs 1 pumper at 5 past A from 10 to 300
    """
  expect chain([plan]) == ["E1 E>B", "D1 D>C", "C1 C>X", "B1 B>A"]
}

const unfilled: Str = embed "../examples/unfilled.plan"

test "a gap is filled though its quickest chain can't be finished" {
  history = example([unfilled]).history
  [gap] = history.gaps[0].periods else panic("Aton is uncovered once")
  expect gap.start == 20 and gap.end <= 90
}
