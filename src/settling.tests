// Plans that make it hard for the crews to come to rest.
import random
import ./audit
import ./gaps { Period }
import ./random_plans
import ./runs { Run, audited_run, example, perfect, plan_of, usual }

// One run over perfect links, and twenty over the usual ones.
fn many_runs(lines: [Str]) -> List<Run> {
  plan = plan_of(lines)
  [audited_run(plan)] + List.filled_by(20, seed => audited_run(plan, usual, seed + 1))
}

// Every crew gets home in the end. While nothing changes, nobody moves, and unless a link is down,
// no gap is left that a chain could fill.
fn check_neighbors(text: Str) {
  for seed in 0..150 {
    var rng = random.new(seed)
    plan = random_plans.neighbor_of(text, edit rng)
    run = audited_run(plan, if seed % 3 == 0 { usual } else { perfect }, seed)
    expect not run.history.moves.any(move => 850 <= move.left < 1000 or move.left > 1400)
    if plan.outages.all(outage => outage.end < 850) { run.check_lull(850, 1000, most_moves: 4) }
  }
}

// Once F1 and F3 are out, A1 and A2 are deadlocked at B, but BC needs one of them until C1 is back.
// H1 waits for them, and K1, in the other center, waits for H1.
const two_centers: Str = """
  type pumper
  center Valley
  center Hills
  longest-move 10
  station A in Valley
  station B in Valley
  station C in Valley
  station D in Valley
  station R in Valley
  station H in Hills
  station K in Hills
  station M in Valley
  station N in Hills
  road A to B takes 10
  road R to A takes 10
  road H to D takes 10
  road K to H takes 10
  road M to N takes 4
  engine A1 pumper at A
  engine A2 pumper at A
  engine C1 pumper at C
  engine C2 pumper at C
  engine D1 pumper at D
  engine R1 pumper at R
  engine H1 pumper at H
  engine K1 pumper at K
  engine M1 pumper at M
  engine M2 pumper at M
  engine N1 pumper at N
  engine K2 pumper at K
  engine K3 pumper at K
  district AB needs 2 pumper at A,B
  district BC needs 2 pumper at B,C
  district AD needs 2 pumper at A,D
  district Hton needs 1 pumper at H
  district BRM needs 3 pumper at B,R,M
  district HKN needs 4 pumper at H,K,N
  fire F1 needs 1 pumper at 5 past D from 100 to 300
  fire F2 needs 1 pumper at 5 past C from 110 to 500
  fire F3 needs 1 pumper at 5 past C from 200 to 400
  """

test "every crew gets home from a deadlock that spans two centers" {
  expect many_runs([two_centers]).all(run => run.history.minutes - 1 <= 620)
}

test "a crew stays while those that it waits for, in another center, have to stay" {
  expect example([two_centers]).is_at_rest(401, 500)
}

test "a service is done, though its crew was in a deadlock that spans two centers" {
  all_runs = many_runs([two_centers, "service A1 at 600 takes 60"])
  expect all_runs.all(run => run.history.moves.count(audit.is_service) == 1)
}

// The crews of A and B end up in each other's stations, and so do two of C's and D's. Wide relies
// on all of them while any is on the road.
//
// Here and in the next three plans, a swap needs a borrowed crew that can't be spared just as the
// engine beside it is lent. So a district such as Yard relies on that crew during a service.
const two_swaps: Str = """
  type pumper
  type brush
  center Valley
  station A in Valley
  station B in Valley
  station C in Valley
  station D in Valley
  road A to B takes 10
  road B to C takes 40
  road C to D takes 10
  engine A1 brush at A
  engine B1 pumper at B
  engine C1 brush at C
  engine C2 pumper at C
  engine D1 pumper at D
  engine D2 pumper at D
  district Aton wants 1 pumper,brush at A rank 1
  district Bton needs 1 pumper,brush at B
  district Cton wants 2 pumper,brush at C rank 1
  district Dton needs 2 pumper,brush at D
  district Wide needs 4 pumper,brush at B,C,D
  fire F needs 1 pumper at 5 past D from 10 to 70
  station X in Valley
  engine X1 brush at X
  district Scrub needs 1 brush at B,X
  service X1 at 28 takes 12
  station Y in Valley
  engine Y1 brush at Y
  district Yard needs 1 brush at D,Y
  service Y1 at 40 takes 44
  """

test "with ranks, every crew gets home from two deadlocks that share a district" {
  expect many_runs([two_swaps]).all(run => run.history.minutes - 1 <= 190)
}

// A crew from each center ends up in the next one's station, and only East hears both of the
// others.
const one_link_down: Str = """
  type pumper
  type brush
  center West
  center Mid
  center East
  station A in West
  station B in Mid
  station C in East
  road A to B takes 10
  road B to C takes 10
  engine A1 pumper at A
  engine A2 pumper at A
  engine B1 brush at B
  engine B2 pumper at B
  engine C1 pumper at C
  district Aton needs 2 pumper,brush at A
  district Bton wants 2 pumper,brush at B rank 1
  district Cton wants 1 pumper,brush at C rank 1
  fire F needs 1 pumper at 5 past A from 10 to 60
  outage West Mid from 20 to 900
  station Y in West
  engine Y1 brush at Y
  district Yard needs 1 brush at A,Y
  service Y1 at 30 takes 90
  """

test "a deadlock that only one of its centers can see is ended once" {
  expect many_runs([one_link_down]).all(run => run.history.moves.all(move => move.left < 200))
}

// A2 and B1 swap places as their centers lose touch. C1 waits for them, and X1 for C1, so sending
// X1 home frees nobody.
const cut_off_swap: Str = """
  type pumper
  type brush
  center West
  center Mid
  center East
  longest-move 10
  station A in West
  station Z in West
  station B in Mid
  station C in East
  station X in East
  road A to B takes 10
  road Z to C takes 10
  road C to X takes 10
  engine A1 brush at A
  engine A2 brush at A
  engine B1 pumper at B
  engine C1 brush at C
  engine X1 pumper at X
  district Aton needs 2 pumper,brush at A
  district Wide needs 2 brush at A,Z
  district Bton wants 1 pumper,brush at B rank 1
  district Cton wants 1 pumper,brush at C rank 1
  fire F needs 1 brush at 5 past A from 10 to 60
  outage West Mid from 67 to 900
  station Y in West
  engine Y1 pumper at Y
  district Yard needs 1 pumper at A,Y
  service Y1 at 30 takes 40
  """

test "centers that are cut off from each other end their deadlock, once a third has begun to" {
  expect many_runs([cut_off_swap])[0].history.gaps[3].periods.last()
    == Period { start: 78, end: 91 }
}

// X1 is forced home from C at minute 78, but C1 isn't on its way there until 80. S1 is free by
// then. Returns its loans.
fn loans_of_s1(line: Str) -> List<Text> {
  spare = """
    station S in East
    road S to C takes 5
    engine S1 pumper at S
    service S1 at 0 takes 70
    """
  example([cut_off_swap, spare, line]).loans().departures().filter(loan => loan.starts_with("S1 "))
}

test "a district that a forced return leaves short waits for its own engine, and doesn't borrow" {
  expect loans_of_s1("") == []
}

test "after a forced return, a district stops waiting once it hears that its engine has gone to a fire" {
  expect loans_of_s1("fire G needs 1 brush at 5 past Z from 79 to 300") == ["S1 S>C 80"]
}

test "after a forced return, a district stops waiting once its engine has gone in for a service" {
  expect loans_of_s1("service C1 at 85 takes 200") == ["S1 S>C 91"]
}

test "after a forced return, a district stops waiting once its engine's center is out of touch" {
  expect loans_of_s1("outage West East from 78 to 900") == ["S1 S>C 89"]
}

// A2 and B1 swap places. If West misses the bulletin that shows it, only A2 is forced home, and
// Cton would like whichever engine that leaves Aton with to spare.
const lopsided_swap: Str = """
  type pumper
  type brush
  type tanker
  center West
  center East
  longest-move 10
  station A in West
  station B in East
  station C in West
  road A to B takes 10
  road A to C takes 10
  engine A1 pumper at A
  engine A2 pumper at A
  engine B1 tanker at B
  engine C1 brush at C
  district Aton needs 2 pumper,tanker at A
  district Bton wants 1 pumper,tanker at B rank 1
  district Cton wants 1 pumper,brush at C rank 2
  fire F needs 1 pumper at 5 past A from 10 to 60
  fire G needs 1 brush at 5 past C from 10 to 2000
  station Y in West
  engine Y1 tanker at Y
  district Yard needs 1 tanker at A,Y
  service Y1 at 30 takes 44
  """

test "a crew's forced return frees the one that covered for it, and no engine for a new loan" {
  expect many_runs([lopsided_swap]).all(run => run.forced_returns() <= 2)
}

test "each plan that's meant to deadlock still does" {
  (text, forced) = each(
    (two_centers, 3),
    (two_swaps, 3),
    (one_link_down, 1),
    (cut_off_swap, 4),
    (lopsided_swap, 2),
  )
  expect example([text]).forced_returns() == forced
}

test "crews come to rest, and get home, after small changes to the plans that deadlock" {
  set_time_limit(120s)
  check_neighbors(each(two_centers, two_swaps, one_link_down, cut_off_swap, lopsided_swap))
}

// Once A1 is back, B1 could go home and free C1. Only Mid hears enough to tell.
const hidden_returns: Str = """
  type pumper
  center West
  center Mid
  center East
  station A in West
  station B in East
  station C in East
  station M in Mid
  road A to B takes 10
  road B to C takes 10
  road A to M takes 5
  road M to C takes 15
  engine A1 pumper at A
  engine A2 pumper at A
  engine B1 pumper at B
  engine C1 pumper at C
  engine M1 pumper at M
  district Aton needs 2 pumper at A
  district Mton needs 1 pumper at M
  district Bton wants 1 pumper at B rank 1
  district Cton wants 1 pumper at C rank 2
  fire F needs 1 pumper at 5 past A from 10 to 60
  outage West East from 30 to 1000
  """

test "a relief isn't lent and sent back again and again, by centers that have heard different news" {
  expect many_runs([hidden_returns]).all(run => run.is_at_rest(200, 2000))
}

test "crews come to rest after small changes to a plan whose centers hear different news" {
  set_time_limit(120s)
  check_neighbors(hidden_returns)
}

// B1 would need two reliefs, a brush and a tanker, and whichever came first would be sent home.
const two_reliefs: Str = """
  type pumper
  type brush
  type tanker
  center Valley
  station A in Valley
  station B in Valley
  station C in Valley
  station D in Valley
  road A to B takes 10
  road C to B takes 20
  road D to B takes 20
  engine A1 pumper at A
  engine B1 pumper at B
  engine B2 brush at B
  engine B3 tanker at B
  engine C1 brush at C
  engine C2 brush at C
  engine D1 tanker at D
  engine D2 tanker at D
  district Aton needs 1 pumper at A
  district Grass needs 2 pumper,brush at B
  district Water needs 2 pumper,tanker at B
  fire F needs 1 pumper at 5 past A from 10 to 2000
  service B2 at 100 takes 60
  """

test "no relief is sent for an engine that would need two" {
  fire_instead = two_reliefs.replace(
    "service B2 at 100 takes 60",
    "fire G needs 1 brush at 10 past B from 100 to 160",
  )
  expect many_runs([each(two_reliefs, fire_instead)]).all(run => run.is_at_rest(300, 2000))
}

test "a gap doesn't wait for an engine that would need two reliefs, once another is free" {
  spare = """
    station E in Valley
    road E to A takes 10
    engine E1 pumper at E
    service E1 at 0 takes 600
    """
  expect many_runs([two_reliefs, spare])[0].history.gaps[0].periods
    == [Period { start: 10, end: 612 }]
}

// Aton's chain is P1, N1, T1 and S1. RU's would be the same, but for where S1 ends up.
const rival_chains: Str = """
  type pumper
  type brush
  type tanker
  center West
  center East
  longest-move 20
  longest-chain 4
  station A in West
  station N in West
  station P in West
  station Q in West
  station R in East
  station S in East
  station T in East
  station U in East
  road N to A takes 8
  road A to T takes 12
  road T to S takes 7
  road U to T takes 4
  road R to P takes 6
  road Q to R takes 6
  engine N1 brush at N
  engine A1 pumper at A
  engine A2 pumper at A
  engine R1 pumper at R
  engine P1 brush at P
  engine S1 pumper at S
  engine U1 pumper at U
  engine T1 brush at T
  engine Q1 brush at Q
  engine U2 tanker at U
  engine S2 pumper at S
  district RU wants 2 pumper at U,R rank 3
  district SU needs 3 pumper,brush,tanker at S,U
  district NQ needs 2 brush at N,Q
  district NPQ needs 2 brush at Q,P,N
  district ST needs 3 pumper,brush at S,T
  district Aton needs 2 pumper at A
  fire F needs 2 pumper at 5 past A from 208 to 2000
  service T1 at 214 takes 10
  """

test "a chain isn't begun again and again, when a lower gap wants the same engines" {
  expect many_runs([rival_chains]).all(run => run.is_at_rest(400, 2000))
}

// T1's relief is nearly there when U1 is due back. Without it, the chain would be begun again.
test "a held engine keeps its relief, while it's counting on engines that don't arrive together" {
  lines = [rival_chains, "engine R2 pumper at R", "service U1 at 208 takes 68"]
  expect example(lines).loans().departures().has("T1 T>S 275")
}

test "crews come to rest, and gaps are filled, after small changes to the plans that waste reliefs" {
  set_time_limit(120s)
  check_neighbors(each(two_reliefs, rival_chains, racing_chains, shared_district))
}

// Once B2 is back, at minute 36, only Water relies on B1.
test "a relief isn't sent so early that it would be spare" {
  plan = two_reliefs
    .replace("road D to B takes 20", "road D to B takes 2")
    .replace("Grass needs 2", "Grass needs 1")
    .replace("at 100 takes 60", "at 5 takes 30")
  history = many_runs([plan])[0].history
  expect history.moves.filter(audit.is_loan).map(move => move.left) == [33, 36]
}

// Aton and Uton can each be filled by a chain that ends with U2 and T1, but not both at once. They
// begin together, and U2 sets off for Uton's just as Aton's takes its other engines.
const racing_chains: Str = """
  type pumper
  type brush
  type tanker
  center West
  center East
  longest-move 20
  longest-chain 4
  station A in West
  station N in West
  station S in East
  station T in East
  station U in East
  road N to A takes 8
  road A to T takes 12
  road T to S takes 7
  road U to T takes 4
  road S to N takes 15
  engine N1 brush at N
  engine A1 pumper at A
  engine S1 pumper at S
  engine U1 pumper at U
  engine T1 brush at T
  engine U2 tanker at U
  engine S2 pumper at S
  district Ston needs 2 pumper,brush at S
  district Nton needs 1 brush at N
  district Uton wants 1 pumper at U rank 2
  district ST needs 3 pumper,brush,tanker at S,T
  district Aton needs 1 pumper at A
  fire F needs 2 pumper at 5 past A from 208 to 2000
  """

test "two chains that spoil each other don't begin together again and again" {
  for run in many_runs([racing_chains]) { run.check_lull(500, 2000) }
}

// The chain is U3, T1, N1 and S2. While U3 is on the road, it looks like a crew that ST could
// spare.
test "a chain can count on its own first link's arrival" {
  plan = racing_chains
    .replace("engine U1 pumper", "engine U3 tanker")
    .replace("district Uton wants 1 pumper at U rank 2", "")
    .replace("Ston needs 2", "Ston needs 1")
    .replace("ST needs 3", "ST needs 2")
  expect many_runs([plan])[0].history.moves.count(audit.is_loan) == 4
}

// C1 leaves Cton to relieve B1, and Cton would like D1. Towers can only do without both B1 and D1
// with E1, but E1 would be spare until B1 had gone.
const shared_district: Str = """
  type pumper
  type brush
  center Valley
  longest-move 20
  longest-chain 2
  station A in Valley
  station B in Valley
  station C in Valley
  station D in Valley
  station E in Valley
  road A to B takes 15
  road B to C takes 20
  road C to D takes 15
  road D to E takes 10
  engine A1 pumper at A
  engine B1 pumper at B
  engine C1 brush at C
  engine D1 pumper at D
  engine E1 pumper at E
  district Aton needs 1 pumper at A
  district Bton needs 1 pumper,brush at B
  district Cton wants 1 pumper,brush at C rank 1
  district Towers needs 1 pumper at B,D
  fire F needs 1 pumper at 5 past A from 10 to 2000
  """

test "an engine isn't lent from under another that's still waiting for its relief" {
  expect many_runs([shared_district]).all(run => run.history.moves.count(audit.is_loan) == 4)
}

// East can ask for H1 for Outskirts, or G1 for Eton. Asking for either spoils the offer of the
// other.
const shuttle: Str = """
  type pumper
  center North
  center South
  center Middle
  center Coast
  center East
  center West
  station A in North
  station C in Middle
  station D in Coast
  station E in East
  station F in West
  station G in South
  station H in Middle
  station I in Coast
  station J in East
  road A to C takes 15
  road C to D takes 7
  road D to E takes 12
  road C to F takes 12
  road E to G takes 8
  road G to H takes 7
  road H to I takes 7
  road H to J takes 5
  engine A1 pumper at A
  engine C1 pumper at C
  engine E1 pumper at E
  engine F1 pumper at F
  engine G1 pumper at G
  engine H1 pumper at H
  engine I1 pumper at I
  engine I2 pumper at I
  district Wide needs 2 pumper at C,H
  district Eton needs 1 pumper at E
  district Gton needs 1 pumper at G
  district Iton needs 1 pumper at I
  district Outskirts needs 1 pumper at J,E
  longest-move 9
  fire Brief needs 2 pumper at 13 past A from 19 to 116
  fire Long needs 2 pumper at 5 past D from 51 to 400
  """

test "a chain is finished though it spoils the offer of another" {
  example([shuttle]).check_lull(300, 400)
}
