// The owner's plans, each with the whole report that it should get over perfect links.
import ./network { Faults }
import ./plan_file
import ./report
import ./simulation

fn report_of(lines: [Str]) -> Text {
  plan = plan_file.parse(lines.join("\n"))
  report.render(plan, simulation.run(plan, Faults {}, 1))
}

const one_engine: Str = """
  type pumper
  center V
  station A in V
  engine E1 pumper at A
  fire First needs 1 pumper at 5 past A from 0 to 30
  """

const second_served: Str = """
  Moves
  engine  from         to           asked  left  arrived  confirmed  purpose
  E1      A            First fire       0     0        5          -  fight the fire
  E1      First fire   A                -    30       35         36  return
  E1      A            Second fire     36    36       41          -  fight the fire
  E1      Second fire  A                -   200      205        206  return

  Borrowed crews: none

  Fires
  fire    burned  engines  first in  last in
  First   0-30    1 of 1          5        5
  Third   20-200  0 of 1          -        -
  Second  10-200  1 of 1         41       41

  Districts: none

  Required districts were uncovered for 0 minutes in all.
  Messages: 12 sent, 0 lost, 0 repeated.
  The run ended at minute 206, with every crew at home.

  """

test "the fire that has waited longest gets the engine" {
  third = "fire Third needs 1 pumper at 5 past A from 20 to 200"
  second = "fire Second needs 1 pumper at 5 past A from 10 to 200"
  expect report_of([one_engine, third, second]) == second_served
}

const shed_served: Str = """
  Moves
  engine  from        to          asked  left  arrived  confirmed  purpose
  E1      A           First fire      0     0        5          -  fight the fire
  E1      First fire  A               -    30       35         36  return
  E1      A           Shed fire      36    36       41          -  fight the fire
  E1      Shed fire   A               -   200      205        206  return

  Borrowed crews: none

  Fires
  fire   burned  engines  first in  last in
  First  0-30    1 of 1          5        5
  Shed   10-200  1 of 1         41       41
  Barn   10-200  0 of 1          -        -

  Districts: none

  Required districts were uncovered for 0 minutes in all.
  Messages: 12 sent, 0 lost, 0 repeated.
  The run ended at minute 206, with every crew at home.

  """

test "fires that began together are served in the plan's order" {
  shed = "fire Shed needs 1 pumper at 5 past A from 10 to 200"
  barn = "fire Barn needs 1 pumper at 5 past A from 10 to 200"
  expect report_of([one_engine, shed, barn]) == shed_served
}

const deadlock_and_distant_fire: Str = """
  type pumper
  type brush
  center V
  station X in V
  station D in V
  station E in V
  station Z in V
  road X to D takes 25
  road D to E takes 10
  road E to Z takes 90
  engine X1 brush at X
  engine D1 brush at D
  engine E1 pumper at E
  engine Z1 pumper at Z
  district Scrub needs 1 brush at D,E
  district Eton needs 1 pumper,brush at E
  fire House needs 1 pumper at 5 past E from 10 to 100
  fire Big needs 1 pumper at 5 past Z from 0 to 4000
  """

const deadlock_ended: Str = """
  Moves
  engine  from        to          asked  left  arrived  confirmed  purpose
  Z1      Z           Big fire        0     0        5          -  fight the fire
  E1      E           House fire     10    10       15          -  fight the fire
  X1      X           D              10    10       35         36  cover Scrub, to free D1
  D1      D           E              10    36       46         47  cover Eton
  X1      D           X               -    47       72         73  return
  E1      House fire  E               -   100      105        106  return
  D1      E           D               -   107      117        118  return, to end a deadlock
  Z1      Big fire    Z               -  4000     4005       4006  return

  Borrowed crews
  engine  home  lent to  left  back  minutes away
  X1      X     D          10    73            63
  D1      D     E          36   118            82

  Fires
  fire   burned  engines  first in  last in
  House  10-100  1 of 1         15       15
  Big    0-4000  1 of 1          5        5

  Districts
  district  center  required  minutes uncovered  when
  Scrub     V       yes                      11  107-118
  Eton      V       yes                      37  10-47

  Required districts were uncovered for 48 minutes in all.
  Messages: 82 sent, 0 lost, 0 repeated.
  The run ended at minute 4006, with every crew at home.

  """

test "a distant fire doesn't keep a deadlocked crew from going home" {
  expect report_of([deadlock_and_distant_fire]) == deadlock_ended
}

const four_stations: Str = """
  type pumper
  center V
  station A in V
  station B in V
  station C in V
  station D in V
  road A to B takes 10
  road B to C takes 10
  road C to D takes 10
  engine A1 pumper at A
  engine B1 pumper at B
  engine D1 pumper at D
  district Aton needs 1 pumper at A
  fire Ridge needs 1 pumper at 5 past A from 10 to 600
  """

const midtown: Str = "district Midtown needs 1 pumper at B,C"

const relieved_at_c: Str = """
  Moves
  engine  from        to          asked  left  arrived  confirmed  purpose
  A1      A           Ridge fire     10    10       15          -  fight the fire
  D1      D           C              10    10       20         21  cover Midtown, to free B1
  B1      B           A              10    21       31         32  cover Aton
  A1      Ridge fire  A               -   600      605        606  return
  B1      A           B               -   606      616        617  return
  D1      C           D               -   617      627        628  return

  Borrowed crews
  engine  home  lent to  left  back  minutes away
  D1      D     C          10   628           618
  B1      B     A          21   617           596

  Fires
  fire   burned  engines  first in  last in
  Ridge  10-600  1 of 1         15       15

  Districts
  district  center  required  minutes uncovered  when
  Aton      V       yes                      22  10-32
  Midtown   V       yes                       0  -

  Required districts were uncovered for 22 minutes in all.
  Messages: 46 sent, 0 lost, 0 repeated.
  The run ended at minute 628, with every crew at home.

  """

// With the longer limit D1 could reach B too, but later.
test "a relief goes to whichever of the district's stations it can reach soonest" {
  expect report_of([four_stations, midtown, "longest-move {each(15, 20)}"]) == relieved_at_c
}

const relieved_at_b: Str = """
  Moves
  engine  from        to          asked  left  arrived  confirmed  purpose
  A1      A           Ridge fire     10    10       15          -  fight the fire
  D1      D           B              10    10       20         21  cover Midtown, to free B1
  B1      B           A              10    21       31         32  cover Aton
  A1      Ridge fire  A               -   600      605        606  return
  B1      A           B               -   606      616        617  return
  D1      B           D               -   617      627        628  return

  Borrowed crews
  engine  home  lent to  left  back  minutes away
  D1      D     B          10   628           618
  B1      B     A          21   617           596

  Fires
  fire   burned  engines  first in  last in
  Ridge  10-600  1 of 1         15       15

  Districts
  district  center  required  minutes uncovered  when
  Aton      V       yes                      22  10-32
  Midtown   V       yes                       0  -

  Required districts were uncovered for 22 minutes in all.
  Messages: 46 sent, 0 lost, 0 repeated.
  The run ended at minute 628, with every crew at home.

  """

test "on a tie, a relief goes to the held engine's own station" {
  lines = ["road B to D takes 10", midtown.replace("B,C", "C,B"), "longest-move 15"]
  expect report_of([four_stations, lines.join("\n")]) == relieved_at_b
}

const not_relieved: Str = """
  Moves
  engine  from        to          asked  left  arrived  confirmed  purpose
  A1      A           Ridge fire     10    10       15          -  fight the fire
  A1      Ridge fire  A               -   600      605        606  return

  Borrowed crews: none

  Fires
  fire   burned  engines  first in  last in
  Ridge  10-600  1 of 1         15       15

  Districts
  district  center  required  minutes uncovered  when
  Aton      V       yes                     596  10-606
  Midtown   V       yes                       0  -
  Bton      V       yes                       0  -

  Required districts were uncovered for 596 minutes in all.
  Messages: 6 sent, 0 lost, 0 repeated.
  The run ended at minute 606, with every crew at home.

  """

test "a relief doesn't go where one of the held engine's districts wouldn't count it" {
  bton = "district Bton needs 1 pumper at B"
  expect report_of([four_stations, midtown, bton, "longest-move 15"]) == not_relieved
}

test "each rank that the plan uses has a total, in order" {
  report = report_of([
    one_engine,
    "district Heath wants 1 pumper at A rank 3",
    "district Moor wants 1 pumper at A rank 3",
    "district Park wants 1 pumper at A rank 1",
    "district Verge wants 1 pumper at A",
  ])
  expect report.contains("""
    Heath     V       rank 3                   36  0-36
    Moor      V       rank 3                   36  0-36
    Park      V       rank 1                   36  0-36
    Verge     V       no                       36  0-36

    Required districts were uncovered for 0 minutes in all.
    Rank 1 districts were uncovered for 36 minutes in all.
    Rank 3 districts were uncovered for 72 minutes in all.
    Messages:
    """)
}
