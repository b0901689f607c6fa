// The owner's plans, each with the whole report that it should get over perfect links.
import ./network { Faults }
import ./plan_file
import ./report
import ./simulation

fn report_of(lines: [Str]) -> Text {
  plan = plan_file.parse(lines.join("\n"))
  report.render(plan, simulation.run(plan, Faults {}, 1))
}

const one_engine: Str = """
  type pumper
  center V
  station A in V
  engine E1 pumper at A
  fire First needs 1 pumper at 5 past A from 0 to 30
  """

const second_served: Str = """
  Moves
  engine  from         to           asked  left  arrived  confirmed  purpose
  E1      A            First fire       0     0        5          -  fight the fire
  E1      First fire   A                -    30       35         36  return
  E1      A            Second fire     36    36       41          -  fight the fire
  E1      Second fire  A                -   200      205        206  return

  Borrowed crews: none

  Fires
  fire    burned  engines  first in  last in
  First   0-30    1 of 1          5        5
  Third   20-200  0 of 1          -        -
  Second  10-200  1 of 1         41       41

  Districts: none

  Required districts were uncovered for 0 minutes in all.
  Messages: 12 sent, 0 lost, 0 repeated.
  The run ended at minute 206, with every crew at home.

  """

test "the fire that has waited longest gets the engine" {
  third = "fire Third needs 1 pumper at 5 past A from 20 to 200"
  second = "fire Second needs 1 pumper at 5 past A from 10 to 200"
  expect report_of([one_engine, third, second]) == second_served
}

const shed_served: Str = """
  Moves
  engine  from        to          asked  left  arrived  confirmed  purpose
  E1      A           First fire      0     0        5          -  fight the fire
  E1      First fire  A               -    30       35         36  return
  E1      A           Shed fire      36    36       41          -  fight the fire
  E1      Shed fire   A               -   200      205        206  return

  Borrowed crews: none

  Fires
  fire   burned  engines  first in  last in
  First  0-30    1 of 1          5        5
  Shed   10-200  1 of 1         41       41
  Barn   10-200  0 of 1          -        -

  Districts: none

  Required districts were uncovered for 0 minutes in all.
  Messages: 12 sent, 0 lost, 0 repeated.
  The run ended at minute 206, with every crew at home.

  """

test "fires that began together are served in the plan's order" {
  shed = "fire Shed needs 1 pumper at 5 past A from 10 to 200"
  barn = "fire Barn needs 1 pumper at 5 past A from 10 to 200"
  expect report_of([one_engine, shed, barn]) == shed_served
}

const deadlock_and_distant_fire: Str = """
  type pumper
  type brush
  center V
  station X in V
  station D in V
  station E in V
  station Z in V
  road X to D takes 25
  road D to E takes 10
  road E to Z takes 90
  engine X1 brush at X
  engine D1 brush at D
  engine E1 pumper at E
  engine Z1 pumper at Z
  district Scrub needs 1 brush at D,E
  district Eton needs 1 pumper,brush at E
  fire House needs 1 pumper at 5 past E from 10 to 100
  fire Big needs 1 pumper at 5 past Z from 0 to 4000
  """

const deadlock_ended: Str = """
  Moves
  engine  from        to          asked  left  arrived  confirmed  purpose
  Z1      Z           Big fire        0     0        5          -  fight the fire
  E1      E           House fire     10    10       15          -  fight the fire
  X1      X           D              10    10       35         36  cover Scrub, to free D1
  D1      D           E              10    36       46         47  cover Eton
  X1      D           X               -    47       72         73  return
  E1      House fire  E               -   100      105        106  return
  D1      E           D               -   107      117        118  return, to end a deadlock
  Z1      Big fire    Z               -  4000     4005       4006  return

  Borrowed crews
  engine  home  lent to  left  back  minutes away
  X1      X     D          10    73            63
  D1      D     E          36   118            82

  Fires
  fire   burned  engines  first in  last in
  House  10-100  1 of 1         15       15
  Big    0-4000  1 of 1          5        5

  Districts
  district  center  required  minutes uncovered  when
  Scrub     V       yes                      11  107-118
  Eton      V       yes                      37  10-47

  Required districts were uncovered for 48 minutes in all.
  Messages: 82 sent, 0 lost, 0 repeated.
  The run ended at minute 4006, with every crew at home.

  """

test "a distant fire doesn't keep a deadlocked crew from going home" {
  expect report_of([deadlock_and_distant_fire]) == deadlock_ended
}

const four_stations: Str = """
  type pumper
  center V
  station A in V
  station B in V
  station C in V
  station D in V
  road A to B takes 10
  road B to C takes 10
  road C to D takes 10
  engine A1 pumper at A
  engine B1 pumper at B
  engine D1 pumper at D
  district Aton needs 1 pumper at A
  fire Ridge needs 1 pumper at 5 past A from 10 to 600
  """

const midtown: Str = "district Midtown needs 1 pumper at B,C"

const relieved_at_c: Str = """
  Moves
  engine  from        to          asked  left  arrived  confirmed  purpose
  A1      A           Ridge fire     10    10       15          -  fight the fire
  D1      D           C              10    10       20         21  cover Midtown, to free B1
  B1      B           A              10    21       31         32  cover Aton
  A1      Ridge fire  A               -   600      605        606  return
  B1      A           B               -   606      616        617  return
  D1      C           D               -   617      627        628  return

  Borrowed crews
  engine  home  lent to  left  back  minutes away
  D1      D     C          10   628           618
  B1      B     A          21   617           596

  Fires
  fire   burned  engines  first in  last in
  Ridge  10-600  1 of 1         15       15

  Districts
  district  center  required  minutes uncovered  when
  Aton      V       yes                      22  10-32
  Midtown   V       yes                       0  -

  Required districts were uncovered for 22 minutes in all.
  Messages: 46 sent, 0 lost, 0 repeated.
  The run ended at minute 628, with every crew at home.

  """

// With the longer limit D1 could reach B too, but later.
test "a relief goes to whichever of the district's stations it can reach soonest" {
  expect report_of([four_stations, midtown, "longest-move {each(15, 20)}"]) == relieved_at_c
}

const relieved_at_b: Str = """
  Moves
  engine  from        to          asked  left  arrived  confirmed  purpose
  A1      A           Ridge fire     10    10       15          -  fight the fire
  D1      D           B              10    10       20         21  cover Midtown, to free B1
  B1      B           A              10    21       31         32  cover Aton
  A1      Ridge fire  A               -   600      605        606  return
  B1      A           B               -   606      616        617  return
  D1      B           D               -   617      627        628  return

  Borrowed crews
  engine  home  lent to  left  back  minutes away
  D1      D     B          10   628           618
  B1      B     A          21   617           596

  Fires
  fire   burned  engines  first in  last in
  Ridge  10-600  1 of 1         15       15

  Districts
  district  center  required  minutes uncovered  when
  Aton      V       yes                      22  10-32
  Midtown   V       yes                       0  -

  Required districts were uncovered for 22 minutes in all.
  Messages: 46 sent, 0 lost, 0 repeated.
  The run ended at minute 628, with every crew at home.

  """

test "on a tie, a relief goes to the held engine's own station" {
  lines = ["road B to D takes 10", midtown.replace("B,C", "C,B"), "longest-move 15"]
  expect report_of([four_stations, lines.join("\n")]) == relieved_at_b
}

const not_relieved: Str = """
  Moves
  engine  from        to          asked  left  arrived  confirmed  purpose
  A1      A           Ridge fire     10    10       15          -  fight the fire
  A1      Ridge fire  A               -   600      605        606  return

  Borrowed crews: none

  Fires
  fire   burned  engines  first in  last in
  Ridge  10-600  1 of 1         15       15

  Districts
  district  center  required  minutes uncovered  when
  Aton      V       yes                     596  10-606
  Midtown   V       yes                       0  -
  Bton      V       yes                       0  -

  Required districts were uncovered for 596 minutes in all.
  Messages: 6 sent, 0 lost, 0 repeated.
  The run ended at minute 606, with every crew at home.

  """

test "a relief doesn't go where one of the held engine's districts wouldn't count it" {
  bton = "district Bton needs 1 pumper at B"
  expect report_of([four_stations, midtown, bton, "longest-move 15"]) == not_relieved
}

test "each rank that the plan uses has a total, in order" {
  report = report_of([
    one_engine,
    "district Heath wants 1 pumper at A rank 3",
    "district Moor wants 1 pumper at A rank 3",
    "district Park wants 1 pumper at A rank 1",
    "district Verge wants 1 pumper at A",
  ])
  expect report.contains("""
    Heath     V       rank 3                   36  0-36
    Moor      V       rank 3                   36  0-36
    Park      V       rank 1                   36  0-36
    Verge     V       no                       36  0-36

    Required districts were uncovered for 0 minutes in all.
    Rank 1 districts were uncovered for 36 minutes in all.
    Rank 3 districts were uncovered for 72 minutes in all.
    Messages:
    """)
}

const down_the_ranks: Str = """
  type pumper
  center V
  station A in V
  station B in V
  station C in V
  road A to B takes 10
  road B to C takes 10
  engine A1 pumper at A
  engine B1 pumper at B
  engine C1 pumper at C
  district Aton needs 1 pumper at A
  district Bton wants 1 pumper at B rank 1
  district Park wants 1 pumper at C
  longest-move 15
  fire Ridge needs 1 pumper at 5 past A from 10 to 100
  """

const down_the_ranks_report: Str = """
  Moves
  engine  from        to          asked  left  arrived  confirmed  purpose
  A1      A           Ridge fire     10    10       15          -  fight the fire
  B1      B           A              10    10       20         21  cover Aton
  C1      C           B              10    10       20         21  cover Bton
  A1      Ridge fire  A               -   100      105        106  return
  B1      A           B               -   106      116        117  return
  C1      B           C               -   117      127        128  return

  Borrowed crews
  engine  home  lent to  left  back  minutes away
  B1      B     A          10   117           107
  C1      C     B          10   128           118

  Fires
  fire   burned  engines  first in  last in
  Ridge  10-100  1 of 1         15       15

  Districts
  district  center  required  minutes uncovered  when
  Aton      V       yes                      11  10-21
  Bton      V       rank 1                   11  10-21
  Park      V       no                      118  10-128

  Required districts were uncovered for 11 minutes in all.
  Rank 1 districts were uncovered for 11 minutes in all.
  Messages: 46 sent, 0 lost, 0 repeated.
  The run ended at minute 128, with every crew at home.

  """

test "a move leaves a lower district at once, and that one borrows in the same minute" {
  expect report_of([down_the_ranks]) == down_the_ranks_report
}

const same_rank: Str = """
  type pumper
  center V
  station A in V
  station B in V
  station C in V
  road A to B takes 10
  road B to C takes 10
  engine A1 pumper at A
  engine B1 pumper at B
  engine C1 pumper at C
  district Aton wants 1 pumper at A rank 2
  district Bton wants 1 pumper at B rank 2
  district Cton wants 1 pumper at C rank 3
  longest-move 15
  fire Ridge needs 1 pumper at 5 past A from 10 to 100
  """

const same_rank_report: Str = """
  Moves
  engine  from        to          asked  left  arrived  confirmed  purpose
  A1      A           Ridge fire     10    10       15          -  fight the fire
  C1      C           B              10    10       20         21  cover Bton, to free B1
  B1      B           A              10    21       31         32  cover Aton
  A1      Ridge fire  A               -   100      105        106  return
  B1      A           B               -   106      116        117  return
  C1      B           C               -   117      127        128  return

  Borrowed crews
  engine  home  lent to  left  back  minutes away
  C1      C     B          10   128           118
  B1      B     A          21   117            96

  Fires
  fire   burned  engines  first in  last in
  Ridge  10-100  1 of 1         15       15

  Districts
  district  center  required  minutes uncovered  when
  Aton      V       rank 2                   22  10-32
  Bton      V       rank 2                    0  -
  Cton      V       rank 3                  118  10-128

  Required districts were uncovered for 0 minutes in all.
  Rank 2 districts were uncovered for 22 minutes in all.
  Rank 3 districts were uncovered for 118 minutes in all.
  Messages: 46 sent, 0 lost, 0 repeated.
  The run ended at minute 128, with every crew at home.

  """

test "a district of the move's rank holds its engine for a relief" {
  expect report_of([same_rank]) == same_rank_report
}

const higher_first: Str = """
  type pumper
  center V
  station A in V
  station S in V
  station B in V
  station C in V
  road A to S takes 10
  road S to B takes 10
  road A to C takes 10
  engine A1 pumper at A
  engine S1 pumper at S
  engine B1 pumper at B
  engine C1 pumper at C
  district Aton wants 1 pumper at A rank 3
  district Bton wants 1 pumper at B rank 1
  district Cton wants 1 pumper at C rank 2
  longest-move 15
  fire Ridge needs 1 pumper at 5 past A from 10 to 100
  fire Barn needs 1 pumper at 5 past B from 10 to 200
  """

const higher_first_report: Str = """
  Moves
  engine  from        to          asked  left  arrived  confirmed  purpose
  A1      A           Ridge fire     10    10       15          -  fight the fire
  B1      B           Barn fire      10    10       15          -  fight the fire
  S1      S           B              10    10       20         21  cover Bton
  A1      Ridge fire  A               -   100      105        106  return
  B1      Barn fire   B               -   200      205        206  return
  S1      B           S               -   206      216        217  return

  Borrowed crews
  engine  home  lent to  left  back  minutes away
  S1      S     B          10   217           207

  Fires
  fire   burned  engines  first in  last in
  Ridge  10-100  1 of 1         15       15
  Barn   10-200  1 of 1         15       15

  Districts
  district  center  required  minutes uncovered  when
  Aton      V       rank 3                   96  10-106
  Bton      V       rank 1                   11  10-21
  Cton      V       rank 2                    0  -

  Required districts were uncovered for 0 minutes in all.
  Rank 1 districts were uncovered for 11 minutes in all.
  Rank 2 districts were uncovered for 0 minutes in all.
  Rank 3 districts were uncovered for 96 minutes in all.
  Messages: 32 sent, 0 lost, 0 repeated.
  The run ended at minute 217, with every crew at home.

  """

test "a center sees to its higher gap first" {
  expect report_of([higher_first]) == higher_first_report
}

const given_up: Str = """
  type pumper
  center West
  center East
  station A in West
  station B in West
  station C in West
  station E in East
  road A to B takes 10
  road B to C takes 12
  road B to E takes 10
  engine A1 pumper at A
  engine B1 pumper at B
  engine C1 pumper at C
  engine E1 pumper at E
  district Aton wants 1 pumper at A rank 2
  district Bton wants 1 pumper at B rank 2
  district Eton needs 1 pumper at E
  longest-move 15
  fire Ridge needs 1 pumper at 5 past A from 10 to 100
  fire Barn needs 1 pumper at 5 past E from 14 to 100
  """

const given_up_report: Str = """
  Moves
  engine  from        to          asked  left  arrived  confirmed  purpose
  A1      A           Ridge fire     10    10       15          -  fight the fire
  C1      C           B              10    10       22         23  cover Bton, to free B1
  E1      E           Barn fire      14    14       19          -  fight the fire
  B1      B           E              14    15       25         26  cover Eton
  A1      Ridge fire  A               -   100      105        106  return
  E1      Barn fire   E               -   100      105        106  return
  B1      E           B               -   106      116        117  return
  C1      B           C               -   117      129        130  return

  Borrowed crews
  engine  home  lent to  left  back  minutes away
  C1      C     B          10   130           120
  B1      B     E          15   117           102

  Fires
  fire   burned  engines  first in  last in
  Ridge  10-100  1 of 1         15       15
  Barn   14-100  1 of 1         19       19

  Districts
  district  center  required  minutes uncovered  when
  Aton      West    rank 2                   96  10-106
  Bton      West    rank 2                    8  15-23
  Eton      East    yes                      12  14-26

  Required districts were uncovered for 12 minutes in all.
  Rank 2 districts were uncovered for 104 minutes in all.
  Messages: 318 sent, 0 lost, 0 repeated.
  The run ended at minute 130, with every crew at home.

  """

test "an engine that's held for a lower gap is given up to another center's higher one" {
  expect report_of([given_up]) == given_up_report
}

const lent_on: Str = """
  type pumper
  center V
  station A in V
  station S in V
  station B in V
  station C in V
  station D in V
  road A to S takes 10
  road S to B takes 10
  road B to C takes 12
  road C to D takes 12
  engine A1 pumper at A
  engine S1 pumper at S
  engine B1 pumper at B
  engine C1 pumper at C
  engine D1 pumper at D
  district Aton wants 1 pumper at A rank 1
  district Bton needs 1 pumper at B
  district Cton needs 1 pumper at C
  longest-move 15
  fire Ridge needs 1 pumper at 5 past A from 10 to 200
  fire Barn needs 1 pumper at 5 past B from 50 to 100
  """

const lent_on_report: Str = """
  Moves
  engine  from        to          asked  left  arrived  confirmed  purpose
  A1      A           Ridge fire     10    10       15          -  fight the fire
  S1      S           A              10    10       20         21  cover Aton
  B1      B           Barn fire      50    50       55          -  fight the fire
  S1      A           B              50    50       70         71  cover Bton
  B1      Barn fire   B               -   100      105        106  return
  S1      B           S               -   106      116        117  return
  S1      S           A             117   117      127        128  cover Aton
  A1      Ridge fire  A               -   200      205        206  return
  S1      A           S               -   206      216        217  return

  Borrowed crews
  engine  home  lent to  left  back  minutes away
  S1      S     A,B        10   117           107
  S1      S     A         117   217           100

  Fires
  fire   burned  engines  first in  last in
  Ridge  10-200  1 of 1         15       15
  Barn   50-100  1 of 1         55       55

  Districts
  district  center  required  minutes uncovered  when
  Aton      V       rank 1                   89  10-21, 50-128
  Bton      V       yes                      21  50-71
  Cton      V       yes                       0  -

  Required districts were uncovered for 21 minutes in all.
  Rank 1 districts were uncovered for 89 minutes in all.
  Messages: 72 sent, 0 lost, 0 repeated.
  The run ended at minute 217, with every crew at home.

  """

test "a crew is lent on by a long drive, and nothing is borrowed in its place" {
  expect report_of([lent_on]) == lent_on_report
}

const lent_home: Str = """
  type pumper
  center V
  station A in V
  station B in V
  road A to B takes 10
  engine A1 pumper at A
  engine B1 pumper at B
  engine B2 pumper at B
  district Aton wants 1 pumper at A rank 3
  district Bton wants 1 pumper at B rank 2
  longest-move 15
  fire Ridge needs 1 pumper at 5 past A from 10 to 80
  fire Barn needs 1 pumper at 5 past B from 50 to 100
  """

const lent_home_report: Str = """
  Moves
  engine  from        to          asked  left  arrived  confirmed  purpose
  A1      A           Ridge fire     10    10       15          -  fight the fire
  B1      B           A              10    10       20         21  cover Aton
  B2      B           Barn fire      50    50       55          -  fight the fire
  B1      A           B              50    50       60         61  cover Bton
  A1      Ridge fire  A               -    80       85         86  return
  B2      Barn fire   B               -   100      105        106  return

  Borrowed crews
  engine  home  lent to  left  back  minutes away
  B1      B     A          10    61            51

  Fires
  fire   burned  engines  first in  last in
  Ridge  10-80   1 of 1         15       15
  Barn   50-100  1 of 1         55       55

  Districts
  district  center  required  minutes uncovered  when
  Aton      V       rank 3                   47  10-21, 50-86
  Bton      V       rank 2                   11  50-61

  Required districts were uncovered for 0 minutes in all.
  Rank 2 districts were uncovered for 11 minutes in all.
  Rank 3 districts were uncovered for 47 minutes in all.
  Messages: 32 sent, 0 lost, 0 repeated.
  The run ended at minute 106, with every crew at home.

  """

test "a crew that's lent on to its home ends its loan" {
  expect report_of([lent_home]) == lent_home_report
}

const out_of_reach: Str = """
  type pumper
  center V
  station C in V
  station S in V
  station A in V
  station B in V
  road C to S takes 10
  road S to A takes 10
  road A to B takes 10
  engine C1 pumper at C
  engine S1 pumper at S
  engine A1 pumper at A
  engine B1 pumper at B
  district Aton wants 1 pumper at A rank 3
  district Bton needs 1 pumper at B
  district Cton wants 1 pumper at C rank 3
  longest-move 15
  fire Ridge needs 1 pumper at 5 past A from 10 to 200
  fire Barn needs 1 pumper at 5 past B from 50 to 100
  fire Shed needs 1 pumper at 5 past C from 60 to 110
  """

const out_of_reach_report: Str = """
  Moves
  engine  from        to          asked  left  arrived  confirmed  purpose
  A1      A           Ridge fire     10    10       15          -  fight the fire
  S1      S           A              10    10       20         21  cover Aton
  B1      B           Barn fire      50    50       55          -  fight the fire
  C1      C           Shed fire      60    60       65          -  fight the fire
  B1      Barn fire   B               -   100      105        106  return
  C1      Shed fire   C               -   110      115        116  return
  A1      Ridge fire  A               -   200      205        206  return
  S1      A           S               -   206      216        217  return

  Borrowed crews
  engine  home  lent to  left  back  minutes away
  S1      S     A          10   217           207

  Fires
  fire   burned  engines  first in  last in
  Ridge  10-200  1 of 1         15       15
  Barn   50-100  1 of 1         55       55
  Shed   60-110  1 of 1         65       65

  Districts
  district  center  required  minutes uncovered  when
  Aton      V       rank 3                   11  10-21
  Bton      V       yes                      56  50-106
  Cton      V       rank 3                   56  60-116

  Required districts were uncovered for 56 minutes in all.
  Rank 3 districts were uncovered for 67 minutes in all.
  Messages: 38 sent, 0 lost, 0 repeated.
  The run ended at minute 217, with every crew at home.

  """

test "a crew isn't lent on beyond the reach of its home, or within a rank" {
  expect report_of([out_of_reach]) == out_of_reach_report
}

const mended_chain_report: Str = """
  Moves
  engine  from    to      asked  left  arrived  confirmed  purpose
  A1      A       F fire     10    10       15          -  fight the fire
  E1      E       D          10    10       20         21  cover Dton, to free D1
  D1      D       C          10    21       31         32  cover Cton, to free C1
  C1      C       B          10    32       42         43  cover Near, to free B1
  B1      B       A          10    43       53         54  cover Aton
  A1      F fire  A           -   300      305        306  return
  B1      A       B           -   306      316        317  return
  C1      B       C           -   317      327        328  return
  D1      C       D           -   328      338        339  return
  E1      D       E           -   339      349        350  return

  Borrowed crews
  engine  home  lent to  left  back  minutes away
  E1      E     D          10   350           340
  D1      D     C          21   339           318
  C1      C     B          32   328           296
  B1      B     A          43   317           274

  Fires
  fire  burned  engines  first in  last in
  F     10-300  1 of 1         15       15

  Districts
  district  center  required  minutes uncovered  when
  Aton      West    yes                      44  10-54
  Bton      West    no                        0  -
  Cton      West    yes                       0  -
  Dton      West    yes                       0  -
  Wide      West    yes                       0  -
  Near      West    yes                       0  -

  Required districts were uncovered for 44 minutes in all.
  Messages: 86 sent, 0 lost, 0 repeated.
  The run ended at minute 350, with every crew at home.

  """

test "without ranks too, a chain keeps a relief that seems of no use for a while" {
  plan = """
    type pumper
    center West
    station A in West
    station B in West
    station C in West
    station D in West
    station E in West
    road A to B takes 10
    road B to C takes 10
    road C to D takes 10
    road D to E takes 10
    engine A1 pumper at A
    engine B1 pumper at B
    engine C1 pumper at C
    engine D1 pumper at D
    engine E1 pumper at E
    district Aton needs 1 pumper at A
    district Bton wants 1 pumper at B
    district Cton needs 1 pumper at C
    district Dton needs 1 pumper at D
    district Wide needs 2 pumper at B,C
    district Near needs 2 pumper at B,D
    longest-move 10
    longest-chain 4
    fire F needs 1 pumper at 5 past A from 10 to 300
    """
  expect report_of([plan]) == mended_chain_report
}

const one_service_report: Str = """
  Moves
  engine  from  to  asked  left  arrived  confirmed  purpose
  A1      A     A     100   100      160        161  service
  B1      B     A     100   100      110        111  cover Aton
  B1      A     B       -   161      171        172  return

  Borrowed crews
  engine  home  lent to  left  back  minutes away
  B1      B     A         100   172            72

  Fires: none

  Districts
  district  center  required  minutes uncovered  when
  Aton      Valley  yes                      11  100-111

  Required districts were uncovered for 11 minutes in all.
  Messages: 80 sent, 0 lost, 0 repeated.
  The run ended at minute 172, with every crew at home.

  """

test "a center borrows for an engine that's being serviced, from that minute" {
  plan = """
    type pumper
    center Valley
    station A in Valley
    station B in Valley
    road A to B takes 10
    engine A1 pumper at A
    engine B1 pumper at B
    district Aton needs 1 pumper at A
    longest-move 15
    service A1 at 100 takes 60
    """
  expect report_of([plan]) == one_service_report
}

const short_service_report: Str = """
  Moves
  engine  from  to  asked  left  arrived  confirmed  purpose
  A1      A     A      20    20       35         36  service
  A1      A     A     100   100      116        117  service
  B1      B     A     100   100      110        111  cover Aton
  B1      A     B       -   117      127        128  return

  Borrowed crews
  engine  home  lent to  left  back  minutes away
  B1      B     A         100   128            28

  Fires: none

  Districts
  district  center  required  minutes uncovered  when
  Aton      Valley  yes                      27  20-36, 100-111

  Required districts were uncovered for 27 minutes in all.
  Messages: 51 sent, 0 lost, 0 repeated.
  The run ended at minute 128, with every crew at home.

  """

test "nothing is borrowed for a service that's no longer than the longest move" {
  plan = """
    type pumper
    center Valley
    station A in Valley
    station B in Valley
    road A to B takes 10
    engine A1 pumper at A
    engine B1 pumper at B
    district Aton needs 1 pumper at A
    longest-move 15
    service A1 at 100 takes 16
    service A1 at 20 takes 15
    """
  expect report_of([plan]) == short_service_report
}

const late_service_report: Str = """
  Moves
  engine  from    to      asked  left  arrived  confirmed  purpose
  A1      A       F fire     10    10       15          -  fight the fire
  B1      B       A          10    10       20         21  cover Aton
  A1      F fire  A           -   150      155        156  return
  A1      A       A         100   156      216        217  service
  B1      A       B           -   217      227        228  return

  Borrowed crews
  engine  home  lent to  left  back  minutes away
  B1      B     A          10   228           218

  Fires
  fire  burned  engines  first in  last in
  F     10-150  1 of 1         15       15

  Districts
  district  center  required  minutes uncovered  when
  Aton      Valley  yes                      11  10-21

  Required districts were uncovered for 11 minutes in all.
  Messages: 86 sent, 0 lost, 0 repeated.
  The run ended at minute 228, with every crew at home.

  """

test "an engine at a fire finishes that before its service" {
  plan = """
    type pumper
    center Valley
    station A in Valley
    station B in Valley
    road A to B takes 10
    engine A1 pumper at A
    engine B1 pumper at B
    district Aton needs 1 pumper at A
    longest-move 15
    fire F needs 1 pumper at 5 past A from 10 to 150
    service A1 at 100 takes 60
    """
  expect report_of([plan]) == late_service_report
}

const service_first_report: Str = """
  Moves
  engine  from    to      asked  left  arrived  confirmed  purpose
  A1      A       A         100   100      160        161  service
  B1      B       F fire    100   100      113          -  fight the fire
  C1      C       A         100   100      112        113  cover Aton
  B1      F fire  B           -   130      143        144  return
  C1      A       C           -   161      173        174  return

  Borrowed crews
  engine  home  lent to  left  back  minutes away
  C1      C     A         100   174            74

  Fires
  fire  burned   engines  first in  last in
  F     100-130  1 of 1        113      113

  Districts
  district  center  required  minutes uncovered  when
  Aton      Valley  yes                      13  100-113

  Required districts were uncovered for 13 minutes in all.
  Messages: 98 sent, 0 lost, 0 repeated.
  The run ended at minute 174, with every crew at home.

  """

test "a service comes before a fire that begins in the same minute" {
  plan = """
    type pumper
    center Valley
    station A in Valley
    station B in Valley
    station C in Valley
    road A to B takes 8
    road A to C takes 12
    engine A1 pumper at A
    engine B1 pumper at B
    engine C1 pumper at C
    district Aton needs 1 pumper at A
    longest-move 15
    fire F needs 1 pumper at 5 past A from 100 to 130
    service A1 at 100 takes 60
    """
  expect report_of([plan]) == service_first_report
}

const service_chain_report: Str = """
  Moves
  engine  from  to  asked  left  arrived  confirmed  purpose
  A1      A     A      50    50      170        171  service
  C1      C     B      51    51       62         63  cover Bton, to free B1
  B1      B     A      50    63       73         74  cover Aton
  B1      A     B       -   171      181        182  return
  C1      B     C       -   182      193        194  return
  B1      B     B     300   300      310        311  service

  Borrowed crews
  engine  home  lent to  left  back  minutes away
  C1      C     B          51   194           143
  B1      B     A          63   182           119

  Fires: none

  Districts
  district  center  required  minutes uncovered  when
  Aton      Hills   rank 1                   24  50-74
  Bton      Valley  yes                      11  300-311

  Required districts were uncovered for 11 minutes in all.
  Rank 1 districts were uncovered for 24 minutes in all.
  Messages: 796 sent, 0 lost, 0 repeated.
  The run ended at minute 311, with every crew at home.

  """

test "a service's gap is filled by a chain, and a service waits for no relief" {
  plan = """
    type pumper
    type brush
    center Hills
    center Valley
    station A in Hills
    station B in Valley
    station C in Valley
    road A to B takes 10
    road B to C takes 11
    engine A1 brush at A
    engine B1 pumper at B
    engine C1 pumper at C
    district Aton wants 1 pumper,brush at A rank 1
    district Bton needs 1 pumper at B
    longest-move 15
    service A1 at 50 takes 120
    service B1 at 300 takes 10
    """
  expect report_of([plan]) == service_chain_report
}

const services_in_order_report: Str = """
  Moves
  engine  from  to  asked  left  arrived  confirmed  purpose
  A1      A     A      20    20       60         61  service
  A1      A     A      30    61       86         87  service
  A1      A     A      30    87       92         93  service

  Borrowed crews: none

  Fires: none

  Districts
  district  center  required  minutes uncovered  when
  Park      Hills   no                       73  20-93

  Required districts were uncovered for 0 minutes in all.
  Messages: 70 sent, 0 lost, 0 repeated.
  The run ended at minute 93, with every crew at home.

  """

test "an engine's services are done as they're due, and on a tie in the plan's order" {
  plan = """
    type brush
    center Hills
    station A in Hills
    engine A1 brush at A
    district Park wants 1 brush at A
    service A1 at 30 takes 25
    service A1 at 30 takes 5
    service A1 at 20 takes 40
    """
  expect report_of([plan]) == services_in_order_report
}

const hidden_promises: Str = """
  type pumper
  center Valley
  center Hills
  station A in Valley
  station Camp in Valley
  station B in Hills
  road A to Camp takes 20
  road B to Camp takes 10
  engine A1 pumper at A
  engine B1 pumper at B
  engine B2 pumper at B
  district Aton needs 1 pumper at A
  fire F needs 2 pumper at 5 past Camp from 10 to 600
  outage Valley Hills from 11 to 600
  """

const turned_back_once: Str = """
  Moves
  engine  from    to      asked  left  arrived  confirmed  purpose
  B1      B       F fire     10    11       26          -  fight the fire
  B2      B       F fire     10    11       26          -  fight the fire
  A1      A       F fire     22    22       47          -  fight the fire
  A1      F fire  A           -    47       72         73  return, not needed
  B1      F fire  B           -   600      615        616  return
  B2      F fire  B           -   600      615        616  return

  Borrowed crews: none

  Fires
  fire  burned  engines  first in  last in
  F     10-600  2 of 2         26       26

  Districts
  district  center  required  minutes uncovered  when
  Aton      Valley  yes                      51  22-73

  Required districts were uncovered for 51 minutes in all.
  Messages: 1,292 sent, 1,178 lost, 0 repeated.
  The run ended at minute 616, with every crew at home.

  """

test "an engine isn't sent again to a fire that has turned it back" {
  expect report_of([hidden_promises]) == turned_back_once
}

const lent_and_turned_back_once: Str = """
  Moves
  engine  from    to      asked  left  arrived  confirmed  purpose
  B1      B       F fire     10    11       26          -  fight the fire
  B2      B       F fire     10    11       26          -  fight the fire
  A1      A       F fire     22    23       48          -  fight the fire
  A1      F fire  A           -    48       73         74  return, not needed
  B1      F fire  B           -   600      615        616  return
  B2      F fire  B           -   600      615        616  return

  Borrowed crews: none

  Fires
  fire  burned  engines  first in  last in
  F     10-600  2 of 2         26       26

  Districts
  district  center  required  minutes uncovered  when
  Aton      Plains  yes                      51  23-74

  Required districts were uncovered for 51 minutes in all.
  Messages: 3,760 sent, 1,178 lost, 0 repeated.
  The run ended at minute 616, with every crew at home.

  """

test "nor is another center's engine" {
  plan = hidden_promises.replace("station A in Valley", "center Plains\nstation A in Plains")
  expect report_of([plan]) == lent_and_turned_back_once
}

const turned_back_and_used: Str = """
  Moves
  engine  from    to      asked  left  arrived  confirmed  purpose
  B1      B       F fire     10    11       26          -  fight the fire
  B2      B       F fire     10    11       26          -  fight the fire
  A1      A       F fire     22    22       47          -  fight the fire
  A1      F fire  A           -    47       72         73  return, not needed
  A1      A       G fire    200   200      205          -  fight the fire
  A1      G fire  A           -   260      265        266  return
  B1      F fire  B           -   600      615        616  return
  B2      F fire  B           -   600      615        616  return

  Borrowed crews: none

  Fires
  fire  burned   engines  first in  last in
  F     10-600   2 of 2         26       26
  G     200-260  1 of 1        205      205

  Districts
  district  center  required  minutes uncovered  when
  Aton      Valley  yes                     117  22-73, 200-266

  Required districts were uncovered for 117 minutes in all.
  Messages: 1,298 sent, 1,178 lost, 0 repeated.
  The run ended at minute 616, with every crew at home.

  """

test "an engine that one fire has turned back still answers another" {
  fire = "fire G needs 1 pumper at 5 past A from 200 to 260"
  expect report_of([hidden_promises, fire]) == turned_back_and_used
}

const pair: Str = """
  type pumper
  center Valley
  station A in Valley
  station B in Valley
  road A to B takes 10
  engine A1 pumper at A
  engine A2 pumper at A
  engine B1 pumper at B
  district Aton needs 2 pumper at A
  district Bton wants 1 pumper at B rank 1
  fire F needs 1 pumper at 5 past A from 10 to 60
  """

const pair_returned: Str = """
  Moves
  engine  from    to      asked  left  arrived  confirmed  purpose
  A1      A       F fire     10    10       15          -  fight the fire
  B1      B       A          10    10       20         21  cover Aton
  A1      F fire  A           -    60       65         66  return
  B1      A       B           -    66       76         77  return

  Borrowed crews
  engine  home  lent to  left  back  minutes away
  B1      B     A          10    77            67

  Fires
  fire  burned  engines  first in  last in
  F     10-60   1 of 1         15       15

  Districts
  district  center  required  minutes uncovered  when
  Aton      Valley  yes                      11  10-21
  Bton      Valley  rank 1                   67  10-77

  Required districts were uncovered for 11 minutes in all.
  Rank 1 districts were uncovered for 67 minutes in all.
  Messages: 26 sent, 0 lost, 0 repeated.
  The run ended at minute 77, with every crew at home.

  """

test "a spare crew goes home, and the engine beside it isn't lent in its place" {
  expect report_of([pair]) == pair_returned
}

const pair_of_centers: Str = """
  type pumper
  center West
  center East
  station A in West
  station B in East
  road A to B takes 10
  engine A1 pumper at A
  engine A2 pumper at A
  engine B1 pumper at B
  district Aton needs 2 pumper at A
  district Bton wants 1 pumper at B rank 1
  fire F needs 1 pumper at 5 past A from 10 to 60
  """

const pair_of_centers_returned: Str = """
  Moves
  engine  from    to      asked  left  arrived  confirmed  purpose
  A1      A       F fire     10    10       15          -  fight the fire
  B1      B       A          10    11       21         22  cover Aton
  A1      F fire  A           -    60       65         66  return
  B1      A       B           -    66       76         77  return

  Borrowed crews
  engine  home  lent to  left  back  minutes away
  B1      B     A          11    77            66

  Fires
  fire  burned  engines  first in  last in
  F     10-60   1 of 1         15       15

  Districts
  district  center  required  minutes uncovered  when
  Aton      West    yes                      12  10-22
  Bton      East    rank 1                   66  11-77

  Required districts were uncovered for 12 minutes in all.
  Rank 1 districts were uncovered for 66 minutes in all.
  Messages: 182 sent, 0 lost, 0 repeated.
  The run ended at minute 77, with every crew at home.

  """

test "nor is it lent to another center" {
  expect report_of([pair_of_centers]) == pair_of_centers_returned
}

const unranked_pair: Str = """
  type pumper
  center Valley
  station A in Valley
  station B in Valley
  road A to B takes 10
  engine A1 pumper at A
  engine A2 pumper at A
  engine B1 pumper at B
  engine B2 pumper at B
  district Aton needs 2 pumper at A
  district Bton needs 1 pumper at B
  fire F needs 1 pumper at 5 past A from 10 to 60
  fire G needs 1 pumper at 5 past B from 30 to 200
  """

const unranked_pair_returned: Str = """
  Moves
  engine  from    to      asked  left  arrived  confirmed  purpose
  A1      A       F fire     10    10       15          -  fight the fire
  B1      B       A          10    10       20         21  cover Aton
  B2      B       G fire     30    30       35          -  fight the fire
  A1      F fire  A           -    60       65         66  return
  B1      A       B           -    66       76         77  return
  B2      G fire  B           -   200      205        206  return

  Borrowed crews
  engine  home  lent to  left  back  minutes away
  B1      B     A          10    77            67

  Fires
  fire  burned  engines  first in  last in
  F     10-60   1 of 1         15       15
  G     30-200  1 of 1         35       35

  Districts
  district  center  required  minutes uncovered  when
  Aton      Valley  yes                      11  10-21
  Bton      Valley  yes                      47  30-77

  Required districts were uncovered for 58 minutes in all.
  Messages: 32 sent, 0 lost, 0 repeated.
  The run ended at minute 206, with every crew at home.

  """

test "nor is it lent without ranks" { expect report_of([unranked_pair]) == unranked_pair_returned }

const trio: Str = """
  type pumper
  center Valley
  station A in Valley
  station B in Valley
  station C in Valley
  road A to B takes 10
  road B to C takes 10
  engine A1 pumper at A
  engine A2 pumper at A
  engine B1 pumper at B
  engine C1 pumper at C
  district Aton needs 2 pumper at A
  district Bton wants 1 pumper at B rank 1
  district Cton wants 1 pumper at C rank 2
  fire F needs 1 pumper at 5 past A from 10 to 60
  """

const trio_returned: Str = """
  Moves
  engine  from    to      asked  left  arrived  confirmed  purpose
  A1      A       F fire     10    10       15          -  fight the fire
  B1      B       A          10    10       20         21  cover Aton
  C1      C       B          10    10       20         21  cover Bton
  A1      F fire  A           -    60       65         66  return
  B1      A       B           -    66       76         77  return
  C1      B       C           -    77       87         88  return

  Borrowed crews
  engine  home  lent to  left  back  minutes away
  B1      B     A          10    77            67
  C1      C     B          10    88            78

  Fires
  fire  burned  engines  first in  last in
  F     10-60   1 of 1         15       15

  Districts
  district  center  required  minutes uncovered  when
  Aton      Valley  yes                      11  10-21
  Bton      Valley  rank 1                   11  10-21
  Cton      Valley  rank 2                   78  10-88

  Required districts were uncovered for 11 minutes in all.
  Rank 1 districts were uncovered for 11 minutes in all.
  Rank 2 districts were uncovered for 78 minutes in all.
  Messages: 46 sent, 0 lost, 0 repeated.
  The run ended at minute 88, with every crew at home.

  """

test "no engine is lent for a gap that a chain of returns would fill" {
  expect report_of([trio]) == trio_returned
}

const trio_of_centers: Str = """
  type pumper
  center West
  center Mid
  center East
  station A in West
  station B in Mid
  station C in East
  road A to B takes 10
  road B to C takes 10
  engine A1 pumper at A
  engine A2 pumper at A
  engine B1 pumper at B
  engine C1 pumper at C
  district Aton needs 2 pumper at A
  district Bton wants 1 pumper at B rank 1
  district Cton wants 1 pumper at C rank 2
  fire F needs 1 pumper at 5 past A from 10 to 60
  """

const trio_of_centers_returned: Str = """
  Moves
  engine  from    to      asked  left  arrived  confirmed  purpose
  A1      A       F fire     10    10       15          -  fight the fire
  B1      B       A          10    11       21         22  cover Aton
  C1      C       B          11    12       22         23  cover Bton
  A1      F fire  A           -    60       65         66  return
  B1      A       B           -    66       76         77  return
  C1      B       C           -    77       87         88  return

  Borrowed crews
  engine  home  lent to  left  back  minutes away
  B1      B     A          11    77            66
  C1      C     B          12    88            76

  Fires
  fire  burned  engines  first in  last in
  F     10-60   1 of 1         15       15

  Districts
  district  center  required  minutes uncovered  when
  Aton      West    yes                      12  10-22
  Bton      Mid     rank 1                   12  11-23
  Cton      East    rank 2                   76  12-88

  Required districts were uncovered for 12 minutes in all.
  Rank 1 districts were uncovered for 12 minutes in all.
  Rank 2 districts were uncovered for 76 minutes in all.
  Messages: 580 sent, 0 lost, 0 repeated.
  The run ended at minute 88, with every crew at home.

  """

test "nor if that chain runs through three centers" {
  expect report_of([trio_of_centers]) == trio_of_centers_returned
}

const wrong_type: Str = """
  type pumper
  type brush
  center Valley
  station A in Valley
  station B in Valley
  road A to B takes 10
  engine A1 pumper at A
  engine A2 pumper at A
  engine B1 brush at B
  engine B2 pumper at B
  district Aton needs 2 pumper,brush at A
  district Bton needs 1 pumper at B
  fire F needs 1 pumper at 5 past A from 10 to 60
  fire G needs 1 pumper at 5 past B from 30 to 200
  """

const wrong_type_kept: Str = """
  Moves
  engine  from    to      asked  left  arrived  confirmed  purpose
  A1      A       F fire     10    10       15          -  fight the fire
  B1      B       A          10    10       20         21  cover Aton
  B2      B       G fire     30    30       35          -  fight the fire
  A1      F fire  A           -    60       65         66  return
  A2      A       B          62    66       76         77  cover Bton
  B2      G fire  B           -   200      205        206  return
  A2      B       A           -   206      216        217  return
  B1      A       B           -   217      227        228  return

  Borrowed crews
  engine  home  lent to  left  back  minutes away
  B1      B     A          10   228           218
  A2      A     B          66   217           151

  Fires
  fire  burned  engines  first in  last in
  F     10-60   1 of 1         15       15
  G     30-200  1 of 1         35       35

  Districts
  district  center  required  minutes uncovered  when
  Aton      Valley  yes                      11  10-21
  Bton      Valley  yes                      47  30-77

  Required districts were uncovered for 58 minutes in all.
  Messages: 52 sent, 0 lost, 0 repeated.
  The run ended at minute 228, with every crew at home.

  """

test "a loan keeps a spare crew whose type is of no use to the gap" {
  expect report_of([wrong_type]) == wrong_type_kept
}

const home_elsewhere: Str = """
  type pumper
  center Valley
  station A in Valley
  station B in Valley
  station C in Valley
  road A to B takes 10
  road A to C takes 10
  engine A1 pumper at A
  engine A2 pumper at A
  engine B1 pumper at B
  engine C1 pumper at C
  district Aton needs 2 pumper at A
  district Cton needs 1 pumper at C
  longest-move 10
  fire F needs 1 pumper at 5 past A from 10 to 60
  fire G needs 1 pumper at 5 past C from 30 to 200
  """

const home_elsewhere_kept: Str = """
  Moves
  engine  from    to      asked  left  arrived  confirmed  purpose
  A1      A       F fire     10    10       15          -  fight the fire
  B1      B       A          10    10       20         21  cover Aton
  C1      C       G fire     30    30       35          -  fight the fire
  A1      F fire  A           -    60       65         66  return
  A2      A       C          62    66       76         77  cover Cton
  C1      G fire  C           -   200      205        206  return
  A2      C       A           -   206      216        217  return
  B1      A       B           -   217      227        228  return

  Borrowed crews
  engine  home  lent to  left  back  minutes away
  B1      B     A          10   228           218
  A2      A     C          66   217           151

  Fires
  fire  burned  engines  first in  last in
  F     10-60   1 of 1         15       15
  G     30-200  1 of 1         35       35

  Districts
  district  center  required  minutes uncovered  when
  Aton      Valley  yes                      11  10-21
  Cton      Valley  yes                      47  30-77

  Required districts were uncovered for 58 minutes in all.
  Messages: 52 sent, 0 lost, 0 repeated.
  The run ended at minute 228, with every crew at home.

  """

test "a loan keeps a spare crew whose home is elsewhere" {
  expect report_of([home_elsewhere]) == home_elsewhere_kept
}

test "with a longest chain of 0, nothing is lent" {
  plan = """
    type pumper
    type brush
    center Valley
    station A in Valley
    station B in Valley
    road A to B takes 10
    engine A1 brush at A
    engine B1 pumper at B
    district Aton needs 1 pumper,brush at A
    longest-chain 0
    fire F needs 1 brush at 20 past A from 10 to 15
    """
  report = """
    Moves
    engine  from    to      asked  left  arrived  confirmed  purpose
    A1      A       F fire     10    10       30          -  fight the fire
    A1      F fire  A           -    30       50         51  return, not needed

    Borrowed crews: none

    Fires
    fire  burned  engines  first in  last in
    F     10-15   0 of 1          -        -

    Districts
    district  center  required  minutes uncovered  when
    Aton      Valley  yes                      41  10-51

    Required districts were uncovered for 41 minutes in all.
    Messages: 21 sent, 0 lost, 0 repeated.
    The run ended at minute 51, with every crew at home.

    """
  expect report_of([plan]) == report
}

test "a crew that's due for a service stays on loan until it can be spared" {
  plan = """
    type pumper
    type brush
    center Valley
    station A in Valley
    station B in Valley
    road A to B takes 10
    engine A1 brush at A
    engine B1 pumper at B
    district Aton needs 1 pumper,brush at A
    district Bton wants 1 pumper at B
    fire F needs 1 brush at 5 past A from 10 to 100
    service B1 at 50 takes 30
    """
  report = """
    Moves
    engine  from    to      asked  left  arrived  confirmed  purpose
    A1      A       F fire     10    10       15          -  fight the fire
    B1      B       A          10    10       20         21  cover Aton
    A1      F fire  A           -   100      105        106  return
    B1      A       B           -   106      116        117  return
    B1      B       B          50   117      147        148  service

    Borrowed crews
    engine  home  lent to  left  back  minutes away
    B1      B     A          10   117           107

    Fires
    fire  burned  engines  first in  last in
    F     10-100  1 of 1         15       15

    Districts
    district  center  required  minutes uncovered  when
    Aton      Valley  yes                      11  10-21
    Bton      Valley  no                      138  10-148

    Required districts were uncovered for 11 minutes in all.
    Messages: 56 sent, 0 lost, 0 repeated.
    The run ended at minute 148, with every crew at home.

    """
  expect report_of([plan]) == report
}

test "a ring that forms during an outage is forced home" {
  plan = """
    type pumper
    center West
    center East
    station A in West
    station B in East
    station C in West
    road A to B takes 10
    road B to C takes 10
    engine A1 pumper at A
    engine A2 pumper at A
    engine B1 pumper at B
    engine C1 pumper at C
    district Aton needs 2 pumper at A
    district Bton wants 1 pumper at B rank 1
    district Cton wants 1 pumper at C rank 2
    fire F needs 1 pumper at 5 past A from 10 to 60
    outage West East from 15 to 70
    """
  report = """
    Moves
    engine  from    to      asked  left  arrived  confirmed  purpose
    A1      A       F fire     10    10       15          -  fight the fire
    B1      B       A          10    11       21         22  cover Aton
    C1      C       B          11    12       22         23  cover Bton
    A1      F fire  A           -    60       65         66  return
    A2      A       C          62    66       86         87  cover Cton
    B1      A       B           -    88       98         99  return, to end a deadlock
    A2      C       A           -    88      108        109  return, to end a deadlock
    C1      B       C           -    88       98         99  return, to end a deadlock

    Borrowed crews
    engine  home  lent to  left  back  minutes away
    B1      B     A          11    99            88
    C1      C     B          12    99            87
    A2      A     C          66   109            43

    Fires
    fire  burned  engines  first in  last in
    F     10-60   1 of 1         15       15

    Districts
    district  center  required  minutes uncovered  when
    Aton      West    yes                      33  10-22, 88-109
    Bton      East    rank 1                   23  11-23, 88-99
    Cton      West    rank 2                   86  12-87, 88-99

    Required districts were uncovered for 33 minutes in all.
    Rank 1 districts were uncovered for 23 minutes in all.
    Rank 2 districts were uncovered for 86 minutes in all.
    Messages: 306 sent, 110 lost, 0 repeated.
    The run ended at minute 109, with every crew at home.

    """
  expect report_of([plan]) == report
}

test "a gap takes an engine that would come sooner than a chain of returns" {
  plan = """
    type pumper
    center West
    station A in West
    station B in West
    station C in West
    road A to B takes 10
    road B to C takes 10
    engine A1 pumper at A
    engine A2 pumper at A
    engine B1 pumper at B
    engine C1 pumper at C
    district Aton needs 2 pumper at A
    district Bton wants 1 pumper at B rank 1
    district Cton wants 1 pumper at C rank 2
    fire F needs 1 pumper at 5 past A from 10 to 60
    station S in West
    road S to C takes 5
    engine S1 pumper at S
    service S1 at 0 takes 62
    """
  report = """
    Moves
    engine  from    to      asked  left  arrived  confirmed  purpose
    S1      S       S           0     0       62         63  service
    A1      A       F fire     10    10       15          -  fight the fire
    B1      B       A          10    10       20         21  cover Aton
    C1      C       B          10    10       20         21  cover Bton
    A1      F fire  A           -    60       65         66  return
    S1      S       C          63    63       68         69  cover Cton
    B1      A       B           -    66       76         77  return
    C1      B       C           -    77       87         88  return
    S1      C       S           -    88       93         94  return

    Borrowed crews
    engine  home  lent to  left  back  minutes away
    B1      B     A          10    77            67
    C1      C     B          10    88            78
    S1      S     C          63    94            31

    Fires
    fire  burned  engines  first in  last in
    F     10-60   1 of 1         15       15

    Districts
    district  center  required  minutes uncovered  when
    Aton      West    yes                      11  10-21
    Bton      West    rank 1                   11  10-21
    Cton      West    rank 2                   59  10-69

    Required districts were uncovered for 11 minutes in all.
    Rank 1 districts were uncovered for 11 minutes in all.
    Rank 2 districts were uncovered for 59 minutes in all.
    Messages: 118 sent, 0 lost, 0 repeated.
    The run ended at minute 94, with every crew at home.

    """
  expect report_of([plan]) == report
}

test "a loan that keeps no crew is made, though a chain of returns will do its job" {
  plan = """
    type pumper
    center West
    station A in West
    station B in West
    station C in West
    road A to B takes 10
    road B to C takes 10
    engine A1 pumper at A
    engine A2 pumper at A
    engine B1 pumper at B
    engine C1 pumper at C
    district Aton needs 2 pumper at A
    district Bton wants 1 pumper at B rank 1
    district Cton wants 1 pumper at C rank 2
    fire F needs 1 pumper at 5 past A from 10 to 60
    engine A3 pumper at A
    service A3 at 0 takes 65
    longest-chain 1
    """
  report = """
    Moves
    engine  from    to      asked  left  arrived  confirmed  purpose
    A3      A       A           0     0       65         66  service
    A1      A       F fire     10    10       15          -  fight the fire
    B1      B       A          10    10       20         21  cover Aton
    C1      C       B          10    10       20         21  cover Bton
    A1      F fire  A           -    60       65         66  return
    A2      A       C          36    66       86         87  cover Cton
    B1      A       B           -    66       76         77  return
    C1      B       C           -    77       87         88  return
    A2      C       A           -    88      108        109  return

    Borrowed crews
    engine  home  lent to  left  back  minutes away
    B1      B     A          10    77            67
    C1      C     B          10    88            78
    A2      A     C          66   109            43

    Fires
    fire  burned  engines  first in  last in
    F     10-60   1 of 1         15       15

    Districts
    district  center  required  minutes uncovered  when
    Aton      West    yes                      11  10-21
    Bton      West    rank 1                   11  10-21
    Cton      West    rank 2                   77  10-87

    Required districts were uncovered for 11 minutes in all.
    Rank 1 districts were uncovered for 11 minutes in all.
    Rank 2 districts were uncovered for 77 minutes in all.
    Messages: 151 sent, 0 lost, 0 repeated.
    The run ended at minute 109, with every crew at home.

    """
  expect report_of([plan]) == report
}
