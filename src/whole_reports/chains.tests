// Whole reports of the owner's plans, over perfect links.
// Where a relief goes, and how long a chain may be.
import ../runs { example }

const four_stations: Str = """
  type pumper
  center V
  station A in V
  station B in V
  station C in V
  station D in V
  road A to B takes 10
  road B to C takes 10
  road C to D takes 10
  engine A1 pumper at A
  engine B1 pumper at B
  engine D1 pumper at D
  district Aton needs 1 pumper at A
  fire Ridge needs 1 pumper at 5 past A from 10 to 600
  """

const midtown: Str = "district Midtown needs 1 pumper at B,C"

// With the longer limit D1 could reach B too, but later.
test "a relief goes to whichever of the district's stations it can reach soonest" {
  report = """
    Moves
    engine  from        to          asked  left  arrived  confirmed  purpose
    A1      A           Ridge fire     10    10       15          -  fight the fire
    D1      D           C              10    10       20         21  cover Midtown, to free B1
    B1      B           A              10    21       31         32  cover Aton
    A1      Ridge fire  A               -   600      605        606  return
    B1      A           B               -   606      616        617  return
    D1      C           D               -   617      627        628  return

    Borrowed crews
    engine  home  lent to  left  back  minutes away
    D1      D     C          10   628           618
    B1      B     A          21   617           596

    Fires
    fire   burned  engines  first in  last in
    Ridge  10-600  1 of 1         15       15

    Districts
    district  center  required  minutes uncovered  when
    Aton      V       yes                      22  10-32
    Midtown   V       yes                       0  -

    Required districts were uncovered for 22 minutes in all.
    Messages: 46 sent, 0 lost, 0 repeated.
    The run ended at minute 628, with every crew at home.

    """
  expect example([four_stations, midtown, "longest-move {each(15, 20)}"]).report() == report
}

test "on a tie, a relief goes to the held engine's own station" {
  lines = ["road B to D takes 10", midtown.replace("B,C", "C,B"), "longest-move 15"]
  report = """
    Moves
    engine  from        to          asked  left  arrived  confirmed  purpose
    A1      A           Ridge fire     10    10       15          -  fight the fire
    D1      D           B              10    10       20         21  cover Midtown, to free B1
    B1      B           A              10    21       31         32  cover Aton
    A1      Ridge fire  A               -   600      605        606  return
    B1      A           B               -   606      616        617  return
    D1      B           D               -   617      627        628  return

    Borrowed crews
    engine  home  lent to  left  back  minutes away
    D1      D     B          10   628           618
    B1      B     A          21   617           596

    Fires
    fire   burned  engines  first in  last in
    Ridge  10-600  1 of 1         15       15

    Districts
    district  center  required  minutes uncovered  when
    Aton      V       yes                      22  10-32
    Midtown   V       yes                       0  -

    Required districts were uncovered for 22 minutes in all.
    Messages: 46 sent, 0 lost, 0 repeated.
    The run ended at minute 628, with every crew at home.

    """
  expect example([four_stations, lines.join("\n")]).report() == report
}

test "a relief doesn't go where one of the held engine's districts wouldn't count it" {
  bton = "district Bton needs 1 pumper at B"
  report = """
    Moves
    engine  from        to          asked  left  arrived  confirmed  purpose
    A1      A           Ridge fire     10    10       15          -  fight the fire
    A1      Ridge fire  A               -   600      605        606  return

    Borrowed crews: none

    Fires
    fire   burned  engines  first in  last in
    Ridge  10-600  1 of 1         15       15

    Districts
    district  center  required  minutes uncovered  when
    Aton      V       yes                     596  10-606
    Midtown   V       yes                       0  -
    Bton      V       yes                       0  -

    Required districts were uncovered for 596 minutes in all.
    Messages: 6 sent, 0 lost, 0 repeated.
    The run ended at minute 606, with every crew at home.

    """
  expect example([four_stations, midtown, bton, "longest-move 15"]).report() == report
}

test "without ranks, a chain keeps a relief that seems of no use for a while" {
  plan = """
    type pumper
    center West
    station A in West
    station B in West
    station C in West
    station D in West
    station E in West
    road A to B takes 10
    road B to C takes 10
    road C to D takes 10
    road D to E takes 10
    engine A1 pumper at A
    engine B1 pumper at B
    engine C1 pumper at C
    engine D1 pumper at D
    engine E1 pumper at E
    district Aton needs 1 pumper at A
    district Bton wants 1 pumper at B
    district Cton needs 1 pumper at C
    district Dton needs 1 pumper at D
    district Wide needs 2 pumper at B,C
    district Near needs 2 pumper at B,D
    longest-move 10
    longest-chain 4
    fire F needs 1 pumper at 5 past A from 10 to 300
    """
  report = """
    Moves
    engine  from    to      asked  left  arrived  confirmed  purpose
    A1      A       F fire     10    10       15          -  fight the fire
    E1      E       D          10    10       20         21  cover Dton, to free D1
    D1      D       C          10    21       31         32  cover Cton, to free C1
    C1      C       B          10    32       42         43  cover Near, to free B1
    B1      B       A          10    43       53         54  cover Aton
    A1      F fire  A           -   300      305        306  return
    B1      A       B           -   306      316        317  return
    C1      B       C           -   317      327        328  return
    D1      C       D           -   328      338        339  return
    E1      D       E           -   339      349        350  return

    Borrowed crews
    engine  home  lent to  left  back  minutes away
    E1      E     D          10   350           340
    D1      D     C          21   339           318
    C1      C     B          32   328           296
    B1      B     A          43   317           274

    Fires
    fire  burned  engines  first in  last in
    F     10-300  1 of 1         15       15

    Districts
    district  center  required  minutes uncovered  when
    Aton      West    yes                      44  10-54
    Bton      West    no                        0  -
    Cton      West    yes                       0  -
    Dton      West    yes                       0  -
    Wide      West    yes                       0  -
    Near      West    yes                       0  -

    Required districts were uncovered for 44 minutes in all.
    Messages: 86 sent, 0 lost, 0 repeated.
    The run ended at minute 350, with every crew at home.

    """
  expect example([plan]).report() == report
}

test "with a longest chain of 0, nothing is lent" {
  plan = """
    type pumper
    type brush
    center Valley
    station A in Valley
    station B in Valley
    road A to B takes 10
    engine A1 brush at A
    engine B1 pumper at B
    district Aton needs 1 pumper,brush at A
    longest-chain 0
    fire F needs 1 brush at 20 past A from 10 to 15
    """
  report = """
    Moves
    engine  from    to      asked  left  arrived  confirmed  purpose
    A1      A       F fire     10    10       30          -  fight the fire
    A1      F fire  A           -    30       50         51  return, not needed

    Borrowed crews: none

    Fires
    fire  burned  engines  first in  last in
    F     10-15   0 of 1          -        -

    Districts
    district  center  required  minutes uncovered  when
    Aton      Valley  yes                      41  10-51

    Required districts were uncovered for 41 minutes in all.
    Messages: 21 sent, 0 lost, 0 repeated.
    The run ended at minute 51, with every crew at home.

    """
  expect example([plan]).report() == report
}
