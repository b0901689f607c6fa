// Whole reports of the owner's plans, over perfect links.
// Crews that are forced home.
import ../runs { example }

test "a distant fire doesn't keep a deadlocked crew from going home" {
  plan = """
    type pumper
    type brush
    center V
    station X in V
    station D in V
    station E in V
    station Z in V
    road X to D takes 25
    road D to E takes 10
    road E to Z takes 90
    engine X1 brush at X
    engine D1 brush at D
    engine E1 pumper at E
    engine Z1 pumper at Z
    district Scrub needs 1 brush at D,E
    district Eton needs 1 pumper,brush at E
    fire House needs 1 pumper at 5 past E from 10 to 100
    fire Big needs 1 pumper at 5 past Z from 0 to 4000
    """
  report = """
    Moves
    engine  from        to          asked  left  arrived  confirmed  purpose
    Z1      Z           Big fire        0     0        5          -  fight the fire
    E1      E           House fire     10    10       15          -  fight the fire
    X1      X           D              10    10       35         36  cover Scrub, to free D1
    D1      D           E              10    36       46         47  cover Eton
    X1      D           X               -    47       72         73  return
    E1      House fire  E               -   100      105        106  return
    D1      E           D               -   107      117        118  return, to end a deadlock
    Z1      Big fire    Z               -  4000     4005       4006  return

    Borrowed crews
    engine  home  lent to  left  back  minutes away
    X1      X     D          10    73            63
    D1      D     E          36   118            82

    Fires
    fire   burned  engines  first in  last in
    House  10-100  1 of 1         15       15
    Big    0-4000  1 of 1          5        5

    Districts
    district  center  required  minutes uncovered  when
    Scrub     V       yes                      11  107-118
    Eton      V       yes                      37  10-47

    Required districts were uncovered for 48 minutes in all.
    Messages: 82 sent, 0 lost, 0 repeated.
    The run ended at minute 4006, with every crew at home.

    """
  expect example([plan]).report() == report
}

test "a ring that forms during an outage is forced home" {
  plan = """
    type pumper
    center West
    center East
    station A in West
    station B in East
    station C in West
    road A to B takes 10
    road B to C takes 10
    engine A1 pumper at A
    engine A2 pumper at A
    engine B1 pumper at B
    engine C1 pumper at C
    district Aton needs 2 pumper at A
    district Bton wants 1 pumper at B rank 1
    district Cton wants 1 pumper at C rank 2
    fire F needs 1 pumper at 5 past A from 10 to 60
    outage West East from 15 to 70
    """
  report = """
    Moves
    engine  from    to      asked  left  arrived  confirmed  purpose
    A1      A       F fire     10    10       15          -  fight the fire
    B1      B       A          10    11       21         22  cover Aton
    C1      C       B          11    12       22         23  cover Bton
    A1      F fire  A           -    60       65         66  return
    A2      A       C          62    66       86         87  cover Cton
    B1      A       B           -    88       98         99  return, to end a deadlock
    A2      C       A           -    88      108        109  return, to end a deadlock
    C1      B       C           -    88       98         99  return, to end a deadlock

    Borrowed crews
    engine  home  lent to  left  back  minutes away
    B1      B     A          11    99            88
    C1      C     B          12    99            87
    A2      A     C          66   109            43

    Fires
    fire  burned  engines  first in  last in
    F     10-60   1 of 1         15       15

    Districts
    district  center  required  minutes uncovered  when
    Aton      West    yes                      33  10-22, 88-109
    Bton      East    rank 1                   23  11-23, 88-99
    Cton      West    rank 2                   86  12-87, 88-99

    Required districts were uncovered for 33 minutes in all.
    Rank 1 districts were uncovered for 23 minutes in all.
    Rank 2 districts were uncovered for 86 minutes in all.
    Messages: 306 sent, 110 lost, 0 repeated.
    The run ended at minute 109, with every crew at home.

    """
  expect example([plan]).report() == report
}
