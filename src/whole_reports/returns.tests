// Whole reports of the owner's plans, over perfect links.
// When a spare crew's return replaces a loan, and when the loan is made.
import ../runs { example }

test "a spare crew goes home, and the engine beside it isn't lent in its place" {
  plan = """
    type pumper
    center Valley
    station A in Valley
    station B in Valley
    road A to B takes 10
    engine A1 pumper at A
    engine A2 pumper at A
    engine B1 pumper at B
    district Aton needs 2 pumper at A
    district Bton wants 1 pumper at B rank 1
    fire F needs 1 pumper at 5 past A from 10 to 60
    """
  report = """
    Moves
    engine  from    to      asked  left  arrived  confirmed  purpose
    A1      A       F fire     10    10       15          -  fight the fire
    B1      B       A          10    10       20         21  cover Aton
    A1      F fire  A           -    60       65         66  return
    B1      A       B           -    66       76         77  return

    Borrowed crews
    engine  home  lent to  left  back  minutes away
    B1      B     A          10    77            67

    Fires
    fire  burned  engines  first in  last in
    F     10-60   1 of 1         15       15

    Districts
    district  center  required  minutes uncovered  when
    Aton      Valley  yes                      11  10-21
    Bton      Valley  rank 1                   67  10-77

    Required districts were uncovered for 11 minutes in all.
    Rank 1 districts were uncovered for 67 minutes in all.
    Messages: 26 sent, 0 lost, 0 repeated.
    The run ended at minute 77, with every crew at home.

    """
  expect example([plan]).report() == report
}

test "a spare crew goes home to another center, and no engine is lent there in its place" {
  plan = """
    type pumper
    center West
    center East
    station A in West
    station B in East
    road A to B takes 10
    engine A1 pumper at A
    engine A2 pumper at A
    engine B1 pumper at B
    district Aton needs 2 pumper at A
    district Bton wants 1 pumper at B rank 1
    fire F needs 1 pumper at 5 past A from 10 to 60
    """
  report = """
    Moves
    engine  from    to      asked  left  arrived  confirmed  purpose
    A1      A       F fire     10    10       15          -  fight the fire
    B1      B       A          10    11       21         22  cover Aton
    A1      F fire  A           -    60       65         66  return
    B1      A       B           -    66       76         77  return

    Borrowed crews
    engine  home  lent to  left  back  minutes away
    B1      B     A          11    77            66

    Fires
    fire  burned  engines  first in  last in
    F     10-60   1 of 1         15       15

    Districts
    district  center  required  minutes uncovered  when
    Aton      West    yes                      12  10-22
    Bton      East    rank 1                   66  11-77

    Required districts were uncovered for 12 minutes in all.
    Rank 1 districts were uncovered for 66 minutes in all.
    Messages: 182 sent, 0 lost, 0 repeated.
    The run ended at minute 77, with every crew at home.

    """
  expect example([plan]).report() == report
}

test "without ranks, a spare crew goes home, and no engine is lent in its place" {
  plan = """
    type pumper
    center Valley
    station A in Valley
    station B in Valley
    road A to B takes 10
    engine A1 pumper at A
    engine A2 pumper at A
    engine B1 pumper at B
    engine B2 pumper at B
    district Aton needs 2 pumper at A
    district Bton needs 1 pumper at B
    fire F needs 1 pumper at 5 past A from 10 to 60
    fire G needs 1 pumper at 5 past B from 30 to 200
    """
  report = """
    Moves
    engine  from    to      asked  left  arrived  confirmed  purpose
    A1      A       F fire     10    10       15          -  fight the fire
    B1      B       A          10    10       20         21  cover Aton
    B2      B       G fire     30    30       35          -  fight the fire
    A1      F fire  A           -    60       65         66  return
    B1      A       B           -    66       76         77  return
    B2      G fire  B           -   200      205        206  return

    Borrowed crews
    engine  home  lent to  left  back  minutes away
    B1      B     A          10    77            67

    Fires
    fire  burned  engines  first in  last in
    F     10-60   1 of 1         15       15
    G     30-200  1 of 1         35       35

    Districts
    district  center  required  minutes uncovered  when
    Aton      Valley  yes                      11  10-21
    Bton      Valley  yes                      47  30-77

    Required districts were uncovered for 58 minutes in all.
    Messages: 32 sent, 0 lost, 0 repeated.
    The run ended at minute 206, with every crew at home.

    """
  expect example([plan]).report() == report
}

test "no engine is lent for a gap that a chain of returns would fill" {
  plan = """
    type pumper
    center Valley
    station A in Valley
    station B in Valley
    station C in Valley
    road A to B takes 10
    road B to C takes 10
    engine A1 pumper at A
    engine A2 pumper at A
    engine B1 pumper at B
    engine C1 pumper at C
    district Aton needs 2 pumper at A
    district Bton wants 1 pumper at B rank 1
    district Cton wants 1 pumper at C rank 2
    fire F needs 1 pumper at 5 past A from 10 to 60
    """
  report = """
    Moves
    engine  from    to      asked  left  arrived  confirmed  purpose
    A1      A       F fire     10    10       15          -  fight the fire
    B1      B       A          10    10       20         21  cover Aton
    C1      C       B          10    10       20         21  cover Bton
    A1      F fire  A           -    60       65         66  return
    B1      A       B           -    66       76         77  return
    C1      B       C           -    77       87         88  return

    Borrowed crews
    engine  home  lent to  left  back  minutes away
    B1      B     A          10    77            67
    C1      C     B          10    88            78

    Fires
    fire  burned  engines  first in  last in
    F     10-60   1 of 1         15       15

    Districts
    district  center  required  minutes uncovered  when
    Aton      Valley  yes                      11  10-21
    Bton      Valley  rank 1                   11  10-21
    Cton      Valley  rank 2                   78  10-88

    Required districts were uncovered for 11 minutes in all.
    Rank 1 districts were uncovered for 11 minutes in all.
    Rank 2 districts were uncovered for 78 minutes in all.
    Messages: 46 sent, 0 lost, 0 repeated.
    The run ended at minute 88, with every crew at home.

    """
  expect example([plan]).report() == report
}

test "no engine is lent for a gap that a chain of returns through three centers would fill" {
  plan = """
    type pumper
    center West
    center Mid
    center East
    station A in West
    station B in Mid
    station C in East
    road A to B takes 10
    road B to C takes 10
    engine A1 pumper at A
    engine A2 pumper at A
    engine B1 pumper at B
    engine C1 pumper at C
    district Aton needs 2 pumper at A
    district Bton wants 1 pumper at B rank 1
    district Cton wants 1 pumper at C rank 2
    fire F needs 1 pumper at 5 past A from 10 to 60
    """
  report = """
    Moves
    engine  from    to      asked  left  arrived  confirmed  purpose
    A1      A       F fire     10    10       15          -  fight the fire
    B1      B       A          10    11       21         22  cover Aton
    C1      C       B          11    12       22         23  cover Bton
    A1      F fire  A           -    60       65         66  return
    B1      A       B           -    66       76         77  return
    C1      B       C           -    77       87         88  return

    Borrowed crews
    engine  home  lent to  left  back  minutes away
    B1      B     A          11    77            66
    C1      C     B          12    88            76

    Fires
    fire  burned  engines  first in  last in
    F     10-60   1 of 1         15       15

    Districts
    district  center  required  minutes uncovered  when
    Aton      West    yes                      12  10-22
    Bton      Mid     rank 1                   12  11-23
    Cton      East    rank 2                   76  12-88

    Required districts were uncovered for 12 minutes in all.
    Rank 1 districts were uncovered for 12 minutes in all.
    Rank 2 districts were uncovered for 76 minutes in all.
    Messages: 580 sent, 0 lost, 0 repeated.
    The run ended at minute 88, with every crew at home.

    """
  expect example([plan]).report() == report
}

test "a gap takes an engine that would come sooner than a chain of returns" {
  plan = """
    type pumper
    center West
    station A in West
    station B in West
    station C in West
    road A to B takes 10
    road B to C takes 10
    engine A1 pumper at A
    engine A2 pumper at A
    engine B1 pumper at B
    engine C1 pumper at C
    district Aton needs 2 pumper at A
    district Bton wants 1 pumper at B rank 1
    district Cton wants 1 pumper at C rank 2
    fire F needs 1 pumper at 5 past A from 10 to 60
    station S in West
    road S to C takes 5
    engine S1 pumper at S
    service S1 at 0 takes 62
    """
  report = """
    Moves
    engine  from    to      asked  left  arrived  confirmed  purpose
    S1      S       S           0     0       62         63  service
    A1      A       F fire     10    10       15          -  fight the fire
    B1      B       A          10    10       20         21  cover Aton
    C1      C       B          10    10       20         21  cover Bton
    A1      F fire  A           -    60       65         66  return
    S1      S       C          63    63       68         69  cover Cton
    B1      A       B           -    66       76         77  return
    C1      B       C           -    77       87         88  return
    S1      C       S           -    88       93         94  return

    Borrowed crews
    engine  home  lent to  left  back  minutes away
    B1      B     A          10    77            67
    C1      C     B          10    88            78
    S1      S     C          63    94            31

    Fires
    fire  burned  engines  first in  last in
    F     10-60   1 of 1         15       15

    Districts
    district  center  required  minutes uncovered  when
    Aton      West    yes                      11  10-21
    Bton      West    rank 1                   11  10-21
    Cton      West    rank 2                   59  10-69

    Required districts were uncovered for 11 minutes in all.
    Rank 1 districts were uncovered for 11 minutes in all.
    Rank 2 districts were uncovered for 59 minutes in all.
    Messages: 118 sent, 0 lost, 0 repeated.
    The run ended at minute 94, with every crew at home.

    """
  expect example([plan]).report() == report
}

test "a loan keeps a spare crew whose type is of no use to the gap" {
  plan = """
    type pumper
    type brush
    center Valley
    station A in Valley
    station B in Valley
    road A to B takes 10
    engine A1 pumper at A
    engine A2 pumper at A
    engine B1 brush at B
    engine B2 pumper at B
    district Aton needs 2 pumper,brush at A
    district Bton needs 1 pumper at B
    fire F needs 1 pumper at 5 past A from 10 to 60
    fire G needs 1 pumper at 5 past B from 30 to 200
    """
  report = """
    Moves
    engine  from    to      asked  left  arrived  confirmed  purpose
    A1      A       F fire     10    10       15          -  fight the fire
    B1      B       A          10    10       20         21  cover Aton
    B2      B       G fire     30    30       35          -  fight the fire
    A1      F fire  A           -    60       65         66  return
    A2      A       B          62    66       76         77  cover Bton
    B2      G fire  B           -   200      205        206  return
    A2      B       A           -   206      216        217  return
    B1      A       B           -   217      227        228  return

    Borrowed crews
    engine  home  lent to  left  back  minutes away
    B1      B     A          10   228           218
    A2      A     B          66   217           151

    Fires
    fire  burned  engines  first in  last in
    F     10-60   1 of 1         15       15
    G     30-200  1 of 1         35       35

    Districts
    district  center  required  minutes uncovered  when
    Aton      Valley  yes                      11  10-21
    Bton      Valley  yes                      47  30-77

    Required districts were uncovered for 58 minutes in all.
    Messages: 52 sent, 0 lost, 0 repeated.
    The run ended at minute 228, with every crew at home.

    """
  expect example([plan]).report() == report
}

test "a loan keeps a spare crew whose home is elsewhere" {
  plan = """
    type pumper
    center Valley
    station A in Valley
    station B in Valley
    station C in Valley
    road A to B takes 10
    road A to C takes 10
    engine A1 pumper at A
    engine A2 pumper at A
    engine B1 pumper at B
    engine C1 pumper at C
    district Aton needs 2 pumper at A
    district Cton needs 1 pumper at C
    longest-move 10
    fire F needs 1 pumper at 5 past A from 10 to 60
    fire G needs 1 pumper at 5 past C from 30 to 200
    """
  report = """
    Moves
    engine  from    to      asked  left  arrived  confirmed  purpose
    A1      A       F fire     10    10       15          -  fight the fire
    B1      B       A          10    10       20         21  cover Aton
    C1      C       G fire     30    30       35          -  fight the fire
    A1      F fire  A           -    60       65         66  return
    A2      A       C          62    66       76         77  cover Cton
    C1      G fire  C           -   200      205        206  return
    A2      C       A           -   206      216        217  return
    B1      A       B           -   217      227        228  return

    Borrowed crews
    engine  home  lent to  left  back  minutes away
    B1      B     A          10   228           218
    A2      A     C          66   217           151

    Fires
    fire  burned  engines  first in  last in
    F     10-60   1 of 1         15       15
    G     30-200  1 of 1         35       35

    Districts
    district  center  required  minutes uncovered  when
    Aton      Valley  yes                      11  10-21
    Cton      Valley  yes                      47  30-77

    Required districts were uncovered for 58 minutes in all.
    Messages: 52 sent, 0 lost, 0 repeated.
    The run ended at minute 228, with every crew at home.

    """
  expect example([plan]).report() == report
}

test "a loan that keeps no crew is made, though a chain of returns will do its job" {
  plan = """
    type pumper
    center West
    station A in West
    station B in West
    station C in West
    road A to B takes 10
    road B to C takes 10
    engine A1 pumper at A
    engine A2 pumper at A
    engine B1 pumper at B
    engine C1 pumper at C
    district Aton needs 2 pumper at A
    district Bton wants 1 pumper at B rank 1
    district Cton wants 1 pumper at C rank 2
    fire F needs 1 pumper at 5 past A from 10 to 60
    engine A3 pumper at A
    service A3 at 0 takes 65
    longest-chain 1
    """
  report = """
    Moves
    engine  from    to      asked  left  arrived  confirmed  purpose
    A3      A       A           0     0       65         66  service
    A1      A       F fire     10    10       15          -  fight the fire
    B1      B       A          10    10       20         21  cover Aton
    C1      C       B          10    10       20         21  cover Bton
    A1      F fire  A           -    60       65         66  return
    A2      A       C          36    66       86         87  cover Cton
    B1      A       B           -    66       76         77  return
    C1      B       C           -    77       87         88  return
    A2      C       A           -    88      108        109  return

    Borrowed crews
    engine  home  lent to  left  back  minutes away
    B1      B     A          10    77            67
    C1      C     B          10    88            78
    A2      A     C          66   109            43

    Fires
    fire  burned  engines  first in  last in
    F     10-60   1 of 1         15       15

    Districts
    district  center  required  minutes uncovered  when
    Aton      West    yes                      11  10-21
    Bton      West    rank 1                   11  10-21
    Cton      West    rank 2                   77  10-87

    Required districts were uncovered for 11 minutes in all.
    Rank 1 districts were uncovered for 11 minutes in all.
    Rank 2 districts were uncovered for 77 minutes in all.
    Messages: 151 sent, 0 lost, 0 repeated.
    The run ended at minute 109, with every crew at home.

    """
  expect example([plan]).report() == report
}
