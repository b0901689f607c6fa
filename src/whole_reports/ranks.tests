// Whole reports of the owner's plans, over perfect links.
// Who gives way to a higher rank, and when a crew is lent on.
import ../runs { example }

test "each rank that the plan uses has a total, in order" {
  plan = """
    type pumper
    center V
    station A in V
    engine E1 pumper at A
    fire First needs 1 pumper at 5 past A from 0 to 30
    district Heath wants 1 pumper at A rank 3
    district Moor wants 1 pumper at A rank 3
    district Park wants 1 pumper at A rank 1
    district Verge wants 1 pumper at A
    """
  expect example([plan]).report().contains("""
    Heath     V       rank 3                   36  0-36
    Moor      V       rank 3                   36  0-36
    Park      V       rank 1                   36  0-36
    Verge     V       no                       36  0-36

    Required districts were uncovered for 0 minutes in all.
    Rank 1 districts were uncovered for 36 minutes in all.
    Rank 3 districts were uncovered for 72 minutes in all.
    Messages:
    """)
}

test "a move leaves a lower district at once, and that one borrows in the same minute" {
  plan = """
    type pumper
    center V
    station A in V
    station B in V
    station C in V
    road A to B takes 10
    road B to C takes 10
    engine A1 pumper at A
    engine B1 pumper at B
    engine C1 pumper at C
    district Aton needs 1 pumper at A
    district Bton wants 1 pumper at B rank 1
    district Park wants 1 pumper at C
    longest-move 15
    fire Ridge needs 1 pumper at 5 past A from 10 to 100
    """
  report = """
    Moves
    engine  from        to          asked  left  arrived  confirmed  purpose
    A1      A           Ridge fire     10    10       15          -  fight the fire
    B1      B           A              10    10       20         21  cover Aton
    C1      C           B              10    10       20         21  cover Bton
    A1      Ridge fire  A               -   100      105        106  return
    B1      A           B               -   106      116        117  return
    C1      B           C               -   117      127        128  return

    Borrowed crews
    engine  home  lent to  left  back  minutes away
    B1      B     A          10   117           107
    C1      C     B          10   128           118

    Fires
    fire   burned  engines  first in  last in
    Ridge  10-100  1 of 1         15       15

    Districts
    district  center  required  minutes uncovered  when
    Aton      V       yes                      11  10-21
    Bton      V       rank 1                   11  10-21
    Park      V       no                      118  10-128

    Required districts were uncovered for 11 minutes in all.
    Rank 1 districts were uncovered for 11 minutes in all.
    Messages: 46 sent, 0 lost, 0 repeated.
    The run ended at minute 128, with every crew at home.

    """
  expect example([plan]).report() == report
}

test "a district of the move's rank holds its engine for a relief" {
  plan = """
    type pumper
    center V
    station A in V
    station B in V
    station C in V
    road A to B takes 10
    road B to C takes 10
    engine A1 pumper at A
    engine B1 pumper at B
    engine C1 pumper at C
    district Aton wants 1 pumper at A rank 2
    district Bton wants 1 pumper at B rank 2
    district Cton wants 1 pumper at C rank 3
    longest-move 15
    fire Ridge needs 1 pumper at 5 past A from 10 to 100
    """
  report = """
    Moves
    engine  from        to          asked  left  arrived  confirmed  purpose
    A1      A           Ridge fire     10    10       15          -  fight the fire
    C1      C           B              10    10       20         21  cover Bton, to free B1
    B1      B           A              10    21       31         32  cover Aton
    A1      Ridge fire  A               -   100      105        106  return
    B1      A           B               -   106      116        117  return
    C1      B           C               -   117      127        128  return

    Borrowed crews
    engine  home  lent to  left  back  minutes away
    C1      C     B          10   128           118
    B1      B     A          21   117            96

    Fires
    fire   burned  engines  first in  last in
    Ridge  10-100  1 of 1         15       15

    Districts
    district  center  required  minutes uncovered  when
    Aton      V       rank 2                   22  10-32
    Bton      V       rank 2                    0  -
    Cton      V       rank 3                  118  10-128

    Required districts were uncovered for 0 minutes in all.
    Rank 2 districts were uncovered for 22 minutes in all.
    Rank 3 districts were uncovered for 118 minutes in all.
    Messages: 46 sent, 0 lost, 0 repeated.
    The run ended at minute 128, with every crew at home.

    """
  expect example([plan]).report() == report
}

test "a center sees to its higher gap first" {
  plan = """
    type pumper
    center V
    station A in V
    station S in V
    station B in V
    station C in V
    road A to S takes 10
    road S to B takes 10
    road A to C takes 10
    engine A1 pumper at A
    engine S1 pumper at S
    engine B1 pumper at B
    engine C1 pumper at C
    district Aton wants 1 pumper at A rank 3
    district Bton wants 1 pumper at B rank 1
    district Cton wants 1 pumper at C rank 2
    longest-move 15
    fire Ridge needs 1 pumper at 5 past A from 10 to 100
    fire Barn needs 1 pumper at 5 past B from 10 to 200
    """
  report = """
    Moves
    engine  from        to          asked  left  arrived  confirmed  purpose
    A1      A           Ridge fire     10    10       15          -  fight the fire
    B1      B           Barn fire      10    10       15          -  fight the fire
    S1      S           B              10    10       20         21  cover Bton
    A1      Ridge fire  A               -   100      105        106  return
    B1      Barn fire   B               -   200      205        206  return
    S1      B           S               -   206      216        217  return

    Borrowed crews
    engine  home  lent to  left  back  minutes away
    S1      S     B          10   217           207

    Fires
    fire   burned  engines  first in  last in
    Ridge  10-100  1 of 1         15       15
    Barn   10-200  1 of 1         15       15

    Districts
    district  center  required  minutes uncovered  when
    Aton      V       rank 3                   96  10-106
    Bton      V       rank 1                   11  10-21
    Cton      V       rank 2                    0  -

    Required districts were uncovered for 0 minutes in all.
    Rank 1 districts were uncovered for 11 minutes in all.
    Rank 2 districts were uncovered for 0 minutes in all.
    Rank 3 districts were uncovered for 96 minutes in all.
    Messages: 32 sent, 0 lost, 0 repeated.
    The run ended at minute 217, with every crew at home.

    """
  expect example([plan]).report() == report
}

test "an engine that's held for a lower gap is given up to another center's higher one" {
  plan = """
    type pumper
    center West
    center East
    station A in West
    station B in West
    station C in West
    station E in East
    road A to B takes 10
    road B to C takes 12
    road B to E takes 10
    engine A1 pumper at A
    engine B1 pumper at B
    engine C1 pumper at C
    engine E1 pumper at E
    district Aton wants 1 pumper at A rank 2
    district Bton wants 1 pumper at B rank 2
    district Eton needs 1 pumper at E
    longest-move 15
    fire Ridge needs 1 pumper at 5 past A from 10 to 100
    fire Barn needs 1 pumper at 5 past E from 14 to 100
    """
  report = """
    Moves
    engine  from        to          asked  left  arrived  confirmed  purpose
    A1      A           Ridge fire     10    10       15          -  fight the fire
    C1      C           B              10    10       22         23  cover Bton, to free B1
    E1      E           Barn fire      14    14       19          -  fight the fire
    B1      B           E              14    15       25         26  cover Eton
    A1      Ridge fire  A               -   100      105        106  return
    E1      Barn fire   E               -   100      105        106  return
    B1      E           B               -   106      116        117  return
    C1      B           C               -   117      129        130  return

    Borrowed crews
    engine  home  lent to  left  back  minutes away
    C1      C     B          10   130           120
    B1      B     E          15   117           102

    Fires
    fire   burned  engines  first in  last in
    Ridge  10-100  1 of 1         15       15
    Barn   14-100  1 of 1         19       19

    Districts
    district  center  required  minutes uncovered  when
    Aton      West    rank 2                   96  10-106
    Bton      West    rank 2                    8  15-23
    Eton      East    yes                      12  14-26

    Required districts were uncovered for 12 minutes in all.
    Rank 2 districts were uncovered for 104 minutes in all.
    Messages: 318 sent, 0 lost, 0 repeated.
    The run ended at minute 130, with every crew at home.

    """
  expect example([plan]).report() == report
}

test "a crew is lent on by a long drive, and nothing is borrowed in its place" {
  plan = """
    type pumper
    center V
    station A in V
    station S in V
    station B in V
    station C in V
    station D in V
    road A to S takes 10
    road S to B takes 10
    road B to C takes 12
    road C to D takes 12
    engine A1 pumper at A
    engine S1 pumper at S
    engine B1 pumper at B
    engine C1 pumper at C
    engine D1 pumper at D
    district Aton wants 1 pumper at A rank 1
    district Bton needs 1 pumper at B
    district Cton needs 1 pumper at C
    longest-move 15
    fire Ridge needs 1 pumper at 5 past A from 10 to 200
    fire Barn needs 1 pumper at 5 past B from 50 to 100
    """
  report = """
    Moves
    engine  from        to          asked  left  arrived  confirmed  purpose
    A1      A           Ridge fire     10    10       15          -  fight the fire
    S1      S           A              10    10       20         21  cover Aton
    B1      B           Barn fire      50    50       55          -  fight the fire
    S1      A           B              50    50       70         71  cover Bton
    B1      Barn fire   B               -   100      105        106  return
    S1      B           S               -   106      116        117  return
    S1      S           A             117   117      127        128  cover Aton
    A1      Ridge fire  A               -   200      205        206  return
    S1      A           S               -   206      216        217  return

    Borrowed crews
    engine  home  lent to  left  back  minutes away
    S1      S     A,B        10   117           107
    S1      S     A         117   217           100

    Fires
    fire   burned  engines  first in  last in
    Ridge  10-200  1 of 1         15       15
    Barn   50-100  1 of 1         55       55

    Districts
    district  center  required  minutes uncovered  when
    Aton      V       rank 1                   89  10-21, 50-128
    Bton      V       yes                      21  50-71
    Cton      V       yes                       0  -

    Required districts were uncovered for 21 minutes in all.
    Rank 1 districts were uncovered for 89 minutes in all.
    Messages: 72 sent, 0 lost, 0 repeated.
    The run ended at minute 217, with every crew at home.

    """
  expect example([plan]).report() == report
}

test "a crew that's lent on to its home ends its loan" {
  plan = """
    type pumper
    center V
    station A in V
    station B in V
    road A to B takes 10
    engine A1 pumper at A
    engine B1 pumper at B
    engine B2 pumper at B
    district Aton wants 1 pumper at A rank 3
    district Bton wants 1 pumper at B rank 2
    longest-move 15
    fire Ridge needs 1 pumper at 5 past A from 10 to 80
    fire Barn needs 1 pumper at 5 past B from 50 to 100
    """
  report = """
    Moves
    engine  from        to          asked  left  arrived  confirmed  purpose
    A1      A           Ridge fire     10    10       15          -  fight the fire
    B1      B           A              10    10       20         21  cover Aton
    B2      B           Barn fire      50    50       55          -  fight the fire
    B1      A           B              50    50       60         61  cover Bton
    A1      Ridge fire  A               -    80       85         86  return
    B2      Barn fire   B               -   100      105        106  return

    Borrowed crews
    engine  home  lent to  left  back  minutes away
    B1      B     A          10    61            51

    Fires
    fire   burned  engines  first in  last in
    Ridge  10-80   1 of 1         15       15
    Barn   50-100  1 of 1         55       55

    Districts
    district  center  required  minutes uncovered  when
    Aton      V       rank 3                   47  10-21, 50-86
    Bton      V       rank 2                   11  50-61

    Required districts were uncovered for 0 minutes in all.
    Rank 2 districts were uncovered for 11 minutes in all.
    Rank 3 districts were uncovered for 47 minutes in all.
    Messages: 32 sent, 0 lost, 0 repeated.
    The run ended at minute 106, with every crew at home.

    """
  expect example([plan]).report() == report
}

test "a crew isn't lent on beyond the reach of its home, or within a rank" {
  plan = """
    type pumper
    center V
    station C in V
    station S in V
    station A in V
    station B in V
    road C to S takes 10
    road S to A takes 10
    road A to B takes 10
    engine C1 pumper at C
    engine S1 pumper at S
    engine A1 pumper at A
    engine B1 pumper at B
    district Aton wants 1 pumper at A rank 3
    district Bton needs 1 pumper at B
    district Cton wants 1 pumper at C rank 3
    longest-move 15
    fire Ridge needs 1 pumper at 5 past A from 10 to 200
    fire Barn needs 1 pumper at 5 past B from 50 to 100
    fire Shed needs 1 pumper at 5 past C from 60 to 110
    """
  report = """
    Moves
    engine  from        to          asked  left  arrived  confirmed  purpose
    A1      A           Ridge fire     10    10       15          -  fight the fire
    S1      S           A              10    10       20         21  cover Aton
    B1      B           Barn fire      50    50       55          -  fight the fire
    C1      C           Shed fire      60    60       65          -  fight the fire
    B1      Barn fire   B               -   100      105        106  return
    C1      Shed fire   C               -   110      115        116  return
    A1      Ridge fire  A               -   200      205        206  return
    S1      A           S               -   206      216        217  return

    Borrowed crews
    engine  home  lent to  left  back  minutes away
    S1      S     A          10   217           207

    Fires
    fire   burned  engines  first in  last in
    Ridge  10-200  1 of 1         15       15
    Barn   50-100  1 of 1         55       55
    Shed   60-110  1 of 1         65       65

    Districts
    district  center  required  minutes uncovered  when
    Aton      V       rank 3                   11  10-21
    Bton      V       yes                      56  50-106
    Cton      V       rank 3                   56  60-116

    Required districts were uncovered for 56 minutes in all.
    Rank 3 districts were uncovered for 67 minutes in all.
    Messages: 38 sent, 0 lost, 0 repeated.
    The run ended at minute 217, with every crew at home.

    """
  expect example([plan]).report() == report
}
