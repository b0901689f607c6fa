// Whole reports of the owner's plans, over perfect links.
// When a service begins, and what's borrowed for it.
import ../runs { example }

test "a center borrows for an engine that's being serviced, from that minute" {
  plan = """
    type pumper
    center Valley
    station A in Valley
    station B in Valley
    road A to B takes 10
    engine A1 pumper at A
    engine B1 pumper at B
    district Aton needs 1 pumper at A
    longest-move 15
    service A1 at 100 takes 60
    """
  report = """
    Moves
    engine  from  to  asked  left  arrived  confirmed  purpose
    A1      A     A     100   100      160        161  service
    B1      B     A     100   100      110        111  cover Aton
    B1      A     B       -   161      171        172  return

    Borrowed crews
    engine  home  lent to  left  back  minutes away
    B1      B     A         100   172            72

    Fires: none

    Districts
    district  center  required  minutes uncovered  when
    Aton      Valley  yes                      11  100-111

    Required districts were uncovered for 11 minutes in all.
    Messages: 80 sent, 0 lost, 0 repeated.
    The run ended at minute 172, with every crew at home.

    """
  expect example([plan]).report() == report
}

test "nothing is borrowed for a service that's no longer than the longest move" {
  plan = """
    type pumper
    center Valley
    station A in Valley
    station B in Valley
    road A to B takes 10
    engine A1 pumper at A
    engine B1 pumper at B
    district Aton needs 1 pumper at A
    longest-move 15
    service A1 at 100 takes 16
    service A1 at 20 takes 15
    """
  report = """
    Moves
    engine  from  to  asked  left  arrived  confirmed  purpose
    A1      A     A      20    20       35         36  service
    A1      A     A     100   100      116        117  service
    B1      B     A     100   100      110        111  cover Aton
    B1      A     B       -   117      127        128  return

    Borrowed crews
    engine  home  lent to  left  back  minutes away
    B1      B     A         100   128            28

    Fires: none

    Districts
    district  center  required  minutes uncovered  when
    Aton      Valley  yes                      27  20-36, 100-111

    Required districts were uncovered for 27 minutes in all.
    Messages: 51 sent, 0 lost, 0 repeated.
    The run ended at minute 128, with every crew at home.

    """
  expect example([plan]).report() == report
}

test "a service's gap is filled by a chain, and a service waits for no relief" {
  plan = """
    type pumper
    type brush
    center Hills
    center Valley
    station A in Hills
    station B in Valley
    station C in Valley
    road A to B takes 10
    road B to C takes 11
    engine A1 brush at A
    engine B1 pumper at B
    engine C1 pumper at C
    district Aton wants 1 pumper,brush at A rank 1
    district Bton needs 1 pumper at B
    longest-move 15
    service A1 at 50 takes 120
    service B1 at 300 takes 10
    """
  report = """
    Moves
    engine  from  to  asked  left  arrived  confirmed  purpose
    A1      A     A      50    50      170        171  service
    C1      C     B      51    51       62         63  cover Bton, to free B1
    B1      B     A      50    63       73         74  cover Aton
    B1      A     B       -   171      181        182  return
    C1      B     C       -   182      193        194  return
    B1      B     B     300   300      310        311  service

    Borrowed crews
    engine  home  lent to  left  back  minutes away
    C1      C     B          51   194           143
    B1      B     A          63   182           119

    Fires: none

    Districts
    district  center  required  minutes uncovered  when
    Aton      Hills   rank 1                   24  50-74
    Bton      Valley  yes                      11  300-311

    Required districts were uncovered for 11 minutes in all.
    Rank 1 districts were uncovered for 24 minutes in all.
    Messages: 796 sent, 0 lost, 0 repeated.
    The run ended at minute 311, with every crew at home.

    """
  expect example([plan]).report() == report
}

test "an engine at a fire finishes that before its service" {
  plan = """
    type pumper
    center Valley
    station A in Valley
    station B in Valley
    road A to B takes 10
    engine A1 pumper at A
    engine B1 pumper at B
    district Aton needs 1 pumper at A
    longest-move 15
    fire F needs 1 pumper at 5 past A from 10 to 150
    service A1 at 100 takes 60
    """
  report = """
    Moves
    engine  from    to      asked  left  arrived  confirmed  purpose
    A1      A       F fire     10    10       15          -  fight the fire
    B1      B       A          10    10       20         21  cover Aton
    A1      F fire  A           -   150      155        156  return
    A1      A       A         100   156      216        217  service
    B1      A       B           -   217      227        228  return

    Borrowed crews
    engine  home  lent to  left  back  minutes away
    B1      B     A          10   228           218

    Fires
    fire  burned  engines  first in  last in
    F     10-150  1 of 1         15       15

    Districts
    district  center  required  minutes uncovered  when
    Aton      Valley  yes                      11  10-21

    Required districts were uncovered for 11 minutes in all.
    Messages: 86 sent, 0 lost, 0 repeated.
    The run ended at minute 228, with every crew at home.

    """
  expect example([plan]).report() == report
}

test "a crew that's due for a service stays on loan until it can be spared" {
  plan = """
    type pumper
    type brush
    center Valley
    station A in Valley
    station B in Valley
    road A to B takes 10
    engine A1 brush at A
    engine B1 pumper at B
    district Aton needs 1 pumper,brush at A
    district Bton wants 1 pumper at B
    fire F needs 1 brush at 5 past A from 10 to 100
    service B1 at 50 takes 30
    """
  report = """
    Moves
    engine  from    to      asked  left  arrived  confirmed  purpose
    A1      A       F fire     10    10       15          -  fight the fire
    B1      B       A          10    10       20         21  cover Aton
    A1      F fire  A           -   100      105        106  return
    B1      A       B           -   106      116        117  return
    B1      B       B          50   117      147        148  service

    Borrowed crews
    engine  home  lent to  left  back  minutes away
    B1      B     A          10   117           107

    Fires
    fire  burned  engines  first in  last in
    F     10-100  1 of 1         15       15

    Districts
    district  center  required  minutes uncovered  when
    Aton      Valley  yes                      11  10-21
    Bton      Valley  no                      138  10-148

    Required districts were uncovered for 11 minutes in all.
    Messages: 56 sent, 0 lost, 0 repeated.
    The run ended at minute 148, with every crew at home.

    """
  expect example([plan]).report() == report
}

test "a service comes before a fire that begins in the same minute" {
  plan = """
    type pumper
    center Valley
    station A in Valley
    station B in Valley
    station C in Valley
    road A to B takes 8
    road A to C takes 12
    engine A1 pumper at A
    engine B1 pumper at B
    engine C1 pumper at C
    district Aton needs 1 pumper at A
    longest-move 15
    fire F needs 1 pumper at 5 past A from 100 to 130
    service A1 at 100 takes 60
    """
  report = """
    Moves
    engine  from    to      asked  left  arrived  confirmed  purpose
    A1      A       A         100   100      160        161  service
    B1      B       F fire    100   100      113          -  fight the fire
    C1      C       A         100   100      112        113  cover Aton
    B1      F fire  B           -   130      143        144  return
    C1      A       C           -   161      173        174  return

    Borrowed crews
    engine  home  lent to  left  back  minutes away
    C1      C     A         100   174            74

    Fires
    fire  burned   engines  first in  last in
    F     100-130  1 of 1        113      113

    Districts
    district  center  required  minutes uncovered  when
    Aton      Valley  yes                      13  100-113

    Required districts were uncovered for 13 minutes in all.
    Messages: 98 sent, 0 lost, 0 repeated.
    The run ended at minute 174, with every crew at home.

    """
  expect example([plan]).report() == report
}

test "an engine's services are done as they're due, and on a tie in the plan's order" {
  plan = """
    type brush
    center Hills
    station A in Hills
    engine A1 brush at A
    district Park wants 1 brush at A
    service A1 at 30 takes 25
    service A1 at 30 takes 5
    service A1 at 20 takes 40
    """
  report = """
    Moves
    engine  from  to  asked  left  arrived  confirmed  purpose
    A1      A     A      20    20       60         61  service
    A1      A     A      30    61       86         87  service
    A1      A     A      30    87       92         93  service

    Borrowed crews: none

    Fires: none

    Districts
    district  center  required  minutes uncovered  when
    Park      Hills   no                       73  20-93

    Required districts were uncovered for 0 minutes in all.
    Messages: 70 sent, 0 lost, 0 repeated.
    The run ended at minute 93, with every crew at home.

    """
  expect example([plan]).report() == report
}
