// Whole reports of the owner's plans, over perfect links.
// Which fire gets an engine, and what becomes of one that's turned back.
import ../runs { example }

const one_engine: Str = """
  type pumper
  center V
  station A in V
  engine E1 pumper at A
  fire First needs 1 pumper at 5 past A from 0 to 30
  """

test "the fire that has waited longest gets the engine" {
  third = "fire Third needs 1 pumper at 5 past A from 20 to 200"
  second = "fire Second needs 1 pumper at 5 past A from 10 to 200"
  report = """
    Moves
    engine  from         to           asked  left  arrived  confirmed  purpose
    E1      A            First fire       0     0        5          -  fight the fire
    E1      First fire   A                -    30       35         36  return
    E1      A            Second fire     36    36       41          -  fight the fire
    E1      Second fire  A                -   200      205        206  return

    Borrowed crews: none

    Fires
    fire    burned  engines  first in  last in
    First   0-30    1 of 1          5        5
    Third   20-200  0 of 1          -        -
    Second  10-200  1 of 1         41       41

    Districts: none

    Required districts were uncovered for 0 minutes in all.
    Messages: 12 sent, 0 lost, 0 repeated.
    The run ended at minute 206, with every crew at home.

    """
  expect example([one_engine, third, second]).report() == report
}

test "fires that began together are served in the plan's order" {
  shed = "fire Shed needs 1 pumper at 5 past A from 10 to 200"
  barn = "fire Barn needs 1 pumper at 5 past A from 10 to 200"
  report = """
    Moves
    engine  from        to          asked  left  arrived  confirmed  purpose
    E1      A           First fire      0     0        5          -  fight the fire
    E1      First fire  A               -    30       35         36  return
    E1      A           Shed fire      36    36       41          -  fight the fire
    E1      Shed fire   A               -   200      205        206  return

    Borrowed crews: none

    Fires
    fire   burned  engines  first in  last in
    First  0-30    1 of 1          5        5
    Shed   10-200  1 of 1         41       41
    Barn   10-200  0 of 1          -        -

    Districts: none

    Required districts were uncovered for 0 minutes in all.
    Messages: 12 sent, 0 lost, 0 repeated.
    The run ended at minute 206, with every crew at home.

    """
  expect example([one_engine, shed, barn]).report() == report
}

const hidden_promises: Str = """
  type pumper
  center Valley
  center Hills
  station A in Valley
  station Camp in Valley
  station B in Hills
  road A to Camp takes 20
  road B to Camp takes 10
  engine A1 pumper at A
  engine B1 pumper at B
  engine B2 pumper at B
  district Aton needs 1 pumper at A
  fire F needs 2 pumper at 5 past Camp from 10 to 600
  outage Valley Hills from 11 to 600
  """

test "an engine isn't sent again to a fire that has turned it back" {
  report = """
    Moves
    engine  from    to      asked  left  arrived  confirmed  purpose
    B1      B       F fire     10    11       26          -  fight the fire
    B2      B       F fire     10    11       26          -  fight the fire
    A1      A       F fire     22    22       47          -  fight the fire
    A1      F fire  A           -    47       72         73  return, not needed
    B1      F fire  B           -   600      615        616  return
    B2      F fire  B           -   600      615        616  return

    Borrowed crews: none

    Fires
    fire  burned  engines  first in  last in
    F     10-600  2 of 2         26       26

    Districts
    district  center  required  minutes uncovered  when
    Aton      Valley  yes                      51  22-73

    Required districts were uncovered for 51 minutes in all.
    Messages: 1,292 sent, 1,178 lost, 0 repeated.
    The run ended at minute 616, with every crew at home.

    """
  expect example([hidden_promises]).report() == report
}

test "another center's engine isn't sent again to a fire that has turned it back" {
  plan = hidden_promises.replace("station A in Valley", "center Plains\nstation A in Plains")
  report = """
    Moves
    engine  from    to      asked  left  arrived  confirmed  purpose
    B1      B       F fire     10    11       26          -  fight the fire
    B2      B       F fire     10    11       26          -  fight the fire
    A1      A       F fire     22    23       48          -  fight the fire
    A1      F fire  A           -    48       73         74  return, not needed
    B1      F fire  B           -   600      615        616  return
    B2      F fire  B           -   600      615        616  return

    Borrowed crews: none

    Fires
    fire  burned  engines  first in  last in
    F     10-600  2 of 2         26       26

    Districts
    district  center  required  minutes uncovered  when
    Aton      Plains  yes                      51  23-74

    Required districts were uncovered for 51 minutes in all.
    Messages: 3,760 sent, 1,178 lost, 0 repeated.
    The run ended at minute 616, with every crew at home.

    """
  expect example([plan]).report() == report
}

test "an engine that one fire has turned back still answers another" {
  fire = "fire G needs 1 pumper at 5 past A from 200 to 260"
  report = """
    Moves
    engine  from    to      asked  left  arrived  confirmed  purpose
    B1      B       F fire     10    11       26          -  fight the fire
    B2      B       F fire     10    11       26          -  fight the fire
    A1      A       F fire     22    22       47          -  fight the fire
    A1      F fire  A           -    47       72         73  return, not needed
    A1      A       G fire    200   200      205          -  fight the fire
    A1      G fire  A           -   260      265        266  return
    B1      F fire  B           -   600      615        616  return
    B2      F fire  B           -   600      615        616  return

    Borrowed crews: none

    Fires
    fire  burned   engines  first in  last in
    F     10-600   2 of 2         26       26
    G     200-260  1 of 1        205      205

    Districts
    district  center  required  minutes uncovered  when
    Aton      Valley  yes                     117  22-73, 200-266

    Required districts were uncovered for 117 minutes in all.
    Messages: 1,298 sent, 1,178 lost, 0 repeated.
    The run ended at minute 616, with every crew at home.

    """
  expect example([hidden_promises, fire]).report() == report
}
