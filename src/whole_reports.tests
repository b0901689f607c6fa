// The owner's plans, each with the whole report that it should get over perfect links.
import ./network { Faults }
import ./plan_file
import ./report
import ./simulation

fn report_of(lines: [Str]) -> Text {
  plan = plan_file.parse(lines.join("\n"))
  report.render(plan, simulation.run(plan, Faults {}, 1))
}

const one_engine: Str = """
  type pumper
  center V
  station A in V
  engine E1 pumper at A
  fire First needs 1 pumper at 5 past A from 0 to 30
  """

const second_served: Str = """
  Moves
  engine  from         to           asked  left  arrived  confirmed  purpose
  E1      A            First fire       0     0        5          -  fight the fire
  E1      First fire   A                -    30       35         36  return
  E1      A            Second fire     36    36       41          -  fight the fire
  E1      Second fire  A                -   200      205        206  return

  Borrowed crews: none

  Fires
  fire    burned  engines  first in  last in
  First   0-30    1 of 1          5        5
  Third   20-200  0 of 1          -        -
  Second  10-200  1 of 1         41       41

  Districts: none

  Required districts were uncovered for 0 minutes in all.
  Messages: 12 sent, 0 lost, 0 repeated.
  The run ended at minute 206, with every crew at home.

  """

test "the fire that has waited longest gets the engine" {
  third = "fire Third needs 1 pumper at 5 past A from 20 to 200"
  second = "fire Second needs 1 pumper at 5 past A from 10 to 200"
  expect report_of([one_engine, third, second]) == second_served
}

const shed_served: Str = """
  Moves
  engine  from        to          asked  left  arrived  confirmed  purpose
  E1      A           First fire      0     0        5          -  fight the fire
  E1      First fire  A               -    30       35         36  return
  E1      A           Shed fire      36    36       41          -  fight the fire
  E1      Shed fire   A               -   200      205        206  return

  Borrowed crews: none

  Fires
  fire   burned  engines  first in  last in
  First  0-30    1 of 1          5        5
  Shed   10-200  1 of 1         41       41
  Barn   10-200  0 of 1          -        -

  Districts: none

  Required districts were uncovered for 0 minutes in all.
  Messages: 12 sent, 0 lost, 0 repeated.
  The run ended at minute 206, with every crew at home.

  """

test "fires that began together are served in the plan's order" {
  shed = "fire Shed needs 1 pumper at 5 past A from 10 to 200"
  barn = "fire Barn needs 1 pumper at 5 past A from 10 to 200"
  expect report_of([one_engine, shed, barn]) == shed_served
}
