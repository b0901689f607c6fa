// These tests run the real main on a simulated machine.
import server/scenarios { CommandResult, run_command }

fn with_tool(scene: fn()) { scenarios.run(main, autostart: false, scene) }

fn refusal(message: Str) -> CommandResult {
  CommandResult { exit_code: 2, stderr: "moveup: {message}\n" }
}

test "a plan that can't be read is refused" with scenarios {
  with_tool(() => {
    expect run_command("x") == refusal("\"x\": no such file or folder")
    expect run_command("", input: "\ncenter") == refusal("line 2: expected 'center NAME'")
    scenarios.write_file("latin", [u8(0xe9)])
    expect run_command("latin") == refusal("the plan isn't UTF-8")
  })
}

const one_station: Str = """
  type pumper
  center Valley
  station Oak in Valley
  engine E1 pumper at Oak
  district Town needs 1 pumper at Oak
  fire Ridge needs 2 pumper at 5 past Oak from 10 to 60
  """

const one_station_report: Str = """
  Moves
  engine  from        to          asked  left  arrived  confirmed  purpose
  E1      Oak         Ridge fire     10    10       15          -  fight the fire
  E1      Ridge fire  Oak             -    60       65         66  return

  Borrowed crews: none

  Fires
  fire   burned  engines  first in  last in
  Ridge  10-60   1 of 2         15       15

  Districts
  district  center  required  minutes uncovered  when
  Town      Valley  yes                      56  10-66

  Required districts were uncovered for 56 minutes in all.
  Messages: 6 sent, 0 lost, 0 repeated.
  The run ended at minute 66, with every crew at home.

  """

test "a plan from a file or from standard input is run and reported" with scenarios {
  with_tool(() => {
    expected = CommandResult { stdout: one_station_report }
    scenarios.write_file("plan", one_station)
    expect run_command("plan --loss 0 --repeats 0 --delay 1") == expected
    expect run_command("--loss 0 --repeats 0 --delay 1", input: one_station) == expected
  })
}

test "a run that never settles says so, and exits with 1" with scenarios {
  with_tool(() => {
    run = run_command("--loss 100", input: one_station)
    expect run.exit_code == 1
    expect run.stdout.ends_with(
      "stopped at minute 10140, before every crew was confirmed at home.\n"
    )
  })
}

test "an option that's out of range is refused" with scenarios {
  with_tool(() => {
    expect run_command("--loss 101") == refusal("--loss must be 0 to 100 (see --help)")
    expect run_command("--delay 0") == refusal("--delay must be 1 to 1000000 (see --help)")
  })
}

const readme: Str = embed "../README.md"
const short_plan: Str = embed "../examples/short.plan"

// The text as a whole block of code in README.md.
fn as_block(text: Str) -> Text {
  lines: List<Text> = text.lines().map(line => if line.is_empty() { "" } else { "    {line}" })
  "\n\n{lines.join("\n")}\n\n"
}

test "README.md's first plan runs as shown" with scenarios {
  with_tool(() => {
    run = run_command("", input: short_plan)
    expect run.exit_code == 0 and run.stdout.starts_with("Moves")
    expect readme.contains(as_block(short_plan)) and readme.contains(as_block(run.stdout))
  })
}

const wildfire: [u8] = embed "../examples/wildfire.plan"

test "the report lists each loan from its start until the crew is confirmed home" with scenarios {
  with_tool(() => {
    lines = run_command("--loss 0 --repeats 0 --delay 1", input: wildfire).stdout
      .lines()
      .map(line => line.words().list().join(" "))
    expect lines.has("K1 Market Mill 15 16 27 28 cover Milltown, to free M1")
    expect lines.has("K1 Mill Market - 345 356 357 return")
    expect lines.has("K1 Market Mill 16 357 341")
    expect lines.has("F1 Ford Canyon 39 334 295")
  })
}

// Pinecrest has two gaps, and Backcountry's isn't in the total.
const wildfire_report: Str = embed "../examples/wildfire.report"

test "the wildfire example prints the report that's kept beside it" with scenarios {
  with_tool(() => {
    expect run_command("", input: wildfire) == CommandResult { stdout: wildfire_report }
  })
}

test "a run over lossy links is the same for the same seed, down to its last row" with scenarios {
  report = """
    Moves
    engine  from        to          asked  left  arrived  confirmed  purpose
    S1      Summit      Ridge fire     10    10       30          -  fight the fire
    C1      Canyon      Ridge fire     10    10       36          -  fight the fire
    K1      Market      Mill           30    37       48         59  cover Milltown, to free M1
    M1      Mill        Ford           30    59       69         75  cover Riverside, to free F1
    F1      Ford        Canyon         61    75       87         90  cover Pinecrest
    F1      Canyon      House fire    120   120      124          -  fight the fire
    F1      House fire  Canyon          -   150      154        156  return
    C1      Ridge fire  Canyon          -   300      326        330  return
    S1      Ridge fire  Summit          -   300      320        325  return
    F1      Canyon      Ford            -   325      337        340  return
    M1      Ford        Mill            -   340      350        354  return
    K1      Mill        Market          -   354      365        375  return

    Borrowed crews
    engine  home    lent to  left  back  minutes away
    K1      Market  Mill       37   375           338
    M1      Mill    Ford       59   354           295
    F1      Ford    Canyon     75   340           265

    Fires
    fire   burned   engines  first in  last in
    Ridge  10-300   2 of 2         30       36
    House  120-150  1 of 1        124      124

    Districts
    district     center     required  minutes uncovered  when
    Docks        Coast      yes                       0  -
    Downtown     Coast      yes                       0  -
    Milltown     Valley     yes                       0  -
    Riverside    Valley     yes                       0  -
    Pinecrest    Foothills  yes                     116  10-90, 120-156
    Backcountry  Foothills  no                      315  10-325

    Required districts were uncovered for 116 minutes in all.
    Messages: 2,414 sent, 1,462 lost, 38 repeated.
    The run ended at minute 375, with every crew at home.

    """
  with_tool(() => {
    scenarios.write_file("wildfire.plan", wildfire)
    expect run_command("wildfire.plan --loss 60 --delay 8 --seed 2")
      == CommandResult { stdout: report }
  })
}

test "a run that's stopped is still reported in full" with scenarios {
  plan = """
    type pumper
    type brush
    center Valley
    station A in Valley
    station B in Valley
    road A to B takes 10
    engine A1 brush at A
    engine B1 pumper at B
    district Aton needs 1 pumper,brush at A
    fire F needs 1 brush at 5 past A from 10 to 60
    """
  report = """
    Moves
    engine  from    to      asked  left  arrived  confirmed  purpose
    A1      A       F fire     10    10       15          -  fight the fire
    B1      B       A          10    10       20          -  cover Aton
    A1      F fire  A           -    60       65          -  return

    Borrowed crews
    engine  home  lent to  left  back  minutes away
    B1      B     A          10     -    still away

    Fires
    fire  burned  engines  first in  last in
    F     10-60   1 of 1         15       15

    Districts
    district  center  required  minutes uncovered  when
    Aton      Valley  yes                   10131  10-10141

    Required districts were uncovered for 10,131 minutes in all.
    Messages: 20,211 sent, 20,211 lost, 0 repeated.
    The run was stopped at minute 10140, before every crew was confirmed at home.

    """
  with_tool(() => {
    expect run_command("--loss 100", input: plan) == CommandResult { exit_code: 1, stdout: report }
  })
}

test "a crew that isn't home when the run is stopped is still away" with scenarios {
  lent = "\nstation Elm in Valley\nroad Elm to Oak takes 5\ntype light\nengine L light at Elm"
  plan = one_station.replace("district Town needs 1 pumper at Oak", "")
    + lent
    + "\ndistrict Town needs 1 pumper,light at Oak"
  with_tool(() => {
    expect run_command("--loss 100", input: plan).stdout
      .contains("L       Elm   Oak        10     -    still away\n")
  })
}

test "a reader that goes away is reported, with exit code 3" with scenarios {
  with_tool(() => {
    scenarios.write_file("plan", one_station)
    process = scenarios.start_command("plan")
    process.close_output()
    expect process.wait_for_exit(1m) == 3
  })
}

test "a ranked district that's uncovered with every engine at home is refused" with scenarios {
  plan = """
    type pumper
    center V
    station A in V
    engine A1 pumper at A
    district Park wants 2 pumper at A rank 1
    """
  with_tool(() => {
    expect run_command("", input: plan)
      == refusal("line 5: Park is uncovered with every engine at home")
  })
}

test "a district with stations in two centers is refused" with scenarios {
  plan = """
    type pumper
    center West
    center East
    station A in West
    station B in East
    engine A1 pumper at A
    district Both needs 1 pumper at A,B
    """
  with_tool(() => {
    expect run_command("", input: plan)
      == refusal("line 7: a district's stations must all be in one center")
  })
}

test "a service that takes no time is refused" with scenarios {
  plan = """
    type pumper
    center Valley
    station A in Valley
    station B in Valley
    road A to B takes 10
    engine A1 pumper at A
    engine B1 pumper at B
    district Aton needs 1 pumper at A
    longest-move 15
    service A1 at 0 takes 1
    service B1 at 100 takes 0
    """
  with_tool(() => {
    expect run_command("", input: plan)
      == refusal("line 11: '0' isn't a whole number from 1 to 1000000")
  })
}
