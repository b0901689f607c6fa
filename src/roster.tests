import ./plan_file

const town: Str = """
  type pumper
  type brush
  center Valley
  station Oak in Valley
  station Elm in Valley
  engine E0 pumper at Oak
  engine E1 pumper at Elm
  engine B2 brush at Elm
  district Town needs 1 pumper at Oak,Elm
  district Park wants 1 brush at Elm
  """

// The town's roster with every engine at home, and those stays.
fn full_roster() -> (Roster, List<Stay>) {
  parsed = plan_file.parse(town)
  var roster = Roster.new(parsed, 0)
  stays = parsed.engines.map(engine => Stay { engine, station: engine.home, trip: 0 })
  for stay in stays { expect roster.confirm(stay) }
  (roster, stays)
}

test "either of two engines can be spared, but not both" {
  (full, stays) = full_roster()
  expect full.can_spare(stays[0]) and full.can_spare(stays[1])
  var roster = full
  roster.release(stays[0])
  expect not roster.can_spare(stays[0]) and not roster.can_spare(stays[1])
}

test "a district that isn't required holds no engine back" {
  (roster, stays) = full_roster()
  expect roster.can_spare(stays[2])
}

test "an engine of the wrong type is no cover" {
  (full, stays) = full_roster()
  var roster = full
  roster.release(stays[0])
  expect roster.is_covered(roster.districts[0])
  roster.release(stays[1])
  expect not roster.is_covered(roster.districts[0])
}

test "a late copy of an arrival doesn't bring back an engine that has left" {
  (full, stays) = full_roster()
  var roster = full
  roster.release(stays[0])
  expect not roster.confirm(stays[0]) and not roster.holds(stays[0])

  back = Stay { ..stays[0], trip: 2 }
  expect roster.confirm(back)
  expect not roster.confirm(Stay { ..stays[0], trip: 1 }) and roster.holds(back)
}
