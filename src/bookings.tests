import ./plan_file

const two_engines: Str = """
  type pumper
  center Valley
  station Oak in Valley
  engine E0 pumper at Oak
  engine E1 pumper at Oak
  service E0 at 30 takes 25
  service E1 at 0 takes 99
  service E0 at 30 takes 5
  service E0 at 20 takes 40
  """

// The length of the service that's due for E0, once it has had this many.
fn minutes_due(services: Size, now: Int) -> Int? {
  plan = plan_file.parse(two_engines)
  stay = Stay { engine: plan.engines[0], station: plan.stations[0], trip: services, services }
  Bookings.new(plan).due_for(stay, now)?.minutes
}

test minutes_due {
  0, 19 => none
  0, 20 => 40
  0, 99 => 40
  1, 29 => none
  1, 30 => 25
  2, 30 => 5
  3, 99 => none
}
