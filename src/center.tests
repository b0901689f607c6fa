// These tests carry bulletins between two centers by hand.
import ./plan_file

const county: Str = """
  type pumper
  type brush
  center Valley
  center Hills
  station Oak in Valley
  station Pine in Hills
  station Fir in Hills
  road Oak to Pine takes 10
  road Pine to Fir takes 10
  engine B0 brush at Oak
  engine E1 pumper at Pine
  engine E2 pumper at Fir
  fire Ridge needs 1 pumper at 5 past Oak from 1 to 99
  fire Creek needs 1 pumper at 5 past Pine from 1 to 99
  """

// Returns Valley and Hills at minute 0, when each has heard the other.
fn two_centers(text: Str) -> List<Center> {
  parsed = Frozen.of(plan_file.parse(text))
  times = Frozen.of(TravelTimes.new(parsed.value))
  bookings = Frozen.of(Bookings.new(parsed.value))
  var centers = List.filled_by(2, index => Center.new(index, parsed, times, bookings))
  for engine in parsed.engines {
    centers[engine.home.center].receive(:arrived(Stay { engine, station: engine.home, trip: 0 }), 0)
  }

  for bulletin in [centers[0].take_turn(0), centers[1].take_turn(0)] {
    for edit center in centers { center.receive(:bulletin(bulletin), 0) }
  }

  centers
}

fn Center.take_turn(edit self, now: Int) -> Frozen<Bulletin> {
  while @next_order(now, :for_services) is not none {}
  @decide(now)
  while @next_order(now) is not none {}
  @publish(now)
}

fn Bulletin.asks_for(self) -> List<Int> { @requests.map(request => Int(request.stay.engine.index)) }

fn Bulletin.promised(self) -> List<(Int, Job)> {
  @promises.map(promise => (Int(promise.stay.engine.index), promise.job))
}

test "a fire asks for the nearest engine of its type, until it hears the promise" {
  var centers = two_centers(county)
  centers[0].receive(:fire_started(0), 1)
  request = centers[0].take_turn(1)
  expect request.asks_for() == [1]

  centers[1].receive(:bulletin(request), 2)
  answer = centers[1].take_turn(2)
  expect answer.promised() == [(1, :fire(0))] and answer.promises[0].due == 17
  expect centers[0].take_turn(3).requests == request.requests

  centers[0].receive(:bulletin(answer), 4)
  expect centers[0].take_turn(4).asks_for() == []
}

test "when two fires want one engine, one gets it and the other asks for the next" {
  var centers = two_centers(county)
  centers[0].receive(:fire_started(0), 1)
  centers[1].receive(:fire_started(1), 1)
  request = centers[0].take_turn(1)
  centers[1].receive(:bulletin(request), 2)
  answer = centers[1].take_turn(2)
  expect answer.promised() == [(1, :fire(1))]

  centers[0].receive(:bulletin(answer), 3)
  expect centers[0].take_turn(3).asks_for() == [2]
}

test "a fire doesn't wait on an old offer of an engine that has since come to our station" {
  var centers = two_centers(county)
  centers[0].receive(:fire_started(0), 1)
  old_stay = centers[0].take_turn(1).requests[0].stay
  oak = centers[0].plan.stations[0]
  centers[0].receive(:arrived(Stay { ..old_stay, station: oak, trip: 1 }), 2)
  answer = centers[0].take_turn(2)
  expect answer.promised() == [(1, :fire(0))]
}

test "a withdrawn request isn't revived by a late copy" {
  var centers = two_centers(county)
  centers[0].receive(:fire_started(0), 1)
  request = centers[0].take_turn(1)
  centers[0].receive(:fire_ended(0), 2)
  withdrawal = centers[0].take_turn(2)
  for bulletin in [withdrawal, request] { centers[1].receive(:bulletin(bulletin), 3) }
  expect centers[1].take_turn(3).promised() == []
}

test "a center that stays silent is given up on" {
  var centers = two_centers(county)
  centers[0].receive(:fire_started(0), 1)
  for now in 1..=10 { expect centers[0].take_turn(now).asks_for() == [1] }
  expect centers[0].take_turn(11).asks_for() == []
}

test "a request lapses once its center is out of touch" {
  var centers = two_centers(county)
  centers[0].receive(:fire_started(0), 1)
  centers[1].receive(:bulletin(centers[0].take_turn(1)), 2)
  now = each(12, 13)
  expect centers[1].take_turn(now).promised().size == if now == 12 { 1 } else { 0 }
}

// Ridge empties Oak. Pine is nearer to it than Fir is, but Creek takes Pine's engine for a while.
const empty_oak: Str = """
  type pumper
  center Valley
  center Hills
  station Oak in Valley
  station Pine in Hills
  station Fir in Hills
  road Oak to Pine takes 10
  road Pine to Fir takes 10
  engine E0 pumper at Oak
  engine E1 pumper at Pine
  engine E2 pumper at Fir
  district Town needs 1 pumper at Oak
  fire Ridge needs 1 pumper at 5 past Oak from 1 to 99
  fire Creek needs 1 pumper at 5 past Pine from 1 to 2
  fire Barn needs 1 pumper at 5 past Oak from 3 to 99
  """

// If it switched, it could get both, since the first may be on its way already.
test "a request isn't switched to a nearer engine that turns up" {
  is_for_fire = each(false, true)
  plan = if is_for_fire { empty_oak + "\ndistrict Firs needs 1 pumper at Fir" } else { empty_oak }
  var centers = two_centers(plan)
  centers[0].receive(:fire_started(0), 1)
  centers[1].receive(:fire_started(1), 1)
  answer = centers[1].take_turn(1)
  centers[0].receive(:bulletin(answer), 2)
  _ = centers[0].take_turn(2)
  if is_for_fire { centers[0].receive(:fire_started(2), 3) }
  request = centers[0].take_turn(3)
  expect request.asks_for() == [2]

  centers[1].receive(:fire_ended(1), 2)
  centers[1].receive(:arrived(Stay { ..answer.promises[0].stay, trip: 1 }), 11)
  centers[0].receive(:bulletin(centers[1].take_turn(11)), 12)
  expect centers[0].take_turn(12).requests.first() == request.requests[0]
}
