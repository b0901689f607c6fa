// A standstill lets crews go home though it leaves a gap, so a center mustn't see one too soon.
import ./messages { Bulletin }
import ./plan_file
import ./roster { Stay }

const pair: Str = """
  type pumper
  center Valley
  center Hills
  station Oak in Valley
  station Pine in Hills
  engine E0 pumper at Oak
  engine E1 pumper at Pine
  """

// What Valley makes of it at minute 50, if its own engine has stood still since `ours_changed`.
// Valley's last bulletin shows no change since minute 10.
fn sees_standstill(ours_changed: Int, hills_changed: Int, hills_sent: Int, is_in: Bool) -> Bool {
  plan = plan_file.parse(pair)
  var news = News.new(0, 2)
  for center, (last_change, sent) in [(10, 49), (hills_changed, hills_sent)] {
    engine = plan.engines[center]
    offer = Offer { stay: Stay { engine, station: engine.home, trip: 0 }, terms: :fires_only }
    var offers = Map<Station, List<Offer>>()
    if center == 0 or is_in { offers[engine.home] = [offer] }
    bulletin = Bulletin { center, sent, last_change, offers, requests: [], promises: [] }
    news.hear(Frozen.of(bulletin), sent)
  }

  (times, roster) = (TravelTimes.new(plan), Roster.new([], 0))
  Situation { plan, times, roster, news, now: 50 }.is_at_standstill(ours_changed)
}

test sees_standstill {
  10, 5, 49, true  => true
  10, 5, 49, false => false  // an engine is out
  10, 5, 10, true  => true   // Hills is out of touch, but both stood still in minute 10
  10, 5, 9, true   => false  // Hills may have sent an engine out since
  50, 5, 49, true  => false  // we've just confirmed an engine
  10, 49, 49, true => true
  10, 50, 50, true => false  // Hills has, since our own last bulletin
}
