// A deadlock lets crews go home though it leaves a gap, so a center mustn't see one too soon.
import ./messages { Bulletin, Offers }
import ./plan_file
import ./roster { Stay }

const trio: Str = """
  type pumper
  center Valley
  center Hills
  center Coast
  station Oak in Valley
  station Pine in Hills
  station Dune in Coast
  engine E0 pumper at Oak
  engine E1 pumper at Pine
  engine E2 pumper at Dune
  """

// A center's bulletin, which comes at once. It says that one engine waits there for another.
data Word { center: Size, engine: Size, waits_for: Size, since: Int, sent: Int }

// Whether Valley, at minute 50, finds that E1 is deadlocked.
fn finds_deadlock(words: [Word]) -> Bool {
  plan = plan_file.parse(trio)
  var news = News.new(0, 3)
  for word in words {
    Word { center, since, sent, .. } = word
    stay = Stay { engine: plan.engines[word.engine], station: plan.stations[center], trip: 1 }
    crew = Borrowed { stay, waits_for: [plan.engines[word.waits_for]], since }
    borrowed = Map.of_pairs([(stay.engine, crew)])
    offers = Frozen.of([Offers(), Offers(), Offers(), Offers()])
    bulletin = Bulletin {
      center,
      sent,
      offers,
      offers_since: sent,
      passed_on: Map(),
      borrowed,
      requests: [],
      promises: [],
    }

    news.hear(Frozen.of(bulletin), sent)
  }

  find(news, plan.engines[1], 50) is not none
}

// E1 stands in Valley and waits for E0, which stands in Hills.
fn finds_pair(ours_since: Int, hills_since: Int, hills_sent: Int, hills_waits_for: Size) -> Bool {
  finds_deadlock([
    Word { center: 0, engine: 1, waits_for: 0, since: ours_since, sent: 49 },
    Word { center: 1, engine: 0, waits_for: hills_waits_for, since: hills_since, sent: hills_sent },
  ])
}

test finds_pair {
  10, 5, 49, 1  => true
  10, 5, 49, 0  => true   // E0 waits for itself
  10, 5, 49, 2  => false  // E0 covers for an engine that's out
  45, 5, 45, 1  => true   // the news is old, but both stood there in minute 45
  45, 5, 44, 1  => false  // Hills may have sent E0 out since
  10, 5, 40, 1  => true
  10, 5, 39, 1  => false  // Hills is out of touch
  10, 49, 49, 1 => true
  10, 50, 50, 1 => false  // Hills has changed since our own last bulletin
}

test "an old bulletin of where an engine was doesn't hide where it is" {
  (was, now) = each((1, 2), (2, 1))
  expect finds_deadlock([
    Word { center: 0, engine: 1, waits_for: 0, since: 10, sent: 49 },
    Word { center: was, engine: 0, waits_for: 2, since: 5, sent: 40 },
    Word { center: now, engine: 0, waits_for: 1, since: 48, sent: 49 },
  ])
}
