// A deadlock lets crews go home though it leaves a gap, so a center mustn't see one too soon.
import ./messages { Bulletin, Offers }
import ./network { Faults }
import ./plan_file
import ./sample_plans { on_row }

const trio: Str = """
  type pumper
  center Valley
  center Hills
  center Coast
  station Oak in Valley
  station Pine in Hills
  station Dune in Coast
  engine E0 pumper at Oak
  engine E1 pumper at Pine
  engine E2 pumper at Dune
  """

// A center's bulletin, which comes at once. It says that one engine waits there for another.
data Word { center: Size, engine: Size, waits_for: Size, since: Int, sent: Int }

// Whether Valley, at minute 50, finds that E1 is deadlocked.
fn finds_deadlock(words: [Word]) -> Bool {
  plan = plan_file.parse(trio)
  var news = News.new(0, 3)
  for word in words {
    Word { center, since, sent, .. } = word
    stay = Stay { engine: plan.engines[word.engine], station: plan.stations[center], trip: 1 }
    crew = Borrowed { stay, waits_for: [plan.engines[word.waits_for]], since }
    borrowed = Map.of_pairs([(stay.engine, crew)])
    offers = Frozen.of([Offers(), Offers(), Offers(), Offers()])
    bulletin = Bulletin {
      center,
      sent,
      offers,
      offers_since: sent,
      passed_on: Map(),
      borrowed,
      requests: [],
      promises: [],
    }

    news.hear(Frozen.of(bulletin), sent)
  }

  find(news, plan.engines[1], 50) is not none
}

// E1 stands in Valley and waits for E0, which stands in Hills.
fn finds_pair(ours_since: Int, hills_since: Int, hills_sent: Int, hills_waits_for: Size) -> Bool {
  finds_deadlock([
    Word { center: 0, engine: 1, waits_for: 0, since: ours_since, sent: 49 },
    Word { center: 1, engine: 0, waits_for: hills_waits_for, since: hills_since, sent: hills_sent },
  ])
}

test finds_pair {
  10, 5, 49, 1  => true
  10, 5, 49, 0  => true   // E0 waits for itself
  10, 5, 49, 2  => false  // E0 covers for an engine that's out
  45, 5, 45, 1  => true   // the news is old, but both stood there in minute 45
  45, 5, 44, 1  => false  // Hills may have sent E0 out since
  10, 5, 40, 1  => true
  10, 5, 39, 1  => false  // Hills is out of touch
  10, 49, 49, 1 => true
  10, 50, 50, 1 => false  // Hills has changed since our own last bulletin
}

test "an old bulletin of where an engine was doesn't hide where it is" {
  (was, now) = each((1, 2), (2, 1))
  expect finds_deadlock([
    Word { center: 0, engine: 1, waits_for: 0, since: 10, sent: 49 },
    Word { center: was, engine: 0, waits_for: 2, since: 5, sent: 40 },
    Word { center: now, engine: 0, waits_for: 1, since: 48, sent: 49 },
  ])
}

// Once its relief has gone home, D1 is Scrub's only engine, so it can never be spared for the drive
// back from E to D.
const scrub_deadlock: List<Text> = [
  "type brush",
  "station D in East",
  "station E in East",
  "station X in West",
  "road X to D takes 25",
  "road D to E takes 10",
  "engine D1 brush at D",
  "engine E1 pumper at E",
  "engine X1 brush at X",
  "district Scrub needs 1 brush at D,E",
  "district Eton needs 1 brush,pumper at E",
  "fire F needs 1 pumper at 5 past E from 10 to 100",
]

test "a crew that could never be spared goes home once the engine it covered for is back" {
  result = on_row(scrub_deadlock)
  expect result.trips() == [
    "E1 E>F 10-15", "X1 X>D 11-36", "D1 D>E 37-47", "X1 D>X 48-73", "E1 F>E 100-105",
    "D1 E>D 107-117",
  ]
  expect result.gaps() == ["Scrub 107-118", "Eton 10-48"]
}

// Each of these fires has a crew leaving or being confirmed in East, as the deadlock forms.
test "other fires in the same center don't delay the end of a deadlock" {
  fires = List.filled_by(20, number => {
    start = 95 + number
    "engine L{number} ladder at C\nfire G{number} needs 1 ladder at 1 past C from {start} to {start + 5}"
  })

  expect on_row(scrub_deadlock + ["type ladder"] + fires).trips().has("D1 E>D 107-117")
}

test "a center with no part in a deadlock doesn't delay its end" {
  outages = ["outage East West from 110 to 500", "outage East Middle from 100 to 400"]
  expect on_row(scrub_deadlock + outages).trips().last() == "D1 E>D 107-117"
}

test "a crew isn't forced home in the minute that a fire takes the engine it covered for" {
  moves = on_row(scrub_deadlock + ["fire G needs 1 pumper at 5 past E from 107 to 200"]).trips()
  expect moves[5..] == ["E1 E>G 107-112", "E1 G>E 200-205", "D1 E>D 207-217"]
}

// G1 is deadlocked in the same way, and at the same minute. Wide relies on neither until one has
// left.
test "a crew isn't forced home once another's return has left it covering for an engine at a fire" {
  lines = [
    "station G in East\nstation H in East\nstation K in East\nstation Y in West",
    "road Y to G takes 25\nroad G to H takes 10",
    "engine G1 brush at G\nengine H1 pumper at H\nengine K1 brush at K\nengine Y1 brush at Y",
    "district Heath needs 1 brush at G,H",
    "district Hton needs 1 brush,pumper at H",
    "district Wide needs 1 brush at E,H,K",
    "fire Twin needs 1 pumper at 5 past H from 10 to 100",
    "fire Long needs 1 brush at 5 past K from 60 to 400",
  ]
  result = on_row(scrub_deadlock + lines)
  expect result.trips().count(move => move.ends_with(" 107-117")) == 1
  expect not result.gaps().any(gap => gap.starts_with("Wide"))
}

test "a deadlock ends among many centers, over links that lose or delay nearly everything" {
  set_time_limit(120s)
  centers = List.filled_by(20, number => "center c{number}")
  long_fire = scrub_deadlock.map(line => line.replace("to 100", "to 2000"))
  result = on_row(long_fire + centers, each(Faults { loss: 95 }, Faults { delay: 400 }))
  expect result.trips().last() is some(move) and move.starts_with("D1 E>D")
}
