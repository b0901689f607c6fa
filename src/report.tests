import ./messages { Job, Promise }
import ./plan_file
import ./roster { Stay }
import ./simulation { Reason }

test "a return says when it wasn't an ordinary one" {
  parsed = plan_file.parse("type t\ncenter C\nstation A in C\nstation B in C\nengine E t at A")
  stay = Stay { engine: parsed.engines[0], station: parsed.stations[1], trip: 1 }
  forced_return = Promise { stay, job: Job.forced_return, asked: none, left: 0, due: 5 }
  purposes = [Reason.released, :turned_back, :ordered(forced_return)].map(reason => {
    (from, to) = (Place.station(stay.station), Place.station(stay.engine.home))
    purpose(parsed, Move { engine: stay.engine, from, to, reason, left: 0 })
  })

  expect purposes == ["return", "return, not needed", "return, to end a deadlock"]
}
