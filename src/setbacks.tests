import ./messages { Cover, Job }
import ./plan { Station }
import ./roster { Stay }

const home: Station = Station { index: 0, center: 0 }
const held: Engine = Engine { index: 9, kind: 0, home }

fn Setbacks.send(edit self, index: Size, job: Job, left: Int) {
  stay = Stay { engine: Engine { index, kind: 0, home }, station: home, trip: 0 }
  @note(Promise { stay, job, asked: none, left, due: left + 10 })
}

// The engine sets off for gap 0 at this minute, and is home again 20 minutes later.
fn Setbacks.waste(edit self, index: Size, left: Int, relieves: Engine? = held) {
  @send(
    index,
    :cover(Cover { station: home, district: 1, relieves, gap: 0, rank: 0, moves: 1 }),
    left,
  )
  @send(index, :go_home, left + 10)
}

test "a gap pauses once one relief has been wasted twice, and for longer the next time" {
  var setbacks = Setbacks.new()
  setbacks.waste(1, 0)
  setbacks.waste(2, 20)
  expect not setbacks.is_paused(0, 30)

  setbacks.waste(1, 40)
  expect setbacks.is_paused(0, 89) and not setbacks.is_paused(0, 120)
  expect not setbacks.is_paused(1, 89)

  setbacks.waste(1, 200)
  expect not setbacks.is_paused(0, 210)
  setbacks.waste(1, 240)
  expect setbacks.is_paused(0, 319) and not setbacks.is_paused(0, 380)
}

test "an engine that came for the gap itself wasn't wasted" {
  var setbacks = Setbacks.new()
  for left in [0, 20] { setbacks.waste(1, left, relieves: none) }
  expect not setbacks.is_paused(0, 30)
}

test "a gap that has been covered begins afresh" {
  var setbacks = Setbacks.new()
  setbacks.waste(1, 0)
  setbacks.retain(gap => gap != 0)
  setbacks.waste(1, 20)
  expect not setbacks.is_paused(0, 30)
}
