// Keeps chains that spoil each other from beginning together again and again.
//
// Centers choose on news that's a minute old, so two chains can begin at once and both fail. They'd
// both begin again as soon as the wasted relief was home, in just the same way. So once a relief
// has been sent for a gap twice, and has gone home twice, that gap pauses and lets the other go
// first.
import random
import ./messages { Promise }
import ./plan { Engine }

// A gap's first pause is between one and two times this many minutes. Its second is twice as long,
// and so on, in case the other chain is slow.
const pause_step = 30

data Setback {
  trips: Map<Engine, Int> = Map(),  // by each relief, since the last pause began
  pauses: Int = 0,
  paused_until: Int = 0,
}

pub type Setbacks { by_gap: Map<Size, Setback> }

pub fn Setbacks.new() -> Setbacks { Setbacks { by_gap: Map() } }

// Call this once for each promise.
pub fn Setbacks.note(edit self, promise: Promise) {
  engine = promise.stay.engine
  if promise.job is :cover(cover) and cover.relieves is not none {
    @by_gap.get_or_insert(cover.gap, Setback {}).trips.increment(engine)
  }

  if promise.job is not :go_home | :forced_return { return }
  for gap, edit setback in @by_gap {
    if (setback.trips.get(engine) else 0) < 2 { continue }

    // If two gaps paused for just as long, they'd begin together again.
    var rng = random.new(promise.left + gap)
    pauses = setback.pauses + 1
    paused_until = promise.due + pauses * rng.between(pause_step, 2 * pause_step)
    setback = Setback { pauses, paused_until }
  }
}

// Forgets the other gaps.
pub fn Setbacks.retain(edit self, is_open: fn(Size) -> Bool) {
  @by_gap.retain((gap, _) => is_open(gap))
}

pub fn Setbacks.is_paused(self, gap: Size, now: Int) -> Bool {
  @by_gap.get(gap) is some(setback) and now < setback.paused_until
}
