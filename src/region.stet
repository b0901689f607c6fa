// All of the centers and crews, without the network between them. A center gives its orders by the
// station's bell, so they're never lost.
import ./center { Center }
import ./crew { Crew, Progress }
import ./messages { Bulletin, Message, Promise }
import ./plan { Engine, Plan }
import ./travel { TravelTimes }

pub type Region { pub readonly centers: List<Center>, pub readonly crews: Map<Engine, Crew> }

// Every crew is at home, and has yet to report.
pub fn Region.new(plan: Frozen<Plan>, times: Frozen<TravelTimes>) -> Region {
  Region {
    centers: List.filled_by(plan.names.centers.size, index => Center.new(index, plan, times)),
    crews: Map.of(plan.engines, engine => (engine, Crew.new(engine))),
  }
}

pub fn Region.deliver(edit self, to: Size, message: Message, now: Int) {
  @centers[to].receive(message, now)
}

pub fn Region.decide(edit self, center: Size, now: Int) { @centers[center].decide(now) }

pub fn Region.next_order(edit self, center: Size, now: Int) -> Promise? {
  promise = try @centers[center].next_order(now)
  @crews[promise.stay.engine].set_off(promise)
  promise
}

pub fn Region.publish(edit self, center: Size, now: Int) -> Frozen<Bulletin> {
  @centers[center].publish(now)
}

pub fn Region.advance(
  edit self,
  engine: Engine,
  now: Int,
  plan: Plan,
  times: TravelTimes,
  joined: [List<Int>],
) -> Progress? {
  @crews[engine].advance(now, plan.fires, joined, times)
}
