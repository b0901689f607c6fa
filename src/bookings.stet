// Which service each engine is to have next.
import ./plan { Plan, Service }
import ./roster { Stay }

// By engine, in the order that they're to be done: as they're due, and on a tie as in the plan.
pub type Bookings { pub readonly queues: List<List<Service>> }

pub fn Bookings.new(plan: Plan) -> Bookings {
  // Each engine's queue has each of its services as often as the plan does, and no others.
  claim result.queues.size == plan.engines.size
  claim every at, engine in plan.engines {
    every service: Service {
      result.queues[at].count_of(service)
        == if service.engine == engine { plan.services.count_of(service) } else { 0 }
    }
  }

  claim every queue in result.queues {
    every at in 1..queue.size { queue[at - 1].due <= queue[at].due }
  }

  Bookings {
    queues: plan.engines.map(
      engine => plan.services
        .filter(service => service.engine == engine)
        .sorted_by(service => service.due)
    ),
  }
}

// The engine's next service, if that's due.
pub fn Bookings.due_for(self, stay: Stay, now: Int) -> Service? {
  next = try @queues[stay.engine.index].get(stay.services)
  if next.due <= now { next } else { none }
}
