// Which service each engine is to have next.
import ./plan { Plan, Service }
import ./roster { Stay }

// By engine, in the order that they're to be done: as they're due, and on a tie as in the plan.
pub type Bookings { queues: List<List<Service>> }

pub fn Bookings.new(plan: Plan) -> Bookings {
  in_order = plan.services.sorted_by(service => service.due)
  Bookings {
    queues: plan.engines.map(engine => in_order.filter(service => service.engine == engine)),
  }
}

// The engine's next service, if that's due.
pub fn Bookings.due_for(self, stay: Stay, now: Int) -> Service? {
  next = try @queues[stay.engine.index].get(stay.services)
  if next.due <= now { next } else { none }
}
