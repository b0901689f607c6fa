// Decides what a center asks for in one minute, and which requests it means to grant. This only
// proposes: center.stet decides whether an engine may go.
import ./messages { Job, Offer, Request }
import ./news { News }
import ./plan { Engine, Fire, Plan, Station }
import ./roster { Roster, Stay }
import ./travel { TravelTimes }

// All that a center knows.
pub data Situation {
  plan: read Plan,
  times: read TravelTimes,
  roster: read Roster,
  news: read News,
  now: Int,
}

pub type Agenda {
  // A center asks for its own engines just as it does for others'.
  pub readonly requests: List<Request> = [],
  // the most urgent first, and one for an engine at most
  pub readonly accepted: List<Request> = [],
}

pub fn Agenda.empty() -> Agenda { Agenda {} }

pub fn Agenda.new(situation: Situation) -> Agenda {
  var agenda = Agenda {}
  for fire, promised in situation.news.fires {
    agenda.ask_for_fire(situation, situation.plan.fires[fire], promised.size)
  }

  for request in agenda.requests + situation.news.requests_from_others(situation.now) {
    if agenda.is_free(situation, request.stay) { agenda.accepted.push(request) }
  }

  agenda
}

fn Agenda.is_free(self, situation: Situation, stay: Stay) -> Bool {
  situation.roster.holds(stay) and not @accepted.any(request => request.stay == stay)
}

fn Agenda.has_asked_for(self, engine: Engine) -> Bool {
  @requests.any(request => request.stay.engine == engine)
}

// Asks for the nearest engines of the right types. An earlier request stands for as long as its
// engine is on offer, since that engine may be on its way already.
fn Agenda.ask_for_fire(edit self, situation: Situation, fire: Fire, promised: Size) {
  var missing = fire.need.count - promised
  job = Job.fire(fire.index)
  for request in situation.news.own_requests() {
    if missing > 0
        and request.job == job
        and situation.is_on_offer(request.stay)
        and not @has_asked_for(request.stay.engine) {
      @requests.push(request)
      missing -= 1
    }
  }

  for station, _ in situation.times.to_fire(fire) {
    for offer in situation.news.offers_at(station, situation.now) {
      if missing <= 0 { return }
      engine = offer.stay.engine
      if fire.need.kinds.has(engine.kind) and not @has_asked_for(engine) {
        @requests.push(Request { stay: offer.stay, job, asked: situation.now })
        missing -= 1
      }
    }
  }
}

fn Situation.is_on_offer(self, stay: Stay) -> Bool {
  @news.offers_at(stay.station, @now).any(offer => offer.stay == stay)
}

// What to tell the centers about each engine that's still here.
pub fn Agenda.offers(self, situation: Situation) -> Map<Station, List<Offer>> {
  var offers = Map<Station, List<Offer>>()
  for _, stay in situation.roster.standing {
    offers.get_or_insert(stay.station, []).push(Offer { stay })
  }

  offers
}
