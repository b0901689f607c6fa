// Decides what a center asks for in one minute, and which requests it means to grant. This only
// proposes: center.stet decides whether an engine may go.
import ./messages { Cover, Job, Offer, Request, Terms }
import ./news { News }
import ./plan { District, Engine, Fire, Plan, Station }
import ./roster { Roster, Stay }
import ./travel { TravelTimes }

// All that a center knows.
pub data Situation {
  plan: read Plan,
  times: read TravelTimes,
  roster: read Roster,
  news: read News,
  now: Int,
}

pub type Agenda {
  // A center asks for its own engines just as it does for others'.
  pub readonly requests: List<Request> = [],
  // These are in order of urgency, and no two are for one engine.
  pub readonly accepted: List<Request> = [],
  // Where our engines will stand once all of those are carried out.
  outlook: List<Stay> = [],
}

pub fn Agenda.empty() -> Agenda { Agenda {} }

// Fires come first, then our own gaps, and then other centers'.
pub fn Agenda.new(situation: Situation) -> Agenda {
  var agenda = Agenda { outlook: situation.roster.standing.values() + situation.due_soon() }
  for fire, promised in situation.news.fires {
    agenda.ask_for_fire(situation, situation.plan.fires[fire], promised.size)
  }

  incoming = situation.news.requests_from_others(situation.now)
  for request in agenda.requests + incoming {
    if request.job is :fire(_) and agenda.is_free(situation, request.stay) {
      agenda.accept(request)
    }
  }

  for district in situation.roster.required { agenda.ask_for_cover(situation, district) }
  for request in incoming { agenda.consider_loan(situation, request) }
  agenda
}

// The engines on the road that will be here about as soon as a borrowed one could.
fn Situation.due_soon(self) -> List<Stay> {
  @news.inbound.filter_map((engine, inbound) => {
    is_soon = inbound.due - @now <= @plan.longest_move
    if is_soon and not @roster.has_confirmed(engine, inbound.stay.trip) {
      inbound.stay
    } else {
      none
    }
  })
}

fn Agenda.is_free(self, situation: Situation, stay: Stay) -> Bool {
  situation.roster.holds(stay) and not @accepted.any(request => request.stay == stay)
}

fn Agenda.accept(edit self, request: Request) {
  @outlook.retain(stay => stay != request.stay)
  @accepted.push(request)
}

// How many more engines than it needs the district will have.
fn Agenda.surplus(self, district: District) -> Int {
  @outlook.count(stay => district.is_served_by(stay.engine, stay.station)) - district.need.count
}

fn Agenda.has_asked_for(self, engine: Engine) -> Bool {
  @requests.any(request => request.stay.engine == engine)
}

// Asks for the nearest engines of the right types. An earlier request stands for as long as its
// engine is on offer, since that engine may be on its way already.
fn Agenda.ask_for_fire(edit self, situation: Situation, fire: Fire, promised: Size) {
  var missing = fire.need.count - promised
  job = Job.fire(fire.index)
  for request in situation.news.own_requests() {
    if missing > 0
        and request.job == job
        and situation.is_on_offer(request.stay)
        and not @has_asked_for(request.stay.engine) {
      @requests.push(request)
      missing -= 1
    }
  }

  for station, _ in situation.times.to_fire(fire) {
    for offer in situation.news.offers_at(station, situation.now) {
      if missing <= 0 { return }
      engine = offer.stay.engine
      if fire.need.kinds.has(engine.kind) and not @has_asked_for(engine) {
        @requests.push(Request { stay: offer.stay, job, asked: situation.now })
        missing -= 1
      }
    }
  }
}

fn Situation.is_on_offer(self, stay: Stay) -> Bool {
  @news.offers_at(stay.station, @now).any(offer => offer.stay == stay)
}

fn Agenda.ask_for_cover(edit self, situation: Situation, district: District) {
  while @surplus(district) < 0 {
    choice = @best_choice(situation, district) else return
    @ask(situation, choice, Cover { station: choice.station, district: district.index })
  }
}

// An engine that could be at `station` in some minutes. If we've asked for that already, `asked`
// says when.
data Choice { stay: Stay, station: Station, minutes: Int, asked: Int? }

// An earlier request stands if it can. Otherwise this is the engine that would be there soonest.
fn Agenda.best_choice(self, situation: Situation, district: District) -> Choice? {
  var choices = List<Choice>()
  for station in district.stations {
    for from, minutes in situation.times.to_station(station) {
      for offer in situation.news.offers_at(from, situation.now) {
        engine = offer.stay.engine
        would_help =
          district.is_served_by(engine, station) and not district.is_served_by(engine, from)
        if would_help and offer.terms is :spare and @can_ask_for(offer.stay) {
          asked = situation.asked_at(offer.stay, station)
          choices.push(Choice { stay: offer.stay, station, minutes, asked })
        }
      }
    }
  }

  choices.min_by(choice => (choice.asked is none, choice.minutes))
}

fn Agenda.can_ask_for(self, stay: Stay) -> Bool {
  not @has_asked_for(stay.engine) and not @accepted.any(request => request.stay == stay)
}

// When we first asked for this engine to come to this station, if we still were a minute ago.
fn Situation.asked_at(self, stay: Stay, station: Station) -> Int? {
  @news.own_requests()
    .first_where(
      request => request.stay == stay and request.job is :cover(cover) and cover.station == station
    )?.asked
}

fn Agenda.ask(edit self, situation: Situation, choice: Choice, cover: Cover) {
  stay = choice.stay
  request = Request { stay, job: :cover(cover), asked: choice.asked else situation.now }
  @requests.push(request)
  @outlook.push(Stay { engine: stay.engine, station: cover.station, trip: stay.trip + 1 })
  @consider_loan(situation, request)
}

// Accepts a request for one of our engines to give cover, if we'll be able to do without it.
fn Agenda.consider_loan(edit self, situation: Situation, request: Request) {
  stay = request.stay
  if request.job is not :cover(_) or not @is_free(situation, stay) { return }
  is_needed = situation.roster.required.any(
    district => district.is_served_by(stay.engine, stay.station) and @surplus(district) <= 0
  )
  if not is_needed { @accept(request) }
}

// What to tell the centers about each engine that's still here.
pub fn Agenda.offers(self, situation: Situation) -> Map<Station, List<Offer>> {
  var offers = Map<Station, List<Offer>>()
  for _, stay in situation.roster.standing {
    offers.get_or_insert(stay.station, []).push(Offer { stay, terms: @terms(situation, stay) })
  }

  offers
}

// A borrowed engine is never lent on, so no crew gives cover more than one move from home.
fn Agenda.terms(self, situation: Situation, stay: Stay) -> Terms {
  if stay.is_at_home() and situation.roster.can_spare(stay) { :spare } else { :fires_only }
}
