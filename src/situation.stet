// All that a center knows in one minute, and the questions that it asks of that.
import ./messages { Chain, Inbound, Moves, Offer, Request, Terms }
import ./news { News }
import ./plan { District, Plan, Station }
import ./roster { Roster, Stay }
import ./travel { TravelTimes }

pub data Situation {
  plan: read Plan,
  times: read TravelTimes,
  roster: read Roster,
  news: read News,
  now: Int,
}

// The engines on the road that will be here about as soon as a borrowed one could.
pub fn Situation.due_soon(self) -> List<Inbound> {
  @news.inbound.values().filter(
    inbound => inbound.due - @now <= @plan.longest_move
      and not @roster.has_confirmed(inbound.stay.engine, inbound.stay.trip)
  )
}

// How long it will be until the engines that are due soon in this one's districts are all there.
pub fn Situation.minutes_until_spare(self, stay: Stay) -> Int {
  if @roster.can_spare(stay) { return 0 }
  districts = @roster.required.filter(district => @roster.relies_on(stay, district))
  var minutes = 0
  for inbound in @due_soon() {
    if districts.any(district => district.is_served_by(inbound.stay.engine, inbound.stay.station)) {
      minutes = max(minutes, inbound.due - @now)
    }
  }

  minutes
}

// Whether the engine has since been confirmed in one of our stations, whatever an old bulletin
// says.
pub fn Situation.has_ended(self, stay: Stay) -> Bool {
  @roster.has_confirmed(stay.engine, stay.trip + 1)
}

// The terms on which this engine was last offered, if it's on offer at all.
pub fn Situation.terms_of(self, stay: Stay) -> Terms? {
  if @has_ended(stay) { return none }
  @news.offers_at(stay.station, @now).first_where(offer => offer.stay == stay)?.terms
}

// An offer of each engine that we've confirmed since our last bulletin. If a borrowed crew can now
// be spared, it goes home before any of them is lent.
pub fn Situation.offers_of_arrivals(self) -> List<Offer> {
  stays = @roster.standing.values()
  may_lend = stays.all(stay => stay.is_at_home() or not @roster.can_spare(stay))
  stays.filter(stay => @terms_of(stay) is none).map(stay => {
    is_spare = may_lend and @roster.can_spare(stay)
    Offer {
      stay,
      terms: if is_spare { :available([Chain { wait: 0, moves: 1 }]) } else { :fires_only },
    }
  })
}

// An engine that could be at `station` in some minutes, by a chain of some moves. If we've asked
// for that already, `asked` says when.
pub data Choice { stay: Stay, station: Station, minutes: Int, moves: Moves, asked: Int? }

// The engines on offer that would add to the cover of all these districts, at each station where
// they would.
pub fn Situation.choices(self, districts: [District]) -> List<Choice> {
  var choices = List<Choice>()
  for station in districts[0].stations {
    if not districts.all(district => district.stations.has(station)) { continue }
    for from, drive in @times.to_station(station) {
      for offer in @news.offers_at(from, @now) {
        engine = offer.stay.engine
        would_help = districts.all(
          district => district.is_served_by(engine, station)
            and not district.is_served_by(engine, from)
        )
        if would_help and not @has_ended(offer.stay) {
          @add_choices(edit choices, offer, station, drive)
        }
      }
    }
  }

  choices
}

fn Situation.add_choices(
  self,
  edit choices: List<Choice>,
  offer: Offer,
  station: Station,
  drive: Int,
) {
  stay = offer.stay
  earlier = @news.own_requests().first_where(request => request.stay == stay)

  // An engine that we've asked for somewhere else may be on its way there already.
  if earlier is some(request) and not is_for_station(request, station) { return }
  asked = earlier?.asked
  match offer.terms {
    :available(chains) => for chain in chains {
      choices.push(Choice { stay, station, minutes: chain.wait + drive, moves: chain.moves, asked })
    }
    // This holds even if we've dropped the request. Otherwise the centers along a chain could each
    // keep dropping theirs, just as the next one agreed to it.
    :held_for(holder) if holder == station =>
      choices.push(Choice { stay, station, minutes: drive, moves: 1, asked })
    :held_for(_) | :fires_only => {}
  }
}

fn is_for_station(request: Request, station: Station) -> Bool {
  request.job is :cover(cover) and cover.station == station
}

// Whether we were holding the engine for this request a minute ago.
pub fn Situation.was_holding(self, request: Request) -> Bool {
  request.job is :cover(cover) and @terms_of(request.stay) == :held_for(cover.station)
}
