// All that a center knows in one minute, and the questions that it asks of that.
//
// Three things count a district's engines, and each has its own use:
// - Ask the Roster whether an engine may leave now. It has those that are confirmed in our
//   stations.
// - Ask the agenda's Outlook what to request or agree to. It adds those that are due here soon, and
//   leaves out those that we've agreed to send.
// - Ask a Forecast where a return would lead. It covers every center, by their bulletins, once the
//   engines on the road have come.
import ./deadlock { WaitingDistricts }
import ./messages { Chain, Inbound, Job, Offer, Promise, Request }
import ./news { News }
import ./plan { District, Engine, Plan, Rank }
import ./roster { Roster, Stay }
import ./travel { TravelTimes }

pub data Situation {
  plan: read Plan,
  times: read TravelTimes,
  roster: read Roster,
  news: read News,
  waiting: read WaitingDistricts,
  promises: read Map<Engine, Promise>,  // the last that we made of each engine
  has_roster_changed: Bool,             // whether an engine has come or gone in this minute
  now: Int,
}

// The promise that would send this engine off now. Only `Center.next_order` gives one.
pub fn Situation.promise(self, stay: Stay, job: Job, asked: Int? = none) -> Promise {
  minutes = match job {
    :fire(fire) => @times.to_fire(@plan.fires[fire]).get(stay.station)
      else panic("an engine is only sent where it can drive")
    :cover(cover) => @times.between(stay.station, cover.station)
    :go_home | :forced_return => @times.between(stay.station, stay.engine.home)
    :service(service) => service.minutes
  }

  Promise { stay, job, asked, left: @now, due: @now + minutes }
}

// The engines on the road that will be here about as soon as a borrowed one could, and those
// that were asked for, however far they've been lent on.
pub fn Situation.due_soon(self) -> List<Inbound> {
  @news.inbound.filter_map((_, inbound) => if @is_due_soon(inbound) { inbound } else { none })
}

fn Situation.is_due_soon(self, inbound: Inbound) -> Bool {
  (inbound.errand is :cover or inbound.due - @now <= @plan.longest_move)
    and not @roster.has_confirmed(inbound.stay.engine, inbound.stay.trip)
}

pub fn Situation.forced_returns_to(self, district: District) -> Int {
  @news.inbound.count(
    (_, inbound) => inbound.errand is :forced_return
      and district.is_served_by(inbound.stay.engine, inbound.stay.station)
      and @is_due_soon(inbound)
  )
}

// How long it will be until these engines are all there, in the districts that hold this one back
// from a move of this rank.
pub fn Situation.minutes_until_spare(self, stay: Stay, rank: Rank, arriving: [Inbound]) -> Int {
  var minutes = 0
  for district in @roster.districts_at(stay.station) {
    for inbound in arriving {
      if district.is_served_by(inbound.stay.engine, inbound.stay.station)
          and district.ranks_as_high_as(rank)
          and @roster.relies_on(stay, district) {
        minutes = max(minutes, inbound.due - @now)
      }
    }
  }

  minutes
}

// Whether the engine has since been confirmed in one of our stations, whatever an old bulletin
// says.
pub fn Situation.has_ended(self, stay: Stay) -> Bool {
  @roster.has_confirmed(stay.engine, stay.trip + 1)
}

// The last offer of this engine, if it's on offer at all.
pub fn Situation.offer_of(self, stay: Stay, rank: Rank) -> read Offer? {
  if @has_ended(stay) { return none }
  @news.offers_at(stay.station, rank, @now).first_where(offer => offer.stay == stay)
}

// An offer of each engine that we've confirmed since our last bulletin. If a borrowed crew can now
// be spared, it goes home before any of them is lent.
pub fn Situation.offers_of_arrivals(self, rank: Rank) -> List<Offer> {
  stays = @roster.standing.values()
  may_lend = stays.all(stay => stay.is_at_home() or not @roster.can_spare(stay))
  stays.filter(stay => @offer_of(stay, rank) is none).map(stay => {
    is_spare = may_lend and @roster.can_lend(stay, rank)
    Offer {
      stay,
      terms: if is_spare { :available([Chain { wait: 0 }], [], []) } else { :fires_only },
    }
  })
}

// Whether the engine was being held for this request, when we last heard of it.
pub fn Situation.was_holding(self, request: Request) -> Bool {
  request.job is :cover(cover)
    and @offer_of(request.stay, cover.rank)?.terms is some(:held_for(held))
    and held.station == cover.station
}
