// Keeps a center's offers from one minute to the next. In a city they take a long search, so it's
// only made again if something that it depends on has changed.
import ./agenda { Agenda }
import ./messages { Offers }
import ./plan { Rank }
import ./situation { Situation }

pub type OfferCache {
  pub readonly offers: Frozen<[Offers; 4]>,  // by rank
  pub readonly since: Int,  // the minute since which they've been the same
  heard: List<Int?>? = none,  // which offers we'd heard when we made them, if we were idle
}

pub fn OfferCache.empty() -> OfferCache { OfferCache { offers: Frozen.of(no_offers()), since: 0 } }

fn no_offers() -> [Offers; 4] { [Offers(), Offers(), Offers(), Offers()] }

// Call this once for each bulletin.
pub fn OfferCache.renewed(self, situation: Situation, agenda: Agenda, ranks: [Rank]) -> OfferCache {
  now = situation.now
  heard: List<Int?>? = if is_idle(situation, agenda) {
    situation.news.offers_since(now)
  } else {
    none
  }

  if heard is not none and heard == @heard {
    return OfferCache { offers: @offers, since: @since, heard }
  }

  var offers = no_offers()
  for rank in ranks { offers[rank] = agenda.offers(situation, rank) }
  if heard is not none and offers == @offers.value {
    OfferCache { offers: @offers, since: @since, heard }
  } else {
    OfferCache { offers: Frozen.of(offers), since: now, heard }
  }
}

// An idle center's offers depend only on its roster, which hasn't changed, and on the offers that
// it has heard.
fn is_idle(situation: Situation, agenda: Agenda) -> Bool {
  not situation.has_roster_changed
    and agenda.requests.is_empty()
    and agenda.accepted.is_empty()
    and situation.news.own_requests().is_empty()
    and situation.due_soon().is_empty()
}
